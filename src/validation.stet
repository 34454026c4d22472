// The routes by which a batch is previewed, and then committed or rejected.
import error
import server/http { Request, SignedIn }
import server/verbs { Verbs }
import ./preview { Preview }
import ./review { NoSuchShift }
import ./state { Batch, database, State }

pub fn add_routes(edit router: http.Router<Text>) {
  router.read("GET /maps/:map_id/batches/:batch_id/preview", show_preview)
}

fn pending_batch(state: State, map_id: Str, batch_id: Str) -> Batch {
  batch = error.found(state.batches.get((map_id, batch_id)))
  if batch.status is not :pending {
    fail error.conflict("This batch is already {batch.status}.", code: "not_pending")
  }

  batch
}

data WantedShift is http.Query { shift: Size? = none }

fn show_preview(
  _: SignedIn<Text>,
  request: Request,
  map_id: Str,
  batch_id: Str,
  wanted: WantedShift,
) -> Preview {
  database.read(request, state => {
    _ = pending_batch(state, map_id, batch_id)
    reviewed = review.review_batch(state, map_id, batch_id, wanted.shift) catch NoSuchShift(_) {
      fail error.bad_request(
        "`shift` has to be 0, or one of the preview's options.",
        code: "no_such_shift",
      )
    }

    Preview(reviewed)
  })
}
