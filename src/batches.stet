// The routes that upload batches and show them.
import error
import format
import json { Json }
import server/http { Created, Reply, Request, Response, SignedIn }
import server/verbs { Verbs }
import ./damage { Damage }
import ./outline { Outline }
import ./paging { Page, PageSize }
import ./plane { Meters }
import ./state { Batch, database, Signature, Stage, Tie, Trace, trace_id }

// Reviewing a batch measures every pair of outlines whose bounds overlap. A village has a few such
// pairs for each building, but a thousand outlines in one heap would have half a million.
const max_close_pairs = 20_000

const max_pending_batches = 100

pub fn add_routes(edit router: http.Router<Text>) {
  router.read("GET /maps/:map_id/batches", list)
  router.read("GET /maps/:map_id/batches/:batch_id", show)
  router.with(http.Options { max_body: 8 << 20, cpu: 2s }, group => {
    group.write("POST /maps/:map_id/batches", upload)
  })
}

pub data BatchView {
  id: Text,
  volunteer: Text,
  uploaded_at: Moment,
  outline_count: Int,
  status: Stage,
  decided: Signature? = none,
  shift: Offset? = none,
  tie: Tie? = none,
  discarded: List<Text>? = none,
  reason: Text? = none,
}

pub data Offset { dx: Meters, dy: Meters }

pub BatchView is Json

pub fn view(id: Str, batch: Batch) -> BatchView {
  Batch { volunteer, uploaded_at, outline_count, status, tie } = batch
  plain = BatchView { id, volunteer, uploaded_at, outline_count, status: status.stage() }
  match status {
    :pending => plain
    :rejected(signature, reason) => BatchView { ..plain, decided: signature, reason }
    :committed(signature, shift, discarded) => {
      (dx, dy) = shift.in_meters()
      BatchView { ..plain, decided: signature, shift: Offset { dx, dy }, tie, discarded }
    }
  }
}

data NewOutline is Json { corners: List<(F64, F64)>, damage: Damage? = none }
type NewOutlines = List<NewOutline> where 1 <= it.size <= 1_000, "must have 1 to 1,000 outlines"
data Upload is Json { outlines: NewOutlines }

fn upload(caller: SignedIn<Text>, request: Request, map_id: Str, new: Upload) -> Response {
  outlines = request.compute(() => read_outlines(new.outlines))
  database.write(request, caller, (state, tx) => {
    _ = error.found(state.maps.get(map_id))
    if state.batches.count_by(it => it.pending_for, tx.user_id) >= max_pending_batches {
      fail error.conflict(
        "You already have {max_pending_batches} batches waiting for a validator.",
        code: "too_many_pending",
      )
    }

    id = tx.new_id()
    batch = Batch { volunteer: tx.user_id, uploaded_at: tx.now, outline_count: outlines.size }
    state.batches.insert((map_id, id), batch)
    for i, outline in outlines {
      trace = Trace { batch: id, outline, damage: new.outlines[i].damage }
      state.traces.insert((map_id, trace_id(id, i)), trace)
    }

    Created(view(id, batch)).respond()
  })
}

fn read_outlines(sent: [NewOutline]) -> List<Outline> {
  var outlines = List<Outline>(), close_pairs = 0
  for i, new in sent {
    outline = Outline.from_meters(new.corners) catch flaw {
      fail error.with_field(
        error.bad_request("Outline {i} {flaw.advice}.", code: "{flaw}"),
        "outlines[{i}].corners",
      )
    }

    close_pairs += outlines.count(earlier => earlier.bounds.overlaps(outline.bounds))
    outlines.push(outline)
  }

  if close_pairs > max_close_pairs {
    fail error.bad_request("Too many outlines lie on top of each other.", code: "piled_up")
  }

  outlines
}

data WantedBatches is http.Query {
  status: Stage = :pending,
  from: Text = "",
  limit: PageSize = 100,
}

fn list(
  _: SignedIn<Text>,
  request: Request,
  map_id: Str,
  wanted: WantedBatches,
) -> Page<BatchView> {
  database.read(request, state => {
    _ = error.found(state.maps.get(map_id))
    rows = state.batches.all_with_key(it => it.stage, (map_id, wanted.status.name))
    Page.of(rows.page(wanted.from, wanted.limit, ((_, id), batch) => view(id, batch)))
  })
}

data TraceView is Json { id: Text, corners: List<(Meters, Meters)>, damage: Damage? }
data BatchDetails is Json { batch: format.Flat<BatchView>, outlines: List<TraceView> }

fn show(_: SignedIn<Text>, request: Request, map_id: Str, batch_id: Str) -> BatchDetails {
  database.read(request, state => {
    batch = error.found(state.batches.get((map_id, batch_id)))
    outlines = state.traces_of(map_id, batch_id).map(((id, trace)) => {
      TraceView { id, corners: trace.outline.in_meters(), damage: trace.damage }
    })

    BatchDetails { batch: format.Flat(view(batch_id, batch)), outlines }
  })
}
