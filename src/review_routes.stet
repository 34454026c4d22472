// The routes by which a batch is previewed, and then committed or rejected.
import error
import json { Json }
import server/http { Request, Response, SignedIn, Staff }
import server/verbs { Verbs }
import ./batches
import ./commit
import ./preview { Preview }
import ./review { Choice, Review, Unreviewable }
import ./settle { Problem, Refusal, Settlement }
import ./settle_batch { GroupRefusal, settle_all }
import ./state { Batch, database, Reason, Signature, State, Tie }
import ./turns

pub fn add_routes(edit router: http.Router<Text>) {
  // With a time limit of its own, a preview isn't stopped for its CPU time when the server is busy,
  // and doesn't take up another request's place while it waits.
  router.with(http.Options { time_limit: turns.time_limit }, group => {
    group.read("GET /maps/:map_id/batches/:batch_id/preview", show_preview)
  })

  router.write("POST /maps/:map_id/batches/:batch_id/reject", reject)
  router.with(http.Options { max_body: 8 << 20, cpu: 20s }, group => {
    group.write("POST /maps/:map_id/batches/:batch_id/commit", commit_batch)
  })
}

fn pending_batch(state: State, map_id: Str, batch_id: Str) -> Batch {
  batch = error.found(state.batches.get((map_id, batch_id)))
  if batch.status is not :pending {
    fail error.conflict("This batch is already {batch.status.stage()}.", code: "not_pending")
  }

  batch
}

// An empty `tie` is told from a missing one, so that it isn't taken for a preview with no tie.
data WantedShift is http.Query { shift: Size? = none, tie: Text?? = none }

fn parse_tie(text: Str) -> Tie {
  [outline, building] = text.split(',').list()
    else fail error.bad_request("`tie` has to be an outline's id, a comma and a building's id.")
  Tie { outline, building }
}

fn choice_of(option: Size?, tie: Tie?) -> Choice? {
  named = tie else return Choice.option(try option)
  if option is not none {
    fail error.bad_request("Send `shift` or `tie`, and not both.")
  }

  if named.outline.is_empty() or named.building.is_empty() {
    fail error.bad_request("`tie` needs the ids of both an outline and a building.")
  }

  Choice.tie(named)
}

fn show_preview(
  caller: SignedIn<Text>,
  request: Request,
  map_id: Str,
  batch_id: Str,
  wanted: WantedShift,
) -> Response {
  choice = choice_of(wanted.shift, wanted.tie.map(text => parse_tie(text else "")))
  turns.in_turn(caller.id, () => {
    database.read(request, state => {
      _ = pending_batch(state, map_id, batch_id)
      reviewed = review.review_batch(state, map_id, batch_id, choice) catch reason {
        fail preview_error(reason)
      }

      // Encoding a large preview is long work too, so it's done in here.
      http.json_of(200, Preview(reviewed))
    })
  })
}

fn preview_error(reason: Unreviewable) -> error.Error {
  match reason {
    :no_such_shift => error.bad_request(
      "`shift` has to be 0, or one of the preview's options.",
      code: "no_such_shift",
    )
    :no_such_tie => error.new(
      422,
      "A tie needs an outline of this batch, and a building that's on this map now.",
      code: "no_such_tie",
    )
    :tie_too_far => error.new(
      422,
      "The tied outline's center is over 100 m from the building's.",
      code: "tie_too_far",
    )
    :tie_off_building => error.new(
      422,
      "Even with their centers together, the tied outline doesn't overlap the tied building by more than the map's allowed share.",
      code: "tie_not_agreed",
    )
    :tie_not_agreed(agreeing, covered) => error.new(
      422,
      "With this tie, `agreeing` is {agreeing} and `covered` is {covered}. It needs the map's `min_agreeing`, and more than half of `covered`.",
      code: "tie_not_agreed",
    )
    :piled_up => error.conflict(
      "This batch's outlines lie on top of too many buildings to review.",
      code: "piled_up",
    )
  }
}

data Commit is Json {
  token: Text,
  shift: Size? = none,
  tie: Tie? = none,
  settlements: List<Settlement> = [],
}

// The review is made again inside the change, where no other commit can come between it and the
// write.
fn commit_batch(
  validator: Staff<Text>,
  request: Request,
  map_id: Str,
  batch_id: Str,
  sent: Commit,
) -> Response {
  // As for a preview, a bad request is refused whatever has become of the batch.
  _ = choice_of(sent.shift, sent.tie)
  database.write(request, validator, (state, tx) => {
    // What's written is the review that the request confirmed, settled as the request says.
    claim before commit.commit_batch(_, _, map, id, written, settled) {
      confirmed_review(_, map, id, sent) returned written
        and settle_all(written.groups, sent.settlements) returned settled
    }

    _ = pending_batch(state, map_id, batch_id)
    reviewed = confirmed_review(state, map_id, batch_id, sent)
    outcomes = settle_all(reviewed.groups, sent.settlements) catch GroupRefusal(refused) {
      return refusal_response(refused.group, refused.refusal)
    }

    batch = commit.commit_batch(edit state, tx, map_id, batch_id, reviewed, outcomes)
    http.json_of(200, batches.view(batch_id, batch))
  })
}

fn confirmed_review(state: State, map_id: Str, batch_id: Str, sent: Commit) -> Review {
  claim if succeeds and result.is_doubtful { sent.shift is not none or sent.tie is not none }

  claim if succeeds {
    result == review.review_batch(state, map_id, batch_id, choice_of(sent.shift, sent.tie))
  }

  claim if succeeds { Preview(result).token == sent.token }

  stale = error.conflict(
    "The token isn't that of this batch's current preview with this shift. Preview it again.",
    code: "stale_preview",
  )

  choice = choice_of(sent.shift, sent.tie)
  reviewed = review.review_batch(state, map_id, batch_id, choice) catch Unreviewable(_) {
    fail stale
  }

  if Preview(reviewed).token != sent.token { fail stale }
  if reviewed.is_doubtful and choice is none {
    fail error.new(
      422,
      "The shift is doubtful, so send an option as `shift`, or 0 for none, or a `tie`.",
      code: "doubtful_shift",
    )
  }

  reviewed
}

// This is the usual error body, along with the group and the shape that are at fault.
data RefusalView is Json { error: Problem, message: Text, group: Int, id: Text }

fn refusal_response(group: Int, refusal: Refusal) -> Response {
  Refusal { problem, id } = refusal
  body = RefusalView { error: problem, message: "{problem.advice}", group, id }
  http.json(422, json.encode(body))
}

data Rejection is Json { reason: Reason }

fn reject(
  validator: Staff<Text>,
  request: Request,
  map_id: Str,
  batch_id: Str,
  sent: Rejection,
) -> Response {
  database.write(request, validator, (state, tx) => {
    var batch = pending_batch(state, map_id, batch_id)
    batch.status = :rejected(Signature { validator: tx.user_id, at: tx.now }, reason: sent.reason)
    state.batches.put((map_id, batch_id), batch)
    http.json_of(200, batches.view(batch_id, batch))
  })
}
