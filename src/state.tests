// These tests break each rule in `State.rules` on purpose. The routes never do, so nothing else
// would notice if a rule were weakened or removed.
import ./shapes { block }

// Returns the name of the rule that stops Ann, in this role, from making the edit.
fn broken_rule(before: State, role: Role, make_edit: fn(edit State)) -> Text? {
  var after = copy before, tx = saved_state.fake_tx("ann", Moment.epoch(), role.rank)
  make_edit(edit after)
  saved_state.run_rules(before, after, edit tx)
  tx.broken_rule.map(broken => "{broken.text()}")
}

fn add_map(edit state: State, policy: Policy = Policy {}) {
  state.maps.put("map", DisasterMap { name: "Riverside", policy })
}

test "only a validator makes a map" {
  expect broken_rule(State {}, :validator, state => add_map(edit state)) is none
  expect broken_rule(State {}, :volunteer, state => add_map(edit state))
    == "only a validator makes a map"
}

test "a map's policy never changes" {
  var before = State {}
  add_map(edit before)
  stricter = Policy { allowed_overlap_percent: 0 }
  expect broken_rule(before, :coordinator, state => add_map(edit state, stricter))
    == "a map's policy never changes"
}

// Adds a batch of one outline, whose id is "{id}-0".
fn add_batch(
  edit state: State,
  id: Str,
  outline: Outline,
  damage: Damage? = none,
  by: Str = "ann",
) {
  state.batches.put(("map", id), Batch {
    volunteer: by,
    uploaded_at: Moment.epoch(),
    outline_count: 1,
  })

  state.traces.put(("map", trace_id(id, 0)), Trace { batch: id, outline, damage })
}

test "a batch is uploaded in the caller's own name, and its labels never change" {
  var before = State {}
  add_map(edit before)
  house = block(0, 0, 10, 10)
  expect broken_rule(before, :volunteer, state => add_batch(edit state, "a", house)) is none
  expect broken_rule(before, :volunteer, state => add_batch(edit state, "a", house, by: "bo"))
    == "a batch is uploaded in the caller's own name"

  add_batch(edit before, "a", house, :minor)
  expect broken_rule(before, :validator, state => add_batch(edit state, "a", house, :major))
    == "an uploaded outline and its label never change"
}
