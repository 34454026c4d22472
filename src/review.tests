import ./outline { Outline }
import ./preview { Preview }
import ./shapes { block }
import ./state { Batch, Building, DisasterMap, Trace, trace_id }

// Three houses are mapped. Batch "b" has them 3 m too far east, with a neighbor beside the first.
fn village() -> State {
  var state = State {}
  state.maps.put("map", DisasterMap { name: "Riverside", policy: Policy {} })
  for i in 0..3 {
    add_building(edit state, "house {i}", block(30 * F64(i), 0, 8, 8))
  }

  state.batches.put(("map", "b"), Batch {
    volunteer: "ann",
    uploaded_at: Moment.epoch(),
    outline_count: 4,
  })

  for i, outline in [
    block(3, 0, 8, 8),
    block(33, 0, 8, 8),
    block(63, 0, 8, 8),
    block(-1, 0, 4, 8),
  ] {
    state.traces.put(("map", trace_id("b", i)), Trace { batch: "b", outline, damage: none })
  }

  state
}

fn add_building(edit state: State, id: Str, outline: Outline, map_id: Str = "map") {
  state.buildings.put((map_id, id), Building { outline, damage: none, reports: [] })
}

fn Review.classes(self) -> List<groups.Class> {
  @groups.flat_map(group => group.classes().filter_map(class => class))
}

test "the shift tells duplicates from a neighbor, and moves them all" {
  shifted = review_batch(village(), "map", "b", none)
  expect shifted.offset == Point { x: -3_000, y: 0 }
  expect shifted.classes() == [:duplicate, :duplicate, :duplicate, :new]
  expect shifted.groups[3].shapes[0].outline == block(-4, 0, 4, 8)
}

test "a validator can decline the shift, but can't invent one" {
  expect review_batch(village(), "map", "b", 0).classes()
    == List.filled(4, groups.Class.possible_split)
  expect review_batch(village(), "map", "b", 2) fails NoSuchShift {}
}

test "the token changes just when the preview does" {
  token = Preview(review_batch(village(), "map", "b", none)).token
  var state = village()
  add_building(edit state, "up the hill", block(0, 12, 3, 3))
  add_building(edit state, "on another map", block(-4, 0, 4, 8), "other")
  expect Preview(review_batch(state, "map", "b", none)).token == token

  // The neighbor only reaches this once it has been shifted.
  add_building(edit state, "shed", block(-4, 0, 2, 2))
  expect Preview(review_batch(state, "map", "b", none)).token != token
}
