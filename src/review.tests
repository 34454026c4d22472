import random
import ./preview { Preview }
import ./shapes { block }
import ./state { Batch, Building, DisasterMap, Trace, trace_id }

// Three houses are mapped. Batch "b" has them 3 m too far east, with a neighbor beside the first.
fn village() -> State {
  houses = List.filled_by(3, i => block(30 * F64(i), 0, 8, 8))
  with_batch(houses, [
    block(3, 0, 8, 8),
    block(33, 0, 8, 8),
    block(63, 0, 8, 8),
    block(-1, 0, 4, 8),
  ])
}

fn with_batch(mapped: [Outline], drawn: [Outline], policy: Policy = Policy {}) -> State {
  var state = State {}
  state.maps.put("map", DisasterMap { name: "Riverside", policy })
  for i, outline in mapped { add_building(edit state, "house {i}", outline) }
  state.batches.put(("map", "b"), Batch {
    volunteer: "ann",
    uploaded_at: Moment.epoch(),
    outline_count: drawn.size,
  })

  for i, outline in drawn {
    state.traces.put(("map", trace_id("b", i)), Trace { batch: "b", outline, damage: none })
  }

  state
}

fn add_building(edit state: State, id: Str, outline: Outline, map_id: Str = "map") {
  state.buildings.put((map_id, id), Building { outline, damage: none, reports: [] })
}

fn Review.classes(self) -> List<groups.Class> {
  @groups.flat_map(group => group.classes().filter_map(class => class))
}

test "the shift tells duplicates from a neighbor, and moves them all" {
  shifted = review_batch(village(), "map", "b", none)
  expect shifted.offset == Point { x: -3_000, y: 0 }
  expect shifted.classes() == [:duplicate, :duplicate, :duplicate, :new]
  expect shifted.groups[3].shapes[0].outline == block(-4, 0, 4, 8)
}

test "a validator can decline the shift, but can't invent one" {
  expect review_batch(village(), "map", "b", :option(0)).classes()
    == List.filled(4, groups.Class.possible_split)
  expect review_batch(village(), "map", "b", :option(2)) fails :no_such_shift
}

test "the token changes just when the preview does" {
  token = Preview(review_batch(village(), "map", "b", none)).token
  var state = village()
  add_building(edit state, "up the hill", block(0, 12, 3, 3))
  add_building(edit state, "on another map", block(-4, 0, 4, 8), "other")
  expect Preview(review_batch(state, "map", "b", none)).token == token

  // The neighbor only reaches this once it has been shifted.
  add_building(edit state, "shed", block(-4, 0, 2, 2))
  expect Preview(review_batch(state, "map", "b", none)).token != token
}

// The town has 2,000 huts. Each layer of the batch covers them all, in one piece or in strips.
test "however a batch covers a town, it's reviewed just if that takes at most 50,000 pairs" {
  set_time_limit(120s)
  (layers, strips) = (each(1, 25, 26, 40), each(1, 20))
  huts = List.filled_by(2_000, i => block(10 * F64(i % 40), 10 * F64(i / 40), 4, 4))
  width = 400 / F64(strips)
  drawn = List.filled_by(layers * strips, i => block(width * F64(i % strips), 0, width, 500))

  reviewed = review_batch(with_batch(huts, drawn), "map", "b", none) catch :piled_up {
    expect layers > 25
    return
  }

  pairs = reviewed.groups.sum(it => it.links.count(link => it.shapes[link.second].is_mapped))
  expect pairs == 2_000 * layers and pairs <= 50_000
}

// Each slanted barrack's bounds overlap 20 others' on either side, which is all that an upload
// allows.
test "the most crowded batch that can be uploaded can be traced a second time" {
  set_time_limit(120s)
  first = Outline.from_meters([(0, 0), (3, 0), (83, 80), (80, 80)])
  barracks = List.filled_by(1_000, i => first.moved(Point { x: 4_000 * i, y: 0 }))
  reviewed = review_batch(with_batch(barracks, barracks), "map", "b", none)
  expect reviewed.classes() == List.filled(1_000, groups.Class.duplicate)
}

const first_tie = Choice.tie(Tie { outline: "b-0", building: "house 0" })

// The fourth pair is beyond the tolerance of the start, and the last house is only met once the
// shift has been centered.
test "a tie sees the buildings around where it ends up, and not just where it starts" {
  norths = [90, 90.9, 90.9, 91.9]
  sides = [4, 0.5, 0.5, 0.5]
  drawn = List.filled_by(4, i => block(30 * F64(i), norths[i], sides[i], sides[i]))
    + [block(200, 90, 1, 1)]
  mapped =
    List.filled_by(4, i => block(30 * F64(i), 0, sides[i], sides[i])) + [block(200, -1, 1, 0.5)]
  reviewed = review_batch(with_batch(mapped, drawn), "map", "b", first_tie)
  expect reviewed.basis is :tie(_, tied) and (tied.shift.agreeing.size, tied.covered) == (4, 4)
  expect reviewed.classes().last() == :possible_split
}

// Once it has moved, each layer covers 500 huts, and another 600 agree with the tie.
test "the limit on piles holds where a tie puts the batch" {
  set_time_limit(120s)
  layers = each(98, 99)
  huts = List.filled_by(1_100, i => block(2 * F64(i % 100), 2 * F64(i / 100), 1, 1))
  drawn = huts[..600] + List.filled(layers, block(0, 12, 200, 10))
  state = with_batch(huts, drawn.map(it => it.moved(Point { x: 0, y: 90_000 })))
  if layers == 98 {
    expect review_batch(state, "map", "b", first_tie).offset == Point { x: 0, y: -90_000 }
  } else {
    expect review_batch(state, "map", "b", first_tie) fails :piled_up
  }
}

// The tied outline has any shape. Most of the others stray the same way, and pull the median along.
test "a tie that stands puts the tied outline in the tied building's group" (seed: u64) {
  var rng = random.new(seed)
  for _ in 0..20 {
    tolerance = [1, 3, 10][rng.below(3)]
    policy = Policy {
      allowed_overlap_percent: AllowedPercent([0, 10, 50][rng.below(3)]),
      shift_tolerance: plane.Meters.units(1_000 * tolerance),
    }

    (width, depth, stray) =
      (0.2 + 4 * rng.float(), 0.2 + 4 * rng.float(), F64(tolerance) * rng.float())
    mapped = List.filled_by(7, i => block(40 * F64(i), 0, width, depth))
    drawn = List.filled_by(7, i => {
      if i == 0 {
        return block(0, 20, 0.2 + 4 * rng.float(), 0.2 + 4 * rng.float())
      }

      block(40 * F64(i), if rng.below(3) == 0 { 20 } else { 20 + stray }, width, depth)
    })

    reviewed = review_batch(with_batch(mapped, drawn, policy), "map", "b", first_tie) catch _ {
      continue
    }

    expect reviewed.groups[0].shapes.map(shape => shape.id) == ["b-0", "house 0"]
  }
}
