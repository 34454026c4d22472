import random
import ./policy { AllowedPercent }
import ./shapes { block, houses_off_by, random_offset, six_houses }

// Ties the first outline to the first building. Returns the offset, `agreeing` and `covered`.
fn tie_first(
  drawn: [Outline],
  mapped: [Outline],
  policy: Policy = Policy {},
) -> (Int, Int, Int, Int) {
  Tied { shift, covered, .. } =
    center_tie(TiedPair { outline: drawn[0], building: mapped[0] }, drawn, mapped, policy)
  (shift.offset.x, shift.offset.y, shift.agreeing.size, covered)
}

test "a tied shift is centered on the look-alikes near it, and judged where it ends up" {
  expect tie_first(houses_off_by([0.4, 0, -0.1], north: 70), six_houses) == (0, -70_000, 3, 3)
  expect tie_first(houses_off_by([0, 0.9, 0.9, 1.9, 2], north: 70), six_houses)
    == (-900, -70_000, 4, 5)
}

test "a tied pair that doesn't look alike gives the start, and nothing more" {
  shed = block(3.5, 72, 2, 2)
  others = houses_off_by([0, 0, 0, 0], north: 70)[1..]
  expect tie_first([shed] + others, six_houses) == (0, -70_000, 3, 4)
  expect tie_first([shed], six_houses) == (-500, -70_000, 0, 1)
}

test "a tied shift backs off from a median that too few agree with" {
  lopsided = [0, -0.9, 0.9, 0.9, 0.9]
  expect tie_first(houses_off_by(lopsided), six_houses) == (-900, 0, 4, 5)
  expect tie_first(houses_off_by(lopsided), six_houses, Policy { min_agreeing: 5 }) == (0, 0, 5, 5)
  expect tie_first(houses_off_by(lopsided), six_houses, Policy { min_agreeing: 6 })
    == (-900, 0, 4, 5)

  // Here it's the covered buildings that make all five needed.
  nine_houses = houses_off_by(List.filled(9, 0.0))
  expect tie_first(houses_off_by(lopsided + [4, 4, 4, 4]), nine_houses) == (0, 0, 5, 9)
}

test "an exact tie isn't moved toward the tent next door, however wide the tolerance" {
  tents = List.filled_by(11, i => block(2.5 * F64(i), 0, 2, 2))
  drawn = tents[1..].map(tent => tent.moved(Point { x: 20_000, y: 0 }))
  mapped = tents[1..10] + [tents[0]]
  expect tie_first(drawn, mapped, Policy { shift_tolerance: 3 }) == (-20_000, 0, 10, 9)
}

test "a look-alike isn't hidden from a tie by 32 nearer buildings of its size" {
  strips = List.filled_by(120, i => block(100 * F64(i / 40), 0.1 * F64(i % 40), 10, 0.1))
  huts = List.filled_by(3, i => block(100 * F64(i), 9, 1, 1))
  drawn = List.filled_by(3, i => block(100 * F64(i) + 4.5, 1, 1, 1))
  policy = Policy { shift_tolerance: 10 }
  expect voting.collect_votes(drawn, huts + strips, policy).is_empty()
  expect tie_first(drawn, huts + strips, policy) == (-4_500, 8_000, 3, 3)
}

// Tries every way of giving each outline one of its buildings, or none.
fn most_paired(choices: [List<Int>], used: List<Int> = []) -> Int {
  first = choices.first() else return 0
  free = first.filter(building => not used.has(building))
  counts = free.map(building => 1 + most_paired(choices[1..], used + [building]))
  max(counts.max() else 0, most_paired(choices[1..], used))
}

// Rectangles, as a center and half of each side in millimeters.
data Plot { center: Point, a: Int, b: Int }

fn Plot.outline(self) -> Outline {
  block(-F64(@a) / 1_000, -F64(@b) / 1_000, F64(@a) / 500, F64(@b) / 500).moved(@center)
}

fn Plot.looks_like(self, other: Plot) -> Bool {
  shared = min(@a, other.a) * min(@b, other.b)
  100 * shared >= 60 * (@a * @b + other.a * other.b - shared)
}

fn Plot.covers(self, other: Plot, percent: Int) -> Bool {
  Point { x, y } = other.center.minus(@center)
  width = max(0, min(@a, x + other.a) - max(-@a, x - other.a))
  depth = max(0, min(@b, y + other.b) - max(-@b, y - other.b))
  100 * width * depth > percent * 4 * min(@a * @b, other.a * other.b)
}

// A tie of the first outline to `target`, at this offset: `agreeing`, `covered` and whether it
// stands.
fn judge_plainly(
  drawn: [Plot],
  mapped: [Plot],
  target: Plot,
  offset: Point,
  policy: Policy,
) -> (Int, Int, Bool) {
  (tolerance, allowed) = (policy.shift_tolerance.units, policy.allowed_overlap_percent)
  moved = drawn.map(plot => Plot { ..plot, center: plot.center.plus(offset) })
  agreeing = most_paired(moved.map(plot => {
    List.filled_by(mapped.size, i => i).filter(i => {
      plot.looks_like(mapped[i]) and plot.center.is_within(tolerance, mapped[i].center)
    })
  }))

  covered = mapped.count(building => moved.any(plot => plot.covers(building, allowed)))
  (agreeing, covered, moved[0].covers(target, allowed) and agreeing >= 3 and 2 * agreeing > covered)
}

test "a tie's two numbers are those that a plain count of rectangles gives" (seed: u64) {
  var rng = random.new(seed)
  (tolerance, allowed) = ([10, 1_000, 3_000][rng.below(3)], [0, 10, 50][rng.below(3)])
  policy = Policy {
    allowed_overlap_percent: AllowedPercent(allowed),
    max_shift: 0,
    shift_tolerance: plane.Meters.units(tolerance),
  }

  error = random_offset(edit rng, 70_000)
  mapped = List.filled_by(7, i => Plot {
    center: Point { x: 2_600 * i, y: 0 },
    a: 600 + 200 * rng.below(4),
    b: 600 + 200 * rng.below(4),
  })

  drawn = List.filled_by(1 + rng.below(7), _ => {
    plot = mapped[rng.below(7)]
    Plot { ..plot, center: plot.center.plus(error).plus(random_offset(edit rng, tolerance)) }
  })

  target = mapped[rng.below(7)]
  start = target.center.minus(drawn[0].center)
  pair = TiedPair { outline: drawn[0].outline(), building: target.outline() }
  tied = center_tie(pair, drawn.map(it => it.outline()), mapped.map(it => it.outline()), policy)
  expect tied.shift.offset.is_within(tolerance + 2, start)

  expect (tied.shift.agreeing.size, tied.covered, tied.stands(policy))
    == judge_plainly(drawn, mapped, target, tied.shift.offset, policy)
}

// Some houses are traced shakily, and the rest have a new neighbor that's about as far onto them as
// the map allows. So both numbers change on the way from the median to the start.
test "a tie that stands at its start is never refused" (seed: u64) {
  var rng = random.new(seed)
  for _ in 0..20 {
    allowed = [0, 10, 50][rng.below(3)]
    policy = Policy { allowed_overlap_percent: AllowedPercent(allowed) }
    (b, traced) = ([300, 3_000][rng.below(2)], 3 + rng.below(3))
    mapped = List.filled_by(9, i => Plot { center: Point { x: 40_000 * i, y: 0 }, a: 4_000, b })
    drawn = List.filled_by(traced + rng.below(5), i => {
      beside = if i < traced { 0 } else { 2 * b * (100 - allowed) / 100 }
      north = 20_000 + beside + rng.below(1_400) - 700
      Plot { ..mapped[i], center: Point { x: 40_000 * i, y: north } }
    })

    pair = TiedPair { outline: drawn[0].outline(), building: mapped[0].outline() }
    tied = center_tie(pair, drawn.map(it => it.outline()), mapped.map(it => it.outline()), policy)
    expect (tied.shift.agreeing.size, tied.covered, tied.stands(policy))
      == judge_plainly(drawn, mapped, mapped[0], tied.shift.offset, policy)

    start = mapped[0].center.minus(drawn[0].center)
    (_, _, stands_at_start) = judge_plainly(drawn, mapped, mapped[0], start, policy)
    if stands_at_start { expect tied.stands(policy) }
  }
}
