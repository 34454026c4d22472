import math { tau }
import random
import ./policy { AllowedPercent, Quorum }
import ./shapes { block, houses_off_by, random_offset, six_houses }

fn offsets(drawn: [Outline], mapped: [Outline], policy: Policy = Policy {}) -> List<(Int, Int)> {
  estimate(drawn, mapped, policy).shifts.map(shift => (shift.offset.x, shift.offset.y))
}

test "three buildings that agree make a shift, and two don't" {
  found = estimate(houses_off_by([3, 3.2, 2.9], north: -2), six_houses, Policy {})
  expect found.shifts.map(shift => shift.offset) == [Point { x: -3_000, y: 2_000 }]
  expect not found.is_doubtful

  expect offsets(houses_off_by([3, 3]), six_houses) == []
  expect offsets(houses_off_by([3, 3, -2]), six_houses) == []
  expect offsets(houses_off_by([3, 3]), six_houses, Policy { min_agreeing: 2 }) == [(-3_000, 0)]
  expect offsets(houses_off_by([3, 3, 3]), []) == [] and offsets([], six_houses) == []
}

test "a stray tracing doesn't pull the shift, and an even vote makes none" {
  expect offsets(houses_off_by([3, 3, 3, 4.4, -5]), six_houses) == [(-3_000, 0)]
  expect offsets(houses_off_by([3, 3, 3, -3, -3, -3]), six_houses) == []
}

test "one building that's traced three times isn't three buildings" {
  expect offsets(List.filled(3, block(3, 0, 8, 6)), six_houses) == []
}

test "buildings of other shapes, or beyond the map's reach, don't vote" {
  sheds = List.filled_by(3, i => block(30 * F64(i) + 3, 0, 4, 4))
  expect offsets(sheds, six_houses) == []
  expect offsets(houses_off_by([10, 10, 10]), six_houses) == [(-10_000, 0)]
  expect offsets(houses_off_by([10.001, 10.001, 10.001]), six_houses) == []
}

test "a building at the far corner of the map doesn't overflow a distance" {
  expect offsets([block(-1e6, -1e6, 8, 6)], [block(1e6 - 8, 1e6 - 6, 8, 6)]) == []
}

test "a shift onto the row next door is doubtful" {
  found = estimate(houses_off_by([0, 0, 0], north: 7), six_houses, Policy {})
  expect found.shifts.size == 1 and found.is_doubtful
}

test "a camp that fits in two ways is doubtful, and both are offered" {
  tents = List.filled_by(10, i => block(8 * F64(i), 0, 6, 6))
  drawn = tents.map(tent => tent.moved(Point { x: 3_000, y: 0 }))
  expect offsets(drawn, tents) == [(-3_000, 0), (5_000, 0)]
  expect estimate(drawn, tents, Policy {}).is_doubtful
}

test "a planted shift is found through shaky tracing and new buildings" (seed: u64) {
  var rng = random.new(seed), mapped = List<Outline>(), drawn = List<Outline>()
  (east, north) = (12 * rng.float() - 6, 12 * rng.float() - 6)
  for i in 0..40 {
    (x, y) = (40 * F64(i % 8) + 10 * rng.float(), 40 * F64(i / 8) + 10 * rng.float())
    (width, height) = (6 + 6 * rng.float(), 6 + 6 * rng.float())
    if i % 4 == 0 { mapped.push(block(x, y, width, height)) }
    shake = List.filled_by(4, _ => 0.4 * rng.float() - 0.2)
    drawn.push(
      block(x - east + shake[0], y - north + shake[1], width + shake[2], height + shake[3])
    )
  }

  found = offsets(drawn, mapped)
  expect found.size == 1
  expect (F64(found[0].0) / 1000 - east).abs() < 0.31
    and (F64(found[0].1) / 1000 - north).abs() < 0.31

  rng.shuffle(edit drawn)
  expect offsets(drawn, mapped) == found
}

test "a crowd of sheds doesn't hide the houses that are farther away" {
  sheds =
    List.filled_by(150, i => block(30 * F64(i / 50) + 9 + F64(i % 5), F64(i % 50 / 5) - 2, 1, 1))
  expect offsets(houses_off_by([8, 8, 8]), sheds + six_houses) == [(-8_000, 0)]
}

test "an exact tracing isn't moved halfway to the house next door" {
  pairs = List.filled_by(6, i => block(40 * F64(i / 2) + 5 * F64(i % 2), 0, 5, 8))
  west_halves = [pairs[0], pairs[2], pairs[4]]
  expect offsets(west_halves, pairs, Policy { shift_tolerance: 3 }) == [(0, 0), (5_000, 0)]
}

// One tent of each row is traced, and any tent of its row could be the one.
test "each way that a batch fits is offered, and no blend of them, at any tolerance" (seed: u64) {
  var rng = random.new(seed)
  (rows, per_row, pitch) = (3 + rng.below(4), 1 + rng.below(4), 1_000 + rng.below(5_000))
  error = Point { x: rng.below(10_000) - 5_000, y: rng.below(10_000) - 5_000 }
  policy = Policy { max_shift: 30, shift_tolerance: plane.Meters.units(10 + rng.below(9_991)) }

  steps = List.filled_by(per_row, i => Point { x: i * pitch, y: 0 })
  firsts = List.filled_by(rows, i => block(0, 100 * F64(i), 1, 3))
  mapped = firsts.flat_map(tent => steps.map(step => tent.moved(step)))
  found = estimate(firsts.map(tent => tent.moved(error)), mapped, policy)

  expect found.shifts.map(it => it.offset).sorted_by(it => it.x) == steps.map(it => it.minus(error))
  expect found.is_doubtful or per_row == 1
}

test "buildings agree on a shift even if their median is too far from one of them" {
  drawn = [block(0, 7, 8, 6), block(30, 7.1, 8, 6), block(60, 8.2, 8, 6)]
  expect offsets(drawn, six_houses) is [(0, north)] and -8_000 <= north <= -7_200
}

// Every house is needed, and most are as far from the shift as NOTES.md lets them be.
test "a shift is found whenever enough buildings are well within the tolerance of it" (seed: u64) {
  var rng = random.new(seed)
  (count, tolerance) = (2 + rng.below(7), 10 + rng.below([20, 2_000, 9_991][rng.below(3)]))
  (east, north) = (20 * rng.float() - 10, 20 * rng.float() - 10)
  mapped = List.filled_by(count, i => block(100 * F64(i), 0, 8, 6))
  drawn = List.filled_by(count, i => {
    stray = (0.9 * F64(tolerance) - 2) / 1_000 * (3 * rng.float()).clamp(0, 1)
    angle = tau * rng.float()
    block(100 * F64(i) + east + stray * angle.cos(), north + stray * angle.sin(), 8, 6)
  })

  policy = Policy {
    min_agreeing: Quorum(count),
    max_shift: 25,
    shift_tolerance: plane.Meters.units(tolerance),
  }

  found = estimate(drawn, mapped, policy).shifts
  expect found.size == 1
  for i, outline in drawn {
    expect outline.moved(found[0].offset).corners[0].is_within(tolerance, mapped[i].corners[0])
  }
}

// Each house is drawn about where it would share a quarter, or the allowed share, with its
// building.
test "a shift is doubtful just if half of its pairs could be neighbors, on any map" (seed: u64) {
  var rng = random.new(seed)
  (count, allowed, depth) = (3 + rng.below(4), rng.below(51), 100 * (20 + rng.below(60)))
  shared = max(25, allowed) * depth / 100
  norths = List.filled_by(count, _ => depth - shared + [-300, -1, 0, 1, 300][rng.below(5)])
  mapped = List.filled_by(count, i => block(40 * F64(i), 0, 8, F64(depth) / 1_000))
  drawn = List.filled_by(count, i => mapped[i].moved(Point { x: 0, y: norths[i] }))

  found = estimate(drawn, mapped, Policy { allowed_overlap_percent: AllowedPercent(allowed) })
  expect found.shifts is [only] and only.agreeing.size == count
  expect found.is_doubtful == (2 * norths.count(north => depth - north <= shared) >= count)
}

// The outlines that trace a mapped building are `true_pairs`, and the rest are new.
data Camp { mapped: List<Outline> = [], drawn: List<Outline> = [], true_pairs: List<Vote> = [] }

// Tents in rows and blocks, of which some are mapped and some are traced, and a few lone halls.
fn trace_camp(edit rng: random.Rng, side: Int, pitch: Int, shift: Point) -> Camp {
  tent = block(0, 0, F64(side) / 1_000, F64(side) / 1_000)
  var plots = List.filled_by(rng.below(4), i => block(100 * F64(i), -100, 20, 12))
  for site in 0..1 + rng.below(3) {
    (columns, rows) = (2 + rng.below(3), 1 + rng.below(2))
    gap = Point { x: pitch + rng.below(2) * rng.below(pitch / 2), y: pitch }
    for i in 0..columns * rows {
      plots.push(tent.moved(Point {
        x: 100_000 * site + i % columns * gap.x,
        y: i / columns * gap.y,
      }))
    }
  }

  rng.shuffle(edit plots)
  var camp = Camp {}
  for plot in plots {
    (is_mapped, is_traced) = (rng.below(5) > 0, rng.below(3) > 0)
    if is_mapped and is_traced {
      camp.true_pairs.push(Vote {
        outline: camp.drawn.size,
        building: camp.mapped.size,
        offset: shift,
      })
    }

    if is_mapped { camp.mapped.push(plot) }
    if is_traced { camp.drawn.push(plot.moved(plane.origin.minus(shift))) }
  }

  camp
}

// So if the shift isn't doubtful, it's the true one, and each label goes to its own building.
test "the true shift of an exact tracing is offered, whatever else the batch fits" (seed: u64) {
  var rng = random.new(seed)
  for _ in 0..40 {
    side = 500 + 100 * rng.below(21)
    pitch = side + rng.below(side / 2)
    policy = Policy { shift_tolerance: plane.Meters.units(pitch / 4 + rng.below(2 * pitch)) }
    reach = random_offset(edit rng, 3 * pitch / 2)
    shift = Point { x: reach.x, y: rng.below(2) * reach.y }
    Camp { mapped, drawn, true_pairs } = trace_camp(edit rng, side, pitch, shift)

    voters = Set.of(collect_votes(drawn, mapped, policy).map(vote => vote.outline))
    if true_pairs.size < 3 or 2 * true_pairs.size <= voters.size { continue }
    found = estimate(drawn, mapped, policy)
    expect found.shifts.any(
      it => it.offset == shift and true_pairs.all(pair => it.agreeing.has(pair))
    )
    expect found.is_doubtful or found.shifts.size == 1
  }
}

// The houses are needed for either shift. The shed is traced between two mapped ones, or else two
// are traced on either side of the one that's mapped.
test "two pairings are rivals even if they differ in just one pair" (seed: u64) {
  var rng = random.new(seed)
  (count, tolerance) = (2 + rng.below(5), 500 + rng.below(3_000))
  policy = Policy {
    min_agreeing: Quorum(count + 1),
    shift_tolerance: plane.Meters.units(tolerance),
  }

  (houses, shed) = (houses_off_by(List.filled(count, 0.0)), block(0, 50, 1, 1))
  sheds = [-1, 1].map(way => {
    shed.moved(Point { x: way * (tolerance + 1 + rng.below(tolerance / 2)), y: 0 })
  })

  (drawn, mapped) = if rng.below(2) == 0 {
    ([shed][..], sheds[..])
  } else {
    (sheds[..], [shed][..])
  }

  error = random_offset(edit rng, 1_000)
  found = estimate((houses + drawn).map(it => it.moved(error)), houses + mapped, policy)
  expect found.shifts.size == 2 and found.is_doubtful
}

// Each tent has a neighbor on a different side, so no offset is nearer to all of those.
test "a rival that fits badly still makes a shift doubtful" {
  tents = List.filled_by(3, i => block(40 * F64(i), 0, 2, 2))
  neighbors = [block(2.5, 0, 2, 2), block(40, 2.5, 2, 2), block(77.5, 0, 2, 2)]
  found = estimate(tents, tents + neighbors, Policy { shift_tolerance: 3 })
  expect found.shifts.map(it => it.agreeing.map(pair => pair.building).sorted())
    == [[0, 1, 2], [3, 4, 5]]
  expect found.is_doubtful
}

// The houses' offsets spread wider than the tolerance, so different sets of them agree.
test "houses that each have one look-alike make no rival, however they're traced" (seed: u64) {
  var rng = random.new(seed), drawn = List<Outline>()
  mapped = houses_off_by(List.filled(5 + rng.below(8), 0.0))
  for i, house in mapped {
    for _ in 0..if i == 0 { 2 } else { 1 } {
      drawn.push(house.moved(random_offset(edit rng, 1_200)))
    }
  }

  expect estimate(drawn, mapped, Policy {}).shifts.size <= 1
}

// Beside each house is a shed or a hall, which reaches about a quarter of the smaller shape onto
// it.
test "a shift is doubtful just if half of its buildings have a second outline, on any map" (
  seed: u64,
) {
  var rng = random.new(seed)
  mapped = List.filled_by(3 + rng.below(4), i => block(60 * F64(i), 0, 8, 6))
  var drawn = copy mapped, shared = 0
  for house in mapped {
    (width, beyond) = ([2, 20][rng.below(2)], [-400, 0, 1, 400][rng.below(4)])
    x = house.bounds.high.x - 250 * min(width, 8) - beyond
    drawn.push(block(0, 0, F64(width), 6).moved(Point { x, y: 0 }))
    if beyond > 0 { shared += 1 }
  }

  rng.shuffle(edit drawn)
  error = random_offset(edit rng, 1_000)
  policy = Policy { allowed_overlap_percent: AllowedPercent(rng.below(51)) }
  found = estimate(drawn.map(it => it.moved(error)), mapped, policy)
  expect found.shifts is [only] and only.offset.plus(error) == plane.origin
  expect found.is_doubtful == (2 * shared >= mapped.size)
}

// An outline, a building that looks like it, and the offset between them.
data Pair { outline: Int, building: Int, x: F64, y: F64 }

fn Pair.is_apart_from(self, other: Pair) -> Bool {
  @outline != other.outline and @building != other.building
}

// The radius of the smallest circle that holds the three offsets.
fn spread(p: Pair, q: Pair, r: Pair) -> F64 {
  sides = [(p, q), (q, r), (r, p)].map(((a, b)) => (a.x - b.x).hypot(a.y - b.y)).sorted_by(it => it)
  (a, b, c) = (sides[0], sides[1], sides[2])
  double_area = ((q.x - p.x) * (r.y - p.y) - (q.y - p.y) * (r.x - p.x)).abs()
  if a * a + b * b <= c * c { c / 2 } else { a * b * c / (2 * double_area) }
}

// How closely three buildings agree at best, leaving out whatever fits as drawn. It tries every
// three, and takes the places of huts that are all alike.
fn tightest_agreement(drawn: [Point], mapped: [Point], policy: Policy) -> F64 {
  var pairs = List<Pair>()
  for outline, from in drawn {
    for building, to in mapped {
      pairs.push(Pair { outline, building, x: F64(to.x - from.x), y: F64(to.y - from.y) })
    }
  }

  pairs.retain(it => it.x.hypot(it.y) <= F64(policy.max_shift.units))
  fitting = pairs.filter(it => it.x.hypot(it.y) <= F64(policy.shift_tolerance.units))
  pairs.retain(pair => fitting.all(it => it.is_apart_from(pair)))

  var tightest = F64.infinity()
  for i, p in pairs {
    for j, q in pairs[..i] {
      for r in pairs[..j] {
        if p.is_apart_from(q) and q.is_apart_from(r) and r.is_apart_from(p) {
          tightest = min(tightest, spread(p, q, r))
        }
      }
    }
  }

  tightest
}

fn huts_at(places: [Point]) -> List<Outline> { places.map(place => block(0, 0, 2, 2).moved(place)) }

// Huts stand alone or in twos and threes. Each is traced up to twice, shakily, from one of three
// pictures, of which one is well aligned.
test "a batch with no shift is doubtful just if three buildings that it misses agree" (seed: u64) {
  var rng = random.new(seed)
  for _ in 0..50 {
    tolerance = [10, 1_000, 3_000][rng.below(3)]
    policy = Policy { shift_tolerance: plane.Meters.units(tolerance) }
    errors = [plane.origin, random_offset(edit rng, 8_000), random_offset(edit rng, 8_000)]
    var mapped = List<Point>(), drawn = List<Point>()
    for plot in 0..3 + rng.below(4) {
      for hut in 0..1 + rng.below(3) {
        place = Point { x: 40_000 * plot + 2_500 * hut, y: 0 }
        mapped.push(place)
        for _ in 0..rng.below(3) {
          drawn.push(place.plus(errors[rng.below(3)]).plus(random_offset(edit rng, tolerance)))
        }
      }
    }

    rng.shuffle(edit drawn)
    found = estimate(huts_at(drawn), huts_at(mapped), policy)
    expect (found.suspected is not none) == (found.is_doubtful and found.shifts.is_empty())
    if not found.shifts.is_empty() { continue }
    if found.suspected is some(suspected) {
      expect suspected.shift.agreeing.size >= 3
      for vote in suspected.shift.agreeing + [suspected.nearest] {
        moved = drawn[vote.outline].plus(suspected.shift.offset)
        expect moved.is_within(tolerance, mapped[vote.building])
      }
    }

    tightest = tightest_agreement(drawn, mapped, policy)
    expect if found.is_doubtful {
      tightest <= F64(tolerance) + 1e-6
    } else {
      tightest > 0.9 * F64(tolerance) - 2
    }
  }
}

// The first outline looks like both huts of a pair, and the second is only near enough to one.
test "an outline with two look-alikes doesn't hide that three buildings agree" {
  mapped = [block(0, 0, 2, 2), block(2.6, 0, 2, 2), block(40, 0, 2, 2)]
  drawn = [block(0, 7, 2, 2), block(-2.6, 7, 2, 2), block(42.6, 7, 2, 2)]
  expect estimate(drawn, mapped, Policy { shift_tolerance: 3 }).is_doubtful
}

// The new tents' chance likenesses outvote the true shift.
test "a partly mapped camp that's traced 6 m off is shifted back, or else doubted" (seed: u64) {
  var rng = random.new(seed)
  tents = List.filled_by(144, i => {
    block(9 * F64(i % 12) + 4 * rng.float(), 9 * F64(i / 12) + 4 * rng.float(), 3, 3)
  })

  angle = tau * rng.float()
  error = Point {
    x: (6_000 * angle.cos()).to_int_clamped(-6_000, 6_000),
    y: (6_000 * angle.sin()).to_int_clamped(-6_000, 6_000),
  }

  mapped = tents.filter(_ => rng.below(10) < 3)
  found = estimate(tents.map(tent => tent.moved(error)), mapped, Policy {})
  expect found.is_doubtful
    or (found.shifts is [only] and only.offset.plus(error).is_within(1_000, plane.origin))
}

// The suspected shift of houses that are drawn this far east: its offset, how many agree,
// and its nearest outline.
fn suspicion(errors: [F64]) -> (Int, Int, Int)? {
  found =
    try estimate(houses_off_by(errors), houses_off_by(errors.map(_ => 0.0)), Policy {}).suspected
  (found.shift.offset.x, found.shift.agreeing.size, found.nearest.outline)
}

test "the suspected shift has the most buildings, and is then the shortest" {
  expect suspicion([3, 3, 3, -9, -9, -9, -9, 6]) == (9_000, 4, 3)
  expect suspicion([7, 7, 7, -6.999, -6.999, -6.999]) == (6_999, 3, 3)
  expect suspicion([-7, -7, -7, 6.999, 6.999, 6.999]) == (-6_999, 3, 3)
  expect suspicion([0, 0, 0, 0, 7, 7, 7, -5]) == (-7_000, 3, 4)
}

test "the suspected shift is centered, and names its nearest pair" {
  expect suspicion([7.4, 6.9, 7, -3, -5, -8]) == (-7_000, 3, 2)
  expect suspicion([7.4, 7.1, 6.9, 6.8, -3, -5, -8, 3]) == (-7_000, 4, 1)
  expect suspicion([7, 7.1, 8.2, -3, -5, -8]) is some((x, 3, _)) and -8_000 <= x <= -7_200
}
