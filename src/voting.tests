import random
import ./shapes { block }

// A look-alike that went unnoticed would shrink the majority that a shift needs.
test "each look-alike within reach has a vote" (seed: u64) {
  var rng = random.new(seed)

  // Rectangles in whole meters, as a center and half of each side.
  sizes =
    List.filled_by(40, _ => (rng.below(25), rng.below(25), 2 + rng.below(5), 2 + rng.below(5)))
  blocks = sizes.map(((x, y, a, b)) => block(F64(x - a), F64(y - b), F64(2 * a), F64(2 * b)))

  var expected = Set<Vote>()
  for outline, (x, y, a, b) in sizes[..10] {
    for building, (to_x, to_y, c, d) in sizes[10..] {
      (dx, dy, shared) = (to_x - x, to_y - y, min(a, c) * min(b, d))
      if dx * dx + dy * dy <= 100 and 100 * shared >= 60 * (a * b + c * d - shared) {
        expected.add(Vote { outline, building, offset: Point { x: 1_000 * dx, y: 1_000 * dy } })
      }
    }
  }

  expect Set.of(collect_votes(blocks[..10], blocks[10..], Policy {})) == expected
}

test "an outline is compared with the 32 nearest buildings of its size" {
  tents = List.filled_by(40, i => block(F64(39 - i), 0, 1, 1))
  votes = collect_votes([block(0, 0, 1, 1)], tents, Policy { max_shift: 50 })
  expect votes.map(vote => vote.offset.x) == List.filled_by(32, i => 1_000 * i)
}
