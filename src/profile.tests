import math { tau }
import random

// Corners at these angles on an ellipse, in meters.
fn oval(length: F64, width: F64, tilt: F64, angles: [F64]) -> Outline {
  Outline.from_meters(angles.map(angle => {
    (x, y) = (length / 2 * angle.cos(), width / 2 * angle.sin())
    (x * tilt.cos() - y * tilt.sin(), x * tilt.sin() + y * tilt.cos())
  }))
}

fn random_oval(edit rng: random.Rng, size: F64) -> Outline {
  count = [3, 4, 7, 64][rng.below(4)]
  angles = List.filled_by(count, i => tau * (F64(i) + rng.float() / 2) / F64(count))
  oval(size, size * (0.4 + 0.6 * rng.float()), tau * rng.float(), angles)
}

test "a profile holds all of its outline, and rules out no look-alike, at any size" (seed: u64) {
  var rng = random.new(seed)
  size = [0.02, 1, 8, 499][rng.below(4)]
  for _ in 0..20 {
    (a, b) = (random_oval(edit rng, size), random_oval(edit rng, size))
    expect a.double_area <= Profile(a).parts.sum() < a.double_area + wedges.size
    if Overlap(a.moved(b.center().minus(a.center())), b).is_match() {
      expect Profile(a).could_match(Profile(b))
    }
  }
}

test "ovals that cross are ruled out, though their areas and bounds are the same" {
  angles = List.filled_by(64, i => tau * F64(i) / 64)
  (rising, falling) = (oval(8, 4, tau / 8, angles), oval(8, 4, -tau / 8, angles))
  expect not Profile(rising).could_match(Profile(falling))
}
