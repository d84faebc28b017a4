import random
import ./geometry { Point }
import ./samples { drilled }

expect find([]) is none

test "the later hole is named, whether it's the larger, the smaller or neither" {
  (earlier, later) = (each(0.5, 3.0, 40.0), each(0.5, 3.0, 40.0))
  holes = [drilled(earlier, 0.1, 0.1), drilled(1.0, 90.0, 0.0), drilled(later, -0.1, -0.1)]
  expect find(holes) == 2
}

test "of several overlaps, the one that's complete first is named" {
  (outer, inner) = each((1.0, 30.0), (30.0, 1.0))
  (a, b) = (drilled(outer, 0.0, 0.0), drilled(inner, 100.0, 0.0))
  expect find([a, b, b, a]) == 2
}

// Nearly all of a crowd of random holes would overlap, so only a few of those that do are kept.
test "it agrees with comparing every pair" (seed: u32) {
  var rng = random.new(seed), holes = List<Hole>(), expected: Int? = none
  for _ in 0..150 {
    center = Point { x: rng.below(400) - 200, y: rng.below(400) - 200 }
    hole = Hole { diameter: 1 + rng.below(2 << rng.below(8)), center }
    if holes.any(other => other.overlaps(hole)) {
      if rng.below(25) > 0 { continue }
      if expected is none { expected = holes.size }
    }

    holes.push(hole)
  }

  expect find(holes) == expected
}
