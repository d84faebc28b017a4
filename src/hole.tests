import ./samples { block, drilled, points }

test "holes may touch, but not overlap by a nanometer" {
  first = drilled(20.0, 20.0, 15.0)
  expect not first.overlaps(drilled(30.0, 40.0, 30.0))
  expect first.overlaps(drilled(30.000001, 40.0, 30.0))
}

test "a hole overlaps itself, and one that's wholly inside it" {
  (outer, inner) = (drilled(20.0, 0.0, 0.0), drilled(1.0, 3.0, 0.0))
  expect outer.overlaps(outer) and outer.overlaps(inner) and inner.overlaps(outer)
}

test "a hole may touch any edge, but not cut through it by a nanometer" {
  (x, y) = each((30.0, 5.0), (55.0, 20.0), (30.0, 35.0), (5.0, 20.0))
  expect drilled(10.0, x, y).fits(block(60.0, 40.0))
  expect not drilled(10.000001, x, y).fits(block(60.0, 40.0))
}

// The circle in a triangle with sides of 3, 4 and 5 has a diameter of 2. This one is turned, so
// that every edge slants.
test "that's exact for slanting edges too, at any size" {
  unit = each(0.00001, 1.0, 200_000.0)
  triangle = Outline(points([(0.0, 0.0), (3.2 * unit, 2.4 * unit), (-1.8 * unit, 2.4 * unit)]))
  hole = drilled(2.0 * unit, 0.2 * unit, 1.4 * unit)
  expect hole.fits(triangle)
  expect not Hole { ..hole, diameter: hole.diameter + 1 }.fits(triangle)
}

test "a hole doesn't fit on a corner or an edge, outside the outline or around it" {
  (diameter, x, y) =
    each((1.0, 0.0, 0.0), (0.000001, 30.0, 0.0), (1.0, 30.0, -20.0), (500.0, 30.0, 20.0))
  expect not drilled(diameter, x, y).fits(block(60.0, 40.0))
}
