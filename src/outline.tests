import ./samples { at, block, points }

test "an outline may run either way, and keeps its first corner" {
  clockwise = points([(0.0, 0.0), (0.0, 2.0), (3.0, 2.0), (3.0, 0.0)])
  expect Outline(clockwise).corners == block(3.0, 2.0).corners
}

test "repeated points and points along an edge aren't corners" {
  drawn = points([
    (0.0, 0.0),
    (1.0, 0.0),
    (2.0, 0.0),
    (3.0, 0.0),
    (3.0, 0.0),
    (3.0, 2.0),
    (0.0, 2.0),
    (0.0, 0.0),
  ])
  expect Outline(drawn).corners == block(3.0, 2.0).corners
}

test "a dent is refused and named, even if it's a nanometer deep" {
  dent = at(2.0, each(1.0, 3.999999))
  var drawn = [at(0.0, 0.0), at(4.0, 0.0), at(4.0, 4.0), dent, at(0.0, 4.0)]
  if each(false, true) { drawn.reverse() }
  expect Outline(drawn) fails Flaw.dent(dent)
}

test "a star, a spike and a double loop are refused" {
  star = points([(0.0, 10.0), (-6.0, -8.0), (9.0, 3.0), (-9.0, 3.0), (6.0, -8.0)])
  expect Outline(star) fails Flaw.dent(_)
  spike = points([(0.0, 0.0), (6.0, 0.0), (4.0, 0.0), (4.0, 4.0)])
  expect Outline(spike) fails Flaw.dent(_)
  square = block(1.0, 1.0).corners
  expect Outline(square + square) fails Flaw.dent(_)
}

test "an outline needs an area" {
  line = points([(0.0, 0.0), (1.0, 1.0), (2.0, 2.0)])
  expect Outline(line[..each(0..=3)]) fails Flaw.no_area
}

test "a point on the outline is inside it" {
  expect block(3.0, 2.0).contains(at(3.0, 1.0))
  expect not block(3.0, 2.0).contains(at(3.000001, 1.0))
}

// A small grid makes repeats and straight runs common.
type Cell = Int where 0 <= it <= 3

test "an accepted outline has only the given points as corners, and holds them all" (
  cells: List<(Cell, Cell)>,
) {
  drawn = cells.map(((x, y)) => Point { x, y })
  outline = Outline(drawn) catch _ { return }
  expect outline.corners.all(corner => drawn.has(corner))
  expect drawn.all(point => outline.contains(point))
}
