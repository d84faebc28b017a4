import math { pi, tau }
import ./samples { at, block, points }

test "an outline may run either way, and keeps its first corner" {
  clockwise = points([(0.0, 0.0), (0.0, 2.0), (3.0, 2.0), (3.0, 0.0)])
  expect Outline(clockwise).corners == block(3.0, 2.0).corners
}

test "repeated points and points along an edge aren't corners" {
  drawn = points([
    (0.0, 0.0),
    (1.0, 0.0),
    (2.0, 0.0),
    (3.0, 0.0),
    (3.0, 0.0),
    (3.0, 2.0),
    (0.0, 2.0),
    (0.0, 0.0),
  ])
  expect Outline(drawn).corners == block(3.0, 2.0).corners
}

test "a dent is refused and named, even if it's a nanometer deep" {
  dent = at(2.0, each(1.0, 3.999999))
  var drawn = [at(0.0, 0.0), at(4.0, 0.0), at(4.0, 4.0), dent, at(0.0, 4.0)]
  if each(false, true) { drawn.reverse() }
  expect Outline(drawn) fails Flaw.dent(dent)
}

test "a star, a spike and a double loop are refused" {
  star = points([(0.0, 10.0), (-6.0, -8.0), (9.0, 3.0), (-9.0, 3.0), (6.0, -8.0)])
  expect Outline(star) fails Flaw.dent(_)
  spike = points([(0.0, 0.0), (6.0, 0.0), (4.0, 0.0), (4.0, 4.0)])
  expect Outline(spike) fails Flaw.dent(_)
  square = block(1.0, 1.0).corners
  expect Outline(square + square) fails Flaw.dent(_)
}

test "so is a loop that's clear of the first edge" {
  curl = [(0, 0), (9, 0), (9, 8), (3, 8), (3, 3), (7, 3), (7, 9), (0, 9)]
  expect Outline(curl.map(((x, y)) => Point { x, y })) fails Flaw.dent(Point { x: 3, y: 8 })
}

test "an outline needs an area" {
  line = points([(0.0, 0.0), (1.0, 1.0), (2.0, 2.0)])
  expect Outline(line[..each(0..=3)]) fails Flaw.no_area
}

test "a point on the outline is inside it" {
  expect block(3.0, 2.0).contains(at(3.0, 1.0))
  expect not block(3.0, 2.0).contains(at(3.000001, 1.0))
}

// A small grid makes repeats and straight runs common.
type Cell = Int where 0 <= it <= 3

test "an accepted outline has only the given points as corners, and holds them all" (
  cells: List<(Cell, Cell)>,
) {
  drawn = cells.map(((x, y)) => Point { x, y })
  outline = Outline(drawn) catch _ { return }
  expect outline.corners.all(corner => drawn.has(corner))
  expect drawn.all(point => outline.contains(point))
}

// A walk round an outline with no dents never doubles back, turns only one way, and turns once.
fn has_no_dent(drawn: [Point]) -> Bool {
  steps = List
    .filled_by(drawn.size, index => drawn[index].toward(drawn[(index + 1) % drawn.size]))
    .filter(step => step.length() > 0.0)
  turns = List.filled_by(steps.size, index => {
    (a, b) = (steps[index], steps[(index + 1) % steps.size])
    (a.x * b.y - a.y * b.x).atan2(a.dot(b))
  })

  turns.all(turn => turn.abs() < pi - 0.01)
    and turns.sum().abs().is_near(tau, 0.01)
    and turns.sum(turn => turn.abs()).is_near(tau, 0.01)
}

test "every path of five points on a small grid is refused just if it has a dent or no area" {
  for code in 0..9.pow(5) {
    drawn = List.filled_by(5, index => {
      cell = code / 9.pow(index) % 9
      at(F64(cell % 3), F64(cell / 3))
    })

    is_accepted = (Outline(drawn).size() >= 3) catch _ { false }
    expect is_accepted == has_no_dent(drawn)
  }
}
