import ./forms
import ./generated { Sample }
import ./samples { at, block, drilled, points }

test "a plain block balances at its middle" {
  body = Body(block(60.0, 20.0), 100.0, [])
  expect body.balance_point == at(30.0, 10.0)
  expect body.spread.is_near((60.0 * 60.0 + 20.0 * 20.0) / 12.0, 1e-9)
}

test "a triangle balances at the mean of its corners, however far it's drawn from 0,0" {
  far = each(0.0, 900_000.0)
  outline = Outline(points([(far, far), (far + 9.0, far), (far, far + 3.0)]))
  expect Body(outline, 1.0, []).balance_point == at(far + 3.0, far + 1.0)
}

test "a hidden weight pulls the balance point toward it" {
  body = Body(block(60.0, 20.0), 100.0, [Weight { grams: 300.0, at: at(10.0, 10.0) }])
  expect body.balance_point == at(15.0, 10.0)
  expect body.spread.is_near((100.0 * (4000.0 / 12.0 + 225.0) + 300.0 * 25.0) / 400.0, 1e-9)
}

test "a lopsided plate, whole or drilled, agrees with a count of its small squares" {
  outline = Outline(points([(0.0, 0.0), (40.0, 4.0), (34.0, 20.0), (12.0, 30.0), (2.0, 18.0)]))
  holes: List<Hole> = each([], [drilled(18.0, 13.0, 15.0), drilled(10.0, 29.0, 10.0)])
  var squares = List<Vector>()
  for column in 0..400 {
    for row in 0..300 {
      middle = vec2(F64(column) + 0.5, F64(row) + 0.5) / 10.0
      is_drilled =
        holes.any(hole => 2.0 * (middle - hole.center.mm()).length() < to_mm(hole.diameter))
      if outline.contains(Point.nearest(middle)) and not is_drilled { squares.push(middle) }
    }
  }

  count = F64(squares.size)
  mean = vec2(squares.sum(square => square.x), squares.sum(square => square.y)) / count
  body = Body(outline, 7.0, [], holes)
  expect (body.balance_point.mm() - mean).length() < 0.02
  expect body.spread.is_near(squares.sum(square => (square - mean).length_squared()) / count, 0.3)
}

test "the balance point may be over a kilometer from the first corner" {
  outline = Outline(points([(-1e6, 0.0), (1e6, -30.0), (1e6, 30.0)]))
  expect Body(outline, 1.0, []).balance_point == at(1e6 / 3.0, 0.0)
}

// Green's theorem gives a plate's area and moments as sums along its edges, taken about 0,0.
test "a generated body's balance point and spread agree with sums along its edges" (
  sample: Sample,
) {
  body = sample.track().body
  var area = 0.0, moment = vec2(0.0, 0.0), inertia = 0.0
  for edge in 0..body.outline.size() {
    (from, to) = body.outline.edge(edge)
    (a, b) = (from.mm(), to.mm())
    cross = a.x * b.y - a.y * b.x
    area += cross / 2.0
    moment += (a + b) * cross / 6.0
    inertia += (a.dot(a) + a.dot(b) + b.dot(b)) * cross / 12.0
  }

  density = 100.0 / area
  for hole in body.holes {
    (radius, middle) = (to_mm(hole.diameter) / 2.0, hole.center.mm())
    covered = pi * radius * radius
    area -= covered
    moment -= middle * covered
    inertia -= (radius * radius / 2.0 + middle.dot(middle)) * covered
  }

  (grams, spot) = (body.weights[0].grams, body.weights[0].at.mm())
  total = area * density + grams
  center = (moment * density + spot * grams) / total
  spread = (inertia * density + spot.dot(spot) * grams) / total - center.dot(center)
  expect (body.balance_point.mm() - center).length() < 1e-6
  expect body.spread.is_near(spread, 1e-6)
}

test "a hole pushes the balance point away, and a weight in it keeps its full mass" {
  holes = [drilled(20.0, 10.0, 10.0)]
  taken = 100.0 * pi  // The plate has a gram to the square millimeter.
  expect Body(block(60.0, 20.0), 1200.0, [], holes).balance_point
    == at(30.0 + 20.0 * taken / (1200.0 - taken), 10.0)

  // The plug has the mass that was taken, but it's all at the center.
  plugged = Body(block(60.0, 20.0), 1200.0, [Weight { grams: taken, at: at(10.0, 10.0) }], holes)
  expect plugged.balance_point == at(30.0, 10.0)
  expect plugged.spread.is_near(4000.0 / 12.0 - taken * 50.0 / 1200.0, 1e-9)
}

test "a ring balances in its hole, and has the textbook spread" {
  bore = each(1.0, 50.0, 69.9)
  ring = Body(Outline(forms.wheel(70.0, 2000)), 100.0, [], [drilled(bore, 0.0, 0.0)])
  expect ring.balance_point == at(0.0, 0.0)
  expect ring.spread.is_near((70.0 * 70.0 + bore * bore) / 8.0, 0.002)
}
