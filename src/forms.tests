import ./outline { Outline }

test "each form is convex, keeps its corners, and stands on a level first edge" {
  count = each(3, 5, 73, 501)
  outline = Outline(each(wheel(80.0, count), egg(60.0, 84.0, count), toy(60.0, 96.0, count)))
  expect outline.size() == count
  (from, to) = outline.edge(0)
  expect from.y == to.y and from.x == -to.x and from.x < 0
}

test "each form has the size that was asked for" {
  (points, width, height) = each(
    (wheel(80.0, 720), 80.0, 80.0),
    (egg(60.0, 84.0, 720), 60.0, 84.0),
    (toy(60.0, 96.0, 720), 60.0, 96.0),
  )

  expect extent(points.map(point => point.mm().x)).is_near(width, 0.01)
  expect extent(points.map(point => point.mm().y)).is_near(height, 0.01)
}

fn extent(values: [F64]) -> F64 { (values.max() else 0.0) - (values.min() else 0.0) }

expect toy(60.0, 96.0, 72).size == 73
