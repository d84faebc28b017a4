import ./body { Weight }
import ./outline { Outline }
import ./samples { at, block, points }

fn stances(body: Body, degrees: Degrees) -> List<Stance> {
  List.filled_by(body.outline.size(), edge => Slope(degrees).stance(body, edge))
}

test "a square stands on a slope of up to 45°, either way" {
  square = Body(block(40.0, 40.0), 1.0, [])
  way = each(1.0, -1.0)
  expect stances(square, way * 44.999999) == [:stable, :stable, :stable, :stable]
  expect stances(square, way * 45.0) == [:brink, :brink, :brink, :brink]
  expect stances(square, way * 45.000001) == [:tips, :tips, :tips, :tips]
}

test "a brick on a slope lies flat, but doesn't stand on end" {
  expect stances(Body(block(60.0, 20.0), 1.0, []), 20.0) == [:stable, :tips, :stable, :tips]
}

test "a blunt triangle can't stand on its short edge, even on the level" {
  wedge = Outline(points([(0.0, 0.0), (10.0, 0.0), (60.0, 20.0)]))
  expect stances(Body(wedge, 1.0, []), 0.0) == [:tips, :stable, :stable]
}

test "a weight on the uphill side holds a block up" {
  weighted = Body(block(20.0, 60.0), 100.0, [Weight { grams: 100.0, at: at(0.0, 30.0) }])
  expect stances(weighted, 20.0)[0] == :stable
  expect stances(weighted, -20.0)[0] == :tips
}
