// Shapes that several modules' tests use.
import vectors { vec2 }
import ./geometry { Point }
import ./outline { Outline }

pub fn at(x: F64, y: F64) -> Point { Point.nearest(vec2(x, y)) }

pub fn points(pairs: [(F64, F64)]) -> List<Point> { pairs.map(((x, y)) => at(x, y)) }

// A rectangle whose first edge is its bottom, and whose first corner is at 0,0.
pub fn block(width: F64, height: F64) -> Outline {
  Outline(points([(0.0, 0.0), (width, 0.0), (width, height), (0.0, height)]))
}
