// Points on a grid of nanometers, where questions such as "which side?" have exact answers, and
// vectors in millimeters for everything that involves an angle. In both, y points up.
import vectors { Vec2, vec2 }

pub const nanometers_per_mm = 1_000_000.0

// A kilometer. Within it, the exact tests fit in an i128.
pub const max_coordinate = 1_000_000_000_000

pub type Coordinate = Int where -max_coordinate <= it <= max_coordinate
pub data Point { x: Coordinate, y: Coordinate }
pub type Vector = Vec2<F64>

pub fn to_mm(nanometers: Int) -> F64 { F64(nanometers) / nanometers_per_mm }

// Rounds to the grid. The length has to be one that the program worked out from checked input.
pub fn to_nanometers(mm: F64) -> Int {
  (mm * nanometers_per_mm).round().to_int() else panic("a length is finite")
}

pub fn Point.nearest(mm: Vector) -> Point {
  Point { x: to_nanometers(mm.x), y: to_nanometers(mm.y) }
}

pub fn Point.mm(self) -> Vector { vec2(to_mm(@x), to_mm(@y)) }

// Subtracts before converting, so a small shape far from the origin loses no precision.
pub fn Point.toward(self, other: Point) -> Vector { vec2(to_mm(other.x - @x), to_mm(other.y - @y)) }

// The length is the distance between the points, to the nearest nanometer.
pub spec fn is_distance(length: Int, from: Point, to: Point) -> Bool {
  square = (to.x - from.x) * (to.x - from.x) + (to.y - from.y) * (to.y - from.y)
  length >= 0
    and (length == 0 or (2 * length - 1) * (2 * length - 1) <= 4 * square)
    and 4 * square <= (2 * length + 1) * (2 * length + 1)
}

// In nanometers. Floats can miss the nearest by one, so they only give the first guess.
pub fn Point.distance(self, other: Point) -> Int {
  claim is_distance(result, self, other)

  square = forward(self, other, other)
  var length = to_nanometers(@toward(other).length()).abs()
  while i128(length) * (length + 1) < square { length += 1 }
  while length > 0 and i128(length) * (length - 1) >= square {
    invariant length >= 0 and length * (length + 1) >= square

    length -= 1
  }

  length
}

pub Point is Shown {
  fn text(self) -> Text {
    "{to_mm(@x).without_exponent()},{to_mm(@y).without_exponent()}"
  }
}

// How far `point` is to the left of the line from `from` to `to`, times the distance between those.
pub fn leftward(from: Point, to: Point, point: Point) -> i128 {
  i128(to.x - from.x) * (point.y - from.y) - i128(to.y - from.y) * (point.x - from.x)
}

// How far `point` is past `from` in the direction of `to`, times the distance between those.
pub fn forward(from: Point, to: Point, point: Point) -> i128 {
  i128(to.x - from.x) * (point.x - from.x) + i128(to.y - from.y) * (point.y - from.y)
}

pub fn clockwise(vector: Vector, radians: F64) -> Vector {
  vector.rotate(vec2(radians.cos(), -radians.sin()))
}

// The neighbors of a position in a ring of `count` corners.
pub fn next(index: Int, count: Int) -> Int {
  if index + 1 == count { 0 } else { index + 1 }
}

pub fn previous(index: Int, count: Int) -> Int {
  if index == 0 { count - 1 } else { index - 1 }
}
