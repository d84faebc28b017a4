// Round holes that are drilled right through a shape.
import big { Integer }
import ./geometry { Point, forward, leftward, max_coordinate }
import ./outline { Outline }

// In nanometers.
pub type Diameter = Int where 0 < it <= max_coordinate

pub data Hole { diameter: Diameter, center: Point }

// The point is less than a radius from the center.
pub spec fn covers(hole: Hole, point: Point) -> Bool {
  4 * square_between(hole.center, point) < hole.diameter * hole.diameter
}

// The centers are at least the two radii apart, so the holes may touch.
pub spec fn are_apart(a: Hole, b: Hole) -> Bool {
  opaque

  4 * square_between(a.center, b.center) >= (a.diameter + b.diameter) * (a.diameter + b.diameter)
}

// The center is at least a radius inside every edge, so the hole may touch the outline.
pub spec fn is_within(hole: Hole, corners: [Point]) -> Bool {
  every edge in 0..corners.size {
    is_left_of(hole, corners[edge], corners[if edge == corners.size - 1 { 0 } else { edge + 1 }])
  }
}

spec fn is_left_of(hole: Hole, from: Point, to: Point) -> Bool {
  area = twice_area(from, to, hole.center)
  area >= 0 and 4 * area * area >= hole.diameter * hole.diameter * square_between(from, to)
}

// Of a triangle. It's negative if the corners go clockwise.
spec fn twice_area(a: Point, b: Point, c: Point) -> Int {
  (b.x - a.x) * (c.y - a.y) - (b.y - a.y) * (c.x - a.x)
}

spec fn square_between(a: Point, b: Point) -> Int {
  (b.x - a.x) * (b.x - a.x) + (b.y - a.y) * (b.y - a.y)
}

pub fn Hole.overlaps(self, other: Hole) -> Bool {
  claim result == not are_apart(self, other)

  diameters = i128(@diameter + other.diameter)
  4 * forward(@center, other.center, other.center) < diameters * diameters
}

pub fn Hole.fits(self, outline: Outline) -> Bool {
  claim result == is_within(self, outline.corners)

  for index in 0..outline.size() {
    (from, to) = outline.edge(index)
    if not @clears(from, to) { return false }
  }

  true
}

fn Hole.clears(self, from: Point, to: Point) -> Bool {
  claim result == is_left_of(self, from, to)

  // The diameter of the widest hole that would clear it, times the edge's length.
  room = 2 * leftward(from, to, @center)
  if room < 0 { return false }

  // The edge is no longer than its two sides together, which settles most cases quickly.
  sides = (to.x - from.x).abs() + (to.y - from.y).abs()
  if room >= i128(@diameter) * sides {
    proof longer_will_do(room, @diameter, sides, square_between(from, to))
    return true
  }

  // Squares avoid rounding the length, but they don't fit in an i128.
  wide = Integer.from_i128(room)
  needed = Integer.from_i128(forward(from, to, to)).mul_int(@diameter).mul_int(@diameter)
  wide.mul(wide).compare(needed) >= 0
}

// Holes that overlap are nearer, both across and up, than any width that's more than theirs.
pub proof fn overlap_is_near(a: Hole, b: Hole, width: Int) {
  require not are_apart(a, b), a.diameter < width, b.diameter < width
  claim -width < b.center.x - a.center.x < width and -width < b.center.y - a.center.y < width

  root_is_less((b.center.x - a.center.x).abs(), width)
  root_is_less((b.center.y - a.center.y).abs(), width)
}

// No material is taken away twice.
pub proof fn never_both_cover(a: Hole, b: Hole, point: Point) {
  require are_apart(a, b)
  claim not (covers(a, point) and covers(b, point))

  if covers(a, point) and covers(b, point) {
    spec (x, y) = (point.x - a.center.x, point.y - a.center.y)
    spec (u, v) = (b.center.x - point.x, b.center.y - point.y)
    dot_is_less(2 * x, 2 * y, a.diameter, 2 * u, 2 * v, b.diameter)
  }
}

// No corner is drilled away, nor any other point of an edge, nor anything beyond one.
pub proof fn covers_only_the_inside(hole: Hole, outline: Outline, edge: Int, point: Point) {
  require is_within(hole, outline.corners), 0 <= edge < outline.corners.size, covers(hole, point)
  claim twice_area(outline.edge(edge).0, outline.edge(edge).1, point) > 0

  spec (from, to) = outline.edge(edge)
  covers_only_the_left(hole, from, to, point)
}

proof fn covers_only_the_left(hole: Hole, from: Point, to: Point, point: Point) {
  require is_left_of(hole, from, to), from != to, covers(hole, point)
  claim twice_area(from, to, point) > 0

  spec area = twice_area(from, to, hole.center)
  spec lost = area - twice_area(from, to, point)
  spec (length, reach) = (square_between(from, to), square_between(hole.center, point))
  dot_is_short(to.y - from.y, from.x - to.x, point.x - hole.center.x, point.y - hole.center.y)
  prove lost * lost <= length * reach
  prove length > 0

  // The point is less than a radius nearer to the edge than the center is.
  root_is_less(lost, area)
}

// Two vectors that are shorter than a and b have a dot product that's less than theirs.
proof fn dot_is_less(x: Int, y: Int, a: Int, u: Int, v: Int, b: Int) {
  require a > 0, b > 0, x * x + y * y < a * a, u * u + v * v < b * b
  claim x * u + y * v < a * b

  dot_is_short(x, y, u, v)
  product_is_less(x * x + y * y, a * a, u * u + v * v, b * b)
  root_is_less(x * u + y * v, a * b)
}

// The Cauchy-Schwarz inequality.
proof fn dot_is_short(x: Int, y: Int, u: Int, v: Int) {
  claim (x * u + y * v) * (x * u + y * v) <= (x * x + y * y) * (u * u + v * v)
}

proof fn product_is_less(a: Int, b: Int, c: Int, d: Int) {
  require 0 <= a < b, 0 <= c < d
  claim a * c < b * d
}

proof fn root_is_less(a: Int, b: Int) {
  require a * a < b * b, b >= 0
  claim a < b
}

proof fn longer_will_do(room: Int, diameter: Int, length: Int, square: Int) {
  require diameter >= 0, length >= 0, square <= length * length, room >= diameter * length
  claim room * room >= diameter * diameter * square

  prove room * room >= (diameter * length) * (diameter * length)
}
