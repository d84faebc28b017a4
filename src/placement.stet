// How a body sits on the ledge. The ledge's direction is held in whole numbers, so that "below the
// ledge" has an exact answer for every point that's reported or traced.
import vectors { vec2 }
import ./geometry { Point, Vector, max_coordinate, nanometers_per_mm, next, previous, to_mm }
import ./outline { Outline, stays_above_ledge }

type Span = Int where -2 * max_coordinate <= it <= 2 * max_coordinate

// A direction in the outline's own coordinates. Its length doesn't matter.
pub data Direction { x: Span, y: Span } where x != 0 or y != 0

fn Direction.between(from: Point, to: Point) -> Direction {
  Direction { x: to.x - from.x, y: to.y - from.y }
}

fn Direction.at(radians: F64) -> Direction {
  Direction { x: in_units(radians.cos()), y: in_units(radians.sin()) }
}

fn in_units(ratio: F64) -> Span {
  (ratio * F64(max_coordinate)).round().to_int() else panic("a sine or cosine is finite")
}

// Positive if `to` is counterclockwise from `from`, by less than half a turn.
fn turning(from: Direction, to: Direction) -> i128 { i128(from.x) * to.y - i128(from.y) * to.x }

// `contact` is a point of the body, and is `place` nanometers from the ledge's left end. `along` is
// the way that the ledge runs from there to the right.
pub data Placement { contact: Point, place: Int, along: Direction }

// How far a point of the body is above the ledge, up to a scale.
pub spec fn clearance(placement: Placement, point: Point) -> Int {
  placement.along.x * (point.y - placement.contact.y)
    - placement.along.y * (point.x - placement.contact.x)
}

// The body touches the ledge at this corner, and has no corner below it.
pub spec fn stands_on(placement: Placement, outline: Outline, corner: Int) -> Bool {
  0 <= corner < outline.corners.size
    and clearance(placement, outline.corners[corner]) == 0
    and every other in outline.corners { clearance(placement, other) >= 0 }
}

// The body lying on an edge, whose left end is at `place`.
pub fn Placement.lying(outline: Outline, edge: Int, place: Int) -> Placement {
  require 0 <= edge < outline.corners.size
  claim stands_on(result, outline, edge)
  claim stands_on(result, outline, next(edge, outline.corners.size))

  (left, right) = outline.edge(edge)
  Placement { contact: left, place, along: Direction.between(left, right) }
}

// The body standing on a corner at a tilt, or none if that would put another corner below the
// ledge.
pub fn Placement.tilted(outline: Outline, corner: Int, place: Int, tilt: F64) -> Placement? {
  require 0 <= corner < outline.corners.size
  claim if result is some(placement) {
    stands_on(placement, outline, corner)
      and placement.contact == outline.corners[corner]
      and placement.place == place
  }

  (before, here) = outline.edge(previous(corner, outline.size()))
  (_, after) = outline.edge(corner)
  along = Direction.at(tilt)
  if turning(Direction.between(before, here), along) < 0 { return none }
  if turning(along, Direction.between(here, after)) < 0 { return none }

  placement = Placement { contact: here, place, along }
  prove every other in 0..outline.corners.size {
    clearance(placement, outline.corners[other]) >= 0
  } by {
    stays_above_ledge(outline, corner, other, along.x, along.y)
  }

  placement
}

// Where a point of the body is, in millimeters along the ledge and above it.
pub fn Placement.locate(self, point: Point) -> Vector {
  claim if clearance(self, point) >= 0 { result.y >= 0.0 }
  claim if clearance(self, point) == 0 { result.y == 0.0 }

  (x, y) = (point.x - @contact.x, point.y - @contact.y)
  ahead = i128(@along.x) * x + i128(@along.y) * y
  above = i128(@along.x) * y - i128(@along.y) * x
  length = F64(i128(@along.x) * @along.x + i128(@along.y) * @along.y).sqrt()
  vec2(to_mm(@place) + in_mm(ahead, length), in_mm(above, length))
}

// Takes a distance in nanometers that has been multiplied by the length of a direction.
fn in_mm(product: i128, length: F64) -> F64 {
  require 1.0 <= length <= 1e13
  claim if product >= 0 { result >= 0.0 }
  claim if product == 0 { result == 0.0 }

  // It's converted in two parts, since the prover can't follow an i128 into a float.
  part = 1 << 40
  (F64(Int(product / part)) * F64(part) + F64(Int(product % part))) / length / nanometers_per_mm
}
