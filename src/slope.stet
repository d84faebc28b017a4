// The slope of the ledge, and which edges a body can rest on there.
import ./body { Body }
import ./geometry { Point, forward, leftward }

// A ledge with a positive slope falls to the right.
pub type Degrees = F64 where -90.0 < it < 90.0

const unit = 1_000_000_000_000

// A sine or a cosine, times `unit`.
type ScaledRatio = Int where -unit <= it <= unit

// `run` and `fall` are the cosine and the sine as whole numbers, so that "vertically above" can be
// decided exactly, and a square on a slope of 45° is a tie and not an accident of rounding.
pub type Slope { pub readonly degrees: F64, run: ScaledRatio, fall: ScaledRatio }

pub fn Slope.new(degrees: Degrees) -> Slope {
  angle = degrees.to_radians()
  Slope { degrees, run: in_units(angle.cos()), fall: in_units(angle.sin()) }
}

fn in_units(ratio: F64) -> ScaledRatio {
  (ratio * F64(unit)).round().to_int(-unit, unit) else panic("a sine or cosine is from -1 to 1")
}

pub fn Slope.radians(self) -> F64 { @degrees.to_radians() }

// What a body does when it's laid on an edge. On the brink, the balance point is exactly above one
// of the edge's ends.
pub type Stance = stable | brink | tips

pub fn Slope.stance(self, body: Body, edge: Int) -> Stance {
  require 0 <= edge < body.outline.corners.size
  claim (result != :tips) == is_above_edge(self, body, edge)
  claim (result == :brink) == is_above_end(self, body, edge)

  (left, right) = body.outline.edge(edge)
  @stance_between(left, right, body.balance_point)
}

fn Slope.stance_between(self, left: Point, right: Point, balance_point: Point) -> Stance {
  spec start = horizontal(self, left, right, left)
  spec middle = horizontal(self, left, right, balance_point)
  spec end = horizontal(self, left, right, right)
  claim (result == :stable) == (start < middle < end)
  claim (result == :tips) == (middle < start or middle > end)

  plumb_line =
    forward(left, right, balance_point) * @run + leftward(left, right, balance_point) * @fall
  span = forward(left, right, right) * @run
  if plumb_line < 0 or plumb_line > span { return :tips }
  if plumb_line == 0 or plumb_line == span { :brink } else { :stable }
}

// With the body lying on this edge, its balance point is horizontally between the edge's ends.
pub spec fn is_above_edge(slope: Slope, body: Body, edge: Int) -> Bool {
  require 0 <= edge < body.outline.corners.size

  corners = body.outline.corners
  left = corners[edge]
  right = corners[if edge == corners.size - 1 { 0 } else { edge + 1 }]
  horizontal(slope, left, right, left)
    <= horizontal(slope, left, right, body.balance_point)
    <= horizontal(slope, left, right, right)
}

// With the body lying on this edge, its balance point is exactly above one of the edge's ends.
pub spec fn is_above_end(slope: Slope, body: Body, edge: Int) -> Bool {
  require 0 <= edge < body.outline.corners.size

  corners = body.outline.corners
  left = corners[edge]
  right = corners[if edge == corners.size - 1 { 0 } else { edge + 1 }]
  middle = horizontal(slope, left, right, body.balance_point)
  is_above_edge(slope, body, edge)
    and (middle == horizontal(slope, left, right, left)
      or middle == horizontal(slope, left, right, right))
}

// How far to the right a point of the body is in the room, up to a scale and a shift, when the edge
// from `left` to `right` lies on the ledge. The room's horizontal is that edge turned up by the
// slope.
spec fn horizontal(slope: Slope, left: Point, right: Point, point: Point) -> Int {
  (x, y) = (right.x - left.x, right.y - left.y)
  point.x * (x * slope.run - y * slope.fall) + point.y * (x * slope.fall + y * slope.run)
}
