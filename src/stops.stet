// The stops at the ends of the ledge. Each is a flat wall, square to the ledge.
import math { pi }
import ./geometry { Point, Vector, clockwise, next, previous, to_mm, to_nanometers }
import ./pose { Amount, Pose, Way, finest_angle }
import ./track { Track }

// The share of its rate of turning that a body turns back with.
pub type Bounce = F64 where 0.0 <= it <= 1.0

pub data Stops { left: Bounce? = none, right: Bounce? = none }

// It's none if that end has no stop.
pub fn Stops.bounce(self, side: Way) -> Bounce? {
  match side {
    :left => @left
    :right => @right
  }
}

// The ends that have a stop, left first.
pub fn Stops.sides(self) -> List<Way> { Way.all.filter(side => @bounce(side) is not none) }

// Whether a body at this tilt, whose balance point is `gap` millimeters short of the wall on that
// side, does more than touch it.
pub fn is_inside(track: Track, side: Way, tilt: F64, gap: F64) -> Bool {
  approach = Approach { side, tilt, anchor: track.body.balance_point, gap }
  to_nanometers(approach.deepest(track)) > 0
}

// The lean at which a body meets a stop, and how many millimeters above the ledge it touches.
pub data Touch { lean: Amount, height: F64 }

// Where a body meets each stop while it's on one corner. It's none if it doesn't, or there's no
// stop.
pub data Leeway { left: Touch?, right: Touch? }

// For the corner `corner`, which is `place` nanometers along a ledge of `ledge`.
pub fn Stops.leeway(self, track: Track, corner: Int, place: Int, ledge: Int) -> Leeway {
  Leeway {
    left: if @left is none { none } else { touch(track, corner, :left, place) },
    right: if @right is none { none } else { touch(track, corner, :right, ledge - place) },
  }
}

pub fn Leeway.toward(self, side: Way) -> Touch? {
  match side {
    :left => @left
    :right => @right
  }
}

// The touch on that side, if a body on this corner has turned as far as that.
pub fn Leeway.reached(self, pose: Pose, side: Way) -> Touch? {
  found = try @toward(side)
  is_there = if side == :left { pose.lean <= found.lean } else { pose.lean >= found.lean }
  if is_there { found } else { none }
}

// Where a body meets the wall on that side, if it does while it stands on this corner, which is
// `gap` nanometers from the wall. No point of it is below the ledge, so they all move the way that
// it turns: it's clear of the wall at every lean before this one, and inside at every lean after.
fn touch(track: Track, corner: Int, side: Way, gap: Int) -> Touch? {
  pivot = track.pivots[corner]
  (first, last, edge) = match side {
    :left => (pivot.sweep, 0.0, previous(corner, track.edges.size))
    :right => (0.0, pivot.sweep, corner)
  }

  approach = Approach {
    side,
    tilt: pivot.first_tilt,
    anchor: track.body.outline.corners[corner],
    gap: to_mm(gap),
  }

  can_land = track.edges[edge].length <= gap
  overlap = to_nanometers(approach.leaned(last).deepest(track))
  if can_land and overlap < 0 { return none }

  // An edge that's flat as the body touches, to the nanometer, is exactly flat.
  if approach.touch_at(track, first) is some(found) { return found }
  if can_land and overlap == 0 { return approach.touch_at(track, last) }

  var clear = first, inside = last
  while (inside - clear).abs() > finest_angle {
    middle = (clear + inside) / 2.0
    if approach.leaned(middle).deepest(track) <= 0.0 { clear = middle } else { inside = middle }
  }

  Touch { lean: clear, height: approach.leaned(inside).top_height(track) }
}

// A body at a tilt, whose point `anchor` is `gap` millimeters short of the wall on that side.
data Approach { side: Way, tilt: F64, anchor: Point, gap: F64 }

fn Approach.leaned(self, lean: F64) -> Approach { Approach { ..self, tilt: @tilt + lean } }

// How many millimeters a corner is inside the wall, and above the anchor.
fn Approach.locate(self, track: Track, corner: Int) -> Vector {
  arm = clockwise(@anchor.toward(track.body.outline.corners[corner]), @tilt)
  Vector { x: @side.sign * arm.x - @gap, y: arm.y }
}

// The corner that's farthest toward the wall is the one that a quarter turn would bring down.
fn Approach.foremost(self, track: Track) -> Int { track.corner_at(@tilt + @side.sign * pi / 2.0) }

// How many millimeters the body is inside the wall. It's negative if the body is clear of it.
fn Approach.deepest(self, track: Track) -> F64 { @locate(track, @foremost(track)).x }

// The height of the top corner that's against the wall, for a body that touches it.
fn Approach.top_height(self, track: Track) -> F64 {
  count = track.pivots.size
  var corner = @foremost(track)
  loop {
    height = @locate(track, corner).y
    corner = if @side == :left { previous(corner, count) } else { next(corner, count) }
    above = @locate(track, corner)
    if above.y <= height or to_nanometers(above.x) < 0 { return height }
  }
}

// A corner at the foot of the wall doesn't count, since the body can turn further on it.
fn Approach.touch_at(self, track: Track, lean: Amount) -> Touch? {
  leaned = @leaned(lean)
  if to_nanometers(leaned.deepest(track)) < 0 { return none }
  height = leaned.top_height(track)
  if to_nanometers(height) > 0 { Touch { lean, height } } else { none }
}
