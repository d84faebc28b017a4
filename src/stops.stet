// The stops at the ends of the ledge. Each is a flat wall, square to the ledge.
import math { pi }
import ./geometry { Point, Vector, clockwise, next, previous, to_mm, to_nanometers }
import ./pose { Amount, Bounce, Pose, finest_angle }
import ./side { Side }
import ./track { Track }

pub data Stops { left: Bounce? = none, right: Bounce? = none }

// It's none if that end has no stop.
pub fn Stops.bounce(self, side: Side) -> Bounce? {
  match side {
    :left => @left
    :right => @right
  }
}

// The ends that have a stop, left first.
pub fn Stops.sides(self) -> List<Side> { Side.all.filter(side => @bounce(side) is not none) }

// Whether a body at this tilt, whose balance point is `gap` millimeters short of the wall on that
// side, does more than touch it.
pub fn is_inside(track: Track, side: Side, tilt: F64, gap: F64) -> Bool {
  approach = Approach { side, tilt, anchor: track.body.balance_point, gap }
  to_nanometers(approach.deepest(track)) > 0
}

// The lean at which a body meets a stop, and how many millimeters above the ledge it touches.
pub data Touch { lean: Amount, height: F64 }

// Where a body meets each stop while it's on one corner. It's none if it doesn't, or there's no
// stop.
pub data Leeway { left: Touch?, right: Touch? }

// For the corner `corner`, which is at `place`. That and `right_end` are in nanometers from the
// ledge's left end.
pub fn Stops.leeway(self, track: Track, corner: Int, place: Int, right_end: Int) -> Leeway {
  require 0 <= corner < track.pivots.size
  claim is_sound(result, self, track, corner, place, right_end)

  Leeway {
    left: if @left is none { none } else { touch(track, corner, :left, place) },
    right: if @right is none { none } else { touch(track, corner, :right, right_end - place) },
  }
}

// Only a stop is ever touched, and always before an edge could land beyond it.
pub spec fn is_sound(
  leeway: Leeway,
  stops: Stops,
  track: Track,
  corner: Int,
  place: Int,
  right_end: Int,
) -> Bool {
  0 <= corner < track.pivots.size
    and (if stops.left is none {
      leeway.left is none
    } else {
      is_in_time(leeway.left, track, corner, :left, place)
    })
    and (if stops.right is none {
      leeway.right is none
    } else {
      is_in_time(leeway.right, track, corner, :right, right_end - place)
    })
}

pub fn Leeway.toward(self, side: Side) -> Touch? {
  match side {
    :left => @left
    :right => @right
  }
}

// The body has turned as far as its touch on that side.
pub spec fn is_against(pose: Pose, leeway: Leeway, side: Side) -> Bool {
  match side {
    :left => leeway.left is some(met) and pose.lean <= met.lean
    :right => leeway.right is some(met) and pose.lean >= met.lean
  }
}

// A body that meets a stop on its corner goes no further that way, by a turn or by a hand-over.
pub spec fn stops_short(before: Pose, after: Pose, leeway: Leeway) -> Bool {
  (if leeway.left is some(met) {
    after.place > before.place
      or (after.place == before.place and after.lean >= min(met.lean, before.lean))
  })
    and (if leeway.right is some(met) {
      after.place < before.place
        or (after.place == before.place and after.lean <= max(met.lean, before.lean))
    })
}

// The touch on that side, if a body on this corner has turned as far as that.
pub fn Leeway.reached(self, pose: Pose, side: Side) -> Touch? {
  claim (result is not none) == is_against(pose, self, side)

  found = try @toward(side)
  is_there = if side == :left { pose.lean <= found.lean } else { pose.lean >= found.lean }
  if is_there { found } else { none }
}

// A touch is a lean that the corner has. If the edge on that side is too long to land short of the
// wall, then there is one, and it comes before that landing.
spec fn is_in_time(found: Touch?, track: Track, corner: Int, side: Side, gap: Int) -> Bool {
  require 0 <= corner < track.pivots.size

  sweep = track.pivots[corner].sweep
  edge = if side == :right {
    corner
  } else if corner == 0 {
    track.edges.size - 1
  } else {
    corner - 1
  }

  landed = if side == :right { sweep } else { 0.0 }
  fits = track.edges[edge].length <= gap
  match found {
    some(met) => met.lean <= sweep and (fits or met.lean != landed)
    none => fits
  }
}

// Where a body meets the wall on that side, if it does while it stands on this corner, which is
// `gap` nanometers from the wall. No point of it is below the ledge, so they all move the way that
// it turns: it's clear of the wall at every lean before this one, and inside at every lean after.
fn touch(track: Track, corner: Int, side: Side, gap: Int) -> Touch? {
  require 0 <= corner < track.pivots.size
  claim is_in_time(result, track, corner, side, gap)

  pivot = track.pivots[corner]
  (first, last, edge) = match side {
    :left => (pivot.sweep, 0.0, previous(corner, track.edges.size))
    :right => (0.0, pivot.sweep, corner)
  }

  approach = Approach {
    side,
    tilt: pivot.first_tilt,
    anchor: track.body.outline.corners[corner],
    gap: to_mm(gap),
  }

  can_land = track.edges[edge].length <= gap
  overlap = to_nanometers(approach.leaned(last).deepest(track))
  if can_land and overlap < 0 { return none }

  // An edge that's flat as the body touches, to the nanometer, is exactly flat.
  if approach.touch_at(track, first) is some(found) { return found }
  if can_land and overlap == 0 { return approach.touch_at(track, last) }

  var clear = first, inside = last
  while (inside - clear).abs() > finest_angle {
    invariant 0.0 <= clear <= pivot.sweep and 0.0 <= inside <= pivot.sweep
    invariant if side == :left { inside < clear } else { clear < inside }

    middle = halfway(clear, inside)
    if approach.leaned(middle).deepest(track) <= 0.0 { clear = middle } else { inside = middle }
  }

  Touch { lean: clear, height: approach.leaned(inside).top_height(track) }
}

fn halfway(from: F64, to: F64) -> F64 {
  proved require 0.0 <= from <= pi and 0.0 <= to <= pi and (to - from).abs() > finest_angle
  claim from < result < to or to < result < from

  (from + to) / 2.0
}

// A body at a tilt, whose point `anchor` is `gap` millimeters short of the wall on that side.
data Approach { side: Side, tilt: F64, anchor: Point, gap: F64 }

fn Approach.leaned(self, lean: F64) -> Approach { Approach { ..self, tilt: @tilt + lean } }

// How many millimeters a corner is inside the wall, and above the anchor.
fn Approach.locate(self, track: Track, corner: Int) -> Vector {
  arm = clockwise(@anchor.toward(track.body.outline.corners[corner]), @tilt)
  Vector { x: @side.sign * arm.x - @gap, y: arm.y }
}

// The corner that's farthest toward the wall is the one that a quarter turn would bring down.
fn Approach.foremost(self, track: Track) -> Int { track.corner_at(@tilt + @side.sign * pi / 2.0) }

// How many millimeters the body is inside the wall. It's negative if the body is clear of it.
fn Approach.deepest(self, track: Track) -> F64 { @locate(track, @foremost(track)).x }

// The height of the top corner that's against the wall, for a body that touches it.
fn Approach.top_height(self, track: Track) -> F64 {
  count = track.pivots.size
  var corner = @foremost(track)
  loop {
    height = @locate(track, corner).y
    corner = if @side == :left { previous(corner, count) } else { next(corner, count) }
    above = @locate(track, corner)
    if above.y <= height or to_nanometers(above.x) < 0 { return height }
  }
}

// A corner at the foot of the wall doesn't count, since the body can turn further on it.
fn Approach.touch_at(self, track: Track, lean: Amount) -> Touch? {
  leaned = @leaned(lean)
  if to_nanometers(leaned.deepest(track)) < 0 { return none }
  height = leaned.top_height(track)
  if to_nanometers(height) > 0 { Touch { lean, height } } else { none }
}
