// What rolling needs to know about each corner and edge of a body on a slope. Angles are in radians
// and clockwise, which is the way that a body turns as it rolls to the right.
import math { pi, tau }
import ./body { Body }
import ./geometry { Point, forward, is_distance, leftward, next, previous }
import ./slope { Slope }

pub type Sweep = F64 where 0.0 < it <= pi

// A corner that the body turns on. Its *lean* runs from 0, with the edge before the corner on the
// ledge, to `sweep`, with the edge after it there.
pub data Pivot {
  sweep: Sweep,
  first_tilt: F64,   // The body's tilt against the ledge, at a lean of 0.
  first_angle: F64,  // How far the balance point is past vertical, at a lean of 0.
  reach: F64,        // Millimeters from the corner to the balance point.
  inertia: F64,      // The moment of inertia about the corner, divided by the mass.
}

pub type Length = Int where it > 0

pub data Edge {
  length: Length,  // In nanometers.
  kept: F64,  // The share of its energy of motion that the body keeps when it lands on this edge.
}

pub type Track {
  pub readonly body: Body,
  pub readonly slope: Slope,
  pub readonly pivots: List<Pivot>,
  pub readonly edges: List<Edge>,
}
  claim @pivots.size == @body.outline.corners.size and @edges.size == @pivots.size
  // Each corner takes over at the tilt where the one before it leaves off.
  claim every corner in 1..@pivots.size { takes_over(@pivots[corner - 1], @pivots[corner]) }
  claim every index, edge in @edges { is_measured(edge, @body.outline.corners, index) }

spec fn is_measured(edge: Edge, corners: [Point], index: Int) -> Bool {
  0 <= index < corners.size
    and is_distance(edge.length, corners[index], corners[(index + 1) % corners.size])
}

spec fn takes_over(before: Pivot, after: Pivot) -> Bool {
  identical(after.first_tilt, before.first_tilt + before.sweep)
}

pub fn Track.new(take body: Body, slope: Slope) -> Track {
  count = body.outline.size()
  (from, to) = body.outline.edge(count - 1)
  heading = from.toward(to)
  var tilt = heading.y.atan2(heading.x), pivots = List<Pivot>()
  for corner in 0..count {
    invariant pivots.size == corner
    invariant corner == 0
      or identical(tilt, pivots[corner - 1].first_tilt + pivots[corner - 1].sweep)

    pivot = pivot_at(body, slope, corner, tilt)
    tilt += pivot.sweep
    pivots.push(pivot)
  }

  edges = List.filled_by(count, edge => edge_at(body, edge))
  Track { body, slope, pivots, edges }
}

fn pivot_at(body: Body, slope: Slope, corner: Int, first_tilt: F64) -> Pivot {
  (before, here) = body.outline.edge(previous(corner, body.outline.size()))
  (_, after) = body.outline.edge(corner)
  ahead = -F64(forward(here, before, body.balance_point))
  above = F64(leftward(before, here, body.balance_point))
  reach = here.toward(body.balance_point).length()
  Pivot {
    sweep: F64(leftward(before, here, after)).atan2(-F64(forward(here, before, after))),
    first_tilt,
    first_angle: ahead.atan2(above) + slope.radians(),
    reach,
    inertia: body.spread + reach * reach,
  }
}

// A landing keeps the angular momentum about the corner that strikes the ledge. A squat body would
// have to turn backward to do that, which it can't without bouncing, so it stops dead.
fn edge_at(body: Body, edge: Int) -> Edge {
  claim is_measured(result, body.outline.corners, edge)

  (left, right) = body.outline.edge(edge)
  (a, b) = (left.toward(body.balance_point), right.toward(body.balance_point))
  carried = max(body.spread + a.dot(b), 0.0)
  inertias = (body.spread + a.length_squared()) * (body.spread + b.length_squared())
  Edge { length: left.distance(right), kept: carried * carried / inertias }
}

// The body's tilt against the ledge when it lies on this edge.
pub fn Track.tilt_on(self, edge: Int) -> F64 { @pivots[edge].first_tilt + @pivots[edge].sweep }

// The corner that the body stands on at this tilt.
pub fn Track.corner_at(self, tilt: F64) -> Int {
  first_tilt = @pivots[0].first_tilt
  within_lap = first_tilt + (tilt - first_tilt).floor_mod(tau)
  @pivots.partition_point(pivot => pivot.first_tilt <= within_lap) - 1
}

// How far the balance point is above the ledge when the body lies on this edge, in millimeters.
pub fn Track.height_on(self, edge: Int) -> F64 {
  pivot = @pivots[next(edge, @pivots.size)]
  pivot.reach * (pivot.first_angle - @slope.radians()).cos()
}

// The lean at which the balance point is straight above the corner. It may be outside the sweep.
pub fn Pivot.crest(self) -> F64 { -@first_angle }

// How many millimeters the balance point rises between two leans. It's a product and not a
// difference of two heights, which would lose a tiny rise to rounding.
pub fn Pivot.rise(self, from: F64, to: F64) -> F64 {
  -2.0 * @reach * (@first_angle + (from + to) / 2.0).sin() * ((to - from) / 2.0).sin()
}

// The most that the balance point rises on the way from one lean to another.
pub fn Pivot.climb(self, from: F64, to: F64) -> F64 {
  @rise(from, @crest().clamp(min(from, to), max(from, to)))
}
