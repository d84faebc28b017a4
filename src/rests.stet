// Lists a body's resting places, and says how safe each one is.
import ./geometry { next, previous }
import ./slope { is_above_edge, is_above_end }
import ./track { Pivot, Track }

pub table Class | label: Str {
  firm          | "firm"
  delicate      | "delicate"
  brink         | "on the brink"
}

pub data Rest {
  edge: Int,
  class: Class,
  tilt: F64,    // In radians.
  height: F64,  // Of the balance point above the ledge, in millimeters.
  lift: F64,    // How far the balance point has to rise for the body to get away, in millimeters.
}

// A rest is firm if its lift is at least this share of its height.
const firm_share = 0.02

// Places whose heights differ by less than this many millimeters count as level with each other, so
// that rounding doesn't make one side of a symmetric shape the lower one.
const level = 1e-4

pub fn find(track: Track) -> List<Rest> {
  claim every rest in result {
    0 <= rest.edge < track.edges.size and is_above_edge(track.slope, track.body, rest.edge)
  }

  claim every edge in 0..track.edges.size {
    if is_above_edge(track.slope, track.body, edge) { result.any(rest => rest.edge == edge) }
  }

  claim every rest in result {
    (rest.class == :brink) == is_above_end(track.slope, track.body, rest.edge)
      and (rest.class == :brink or (rest.class == :firm) == (rest.lift >= 0.02 * rest.height))
  }

  rightward = track.pivots.map(pivot => hill(pivot, 0.0, pivot.sweep))
  leftward = track.pivots.map(pivot => hill(pivot, pivot.sweep, 0.0))
  var rests = List<Rest>()
  for edge in 0..track.edges.size {
    stance = track.slope.stance(track.body, edge)
    if stance == :tips { continue }
    height = track.height_on(edge)
    lift = min(
      lift_to_escape(rightward, next(edge, track.edges.size), next),
      lift_to_escape(leftward, edge, previous),
    )

    class: Class = if stance == :brink {
      :brink
    } else if lift >= firm_share * height {
      :firm
    } else {
      :delicate
    }

    rests.push(Rest { edge, class, tilt: track.tilt_on(edge), height, lift })
  }

  rests
}

// The report gives a rest's tilt in degrees, to this many places.
pub const tilt_places = 2

// The rest that a tilt in degrees is the rounded tilt of, or the nearest if there are several.
pub fn named_by(rests: [Rest], degrees: F64) -> Rest? {
  if degrees.round_to(tilt_places) != degrees { return none }
  nearest = try rests.min_by(rest => rest.degrees_from(degrees))

  // A tilt that's halfway between two roundings may have been given either.
  rounding = 0.5 * 0.1.powi(tilt_places) + 1e-9
  if nearest.degrees_from(degrees) <= rounding { nearest } else { none }
}

// The short way round.
fn Rest.degrees_from(self, degrees: F64) -> F64 {
  ((@tilt.to_degrees() - degrees + 180.0).floor_mod(360.0) - 180.0).abs()
}

// What the balance point does as the body rolls over one corner, from one edge to the next.
data Hill { climb: F64, rise: F64 }

fn hill(pivot: Pivot, from: F64, to: F64) -> Hill {
  Hill { climb: pivot.climb(from, to), rise: pivot.rise(from, to) }
}

// The highest that the balance point gets on the way to a lower place, or else all the way round.
// Looking past the nearest corner matters for a round shape: a weighted toy tips off its bottom
// edge at a touch, but it always comes back.
fn lift_to_escape(hills: [Hill], first: Int, onward: fn(Int, Int) -> Int) -> F64 {
  var corner = first, height = 0.0, highest = 0.0
  for _ in 0..hills.size {
    highest = max(highest, height + hills[corner].climb)
    height += hills[corner].rise
    if height < -level { break }
    corner = onward(corner, hills.size)
  }

  highest
}
