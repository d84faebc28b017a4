// Lists a body's resting places, and says how safe each one is.
import ./geometry { next }
import ./slope { is_above_edge, is_above_end }
import ./terrain { Stretch, Terrain }
import ./track { Track }

pub table Class | label: Str {
  firm          | "firm"
  delicate      | "delicate"
  brink         | "on the brink"
}

pub data Rest {
  edge: Int,
  class: Class,
  tilt: F64,    // In radians.
  height: F64,  // Of the balance point above the ledge, in millimeters.
  lift: F64,    // How far the balance point has to rise for the body to get away, in millimeters.
}

// A rest is firm if its lift is at least this share of its height.
const firm_share = 0.02

pub fn find(track: Track) -> List<Rest> {
  claim every rest in result {
    0 <= rest.edge < track.edges.size and is_above_edge(track.slope, track.body, rest.edge)
  }

  claim every edge in 0..track.edges.size {
    if is_above_edge(track.slope, track.body, edge) { result.any(rest => rest.edge == edge) }
  }

  claim every rest in result {
    (rest.class == :brink) == is_above_end(track.slope, track.body, rest.edge)
      and (rest.class == :brink or (rest.class == :firm) == (rest.lift >= 0.02 * rest.height))
  }

  rightward = Terrain(track.pivots.map(pivot => Stretch.over(pivot, 0.0, pivot.sweep)))
  leftward = Terrain(track.pivots.reversed().map(pivot => Stretch.over(pivot, pivot.sweep, 0.0)))
  var rests = List<Rest>()
  for edge in 0..track.edges.size {
    stance = track.slope.stance(track.body, edge)
    if stance == :tips { continue }
    height = track.height_on(edge)
    lift = min(
      rightward.lift_to_escape(next(edge, track.edges.size)),
      leftward.lift_to_escape(track.edges.size - 1 - edge),
    )

    class: Class = if stance == :brink {
      :brink
    } else if lift >= firm_share * height {
      :firm
    } else {
      :delicate
    }

    rests.push(Rest { edge, class, tilt: track.tilt_on(edge), height, lift })
  }

  rests
}

// The report gives a rest's tilt in degrees, to this many places.
pub const tilt_places = 2

// The rest that a tilt in degrees is the rounded tilt of, or the nearest if there are several.
pub fn named_by(rests: [Rest], degrees: F64) -> Rest? {
  if degrees.round_to(tilt_places) != degrees { return none }
  nearest = try rests.min_by(rest => rest.degrees_from(degrees))

  // A tilt that's halfway between two roundings may have been given either.
  rounding = 0.5 * 0.1.powi(tilt_places) + 1e-9
  if nearest.degrees_from(degrees) <= rounding { nearest } else { none }
}

// The short way round.
fn Rest.degrees_from(self, degrees: F64) -> F64 {
  ((@tilt.to_degrees() - degrees + 180.0).floor_mod(360.0) - 180.0).abs()
}
