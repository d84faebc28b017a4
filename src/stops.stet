// The stops at the ends of the ledge. Each is a flat wall, square to the ledge.
import math { pi }
import ./geometry { Point, clockwise, to_nanometers }
import ./pose { Way }
import ./track { Track }

// The share of its rate of turning that a body turns back with.
pub type Bounce = F64 where 0.0 <= it <= 1.0

pub data Stops { left: Bounce? = none, right: Bounce? = none }

// It's none if that end has no stop.
pub fn Stops.bounce(self, side: Way) -> Bounce? {
  match side {
    :left => @left
    :right => @right
  }
}

// Whether a body at this tilt, whose balance point is `gap` millimeters short of the wall on that
// side, does more than touch it.
pub fn is_inside(track: Track, side: Way, tilt: F64, gap: F64) -> Bool {
  approach = Approach { side, tilt, anchor: track.body.balance_point, gap }
  to_nanometers(approach.depth(track, approach.foremost(track))) > 0
}

// A body at a tilt, whose point `anchor` is `gap` millimeters short of the wall on that side.
data Approach { side: Way, tilt: F64, anchor: Point, gap: F64 }

// How many millimeters a corner is inside the wall. It's negative if the corner is clear of it.
fn Approach.depth(self, track: Track, corner: Int) -> F64 {
  @side.sign * clockwise(@anchor.toward(track.body.outline.corners[corner]), @tilt).x - @gap
}

// The corner that's farthest toward the wall is the one that a quarter turn would bring down.
fn Approach.foremost(self, track: Track) -> Int { track.corner_at(@tilt + @side.sign * pi / 2.0) }
