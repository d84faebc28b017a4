// Round holes that are drilled right through a shape.
import big { Integer }
import ./geometry { Point, forward, leftward, max_coordinate }
import ./outline { Outline }

// In nanometers.
pub type Diameter = Int where 0 < it <= max_coordinate

pub data Hole { diameter: Diameter, center: Point }

// Holes that only touch don't overlap.
pub fn Hole.overlaps(self, other: Hole) -> Bool {
  diameters = i128(@diameter + other.diameter)
  4 * forward(@center, other.center, other.center) < diameters * diameters
}

// Whether the whole of the hole is inside the outline, which it may touch.
pub fn Hole.fits(self, outline: Outline) -> Bool {
  for index in 0..outline.size() {
    (from, to) = outline.edge(index)
    if not @clears(from, to) { return false }
  }

  true
}

// Whether the center is at least a radius to the left of the line from `from` to `to`.
fn Hole.clears(self, from: Point, to: Point) -> Bool {
  // The diameter of the widest hole that would clear it, times the edge's length.
  room = 2 * leftward(from, to, @center)
  if room < 0 { return false }

  // The edge is no longer than its two sides together, which settles most cases quickly.
  if room >= i128(@diameter) * ((to.x - from.x).abs() + (to.y - from.y).abs()) { return true }

  // Squares avoid rounding the length, but they don't fit in an i128.
  wide = Integer.from_i128(room)
  needed = Integer.from_i128(forward(from, to, to)).mul_int(@diameter).mul_int(@diameter)
  wide.mul(wide).compare(needed) >= 0
}
