// Remembers which pixels of a drawing are in use, so that something new can be put beside them. The
// work doesn't grow with how much is there already.
import vectors { vec2 }
import ./geometry { Vector }

// It reaches this many pixels each way from 0,0, and all that's beyond counts as clear.
pub type Clutter { reach: Int, is_used: List<Bool> }

pub fn Clutter.new(reach: Int) -> Clutter {
  Clutter { reach, is_used: List.filled(4 * reach * reach, false) }
}

// Uses each pixel whose middle is in the disk.
pub fn Clutter.add(edit self, center: Vector, radius: F64) {
  for y in @before(center.y - radius)..@after(center.y + radius) {
    for x in @before(center.x - radius)..@after(center.x + radius) {
      middle = vec2(F64(x) + 0.5, F64(y) + 0.5)
      if (middle - center).length_squared() <= radius * radius { @is_used[@index(x, y)] = true }
    }
  }
}

// Moves a box from `start`, by steps, until it's clear, and returns its center. `half` is half of
// its width and height.
pub fn Clutter.find_room(self, start: Vector, step: Vector, half: Vector) -> Vector {
  var center = start
  while not @is_clear(center - half, center + half) { center += step }
  center
}

fn Clutter.is_clear(self, low: Vector, high: Vector) -> Bool {
  for y in @before(low.y)..@after(high.y) {
    for x in @before(low.x)..@after(high.x) {
      if @is_used[@index(x, y)] { return false }
    }
  }

  true
}

// The lines of the grid on either side of a coordinate.
fn Clutter.before(self, at: F64) -> Int { at.floor().to_int_clamped(-@reach, @reach) }
fn Clutter.after(self, at: F64) -> Int { @before(at + 1.0) }

fn Clutter.index(self, x: Int, y: Int) -> Int { 2 * @reach * (@reach + y) + @reach + x }
