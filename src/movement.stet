// Reads from a finished roll how the body moved.
import ./ending { smallest_rock }
import ./rolling { Roll }
import ./track { Track }

// Whether the body ever turned visibly. A tilt that misses an edge only by the rounding of its
// corners makes it move, but not by this much.
pub fn has_moved(roll: Roll, track: Track) -> Bool {
  start = roll.first().tilt(track)
  roll.poses.any(each => (each.tilt(track) - start).abs() >= smallest_rock)
}

// How many times the body turned back, after a swing of at least `least` radians, by as much again.
pub fn reversals(roll: Roll, track: Track, least: F64) -> Int {
  var count = 0, sign = 0.0, farthest = roll.first().tilt(track)
  for each in roll.poses {
    change = each.tilt(track) - farthest
    if change * sign > 0.0 {
      farthest += change
    } else if change.abs() >= least {
      if sign != 0.0 { count += 1 }
      sign = change.sign()
      farthest += change
    }
  }

  count
}
