// Decides whether a roll is over, and how it has ended.
import ./geometry { next }
import ./pose {
  Pose, Way, is_clear_of_ledge, is_supported, lies_on, overhangs_left, overhangs_right,
}
import ./side { Side }
import ./slope { is_above_edge }
import ./stops { Leeway, is_against }
import ./terrain { Stretch }
import ./track { Track }

// A body that's trapped on an edge or against a stop stays there once it can't rock by this many
// radians, which is about a twentieth of a degree. Without a cutoff, it would land or hit
// infinitely often.
pub const smallest_rock = 0.001

pub type Outcome = rests(edge: Int) | leans(Side) | balances | reaches_end(Side) | still_moving

// The outcome is true of the last pose. A body only stays, on an edge or a corner, or is still
// moving, if all that it stands on is on the ledge.
pub spec fn ends_so(
  outcome: Outcome,
  last: Pose,
  track: Track,
  right_end: Int,
  seconds: F64,
) -> Bool {
  match outcome {
    :reaches_end(:left) => overhangs_left(last, track)
    :reaches_end(:right) => overhangs_right(last, track, right_end)
    :rests(edge) => is_supported(last, track, right_end)
      and lies_on(last, track, edge)
      and is_above_edge(track.slope, track.body, edge)
    :leans(_) => is_supported(last, track, right_end) and not is_on_resting_place(last, track)
    :balances => is_supported(last, track, right_end) and last.energy == 0.0
    :still_moving => is_supported(last, track, right_end) and last.time >= seconds
  }
}

spec fn is_on_resting_place(pose: Pose, track: Track) -> Bool {
  any edge in 0..track.edges.size {
    lies_on(pose, track, edge) and is_above_edge(track.slope, track.body, edge)
  }
}

// It's none if the roll goes on. `seconds` is how long to watch.
pub inline fn find(
  now: Pose,
  track: Track,
  leeway: Leeway,
  right_end: Int,
  seconds: F64,
) -> Outcome? {
  proved require is_clear_of_ledge(now, track) and 0 <= now.place <= right_end
  claim match result {
    some(outcome) => ends_so(outcome, now, track, right_end, seconds)
    none => is_supported(now, track, right_end)
  }

  claim if result is some(:leans(side)) {
    is_against(now, leeway, side) and now.is_pressed(track, side)
  }

  if now.overhang(track, right_end) is some(side) { return :reaches_end(side) }
  held_by = Side.all.first_where(side => is_held(now, track, leeway, side))
  if now.flat_edge(track) is some(edge) and track.slope.stance(track.body, edge) != :tips {
    if held_by is not none or is_calm(now.energy, track, edge) { return :rests(edge) }
  }

  if held_by is some(side) { return :leans(side) }
  if now.is_balanced(track) { return :balances }
  if now.time >= seconds { :still_moving } else { none }
}

// Whether the body's weight presses it against that stop, and it can't turn back visibly.
fn is_held(now: Pose, track: Track, leeway: Leeway, side: Side) -> Bool {
  proved require is_clear_of_ledge(now, track)

  if leeway.reached(now, side) is none or not now.is_pressed(track, side) { return false }
  now.energy == 0.0
    or now.energy < Stretch.turning(track, now, Way.away_from(side), smallest_rock).highest
}

// Whether this energy is too little to tip the body off the edge, or to rock it visibly.
fn is_calm(energy: F64, track: Track, edge: Int) -> Bool {
  left = track.pivots[edge]
  right = track.pivots[next(edge, track.pivots.size)]
  to_left = left.climb(left.sweep, max(left.sweep - smallest_rock, 0.0))
  to_right = right.climb(0.0, min(smallest_rock, right.sweep))
  energy == 0.0 or energy < min(to_left, to_right)
}
