// The rules that a roll's poses keep, for claims to use. Nothing here is run.
import ./conditions { Conditions }
import ./pose {
  Pose, gains_nothing, hand_over_moves_nothing, hands_over, is_clear_of_ledge, loses_nothing,
  rebounds, share_edge, stays_put,
}
import ./side { Side }
import ./stops { Leeway, Stops, is_against, stops_short }
import ./track { Track }

// Each pose stands on the ledge without sinking, and follows from the one before it.
pub spec fn is_unbroken(poses: [Pose], track: Track, conditions: Conditions) -> Bool {
  poses.size > 0
    and (every each in poses { is_clear_of_ledge(each, track) })
    and (every each in poses { 0 <= each.place <= conditions.right_end() })
    and every index in 1..poses.size { follows(poses[index - 1], poses[index], track, conditions) }
}

// The body turns on its corner, passes to a neighbor or hits a stop, so it doesn't slip, skip or
// gain energy. It never goes further toward a stop than where it touches.
pub spec fn follows(before: Pose, after: Pose, track: Track, conditions: Conditions) -> Bool {
  opaque

  leeway = conditions.leeway(track, before)
  stops_short(before, after, leeway)
    and (turns(before, after, track, conditions)
      or hands_over(before, after, track)
      or hits(before, after, conditions.stops, leeway, :left)
      or hits(before, after, conditions.stops, leeway, :right))
}

pub spec fn turns(before: Pose, after: Pose, track: Track, conditions: Conditions) -> Bool {
  is_clear_of_ledge(after, track)
    and stays_put(before, after)
    and after.time >= before.time
    and gains_nothing(before, after, track.pivots[after.corner])
    and (conditions.drag != 0.0 or loses_nothing(before, after, track.pivots[after.corner]))
}

// A body only turns back from a stop that it's against, and by that stop's bounce.
spec fn hits(before: Pose, after: Pose, stops: Stops, leeway: Leeway, side: Side) -> Bool {
  is_against(before, leeway, side)
    and stops.bounce(side) is some(bounce)
    and rebounds(before, after, side, bounce)
}

// Where the contact passes from one corner to another, the balance point stays at its height.
pub proof fn keeps_heights(poses: [Pose], track: Track, conditions: Conditions) {
  require is_unbroken(poses, track, conditions)
  claim every index in 1..poses.size {
    if poses[index].corner != poses[index - 1].corner {
      identical(poses[index].height(track), poses[index - 1].height(track))
    }
  } by {
    keeps_height(poses[index - 1], poses[index], track, conditions)
  }
}

proof fn keeps_height(before: Pose, after: Pose, track: Track, conditions: Conditions) {
  require follows(before, after, track, conditions)
  claim if after.corner != before.corner { identical(after.height(track), before.height(track)) }

  if share_edge(before, after, track) { hand_over_moves_nothing(before, after, track) }
  if share_edge(after, before, track) { hand_over_moves_nothing(after, before, track) }
}
