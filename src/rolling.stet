// Rolls a body along the ledge until something ends the roll.
import ./conditions { Conditions }
import ./ending { Outcome, ends_so }
import ./pose {
  Pose, is_clear_of_ledge, is_supported, overhangs_left, overhangs_right, spare_energy,
}
import ./rules { follows, is_unbroken, keeps_height, turns }
import ./side { Side }
import ./stepping { frame_seconds, next_swing, spin }
import ./stops { Leeway, Stops, is_against, is_sound, stops_short }
import ./track { Track }

// A pose is kept at least this often, in radians, as well as once a frame.
const frame_angle = 0.04

// `speed` is how fast the touching point was going toward the wall, in millimeters per second, and
// `height` is its millimeters above the ledge.
pub data Hit { side: Side, time: F64, speed: F64, height: F64 }

// Between one pose and the next, the body turns on one corner, passes to a neighbor or turns back
// from a stop.
pub type Roll {
  pub readonly poses: List<Pose>,
  pub readonly outcome: Outcome,
  pub readonly first_hit: Hit?,
}

pub type OffTheLedge {}
pub data InsideStop { side: Side }

pub fn roll(track: Track, conditions: Conditions, tilt: F64) -> Roll {
  // Nothing slips, skips or gains energy, and a hand-over leaves the balance point's height alone.
  claim if succeeds { is_unbroken(result.poses, track, conditions) }
  claim if succeeds {
    every index in 1..result.poses.size {
      if result.poses[index].corner != result.poses[index - 1].corner {
        identical(result.poses[index].height(track), result.poses[index - 1].height(track))
      }
    }
  }

  // It never goes over an end that has a stop, and only leans where it's pressed against one.
  claim if succeeds and result.outcome is :reaches_end(side) {
    conditions.stops.bounce(side) is none
  }

  claim if succeeds and result.outcome is :leans(side) {
    conditions.stops.bounce(side) is not none
      and is_against(result.last(), conditions.leeway(track, result.last()), side)
      and result.last().is_pressed(track, side)
  }

  // It starts where it's held, and ends as its outcome says.
  claim succeeds
    == (is_supported(Pose.held(track, tilt, conditions.start), track, conditions.right_end())
      and stop_entered(Pose.held(track, tilt, conditions.start), track, conditions) is none)
  claim if succeeds {
    identical(result.poses[0], Pose.held(track, tilt, conditions.start))
  }

  claim if succeeds {
    ends_so(
      result.outcome,
      result.poses[result.poses.size - 1],
      track,
      conditions.right_end(),
      conditions.seconds,
    )
  }

  right_end = conditions.right_end()
  var now = Pose.held(track, tilt, conditions.start)
  if stop_entered(now, track, conditions) is some(side) { fail InsideStop { side } }
  if not 0 <= now.place <= right_end or now.overhang(track, right_end) is not none {
    fail OffTheLedge {}
  }

  var poses: List<Pose> = [now], first_hit: Hit? = none
  var leeway = conditions.leeway(track, now)
  loop {
    // The poses that weren't kept only turned on the last kept corner, so the record has no gap.
    invariant is_unbroken(poses, track, conditions) and is_clear_of_ledge(now, track)
    invariant turns(poses[poses.size - 1], now, track, conditions)
    invariant if conditions.drag == 0.0 {
      now.energy == spare_energy(poses[poses.size - 1], track.pivots[now.corner], now.lean)
    }

    invariant 0 <= now.place <= right_end

    // The leeway is this corner's, and the body hasn't gone beyond it.
    invariant identical(leeway, conditions.leeway(track, now))
    invariant identical(leeway, conditions.leeway(track, poses[poses.size - 1]))
    invariant is_sound(leeway, conditions.stops, track, now.corner, now.place, right_end)
    invariant stops_short(poses[poses.size - 1], now, leeway)

    invariant conditions.stops.left is none or not overhangs_left(now, track)
    invariant conditions.stops.right is none or not overhangs_right(now, track, right_end)

    if ending.find(now, track, leeway, right_end, conditions.seconds) is some(outcome) {
      keep(edit poses, now, track, conditions)
      prove every index in 1..poses.size {
        if poses[index].corner != poses[index - 1].corner {
          identical(poses[index].height(track), poses[index - 1].height(track))
        }
      } by {
        keeps_height(poses[index - 1], poses[index], track, conditions)
      }

      return Roll { poses, outcome, first_hit }
    }

    ahead = now.heading(track).toward
    touch_lean = leeway.toward(ahead)?.lean
    room = now.room(track, touch_lean)
    if room > 0.0 {
      last = poses[poses.size - 1]
      now.turn(track, last, next_swing(now, track, room, conditions), touch_lean)
      if is_frame_due(last, now) { keep(edit poses, now, track, conditions) }
    } else if touch_lean is none {
      keep(edit poses, now, track, conditions)
      now.hand_over(track)
      keep(edit poses, now, track, conditions)
      leeway = conditions.leeway(track, now)
    }

    // A turn ends at a touch, which comes before any landing beyond the stop.
    prove conditions.stops.left is none or not overhangs_left(now, track)
    prove conditions.stops.right is none or not overhangs_right(now, track, right_end)

    // A hit comes before anything else that happens just then, whether a landing or an ending.
    if leeway.reached(now, ahead) is some(touch)
        and conditions.stops.bounce(ahead) is some(bounce) {
      if first_hit is none {
        speed = spin(now, track) * touch.height
        first_hit = Hit { side: ahead, time: now.time, speed, height: touch.height }
      }

      keep(edit poses, now, track, conditions)
      now.rebound(ahead, bounce)
      keep(edit poses, now, track, conditions)
    }
  }
}

// The stop that a starting pose is inside, if any. It's measured from the scene's own start, which
// hasn't been rounded. Rounding alone can put a flat edge over the end, and that counts too.
fn stop_entered(start: Pose, track: Track, conditions: Conditions) -> Side? {
  proved require is_clear_of_ledge(start, track)
  claim if result is some(side) { conditions.stops.bounce(side) is not none }

  for (side, gap) in [
    (Side.left, conditions.start),
    (Side.right, conditions.ledge - conditions.start),
  ] {
    if conditions.stops.bounce(side) is none { continue }
    if stops.is_inside(track, side, start.tilt(track), gap) { return side }
    if start.overhang(track, conditions.right_end()) == side { return side }
  }

  none
}

fn keep(edit poses: List<Pose>, now: Pose, track: Track, conditions: Conditions) {
  proved require is_unbroken(poses, track, conditions) and is_clear_of_ledge(now, track)
  proved require follows(poses[poses.size - 1], now, track, conditions)
  proved require 0 <= now.place <= conditions.right_end()
  claim is_unbroken(poses, track, conditions) and identical(poses, old poses + [now])

  poses.push(now)
}

fn is_frame_due(last: Pose, now: Pose) -> Bool {
  is_turning_back = now.energy == 0.0 and (now.lean != last.lean or last.energy != 0.0)
  is_turning_back
    or now.time - last.time >= frame_seconds
    or (now.lean - last.lean).abs() >= frame_angle
}

pub fn Roll.first(self) -> Pose { @poses[0] }
pub fn Roll.last(self) -> Pose { @poses[@poses.size - 1] }
