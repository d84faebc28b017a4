// A roll that's under way, and the step that takes it on.
import ./conditions { Conditions }
import ./ending { Outcome }
import ./pose {
  Pose, is_clear_of_ledge, is_supported, overhangs_left, overhangs_right, rebounds, spare_energy,
}
import ./rules { follows, is_unbroken, turns }
import ./side { Side }
import ./stepping { frame_seconds, next_swing, spin }
import ./stops { Leeway, is_against, is_sound, stops_short }
import ./track { Track }

// A pose is kept at least this often, in radians, as well as once a frame.
const frame_angle = 0.04

// `speed` is how fast the touching point was going toward the wall, in millimeters per second, and
// `height` is its millimeters above the ledge.
pub data Hit { side: Side, time: F64, speed: F64, height: F64 }

pub type Progress {
  track: read Track,
  conditions: Conditions,
  right_end: Int,
  now: Pose,
  leeway: Leeway,                  // For the corner that `now` is on.
  pub readonly poses: List<Pose>,  // Those that are kept, which `now` may be ahead of.
  pub readonly first_hit: Hit? = none,
}
  claim is_unbroken(@poses, @track, @conditions)

  // Since the last kept pose, the body has only turned on its corner, so the record has no gap.
  claim turns(@poses[@poses.size - 1], @now, @track, @conditions)
  claim stops_short(@poses[@poses.size - 1], @now, @leeway)
  claim if @conditions.drag == 0.0 {
    @now.energy == spare_energy(@poses[@poses.size - 1], @track.pivots[@now.corner], @now.lean)
  }

  // These two are saved so that each step needn't work them out.
  claim @right_end == @conditions.right_end()
  claim identical(@leeway, @conditions.leeway(@track, @now))
  claim is_sound(@leeway, @conditions.stops, @track, @now.corner, @now.place, @right_end)

  // No edge lands beyond a stop.
  claim @conditions.stops.left is none or not overhangs_left(@now, @track)
  claim @conditions.stops.right is none or not overhangs_right(@now, @track, @right_end)

  // The start is never changed.
  claim every method { identical(@poses[0], old @poses[0]) }

pub fn Progress.new(track: Track, conditions: Conditions, start: Pose) -> Progress {
  proved require is_clear_of_ledge(start, track) and start.energy == 0.0
  proved require is_supported(start, track, conditions.right_end())

  Progress {
    track,
    conditions,
    right_end: conditions.right_end(),
    now: start,
    leeway: conditions.leeway(track, start),
    poses: [start],
  }
}

// It's none while the roll goes on.
pub fn Progress.outcome(self) -> Outcome? {
  ending.find(@now, @track, @leeway, @right_end, @conditions.seconds)
}

// Turns the body a little, or passes the contact on if an edge has landed. A long roll spends
// much of its time here, so this and the large functions that it calls are inline.
pub inline fn Progress.step(edit self) {
  proved require is_supported(@now, @track, @right_end)

  ahead = @now.heading(@track).toward
  touch_lean = @leeway.toward(ahead)?.lean
  room = @now.room(@track, touch_lean)
  if room > 0.0 {
    last = @poses[@poses.size - 1]
    @now.turn(@track, last, next_swing(@now, @track, room, @conditions), touch_lean)
    if is_frame_due(last, @now) { keep(edit @poses, @now, @track, @conditions) }
  } else if touch_lean is none {
    @hand_over()
  }

  // A hit comes before anything else that happens just then, whether a landing or an ending.
  @hit_if_touching(ahead)
}

// The poses on both sides of a hand-over or a hit are kept.
fn Progress.hand_over(edit self) {
  proved require is_supported(@now, @track, @right_end)
  proved require (@now.lean == 0.0 and @leeway.left is none)
    or (@now.lean == @track.pivots[@now.corner].sweep and @leeway.right is none)

  @keep_now()
  @now.hand_over(@track)
  keep(edit @poses, @now, @track, @conditions)
  @leeway = @conditions.leeway(@track, @now)
}

fn Progress.hit_if_touching(edit self, side: Side) {
  // To `follows`, a hit that costs nothing looks like a turn of no length, so this says that the
  // stop's own bounce is used.
  claim if is_against(old @now, @leeway, side) and @conditions.stops.bounce(side) is some(share) {
    rebounds(old @now, @now, side, share)
  }

  touch = @leeway.reached(@now, side) else return
  bounce = @conditions.stops.bounce(side) else return
  if @first_hit is none {
    speed = spin(@now, @track) * touch.height
    @first_hit = Hit { side, time: @now.time, speed, height: touch.height }
  }

  @keep_now()
  @now.rebound(side, bounce)
  keep(edit @poses, @now, @track, @conditions)
}

pub fn Progress.keep_now(edit self) {
  claim identical(@poses, old @poses + [@now])

  keep(edit @poses, @now, @track, @conditions)
}

// This isn't a method, since it's called while a Progress is partway through a change.
fn keep(edit poses: List<Pose>, now: Pose, track: Track, conditions: Conditions) {
  proved require is_unbroken(poses, track, conditions) and is_clear_of_ledge(now, track)
  proved require follows(poses[poses.size - 1], now, track, conditions)
  proved require 0 <= now.place <= conditions.right_end()
  claim is_unbroken(poses, track, conditions) and identical(poses, old poses + [now])

  poses.push(now)
}

fn is_frame_due(last: Pose, now: Pose) -> Bool {
  is_turning_back = now.energy == 0.0 and (now.lean != last.lean or last.energy != 0.0)
  is_turning_back
    or now.time - last.time >= frame_seconds
    or (now.lean - last.lean).abs() >= frame_angle
}
