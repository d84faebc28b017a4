// The numerical method, which proposes how far a body turns in each small step of time. It may err
// either way, since `Pose.turn` decides what energy the body then has.
import ./conditions { Conditions }
import ./pose { Amount, Pose, Swing, finest_angle }
import ./track { Pivot, Track }

const gravity = 9810.0  // Millimeters per second squared.

// The most that one step of the simulation turns, in radians. Steps are also kept to this share of
// the time that the body takes to topple.
const step_size = 0.01

// One frame of the picture. No step is longer than this.
pub const frame_seconds = 1.0 / 60.0

// How fast the body is turning, in radians per second.
pub fn spin(now: Pose, track: Track) -> F64 {
  (2.0 * gravity * now.energy / now.pivot(track).inertia).sqrt()
}

// One step of the equation of motion. It's cut short where the body runs out of room or turns back,
// so the body only goes one way within it. Speeds and angles are measured along that way.
pub inline fn next_swing(now: Pose, track: Track, room: F64, conditions: Conditions) -> Swing {
  claim if conditions.drag == 0.0 { result.resistance == 0.0 }

  pivot = now.pivot(track)
  sign = now.heading(track).sign
  speed = spin(now, track)
  strongest_pull = gravity * pivot.reach / pivot.inertia
  longest = min(frame_seconds, conditions.seconds - now.time)
  seconds = min(longest, step_size / max(speed, strongest_pull.sqrt()))

  halfway = now.angle(track) + sign * min(speed * seconds, room) / 2.0
  pull = sign * strongest_pull * halfway.sin()
  drag = conditions.drag
  end_speed = speed_after(speed, pull, drag, seconds)
  (taken, angle) = if end_speed >= 0.0 {
    steady_swing(speed, end_speed, seconds, room)
  } else {
    steady_swing(speed, 0.0, min(seconds_to_stop(speed, pull, drag), seconds), room)
  }

  // A body that turns back is sent past its top, so that it stops just where its energy runs out.
  // One that's slowing is sent far enough to change its lean, or it would keep its last energy.
  sent = if end_speed < 0.0 {
    2.0 * angle + finest_angle
  } else if end_speed < speed {
    max(angle, finest_angle)
  } else {
    angle
  }

  Swing { seconds: taken, angle: sent, resistance: resistance(pivot, speed, pull, drag, taken) }
}

// Exact for a constant pull, so that it stays stable however strong the drag is.
inline fn speed_after(speed: F64, pull: F64, drag: F64, seconds: F64) -> F64 {
  if drag == 0.0 { return speed + pull * seconds }
  speed - (pull / drag - speed) * (-drag * seconds).expm1()
}

// When `speed_after` reaches zero, for a pull that's against the motion.
fn seconds_to_stop(speed: F64, pull: F64, drag: F64) -> F64 {
  if drag == 0.0 { speed / -pull } else { (drag * speed / -pull).log1p() / drag }
}

// The energy that the drag takes for each radian, from the change of speed that isn't the pull's.
fn resistance(pivot: Pivot, speed: F64, pull: F64, drag: F64, seconds: F64) -> Amount {
  if drag == 0.0 or seconds == 0.0 { return 0.0 }
  braking = pull - (speed_after(speed, pull, drag, seconds) - speed) / seconds
  max(pivot.inertia * braking / gravity, 0.0)
}

// The seconds and the angle of a swing whose speed changes evenly, or of the part that fits `room`.
fn steady_swing(speed: F64, end_speed: F64, seconds: F64, room: F64) -> (F64, F64) {
  angle = (speed + end_speed) / 2.0 * seconds
  if angle <= room { return (seconds, angle) }

  share = room / angle
  landing_speed = (speed * speed * (1.0 - share) + end_speed * end_speed * share).sqrt()
  (2.0 * room / (speed + landing_speed), room)
}
