// Rolls a body along the ledge until something ends the roll. Each step is in progress.stet, and
// the rules that the poses keep are in rules.stet.
import ./conditions { Conditions }
import ./ending { Outcome, ends_so }
import ./pose { Pose, is_clear_of_ledge, is_supported }
import ./progress { Hit, Progress }
import ./rules { is_unbroken, keeps_heights }
import ./side { Side }
import ./stops { is_against }
import ./track { Track }

// Between one pose and the next, the body turns on one corner, passes to a neighbor or turns back
// from a stop.
pub type Roll {
  pub readonly poses: List<Pose>,
  pub readonly outcome: Outcome,
  pub readonly first_hit: Hit?,
}

pub type OffTheLedge {}
pub data InsideStop { side: Side }

pub fn roll(track: Track, conditions: Conditions, tilt: F64) -> Roll {
  // It starts where it's held, and only fails if that's off the ledge or inside a stop.
  spec held = Pose.held(track, tilt, conditions.start)
  claim if succeeds { identical(result.poses[0], held) }
  claim succeeds
    == (is_supported(held, track, conditions.right_end())
      and stop_entered(held, track, conditions) is none)

  // Every pose keeps the rules, and a hand-over leaves the balance point's height alone.
  claim if succeeds { is_unbroken(result.poses, track, conditions) }
  claim if succeeds {
    every index in 1..result.poses.size {
      if result.poses[index].corner != result.poses[index - 1].corner {
        identical(result.poses[index].height(track), result.poses[index - 1].height(track))
      }
    }
  }

  // It ends as its outcome says. It never goes over an end that has a stop, and only leans where
  // it's pressed against one.
  claim if succeeds {
    ends_so(result.outcome, result.last(), track, conditions.right_end(), conditions.seconds)
  }

  claim if succeeds and result.outcome is :reaches_end(side) {
    conditions.stops.bounce(side) is none
  }

  claim if succeeds and result.outcome is :leans(side) {
    conditions.stops.bounce(side) is not none
      and is_against(result.last(), conditions.leeway(track, result.last()), side)
      and result.last().is_pressed(track, side)
  }

  var progress = Progress(track, conditions, starting_pose(track, conditions, tilt))
  loop {
    if progress.outcome() is some(outcome) {
      progress.keep_now()
      proof keeps_heights(progress.poses, track, conditions)
      return Roll { poses: progress.poses, outcome, first_hit: progress.first_hit }
    }

    progress.step()
  }
}

fn starting_pose(track: Track, conditions: Conditions, tilt: F64) -> Pose {
  right_end = conditions.right_end()
  start = Pose.held(track, tilt, conditions.start)
  if stop_entered(start, track, conditions) is some(side) { fail InsideStop { side } }
  if not 0 <= start.place <= right_end or start.overhang(track, right_end) is not none {
    fail OffTheLedge {}
  }

  start
}

// The stop that a starting pose is inside, if any. It's measured from the scene's own start, which
// hasn't been rounded. Rounding alone can put a flat edge over the end, and that counts too.
fn stop_entered(start: Pose, track: Track, conditions: Conditions) -> Side? {
  proved require is_clear_of_ledge(start, track)
  claim if result is some(side) { conditions.stops.bounce(side) is not none }

  for (side, gap) in [
    (Side.left, conditions.start),
    (Side.right, conditions.ledge - conditions.start),
  ] {
    if conditions.stops.bounce(side) is none { continue }
    if stops.is_inside(track, side, start.tilt(track), gap) { return side }
    if start.overhang(track, conditions.right_end()) == side { return side }
  }

  none
}

pub fn Roll.first(self) -> Pose { @poses[0] }
pub fn Roll.last(self) -> Pose { @poses[@poses.size - 1] }
