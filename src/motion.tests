// Compares rolls with a slow, finely stepped model of the same rules, which shows that a roll loses
// only what its landings, its hits and the drag cost, and takes the time that it should.
import ./conditions { Conditions }
import ./generated { Drag, Pen, Sample, Tilt, clockwise, depth_of, on_ledge, total_energy }
import ./forms
import ./geometry { Vector }
import ./outline { Outline }
import ./pose { Pose }
import ./progress { Hit }
import ./samples { block, plain }
import ./side { Side }
import ./stops { Stops }
import ./track { Track }
import ./rolling

const gravity = 9810.0

// A body that turns on a corner. `spin` is in radians per second, and is positive to the right.
data Model { corner: Int, tilt: F64, spin: F64 }

// From a corner to the balance point, in the room.
fn arm(track: Track, corner: Int, tilt: F64) -> Vector {
  offset = track.body.balance_point.mm() - track.body.outline.corners[corner].mm()
  clockwise(offset, tilt + track.slope.degrees.to_radians())
}

fn inertia(track: Track, corner: Int) -> F64 {
  track.body.spread + arm(track, corner, 0.0).length_squared()
}

fn Model.of(track: Track, pose: Pose) -> Model {
  speed = (2.0 * gravity * pose.energy / inertia(track, pose.corner)).sqrt()
  Model { corner: pose.corner, tilt: pose.tilt(track), spin: speed * pose.heading(track).sign }
}

fn Model.energy(self, track: Track) -> F64 {
  inertia(track, @corner) * @spin * @spin / (2.0 * gravity)
}

// One step of the classic Runge-Kutta method.
fn Model.later(self, track: Track, drag: F64, seconds: F64) -> Model {
  strength = gravity / inertia(track, @corner)
  var turned = 0.0, gained = 0.0, spin = 0.0, push = 0.0
  for (part, weight) in [(0.0, 1.0), (0.5, 2.0), (0.5, 2.0), (1.0, 1.0)] {
    tilt = @tilt + spin * part * seconds
    spin = @spin + push * part * seconds
    push = strength * arm(track, @corner, tilt).x - drag * spin
    turned += spin * weight * seconds / 6.0
    gained += push * weight * seconds / 6.0
  }

  Model { corner: @corner, tilt: @tilt + turned, spin: @spin + gained }
}

// Keeps the angular momentum about the corner that strikes the ledge, but never bounces back.
fn Model.landed(self, track: Track, corner: Int) -> Model {
  carried = track.body.spread + arm(track, @corner, @tilt).dot(arm(track, corner, @tilt))
  Model { corner, tilt: @tilt, spin: @spin * max(carried, 0.0) / inertia(track, corner) }
}

// Each part of a roll is modeled from its own start, since over a whole roll a near miss at the top
// of a corner can make any small difference a large one.
test "each turn and landing goes as the model's does" (sample: Sample, tilt: Tilt, drag: Drag) {
  track = sample.track()
  conditions = Conditions { ledge: 2000.0, start: 1000.0, drag: drag.rate, seconds: 0.5 }
  poses = rolling.roll(track, conditions, F64(tilt).to_radians()).poses
  for index in 1..poses.size {
    (before, after) = (poses[index - 1], poses[index])
    if after.corner == before.corner {
      check_turn(track, drag.rate, before, after)
    } else {
      check_landing(track, before, after)
    }
  }
}

fn check_turn(track: Track, drag: F64, before: Pose, after: Pose) {
  start = Model.of(track, before)
  var model = copy start
  for _ in 0..40 {
    model = model.later(track, drag, (after.time - before.time) / 40.0)
  }

  // A step takes the speed to change evenly, and under a heavy drag it doesn't. So there a change
  // of speed may come up to a step early or late, though a steady speed has to be right.
  fastest = max(start.spin.abs(), model.spin.abs())
  uneven = 0.001 * drag * (model.spin - start.spin).abs()
  turned = (model.tilt - start.tilt).abs()
  expect after.tilt(track).is_near(model.tilt, 0.001 * turned + 2e-6 * drag * fastest + 1e-9)

  // Speeds are compared by their squares, since near the top of a swing a root magnifies any error.
  spin = Model.of(track, after).spin
  expect (spin * spin.abs()).is_near(
    model.spin * model.spin.abs(),
    2.0 * fastest * (0.001 * fastest + uneven) + 1e-12,
  )
  if drag == 0.0 {
    expect total_energy(track, after).is_near(total_energy(track, before), 1e-9)
  }
}

fn check_landing(track: Track, before: Pose, after: Pose) {
  model = Model.of(track, before).landed(track, after.corner)
  expect after.time == before.time
  expect Model.of(track, after).spin.is_near(model.spin, 1e-6)
}

test "so does each turn, landing and hit between two stops" (
  sample: Sample,
  tilt: Tilt,
  drag: Drag,
  pen: Pen,
) {
  track = sample.track()
  conditions = pen.around(track, F64(tilt).to_radians(), drag.rate, 0.5)
  rolled = rolling.roll(track, conditions, F64(tilt).to_radians())
  var hits = 0
  for index in 1..rolled.poses.size {
    (before, after) = (rolled.poses[index - 1], rolled.poses[index])
    if after == before { continue }
    if after.corner != before.corner {
      check_landing(track, before, after)
    } else if after.time != before.time or after.lean != before.lean {
      check_turn(track, drag.rate, before, after)
    } else {
      check_hit(track, conditions, before, after)
      if hits == 0 {
        check_first_hit(track, conditions.ledge, before, rolled.first_hit)
      }

      hits += 1
    }
  }

  expect (hits == 0) == (rolled.first_hit is none)
}

// Whatever changes the motion at once, on one corner, has to be a stop that's in the way.
fn check_hit(track: Track, conditions: Conditions, before: Pose, after: Pose) {
  side = before.heading(track).toward
  expect depth_of(track, before, side, conditions.ledge).abs() < 2e-6
  bounce = conditions.stops.bounce(side) else panic("both ends have stops")
  expect Model.of(track, after).spin.is_near(-bounce * Model.of(track, before).spin, 1e-9)
}

// The touching point's speed is measured by turning the body on for a moment.
fn check_first_hit(track: Track, ledge: F64, before: Pose, reported: Hit?) {
  hit = reported else panic("a hit is reported")
  expect hit.side == before.heading(track).toward and hit.time == before.time
  wall = if hit.side == :left { 0.0 } else { ledge }
  spots = track.body.outline.corners.map(corner => on_ledge(track, before, corner))
  spot = spots.first_where(each => each.x.is_near(wall, 2e-6) and each.y.is_near(hit.height, 1e-6))
    else panic("a corner touches at that height")
  offset = spot - on_ledge(track, before, track.body.outline.corners[before.corner])
  moved = clockwise(offset, Model.of(track, before).spin * 1e-8).x - offset.x
  expect hit.speed.is_near(hit.side.sign * moved / 1e-8, 0.01 + 1e-4 * hit.speed)
}

// How far a smooth wheel's center rises as it turns back by a thousandth of a radian is its radius
// times that angle, times the sine of the slope. These wheels pass many corners on the way.
test "a wheel leans at the first hit that leaves it unable to turn back by a thousandth of a radian" {
  side = each(Side.all)
  track = plain(Outline(forms.wheel(4000.0, 40_000)), side.sign * 5.0)
  conditions = Conditions {
    ledge: 4200.0,
    start: 2100.0,
    drag: 0.0,
    seconds: 60.0,
    stops: Stops { left: 0.9, right: 0.9 },
  }

  rolled = rolling.roll(track, conditions, 0.0)
  needed = 2000.0 * 0.001 * 5.0.to_radians().sin()
  expect rolled.outcome == :leans(side)
  expect 0.8 * needed < rolled.last().energy < needed
}

test "a shape is only stopped once it can't rock by a thousandth of a radian" (
  sample: Sample,
  tilt: Tilt,
) {
  track = Sample { ..sample, slope: sample.slope / 10 }.track()
  conditions = Conditions { ledge: 2000.0, start: 1000.0, drag: 3.0, seconds: 10.0 }
  rolled = rolling.roll(track, conditions, F64(tilt).to_radians())
  :rests(edge) = rolled.outcome else return
  for (corner, rock) in [(edge, -0.001), ((edge + 1) % track.edges.size, 0.001)] {
    flat = arm(track, corner, rolled.last().tilt(track))
    rocked = clockwise(flat, rock)
    top = if flat.x * rocked.x <= 0.0 { flat.length() } else { rocked.y }
    expect rolled.last().energy <= top - flat.y + 1e-9
  }
}

// It used to stop after 150.89 s, since the last step up each swing could be thrown away.
test "with no drag, a slender block rocks for as long as its landings allow" {
  conditions = Conditions { ledge: 1000.0, start: 500.0, drag: 0.0, seconds: 200.0 }
  rolled = rolling.roll(plain(block(2.0, 100.0), 0.0), conditions, 0.5.to_radians())
  expect rolled.outcome == :rests(0) and rolled.last().time.is_near(164.34, 0.005)
}
