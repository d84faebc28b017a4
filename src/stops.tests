// Checks the rules for stops, by looking at every corner of a shape. Those that hold of every pose
// of a roll are in physics.tests.
import ./conditions { Conditions }
import ./generated { Pen, Percent, Sample, Tilt, depth_of, in_room, on_ledge }
import ./outline { Outline }
import ./pose { Pose }
import ./rests
import ./rolling { InsideStop }
import ./samples { block, plain, points }

const slack = 2e-6  // Millimeters. Places are rounded to a nanometer.

test "a start is refused just if some corner is inside a stop" (
  sample: Sample,
  tilt: Tilt,
  start: Percent,
) {
  track = sample.track()
  ledge = 3.0 * F64(max(sample.width, sample.height))
  conditions = Conditions {
    ledge,
    start: ledge * F64(start) / 100.0,
    drag: 0.0,
    seconds: 0.001,
    stops: Stops { left: 0.5, right: 0.5 },
  }

  held = Pose.held(track, F64(tilt).to_radians(), conditions.start)
  _ = rolling.roll(track, conditions, F64(tilt).to_radians()) catch e {
    expect e is InsideStop(stop) and depth_of(track, held, stop.side, ledge) > -slack
    return
  }

  expect Side.all.all(side => depth_of(track, held, side, ledge) < slack)
}

// The corner that a body stands on as it turns from its first edge toward that side.
fn leading_corner(side: Side) -> Int {
  if side == :left { 0 } else { 1 }
}

test "a falling domino touches with its top corner" {
  side = each(Side.all)
  some(found) = touch(plain(block(20.0, 100.0), 0.0), leading_corner(side), side, 60_000_000)
    else panic("it touches")
  turned = if side == :left { pi / 2.0 - found.lean } else { found.lean }
  expect turned.is_near(0.6.asin(), 1e-11) and found.height.is_near(80.0, 1e-9)
}

test "a block that lands against the wall touches just then, with the top of that edge" {
  (side, landed) = each((Side.left, 0.0), (Side.right, pi / 2.0))
  (track, corner) = (plain(block(20.0, 100.0), 0.0), leading_corner(side))
  expect touch(track, corner, side, 100_000_001) is none
  expect touch(track, corner, side, 100_000_000) is some(found)
    and found.lean == landed
    and found.height.is_near(20.0, 1e-9)
}

test "a sharp corner can land at the foot of the wall, and the body can then turn on it" {
  track = plain(Outline(points([(0.0, 0.0), (60.0, 0.0), (30.0, 40.0)])), 0.0)
  side = each(Side.all)
  corner = leading_corner(side)
  expect touch(track, 1 - corner, side, 60_000_000) is none
  expect touch(track, 1 - corner, side, 59_999_999) is some(found) and found.height < 0.02
  expect touch(track, corner, side, 0) is some(found) and found.height.is_near(50.0, 1e-9)
}

test "a body is clear of the wall until its touch, and there it's against it" (
  sample: Sample,
  share: Percent,
) {
  track = sample.track()
  corners = track.body.outline.corners
  side = each(Side.all)
  gap = F64(max(sample.width, sample.height) * share) / 50.0
  for corner, pivot in track.pivots.first_items(8) {
    found = touch(track, corner, side, to_nanometers(gap))
    (first, last) = if side == :left { (pivot.sweep, 0.0) } else { (0.0, pivot.sweep) }
    lean = found?.lean else last
    spots = corners.map(point => clockwise(corners[corner].toward(point), pivot.first_tilt + lean))

    // A body that's inside from the first can't get to this corner.
    if lean != first { expect spots.all(spot => side.sign * spot.x < gap + slack) }
    if found is some(met) {
      expect spots.any(
        spot => side.sign * spot.x > gap - slack and spot.y.is_near(met.height, slack)
      )
    }
  }
}

test "a shape that leans is against that stop, and would fall without it" (
  sample: Sample,
  tilt: Tilt,
  pen: Pen,
) {
  track = sample.track()
  conditions = pen.around(track, F64(tilt).to_radians(), 3.0, 600.0)
  rolled = rolling.roll(track, conditions, F64(tilt).to_radians())
  if rolled.outcome is :rests(edge) { expect rests.find(track).any(rest => rest.edge == edge) }
  if rolled.outcome is :rests(_) | :balances { return }

  // With a drag, nothing keeps moving.
  :leans(side) = rolled.outcome else panic("it doesn't settle")
  last = rolled.last()
  expect depth_of(track, last, side, conditions.ledge).abs() < slack
  plumb_line = in_room(track, last, track.body.balance_point).x
  for corner in track.body.outline.corners {
    if on_ledge(track, last, corner).y < 1e-9 {
      expect side.sign * (plumb_line - in_room(track, last, corner).x) > 0.0
    }
  }
}
