// Checks the rules of rolling on generated shapes, in the room's own coordinates.
import ./conditions { Conditions }
import ./generated { Drag, Pen, Percent, Sample, Tilt, depth_of, in_room, on_ledge, total_energy }
import ./geometry { to_mm }
import ./rests
import ./rolling { OffTheLedge, Roll }
import ./side { Side }
import ./track { Track }

const slack = 2e-6  // Millimeters. An edge's length is rounded to a nanometer.

// From each pose to the next, the shape doesn't slip, sink, skip a corner or gain energy.
fn check_poses(track: Track, rolled: Roll) {
  corners = track.body.outline.corners
  var before = rolled.first()
  for now in rolled.poses {
    expect now.time >= before.time
    expect corners.all(corner => on_ledge(track, now, corner).y >= -slack)
    expect total_energy(track, now) <= total_energy(track, before) + slack

    // What's reported and traced is where the tilt, which the picture turns by, puts it.
    for point in [corners[0], track.body.balance_point] {
      expect (now.locate(track, point) - on_ledge(track, now, point)).length() < slack
    }

    expect (now.height(track) + now.energy).is_near(total_energy(track, now), slack)

    // Sines and cosines can't tell if the tilt jumps by a whole turn, but the picture would spin.
    turned = if now.corner == before.corner { now.lean - before.lean } else { 0.0 }
    expect (now.tilt(track) - before.tilt(track)).is_near(turned, 1e-12)

    // The corner that it stood on hasn't moved, even if the contact has just passed on.
    stood_on = corners[before.corner]
    expect (on_ledge(track, now, stood_on) - on_ledge(track, before, stood_on)).length() < slack
    expect (now.corner - before.corner).abs() is 0 | 1
      or (now.corner - before.corner).abs() == corners.size - 1
    before = now
  }
}

test "a shape never slips, sinks, skips a corner or gains energy" (
  sample: Sample,
  tilt: Tilt,
  drag: Drag,
) {
  track = sample.track()
  conditions = Conditions { ledge: 2000.0, start: 1000.0, drag: drag.rate, seconds: 2.0 }
  rolled = rolling.roll(track, conditions, F64(tilt).to_radians())
  expect on_ledge(track, rolled.first(), track.body.balance_point).x.is_near(1000.0, slack)
  expect rolled.first().tilt(track).is_near(F64(tilt).to_radians(), 2e-9)
  expect rolled.poses.all(now => 0.0 <= to_mm(now.place) <= 2000.0)
  check_poses(track, rolled)

  if rolled.outcome is :rests(edge) {
    expect rests.find(track).any(rest => rest.edge == edge)
    (left, right) = track.body.outline.edge(edge)
    plumb_line = in_room(track, rolled.last(), track.body.balance_point).x
    expect in_room(track, rolled.last(), left).x - slack <= plumb_line
    expect plumb_line <= in_room(track, rolled.last(), right).x + slack
  }
}

test "between two stops, a shape never enters one, slips, sinks, skips a corner or gains energy" (
  sample: Sample,
  tilt: Tilt,
  drag: Drag,
  pen: Pen,
) {
  track = sample.track()
  conditions = pen.around(track, F64(tilt).to_radians(), drag.rate, 2.0)
  rolled = rolling.roll(track, conditions, F64(tilt).to_radians())
  expect rolled.outcome is not :reaches_end(_)
  for now in rolled.poses {
    expect Side.all.all(side => depth_of(track, now, side, conditions.ledge) < slack)
  }

  check_poses(track, rolled)
}

// The claims let a roll end this way wherever the shape is still for a moment.
test "a shape that's let go on a corner balances just if its balance point is above it" (
  sample: Sample,
) {
  track = sample.track()
  conditions = Conditions { ledge: 2000.0, start: 1000.0, drag: 0.5, seconds: 0.2 }
  miss = each(0.0, 1e-8, -1e-8, 0.01, -0.01)
  for corner in track.body.outline.corners.first_items(8) {
    arm = track.body.balance_point.mm() - corner.mm()
    upright = -arm.x.atan2(arm.y) - track.slope.degrees.to_radians()
    rolled = rolling.roll(track, conditions, upright + miss)
    if track.body.outline.corners[rolled.first().corner] != corner { continue }

    // Lying flat, it rests on the brink instead.
    if rolled.first().flat_edge(track) is none {
      expect (rolled.outcome == :balances) == (miss == 0.0)
    }
  }
}

test "a roll reaches an end just if an edge lands with a corner beyond it" (
  sample: Sample,
  tilt: Tilt,
  start: Percent,
) {
  track = sample.track()
  ledge = 3.0 * F64(max(sample.width, sample.height))
  conditions = Conditions { ledge, start: ledge * F64(start) / 100.0, drag: 3.0, seconds: 2.0 }
  rolled = rolling.roll(track, conditions, F64(tilt).to_radians()) catch OffTheLedge(_) { return }
  down = track.body.outline.corners
    .map(corner => on_ledge(track, rolled.last(), corner))
    .filter(spot => spot.y < 1e-9)

  match rolled.outcome {
    :reaches_end(:left) => expect down.any(spot => spot.x < slack)
    :reaches_end(:right) => expect down.any(spot => spot.x > ledge - slack)
    else => expect down.all(spot => -slack <= spot.x <= ledge + slack)
  }
}

test "a shape that's laid on an edge stays there just if that's a resting place" (sample: Sample) {
  track = sample.track()
  places = rests.find(track)
  conditions = Conditions { ledge: 2000.0, start: 1000.0, drag: 0.5, seconds: 0.01 }
  for edge in 0..track.edges.size {
    rolled = rolling.roll(track, conditions, track.tilt_on(edge))
    stays = rolled.outcome == :rests(edge) and rolled.last().time == 0.0
    expect stays == places.any(rest => rest.edge == edge)
  }
}

test "every shape has somewhere to rest on the level" (sample: Sample) {
  expect not rests.find(Sample { ..sample, slope: 0 }.track()).is_empty()
}

test "with drag, every shape on the level settles" (sample: Sample, tilt: Tilt) {
  conditions = Conditions { ledge: 9000.0, start: 4500.0, drag: 3.0, seconds: 600.0 }
  rolled = rolling.roll(Sample { ..sample, slope: 0 }.track(), conditions, F64(tilt).to_radians())
  expect rolled.outcome is :rests(_) | :balances
}
