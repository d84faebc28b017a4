// Checks the rules of rolling on generated shapes. Each pose is rebuilt in the room's coordinates
// from its tilt, corner and place alone, so nothing here relies on the track's angles or heights.
import vectors { vec2 }
import ./body { Body, Weight }
import ./geometry { Point, Vector, to_mm }
import ./outline { Outline }
import ./pose { Pose }
import ./rests
import ./rolling { Conditions }
import ./samples { at }
import ./slope { Slope }
import ./track { Track }

type Bearing = Int where 0 <= it < 72
type Millimeters = Int where 1 <= it <= 200
type Percent = Int where 0 <= it <= 100
type Incline = Int where -89 <= it <= 89
type Tilt = Int where -400 <= it <= 400

table Drag | rate: F64 {
  absent   | 0.0
  light    | 0.5
  heavy    | 1000.0
}

// Corners on an ellipse, with a weight part of the way to the first of them.
data Sample {
  bearings: (Bearing, Bearing, Bearing),
  more_bearings: List<Bearing>,
  width: Millimeters,
  height: Millimeters,
  weight: u16,
  offset: Percent,
  slope: Incline,
}

fn Sample.track(self) -> Track {
  // The first three are spread so that they can't coincide.
  (a, b, c) = @bearings
  var bearings = @more_bearings + [a / 3, 24 + b / 3, 48 + c / 3]
  bearings.sort()
  corners = bearings.map(bearing => {
    angle = F64(bearing * 5).to_radians()
    at(F64(@width) * angle.cos(), F64(@height) * angle.sin())
  })

  outline = Outline(corners)
  middle = Body(outline, 1.0, []).balance_point.mm()
  spot = Point.nearest(middle.mix(corners[0].mm(), F64(@offset) / 101.0))
  weight = Weight { grams: F64(@weight) + 0.001, at: spot }
  Track(Body(outline, 100.0, [weight]), Slope(F64(@slope)))
}

fn clockwise(vector: Vector, angle: F64) -> Vector {
  vec2(
    vector.x * angle.cos() + vector.y * angle.sin(),
    vector.y * angle.cos() - vector.x * angle.sin(),
  )
}

// Along the ledge, and above it.
fn on_ledge(track: Track, pose: Pose, point: Point) -> Vector {
  contact = track.body.outline.corners[pose.corner]
  vec2(to_mm(pose.place), 0.0) + clockwise(point.mm() - contact.mm(), pose.tilt(track))
}

fn in_room(track: Track, pose: Pose, point: Point) -> Vector {
  clockwise(on_ledge(track, pose, point), track.slope.degrees.to_radians())
}

fn total_energy(track: Track, pose: Pose) -> F64 {
  in_room(track, pose, track.body.balance_point).y + pose.energy
}

const slack = 2e-6  // Millimeters. An edge's length is rounded to a nanometer.

test "a shape never slips, sinks, skips a corner or gains energy" (
  sample: Sample,
  tilt: Tilt,
  drag: Drag,
) {
  track = sample.track()
  corners = track.body.outline.corners
  conditions = Conditions { ledge: 2000.0, start: 1000.0, drag: drag.rate, seconds: 2.0 }
  rolled = rolling.roll(track, conditions, F64(tilt).to_radians())
  expect on_ledge(track, rolled.first(), track.body.balance_point).x.is_near(1000.0, slack)

  var before = rolled.first()
  for now in rolled.poses {
    expect now.time >= before.time
    expect 0.0 <= to_mm(now.place) <= 2000.0
    expect corners.all(corner => on_ledge(track, now, corner).y >= -slack)
    expect total_energy(track, now) <= total_energy(track, before) + slack

    // The corner that it stood on hasn't moved, even if the contact has just passed on.
    stood_on = corners[before.corner]
    expect (on_ledge(track, now, stood_on) - on_ledge(track, before, stood_on)).length() < slack
    expect (now.corner - before.corner).abs() is 0 | 1
      or (now.corner - before.corner).abs() == corners.size - 1
    before = now
  }

  if rolled.outcome is :rests(edge) {
    expect rests.find(track).any(rest => rest.edge == edge)
    (left, right) = track.body.outline.edge(edge)
    plumb_line = in_room(track, before, track.body.balance_point).x
    expect in_room(track, before, left).x - slack <= plumb_line
    expect plumb_line <= in_room(track, before, right).x + slack
  }
}

test "a shape that's laid on an edge stays there just if that's a resting place" (sample: Sample) {
  track = sample.track()
  places = rests.find(track)
  conditions = Conditions { ledge: 2000.0, start: 1000.0, drag: 0.5, seconds: 0.01 }
  for edge in 0..track.edges.size {
    rolled = rolling.roll(track, conditions, track.tilt_on(edge))
    stays = rolled.outcome == :rests(edge) and rolled.last().time == 0.0
    expect stays == places.any(rest => rest.edge == edge)
  }
}

test "every shape has somewhere to rest on the level" (sample: Sample) {
  expect not rests.find(Sample { ..sample, slope: 0 }.track()).is_empty()
}

test "with drag, every shape on the level settles" (sample: Sample, tilt: Tilt) {
  conditions = Conditions { ledge: 9000.0, start: 4500.0, drag: 3.0, seconds: 600.0 }
  rolled = rolling.roll(Sample { ..sample, slope: 0 }.track(), conditions, F64(tilt).to_radians())
  expect rolled.outcome is :rests(_) | :balances
}
