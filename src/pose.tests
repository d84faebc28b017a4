import math { pi }
import ./forms
import ./outline { Outline }
import ./samples { block, plain }

fn brick() -> Track { plain(block(80.0, 60.0), 0.0) }

test "a body is held at the tilt that was asked for, whatever the lap" {
  tilt = each(-7.0, -pi, -0.3, 0.0, 0.3, pi / 2.0, pi, tau, 20.0)
  expect Pose.held(brick(), tilt, 100.0).tilt(brick()).is_near(tilt, 1e-12)
}

test "a tilt that names an edge lays the body on it" {
  quarters = each(-5..=5)
  pose = Pose.held(brick(), F64(quarters) * pi / 2.0, 100.0)
  expect pose.flat_edge(brick()) == quarters.floor_mod(4)
}

test "a body stood on its corner has that corner below the start" {
  pose = Pose.held(brick(), (4.0 / 3.0).atan(), 100.0)
  expect pose.corner == 1 and pose.place == 100_000_000 and pose.is_balanced(brick())
}

test "a swing gets what the fall gave, less what the drag took" {
  var pose = Pose.held(brick(), 0.5, 100.0)
  height = pose.height(brick())
  resistance = each(0.0, 4.0)
  pose.turn(brick(), copy pose, Swing { seconds: 1.0, angle: 9.0, resistance })
  expect pose.flat_edge(brick()) == 0
  expect pose.energy.is_near(height - 30.0 - 0.5 * resistance, 1e-9)
}

test "a swing climbs just as high as its energy allows" {
  track = plain(block(20.0, 60.0), 0.0)
  var pose = Pose.held(track, 0.1, 100.0)
  pose.turn(track, copy pose, Swing { seconds: 1.0, angle: 9.0, resistance: 0.0 })
  pose.hand_over(track)
  top = pose.height(track) + pose.energy
  pose.turn(track, copy pose, Swing { seconds: 1.0, angle: 0.2, resistance: 0.0 })
  expect pose.height(track).is_near(top, 1e-9) and pose.energy == 0.0
}

test "handing over moves the contact, and not the body" {
  track = plain(block(80.0, 60.0), 10.0)
  before = Pose.held(track, F64(each(0..4)) * pi / 2.0, 100.0)
  var after = copy before
  after.hand_over(track)
  expect after.corner != before.corner
  expect after.tilt(track).is_near(before.tilt(track), 1e-12)
  expect after.height(track).is_near(before.height(track), 1e-9)
}

test "a body that's the least bit off an edge isn't below the ledge" {
  track = plain(Outline(forms.egg(60.0, 84.0, 72)), 0.0)
  corner = each(0..72)
  sweep = track.pivots[corner].sweep
  lean = each(1e-300, sweep.nextafter(0.0))
  pose = Pose { time: 0.0, corner, laps: 0, place: 0, lean, energy: 0.0, way: :clockwise }
  expect track.body.outline.corners.all(point => pose.locate(track, point).y >= 0.0)
  expect pose.locate(track, track.body.outline.corners[corner]).length() < 1e-6
}
