// Checks the rules for stops on generated shapes, by looking at every corner.
import ./generated { Percent, Sample, Tilt, on_ledge }
import ./pose { Pose }
import ./rolling { Conditions, InsideStop, OffTheLedge }

const slack = 2e-6  // Millimeters. Places are rounded to a nanometer.

// How far the body reaches past that end of the ledge.
fn depth_of(pose: Pose, track: Track, side: Way, ledge: F64) -> F64 {
  depths = track.body.outline.corners.map(corner => {
    x = on_ledge(track, pose, corner).x
    if side == :left { -x } else { x - ledge }
  })

  depths.max() else panic("an outline has corners")
}

test "a start is refused just if some corner is inside a stop" (
  sample: Sample,
  tilt: Tilt,
  start: Percent,
) {
  track = sample.track()
  ledge = 3.0 * F64(max(sample.width, sample.height))
  conditions = Conditions {
    ledge,
    start: ledge * F64(start) / 100.0,
    drag: 0.0,
    seconds: 0.001,
    stops: Stops { left: 0.5, right: 0.5 },
  }

  held = Pose.held(track, F64(tilt).to_radians(), conditions.start)
  _ = rolling.roll(track, conditions, F64(tilt).to_radians()) catch e {
    expect e is InsideStop(stop) and depth_of(held, track, stop.side, ledge) > -slack
    return
  }

  expect Way.all.all(side => depth_of(held, track, side, ledge) < slack)
}
