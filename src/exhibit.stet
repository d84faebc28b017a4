// All that there is to say about a scene: each shape's resting places, and its roll from each tilt.
import ./conditions { Conditions }
import ./geometry { Point }
import ./rests { Rest }
import ./rolling { InsideStop, OffTheLedge, Roll }
import ./scene { Scene }
import ./shape { Shape }
import ./slope { Slope }
import ./track { Track }
import ./words { Mistake }

pub data Exhibit {
  title: Text,
  slope: Slope,
  conditions: Conditions,
  slowdown: F64,
  studies: List<Study>,
}

pub data Study { name: Text, track: Track, traces: List<Point>, rests: List<Rest>, runs: List<Run> }

// `tilt` is in degrees, as the scene gave it.
pub data Run { tilt: F64, roll: Roll }

pub fn Exhibit.new(scene: Scene) -> Exhibit {
  studies = scene.shapes.map(shape => study(shape, scene.slope, scene.conditions))
  Exhibit {
    title: scene.title,
    slope: scene.slope,
    conditions: scene.conditions,
    slowdown: scene.slowdown,
    studies,
  }
}

fn study(shape: Shape, slope: Slope, conditions: Conditions) -> Study {
  track = Track(shape.body, slope)
  places = rests.find(track)
  runs = shape.tilts.map(tilt => {
    roll = rolling.roll(track, conditions, starting_tilt(tilt, places)) catch e {
      place = match e {
        InsideStop(stop) => "inside the {stop.side.name} stop"
        OffTheLedge(_) => "off the end of the ledge"
      }

      message = "at a tilt of {tilt}°, {shape.name} would start {place}"
      fail Mistake { line: shape.line, message }
    }

    Run { tilt, roll }
  })

  Study { name: shape.name, track, traces: shape.traces, rests: places, runs }
}

// In radians. A tilt from the table of resting places lays the body exactly there, since even a
// drop as small as the table's rounding can carry it off a delicate one.
fn starting_tilt(degrees: F64, places: [Rest]) -> F64 {
  if rests.named_by(places, degrees) is some(rest) { return rest.tilt }

  // Whole turns are taken out first, while that's still exact.
  degrees.floor_mod(360.0).to_radians()
}
