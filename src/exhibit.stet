// All that there is to say about a scene: each shape's resting places, and its roll from each tilt.
import ./geometry { Point }
import ./rests { Rest }
import ./rolling { Conditions, OffTheLedge, Roll }
import ./scene { Scene }
import ./shape { Shape }
import ./slope { Slope }
import ./track { Track }
import ./words { Mistake }

pub data Exhibit {
  title: Text,
  slope: Slope,
  conditions: Conditions,
  slowdown: F64,
  studies: List<Study>,
}

pub data Study { name: Text, track: Track, traces: List<Point>, rests: List<Rest>, runs: List<Run> }

// `tilt` is in degrees, as the scene gave it.
pub data Run { tilt: F64, roll: Roll }

pub fn Exhibit.new(scene: Scene) -> Exhibit {
  studies = scene.shapes.map(shape => study(shape, scene.slope, scene.conditions))
  Exhibit {
    title: scene.title,
    slope: scene.slope,
    conditions: scene.conditions,
    slowdown: scene.slowdown,
    studies,
  }
}

fn study(shape: Shape, slope: Slope, conditions: Conditions) -> Study {
  track = Track(shape.body, slope)
  runs = shape.tilts.map(tilt => {
    // Whole turns are taken out first, while that's still exact.
    roll = rolling.roll(
      track,
      conditions,
      tilt.floor_mod(360.0).to_radians(),
    ) catch OffTheLedge(_) {
      message = "at a tilt of {tilt}°, {shape.name} would start off the end of the ledge"
      fail Mistake { line: shape.line, message }
    }

    Run { tilt, roll }
  })

  places = rests.find(track)
  Study { name: shape.name, track, traces: shape.traces, rests: places, runs }
}
