// Two small charts of a roll over time: its tilt, which shows the rocking, and its energy.
import markup
import vectors { vec2 }
import ./figure
import ./movement { has_moved }
import ./numerals { number }
import ./pose { Pose }
import ./rolling { Roll }
import ./svg { Timeline, Waypoint, label, pairs }
import ./track { Track }

pub const width = 200.0
pub const height = 142.0
const plot_height = 42.0

// A roll that never moved has nothing to chart.
pub fn draw(track: Track, roll: Roll, timeline: Timeline) -> Html {
  if not has_moved(roll, track) { return "" }

  tilt = chart(
    roll,
    timeline,
    0.0,
    pose => pose.tilt(track).to_degrees(),
    span => { "Tilt, over {number(span, 1)}°" },
  )

  energy = chart(
    roll,
    timeline,
    66.0,
    pose => pose.height(track) + pose.energy,
    span => { "Energy as height, down {number(span, 2)} mm" },
  )

  end = label("note end", width, height, "{roll.last().time.to_fixed(2)} s")
  "{tilt}{energy}{label("note", 0.0, height, "0")}{end}"
}

// The values fill the chart's height, so `title` is given their span to put in words.
fn chart(
  roll: Roll,
  timeline: Timeline,
  top: F64,
  value: fn(Pose) -> F64,
  title: fn(F64) -> Text,
) -> Html {
  values = roll.poses.map(pose => value(pose))
  low = values.min() else panic("a roll has poses")
  span = (values.max() else panic("a roll has poses")) - low
  bottom = top + 18.0 + plot_height

  // A span that's too small to put in words is rounding, and is drawn flat.
  scale = plot_height / max(span, 0.01)
  waypoints = List.filled_by(values.size, index => {
    time = roll.poses[index].time
    Waypoint {
      time,
      at: vec2(width * time / roll.last().time, bottom - (values[index] - low) * scale),
    }
  })

  axis = figure.line("axis", vec2(0.0, bottom), vec2(width, bottom))
  whole = pairs(svg.thinned(waypoints).map(waypoint => waypoint.at))
  heading = label("note", 0.0, top + 12.0, title(span))
  "{heading}{axis}<polyline class='preview' points='{whole}'/>\n{timeline.trail("plot", waypoints)}"
}
