// Draws one roll on its ledge.
import markup
import math { pi, tau }
import vectors { vec2 }
import ./exhibit { Exhibit, Study }
import ./figure { on_screen, spot }
import ./geometry { Point, Vector, clockwise, to_mm }
import ./pose { Pose }
import ./rolling { Roll }
import ./side { Side }
import ./stops { Stops }
import ./svg { Key, Timeline, Waypoint, degrees, pair, pixels }
import ./track { Track }

pub const width = 860.0
const max_height = 420.0
const ledge_thickness = 9.0

// An outline is sized by its outermost corner in this many directions.
const directions = 48

// A box in the room, in millimeters from the ledge's left end.
data Bounds { low: Vector, high: Vector }

fn Bounds.include(edit self, point: Vector) {
  @low = @low.min(point)
  @high = @high.max(point)
}

// How an exhibit is shown. All of its stages share a scale and a clock, so they can be compared.
pub type View {
  pub readonly timeline: Timeline,
  ledge: F64,  // In millimeters.
  stops: Stops,
  scale: F64,     // In pixels to the millimeter.
  origin_x: F64,  // Pixels from a stage's left side to the ledge's left end.
}

pub fn View.new(exhibit: Exhibit) -> View {
  (ledge, stops) = (exhibit.conditions.ledge, exhibit.conditions.stops)
  var left = 0.0, right = 0.0, tallest = 0.0, seconds = 0.0
  for study in exhibit.studies {
    for run in study.runs {
      box = bounds(study, run.roll, ledge, stops)
      left = min(left, box.low.x)
      right = max(right, box.high.x)
      tallest = max(tallest, box.high.y - box.low.y)
      seconds = max(seconds, run.roll.last().time)
    }
  }

  scale = min(width / (right - left), max_height / tallest)
  origin_x = (width - (right + left) * scale) / 2.0
  View { timeline: Timeline { seconds, slowdown: exhibit.slowdown }, ledge, stops, scale, origin_x }
}

// Holds the ledge, its stops, and everywhere that the body and its traced points go.
fn bounds(study: Study, roll: Roll, ledge: F64, stops: Stops) -> Bounds {
  slope = study.track.slope.radians()
  var box = Bounds { low: vec2(0.0, 0.0), high: vec2(0.0, 0.0) }
  box.include(clockwise(vec2(ledge, 0.0), slope))
  for side in stops.sides() {
    box.include(
      clockwise(vec2(if side == :left { 0.0 } else { ledge }, stop_height(study.track)), slope)
    )
  }

  // Locating a point is exact and slow, so the others are found by turning them about this one.
  center = study.track.body.balance_point
  arms = (outermost_corners(study.track) + study.traces).map(point => center.toward(point))
  for pose in roll.poses {
    middle = clockwise(pose.locate(study.track, center), slope)
    turn = clockwise(vec2(1.0, 0.0), pose.tilt(study.track) + slope)
    for arm in arms { box.include(middle + arm.rotate(turn)) }
  }

  box
}

// Enough corners to stand for the outline, however many it has.
fn outermost_corners(track: Track) -> List<Point> {
  var corners = List.filled_by(directions, index => {
    direction = clockwise(vec2(1.0, 0.0), tau * F64(index) / F64(directions))
    track.body.outline.corners.max_by(corner => corner.mm().dot(direction))
      else panic("an outline has corners")
  })

  corners.dedup()
  corners
}

// In millimeters, and as tall as the body can stand. Its longest span is within half a step of one
// of the directions, so the outermost corners fall short of that by no more than this cosine.
fn stop_height(track: Track) -> F64 {
  corners = outermost_corners(track)
  spans = corners.flat_map(from => corners.map(to => from.toward(to).length()))
  (spans.max() else panic("an outline has corners")) / (pi / F64(directions)).cos()
}

// A drawing whose top left is at 0,0.
pub data Drawing { content: Html, height: F64 }

pub fn View.draw(self, study: Study, roll: Roll) -> Drawing {
  track = study.track
  box = bounds(study, roll, @ledge, @stops)
  origin = vec2(@origin_x, box.high.y * @scale)
  body = @in_motion(track, roll, figure.draw(study, @scale))
  walls = @stops.sides().map(side => @stop(track, side))
  content: Html = """
    <g class='stage' transform='translate({pair(origin)}) rotate({degrees(track.slope.radians())})'>
    <rect class='ledge' width='{pixels(@ledge * @scale)}' height='{pixels(ledge_thickness)}'/>
    {walls}{@ghost(track, roll.first())}{@trails(study, roll)}{body}</g>

    """

  Drawing { content, height: (box.high.y - box.low.y) * @scale + ledge_thickness }
}

// Stands just beyond its end of the ledge, and goes down to the ledge's underside.
fn View.stop(self, track: Track, side: Side) -> Html {
  x = if side == :left { -ledge_thickness } else { @ledge * @scale }
  height = (stop_height(track) * @scale).ceil()
  (across, down) = (pixels(ledge_thickness), pixels(height + ledge_thickness))
  "<rect class='ledge stop' x='{pixels(x)}' y='{pixels(-height)}' width='{across}' height='{down}'/>\n"
}

fn View.ghost(self, track: Track, pose: Pose) -> Html {
  center = on_screen(pose.locate(track, track.body.balance_point), @scale)
  outline = figure.outline("ghost", track.body, @scale)
  "<g transform='translate({pair(center)}) rotate({degrees(pose.tilt(track))})'>{outline}</g>\n"
}

// The balance point's path, and then each traced point's.
fn View.trails(self, study: Study, roll: Roll) -> List<Html> {
  track = study.track
  var trails: List<Html> = [@trail("trail of-balance", track, roll, track.body.balance_point)]
  for index, point in study.traces {
    trails.push(@trail("trail {figure.ink(index)}", track, roll, point))
  }

  trails
}

fn View.trail(self, class: Str, track: Track, roll: Roll, point: Point) -> Html {
  waypoints = roll.poses.map(pose => {
    Waypoint { time: pose.time, at: on_screen(pose.locate(track, point), @scale) }
  })

  @timeline.trail(class, waypoints)
}

// Brings the contact corner to 0,0, turns the body about it, and puts it at its place on the ledge.
// Only the turn is interpolated. If the body's position were too, it would slide and sink between
// one pose and the next.
fn View.in_motion(self, track: Track, roll: Roll, content: Html) -> Html {
  var corners = List<Key>(), tilts = List<Key>(), places = List<Key>()
  for index, pose in roll.poses {
    time = pose.time
    if index == 0 or pose.corner != roll.poses[index - 1].corner {
      corner = spot(track.body, track.body.outline.corners[pose.corner], @scale)
      corners.push(Key { time, value: :point(-corner) })
      places.push(Key { time, value: :length(to_mm(pose.place) * @scale) })
    }

    tilts.push(Key { time, value: :angle(pose.tilt(track)) })
  }

  tilts.dedup()
  on_corner = @timeline.transform(:translate, :discrete, corners, content)
  turned = @timeline.transform(:rotate, :linear, tilts, on_corner)
  @timeline.transform(:translate, :discrete, places, turned)
}
