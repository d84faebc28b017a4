// Generated shapes, and where their points are. A pose is rebuilt in the room's coordinates from
// its tilt, corner and place alone, so nothing here relies on the track's angles or heights.
import vectors { vec2 }
import ./body { Body, Weight }
import ./conditions { Conditions }
import ./geometry { Point, Vector, to_mm }
import ./hole { Hole }
import ./outline { Outline }
import ./pose { Pose }
import ./samples { at, drilled }
import ./side { Side }
import ./slope { Slope }
import ./stops { Stops }
import ./track { Track }

pub type Bearing = Int where 0 <= it < 72
pub type Millimeters = Int where 1 <= it <= 200
pub type Percent = Int where 0 <= it <= 100
pub type Incline = Int where -89 <= it <= 89
pub type Tilt = Int where -400 <= it <= 400

pub table Drag | rate: F64 {
  absent       | 0.0
  light        | 0.5
  heavy        | 1000.0
}

// A hole that's part of the way to a corner, and takes a share of the room that there is for it.
pub data Drill { corner: u8, offset: Percent, share: Percent }

// Corners on an ellipse, with any holes, and a weight part of the way to the first corner.
pub data Sample {
  bearings: (Bearing, Bearing, Bearing),
  more_bearings: List<Bearing>,
  width: Millimeters,
  height: Millimeters,
  weight: u16,
  offset: Percent,
  slope: Incline,
  drills: List<Drill>,
}

pub fn Sample.track(self) -> Track {
  // The first three are spread so that they can't coincide.
  (a, b, c) = @bearings
  var bearings = @more_bearings + [a / 3, 24 + b / 3, 48 + c / 3]
  bearings.sort()
  corners = bearings.map(bearing => {
    angle = F64(bearing * 5).to_radians()
    at(F64(@width) * angle.cos(), F64(@height) * angle.sin())
  })

  outline = Outline(corners)
  middle = Body(outline, 1.0, []).balance_point.mm()
  spot = Point.nearest(middle.mix(corners[0].mm(), F64(@offset) / 101.0))
  weight = Weight { grams: F64(@weight) + 0.001, at: spot }
  Track(Body(outline, 100.0, [weight], @holes(outline, middle)), Slope(F64(@slope)))
}

fn Sample.holes(self, outline: Outline, middle: Vector) -> List<Hole> {
  var holes = List<Hole>()
  for drill in @drills {
    corner = outline.corners[Int(drill.corner) % outline.size()]
    center = middle.mix(corner.mm(), F64(drill.offset) / 101.0)
    diameter = 2.0 * room_at(center, outline, holes) * F64(drill.share) / 100.1
    if diameter > 0.01 { holes.push(drilled(diameter, center.x, center.y)) }
  }

  holes
}

// How far the point is from the nearest edge or hole. It's negative inside a hole.
fn room_at(point: Vector, outline: Outline, holes: [Hole]) -> F64 {
  var gaps = holes.map(hole => (point - hole.center.mm()).length() - to_mm(hole.diameter) / 2.0)
  for edge in 0..outline.size() {
    (from, to) = outline.edge(edge)
    (along, arm) = (from.toward(to), point - from.mm())
    gaps.push((along.x * arm.y - along.y * arm.x) / along.length())
  }

  gaps.min() else panic("an outline has edges")
}

pub fn clockwise(vector: Vector, angle: F64) -> Vector {
  vec2(
    vector.x * angle.cos() + vector.y * angle.sin(),
    vector.y * angle.cos() - vector.x * angle.sin(),
  )
}

// Along the ledge, and above it.
pub fn on_ledge(track: Track, pose: Pose, point: Point) -> Vector {
  contact = track.body.outline.corners[pose.corner]
  vec2(to_mm(pose.place), 0.0) + clockwise(point.mm() - contact.mm(), pose.tilt(track))
}

pub fn in_room(track: Track, pose: Pose, point: Point) -> Vector {
  clockwise(on_ledge(track, pose, point), track.slope.degrees.to_radians())
}

pub fn total_energy(track: Track, pose: Pose) -> F64 {
  in_room(track, pose, track.body.balance_point).y + pose.energy
}

// How far the body reaches past that end of the ledge.
pub fn depth_of(track: Track, pose: Pose, side: Side, ledge: F64) -> F64 {
  depths = track.body.outline.corners.map(corner => {
    x = on_ledge(track, pose, corner).x
    if side == :left { -x } else { x - ledge }
  })

  depths.max() else panic("an outline has corners")
}

// A stop's distance from the shape as it starts, in millimeters, and its bounce.
pub data Wall { gap: Percent, bounce: Percent }

// A ledge with a stop at each end, near enough to be hit.
pub data Pen { left: Wall, right: Wall }

pub fn Pen.stops(self) -> Stops {
  Stops { left: F64(@left.bounce) / 100.0, right: F64(@right.bounce) / 100.0 }
}

// Its lengths are whole nanometers, as a scene's are, so a gap of 0 leaves one or two of those.
pub fn Pen.around(self, track: Track, tilt: F64, drag: F64, seconds: F64) -> Conditions {
  held = Pose.held(track, tilt, 0.0)
  reach = Side.all.map(side => (depth_of(track, held, side, 0.0) * 1e6 + 0.5).ceil() / 1e6)
  start = F64(@left.gap) + reach[0]
  Conditions { ledge: start + reach[1] + F64(@right.gap), start, drag, seconds, stops: @stops() }
}
