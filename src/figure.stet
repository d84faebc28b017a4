// Draws a body as it was outlined, in pixels, with its balance point at 0,0.
import markup
import vectors { vec2 }
import ./body { Body }
import ./exhibit { Study }
import ./geometry { Point, Vector, to_mm }
import ./hole { Hole }
import ./svg { pair, pairs, pixels }

// In pixels.
pub const weight_radius = 6.0
pub const pen_radius = 3.5
const balance_radius = 4.5  // As `balance_mark` draws it.

// `scale` is in pixels to the millimeter.
pub fn spot(body: Body, point: Point, scale: F64) -> Vector {
  on_screen(body.balance_point.toward(point), scale)
}

// On a screen, y points down.
pub fn on_screen(mm: Vector, scale: F64) -> Vector { vec2(mm.x, -mm.y) * scale }

pub fn outline(class: Str, body: Body, scale: F64) -> Html {
  corners = body.outline.corners.map(corner => spot(body, corner, scale))
  "<polygon class='{class}' points='{pairs(corners)}'/>\n"
}

pub fn dot(class: Str, center: Vector, radius: F64) -> Html {
  "<circle class='{class}' cx='{pixels(center.x)}' cy='{pixels(center.y)}' r='{pixels(radius)}'/>\n"
}

pub fn line(class: Str, from: Vector, to: Vector) -> Html {
  "<polyline class='{class}' points='{pairs([from, to])}'/>\n"
}

// The usual mark for a center of gravity: a circle with two of its quarters filled.
pub fn balance_mark() -> Html {
  "<circle class='balance' r='4.5'/><path class='quarters' d='M0 -4.5V4.5A4.5 4.5 0 0 0 4.5 0H-4.5A4.5 4.5 0 0 1 0 -4.5'/>\n"
}

// The class that gives a traced point and its trail their color.
pub fn ink(trace: Int) -> Text { "ink{trace % 4}" }

// Each traced point is on a spoke, which shows a round body turning.
fn pens(study: Study, scale: F64) -> List<Html> {
  List.filled_by(study.traces.size, index => {
    tip = spot(study.track.body, study.traces[index], scale)
    "{line("spoke", vec2(0.0, 0.0), tip)}{dot("pen {ink(index)}", tip, pen_radius)}"
  })
}

fn hole_radius(hole: Hole, scale: F64) -> F64 { (to_mm(hole.diameter) * scale / 2.0).round_to(2) }

// The holes are cut out and not painted over, so that a trail shows through them.
fn plate(body: Body, scale: F64) -> Html {
  if body.holes.is_empty() { return outline("body", body, scale) }
  corners = body.outline.corners.map(corner => spot(body, corner, scale))
  circles = body.holes.map(hole => {
    radius = hole_radius(hole, scale)
    half = "a{pixels(radius)} {pixels(radius)} 0 0 0"
    left = spot(body, hole.center, scale) - vec2(radius, 0.0)
    "M{pair(left)}{half} {pixels(2.0 * radius)} 0{half} {pixels(-2.0 * radius)} 0Z"
  })

  "<path class='body' fill-rule='evenodd' d='M{pairs(corners)}Z{circles.join("")}'/>\n"
}

// This goes over the marks, which could hide a small hole. It's thin enough not to hide them in
// turn. Its color isn't in the style sheet, which a picture without holes has too.
fn rim(body: Body, hole: Hole, scale: F64) -> Html {
  (center, radius) = (spot(body, hole.center, scale), hole_radius(hole, scale))
  (x, y, width) = (pixels(center.x), pixels(center.y), pixels(min(radius / 4.0, 1.0)))
  "<circle class='rim' cx='{x}' cy='{y}' r='{pixels(radius)}' fill='none' stroke='#b89b6e' stroke-width='{width}'/>\n"
}

// The center and radius of each mark that `draw` makes, out to the edge of any line around it.
pub fn marks(study: Study, scale: F64) -> List<(Vector, F64)> {
  body = study.track.body
  [(vec2(0.0, 0.0), balance_radius + 0.5)]
    + body.weights.map(weight => (spot(body, weight.at, scale), weight_radius))
    + study.traces.map(point => (spot(body, point, scale), pen_radius + 0.5))
}

pub fn draw(study: Study, scale: F64) -> Html {
  body = study.track.body
  weights = body.weights.map(weight => dot("weight", spot(body, weight.at, scale), weight_radius))
  rims = body.holes.map(hole => rim(body, hole, scale))
  "{plate(body, scale)}{weights}{pens(study, scale)}{balance_mark()}{rims}"
}
