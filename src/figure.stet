// Draws a body as it was outlined, in pixels, with its balance point at 0,0.
import markup
import vectors { vec2 }
import ./body { Body }
import ./exhibit { Study }
import ./geometry { Point, Vector, to_mm }
import ./hole { Hole }
import ./svg { pair, pairs, pixels }

// `scale` is in pixels to the millimeter.
pub fn spot(body: Body, point: Point, scale: F64) -> Vector {
  on_screen(body.balance_point.toward(point), scale)
}

// On a screen, y points down.
pub fn on_screen(mm: Vector, scale: F64) -> Vector { vec2(mm.x, -mm.y) * scale }

pub fn outline(class: Str, body: Body, scale: F64) -> Html {
  corners = body.outline.corners.map(corner => spot(body, corner, scale))
  "<polygon class='{class}' points='{pairs(corners)}'/>\n"
}

pub fn line(class: Str, from: Vector, to: Vector) -> Html {
  "<polyline class='{class}' points='{pairs([from, to])}'/>\n"
}

// The class that gives a traced point and its trail their color.
pub fn ink(trace: Int) -> Text { "ink{trace % 4}" }

// A dot on a body. A pen's number is that of the traced point.
pub type Mark = weight(Vector) | pen(Vector, trace: Int) | balance_point

const stroke_width = 1.0  // In pixels. The style sheet gives a stroke to every mark but a weight.

pub fn Mark.center(self) -> Vector {
  match self {
    :weight(at) | :pen(at, _) => at
    :balance_point => vec2(0.0, 0.0)
  }
}

// In pixels.
fn Mark.radius(self) -> F64 {
  match self {
    :weight(_) => 6.0
    :pen(_, _) => 3.5
    :balance_point => 4.5
  }
}

// Out to the edge of any stroke, half of which is outside the circle.
pub fn Mark.outer_radius(self) -> F64 {
  if self is :weight(_) { @radius() } else { @radius() + stroke_width / 2.0 }
}

pub fn Mark.draw(self) -> Html {
  match self {
    :weight(at) => dot("weight", at, @radius())
    :pen(at, trace) => dot("pen {ink(trace)}", at, @radius())
    :balance_point => balance_mark
  }
}

fn dot(class: Str, center: Vector, radius: F64) -> Html {
  "<circle class='{class}' cx='{pixels(center.x)}' cy='{pixels(center.y)}' r='{pixels(radius)}'/>\n"
}

// It's the same in every figure, so it's only written out once.
const balance_mark: Html = quartered_dot(Mark.balance_point.radius())

// The usual mark for a center of gravity: a circle with two of its quarters filled.
fn quartered_dot(radius: F64) -> Html {
  r = pixels(radius)
  quarters = "M0 -{r}V{r}A{r} {r} 0 0 0 {r} 0H-{r}A{r} {r} 0 0 1 0 -{r}"
  "<circle class='balance' r='{r}'/><path class='quarters' d='{quarters}'/>\n"
}

// In the order that they're drawn.
pub fn each_mark(study: Study, scale: F64, visit: fn(Mark)) {
  body = study.track.body
  for weight in body.weights { visit(:weight(spot(body, weight.at, scale))) }
  for trace, point in study.traces { visit(:pen(spot(body, point, scale), trace)) }
  visit(:balance_point)
}

fn hole_radius(hole: Hole, scale: F64) -> F64 { (to_mm(hole.diameter) * scale / 2.0).round_to(2) }

// The holes are cut out and not painted over, so that a trail shows through them.
fn plate(body: Body, scale: F64) -> Html {
  if body.holes.is_empty() { return outline("body", body, scale) }
  corners = body.outline.corners.map(corner => spot(body, corner, scale))
  circles = body.holes.map(hole => {
    radius = hole_radius(hole, scale)
    half = "a{pixels(radius)} {pixels(radius)} 0 0 0"
    left = spot(body, hole.center, scale) - vec2(radius, 0.0)
    "M{pair(left)}{half} {pixels(2.0 * radius)} 0{half} {pixels(-2.0 * radius)} 0Z"
  })

  "<path class='body' fill-rule='evenodd' d='M{pairs(corners)}Z{circles.join("")}'/>\n"
}

// This goes over the marks, which could hide a small hole. It's thin enough not to hide them in
// turn. Its color isn't in the style sheet, which a picture without holes has too.
fn rim(body: Body, hole: Hole, scale: F64) -> Html {
  (center, radius) = (spot(body, hole.center, scale), hole_radius(hole, scale))
  (x, y, width) = (pixels(center.x), pixels(center.y), pixels(min(radius / 4.0, 1.0)))
  "<circle class='rim' cx='{x}' cy='{y}' r='{pixels(radius)}' fill='none' stroke='#b89b6e' stroke-width='{width}'/>\n"
}

pub fn draw(study: Study, scale: F64) -> Html {
  body = study.track.body
  var drawn = List<Html>()
  each_mark(study, scale, mark => {
    // Each traced point is on a spoke, which shows a round body turning.
    if mark is :pen(tip, _) { drawn.push(line("spoke", vec2(0.0, 0.0), tip)) }
    drawn.push(mark.draw())
  })

  rims = body.holes.map(hole => rim(body, hole, scale))
  "{plate(body, scale)}{drawn}{rims}"
}
