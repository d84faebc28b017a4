// Reads a portrait back from its SVG, and checks that what marks a resting edge hides nothing, and
// is seen itself. It's a helper for portrait.tests, and is kept out of that file so that it can't
// use portrait.stet's own sizes.
import vectors { vec2 }
import ./exhibit { Study }
import ./geometry { Vector }
import ./portrait
import ./scenes { study_of }

// From the style sheet, in pixels. A digit's size is Arial's.
const color_radius = 2.0
const line_radius = 0.5
const digit = vec2(6.2, 8.0)

// One element of the SVG. A higher layer is painted later.
data Element { layer: Int, source: Text }

fn Element.attribute(self, name: Str) -> Str? { (try @source.cut_text(" {name}='").1).cut('\'').0 }
fn Element.number(self, name: Str) -> F64 { to_number(@attribute(name) else "0") }
fn Element.kind(self) -> Str { (@attribute("class") else "").cut(' ').0 }
fn Element.center(self) -> Vector { vec2(@number("cx"), @number("cy")) }

// Every circle but a weight has a line around it.
fn Element.radius(self) -> F64 {
  @number("r") + if @kind() == "weight" { 0.0 } else { line_radius }
}

fn Element.points(self) -> List<Vector> {
  // A drilled body is a path, which begins with its outline.
  text = @attribute("points") else (@attribute("d") else panic("it has points"))[1..].cut('Z').0
  text.words().map(word => to_number(word)).chunks(2).map(xy => vec2(xy[0], xy[1]))
}

fn Element.middle(self) -> Vector { @points()[0].mix(@points()[1], 0.5) }

fn to_number(word: Str) -> F64 { word.to_float() else panic("it's a number") }

// How far a point is from the paint of an edge's color. It's negative inside it.
fn color_gap(color: Element, point: Vector) -> F64 {
  ends = color.points()
  (along, arm) = (ends[1] - ends[0], point - ends[0])
  share = if along.length() == 0.0 { 0.0 } else { arm.dot(along) / along.length_squared() }
  (arm - along * share.clamp(0.0, 1.0)).length() - color_radius
}

// How far a point is from the box around an edge's number.
fn number_gap(number: Element, point: Vector) -> F64 {
  digits = number.source.cut('>').1 else panic("it has text")
  half = vec2(digit.x * F64(digits.size), digit.y) / 2.0
  center = vec2(number.number("x"), number.number("y") - half.y)
  ((point - center).abs() - half).max(vec2(0.0, 0.0)).length()
}

fn of_kind(elements: [Element], kinds: [Str]) -> List<Element> {
  elements.filter(element => kinds.has(element.kind()))
}

pub fn check_portrait(text: Str) {
  study = study_of("time 0.01\n{text}")
  sources = portrait.draw(study).into_text().split('<').map(source => "{source}")
  elements = List.filled_by(sources.size, layer => Element { layer, source: sources[layer] })
  (holes, marks) = (of_kind(elements, ["rim"]), of_kind(elements, ["weight", "pen", "balance"]))
  (colors, numbers) = (of_kind(elements, ["edge"]), of_kind(elements, ["number"]))
  expect holes.size == study.track.body.holes.size and colors.size == study.rests.size
  expect marks.size == study.track.body.weights.size + study.traces.size + 1

  // A hole is cut out, so even paint that's under the body would fill it.
  for color in colors {
    for hole in holes { expect color_gap(color, hole.center()) > hole.radius() }
    for mark in marks {
      expect color.layer < mark.layer or color_gap(color, mark.center()) > mark.radius()
    }
  }

  for number in numbers {
    for circle in holes + marks { expect number_gap(number, circle.center()) > circle.radius() }
  }

  check_colors_are_seen(study, elements)
}

// Each resting edge has its color on it or straight out from it, and nothing is painted over that
// color's middle but more of the same.
fn check_colors_are_seen(study: Study, elements: [Element]) {
  corners = of_kind(elements, ["body"])[0].points()
  colors = of_kind(elements, ["edge"]).map(color => (color, color.middle()))
  for rest in study.rests {
    (from, to) = study.track.body.outline.edge(rest.edge)
    along = vec2(1.0, -1.0).times(from.toward(to)) / from.toward(to).length()
    middle = corners[rest.edge].mix(corners[(rest.edge + 1) % corners.size], 0.5)
    expect colors.any(((color, spot)) => {
      (spot - middle).dot(along).abs() < 0.02
        and along.cross(spot - middle) > -0.02
        and color.attribute("class") == "edge {rest.class.name}"
        and not elements[color.layer + 1..].any(later => covers(later, color, spot))
    })
  }
}

fn covers(later: Element, color: Element, spot: Vector) -> Bool {
  match later.kind() {
    "weight" | "pen" | "balance" => (spot - later.center()).length() < later.radius() + color_radius
    "number" => number_gap(later, spot) < color_radius
    "edge" => later.attribute("class") != color.attribute("class") and color_gap(later, spot) < 0.0
    else => false
  }
}
