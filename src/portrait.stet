// Draws a shape upright, with its resting edges colored and numbered.
import markup
import vectors { vec2 }
import ./body { Body }
import ./clutter { Clutter }
import ./exhibit { Study }
import ./figure { on_screen, spot }
import ./geometry { Vector }
import ./rests { Class, Rest }
import ./svg { label, pair }

pub const width = 200.0
pub const height = 160.0
const border = 22.0        // Room for the numbers.
const clutter_reach = 200  // From the balance point, which may be at one side, to beyond the other.

// In pixels. The distances are from an edge to the middle of its color or its number.
const color_radius = 2.0  // Half of the style sheet's stroke.
const color_distance = 3.5
const number_distance = 14.0
const digit_width = 6.5
const digit_height = 8.0

// The least distance between the middles of two numbers. It has room for three digits, as a curve's
// edges have by default, and a gap of one more.
const number_spacing = 4.0 * digit_width

// The room that's kept around a mark or a color: enough for a color whose middle is just outside
// it, wherever that is in its pixel.
const clearance = color_radius + 0.75

pub fn draw(study: Study) -> Html {
  body = study.track.body
  var low = vec2(0.0, 0.0), high = vec2(0.0, 0.0)
  for point in body.outline.corners + study.traces {
    low = low.min(spot(body, point, 1.0))
    high = high.max(spot(body, point, 1.0))
  }

  size = high - low
  scale = min((width - 2.0 * border) / size.x, (height - 2.0 * border) / size.y)
  center = (vec2(width, height) - (low + high) * scale) / 2.0

  var clutter = Clutter(clutter_reach)
  figure.each_mark(study, scale, mark => {
    clutter.add(mark.center(), mark.outer_radius() + clearance)
  })

  // The safest come first, so that theirs are the numbers that get room.
  edges = study.rests.sorted_by(rest => -rest.lift).map(rest => RestingEdge(rest, body, scale))
  lines = colors(edges, edit clutter)
  labels = numbers(edges, clutter)

  // The figure is on top, since a long color may pass a mark on its way.
  "<g transform='translate({pair(center)})'>\n{labels}{lines}{figure.draw(study, scale)}</g>\n"
}

// In pixels. `outward` is one pixel long.
data RestingEdge { rest: Rest, from: Vector, to: Vector, outward: Vector }

fn RestingEdge.new(rest: Rest, body: Body, scale: F64) -> RestingEdge {
  (from, to) = body.outline.edge(rest.edge)
  along = from.toward(to) / from.toward(to).length()
  outward = on_screen(vec2(along.y, -along.x), 1.0)
  RestingEdge { rest, from: spot(body, from, scale), to: spot(body, to, scale), outward }
}

fn RestingEdge.middle(self) -> Vector { @from.mix(@to, 0.5) }

// Each color is outside the outline, where there are no holes. A short one could be lost under a
// mark or another class's color, so it stands further out if one of those is at its middle.
fn colors(edges: [RestingEdge], edit clutter: Clutter) -> List<Html> {
  var lines = List<Html>()
  for class in Class.all {
    moved = edges.filter(edge => edge.rest.class == class).map(edge => {
      nearest = edge.middle() + edge.outward * color_distance
      shift = clutter.find_room(nearest, edge.outward / 2.0, vec2(0.0, 0.0)) - edge.middle()
      RestingEdge { ..edge, from: edge.from + shift, to: edge.to + shift }
    })

    for edge in moved {
      for point in [edge.from, edge.middle(), edge.to] {
        clutter.add(point, color_radius + clearance)
      }

      lines.push(figure.line("edge {class.name}", edge.from, edge.to))
    }
  }

  lines.reversed()
}

// Each number is wholly beyond its edge's color, and clear of the marks. One that would run into an
// earlier one is left out.
fn numbers(edges: [RestingEdge], clutter: Clutter) -> List<Html> {
  var labels = List<Html>(), taken = List<Vector>()
  for edge in edges {
    usual = edge.middle() + edge.outward * number_distance
    if taken.any(other => (other - usual).length() < number_spacing) { continue }
    taken.push(usual)
    text = "{edge.rest.edge + 1}"
    half = vec2(digit_width * F64(text.size), digit_height) / 2.0
    distance = max(number_distance, color_distance + clearance + half.dot(edge.outward.abs()))
    at = clutter.find_room(edge.middle() + edge.outward * distance, edge.outward, half)
    baseline = at.y + digit_height / 2.0  // Text is placed by its foot, and not by its middle.
    labels.push(label("number {edge.rest.class.name}", at.x, baseline, text))
  }

  labels
}
