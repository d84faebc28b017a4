// Draws a shape upright, with its resting edges colored and numbered.
import markup
import vectors { vec2 }
import ./exhibit { Study }
import ./figure { on_screen, spot }
import ./geometry { Vector }
import ./rests { Rest }
import ./svg { label, pair }

pub const width = 200.0
pub const height = 160.0
const border = 22.0  // Room for the numbers.

pub fn draw(study: Study) -> Html {
  body = study.track.body
  var low = vec2(0.0, 0.0), high = vec2(0.0, 0.0)
  for point in body.outline.corners + study.traces {
    low = low.min(spot(body, point, 1.0))
    high = high.max(spot(body, point, 1.0))
  }

  size = high - low
  scale = min((width - 2.0 * border) / size.x, (height - 2.0 * border) / size.y)
  center = (vec2(width, height) - (low + high) * scale) / 2.0

  // The safest come first, so that theirs are the numbers that get room.
  rests = study.rests.sorted_by(rest => -rest.lift)
  edges = rests.reversed().map(rest => {
    (from, to) = body.outline.edge(rest.edge)
    figure.line("edge {rest.class.name}", spot(body, from, scale), spot(body, to, scale))
  })

  shape = figure.draw(study, scale)
  "<g transform='translate({pair(center)})'>\n{shape}{edges}{numbers(study, rests, scale)}</g>\n"
}

// Leaves out a number that would run into an earlier one.
fn numbers(study: Study, rests: [Rest], scale: F64) -> List<Html> {
  body = study.track.body
  var labels = List<Html>(), taken = List<Vector>()
  for rest in rests {
    (from, to) = body.outline.edge(rest.edge)
    along = from.toward(to) / from.toward(to).length()
    middle = spot(body, from, scale).mix(spot(body, to, scale), 0.5)
    at = middle + on_screen(vec2(along.y, -along.x), 14.0)
    if taken.any(other => (other - at).length() < 26.0) { continue }
    taken.push(at)
    labels.push(label("number {rest.class.name}", at.x, at.y + 4.0, "{rest.edge + 1}"))
  }

  labels
}
