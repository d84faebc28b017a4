// Lays out the animated SVG: a heading, and then a card for each shape with a lane for each roll.
import markup
import vectors { vec2 }
import ./charts
import ./exhibit { Exhibit, Run, Study }
import ./figure { Mark }
import ./numerals { number }
import ./portrait
import ./report
import ./rests { Class }
import ./stage { Drawing, View }
import ./svg { label, pixels }
import ./track { Track }

const style: Html = embed "style.html"

const width = 1400.0
const margin = 24.0
const padding = 18.0
const heading_height = 130.0
const card_width = width - 2.0 * margin
const lanes_x = 240.0
const lanes_y = 34.0  // Below the name, which may be long.
const charts_x = card_width - padding - charts.width - lanes_x  // From a lane's left side.
const caption_height = 30.0
const hit_height = 18.0  // For a second line of the caption.
const portrait_y = 54.0

pub fn draw(exhibit: Exhibit) -> Text {
  view = View(exhibit)
  cards = stack(exhibit.studies.map(study => card(study, view)), padding)
  height = pixels((heading_height + cards.height + margin).ceil())
  page: Html = """
    <svg xmlns='http://www.w3.org/2000/svg' viewBox='0 0 {pixels(width)} {height}' role='img'>
    <title>{exhibit.title}</title>
    {style}<rect class='paper' width='100%' height='100%'/>
    {label("title", margin, 54.0, exhibit.title)}{label("setting", margin, 82.0, subtitle(exhibit))}
    {moved(margin, 108.0, legend())}{moved(margin, heading_height, cards.content)}</svg>

    """

  page.xml()
}

fn subtitle(exhibit: Exhibit) -> Text {
  setting = report.setting(exhibit).join(" ")
  if exhibit.slowdown == 1.0 { return setting }
  "{setting} Each second takes {number(exhibit.slowdown, 6)} s to play."
}

fn legend() -> Html {
  var entries: List<(Html, Text)> = [
    (Mark.balance_point.draw(), "balance point"),
    (Mark.weight(vec2(0.0, 0.0)).draw(), "hidden weight"),
    (Mark.pen(vec2(0.0, 0.0), 0).draw(), "traced point"),
    (stroke("ghost"), "starting position"),
  ]

  for class in Class.all {
    entries.push((stroke("edge {class.name}"), "rest: {class.label}"))
  }

  Html.join(List.filled_by(entries.size, index => {
    (symbol, meaning) = entries[index]
    moved(10.0 + 136.0 * F64(index), 0.0, "{symbol}{label("note", 15.0, 4.0, meaning)}")
  }))
}

fn stroke(class: Str) -> Html { figure.line(class, vec2(-8.0, 0.0), vec2(8.0, 0.0)) }

fn card(study: Study, view: View) -> Drawing {
  lanes = stack(study.runs.map(run => lane(study, run, view)), padding)
  height = max(lanes_y + lanes.height + padding, portrait_y + portrait.height + 8.0)
  content: Html = """
    <rect class='card' width='{pixels(card_width)}' height='{pixels(height)}' rx='8'/>
    {label("name", padding, 32.0, study.name)}{label("note", padding, 49.0, report.count_rests(study))}
    {moved(padding, portrait_y, portrait.draw(study))}{moved(lanes_x, lanes_y, lanes.content)}
    """

  Drawing { content, height }
}

fn lane(study: Study, run: Run, view: View) -> Drawing {
  scene = view.draw(study, run.roll)
  words = caption(run, study.track)
  graphs = moved(charts_x, words.height - 6.0, charts.draw(study.track, run.roll, view.timeline))
  Drawing {
    content: "{words.content}{moved(0.0, words.height, scene.content)}{graphs}",
    height: words.height + max(scene.height, charts.height),
  }
}

fn caption(run: Run, track: Track) -> Drawing {
  outcome = label("outcome", 0.0, 15.0, "From {report.start(run)}, it {report.outcome(run, track)}")
  hit = report.first_hit(run, track)
    else return Drawing { content: outcome, height: caption_height }
  Drawing {
    content: "{outcome}{label("hit", 0.0, 15.0 + hit_height, hit)}",
    height: caption_height + hit_height,
  }
}

fn stack(drawings: [Drawing], gap: F64) -> Drawing {
  var parts = List<Html>(), y = 0.0
  for drawing in drawings {
    parts.push(moved(0.0, y, drawing.content))
    y += drawing.height + gap
  }

  Drawing { content: Html.join(parts), height: y - gap }
}

fn moved(x: F64, y: F64, content: Html) -> Html {
  "<g transform='translate({pixels(x)} {pixels(y)})'>\n{content}</g>\n"
}
