// Puts an exhibit into words. Corners and edges are numbered from 1 here.
import printf
import unicode
import ./exhibit { Exhibit, Run, Study }
import ./geometry { Point, next }
import ./movement { has_moved, reversals }
import ./numerals { number }
import ./rests { Rest, tilt_places }
import ./side { Side }
import ./track { Track }

pub fn write(exhibit: Exhibit) -> Text {
  var text = "{printf.replace_control_chars(exhibit.title)}\n{setting(exhibit).join("\n")}\n"
  for study in exhibit.studies {
    text.add("\n{printf.replace_control_chars(study.name)}\n")
    for line in details(study) { text.add("  {line}\n") }
  }

  text
}

// A sentence for the ledge, and one for each stop.
pub fn setting(exhibit: Exhibit) -> List<Text> {
  stops = Side.all.filter_map(side => {
    bounce = try exhibit.conditions.stops.bounce(side)
    "The {side.name} end has a stop with a bounce of {number(bounce, 6)}."
  })

  [ledge(exhibit)] + stops
}

fn ledge(exhibit: Exhibit) -> Text {
  length = "{number(exhibit.conditions.ledge, 6)} mm"
  degrees = exhibit.slope.degrees
  if degrees == 0.0 { return "A level ledge of {length}." }
  side = if degrees > 0.0 { "right" } else { "left" }
  "A ledge of {length} that falls {number(degrees.abs(), 6)}° to the {side}."
}

fn details(study: Study) -> List<Text> {
  body = study.track.body
  holes = if body.holes.is_empty() {
    ""
  } else {
    " and {body.holes.size.with_noun("hole", "holes")}"
  }

  var lines: List<Text> = [
    "{body.outline.size()} corners{holes}, with the balance point at {point(body.balance_point)}.",
    "{count_rests(study)}{if study.rests.is_empty() { "." } else { ":" }}",
  ]

  if not study.rests.is_empty() {
    for row in rest_table(study).lines() { lines.push("  {row}") }
  }

  for run in study.runs {
    lines.push("From {start(run)}: {outcome(run, study.track)}")
    if first_hit(run, study.track) is some(hit) { lines.push("  {hit}") }
  }

  lines
}

pub fn count_rests(study: Study) -> Text {
  if study.rests.is_empty() { return "No resting place" }
  study.rests.size.with_noun("resting place", "resting places")
}

fn rest_table(study: Study) -> Text {
  var rows: List<List<Text>> = [["edge", "from", "to", "tilt", "class", "height", "lift"]]
  for group in groups(study) { rows.push(rest_row(group.first, group.last, study.track)) }
  unicode.format_table(rows, [:left, :left, :left, :right, :left, :right, :right])
}

// The resting places from one edge counterclockwise to another.
data Group { first: Rest, last: Rest }

// Neighboring edges that are alike share a row, so that a wheel takes one line.
fn groups(study: Study) -> List<Group> {
  var found = List<Group>()
  for rest in study.rests {
    if edit found.last() is some(group) and is_alike(group.last, rest, study.track) {
      group.last = rest
    } else {
      found.push(Group { first: rest, last: rest })
    }
  }

  // The last edge and the first are neighbors too.
  if found.size > 1 and is_alike(found[found.size - 1].last, found[0].first, study.track) {
    opening = found.remove(0)
    found[found.size - 1].last = opening.last
  }

  found
}

fn is_alike(rest: Rest, after: Rest, track: Track) -> Bool {
  after.edge == next(rest.edge, track.edges.size) and figures(rest) == figures(after)
}

fn figures(rest: Rest) -> List<Text> {
  lift = if rest.class != :brink and rest.lift < 0.01 { "<0.01" } else { rest.lift.to_fixed(2) }
  [rest.class.label, "{rest.height.to_fixed(2)} mm", "{lift} mm"]
}

fn rest_row(first: Rest, last: Rest, track: Track) -> List<Text> {
  is_single = first.edge == last.edge
  naming: List<Text> = [
    if is_single { "{first.edge + 1}" } else { "{first.edge + 1}-{last.edge + 1}" },
    point(track.body.outline.edge(first.edge).0),
    point(track.body.outline.edge(last.edge).1),
    if is_single { tilt(first.tilt) } else { tilt_range(first.tilt, last.tilt) },
  ]

  naming + figures(first)
}

pub fn start(run: Run) -> Text { "a tilt of {number(run.tilt, 6)}°" }

pub fn outcome(run: Run, track: Track) -> Text {
  last = run.roll.last()
  time = "{last.time.to_fixed(2)} s"
  corner = last.corner + 1
  warning = if run.roll.outcome == :balances { ", until anything touches it" } else { "" }
  verdict = match run.roll.outcome {
    :rests(edge) if not has_moved(run.roll, track) => return "stays at rest on edge {edge + 1}."
    :rests(edge) => "rests on edge {edge + 1} at {tilt(track.tilt_on(edge))} after {time}"
    :leans(side) if not has_moved(run.roll, track) =>
      return "stays leaning on the {side.name} stop."
    :leans(side) => "leans on the {side.name} stop at {tilt(last.tilt(track))} after {time}"
    :balances if not has_moved(run.roll, track) => return "balances on corner {corner}{warning}."
    :balances => "balances on corner {corner} at {tilt(last.tilt(track))} after {time}"
    :reaches_end(side) => "reaches the {side.name} end after {time}"
    :still_moving => "is still moving after {time}"
  }

  "{verdict}, {travel(run, track)}{rocking(run, track)}{warning}."
}

// It's none if the shape hit no stop, or never moved visibly.
pub fn first_hit(run: Run, track: Track) -> Text? {
  hit = try run.roll.first_hit
  if not has_moved(run.roll, track) { return none }
  impact = "at {number(hit.speed, 0)} mm/s, {number(hit.height, 1)} mm above the ledge"
  "First hits the {hit.side.name} stop after {hit.time.to_fixed(2)} s, {impact}."
}

fn travel(run: Run, track: Track) -> Text {
  point = track.body.balance_point
  distance = run.roll.last().locate(track, point).x - run.roll.first().locate(track, point).x
  amount = number(distance.abs(), 1)
  if amount == "0" { return "where it began" }
  "{amount} mm to the {if distance > 0.0 { "right" } else { "left" }}"
}

// Tremors of under a degree aren't counted.
fn rocking(run: Run, track: Track) -> Text {
  match reversals(run.roll, track, 1.0.to_radians()) {
    0 => ""
    1 => ", having rocked back once"
    count => ", having rocked {count} times"
  }
}

// From above -180° up to 180°.
fn tilt(radians: F64) -> Text {
  degrees = radians.to_degrees()
  "{number(degrees - extra_turns(degrees), tilt_places)}°"
}

// The range runs upward, past 180° if need be, so that it holds every tilt on the way.
fn tilt_range(first: F64, last: F64) -> Text {
  from = first.to_degrees()
  to = from + (last - first).to_degrees().floor_mod(360.0)
  "{tilt(first)} to {number(to - extra_turns(from), tilt_places)}°"
}

// The whole turns, in degrees, that are taken off a tilt to print it.
fn extra_turns(degrees: F64) -> F64 {
  360.0 * ((degrees.round_to(tilt_places) - 180.0) / 360.0).ceil()
}

fn point(place: Point) -> Text { "{number(place.mm().x, 2)},{number(place.mm().y, 2)}" }
