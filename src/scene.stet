// Reads a scene file: the ledge's settings, and then the shapes to roll on it.
import ./conditions { Conditions }
import ./pose { Bounce }
import ./shape { Shape }
import ./side { Side }
import ./slope { Degrees, Slope }
import ./stops { Stops }
import ./words { Line, Mistake, read_lines, refuse_repeats }

const default_title = "How odd shapes roll"
const default_drag = 0.8
const default_bounce = 0.5
const default_seconds = 20.0
const default_laps = 3.0  // The ledge is long enough for this many turns of the largest shape.

pub data Scene {
  title: Text,
  slope: Slope,
  conditions: Conditions,
  slowdown: F64,  // How many seconds the picture takes to play one.
  shapes: List<Shape>,
}

pub fn read(text: Str) -> Scene {
  lines = read_lines(text)
  first = lines.find_where(line => line.keyword == "shape")
    else fail Mistake { line: none, message: "there's no `shape` to roll" }

  settings = read_settings(lines[..first])
  shapes = read_shapes(lines[first..])
  ledge = settings.ledge else default_ledge(shapes)
  start = settings.start else default_start(ledge, settings.slope)
  Scene {
    title: settings.title,
    slope: Slope(settings.slope),
    conditions: Conditions {
      ledge,
      start,
      drag: settings.drag,
      seconds: settings.seconds,
      stops: settings.stops,
    },
    slowdown: settings.slowdown,
    shapes,
  }
}

data Settings {
  title: Text = default_title,
  slope: Degrees = 0.0,
  ledge: F64? = none,
  start: F64? = none,
  drag: F64 = default_drag,
  seconds: F64 = default_seconds,
  slowdown: F64 = 1.0,
  stops: Stops = Stops {},
}

fn read_settings(lines: [Line]) -> Settings {
  refuse_repeats(lines, ["stop"])
  var settings = Settings {}
  for line in lines {
    match line.keyword {
      "title" => settings.title = line.some_values("TEXT").join(" ")
      "slope" => settings.slope = read_slope(line)
      "ledge" => settings.ledge = line.to_positive(line.only_value("MILLIMETERS"))
      "start" => settings.start = line.to_nonnegative(line.only_value("MILLIMETERS"))
      "drag" => settings.drag = line.to_nonnegative(line.only_value("RATE"))
      "time" => settings.seconds = line.to_positive(line.only_value("SECONDS"))
      "slow" => settings.slowdown = line.to_positive(line.only_value("FACTOR"))
      "stop" => read_stop(line, edit settings.stops)
      else => fail line.mistake(
        "the ledge has no `{line.keyword}`, only title, slope, ledge, start, stop, drag, time and slow"
      )
    }
  }

  settings
}

fn read_slope(line: Line) -> Degrees {
  degrees = line.to_number(line.only_value("DEGREES"))
  if degrees.abs() >= 90.0 {
    fail line.mistake("a slope has to be between -90 and 90 degrees")
  }

  degrees
}

fn read_stop(line: Line, edit stops: Stops) {
  if line.values.size is not 1 | 2 { fail line.expected("SIDE [BOUNCE]") }
  side =
    Side.from_name(line.values[0]) else fail line.mistake("a stop's side has to be left or right")
  if stops.bounce(side) is not none { fail line.mistake("`stop {side.name}` is given twice") }
  bounce = if line.values.get(1) is some(word) { read_bounce(line, word) } else { default_bounce }
  match side {
    :left => stops.left = bounce
    :right => stops.right = bounce
  }
}

fn read_bounce(line: Line, word: Str) -> Bounce {
  mistake = line.mistake("a bounce has to be a number from 0 to 1")
  number = line.to_number(word) catch Mistake(_) { fail mistake }
  Bounce.of(number) else fail mistake
}

// The first line begins a shape.
fn read_shapes(lines: [Line]) -> List<Shape> {
  var shapes = List<Shape>(), heading = 0
  for end in 1..=lines.size {
    if end < lines.size and lines[end].keyword != "shape" { continue }
    shapes.push(shape.read(lines[heading], lines[heading + 1..end]))
    heading = end
  }

  shapes
}

fn default_ledge(shapes: [Shape]) -> F64 {
  longest = shapes.map(each => each.body.outline.perimeter()).max() else panic("there's a shape")
  (default_laps * longest).ceil()
}

// Leaves more room downhill.
fn default_start(ledge: F64, slope: Degrees) -> F64 {
  ledge * if slope > 0.0 { 0.25 } else if slope < 0.0 { 0.75 } else { 0.5 }
}
