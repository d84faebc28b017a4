// Reads one shape of a scene file.
import ./body { Body, Weight }
import ./forms { CornerCount }
import ./geometry { Point, to_nanometers }
import ./hole { Hole, is_within }
import ./outline { Flaw, Outline }
import ./overlaps { are_all_apart }
import ./words { Line, refuse_repeats }

const default_grams = 100.0
const default_corners = 360  // A toy gets one more, since its count is odd.
const least_size = 1.0       // In millimeters. A speck would roll for millions of turns.

pub data Shape {
  line: Int,
  name: Text,
  body: Body,
  tilts: List<F64>,  // In degrees. The shape is rolled once from each.
  traces: List<Point>,
}

// `heading` is the line that names the shape, and `lines` are those below it.
pub fn read(heading: Line, lines: [Line]) -> Shape {
  name = heading.some_values("NAME").join(" ")
  refuse_repeats(lines, ["outline", "weight", "hole", "tilt", "trace"])
  var drawing = List<Line>(), grams = default_grams
  var tilts = List<F64>(), traces = List<Point>()
  for line in lines {
    match line.keyword {
      "outline" => drawing.push(line)
      keyword if Form.from_name(keyword) is not none => drawing.push(line)
      "mass" => grams = line.to_positive(line.only_value("GRAMS"))
      "tilt" => tilts += line.some_values("DEGREES ...").map(word => line.to_number(word))
      "trace" => traces += line.to_points()
      "weight" | "hole" => {}  // These are read once the outline is known.
      else => fail line.mistake(
        "a shape has no `{line.keyword}`, only outline, wheel, egg, toy, mass, weight, hole, tilt and trace"
      )
    }
  }

  if drawing.is_empty() {
    fail heading.mistake("{name} needs an outline, a wheel, an egg or a toy")
  }

  outline = read_outline(drawing)
  weights = lines.filter(line => line.keyword == "weight").map(line => read_weight(line, outline))
  holes = read_holes(lines.filter(line => line.keyword == "hole"), outline)
  body = Body(outline, grams, weights, holes)
  if tilts.is_empty() { tilts.push(0.0) }
  if traces.is_empty() { traces.push(farthest_corner(body)) }
  Shape { line: heading.number, name, body, tilts, traces }
}

fn read_outline(lines: [Line]) -> Outline {
  first = lines[0]
  if lines.first_where(line => line.keyword != first.keyword) is some(other) {
    fail other.mistake("a shape can't have both `{first.keyword}` and `{other.keyword}`")
  }

  (outline, sizes) = match Form.from_name(first.keyword) {
    some(form) => read_form(form, first)
    none => read_points(lines)
  }

  if sizes.all(size => size < least_size) {
    fail first.mistake(
      "the {first.keyword} is too small: it has to be at least {least_size} mm wide or high"
    )
  }

  outline
}

// Returns the outline, and its width and height.
fn read_points(lines: [Line]) -> (Outline, List<F64>) {
  points = lines.flat_map(line => line.to_points())
  outline = Outline(points) catch flaw {
    match flaw {
      :no_area => fail lines[0].mistake("the outline needs three corners that aren't in a line")
      :dent(point) => {
        line = lines.first_where(line => line.to_points().has(point))
          else panic("a dent is at a given point")
        fail line.mistake("the outline has a dent or crosses itself at {point}")
      }
    }
  }

  (outline, [outline.extent(corner => corner.x), outline.extent(corner => corner.y)])
}

// A ready-made outline. Its line has these sizes, and may then have a count of corners.
table Form | sizes: Str {
  wheel    | "DIAMETER"
  egg      | "WIDTH HEIGHT"
  toy      | "WIDTH HEIGHT"
}

// Returns the outline, and the sizes on its line. It goes by those, since its polygon is a little
// smaller.
fn read_form(form: Form, line: Line) -> (Outline, List<F64>) {
  count = form.sizes.words().count()
  if not count <= line.values.size <= count + 1 { fail line.expected("{form.sizes} [CORNERS]") }
  sizes = line.values[..count].map(word => line.to_positive(word))
  if form == :toy and sizes[1] <= sizes[0] {
    fail line.mistake("a toy has to be taller than it is wide")
  }

  corners = read_corners(line, count)
  points = match form {
    :wheel => forms.wheel(sizes[0], corners)
    :egg => forms.egg(sizes[0], sizes[1], corners)
    :toy => forms.toy(sizes[0], sizes[1], corners)
  }

  outline = Outline(points) catch Flaw(_) {
    fail line.mistake("the {form.name} is too small or thin to have that many corners")
  }

  (outline, sizes)
}

fn read_corners(line: Line, position: Int) -> CornerCount {
  word = line.values.get(position) else return default_corners
  number = line.to_number(word)
  if number < 3.0 or number != number.floor() {
    fail line.mistake("the corners have to be a whole number, and at least 3")
  }

  number.to_int() else panic("a number in a scene is in range")
}

fn read_weight(line: Line, outline: Outline) -> Weight {
  [grams, "at", point] = line.values else fail line.expected("GRAMS at X,Y")
  Weight { grams: line.to_positive(grams), at: read_inner_point(line, point, outline) }
}

fn read_holes(lines: [Line], outline: Outline) -> List<Hole> {
  claim if succeeds {
    result.size == lines.size and are_all_apart(result, result.size)
  }

  claim if succeeds {
    every hole in result { is_within(hole, outline.corners) }
  }

  holes = lines.map(line => read_hole(line, outline))
  if overlaps.find(holes) is some(later) {
    earlier = holes[..later].first_where(hole => hole.overlaps(holes[later]))
      else panic("it overlaps an earlier hole")
    fail lines[later].mistake("the hole overlaps the one at {earlier.center}")
  }

  if holes.find_where(hole => not hole.fits(outline)) is some(index) {
    fail lines[index].mistake("the hole cuts through the outline, which would leave a dent")
  }

  holes
}

fn read_hole(line: Line, outline: Outline) -> Hole {
  [diameter, "at", point] = line.values else fail line.expected("DIAMETER at X,Y")
  Hole {
    diameter: to_nanometers(line.to_positive(diameter)),
    center: read_inner_point(line, point, outline),
  }
}

fn read_inner_point(line: Line, word: Str, outline: Outline) -> Point {
  point = line.to_point(word)
  if not outline.contains(point) { fail line.mistake("{point} is outside the outline") }
  point
}

fn farthest_corner(body: Body) -> Point {
  body.outline.corners.max_by(corner => corner.toward(body.balance_point).length())
    else panic("an outline has corners")
}
