import ./geometry { Point, to_mm }
import ./samples { at, block, drilled }
import ./words { Mistake, read_lines }

fn parse(text: Str) -> Shape {
  lines = read_lines(text)
  read(lines[0], lines[1..])
}

// The mistake in a shape whose lines begin at line 2.
fn mistake(text: Str) -> Text {
  _ = parse("shape Thing\n{text}") catch e { return "{e.line else 0}: {e.message}" }
  "none"
}

test "reads every part of a shape" {
  shape = parse("""
    # A comment.
    shape Brick #2  # Another.
      outline 0,0 60,0
      outline 60,20 0,20

      mass 50
      weight 150 at 10,10
      tilt 10 -20.5
      tilt 90
      trace 1,2 -3,4
    """)

  expect shape.name == "Brick #2" and shape.line == 2
  expect shape.body.outline.corners == block(60.0, 20.0).corners
  expect shape.body.balance_point == at(15.0, 10.0)
  expect shape.tilts == [10.0, -20.5, 90.0]
  expect shape.traces == [at(1.0, 2.0), at(-3.0, 4.0)]
}

test "a shape starts upright, and traces its farthest corner" {
  shape = parse("\u{feff}shape Toy\r\ntoy 60 96\r\n")
  expect shape.tilts == [0.0] and shape.traces == [at(0.0, 66.0)]
}

expect parse("shape Hexagon\nwheel 80 6").body.outline.size() == 6
expect parse("shape Egg\negg 60 84").body.outline.size() == 360
expect parse("shape\nwheel 80") fails Mistake { line: 1, message: "expected `shape NAME`" }

test "a mistake in an outline is named with its line" {
  expect mistake("") == "1: Thing needs an outline, a wheel, an egg or a toy"
  expect mistake("outline 0,0 4,0 4,4\noutline 2,1.5 0,4")
    == "3: the outline has a dent or crosses itself at 2,1.5"
  expect mistake("outline 0,0 4,0") == "2: the outline needs three corners that aren't in a line"
  expect mistake("outline 0,0 4, 0") == "2: `4,` isn't a point, such as 10,-2.5"
  expect mistake("wheel 8\negg 6 8") == "3: a shape can't have both `wheel` and `egg`"
  expect mistake("wheel 8\nwheel 8") == "3: `wheel` is given twice"
  expect mistake("wheel") == "2: expected `wheel DIAMETER [CORNERS]`"
  expect mistake("egg 6") == "2: expected `egg WIDTH HEIGHT [CORNERS]`"
  expect mistake("toy 6 6") == "2: a toy has to be taller than it is wide"
  expect mistake("wheel 8 {each("2", "3.5")}")
    == "2: the corners have to be a whole number, and at least 3"
  expect mistake("wheel 0.001 5000")
    == "2: the wheel is too small or thin to have that many corners"
}

test "a mistake in a number or a weight is named with its line" {
  expect mistake("wheel 8\nweight 5 at 4,4") == "3: 4,4 is outside the outline"
  expect mistake("wheel 8\nweight 5 0,0") == "3: expected `weight GRAMS at X,Y`"
  expect mistake("wheel 8\nmass 1e-300") == "3: `1e-300` has to be at least 0.000001"
  expect mistake("wheel 8\ntilt NaN") == "3: `NaN` isn't a number"
  expect mistake("wheel 8\ntilt 1e7") == "3: `1e7` is outside -1000000 to 1000000"
  expect mistake("wheel 8\ncolor red").starts_with("3: a shape has no `color`")
}

test "holes may be anywhere among a shape's lines, and any kind of shape may have them" {
  form = each("wheel 60", "egg 60 80", "toy 60 96", "outline -30,-30 30,-30 0,60")
  shape = parse("shape Thing\nhole 10 at 0,5\n{form}\nweight 5 at 0,5\nhole 2.5 at 0,-1.25")
  expect shape.body.holes == [drilled(10.0, 0.0, 5.0), drilled(2.5, 0.0, -1.25)]
}

test "a mistake in a hole is named with its line" {
  word = each("0", "-3", "0.0000004")
  expect mistake("wheel 8\nhole {word} at 0,0") == "3: `{word}` has to be at least 0.000001"
  expect mistake("wheel 8\nhole 2 0,0") == "3: expected `hole DIAMETER at X,Y`"
  expect mistake("hole 1 at 4,4\nwheel 8") == "2: 4,4 is outside the outline"
  expect mistake("hole 1 at -2,0\nhole 2 at 1,0\nwheel 8\nhole 1 at 1.5,0\nhole 1 at -2,0")
    == "5: the hole overlaps the one at 1,0"
}

test "a hole may touch the outline, but one that cuts through it would leave a dent" {
  square = "outline 0,0 40,0 40,40 0,40"
  expect mistake("{square}\nhole 40 at 20,20") == "none"
  hole = each("10 at 20,4.999999", "10 at 20,0", "10 at 40,40", "40.000001 at 20,20", "99 at 20,20")
  expect mistake("{square}\nhole {hole}")
    == "3: the hole cuts through the outline, which would leave a dent"
}

test "a hole that also cuts through the outline is still said to overlap" {
  expect mistake("wheel 8\nhole 2 at 0,0\nhole 6 at 3,0") == "4: the hole overlaps the one at 0,0"
}

const too_small = "is too small: it has to be at least 1 mm wide or high"

test "a speck is too small" {
  corners = "0,0 0.000004,0 0.000006,0.000003 0.000004,0.000006 0,0.000006 -0.000002,0.000003"
  expect mistake("outline {corners}\ntilt 10") == "2: the outline {too_small}"
}

// In nanometers. The sizes that are tried are on both sides of a millimeter.
type Offset = Int where -1_000_000_000 <= it <= 1_000_000_000
type Shortfall = Int where 1 <= it <= 900_000

fn sizes(shortfall: Shortfall) -> List<Int> {
  [1_000_000 - shortfall, 1_000_000, 1_000_000 + shortfall]
}

// No two of this diamond's corners show both its width and its height.
test "an outline is too small just if it's under 1 mm both wide and high, wherever it's drawn" (
  shortfall: Shortfall,
  x: Offset,
  y: Offset,
) {
  (width, height) = (each(sizes(shortfall)), each(sizes(shortfall)))
  corners = [(width / 2, 0), (width, height / 2), (width / 2, height), (0, height / 2)]
  lines = corners.map(((across, up)) => "outline {Point { x: x + across, y: y + up }}")
  is_small = width < 1_000_000 and height < 1_000_000
  expect mistake("mass 5\n{lines.join("\n")}")
    == if is_small { "3: the outline {too_small}" } else { "none" }
}

// With three corners, each is drawn well under the sizes on its line.
test "a wheel, an egg or a toy goes by the sizes on its line" (shortfall: Shortfall) {
  size = to_mm(each(sizes(shortfall)))
  (keyword, values) = each(
    ("wheel", "{size}"),
    ("egg", "{size} 0.09"),
    ("egg", "0.09 {size}"),
    ("toy", "0.09 {size}"),
  )

  expect mistake("{keyword} {values} {each("", "3")}")
    == if size < 1.0 { "2: the {keyword} {too_small}" } else { "none" }
}

test "any other mistake in a small outline comes first" {
  expect mistake("outline 0,0 .4,0 .4,.4\noutline .2,.15 0,.4")
    == "3: the outline has a dent or crosses itself at 0.2,0.15"
  expect mistake("outline 0,0 .4,0") == "2: the outline needs three corners that aren't in a line"
  expect mistake("toy .6 .6") == "2: a toy has to be taller than it is wide"
  expect mistake("wheel .8 2") == "2: the corners have to be a whole number, and at least 3"
}

// Each line is the one before it, with the mistake that was named put right.
test "the mistakes on a ready-made shape's line are named in order" {
  expect mistake("toy x 0 2 2") == "2: expected `toy WIDTH HEIGHT [CORNERS]`"
  expect mistake("toy x 0 2") == "2: `x` isn't a number"
  expect mistake("toy .001 0 2") == "2: `0` has to be at least 0.000001"
  expect mistake("toy .001 .001 2") == "2: a toy has to be taller than it is wide"
  expect mistake("toy .001 .5 2") == "2: the corners have to be a whole number, and at least 3"
  expect mistake("toy .001 .5 5000") == "2: the toy is too small or thin to have that many corners"
  expect mistake("toy .001 .5 5") == "2: the toy {too_small}"
  expect mistake("toy .001 1 5") == "none"
}
