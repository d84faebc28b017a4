import ./generated { Millimeters, Sample }
import ./portrait_reader { check_portrait }
import ./scenes { lines_of, study_of }

fn portrait_of(text: Str) -> Text { draw(study_of(text)).into_text() }

test "only the resting edges are colored and numbered" {
  svg = portrait_of("slope 20\nshape Brick\noutline 0,0 60,0 60,20 0,20")
  expect svg.count("class='edge ") == 2 and svg.count("class='edge firm'") == 2
  expect svg.count("</text>") == 2 and svg.contains(">1</text>") and svg.contains(">3</text>")
}

test "a wheel gets only the numbers that fit around it" {
  svg = portrait_of("shape Wheel\nwheel 80")
  expect svg.count("class='edge delicate'") == 360
  expect 8 <= svg.count("</text>") <= 18
}

test "a thin rule's portrait shows its holes and marks" {
  check_portrait("""
    shape Rule
    outline 0,0 1000,0 1000,25 0,25
    hole 20 at 100,12.5
    hole 20 at 900,12.5
    trace 100,12.5
    """)
}

test "a small hole by an edge is seen" {
  check_portrait("shape Plate\noutline 0,0 400,0 400,300 0,300\nhole 5 at 200,2.5")
}

// In percent of the way from the middle to the rim, so a traced point may be well outside.
type Reach = Int where -150 <= it <= 150

fn traces_of(reaches: [(Reach, Reach)], width: Int, height: Int) -> Text {
  reaches.map(((x, y)) => "trace {F64(x * width) / 100.0},{F64(y * height) / 100.0}").join("\n")
}

test "a generated shape's portrait hides nothing" (sample: Sample, reaches: List<(Reach, Reach)>) {
  check_portrait("""
    slope {sample.slope / each(1, 100)}
    shape Sample
    {lines_of(sample.track().body)}
    {traces_of(reaches, sample.width, sample.height)}
    """)
}

// Its edges are far shorter than a mark is wide, and its numbers have up to three digits.
test "nor does a curve's" (size: Millimeters, extra: Millimeters, reaches: List<(Reach, Reach)>) {
  (short, long) = (2 * size, 2 * (size + extra))
  form = each("egg {short} {long}", "egg {long} {short}", "toy {short} {long}")
  check_portrait("shape Curve\n{form}\n{traces_of(reaches, size, size + extra)}")
}

test "nor does a wheel's, with marks and a hole at its rim" {
  check_portrait(
    "shape Wheel\nwheel 80\nhole 2 at -38.9,0\nweight 0.001 at 39.9,0\ntrace 0,40 0,-50"
  )
}
