import ./scenes { study_of }

fn portrait_of(text: Str) -> Text { draw(study_of(text)).into_text() }

test "only the resting edges are colored and numbered" {
  svg = portrait_of("slope 20\nshape Brick\noutline 0,0 60,0 60,20 0,20")
  expect svg.count("class='edge ") == 2 and svg.count("class='edge firm'") == 2
  expect svg.count("</text>") == 2 and svg.contains(">1</text>") and svg.contains(">3</text>")
}

test "a wheel gets only the numbers that fit around it" {
  svg = portrait_of("shape Wheel\nwheel 80")
  expect svg.count("class='edge delicate'") == 360
  expect 8 <= svg.count("</text>") <= 18
}
