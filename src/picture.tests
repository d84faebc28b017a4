import ./scene

fn picture_of(text: Str) -> Text { draw(Exhibit(scene.read(text))) }

test "each roll has a stage, with its outcome in words" {
  svg = picture_of("shape Square\nwheel 40 4\ntilt 0 45\nshape Wheel\nwheel 40")
  expect svg.count("class='stage'") == 3
  expect svg.contains("From a tilt of 45°, it balances on corner 2")
}

test "a name can't add markup" {
  svg = picture_of("title </title>\nshape <script>&\u{1}\nwheel 40")
  expect svg.count("</title>") == 1 and svg.contains("&lt;script&gt;&amp;\u{fffd}")
}

test "slow motion stretches the roll, and not the pauses around it" {
  svg = picture_of("time 0.5\nslow 4\nslope 5\nshape Wheel\nwheel 80")
  expect svg.count("dur='4.8s'") == svg.count("<animate")
  expect svg.contains("Each second takes 4 s to play.") and svg.contains("moving after 0.50 s")
}
