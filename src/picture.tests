import ./scenes { exhibit_of }

fn picture_of(text: Str) -> Text { draw(exhibit_of(text)) }

test "each roll has a stage, with its outcome in words" {
  svg = picture_of("shape Square\nwheel 40 4\ntilt 0 45\nshape Wheel\nwheel 40")
  expect svg.count("class='stage'") == 3
  expect svg.contains("From a tilt of 45°, it balances on corner 2")
}

test "a fall that ends in a balance is in the picture too" {
  expect picture_of("slope 60\nshape Triangle\nwheel 500 3\ntilt 100").contains(
    "it balances on corner 3 at 120° after 0.15 s, 55.8 mm to the right, until anything touches it."
  )
}

test "each stage has the stops, and a roll's first hit is under its outcome" {
  domino = "shape Domino\noutline 0,0 20,0 20,100 0,100\ntilt 15 -20"
  svg = picture_of("ledge 200\nstart 140\nstop right\n{domino}")
  expect svg.count("class='ledge stop'") == 2 and svg.count("First hits") == 1
  expect svg.contains("A level ledge of 200 mm. The right end has a stop with a bounce of 0.5.")
  expect svg.contains(
    ">First hits the right stop after 0.23 s, at 431 mm/s, 77.4 mm above the ledge.<"
  )
  expect not picture_of(domino).contains("class='ledge stop'")
}

test "a name can't add markup" {
  svg = picture_of("title </title>\nshape <script>&\u{1}\nwheel 40")
  expect svg.count("</title>") == 1 and svg.contains("&lt;script&gt;&amp;\u{fffd}")
}

test "slow motion stretches the roll, and not the pauses around it" {
  svg = picture_of("time 0.5\nslow 4\nslope 5\nshape Wheel\nwheel 80")
  expect svg.count("dur='4.8s'") == svg.count("<animate")
  expect svg.contains("Each second takes 4 s to play.") and svg.contains("moving after 0.50 s")
}

table Extreme | word: Str {
  zero        | "0"
  tiny        | "0.001"
  plain       | "45"
  negative    | "-70"
  huge        | "1000000"
  lowest      | "-1000000"
}

test "extreme numbers give a picture or a mistake" (words: [Extreme; 11]) {
  w = words.map(each => each.word)
  text = """
    time 0.02
    slope {w[0]}
    drag {w[1]}
    shape Sliver
    outline {w[2]},{w[3]} {w[4]},{w[5]} {w[6]},{w[7]}
    mass {w[8]}
    weight {w[9]} at {w[2]},{w[3]}
    tilt {w[10]}
    """

  svg = picture_of(text) catch _ { return }
  expect not svg.lower_ascii().contains("nan") and svg.count("inf") == 0
}
