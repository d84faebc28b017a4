import ./scenes { square }

fn mistake(text: Str) -> Text {
  _ = read(text) catch e { return "{e.line else 0}: {e.message}" }
  "none"
}

test "reads the ledge's settings, and each shape" {
  scene = read(
    "title Two  shapes\nslope -4.5\nledge 900\nstart 0\ndrag 0\ntime 3\n{square}shape B\nwheel 8"
  )
  expect scene.title == "Two shapes" and scene.slope.degrees == -4.5
  expect scene.conditions == Conditions { ledge: 900.0, start: 0.0, drag: 0.0, seconds: 3.0 }
  expect scene.shapes.map(each => each.name) == ["Square", "B"]
}

test "by default, the ledge fits the largest shape, and most of it is downhill" {
  (slope, start) = each((0, 60.0), (5, 30.0), (-5, 90.0))
  scene = read("slope {slope}\nshape Bead\nwheel 1\n{square}")
  expect scene.conditions == Conditions { ledge: 120.0, start, drag: 0.8, seconds: 20.0 }
}

test "a mistake in the settings is named with its line" {
  expect mistake("") == "0: there's no `shape` to roll"
  expect mistake("slope {each("90", "-90", "89.9999999")}\n{square}")
    == "1: a slope has to be between -90 and 90 degrees"
  expect mistake("slope 1\nslope 2\n{square}") == "2: `slope` is given twice"
  expect mistake("drag -1\n{square}") == "1: `-1` can't be negative"
  expect mistake("time\n{square}") == "1: expected `time SECONDS`"
  expect mistake("wheel 8\n{square}").starts_with("1: the ledge has no `wheel`")
  expect mistake("{square}slope 3").starts_with("3: a shape has no `slope`")
}

test "each end may have a stop" {
  expect read("stop right\n{square}").conditions.stops == Stops { right: 0.5 }
  expect read("stop right 0\nstop left 1\n{square}").conditions.stops
    == Stops { left: 1.0, right: 0.0 }
}

test "a mistake in a stop is named with its line" {
  expect mistake("stop {each("top", "Left", "0.5")}\n{square}")
    == "1: a stop's side has to be left or right"
  expect mistake("stop left\nstop right\nstop left 1\n{square}") == "3: `stop left` is given twice"
  expect mistake("stop{each("", " left 1 1")}\n{square}") == "1: expected `stop SIDE [BOUNCE]`"
}

test "a bounce has to be from 0 to 1" {
  word = each("1.5", "1.000001", "-0.000001", "2000000", "1e999", "nan", "high")
  expect mistake("stop right {word}\n{square}") == "1: a bounce has to be a number from 0 to 1"
}
