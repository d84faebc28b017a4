import ./scenes { exhibit_of, square, study_of }

test "a shape is rolled from each of its tilts" {
  study = study_of("{square}tilt 10 80 -100 999945")
  expect study.runs.map(run => run.roll.outcome) == [:rests(0), :rests(1), :rests(3), :balances]
  expect study.rests.size == 4
}

expect exhibit_of("start 500\n{square}") fails Mistake {
  line: 2,
  message: "at a tilt of 0°, Square would start off the end of the ledge",
}

// This square is on the brink at a tilt of 36.8699°, and topples from any more.
test "only a tilt that the table could have given is taken to mean a resting place" {
  shape = "slope 45\nshape Square\noutline 0,0 40,30 10,70 -30,40\ntilt 36.87 -323.13 36.871 36.88"
  runs = study_of(shape).runs
  expect runs.map(run => run.roll.outcome == :rests(0)) == [true, true, false, false]
  expect runs[2].roll.first().lean.to_degrees().is_near(36.871 - 0.75.atan().to_degrees(), 1e-9)
}

fn refusal(text: Str) -> Text {
  _ = exhibit_of(text) catch e { return e.message }
  "none"
}

test "a shape can't start inside a stop" {
  domino = "shape Domino\noutline 0,0 20,0 20,100 0,100\ntilt -20"
  expect refusal("ledge 200\nstart 25\nstop right\n{domino}") == "none"
  expect refusal("ledge 200\nstart 25\nstop left\n{domino}")
    == "at a tilt of -20°, Domino would start inside the left stop"
}

test "a shape may start touching a stop, but not a nanometer further" {
  (side, touching, further) = each(("left", 7.071068, 7.071067), ("right", 92.928932, 92.928933))
  rest = "ledge 100\nstop {side}\n{square}tilt 45"
  expect refusal("start {touching}\n{rest}") == "none"
  expect refusal("start {further}\n{rest}").ends_with("inside the {side} stop")
}

test "a start that's off an end is inside the stop, if that end has one" {
  rest = "ledge 100\nstart {each(95.000001, 100.0, 500.0)}\n{square}"
  expect refusal("stop right\n{rest}").ends_with("inside the right stop")
  expect refusal("stop left\n{rest}").ends_with("off the end of the ledge")
}
