const square = "shape Square\noutline 0,0 10,0 10,10 0,10\n"

test "a shape is rolled from each of its tilts" {
  study = Exhibit(scene.read("{square}tilt 10 80 -100 999945")).studies[0]
  expect study.runs.map(run => run.roll.outcome) == [:rests(0), :rests(1), :rests(3), :balances]
  expect study.rests.size == 4
}

expect Exhibit(scene.read("start 500\n{square}")) fails Mistake {
  line: 2,
  message: "at a tilt of 0°, Square would start off the end of the ledge",
}
