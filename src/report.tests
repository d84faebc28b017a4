// Checks parts of a report. Whole ones are in whole_reports.tests.
import ./scenes { report_on, study_of }

test "a wheel takes one row on the level, and has no table on a slope" {
  expect report_on("shape Wheel\nwheel 80 72").contains("""
    1-72  -1.74,-39.96  -1.74,-39.96  0° to 355°  delicate  39.96 mm  0.04 mm
    """)
  expect report_on("slope -5\nshape Wheel\nwheel 80").contains("""
    No resting place.
      From a tilt of 0°: reaches the left end after
    """)
}

test "the last edge and the first can share a row" {
  expect report_on("shape Wedge\noutline 0,50 -20,0 20,0").contains("""
    edge  from   to                 tilt  class    height      lift
        2     -20,0  20,0                 0°  firm   16.67 mm   9.37 mm
        3-1   20,0   -20,0  111.8° to 248.2°  firm   12.38 mm  20.95 mm
    """)
}

expect report_on("shape Square\nwheel 80 4\ntilt 45").contains("balances on corner 2, until")

expect report_on("time 0.01\nshape Square\nwheel 80 4\ntilt 30")
  .contains("still moving after 0.01 s")

expect not report_on("title A\u{1b}[2J\nshape B\u{1b}[2J\nwheel 80 4").contains("\u{1b}")

test "a tilt that's copied from the table of resting places stays at rest" {
  expect report_on("shape Egg\negg 60 84 72").contains("  97.21°")
  expect report_on("shape Egg\negg 60 84 72\ntilt 97.21").contains("stays at rest on edge 19.")
}

test "so does one whose place is delicate" {
  egg = "slope 1\nshape Egg\negg 60 80 72"
  expect report_on(egg).contains("  5.74°  delicate")
  expect report_on("{egg}\ntilt 5.74").contains("stays at rest on edge 2.")
}

expect report_on("shape Wheel\nwheel 80 360").contains("<0.01 mm")

test "each stop has a line under the ledge's, left first" {
  expect report_on("stop right\nstop left 0.125\nledge 90\nshape Square\nwheel 40 4").contains("""
    A level ledge of 90 mm.
    The left end has a stop with a bounce of 0.125.
    The right end has a stop with a bounce of 0.5.

    Square
    """)
}

test "a hit that's too small to see isn't reported" {
  text = "slope 55\nledge 100\nstart 79.99\nstop right\nshape Block\noutline 0,0 40,0 40,40 0,40"
  expect study_of(text).runs[0].roll.first_hit is not none
  expect report_on(text).ends_with("From a tilt of 0°: stays leaning on the right stop.\n")
}
