import ./scene

fn report_on(text: Str) -> Text { write(Exhibit(scene.read(text))) }

test "lists the resting places, and each outcome" {
  expect report_on("drag 0.5\nshape Brick\noutline 0,0 60,0 60,20 0,20\ntilt 0 -30 80") == """
    How odd shapes roll
    A level ledge of 480 mm.

    Brick
      4 corners, with the balance point at 30,10.
      4 resting places:
        edge  from   to     tilt  class    height      lift
        1     0,0    60,0     0°  firm   10.00 mm  21.62 mm
        2     60,0   60,20   90°  firm   30.00 mm   1.62 mm
        3     60,20  0,20   180°  firm   10.00 mm  21.62 mm
        4     0,20   0,0    -90°  firm   30.00 mm   1.62 mm
      From a tilt of 0°: stays at rest on edge 1.
      From a tilt of -30°: rests on edge 1 at 0° after 0.08 s, 9 mm to the right.
      From a tilt of 80°: rests on edge 2 at 90° after 0.71 s, 5.4 mm to the right, having rocked 7 times.

    """
}

test "a wheel takes one row on the level, and has no table on a slope" {
  expect report_on("shape Wheel\nwheel 80").contains("""
    1-72  -1.74,-39.96  -1.74,-39.96  0° to 355°  delicate  39.96 mm  0.04 mm
    """)
  expect report_on("slope -5\nshape Wheel\nwheel 80").contains("""
    No resting place.
      From a tilt of 0°: reaches the left end after
    """)
}

test "the last edge and the first can share a row" {
  expect report_on("shape Wedge\noutline 0,50 -20,0 20,0").contains("""
    edge  from   to                 tilt  class    height      lift
        2     -20,0  20,0                 0°  firm   16.67 mm   9.37 mm
        3-1   20,0   -20,0  111.8° to 248.2°  firm   12.38 mm  20.95 mm
    """)
}

expect report_on("shape Square\nwheel 80 4\ntilt 45").contains("balances on corner 2, until")

expect report_on("time 0.01\nshape Square\nwheel 80 4\ntilt 30")
  .contains("still moving after 0.01 s")

expect not report_on("title A\u{1b}[2J\nshape B\u{1b}[2J\nwheel 80 4").contains("\u{1b}")
expect number(-0.001, 2) == "0"

test "a tilt that's copied from the table of resting places stays at rest" {
  expect report_on("shape Egg\negg 60 84").contains("  97.21°")
  expect report_on("shape Egg\negg 60 84\ntilt 97.21").contains("stays at rest on edge 19.")
}

test "so does one whose place is delicate" {
  egg = "slope 1\nshape Egg\negg 60 80"
  expect report_on(egg).contains("  5.74°  delicate")
  expect report_on("{egg}\ntilt 5.74").contains("stays at rest on edge 2.")
}

expect report_on("shape Wheel\nwheel 80 360").contains("<0.01 mm")

test "each stop has a line under the ledge's, left first" {
  expect report_on("stop right\nstop left 0.125\nledge 90\nshape Square\nwheel 40 4").contains("""
    A level ledge of 90 mm.
    The left end has a stop with a bounce of 0.125.
    The right end has a stop with a bounce of 0.5.

    Square
    """)
}
