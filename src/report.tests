import ./scenes { report_on }

test "lists the resting places, and each outcome" {
  expect report_on("drag 0.5\nshape Brick\noutline 0,0 60,0 60,20 0,20\ntilt 0 -30 80") == """
    How odd shapes roll
    A level ledge of 480 mm.

    Brick
      4 corners, with the balance point at 30,10.
      4 resting places:
        edge  from   to     tilt  class    height      lift
        1     0,0    60,0     0°  firm   10.00 mm  21.62 mm
        2     60,0   60,20   90°  firm   30.00 mm   1.62 mm
        3     60,20  0,20   180°  firm   10.00 mm  21.62 mm
        4     0,20   0,0    -90°  firm   30.00 mm   1.62 mm
      From a tilt of 0°: stays at rest on edge 1.
      From a tilt of -30°: rests on edge 1 at 0° after 0.08 s, 9 mm to the right.
      From a tilt of 80°: rests on edge 2 at 90° after 0.71 s, 5.4 mm to the right, having rocked 7 times.

    """
}

test "a wheel takes one row on the level, and has no table on a slope" {
  expect report_on("shape Wheel\nwheel 80 72").contains("""
    1-72  -1.74,-39.96  -1.74,-39.96  0° to 355°  delicate  39.96 mm  0.04 mm
    """)
  expect report_on("slope -5\nshape Wheel\nwheel 80").contains("""
    No resting place.
      From a tilt of 0°: reaches the left end after
    """)
}

test "the last edge and the first can share a row" {
  expect report_on("shape Wedge\noutline 0,50 -20,0 20,0").contains("""
    edge  from   to                 tilt  class    height      lift
        2     -20,0  20,0                 0°  firm   16.67 mm   9.37 mm
        3-1   20,0   -20,0  111.8° to 248.2°  firm   12.38 mm  20.95 mm
    """)
}

expect report_on("shape Square\nwheel 80 4\ntilt 45").contains("balances on corner 2, until")

expect report_on("time 0.01\nshape Square\nwheel 80 4\ntilt 30")
  .contains("still moving after 0.01 s")

expect not report_on("title A\u{1b}[2J\nshape B\u{1b}[2J\nwheel 80 4").contains("\u{1b}")
expect number(-0.001, 2) == "0"

test "a tilt that's copied from the table of resting places stays at rest" {
  expect report_on("shape Egg\negg 60 84 72").contains("  97.21°")
  expect report_on("shape Egg\negg 60 84 72\ntilt 97.21").contains("stays at rest on edge 19.")
}

test "so does one whose place is delicate" {
  egg = "slope 1\nshape Egg\negg 60 80 72"
  expect report_on(egg).contains("  5.74°  delicate")
  expect report_on("{egg}\ntilt 5.74").contains("stays at rest on edge 2.")
}

expect report_on("shape Wheel\nwheel 80 360").contains("<0.01 mm")

test "each stop has a line under the ledge's, left first" {
  expect report_on("stop right\nstop left 0.125\nledge 90\nshape Square\nwheel 40 4").contains("""
    A level ledge of 90 mm.
    The left end has a stop with a bounce of 0.125.
    The right end has a stop with a bounce of 0.5.

    Square
    """)
}

test "a wheel rolls down a gentle slope, where a coarse one stays" {
  text = "slope 2\nledge 400\nstart 100\nshape Wheel\nwheel 70\nshape Coarse wheel\nwheel 70 72"
  expect report_on(text) == """
    How odd shapes roll
    A ledge of 400 mm that falls 2° to the right.

    Wheel
      360 corners, with the balance point at 0,0.
      No resting place.
      From a tilt of 0°: reaches the right end after 2.09 s, 299.9 mm to the right.

    Coarse wheel
      72 corners, with the balance point at 0,0.
      72 resting places:
        edge  from          to                  tilt  class       height      lift
        1-72  -1.53,-34.97  -1.53,-34.97  0° to 355°  delicate  34.97 mm  <0.01 mm
      From a tilt of 0°: stays at rest on edge 1.

    """
}

test "the museum's egg goes over its end, as a finely drawn one does" {
  text = """
    slope 4
    ledge 600
    start 140
    stop right

    shape Egg
      egg 60 80
      tilt 10
    """

  expect report_on(text) == """
    How odd shapes roll
    A ledge of 600 mm that falls 4° to the right.
    The right end has a stop with a bounce of 0.5.

    Egg
      360 corners, with the balance point at 0,-1.8.
      9 resting places:
        edge  from           to                tilt  class       height      lift
        102   28.09,7.29     27.91,7.97     105.06°  delicate  29.49 mm  <0.01 mm
        103   27.91,7.97     27.72,8.66      105.7°  firm      29.51 mm   9.14 mm
        177   1.9,39.88      1.48,39.93     173.42°  delicate  41.62 mm  <0.01 mm
        270   -29.39,1.05    -29.49,0.35    -98.29°  delicate  29.49 mm  <0.01 mm
        271   -29.49,0.35    -29.58,-0.35   -97.57°  firm      29.52 mm   4.99 mm
        343   -10.97,-37.93  -10.41,-38.15  -20.89°  delicate  37.67 mm  <0.01 mm
        344   -10.41,-38.15  -9.84,-38.35    -19.7°  delicate  37.73 mm  <0.01 mm
        345   -9.84,-38.35   -9.26,-38.55   -18.53°  delicate  37.78 mm  <0.01 mm
        346   -9.26,-38.55   -8.68,-38.73   -17.35°  delicate  37.84 mm  <0.01 mm
      From a tilt of 10°: rests on edge 271 at -97.57° after 16.84 s, 374.9 mm to the right, having rocked 44 times.
        First hits the right stop after 1.73 s, at 315 mm/s, 31.6 mm above the ledge.

    """
}

test "a toy has 361 corners, and stands on its first edge" {
  text = """
    ledge 400

    shape Weighted toy
      toy 60 96
      mass 40
      weight 120 at 0,-20
    """

  expect report_on(text) == """
    How odd shapes roll
    A level ledge of 400 mm.

    Weighted toy
      361 corners, with the balance point at 0,-12.86.
      3 resting places:
        edge  from       to           tilt  class       height      lift
        1     -0.17,-30  0.17,-30       0°  firm      17.14 mm  61.73 mm
        2     0.17,-30   0.51,-30    0.65°  delicate  17.14 mm  <0.01 mm
        361   -0.51,-30  -0.17,-30  -0.65°  delicate  17.14 mm  <0.01 mm
      From a tilt of 0°: stays at rest on edge 1.

    """
}

test "a shape that falls before it balances has its fall told" {
  text = """
    slope 60
    ledge 2000
    start 500

    shape Triangle
      wheel 500 3
      tilt 100 120
    """

  expect report_on(text) == """
    How odd shapes roll
    A ledge of 2000 mm that falls 60° to the right.

    Triangle
      3 corners, with the balance point at 0,0.
      2 resting places:
        edge  from   to                  tilt  class        height      lift
        3-1   0,250  216.51,-125  -120° to 0°  delicate  125.00 mm  <0.01 mm
      From a tilt of 100°: balances on corner 3 at 120° after 0.15 s, 55.8 mm to the right, until anything touches it.
      From a tilt of 120°: balances on corner 3, until anything touches it.

    """
}

test "a shape may be just 1 mm wide" {
  text = """
    ledge 10

    shape Chip
      outline 0,0 1,0 1,0.5 0,0.5
    """

  expect report_on(text) == """
    How odd shapes roll
    A level ledge of 10 mm.

    Chip
      4 corners, with the balance point at 0.5,0.25.
      4 resting places:
        edge  from   to     tilt  class   height     lift
        1     0,0    1,0      0°  firm   0.25 mm  0.31 mm
        2     1,0    1,0.5   90°  firm   0.50 mm  0.06 mm
        3     1,0.5  0,0.5  180°  firm   0.25 mm  0.31 mm
        4     0,0.5  0,0    -90°  firm   0.50 mm  0.06 mm
      From a tilt of 0°: stays at rest on edge 1.

    """
}
