// Whole reports on scenes with holes, as their owner worked them out.
import ./scenes { report_on }

test "a hole moves a block's balance point" {
  text = """
    slope 0
    ledge 300
    start 150

    shape Block
      outline 0,0 60,0 60,40 0,40
      hole 24 at 42,22
      tilt 40 65
    """

  expect report_on(text) == """
    How odd shapes roll
    A level ledge of 300 mm.

    Block
      4 corners and 1 hole, with the balance point at 27.21,19.54.
      4 resting places:
        edge  from   to     tilt  class    height      lift
        1     0,0    60,0     0°  firm   19.54 mm  19.11 mm
        2     60,0   60,40   90°  firm   32.79 mm   5.38 mm
        3     60,40  0,40   180°  firm   20.46 mm  13.58 mm
        4     0,40   0,0    -90°  firm   27.21 mm   6.29 mm
      From a tilt of 40°: rests on edge 1 at 0° after 0.13 s, 20.2 mm to the left.
      From a tilt of 65°: rests on edge 2 at 90° after 0.36 s, 15.7 mm to the right, having rocked 2 times.

    """
}

test "a ring hits a stop, and leans there" {
  text = """
    slope 6
    ledge 400
    start 100
    stop right 0

    shape Ring
      wheel 70
      hole 50 at 0,0
      tilt 0
    """

  expect report_on(text) == """
    How odd shapes roll
    A ledge of 400 mm that falls 6° to the right.
    The right end has a stop with a bounce of 0.

    Ring
      360 corners and 1 hole, with the balance point at 0,0.
      No resting place.
      From a tilt of 0°: leans on the right stop at 73.82° after 1.10 s, 265 mm to the right.
        First hits the right stop after 1.10 s, at 415 mm/s, 34.8 mm above the ledge.

    """
}

test "a drilled wheel rocks until its hole is near the top" {
  text = """
    slope 3
    ledge 400
    start 200

    shape Drilled wheel
      wheel 80 12
      hole 36 at 0,17
      tilt 70
    """

  expect report_on(text) == """
    How odd shapes roll
    A ledge of 400 mm that falls 3° to the right.

    Drilled wheel
      12 corners and 1 hole, with the balance point at 0,-4.58.
      12 resting places:
        edge  from           to              tilt  class       height     lift
        1     -10.35,-38.64  10.35,-38.64      0°  firm      34.06 mm  1.04 mm
        2     10.35,-38.64   28.28,-28.28     30°  firm      34.67 mm  4.82 mm
        3     28.28,-28.28   38.64,-10.35     60°  firm      36.35 mm  0.94 mm
        4     38.64,-10.35   38.64,10.35      90°  firm      38.64 mm  0.78 mm
        5     38.64,10.35    28.28,28.28     120°  firm      40.92 mm  0.89 mm
        6     28.28,28.28    10.35,38.64     150°  firm      42.60 mm  1.23 mm
        7     10.35,38.64    -10.35,38.64    180°  delicate  43.21 mm  0.74 mm
        8     -10.35,38.64   -28.28,28.28   -150°  delicate  42.60 mm  0.39 mm
        9     -28.28,28.28   -38.64,10.35   -120°  delicate  40.92 mm  0.22 mm
        10    -38.64,10.35   -38.64,-10.35   -90°  delicate  38.64 mm  0.18 mm
        11    -38.64,-10.35  -28.28,-28.28   -60°  delicate  36.35 mm  0.27 mm
        12    -28.28,-28.28  -10.35,-38.64   -30°  delicate  34.67 mm  0.55 mm
      From a tilt of 70°: rests on edge 2 at 30° after 1.77 s, 25.6 mm to the left, having rocked 11 times.

    """
}

test "a weight and a traced point may be in a hole" {
  text = """
    slope 10
    ledge 300
    start 150

    shape Plugged tile
      hole 20 at 14,14
      outline 0,0 50,0 50,50 0,50
      mass 40
      weight 15 at 14,14
      trace 14,14
      tilt 45
    """

  expect report_on(text) == """
    How odd shapes roll
    A ledge of 300 mm that falls 10° to the right.

    Plugged tile
      4 corners and 1 hole, with the balance point at 22.8,22.8.
      4 resting places:
        edge  from   to     tilt  class    height     lift
        1     0,0    50,0     0°  firm   22.80 mm  8.31 mm
        2     50,0   50,50   90°  firm   27.20 mm  6.96 mm
        3     50,50  0,50   180°  firm   27.20 mm  4.75 mm
        4     0,50   0,0    -90°  firm   22.80 mm  5.83 mm
      From a tilt of 45°: rests on edge 2 at 90° after 0.28 s, 25.9 mm to the right, having rocked back once.

    """
}

test "two holes may touch" {
  text = """
    slope -20
    ledge 300
    start 150

    shape Plate
      outline 0,0 80,0 80,50 0,50
      hole 20 at 20,15
      hole 30 at 40,30
      tilt 70
    """

  expect report_on(text) == """
    How odd shapes roll
    A ledge of 300 mm that falls 20° to the left.

    Plate
      4 corners and 2 holes, with the balance point at 42.11,24.87.
      4 resting places:
        edge  from   to     tilt  class    height      lift
        1     0,0    80,0     0°  firm   24.87 mm  11.13 mm
        2     80,0   80,50   90°  firm   37.89 mm   1.21 mm
        3     80,50  0,50   180°  firm   25.13 mm   8.89 mm
        4     0,50   0,0    -90°  firm   42.11 mm   0.87 mm
      From a tilt of 70°: rests on edge 1 at 0° after 0.26 s, 48.3 mm to the left.

    """
}
