// Whole reports, word for word, grouped by what they show. report.tests checks single lines.
import ./scenes { report_on }

// How a scene is read

test "comments are left out, and a clockwise outline's edges are numbered counterclockwise" {
  text = """
    # For the east hall.
    title Room #4 # not in the heading
    slope -5

    shape Wedge #2
      outline 0,0 0,15 0,30 0,30 # clockwise
      outline 40,0 0,0
      tilt -30 100
    """

  expect report_on(text) == """
    Room #4
    A ledge of 360 mm that falls 5° to the left.

    Wedge #2
      3 corners, with the balance point at 13.33,10.
      3 resting places:
        edge  from  to       tilt  class    height      lift
        1     0,0   40,0       0°  firm   10.00 mm  10.30 mm
        2     40,0  0,30  143.13°  firm    8.00 mm  18.13 mm
        3     0,30  0,0      -90°  firm   13.33 mm   4.26 mm
      From a tilt of -30°: rests on edge 1 at 0° after 0.08 s, 6.8 mm to the right.
      From a tilt of 100°: rests on edge 2 at 143.13° after 0.10 s, 12.9 mm to the right.

    """
}

test "a shape may be just 1 mm wide" {
  text = """
    ledge 10

    shape Chip
      outline 0,0 1,0 1,0.5 0,0.5
    """

  expect report_on(text) == """
    How odd shapes roll
    A level ledge of 10 mm.

    Chip
      4 corners, with the balance point at 0.5,0.25.
      4 resting places:
        edge  from   to     tilt  class   height     lift
        1     0,0    1,0      0°  firm   0.25 mm  0.31 mm
        2     1,0    1,0.5   90°  firm   0.50 mm  0.06 mm
        3     1,0.5  0,0.5  180°  firm   0.25 mm  0.31 mm
        4     0,0.5  0,0    -90°  firm   0.50 mm  0.06 mm
      From a tilt of 0°: stays at rest on edge 1.

    """
}

// Resting places, and how a roll ends

test "lists the resting places, and each outcome" {
  expect report_on("drag 0.5\nshape Brick\noutline 0,0 60,0 60,20 0,20\ntilt 0 -30 80") == """
    How odd shapes roll
    A level ledge of 480 mm.

    Brick
      4 corners, with the balance point at 30,10.
      4 resting places:
        edge  from   to     tilt  class    height      lift
        1     0,0    60,0     0°  firm   10.00 mm  21.62 mm
        2     60,0   60,20   90°  firm   30.00 mm   1.62 mm
        3     60,20  0,20   180°  firm   10.00 mm  21.62 mm
        4     0,20   0,0    -90°  firm   30.00 mm   1.62 mm
      From a tilt of 0°: stays at rest on edge 1.
      From a tilt of -30°: rests on edge 1 at 0° after 0.08 s, 9 mm to the right.
      From a tilt of 80°: rests on edge 2 at 90° after 0.71 s, 5.4 mm to the right, having rocked 7 times.

    """
}

test "a square that's on the brink stays only from a tilt in the table" {
  text = """
    slope 45
    ledge 400

    shape Turned square
      outline 0,0 40,30 10,70 -30,40
      tilt 36.87 -323.13 36.88
    """

  expect report_on(text) == """
    How odd shapes roll
    A ledge of 400 mm that falls 45° to the right.

    Turned square
      4 corners, with the balance point at 5,35.
      4 resting places:
        edge  from  to                tilt  class           height     lift
        1-4   0,0   0,0  36.87° to 306.87°  on the brink  25.00 mm  0.00 mm
      From a tilt of 36.87°: stays at rest on edge 1.
      From a tilt of -323.13°: stays at rest on edge 1.
      From a tilt of 36.88°: reaches the right end after 1.50 s, 300 mm to the right.

    """
}

test "a wheel is still moving when the time is up, however slowly the picture plays" {
  text = """
    slope 6
    ledge 900
    drag 2
    time 1
    slow 3

    shape Wheel
      wheel 80
    """

  expect report_on(text) == """
    How odd shapes roll
    A ledge of 900 mm that falls 6° to the right.

    Wheel
      360 corners, with the balance point at 0,0.
      No resting place.
      From a tilt of 0°: is still moving after 1.00 s, 192.2 mm to the right.

    """
}

test "a shape that falls before it balances has its fall told" {
  text = """
    slope 60
    ledge 2000
    start 500

    shape Triangle
      wheel 500 3
      tilt 100 120
    """

  expect report_on(text) == """
    How odd shapes roll
    A ledge of 2000 mm that falls 60° to the right.

    Triangle
      3 corners, with the balance point at 0,0.
      2 resting places:
        edge  from   to                  tilt  class        height      lift
        3-1   0,250  216.51,-125  -120° to 0°  delicate  125.00 mm  <0.01 mm
      From a tilt of 100°: balances on corner 3 at 120° after 0.15 s, 55.8 mm to the right, until anything touches it.
      From a tilt of 120°: balances on corner 3, until anything touches it.

    """
}

// Wheels, eggs and toys

test "a wheel rolls down a gentle slope, where a coarse one stays" {
  text = "slope 2\nledge 400\nstart 100\nshape Wheel\nwheel 70\nshape Coarse wheel\nwheel 70 72"
  expect report_on(text) == """
    How odd shapes roll
    A ledge of 400 mm that falls 2° to the right.

    Wheel
      360 corners, with the balance point at 0,0.
      No resting place.
      From a tilt of 0°: reaches the right end after 2.09 s, 299.9 mm to the right.

    Coarse wheel
      72 corners, with the balance point at 0,0.
      72 resting places:
        edge  from          to                  tilt  class       height      lift
        1-72  -1.53,-34.97  -1.53,-34.97  0° to 355°  delicate  34.97 mm  <0.01 mm
      From a tilt of 0°: stays at rest on edge 1.

    """
}

test "the museum's egg goes over its end, as a finely drawn one does" {
  text = """
    slope 4
    ledge 600
    start 140
    stop right

    shape Egg
      egg 60 80
      tilt 10
    """

  expect report_on(text) == """
    How odd shapes roll
    A ledge of 600 mm that falls 4° to the right.
    The right end has a stop with a bounce of 0.5.

    Egg
      360 corners, with the balance point at 0,-1.8.
      9 resting places:
        edge  from           to                tilt  class       height      lift
        102   28.09,7.29     27.91,7.97     105.06°  delicate  29.49 mm  <0.01 mm
        103   27.91,7.97     27.72,8.66      105.7°  firm      29.51 mm   9.14 mm
        177   1.9,39.88      1.48,39.93     173.42°  delicate  41.62 mm  <0.01 mm
        270   -29.39,1.05    -29.49,0.35    -98.29°  delicate  29.49 mm  <0.01 mm
        271   -29.49,0.35    -29.58,-0.35   -97.57°  firm      29.52 mm   4.99 mm
        343   -10.97,-37.93  -10.41,-38.15  -20.89°  delicate  37.67 mm  <0.01 mm
        344   -10.41,-38.15  -9.84,-38.35    -19.7°  delicate  37.73 mm  <0.01 mm
        345   -9.84,-38.35   -9.26,-38.55   -18.53°  delicate  37.78 mm  <0.01 mm
        346   -9.26,-38.55   -8.68,-38.73   -17.35°  delicate  37.84 mm  <0.01 mm
      From a tilt of 10°: rests on edge 271 at -97.57° after 16.84 s, 374.9 mm to the right, having rocked 44 times.
        First hits the right stop after 1.73 s, at 315 mm/s, 31.6 mm above the ledge.

    """
}

test "a toy has 361 corners, and stands on its first edge" {
  text = """
    ledge 400

    shape Weighted toy
      toy 60 96
      mass 40
      weight 120 at 0,-20
    """

  expect report_on(text) == """
    How odd shapes roll
    A level ledge of 400 mm.

    Weighted toy
      361 corners, with the balance point at 0,-12.86.
      3 resting places:
        edge  from       to           tilt  class       height      lift
        1     -0.17,-30  0.17,-30       0°  firm      17.14 mm  61.73 mm
        2     0.17,-30   0.51,-30    0.65°  delicate  17.14 mm  <0.01 mm
        361   -0.51,-30  -0.17,-30  -0.65°  delicate  17.14 mm  <0.01 mm
      From a tilt of 0°: stays at rest on edge 1.

    """
}

// Holes

test "a hole moves a block's balance point" {
  text = """
    slope 0
    ledge 300
    start 150

    shape Block
      outline 0,0 60,0 60,40 0,40
      hole 24 at 42,22
      tilt 40 65
    """

  expect report_on(text) == """
    How odd shapes roll
    A level ledge of 300 mm.

    Block
      4 corners and 1 hole, with the balance point at 27.21,19.54.
      4 resting places:
        edge  from   to     tilt  class    height      lift
        1     0,0    60,0     0°  firm   19.54 mm  19.11 mm
        2     60,0   60,40   90°  firm   32.79 mm   5.38 mm
        3     60,40  0,40   180°  firm   20.46 mm  13.58 mm
        4     0,40   0,0    -90°  firm   27.21 mm   6.29 mm
      From a tilt of 40°: rests on edge 1 at 0° after 0.13 s, 20.2 mm to the left.
      From a tilt of 65°: rests on edge 2 at 90° after 0.36 s, 15.7 mm to the right, having rocked 2 times.

    """
}

test "a drilled wheel rocks until its hole is near the top" {
  text = """
    slope 3
    ledge 400
    start 200

    shape Drilled wheel
      wheel 80 12
      hole 36 at 0,17
      tilt 70
    """

  expect report_on(text) == """
    How odd shapes roll
    A ledge of 400 mm that falls 3° to the right.

    Drilled wheel
      12 corners and 1 hole, with the balance point at 0,-4.58.
      12 resting places:
        edge  from           to              tilt  class       height     lift
        1     -10.35,-38.64  10.35,-38.64      0°  firm      34.06 mm  1.04 mm
        2     10.35,-38.64   28.28,-28.28     30°  firm      34.67 mm  4.82 mm
        3     28.28,-28.28   38.64,-10.35     60°  firm      36.35 mm  0.94 mm
        4     38.64,-10.35   38.64,10.35      90°  firm      38.64 mm  0.78 mm
        5     38.64,10.35    28.28,28.28     120°  firm      40.92 mm  0.89 mm
        6     28.28,28.28    10.35,38.64     150°  firm      42.60 mm  1.23 mm
        7     10.35,38.64    -10.35,38.64    180°  delicate  43.21 mm  0.74 mm
        8     -10.35,38.64   -28.28,28.28   -150°  delicate  42.60 mm  0.39 mm
        9     -28.28,28.28   -38.64,10.35   -120°  delicate  40.92 mm  0.22 mm
        10    -38.64,10.35   -38.64,-10.35   -90°  delicate  38.64 mm  0.18 mm
        11    -38.64,-10.35  -28.28,-28.28   -60°  delicate  36.35 mm  0.27 mm
        12    -28.28,-28.28  -10.35,-38.64   -30°  delicate  34.67 mm  0.55 mm
      From a tilt of 70°: rests on edge 2 at 30° after 1.77 s, 25.6 mm to the left, having rocked 11 times.

    """
}

test "a weight and a traced point may be in a hole" {
  text = """
    slope 10
    ledge 300
    start 150

    shape Plugged tile
      hole 20 at 14,14
      outline 0,0 50,0 50,50 0,50
      mass 40
      weight 15 at 14,14
      trace 14,14
      tilt 45
    """

  expect report_on(text) == """
    How odd shapes roll
    A ledge of 300 mm that falls 10° to the right.

    Plugged tile
      4 corners and 1 hole, with the balance point at 22.8,22.8.
      4 resting places:
        edge  from   to     tilt  class    height     lift
        1     0,0    50,0     0°  firm   22.80 mm  8.31 mm
        2     50,0   50,50   90°  firm   27.20 mm  6.96 mm
        3     50,50  0,50   180°  firm   27.20 mm  4.75 mm
        4     0,50   0,0    -90°  firm   22.80 mm  5.83 mm
      From a tilt of 45°: rests on edge 2 at 90° after 0.28 s, 25.9 mm to the right, having rocked back once.

    """
}

test "two holes may touch" {
  text = """
    slope -20
    ledge 300
    start 150

    shape Plate
      outline 0,0 80,0 80,50 0,50
      hole 20 at 20,15
      hole 30 at 40,30
      tilt 70
    """

  expect report_on(text) == """
    How odd shapes roll
    A ledge of 300 mm that falls 20° to the left.

    Plate
      4 corners and 2 holes, with the balance point at 42.11,24.87.
      4 resting places:
        edge  from   to     tilt  class    height      lift
        1     0,0    80,0     0°  firm   24.87 mm  11.13 mm
        2     80,0   80,50   90°  firm   37.89 mm   1.21 mm
        3     80,50  0,50   180°  firm   25.13 mm   8.89 mm
        4     0,50   0,0    -90°  firm   42.11 mm   0.87 mm
      From a tilt of 70°: rests on edge 1 at 0° after 0.26 s, 48.3 mm to the left.

    """
}

// Stops

test "a wheel that doesn't bounce leans as soon as it hits" {
  text = """
    slope 4
    ledge 600
    start 115
    stop right 0

    shape Wheel
      wheel 70
      tilt 0
    """

  expect report_on(text) == """
    How odd shapes roll
    A ledge of 600 mm that falls 4° to the right.
    The right end has a stop with a bounce of 0.

    Wheel
      360 corners, with the balance point at 0,0.
      No resting place.
      From a tilt of 0°: leans on the right stop at 16.67° after 1.75 s, 450 mm to the right.
        First hits the right stop after 1.75 s, at 412 mm/s, 34.9 mm above the ledge.

    """
}

test "a ring hits a stop, and leans there" {
  text = """
    slope 6
    ledge 400
    start 100
    stop right 0

    shape Ring
      wheel 70
      hole 50 at 0,0
      tilt 0
    """

  expect report_on(text) == """
    How odd shapes roll
    A ledge of 400 mm that falls 6° to the right.
    The right end has a stop with a bounce of 0.

    Ring
      360 corners and 1 hole, with the balance point at 0,0.
      No resting place.
      From a tilt of 0°: leans on the right stop at 73.82° after 1.10 s, 265 mm to the right.
        First hits the right stop after 1.10 s, at 415 mm/s, 34.8 mm above the ledge.

    """
}

test "a domino bounces before it leans, and has no hit if it falls the other way" {
  text = """
    slope 0
    ledge 200
    start 140
    stop right

    shape Domino
      outline 0,0 20,0 20,100 0,100
      tilt 15 -20
    """

  expect report_on(text) == """
    How odd shapes roll
    A level ledge of 200 mm.
    The right end has a stop with a bounce of 0.5.

    Domino
      4 corners, with the balance point at 10,50.
      4 resting places:
        edge  from    to      tilt  class       height      lift
        1     0,0     20,0      0°  delicate  50.00 mm   0.99 mm
        2     20,0    20,100   90°  firm      10.00 mm  40.99 mm
        3     20,100  0,100   180°  delicate  50.00 mm   0.99 mm
        4     0,100   0,0     -90°  firm      10.00 mm  40.99 mm
      From a tilt of 15°: leans on the right stop at 39.26° after 0.38 s, 20.6 mm to the right, having rocked 2 times.
        First hits the right stop after 0.23 s, at 431 mm/s, 77.4 mm above the ledge.
      From a tilt of -20°: rests on edge 4 at -90° after 0.25 s, 42.3 mm to the left.

    """
}

test "a weighted wheel comes back from either stop, by that stop's bounce" {
  text = """
    slope 0
    ledge 150
    start 75
    drag 0
    stop right 0.8
    stop left 0.3

    shape Rocker
      wheel 60 12
      weight 300 at 0,-20
      tilt 110 -110
    """

  expect report_on(text) == """
    How odd shapes roll
    A level ledge of 150 mm.
    The left end has a stop with a bounce of 0.3.
    The right end has a stop with a bounce of 0.8.

    Rocker
      12 corners, with the balance point at 0,-15.
      6 resting places:
        edge  from           to             tilt  class       height      lift
        1     -7.76,-28.98   7.76,-28.98      0°  firm      13.98 mm  30.68 mm
        2     7.76,-28.98    21.21,-21.21    30°  delicate  15.99 mm  <0.01 mm
        6     21.21,21.21    7.76,28.98     150°  delicate  41.97 mm  <0.01 mm
        7     7.76,28.98     -7.76,28.98    180°  delicate  43.98 mm   0.68 mm
        8     -7.76,28.98    -21.21,21.21  -150°  delicate  41.97 mm  <0.01 mm
        12    -21.21,-21.21  -7.76,-28.98   -30°  delicate  15.99 mm  <0.01 mm
      From a tilt of 110°: rests on edge 1 at 0° after 0.41 s, 42.9 mm to the left, having rocked 4 times.
        First hits the left stop after 0.19 s, at 551 mm/s, 34.7 mm above the ledge.
      From a tilt of -110°: rests on edge 1 at 0° after 0.67 s, 42.9 mm to the right, having rocked 6 times.
        First hits the right stop after 0.19 s, at 551 mm/s, 34.7 mm above the ledge.

    """
}

test "a block that lands against a stop hits with the top of that edge" {
  text = """
    slope 55
    ledge 100
    start 40
    drag 0
    stop right 0.25

    shape Block
      outline 0,0 40,0 40,40 0,40
      tilt 0
    """

  expect report_on(text) == """
    How odd shapes roll
    A ledge of 100 mm that falls 55° to the right.
    The right end has a stop with a bounce of 0.25.

    Block
      4 corners, with the balance point at 20,20.
      No resting place.
      From a tilt of 0°: leans on the right stop at 90° after 0.25 s, 40 mm to the right, having rocked 2 times.
        First hits the right stop after 0.19 s, at 982 mm/s, 40 mm above the ledge.

    """
}

test "a shape that starts against a stop stays there, and has no hit" {
  text = """
    slope 55
    ledge 100
    start 80
    stop right 1

    shape Block
      outline 0,0 40,0 40,40 0,40
      tilt 0

    shape Plank
      outline 0,0 40,0 40,10 0,10
      tilt 0
    """

  expect report_on(text) == """
    How odd shapes roll
    A ledge of 100 mm that falls 55° to the right.
    The right end has a stop with a bounce of 1.

    Block
      4 corners, with the balance point at 20,20.
      No resting place.
      From a tilt of 0°: stays leaning on the right stop.

    Plank
      4 corners, with the balance point at 20,5.
      2 resting places:
        edge  from   to    tilt  class   height     lift
        1     0,0    40,0    0°  firm   5.00 mm  1.36 mm
        3     40,10  0,10  180°  firm   5.00 mm  1.36 mm
      From a tilt of 0°: stays at rest on edge 1.

    """
}

test "an end with no stop is reached as ever" {
  text = """
    slope -6
    ledge 150
    start 100
    drag 0
    stop right 0.8

    shape Wheel
      wheel 70
      tilt 0
    """

  expect report_on(text) == """
    How odd shapes roll
    A ledge of 150 mm that falls 6° to the left.
    The right end has a stop with a bounce of 0.8.

    Wheel
      360 corners, with the balance point at 0,0.
      No resting place.
      From a tilt of 0°: reaches the left end after 0.54 s, 100.2 mm to the left.

    """
}
