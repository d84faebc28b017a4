// Whole reports on scenes with stops, as their owner worked them out.
import ./scenes { report_on, study_of }

test "a wheel that doesn't bounce leans as soon as it hits" {
  text = """
    slope 4
    ledge 600
    start 115
    stop right 0

    shape Wheel
      wheel 70
      tilt 0
    """

  expect report_on(text) == """
    How odd shapes roll
    A ledge of 600 mm that falls 4° to the right.
    The right end has a stop with a bounce of 0.

    Wheel
      360 corners, with the balance point at 0,0.
      No resting place.
      From a tilt of 0°: leans on the right stop at 16.67° after 1.75 s, 450 mm to the right.
        First hits the right stop after 1.75 s, at 412 mm/s, 34.9 mm above the ledge.

    """
}

test "a domino bounces before it leans, and has no hit if it falls the other way" {
  text = """
    slope 0
    ledge 200
    start 140
    stop right

    shape Domino
      outline 0,0 20,0 20,100 0,100
      tilt 15 -20
    """

  expect report_on(text) == """
    How odd shapes roll
    A level ledge of 200 mm.
    The right end has a stop with a bounce of 0.5.

    Domino
      4 corners, with the balance point at 10,50.
      4 resting places:
        edge  from    to      tilt  class       height      lift
        1     0,0     20,0      0°  delicate  50.00 mm   0.99 mm
        2     20,0    20,100   90°  firm      10.00 mm  40.99 mm
        3     20,100  0,100   180°  delicate  50.00 mm   0.99 mm
        4     0,100   0,0     -90°  firm      10.00 mm  40.99 mm
      From a tilt of 15°: leans on the right stop at 39.26° after 0.38 s, 20.6 mm to the right, having rocked 2 times.
        First hits the right stop after 0.23 s, at 431 mm/s, 77.4 mm above the ledge.
      From a tilt of -20°: rests on edge 4 at -90° after 0.25 s, 42.3 mm to the left.

    """
}

test "a weighted wheel comes back from either stop, by that stop's bounce" {
  text = """
    slope 0
    ledge 150
    start 75
    drag 0
    stop right 0.8
    stop left 0.3

    shape Rocker
      wheel 60 12
      weight 300 at 0,-20
      tilt 110 -110
    """

  expect report_on(text) == """
    How odd shapes roll
    A level ledge of 150 mm.
    The left end has a stop with a bounce of 0.3.
    The right end has a stop with a bounce of 0.8.

    Rocker
      12 corners, with the balance point at 0,-15.
      6 resting places:
        edge  from           to             tilt  class       height      lift
        1     -7.76,-28.98   7.76,-28.98      0°  firm      13.98 mm  30.68 mm
        2     7.76,-28.98    21.21,-21.21    30°  delicate  15.99 mm  <0.01 mm
        6     21.21,21.21    7.76,28.98     150°  delicate  41.97 mm  <0.01 mm
        7     7.76,28.98     -7.76,28.98    180°  delicate  43.98 mm   0.68 mm
        8     -7.76,28.98    -21.21,21.21  -150°  delicate  41.97 mm  <0.01 mm
        12    -21.21,-21.21  -7.76,-28.98   -30°  delicate  15.99 mm  <0.01 mm
      From a tilt of 110°: rests on edge 1 at 0° after 0.41 s, 42.9 mm to the left, having rocked 4 times.
        First hits the left stop after 0.19 s, at 551 mm/s, 34.7 mm above the ledge.
      From a tilt of -110°: rests on edge 1 at 0° after 0.67 s, 42.9 mm to the right, having rocked 6 times.
        First hits the right stop after 0.19 s, at 551 mm/s, 34.7 mm above the ledge.

    """
}

test "a block that lands against a stop hits with the top of that edge" {
  text = """
    slope 55
    ledge 100
    start 40
    drag 0
    stop right 0.25

    shape Block
      outline 0,0 40,0 40,40 0,40
      tilt 0
    """

  expect report_on(text) == """
    How odd shapes roll
    A ledge of 100 mm that falls 55° to the right.
    The right end has a stop with a bounce of 0.25.

    Block
      4 corners, with the balance point at 20,20.
      No resting place.
      From a tilt of 0°: leans on the right stop at 90° after 0.25 s, 40 mm to the right, having rocked 2 times.
        First hits the right stop after 0.19 s, at 982 mm/s, 40 mm above the ledge.

    """
}

test "a shape that starts against a stop stays there, and has no hit" {
  text = """
    slope 55
    ledge 100
    start 80
    stop right 1

    shape Block
      outline 0,0 40,0 40,40 0,40
      tilt 0

    shape Plank
      outline 0,0 40,0 40,10 0,10
      tilt 0
    """

  expect report_on(text) == """
    How odd shapes roll
    A ledge of 100 mm that falls 55° to the right.
    The right end has a stop with a bounce of 1.

    Block
      4 corners, with the balance point at 20,20.
      No resting place.
      From a tilt of 0°: stays leaning on the right stop.

    Plank
      4 corners, with the balance point at 20,5.
      2 resting places:
        edge  from   to    tilt  class   height     lift
        1     0,0    40,0    0°  firm   5.00 mm  1.36 mm
        3     40,10  0,10  180°  firm   5.00 mm  1.36 mm
      From a tilt of 0°: stays at rest on edge 1.

    """
}

test "an end with no stop is reached as ever" {
  text = """
    slope -6
    ledge 150
    start 100
    drag 0
    stop right 0.8

    shape Wheel
      wheel 70
      tilt 0
    """

  expect report_on(text) == """
    How odd shapes roll
    A ledge of 150 mm that falls 6° to the left.
    The right end has a stop with a bounce of 0.8.

    Wheel
      360 corners, with the balance point at 0,0.
      No resting place.
      From a tilt of 0°: reaches the left end after 0.54 s, 100.2 mm to the left.

    """
}

test "a hit that's too small to see isn't reported" {
  text = "slope 55\nledge 100\nstart 79.99\nstop right\nshape Block\noutline 0,0 40,0 40,40 0,40"
  expect study_of(text).runs[0].roll.first_hit is not none
  expect report_on(text).ends_with("From a tilt of 0°: stays leaning on the right stop.\n")
}
