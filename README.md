# How Odd Shapes Roll

This program shows how a flat shape rolls, rocks and comes to rest on a sloping ledge. It's for
someone, such as a museum's exhibit designer, who wants to compare an egg, a wheel and a weighted toy
before making them. A shape can have any outline that has no dents, and it never slips.

You describe the ledge and the shapes in a text file, which is called a scene. The program prints a
report of where each shape can rest and what it does when it's let go. It also saves an animated
picture of each roll, with the paths that the shape's points trace.

## An example

This scene is in examples/domino.txt:

    # A domino on a level ledge, with a wall at the right end.
    ledge 200
    start 140
    stop right

    shape Domino
      outline 0,0 20,0 20,100 0,100
      tilt 15 -20  # It's let go twice.

Build the program, and then give it the scene and a name for the picture:

    stet build
    tmp/main examples/domino.txt domino.svg

It prints this report, in which the balance point is the shape's center of gravity:

    How odd shapes roll
    A level ledge of 200 mm.
    The right end has a stop with a bounce of 0.5.

    Domino
      4 corners, with the balance point at 10,50.
      4 resting places:
        edge  from    to      tilt  class       height      lift
        1     0,0     20,0      0°  delicate  50.00 mm   0.99 mm
        2     20,0    20,100   90°  firm      10.00 mm  40.99 mm
        3     20,100  0,100   180°  delicate  50.00 mm   0.99 mm
        4     0,100   0,0     -90°  firm      10.00 mm  40.99 mm
      From a tilt of 15°: leans on the right stop at 39.26° after 0.38 s, 20.6 mm to the right, having rocked 2 times.
        First hits the right stop after 0.23 s, at 431 mm/s, 77.4 mm above the ledge.
      From a tilt of -20°: rests on edge 4 at -90° after 0.25 s, 42.3 mm to the left.

Open domino.svg in a browser to watch both rolls. A viewer that can't animate shows the end of each.
For more, examples/museum.txt has an egg, a wheel and a weighted toy, and examples/odd.txt has a wheel
that rolls uphill and one with holes.

The picture replaces an ordinary file only if that's empty or begins with `<svg`, as every picture
does. Any other is left untouched, and there's no report. A device such as /dev/null is written to.

The exit code is 1 for a mistake in the scene. It's 2 for a wrong command line, a scene that can't be
read or a file that won't be overwritten, and 3 if the output couldn't be written.

## Writing a scene

The ledge's lines come first. Each shape then begins with `shape NAME`, and its own lines follow.
Lengths are in millimeters, masses in grams and angles in degrees. In an outline, y points up.

A line that starts with `#` is a comment. In the middle of a line, a lone `#` begins a comment, so
`title Room # 4` gives the heading "Room", while `title Room #4` gives "Room #4".

| For the ledge | Meaning | Default |
|-|-|-|
| `title TEXT` | the heading | |
| `slope DEGREES` | how steeply it falls to the right, or if negative, to the left | 0 |
| `ledge MM` | its length | 3 turns of the largest shape |
| `start MM` | from its left end to each balance point | a quarter of the way down, or the middle if it's level |
| `stop SIDE [BOUNCE]` | a wall at the `left` or `right` end, with a line for each. The bounce is from 0 to 1 | no stops, and a bounce of 0.5 |
| `drag RATE` | how fast turning dies away, per second, besides what each landing costs | 0.8 |
| `time SECONDS` | how long to watch | 20 |
| `slow FACTOR` | plays the picture that many times slower | 1 |

| For a shape | Meaning | Default |
|-|-|-|
| `outline X,Y ...` | its corners in order, either way round, on one line or several | |
| `wheel DIAMETER [CORNERS]` | or a regular polygon around 0,0 | 360 corners |
| `egg WIDTH HEIGHT [CORNERS]` | or an egg around 0,0 | 360 corners |
| `toy WIDTH HEIGHT [CORNERS]` | or a ball around 0,0, with a cone on top | 361 corners |
| `mass GRAMS` | its own mass before drilling, spread evenly | 100 |
| `weight GRAMS at X,Y` | a hidden weight, with a line for each | none |
| `hole DIAMETER at X,Y` | a round hole, drilled right through, with a line for each | none |
| `tilt DEGREES ...` | clockwise, against the ledge. It's let go once from each | 0 |
| `trace X,Y ...` | points to follow, besides the balance point | the farthest corner |

A curve is rolled as a polygon, so a wheel of N corners can rest on slopes up to 180/N degrees, which
is half a degree by default. A close outcome is worth trying again with more corners.

A hole takes away the mass that it covers, and a weight or a traced point may be in one. It may touch
another hole or the outline. It can't overlap a hole, or cut through the outline, which would leave a
dent.

A shape has to be at least 1 mm wide or high, as it's drawn. A wheel, an egg or a toy goes by the
sizes on its line, so `wheel 1` is allowed.

## The results

Edges are numbered counterclockwise, and edge 1 begins at the outline's first corner. A resting
place has a **tilt**, which you can give as a starting tilt, the **height** of the balance point
above the ledge, and a **lift**: how far the balance point has to rise before the shape can get to
somewhere lower, or roll a whole turn. It's **firm** if the lift is at least 2% of the height,
**delicate** if it's less, and **on the brink** if the balance point is exactly above a corner.
Corners are rounded to a nanometer, so an exact tie, such as a hexagon on a slope of 30°, can fall
differently on each edge.

A roll ends when the shape rests on an edge, balances on a corner, leans on a stop or reaches an end
that has none, or when the time is up. Its energy is charted as the height that it could lift the
shape. A shape that has turned by a thousandth of a radian before it balances has its fall told, as
for a rest:

    From a tilt of 100°: balances on corner 3 at 120° after 0.15 s, 55.8 mm to the right, until anything touches it.

A **stop** is a flat wall, square to the ledge and taller than any shape. A shape that hits one keeps
its corner on the ledge, and turns back at the bounce times its rate of turning. It **leans** once
its weight presses it there, and it can't turn back by a thousandth of a radian. A shape may start
touching a stop, but not inside it. A roll's first hit has a line of its own, with the touching
point's speed toward the wall and its height above the ledge, as in the domino's report above.

NOTES.md has the finer rules, and the ways in which a real shape would differ.

## Limits

Numbers are read to six decimal places, and can be up to a million either way. An outline of 100,000
corners takes about a second, and so do 200,000 holes. Each hole is checked against each edge, so
10,000 holes in such an outline take about ten. The picture grows with the corners, the holes and
the motion in it, and has no limit: the examples are under two megabytes, but an hour of rocking can
be over a hundred.

## What's proved, and what's only tested

The program works out a roll as a series of moments. The compiler proves the rules below for every
scene, at each of those moments. The proofs take the shape's measurements as given, and they don't
cover the report or the picture.

- **Only a picture is overwritten.** The program writes only to a standard stream, or to a path that
  it has found to be missing, empty, not an ordinary file, or a picture. Another program could still
  change that file before it's saved. Which names are standard streams is only tested.
- **A shape that's rolled has no dents.** Its holes are within its outline, and don't overlap.
- **A shape never slips or skips a corner.** It stands on one corner until an edge lands, and then on
  that edge's other end, which is the edge's length away to the nearest nanometer.
- **A shape never turns on a corner by more than the angle that was measured there.** That no corner
  is then below the ledge is checked as the program runs. An error of up to a billionth of a radian
  is put right, and a larger one stops the program.
- **A shape starts still, and never gains energy.** With `drag 0`, a hit costs just what its bounce
  says, and turning costs nothing, except that the top of a swing is found to a trillionth of a
  radian. The formula for a rise or fall, and what a landing or a drag costs, are only tested.
- **The resting places are just the edges that the balance point is vertically above,** and a shape
  only rests on one of those. For this, points are rounded to a nanometer, and the slope's sine and
  cosine to 12 places. Each place has the right class for the lift and height that were measured.
- **The corner that a shape stands on is always on the ledge.** A shape only reaches an end when an
  edge is flat with a corner beyond that end, and never if there's a stop there.
- **A shape never turns past the tilt at which it's found to touch a stop.** It only leans once it
  has turned that far, and its weight turns it that way. Finding that tilt, and which way the weight
  turns it, are only tested, so it isn't proved that the whole shape stays out of the stop.
- **Time never runs backward,** and a shape is only said to be still moving once the time is up.

These are only tested, mostly on generated shapes:

- The measurements are checked by other methods. They include the balance point, the inertia, the
  angles at the corners, the starting position, and each resting place's lift and height.
- The motion is compared with a finely stepped model, and with textbook results. Under a heavy drag,
  a change of speed is only checked to within a step or so.
- Tests check that a roll ends, and not too soon, that no corner is inside a stop by more than two
  nanometers, and that a scene and its mirror image get mirrored answers.
- Reading a scene, the messages, the exit codes and the report are tested on examples. The table of
  resting places and each outcome's line are also read back, and checked against the roll.
- The picture is played back, and checked against the report and the rules, even between its frames.
  The upright drawing of each shape is checked for a color or a number that hides a hole or a mark.

To run the proofs and the tests, use `stet prove` and `stet test --scripts`.
