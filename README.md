# How Odd Shapes Roll

Rolls convex outlines along a sloping ledge without slipping. It finds each shape's balance point
and resting places, prints what happens from each starting tilt, and saves an animated SVG with the
paths that its points trace.

    stet build
    tmp/main examples/museum.txt museum.svg

Open museum.svg in a browser. A viewer that can't animate shows the end of each roll.
examples/odd.txt has a wheel that rolls uphill, and one with holes. The exit code is 1 for a mistake
in the scene, 2 for a wrong command line, a scene that can't be read or a file that it won't
overwrite, and 3 if the output couldn't be written.

The picture replaces an ordinary file only if that's empty or begins with `<svg`, as every picture
does. Any other is left untouched, and there's no report. A device such as /dev/null is written to.

## A scene

Lengths are in millimeters, masses in grams and angles in degrees. In an outline, y points up.

    # The ledge comes first, and then the shapes.
    slope 4
    stop right

    shape Weighted toy
      toy 60 96
      weight 300 at 0,-20
      tilt 110 -45

    shape Doorstop
      outline 0,0 80,0 80,10 20,44 0,40
      tilt -60
      trace 80,0 20,44

| For the ledge | Meaning | Default |
|-|-|-|
| `title TEXT` | the heading | |
| `slope DEGREES` | how steeply it falls to the right, or if negative, to the left | 0 |
| `ledge MM` | its length | 3 turns of the largest shape |
| `start MM` | from its left end to each balance point | a quarter of the way down, or the middle if it's level |
| `stop SIDE [BOUNCE]` | a wall at the `left` or `right` end, with a line for each. The bounce is from 0 to 1 | no stops, and a bounce of 0.5 |
| `drag RATE` | how fast turning dies away, per second, besides what each landing costs | 0.8 |
| `time SECONDS` | how long to watch | 20 |
| `slow FACTOR` | plays the picture that many times slower | 1 |

| For a shape | Meaning | Default |
|-|-|-|
| `outline X,Y ...` | its corners in order, either way round, on one line or several | |
| `wheel DIAMETER [CORNERS]` | or a regular polygon around 0,0 | 360 corners |
| `egg WIDTH HEIGHT [CORNERS]` | or an egg around 0,0 | 360 corners |
| `toy WIDTH HEIGHT [CORNERS]` | or a ball around 0,0, with a cone on top | 361 corners |
| `mass GRAMS` | its own mass before drilling, spread evenly | 100 |
| `weight GRAMS at X,Y` | a hidden weight, with a line for each | none |
| `hole DIAMETER at X,Y` | a round hole, drilled right through, with a line for each | none |
| `tilt DEGREES ...` | clockwise, against the ledge. It's let go once from each | 0 |
| `trace X,Y ...` | points to follow, besides the balance point | the farthest corner |

A curve is rolled as a polygon, so a wheel of N corners can rest on slopes up to 180/N degrees, which
is half a degree by default. A close outcome is worth trying again with more corners.

A hole takes away the mass that it covers, and a weight or a traced point may be in one. It may touch
another hole or the outline. It can't overlap a hole, or cut through the outline, which would leave a
dent.

A shape has to be at least 1 mm wide or high, as it's drawn. A wheel, an egg or a toy goes by the
sizes on its line, so `wheel 1` is allowed.

Numbers are read to six decimal places, and can be up to a million either way. An outline of 100,000
corners takes about a second, and so do 200,000 holes. Each hole is checked against each edge, so
10,000 holes in such an outline take about ten. The picture grows with the corners, the holes and
the motion in it, and has no limit: the examples are under two megabytes, but an hour of rocking can
be over a hundred.

## The results

Edges are numbered counterclockwise, and edge 1 begins at the outline's first corner. A resting
place has a **tilt**, which you can give as a starting tilt, the **height** of the balance point
above the ledge, and a **lift**: how far the balance point has to rise before the shape can get to
somewhere lower, or roll a whole turn. It's **firm** if the lift is at least 2% of the height,
**delicate** if it's less, and **on the brink** if the balance point is exactly above a corner.
Corners are rounded to a nanometer, so an exact tie, such as a hexagon on a slope of 30°, can fall
differently on each edge.

A roll ends when the shape rests on an edge, balances on a corner, leans on a stop or reaches an end
that has none, or when the time is up. Its energy is charted as the height that it could lift the
shape. A shape that has turned by a thousandth of a radian before it balances has its fall told, as
for a rest:

    From a tilt of 100°: balances on corner 3 at 120° after 0.15 s, 55.8 mm to the right, until anything touches it.

A **stop** is a flat wall, square to the ledge and taller than any shape. A shape that hits one keeps
its corner on the ledge, and turns back at the bounce times its rate of turning. It **leans** once
its weight presses it there, and it can't turn back by a thousandth of a radian. A shape may start
touching a stop, but not inside it. A roll's first hit has a line of its own, with the touching
point's speed toward the wall and its height above the ledge:

    From a tilt of 15°: leans on the right stop at 39.26° after 0.38 s, 20.6 mm to the right, having rocked 2 times.
      First hits the right stop after 0.23 s, at 431 mm/s, 77.4 mm above the ledge.

NOTES.md has the finer rules, and the ways in which a real shape would differ.

## What's proved, and what's tested

A roll is worked out as a list of poses, each of which is the shape at one moment. The proofs are
about those poses, and take the shape's measurements as given. The measurements, the report and the
picture are only tested, as is the rest of the second list below.

Proved:
- **No file destroyed.** Nothing is written but to a standard stream, or to a path that this run has
  found to be missing, empty, no ordinary file, or a file that begins with `<svg`. Another program
  could still change that file between the look and the save. Which names are standard streams,
  that an old picture is replaced, and the message and exit code for any other file, are only
  tested.
- **No dents.** An outline that's rolled is convex.
- **Holes.** Every hole in a shape that's rolled is within the outline, and no two overlap. Both are
  judged exactly, and touching is allowed. If holes do overlap, the first that overlaps an earlier
  one is found. Naming its line, and how much mass a hole takes away, are only tested.
- **No slipping or skipping.** From each pose to the next, the shape either keeps its corner in the
  same place, or has an edge flat on the ledge and passes the contact to that edge's other end.
  That's the edge's length away, to the nearest nanometer, and passing it moves no point of the
  shape. The count of whole turns changes just when the contact passes between the last corner and
  the first.
- **No sinking.** A shape never turns on a corner by more than the angle that was measured between
  its two edges. That this leaves no corner below the ledge is checked each time that a position is
  worked out. An error of up to a billionth of a radian is put right, and a larger one stops the
  program.
- **No energy gained.** A shape is let go with no motion. As it turns on a corner, it gains no more
  energy of motion than the fall of its balance point gives, and pays for every rise. A landing adds
  none, and leaves the balance point at the same height. The formula for a rise or fall is only
  tested.
- **No energy thrown away during a roll.** With `drag 0`, a turn on a corner loses nothing, except
  that the top of a swing is found to a trillionth of a radian. With any drag, a landing leaves just
  the share of the energy that's been worked out for its edge. That share, and what a drag costs,
  are only tested.
- **Resting places.** The edges that are found are exactly those that the balance point is vertically
  above, and a roll only ends at rest with such an edge flat on the ledge. The corners and the
  balance point are rounded to a nanometer for this, and the slope's sine and cosine to 12 places. A
  place is on the brink just if the balance point is exactly above a corner, and otherwise firm just
  if its lift is at least 2% of its height. Measuring the lift and the height is only tested.
- **The ends of the ledge.** The contact corner is always on the ledge. A shape that reaches an end
  has an edge flat with a corner beyond that end. After any other outcome, an edge that's flat is
  wholly on the ledge. A start is refused just if it would have a contact corner off the ledge, or
  is found to be inside a stop.
- **Stops.** A shape never rolls off an end that has a stop, and never turns past the tilt at which
  it's found to touch one. Finding that tilt is only tested, and so it isn't proved that the whole
  shape stays out of the stop.
- **Hits.** A hit takes no time, doesn't move the shape and adds no energy. With `drag 0`, it leaves
  the energy of motion times the square of that stop's bounce. With a drag, that's only tested.
- **Leaning.** A shape that leans has turned as far as the touch that was found, its weight turns it
  that way, and it isn't flat on a resting place. The formula for which way the weight turns it is
  only tested.
- **Time** never runs backward, and a shape is only said to be still moving once the time is up.

Only tested:
- The measurements that those proofs start from: the balance point, the inertia, the angle at each
  corner (so also that the angles add up to a whole turn), the slope's sine and cosine, and the
  starting pose. Generated shapes are checked against the rules in the room's own coordinates. They
  have holes too, and a drilled plate is compared with a count of the small squares that are left.
- That no part of a shape is inside a stop, and that one that leans touches it. Every corner of
  generated shapes is checked in every pose, to two nanometers. So is which starts are refused.
- The first hit's time, speed and height, and how soon a shape leans.
- The motion. Each turn, landing and hit of a generated shape is compared with a finely stepped
  model, and wheels, rings and rocking blocks with textbook results. Under a heavy drag, a change of
  speed is only checked to within a step or so.
- That a roll ends, and not too soon: a shape is only said to rest once it can't rock visibly, and
  to balance once its balance point is above the corner that it stands on.
- Where a pose puts each point of the shape, beyond its not being below the ledge. The distance in
  the report, the traced paths and the energy chart come from that.
- Lifts and heights, against generated shapes that are laid down edge by edge.
- That the default count of corners is close to the curve, and the slopes that a wheel can rest on.
- That a scene and its mirror image get mirrored answers.
- Reading a scene (including finding an outline's corners and direction, and refusing one that's
  too small), and the report. Its table is read back, and a shape that's started from a tilt in it
  has to lie still. Each outcome's line is read back too, and has to tell of any visible motion.
- The picture. test/picture.py plays the SVG, and checks at and between its frames that no shape
  slips, sinks, floats, enters or overtops a stop, or gets higher than it began, and that each trail
  ends at its point. It also checks that each roll is the report's, with the same shape, start, end,
  distance, time, rocking and first hit, and that each hole has its true size and place, in the
  roll and in the portrait, and hides no mark.
- The portrait. Those of generated shapes are read back, to check that no resting edge's color or
  number hides a hole or a mark, and that each color is seen.
