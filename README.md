# How Odd Shapes Roll

Rolls convex outlines along a sloping ledge without slipping. It finds each shape's balance point
and resting places, prints what happens from each starting tilt, and saves an animated SVG with the
paths that its points trace.

    stet build
    tmp/main examples/museum.txt museum.svg

Open museum.svg in a browser. A viewer that can't animate shows the end of each roll.
examples/odd.txt has a wheel that rolls uphill. The exit code is 1 for a mistake in the scene, 2 for
a wrong command line or a scene that can't be read, and 3 if the output couldn't be written.

## A scene

Lengths are in millimeters, masses in grams and angles in degrees. In an outline, y points up.

    # The ledge comes first, and then the shapes.
    slope 4

    shape Weighted toy
      toy 60 96
      weight 300 at 0,-20
      tilt 110 -45

    shape Doorstop
      outline 0,0 80,0 80,10 20,44 0,40
      tilt -60
      trace 80,0 20,44

| For the ledge | Meaning | Default |
|-|-|-|
| `title TEXT` | the heading | |
| `slope DEGREES` | how steeply it falls to the right, or if negative, to the left | 0 |
| `ledge MM` | its length | 3 turns of the largest shape |
| `start MM` | from its left end to each balance point | a quarter of the way down, or the middle if it's level |
| `drag RATE` | how fast turning dies away, per second, besides what each landing costs | 0.8 |
| `time SECONDS` | how long to watch | 20 |
| `slow FACTOR` | plays the picture that many times slower | 1 |

| For a shape | Meaning | Default |
|-|-|-|
| `outline X,Y ...` | its corners in order, either way round, on one line or several | |
| `wheel DIAMETER [CORNERS]` | or a regular polygon around 0,0 | 72 corners |
| `egg WIDTH HEIGHT [CORNERS]` | or an egg around 0,0 | 72 corners |
| `toy WIDTH HEIGHT [CORNERS]` | or a ball around 0,0, with a cone on top | 73 corners |
| `mass GRAMS` | its own mass, spread evenly | 100 |
| `weight GRAMS at X,Y` | a hidden weight, with a line for each | none |
| `tilt DEGREES ...` | clockwise, against the ledge. It's let go once from each | 0 |
| `trace X,Y ...` | points to follow, besides the balance point | the farthest corner |

Numbers are read to six decimal places, and can be up to a million either way. An outline of 20,000
corners takes a second or two, and one of 100,000 about half a minute. The picture grows with the
motion in it: the examples are under a megabyte, but an hour of rocking is over a hundred.

## The results

Edges are numbered counterclockwise, and edge 1 begins at the outline's first corner. A resting
place has a **tilt**, which you can give as a starting tilt, the **height** of the balance point
above the ledge, and a **lift**: how far the balance point has to rise before the shape can get to
somewhere lower, or roll right over. It's **firm** if the lift is at least 2% of the height,
**delicate** if it's less, and **on the brink** if the balance point is exactly above a corner.

A roll ends when the shape rests on an edge, balances on a corner or reaches an end of the ledge, or
when the time is up. Its energy is charted as the height that it could lift the shape.

## What's proved, and what's tested

Proved, for every roll that's worked out:
- **No dents.** An outline that's rolled is convex.
- **No slipping or skipping.** From each pose to the next, the shape either keeps its corner in the
  same place, or has an edge flat on the ledge and passes to that edge's other end, the edge's length
  away.
- **No sinking.** A shape never turns past either edge beside its corner, and no corner is below a
  ledge whose direction is between those two edges.
- **No energy gained.** A landing never adds energy of motion, and a turn leaves no more than there
  was, plus the fall of the balance point or less its rise.
- **Resting places.** The edges that are found are exactly those that the balance point is vertically
  above, and a roll only ends at rest with such an edge flat on the ledge. The balance point is
  rounded to a nanometer for this, and the slope's sine and cosine to 12 places.

Only tested:
- The measurements that those proofs start from: the balance point, each edge's length, the angle at
  each corner and the rise in a turn. Generated shapes are checked against the rules in the room's
  own coordinates.
- The timing, against textbook results for wheels and rocking blocks, and that a shape settles.
- The classes, reading a scene (including finding an outline's corners and direction), and the report.
- The picture. test/picture.py plays the SVG, and checks at and between its frames that no shape
  slips, sinks or floats, and that each trail ends at its point.
