# Notes

## Open questions
None.

## Rules that must always hold
1. A shape never slips: the corner that it stands on stays put, and the next one lands exactly an
   edge's length away.
2. A shape never sinks into the ledge.
3. A shape never gains energy, and loses only what its landings, its hits and the drag cost.
4. An edge counts as a resting place only if the balance point lies vertically above it, and a shape
   is only said to rest on such an edge.
5. Contact passes between neighboring corners without skipping any.
6. An outline with a dent is refused, and never quietly rolled as some other shape.
7. The picture shows the roll that was worked out, and keeps these rules between its frames too.
8. A shape that's said to reach an end of the ledge has reached that one, and no other outcome has
   it standing beyond an end.
9. A scene and its mirror image get mirrored answers.
10. No part of a shape is ever inside a stop, in the roll or in the picture, even between frames.
11. A hit never makes a shape slip, skip a corner or gain energy, and costs only what its bounce
    says.
12. A shape that's said to lean is touching that stop, and its weight presses it there.
13. A drilled shape balances, rests and rolls as the material that's left would, with its weights.
14. A run never destroys a file that isn't a picture.
15. Nothing that marks a resting edge hides a hole or a mark, and its color is seen itself.

## Other rules
- Each shape rolls alone on its own copy of the ledge, at one scale and by one clock, so shapes
  never collide.
- Each edge lands without bouncing, which costs what it would cost a rigid body, and the drag slows
  the turning in between.
- The ledge grips perfectly on any slope, and holds the shape down where a real one would hop.
  Nothing warns of either, so a plank rests on a slope of 80°.
- A squat shape that would bounce back from a landing stops dead, and then stays or topples.
- A shape that's trapped on an edge is at rest once it can't rock by a twentieth of a degree.
- A shape whose balance point is on a corner can spin there until the drag stops it, and then
  balances.
- A shape that's let go within a billionth of a radian of balancing on a corner stays there.
- A starting tilt that's a resting place's, to the table's two decimal places, lays the shape exactly
  there, even with whole turns added. A tilt with more places is taken as it is.
- A roll reaches an end of the ledge when an edge lands with a corner beyond it. The shape is left
  there in the picture, and doesn't fall. That's so even for a plank with only its last millimeter
  beyond the end, where a real one would lie still.
- A shape whose contact corner would start off the ledge is a mistake in the scene. If it starts on
  an edge, both of that edge's corners count.
- A shape that rests has the whole of its edge on the ledge, but the rest of it may overhang an end.
- A balance point that's exactly above the end of an edge counts as above that edge.
- Corners are rounded to a nanometer, and ties are then judged exactly, with no margin. So
  `wheel 60 6` on `slope 30` has four delicate places, where a true hexagon has six on the brink, and
  on the level it balances from a tilt of 90 but falls from 30.
- A repeated point, or one along a straight edge, isn't a corner and gets no number. But rounding
  can move such a point off the edge, and it may then be refused as a dent.
- That a shape is too small is said after any other mistake in its outline, and before one in a
  weight or a hole. The message names the outline's first line.
- A weight has to be inside its outline or on it, but a traced point may be anywhere.
- A toy always has an odd number of corners, so an even number is raised by one.
- A curve that's too thin to keep its corners apart is refused, whether or not the scene gives their
  count. So `toy 0.01 10` needs a count that's lower than the default.
- A curve is rolled as the polygon that stands for it, so one smooth resting position often shows as
  a few neighboring edges, of which only the lowest, and any that are level with it, can be firm.
- A lift only counts the way to a lower place. So `toy 60 62` on the level is firm on either side,
  with a lift of 1.99 mm, though about 0.3 mm would roll it over to the other.
- For a lift, places whose heights are within 0.0001 mm count as level with each other.
- Neighboring resting edges with the same class, height and lift share a row of the report. It runs
  counterclockwise, so its edges may be "360-2", and its tilts run upward, as in "0° to 359°".
- "Having rocked" counts the times that a shape turned back by a degree or more, from a stop too.
- A file that has something in it, but can't be read, isn't taken for a picture. A link counts as the
  file that it leads to. A mistake in the scene is said before a refusal to overwrite.
- A picture can be sent to /dev/stdout or /dev/stderr, or to their names in /dev/fd and
  /proc/self/fd, even if the shell is adding that stream to a file.
- In a portrait, a resting edge's color and number are outside the outline. A color stands further
  out where a mark or a safer class's color would cover its middle, and a number goes beyond those.
- The balance point's mark may cover a point that's traced there.
- The picture has no size limit, so a 2,001-corner toy that rocks for an hour makes 156 MB.

### Stops
- A shape hits a stop when turning further would take any part of it into the wall. It keeps its
  corner, and turns back at once, at the bounce times its rate of turning.
- If an edge lands just then, the stop comes first: the shape turns back on the corner that it was
  on, and pays for no landing. A sharp corner that lands right at the foot of the wall isn't a hit,
  since the shape can turn further on it.
- Touching is judged to the nearest nanometer: for a start, for an edge that lands just then, and
  for a whole edge against the wall.
- A shape leans once its weight presses it against a stop, and it has too little energy to turn back
  by a thousandth of a radian. That counts the rise of the balance point over every corner on the
  way, and not what landings or the drag would cost.
- If it's then flat on a resting place, it rests there instead. Leaning never makes an edge a
  resting place, and the table ignores stops.
- A start that's inside a stop, or beyond it, is a mistake in the scene. That's said before a start
  off either end, and the left stop is named if the shape is inside both.
- The report gives only a roll's first hit, whichever stop it's on: the touching point's speed toward
  the wall, and its height square to the ledge. If a whole edge touches, that's its top corner. One
  hit is enough, since a shape can't swing back past its start.
- A shape that never turns by a thousandth of a radian has no hit in the report, and if it leans, it
  "stays leaning".
- A traced point that's outside the outline isn't part of the shape, and passes through a stop.
- A stop is drawn as tall as the shape could stand, whether or not it stands so in that roll.

### Holes
- A hole is a true circle, and takes away its area's share of `mass`, which is the mass before
  drilling. Weights keep their full mass.
- A weight, a traced point or the balance point may be in a hole, and is still seen in the picture.
- A hole may touch the outline or another hole, and that's judged exactly. A shape rolls as one
  piece even if it's only joined at such points.
- A hole has to fit the polygon that stands for a curve, so `wheel 70` has no room for `hole 70`.
- A shape's holes are checked for a bad diameter or a center outside the outline, then for an
  overlap, and then for cutting through the outline. The message names the first line with that
  mistake, which for an overlap is the first hole that overlaps an earlier one.
- The report counts holes as it does resting places, as in "1,200 holes".
- Rounding shows in a ring that has thousands of corners and a wall of a few nanometers. Its balance
  point is off by 3 nanometers at 100 mm across, and by meters at a kilometer.
- A hole that's smaller than the mark for a weight or a point shows as a thin ring on that mark.
- The picture's dashed starting position shows the outline alone, without holes.
