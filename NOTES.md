# Notes

## Open questions
None.

## Rules that must always hold
1. A shape never slips, skips a corner or gains energy, even when it hits a stop. The corner that it
   stands on stays put, and the contact passes to a neighbor that's exactly an edge's length away. It
   loses only what its landings and the drag cost, and what the bounce of each hit says.
2. No part of a shape ever sinks into the ledge, or is inside a stop.
3. The picture shows the roll that was worked out, and keeps these rules between its frames too.
4. An edge counts as a resting place only if the balance point lies vertically above it.
5. An outcome is true. A shape that rests is on a resting place. One that leans is touching that
   stop, and its weight presses it there. One that reaches an end has reached that one, and no other
   outcome has it standing beyond an end.
6. An outline with a dent is refused, and never quietly rolled as some other shape.
7. A drilled shape balances, rests and rolls as the material that's left would, with its weights.
8. A scene and its mirror image get mirrored answers.
9. A run never destroys a file that isn't a picture.
10. Nothing that marks a resting edge hides a hole or a mark, and its color is seen itself.

## Other rules
These are the rules that neither SPEC.md nor README.md gives.

### Shapes
- A repeated point, or one along a straight edge, isn't a corner and gets no number. But rounding
  can move such a point off the edge, and it may then be refused as a dent.
- A toy always has an odd number of corners, so an even number is raised by one.
- A curve that's too thin to keep its corners apart is refused, whether or not the scene gives their
  count. So `toy 0.01 10` needs a count that's lower than the default.
- A weight has to be inside its outline or on it. A traced point may be anywhere, and one that's
  outside the outline passes through a stop.
- A hole is a true circle, but has to fit the polygon that stands for a curve, so `wheel 70` has no
  room for `hole 70`. Whether it touches or overlaps is judged exactly.
- A weight that's in a hole keeps its full mass.
- A shape rolls as one piece, even if its holes leave it joined only at points.
- Rounding shows in a ring that has thousands of corners and a wall of a few nanometers. Its balance
  point is off by 3 nanometers at 100 mm across, and by meters at a kilometer.

### Resting places
- Once the corners are rounded, ties are judged with no margin. So `wheel 60 6` on `slope 30` has
  four delicate places, where a true hexagon has six on the brink, and on the level it balances from
  a tilt of 90 but falls from 30.
- One smooth resting position of a curve often shows as a few neighboring edges, of which only the
  lowest, and any that are level with it, can be firm.
- For a lift, a place that's lower by 0.0001 mm or less counts as level, and so isn't a way out.
  `toy 60 62` on the level is firm on either side, with a lift of 1.99 mm, though about 0.3 mm would
  roll it over to the other.
- Stops make no difference to the table of resting places.

### Rolling
- Each shape rolls alone on its own copy of the ledge, at one scale and by one clock, so shapes
  never collide.
- The ledge grips perfectly on any slope, and holds the shape down where a real one would hop.
  Nothing warns of either, so a plank rests on a slope of 80°.
- Each edge lands without bouncing, which costs what it would cost a rigid body. A squat shape that
  would bounce back stops dead, and then stays or topples.
- A starting tilt that's a resting place's, to the table's two decimal places, lays the shape exactly
  there, even with whole turns added. A tilt with more places is taken as it is.
- A shape that's let go within a billionth of a radian of balancing on a corner stays there.
- A shape whose balance point is on a corner can spin there until the drag stops it, and then
  balances.
- A shape that's trapped on an edge is at rest once it can't rock by a twentieth of a degree. That
  edge is wholly on the ledge, but the rest of the shape may overhang an end.
- A shape that reaches an end is left there in the picture, and doesn't fall. Even a plank with only
  its last millimeter beyond the end has reached it, where a real one would lie still.

### Stops
- A shape hits a stop when turning further would take any part of it into the wall, and the hit
  takes no time. A sharp corner that lands right at the foot of the wall isn't a hit.
- If an edge lands just as a shape hits, the stop comes first: the shape turns back on the corner
  that it was on, and pays for no landing.
- Touching is judged to the nearest nanometer: for a start, for an edge that lands just then, and
  for a whole edge against the wall.
- Whether a shape has the energy to turn back from a stop counts the rise of the balance point over
  every corner on the way, and not what landings or the drag would cost.
- A shape that would lean, but is flat on a resting place, rests there instead.

### Mistakes and files
- That a shape is too small is said after any other mistake in its outline, and before one in a
  weight or a hole. The message names the outline's first line.
- A shape's holes are checked for a bad diameter or a center outside the outline, then for an
  overlap, and then for cutting through the outline. The message names the first line with that
  mistake, which for an overlap is the first hole that overlaps an earlier one.
- A shape whose contact corner would start off the ledge is a mistake in the scene. If it starts on
  an edge, both of that edge's corners count.
- A start that's beyond a stop counts as inside it. That's said before a start off either end, and
  the left stop is named if the shape is inside both.
- A mistake in the scene is said before a refusal to overwrite.
- A file that has something in it, but can't be read, isn't taken for a picture. A link counts as the
  file that it leads to.
- A picture can be sent to /dev/stdout or /dev/stderr, or to their names in /dev/fd and
  /proc/self/fd, even if the shell is adding that stream to a file.

### The report
- Counts of holes and of resting places have commas, as in "1,200 holes".
- Neighboring resting edges with the same class, height and lift share a row. It runs
  counterclockwise, so its edges may be "360-2", and its tilts run upward, as in "0° to 359°".
- "Having rocked" counts the times that a shape turned back by a degree or more, from a stop too.
- Only a roll's first hit is given, even with two stops. Its height is measured square to the ledge,
  and if a whole edge touches, it's that of the top corner.
- A shape that never turns by a thousandth of a radian has no hit in the report, and if it leans, it
  "stays leaning".

### The picture
- In a portrait, a resting edge's color and number are outside the outline. A color stands further
  out where a mark or a safer class's color would cover its middle, and a number goes beyond those.
- The balance point's mark may cover a point that's traced there.
- A hole hides no mark that's in it, and one that's smaller than the mark shows as a thin ring on it.
- The dashed starting position shows the outline alone, without holes.
- A stop is drawn as tall as the shape could stand, whether or not it stands so in that roll.
