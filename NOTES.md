# Notes

## Open questions
- **How is energy lost?** The spec doesn't say. Here each edge lands without bouncing, which costs
  what it would cost a rigid body, and a drag that the scene can set slows the turning in between.
- **Does a balance point exactly above the end of an edge count as above it?** Here it does, and
  that resting place is called "on the brink".
- **Is "the same ledge" shared at the same time?** Here each shape rolls alone on its own copy of
  the ledge, at one scale and by one clock, so shapes never collide.

## Rules that must always hold
1. A shape never slips: the corner that it stands on stays put, and the next one lands exactly an
   edge's length away.
2. A shape never sinks into the ledge.
3. A shape never gains energy, and loses only what its landings and the drag cost.
4. An edge counts as a resting place only if the balance point lies vertically above it, and a shape
   is only said to rest on such an edge.
5. Contact passes between neighboring corners without skipping any.
6. An outline with a dent is refused, and never quietly rolled as some other shape.
7. The picture shows the roll that was worked out, and keeps these rules between its frames too.
8. A shape that's said to reach an end of the ledge has reached that one, and no other outcome has
   it standing beyond an end.
9. A scene and its mirror image get mirrored answers.

## Other rules
- The ledge grips perfectly on any slope, and holds the shape down where a real one would hop.
- A squat shape that would bounce back from a landing stops dead, and then stays or topples.
- A shape that's trapped on an edge is at rest once it can't rock by a twentieth of a degree.
- A shape whose balance point is on a corner can spin there until the drag stops it, and then
  balances.
- A shape that's let go within a billionth of a radian of balancing on a corner stays there.
- A starting tilt that's a resting place's, to the table's two decimal places, lays the shape exactly
  there, even with whole turns added. A tilt with more places is taken as it is.
- A roll reaches an end of the ledge when an edge lands with a corner beyond it. The shape is left
  there in the picture, and doesn't fall.
- A shape whose contact corner would start off the ledge is a mistake in the scene. If it starts on
  an edge, both of that edge's corners count.
- A shape that rests has the whole of its edge on the ledge, but the rest of it may overhang an end.
- A repeated point, or one along a straight edge, isn't a corner and gets no number.
- A weight has to be inside its outline or on it, but a traced point may be anywhere.
- A toy always has an odd number of corners, so an even number is raised by one.
- A curve is rolled as the polygon that stands for it, so one smooth resting position often shows as
  a few neighboring edges, of which only the lowest can be firm.
- Neighboring resting edges with the same class, height and lift share a row of the report. It runs
  counterclockwise, so its edges may be "72-2", and its tilts run upward, as in "0° to 355°".
- "Having rocked" counts the times that a shape turned back by a degree or more.
- The picture replaces any file of its name, apart from the scene itself.
