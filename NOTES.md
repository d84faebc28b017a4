# Notes

## Open questions
- **How is energy lost?** The spec doesn't say. Here each edge lands without bouncing, which costs
  what it would cost a rigid body, and a drag that the scene can set slows the turning in between.
- **Does a balance point exactly above the end of an edge count as above it?** Here it does, and
  that resting place is called "on the brink".
- **Is "the same ledge" shared at the same time?** Here each shape rolls alone on its own copy of
  the ledge, at one scale and by one clock, so shapes never collide.
- **Should a tie allow for rounding?** Here corners are rounded to a nanometer, and then judged
  exactly. So `wheel 60 6` on `slope 30` has four delicate places, where a true hexagon has six on
  the brink, and on the level it balances from a tilt of 90 but falls from 30. A margin would mend
  that, but would list edges that the balance point isn't quite above. Likewise, a rounded point
  along a straight edge can be refused as a dent.
- **Is a place firm if a nudge moves the shape to another of the same height?** Here it can be, as
  a lift only counts the way to a lower place. So `toy 60 62` on the level is firm on either side,
  with a lift of 2.01 mm, though about 0.3 mm would roll it over to the other.
- **Should a shape that sticks out over an end stay there?** Here the roll "reaches the end" even
  if a plank lands with only its last millimeter beyond it, where a real one would lie still.
- **Should it warn where a real shape would slide or hop?** Here it doesn't, so a plank rests on a
  slope of 80°.
- **Should the picture have a size limit?** Here it has none, and a 2,001-corner toy that rocks for
  an hour makes 156 MB. A limit would have to refuse the scene or cut the roll short.

## Rules that must always hold
1. A shape never slips: the corner that it stands on stays put, and the next one lands exactly an
   edge's length away.
2. A shape never sinks into the ledge.
3. A shape never gains energy, and loses only what its landings and the drag cost.
4. An edge counts as a resting place only if the balance point lies vertically above it, and a shape
   is only said to rest on such an edge.
5. Contact passes between neighboring corners without skipping any.
6. An outline with a dent is refused, and never quietly rolled as some other shape.
7. The picture shows the roll that was worked out, and keeps these rules between its frames too.
8. A shape that's said to reach an end of the ledge has reached that one, and no other outcome has
   it standing beyond an end.
9. A scene and its mirror image get mirrored answers.

## Other rules
- The ledge grips perfectly on any slope, and holds the shape down where a real one would hop.
- A squat shape that would bounce back from a landing stops dead, and then stays or topples.
- A shape that's trapped on an edge is at rest once it can't rock by a twentieth of a degree.
- A shape whose balance point is on a corner can spin there until the drag stops it, and then
  balances.
- A shape that's let go within a billionth of a radian of balancing on a corner stays there.
- A starting tilt that's a resting place's, to the table's two decimal places, lays the shape exactly
  there, even with whole turns added. A tilt with more places is taken as it is.
- A roll reaches an end of the ledge when an edge lands with a corner beyond it. The shape is left
  there in the picture, and doesn't fall.
- A shape whose contact corner would start off the ledge is a mistake in the scene. If it starts on
  an edge, both of that edge's corners count.
- A shape that rests has the whole of its edge on the ledge, but the rest of it may overhang an end.
- A repeated point, or one along a straight edge, isn't a corner and gets no number.
- A weight has to be inside its outline or on it, but a traced point may be anywhere.
- A toy always has an odd number of corners, so an even number is raised by one.
- A curve is rolled as the polygon that stands for it, so one smooth resting position often shows as
  a few neighboring edges, of which only the lowest, and any that are level with it, can be firm.
- For a lift, places whose heights are within 0.0001 mm count as level with each other.
- Neighboring resting edges with the same class, height and lift share a row of the report. It runs
  counterclockwise, so its edges may be "72-2", and its tilts run upward, as in "0° to 355°".
- "Having rocked" counts the times that a shape turned back by a degree or more.
- The picture replaces any file of its name, apart from the scene itself.
