# Notes

## Open questions
- **How is energy lost?** The spec doesn't say. Here each edge lands without bouncing, which costs
  what it would cost a rigid body, and a drag that the scene can set slows the turning in between.
- **Does a balance point exactly above the end of an edge count as above it?** Here it does, and
  that resting place is called "on the brink".
- **Is "the same ledge" shared at the same time?** Here each shape rolls alone on its own copy of
  the ledge, at one scale and by one clock, so shapes never collide.

## Rules that must always hold
1. A shape never slips: the corner that it stands on stays put, and the next one lands exactly an
   edge's length away.
2. A shape never sinks into the ledge.
3. A shape never gains energy.
4. An edge counts as a resting place only if the balance point lies vertically above it, and a shape
   is only said to rest on such an edge.
5. Contact passes between neighboring corners without skipping any.
6. An outline with a dent is refused, and never quietly rolled as some other shape.
7. The picture shows the roll that was worked out, and keeps these rules between its frames too.
