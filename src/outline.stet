// Outlines with no dents. Edge i runs from corner i to the next corner, counterclockwise.
import ./geometry { Point, forward, leftward, next, previous, to_mm }

pub type Outline { pub readonly corners: List<Point> }
  claim @corners.size >= 3
  claim is_convex(@corners)

// Whichever edge lies on the ledge, every other corner is clear above it.
spec fn is_convex(corners: [Point]) -> Bool {
  every edge in 0..corners.size { clears_edge(corners, edge, corners.size) }
}

// The first `count` corners, apart from the edge's own two, are on the inner side of the edge.
spec fn clears_edge(corners: [Point], edge: Int, count: Int) -> Bool {
  require 0 <= edge < corners.size, count <= corners.size

  end = if edge == corners.size - 1 { 0 } else { edge + 1 }
  every other in 0..count {
    other == edge
      or other == end
      or is_counterclockwise(corners[edge], corners[end], corners[other])
  }
}

spec fn is_counterclockwise(a: Point, b: Point, c: Point) -> Bool {
  a.x * b.y + b.x * c.y + c.x * a.y > a.y * b.x + b.y * c.x + c.y * a.x
}

// If a line through a corner, in the direction x,y, has neither of that corner's neighbors below
// it, then it has no corner below it.
pub proof fn stays_above_ledge(outline: Outline, corner: Int, other: Int, x: Int, y: Int) {
  require 0 <= corner < outline.corners.size, 0 <= other < outline.corners.size

  spec count = outline.corners.size
  spec before = outline.corners[previous(corner, count)]
  spec here = outline.corners[corner]
  spec after = outline.corners[next(corner, count)]
  spec point = outline.corners[other]
  spec early = x * (after.y - here.y) - y * (after.x - here.x)
  spec late = x * (before.y - here.y) - y * (before.x - here.x)
  spec above = x * (point.y - here.y) - y * (point.x - here.x)
  claim if early >= 0 and late >= 0 { above >= 0 }

  prove clears_edge(outline.corners, corner, count)
  prove leftward(before, here, point) >= 0
  prove leftward(here, after, point) >= 0
  prove leftward(before, here, after) > 0

  // The line's direction is a blend of the directions of the two edges.
  prove leftward(before, here, after) * above
    == early * leftward(before, here, point) + late * leftward(here, after, point)
}

pub type Flaw = no_area | dent(Point)

// Takes the points in either direction. Repeats of a point, and points along a straight edge,
// aren't corners and are left out.
pub fn Outline.new(points: [Point]) -> Outline {
  var corners = without_straight_points(without_repeats(points))
  if is_clockwise(corners) { corners[1..].reverse() }
  Outline.of_corners(corners)
}

fn Outline.of_corners(take corners: List<Point>) -> Outline {
  claim succeeds == (old corners.size >= 3 and is_convex(old corners))
  claim if succeeds { result.corners == old corners }

  count = corners.size
  if count < 3 { fail Flaw.no_area }

  // A corner that turns the wrong way is the most useful one to name, so those are looked for
  // first.
  for edge in 0..count {
    invariant every done in 0..min(edge, count - 2) { in_turn(corners, done, done + 1, done + 2) }

    end = next(edge, count)
    if not is_inside_edge(corners, edge, next(end, count)) { fail Flaw.dent(corners[end]) }
  }

  // An outline can turn left at every corner and still cross itself, as a star does. It can't if
  // the other corners are all inside the first edge, and the first corner sees them in order.
  for other in 2..count {
    invariant every done in 2..other { in_turn(corners, 0, 1, done) }

    if not is_inside_edge(corners, 0, other) { fail Flaw.dent(corners[other]) }
  }

  for edge in 1..count - 1 {
    invariant every done in 1..edge { in_turn(corners, 0, done, done + 1) }

    if not is_inside_edge(corners, edge, 0) { fail Flaw.dent(corners[edge]) }
  }

  proof fan_is_convex(corners)
  Outline { corners }
}

fn is_inside_edge(corners: [Point], edge: Int, other: Int) -> Bool {
  require 0 <= edge < corners.size, 0 <= other < corners.size
  claim result
    == is_counterclockwise(corners[edge], corners[next(edge, corners.size)], corners[other])

  leftward(corners[edge], corners[next(edge, corners.size)], corners[other]) > 0
}

fn without_repeats(points: [Point]) -> List<Point> {
  var distinct = copy points
  distinct.dedup()
  if distinct.size > 1 and distinct[0] == distinct[distinct.size - 1] { _ = distinct.pop() }
  distinct
}

fn without_straight_points(points: [Point]) -> List<Point> {
  var corners = List<Point>()
  for index, point in points {
    before = points[previous(index, points.size)]
    after = points[next(index, points.size)]
    is_between = leftward(before, after, point) == 0 and forward(point, before, after) < 0
    if not is_between { corners.push(point) }
  }

  corners
}

// Judged at the leftmost corner, which can't be part of a dent.
fn is_clockwise(corners: [Point]) -> Bool {
  at = corners.find_min_by(corner => (corner.x, corner.y)) else return false
  leftward(corners[previous(at, corners.size)], corners[at], corners[next(at, corners.size)]) < 0
}

pub fn Outline.size(self) -> Int { @corners.size }

// The two ends of an edge. When it lies on the ledge, the first is on the left.
pub fn Outline.edge(self, index: Int) -> (Point, Point) {
  require 0 <= index < @corners.size

  (@corners[index], @corners[next(index, @corners.size)])
}

// A point on the outline itself counts as inside.
pub fn Outline.contains(self, point: Point) -> Bool {
  for index in 0..@size() {
    (from, to) = @edge(index)
    if leftward(from, to, point) < 0 { return false }
  }

  true
}

// In millimeters.
pub fn Outline.perimeter(self) -> F64 {
  var total = 0.0
  for index in 0..@size() {
    (from, to) = @edge(index)
    total += from.toward(to).length()
  }

  total
}

// From the least of the corners' coordinates to the greatest, in millimeters.
pub fn Outline.extent(self, coordinate: fn(Point) -> Int) -> F64 {
  values = @corners.map(corner => coordinate(corner))
  (some(least), some(greatest)) = (values.min(), values.max()) else panic("an outline has corners")
  to_mm(greatest - least)
}

// What `of_corners` checks. The rest of this file proves that it's enough.
spec fn is_fan(corners: [Point]) -> Bool {
  corners.size >= 3
    and (every edge in 0..corners.size - 2 { in_turn(corners, edge, edge + 1, edge + 2) })
    and (every other in 2..corners.size { in_turn(corners, 0, 1, other) })
    and every edge in 1..corners.size - 1 { in_turn(corners, 0, edge, edge + 1) }
}

spec fn in_turn(corners: [Point], a: Int, b: Int, c: Int) -> Bool {
  0 <= a < b < c < corners.size and is_counterclockwise(corners[a], corners[b], corners[c])
}

proof fn fan_is_convex(corners: [Point]) {
  require is_fan(corners)
  claim is_convex(corners)

  spec last = corners.size - 1
  prove every edge in 0..corners.size { clears_edge(corners, edge, corners.size) } by {
    if edge == last {
      prove every other in 1..last { in_turn(corners, 0, other, last) } by {
        first_sees_in_order(corners, other, last)
      }
    } else {
      prove every other in 0..edge { in_turn(corners, other, edge, edge + 1) } by {
        clears_earlier(corners, edge, other)
      }

      prove every other in edge + 2..corners.size { in_turn(corners, edge, edge + 1, other) } by {
        clears_later(corners, edge, other)
      }
    }
  }
}

proof fn first_sees_in_order(corners: [Point], a: Int, b: Int) {
  require is_fan(corners), 0 < a < b < corners.size
  decreases b
  claim in_turn(corners, 0, a, b)

  if 1 < a < b - 1 {
    first_sees_in_order(corners, a, b - 1)
    rays(corners[0], corners[1], corners[a], corners[b - 1], corners[b])
  }
}

proof fn clears_later(corners: [Point], edge: Int, other: Int) {
  require is_fan(corners), 0 <= edge, edge + 1 < other < corners.size
  decreases other - edge
  claim in_turn(corners, edge, edge + 1, other)

  if edge > 0 and other > edge + 2 {
    clears_later(corners, edge + 1, other)
    first_sees_in_order(corners, edge + 1, other)
    prove in_turn(corners, 0, edge, edge + 1) and in_turn(corners, 0, edge + 1, edge + 2)
    prove in_turn(corners, edge, edge + 1, edge + 2)
    rays(corners[edge + 1], corners[edge + 2], corners[other], corners[0], corners[edge])
  }
}

proof fn clears_earlier(corners: [Point], edge: Int, other: Int) {
  require is_fan(corners), 0 <= other < edge < corners.size - 1
  decreases edge
  claim in_turn(corners, other, edge, edge + 1)

  if 0 < other < edge - 1 {
    clears_earlier(corners, edge - 1, other)
    first_sees_in_order(corners, other, edge)
    rays(corners[edge], corners[edge + 1], corners[0], corners[other], corners[edge - 1])
  }
}

// Four rays leave a hub in counterclockwise order. If the second and fourth are less than half a
// turn apart, then so are the first and third, and the other way round.
proof fn rays(hub: Point, a: Point, b: Point, c: Point, d: Point) {
  require is_counterclockwise(hub, a, b), is_counterclockwise(hub, b, c)
  require is_counterclockwise(hub, c, d), is_counterclockwise(hub, a, d)
  claim is_counterclockwise(hub, a, c) == is_counterclockwise(hub, b, d)

  // The right side is positive, so the two factors on the left have the same sign.
  prove leftward(hub, a, c) * leftward(hub, b, d)
    == leftward(hub, a, b) * leftward(hub, c, d) + leftward(hub, a, d) * leftward(hub, b, c)
}
