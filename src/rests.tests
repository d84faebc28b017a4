import ./forms
import ./generated { Sample, clockwise }
import ./geometry { Point, Vector }
import ./outline { Outline }
import ./samples { block, plain, weighted_toy }

test "a brick's lift is what takes its balance point over a corner" {
  rests = find(plain(block(80.0, 60.0), 0.0))
  expect rests.map(rest => rest.class) == [:firm, :firm, :firm, :firm]
  expect rests[0].lift.is_near(50.0 - 30.0, 1e-9) and rests[1].lift.is_near(50.0 - 40.0, 1e-9)
}

test "a slope leaves less to lift, whichever way it falls" {
  rests = find(plain(block(80.0, 60.0), each(30.0, -30.0)))
  expect rests[0].lift.is_near(50.0 - (30.0 * 0.75.sqrt() + 40.0 * 0.5), 1e-9)
}

test "a square on a slope of 45° is on the brink" {
  rests = find(plain(block(40.0, 40.0), 45.0))
  expect rests.size == 4 and rests.all(rest => rest.class == :brink and rest.lift.abs() < 1e-9)
}

test "a wheel rests delicately anywhere on the level, and nowhere on a slope" {
  wheel = Outline(forms.wheel(80.0, 72))
  expect find(plain(wheel, 0.0)).count(rest => rest.class == :delicate) == 72
  expect find(plain(wheel, 2.6)).is_empty()
}

test "a weighted toy is firm upright, and nowhere else" {
  firm = find(weighted_toy(0.0)).filter(rest => rest.class == :firm)
  expect firm.map(rest => rest.edge) == [0]
}

test "an egg is firm on both of its sides, and not on its ends" {
  rests = find(plain(Outline(forms.egg(60.0, 84.0, 72)), 0.0))
  firm = rests.filter(rest => rest.class == :firm)
  expect firm.size == 2 and firm[0].edge + firm[1].edge == 72
  expect rests[0].edge == 0 and rests[0].class == :delicate
}

// Where a point is in the room, seen from an edge's left end while that edge lies on the ledge.
fn seen_from_edge(track: Track, edge: Int, point: Point) -> Vector {
  (left, right) = track.body.outline.edge(edge.floor_mod(track.edges.size))
  along = right.mm() - left.mm()
  clockwise(point.mm() - left.mm(), along.y.atan2(along.x) + track.slope.degrees.to_radians())
}

// Lays the body on one edge after another, to the right or the left, until it lies lower than it
// began or has gone right round. Returns the most that its balance point rose.
fn lift_by_laying(track: Track, start: Int, step: Int) -> F64 {
  (corners, center) = (track.body.outline.corners, track.body.balance_point)
  floor = seen_from_edge(track, start, center).y
  var height = floor, highest = floor
  for turn in 0..corners.size {
    edge = start + turn * step
    hinge = corners[(edge + max(step, 0)).floor_mod(corners.size)]
    before = seen_from_edge(track, edge, center) - seen_from_edge(track, edge, hinge)
    after = seen_from_edge(track, edge + step, center) - seen_from_edge(track, edge + step, hinge)
    if before.x * after.x <= 0.0 { highest = max(highest, height - before.y + before.length()) }
    height += after.y - before.y
    highest = max(highest, height)
    if height < floor - 0.0001 { break }
  }

  highest - floor
}

test "each rest's figures and class are those found by laying the shape down" (sample: Sample) {
  // Most shapes have nowhere to rest on most slopes, so gentler ones are tried too.
  track = Sample { ..sample, slope: sample.slope / each(1, 10, 100) }.track()
  for rest in find(track) {
    (left, right) = track.body.outline.edge(rest.edge)
    along = clockwise(right.mm() - left.mm(), rest.tilt)
    height = clockwise(track.body.balance_point.mm() - left.mm(), rest.tilt).y
    expect along.x > 0.0 and along.y.is_near(0.0, 1e-9)
    expect rest.height.is_near(height, 1e-9)

    lift = min(lift_by_laying(track, rest.edge, 1), lift_by_laying(track, rest.edge, -1))
    expect rest.lift.is_near(lift, 1e-9)

    plumb_line = seen_from_edge(track, rest.edge, track.body.balance_point).x
    margin = min(plumb_line, seen_from_edge(track, rest.edge, right).x - plumb_line)
    expect match rest.class {
      :brink => margin.is_near(0.0, 1e-9)
      :firm => margin > -1e-9 and lift >= height / 50.0 - 1e-9
      :delicate => margin > -1e-9 and lift < height / 50.0 + 1e-9
    }
  }
}

// The first block's diagonal is 2.06% longer than its height, and the second's 1.98%.
test "a rest is firm from a lift of 2% of its height" {
  expect find(plain(block(10.0, 49.0), 0.0))[0].class == :firm
  expect find(plain(block(10.0, 50.0), 0.0))[0].class == :delicate
}
