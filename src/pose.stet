// Where a body is and how it's moving. A pose changes in just three ways, so the rules of rolling
// are enforced here: it can `turn` on its corner, `hand_over` the contact to a neighbor, or
// `rebound` from a stop.
import math { tau }
import ./geometry { Point, Vector, clockwise, next, previous, to_nanometers }
import ./placement { Placement, stands_on }
import ./side { Side }
import ./track { Edge, Pivot, Track }

// A direction of turning, and the end of the ledge that it rolls a body toward. `sign` is that of
// the change in its lean.
pub table Way      | sign: F64 | toward: Side {
  counterclockwise | -1.0      | :left
  clockwise        | 1.0       | :right
}

pub fn Way.away_from(side: Side) -> Way {
  if side == :left { :clockwise } else { :counterclockwise }
}

pub type Amount = F64 where it >= 0.0

// The share of its rate of turning that a body turns back with.
pub type Bounce = F64 where 0.0 <= it <= 1.0

pub type Pose {
  pub readonly time: Amount,  // In seconds.
  pub readonly corner: Int,   // The one that touches the right_end.
  pub readonly laps: Int,     // Whole turns, so that the tilt never jumps.
  pub readonly place: Int,    // Nanometers from the right_end's left end to that corner.
  pub readonly lean: Amount,
  // The energy of motion, as the millimeters that it could lift the balance point.
  pub readonly energy: Amount,
  way: Way,
}

// A proposed turn on the corner. `resistance` is the energy that the drag takes for each radian.
pub data Swing { seconds: Amount, angle: Amount, resistance: Amount }

// Angles that differ by less than this many radians differ only by rounding.
const hair = 1e-9

// The top of a swing is found to within this many radians.
pub const finest_angle = 1e-12

// The body hasn't turned past either of the edges beside its corner, which would put that edge's
// far end below the ledge.
pub spec fn is_clear_of_ledge(pose: Pose, track: Track) -> Bool {
  0 <= pose.corner < track.pivots.size and pose.lean <= track.pivots[pose.corner].sweep
}

pub spec fn stays_put(before: Pose, after: Pose) -> Bool {
  after.corner == before.corner and after.place == before.place and after.laps == before.laps
}

// Both poses have the same edge flat on the ledge, and they stand on its two ends, which are that
// edge's length apart. A lap is counted just when the contact passes from the last corner to the
// first.
pub spec fn share_edge(left: Pose, right: Pose, track: Track) -> Bool {
  is_clear_of_ledge(left, track)
    and (if left.corner == track.edges.size - 1 {
      right.corner == 0 and right.laps == left.laps + 1
    } else {
      right.corner == left.corner + 1 and right.laps == left.laps
    })
    and right.place - left.place == track.edges[left.corner].length
    and left.lean == track.pivots[left.corner].sweep
    and right.lean == 0.0
}

// The body stands on one end of this edge, and has turned until the edge is flat on the ledge.
pub spec fn lies_on(pose: Pose, track: Track, edge: Int) -> Bool {
  0 <= edge < track.edges.size
    and ((pose.corner == edge and pose.lean == track.pivots[edge].sweep)
      or (pose.corner == (edge + 1) % track.edges.size and pose.lean == 0.0))
}

// The edge after the corner lies flat, and its far end is beyond the right end of the ledge.
pub spec fn overhangs_right(pose: Pose, track: Track, right_end: Int) -> Bool {
  is_clear_of_ledge(pose, track)
    and pose.lean == track.pivots[pose.corner].sweep
    and pose.place + track.edges[pose.corner].length > right_end
}

// The edge before the corner lies flat, and its far end is beyond the left end of the ledge.
pub spec fn overhangs_left(pose: Pose, track: Track) -> Bool {
  edge = if pose.corner == 0 { track.edges.size - 1 } else { pose.corner - 1 }
  is_clear_of_ledge(pose, track) and pose.lean == 0.0 and pose.place < track.edges[edge].length
}

// Every corner that's at the level of the ledge has the ledge under it.
pub spec fn is_supported(pose: Pose, track: Track, right_end: Int) -> Bool {
  0 <= pose.place <= right_end
    and not overhangs_left(pose, track)
    and not overhangs_right(pose, track, right_end)
}

// The energy of motion that a body has at another lean if it loses none on the way: what it had,
// plus the fall of its balance point or less its rise.
pub spec fn spare_energy(from: Pose, pivot: Pivot, lean: F64) -> F64 {
  opaque

  if lean == from.lean { from.energy } else { from.energy - pivot.rise(from.lean, lean) }
}

// On one corner, motion only comes from a fall of the balance point, and every rise is paid for.
pub spec fn gains_nothing(before: Pose, after: Pose, pivot: Pivot) -> Bool {
  after.energy <= spare_energy(before, pivot, after.lean)
}

// On one corner, the body has all of its energy, or else has stopped at the very top of its swing.
pub spec fn loses_nothing(before: Pose, after: Pose, pivot: Pivot) -> Bool {
  after.energy == spare_energy(before, pivot, after.lean)
    or (after.energy == 0.0 and is_top(before, pivot, after.lean))
}

spec fn is_top(from: Pose, pivot: Pivot, lean: F64) -> Bool {
  any beyond: F64 {
    is_next_to(beyond, lean) and not (spare_energy(from, pivot, beyond) >= 0.0)
  }
}

spec fn is_next_to(a: F64, b: F64) -> Bool { (a - b).abs() <= 1e-12 }

// A landing takes no time, and leaves the share of the energy that its edge keeps, and never more.
pub spec fn lands(before: Pose, after: Pose, edge: Edge) -> Bool {
  after.time == before.time
    and after.energy <= before.energy
    and after.energy == min(before.energy * edge.kept, before.energy)
}

// The contact passes to the right or to the left, across the edge that has landed.
pub spec fn hands_over(before: Pose, after: Pose, track: Track) -> Bool {
  (share_edge(before, after, track) and lands(before, after, track.edges[before.corner]))
    or (share_edge(after, before, track) and lands(before, after, track.edges[after.corner]))
}

// The body turns back from that side at once, on the same corner. Energy goes as the square of the
// rate of turning, so that's what the bounce leaves.
pub spec fn rebounds(before: Pose, after: Pose, side: Side, bounce: F64) -> Bool {
  stays_put(before, after)
    and after.time == before.time
    and after.lean == before.lean
    and after.way.toward != side
    and after.energy <= before.energy
    and after.energy == before.energy * bounce * bounce
}

// The body held still at this tilt, with its balance point `start` millimeters along the ledge.
pub fn Pose.held(track: Track, tilt: F64, start: F64) -> Pose {
  claim is_clear_of_ledge(result, track)
  claim result.energy == 0.0 and result.time == 0.0

  first_tilt = track.pivots[0].first_tilt
  laps = ((tilt - first_tilt) / tau).floor()
  within_lap = tilt - laps * tau
  corner = track.pivots.find_last_where(pivot => pivot.first_tilt <= within_lap) else 0
  pivot = track.pivots[corner]

  // A tilt that names an edge lays the body exactly on it.
  rough = within_lap - pivot.first_tilt
  lean = if rough < hair { 0.0 } else if rough < pivot.sweep - hair { rough } else { pivot.sweep }
  ahead = pivot.reach * (pivot.first_angle + lean - track.slope.radians()).sin()
  Pose {
    time: 0.0,
    corner,
    laps: laps.to_int() else panic("a tilt is finite"),
    place: to_nanometers(start - ahead),
    lean,
    energy: 0.0,
    way: :clockwise,
  }
}

pub fn Pose.pivot(self, track: Track) -> Pivot { track.pivots[@corner] }

// The body's tilt against the ledge, in radians.
pub fn Pose.tilt(self, track: Track) -> F64 { @pivot(track).first_tilt + @lean + F64(@laps) * tau }

pub fn Pose.placement(self, track: Track) -> Placement {
  require 0 <= @corner < track.pivots.size and @lean <= track.pivots[@corner].sweep
  claim stands_on(result, track.body.outline, @corner)

  if @flat_edge(track) is some(edge) { return @laid_on(track, edge) }
  pivot = @pivot(track)
  Placement.tilted(track.body.outline, @corner, @place, pivot.first_tilt + @lean) else {
    // Only rounding can do this, within a hair of an edge. Anything more would be sinking.
    if @lean < hair { return @laid_on(track, previous(@corner, track.edges.size)) }
    if @lean <= pivot.sweep - hair { panic("a body never turns past an edge") }
    @laid_on(track, @corner)
  }
}

// The body lying on one of the two edges beside its corner.
fn Pose.laid_on(self, track: Track, edge: Int) -> Placement {
  left = if edge == @corner { @place } else { @place - track.edges[edge].length }
  Placement.lying(track.body.outline, edge, left)
}

// Where a point of the body is, in millimeters along the ledge and above it.
pub fn Pose.locate(self, track: Track, point: Point) -> Vector {
  claim if track.body.outline.corners.has(point) { result.y >= 0.0 }
  claim if point == track.body.outline.corners[@corner] { result.y == 0.0 }

  @placement(track).locate(point)
}

// A hand-over moves no point of the body, so it neither slips nor lifts the balance point.
pub proof fn hand_over_moves_nothing(left: Pose, right: Pose, track: Track) {
  require share_edge(left, right, track)
  claim left.placement(track) == right.placement(track)
  claim identical(left.height(track), right.height(track))
}

// How far the balance point is past vertical, seen from the corner.
pub fn Pose.angle(self, track: Track) -> F64 { @pivot(track).first_angle + @lean }

// Positive if gravity turns the body clockwise. The angle's own sign won't do, since rounding
// can put the balance point just outside a sliver, and on a steep ledge the angle then passes 180°.
fn Pose.pull(self, track: Track) -> F64 { @angle(track).sin() }

// The way that the body is turning, or if it's still, the way that it's about to fall.
pub fn Pose.heading(self, track: Track) -> Way {
  if @energy > 0.0 { @way } else if @pull(track) < 0.0 { :counterclockwise } else { :clockwise }
}

// The lean that the body can turn to that way, before an edge lands or it touches a stop.
// `touch_lean` is the lean at which it would touch, and is none if it meets no stop on this corner.
// One that began touching a stop may be past that by rounding, and then it can't turn at all.
fn Pose.limit(self, track: Track, touch_lean: Amount?) -> F64 {
  match @heading(track) {
    :counterclockwise => min(touch_lean else 0.0, @lean)
    :clockwise => max(touch_lean else @pivot(track).sweep, @lean)
  }
}

// How many radians that is from its lean.
pub fn Pose.room(self, track: Track, touch_lean: Amount?) -> F64 {
  proved require is_clear_of_ledge(self, track)
  claim if touch_lean is none and not (result > 0.0) {
    @lean == if @heading(track) == :counterclockwise { 0.0 } else { @pivot(track).sweep }
  }

  (@limit(track, touch_lean) - @lean).abs()
}

// Whether the body's weight turns it toward that end. If the edge behind its corner is flat, the
// far end of that counts too, so that it doesn't matter which of the two the body stands on.
pub fn Pose.is_pressed(self, track: Track, side: Side) -> Bool {
  proved require is_clear_of_ledge(self, track)

  if is_pulled(@pivot(track), @lean, side) { return true }
  count = track.pivots.size
  (before, after) = (track.pivots[previous(@corner, count)], track.pivots[next(@corner, count)])
  match side {
    :left => @lean == @pivot(track).sweep and is_pulled(after, 0.0, side)
    :right => @lean == 0.0 and is_pulled(before, before.sweep, side)
  }
}

// The balance point is to that side of the corner, by more than it could be and still balance.
fn is_pulled(pivot: Pivot, lean: F64, side: Side) -> Bool {
  side.sign * (pivot.first_angle + lean).sin() >= hair and pivot.reach != 0.0
}

pub fn Pose.is_balanced(self, track: Track) -> Bool {
  @energy == 0.0 and (@pull(track).abs() < hair or @pivot(track).reach == 0.0)
}

// The edge that's flat on the ledge, if there is one.
pub fn Pose.flat_edge(self, track: Track) -> Int? {
  claim if is_clear_of_ledge(self, track) and result is some(edge) { lies_on(self, track, edge) }

  if @lean == 0.0 { return previous(@corner, track.edges.size) }
  if @lean == @pivot(track).sweep { @corner } else { none }
}

// The end of the ledge that a flat edge sticks out over, if there is one.
pub fn Pose.overhang(self, track: Track, right_end: Int) -> Side? {
  proved require is_clear_of_ledge(self, track)
  claim (result == Side.right) == overhangs_right(self, track, right_end)
  claim (result == Side.left) == overhangs_left(self, track)

  edge = try @flat_edge(track)
  length = track.edges[edge].length
  if edge == @corner and @place + length > right_end { return :right }
  if edge != @corner and @place - length < 0 { :left } else { none }
}

// Millimeters that the balance point is above the ledge's left end, measured vertically.
pub fn Pose.height(self, track: Track) -> F64 {
  clockwise(@locate(track, track.body.balance_point), track.slope.radians()).y
}

// Turns the body on its corner as far as the swing, the next edge, its energy and any stop that's
// ahead allow. The swing comes from a numerical method that can err either way, so the energy isn't
// taken from it. It's reckoned from `since`, an earlier pose on this corner, so that it's right
// across many small steps.
pub inline fn Pose.turn(
  edit self,
  track: Track,
  since: Pose,
  swing: Swing,
  touch_lean: Amount? = none,
) {
  proved require is_clear_of_ledge(self, track)
  proved require gains_nothing(since, self, track.pivots[@corner])
  proved require (touch_lean else 0.0) <= track.pivots[@corner].sweep
  claim is_clear_of_ledge(self, track)
  claim match (old self).heading(track) {
    :counterclockwise => min(touch_lean else 0.0, old @lean) <= @lean <= old @lean
    :clockwise => old @lean <= @lean <= max(touch_lean else track.pivots[@corner].sweep, old @lean)
  }

  claim stays_put(old self, self) and @time >= old @time
  claim gains_nothing(since, self, track.pivots[@corner])
  claim if swing.resistance == 0.0
      and old @energy == spare_energy(since, track.pivots[@corner], old @lean) {
    loses_nothing(since, self, track.pivots[@corner])
  }

  pivot = @pivot(track)
  way = @heading(track)
  limit = @limit(track, touch_lean)
  target = if swing.angle >= @room(track, touch_lean) {
    limit
  } else {
    @lean + way.sign * swing.angle
  }

  lean = target.clamp(min(@lean, limit), max(@lean, limit))

  spare = since.spare(pivot, @lean)
  losses = Losses {
    so_far: if @energy < spare { spare - @energy } else { 0.0 },
    lean: @lean,
    resistance: swing.resistance,
  }

  energy = since.energy_at(pivot, losses, lean)
  @time += swing.seconds
  @way = way
  if energy >= 0.0 {
    @lean = lean
    @energy = energy
  } else {
    @lean = since.top_of_swing(pivot, losses, lean)
    @energy = 0.0
  }
}

// What the drag has taken on the way to a lean, and what it takes for each radian from there.
data Losses { so_far: Amount, lean: Amount, resistance: Amount }

fn Losses.is_nothing(self) -> Bool { @so_far == 0.0 and @resistance == 0.0 }

fn Pose.spare(self, pivot: Pivot, lean: F64) -> F64 {
  claim identical(result, spare_energy(self, pivot, lean))

  if lean == @lean { @energy } else { @energy - pivot.rise(@lean, lean) }
}

// The energy of motion that would be left at this lean. It's negative if the body can't get there.
inline fn Pose.energy_at(self, pivot: Pivot, losses: Losses, lean: F64) -> F64 {
  claim if result >= 0.0 { result <= spare_energy(self, pivot, lean) }
  claim if losses.is_nothing() { identical(result, spare_energy(self, pivot, lean)) }

  spare = @spare(pivot, lean)
  if losses.is_nothing() { return spare }
  cost: Amount = losses.so_far + losses.resistance * (lean - losses.lean).abs()
  spare - cost
}

// Where the energy runs out, on the way to a lean that's too far. To stop any sooner would throw
// energy away, and that adds up over thousands of swings.
fn Pose.top_of_swing(self, pivot: Pivot, losses: Losses, too_far: Amount) -> Amount {
  proved require spare_energy(self, pivot, losses.lean) >= 0.0
  claim min(losses.lean, too_far) <= result <= max(losses.lean, too_far)
  claim spare_energy(self, pivot, result) >= 0.0
  claim if losses.is_nothing() and not (spare_energy(self, pivot, too_far) >= 0.0) {
    is_top(self, pivot, result)
  }

  spec is_free = losses.is_nothing() and not (spare_energy(self, pivot, too_far) >= 0.0)
  (low, high) = (min(losses.lean, too_far), max(losses.lean, too_far))
  var reached = losses.lean, beyond = too_far
  while not ((beyond - reached).abs() <= finest_angle) {
    invariant low <= reached <= high and low <= beyond <= high

    // The top is always between a lean that the body can reach and one that it can't.
    invariant spare_energy(self, pivot, reached) >= 0.0
    invariant if is_free { not (spare_energy(self, pivot, beyond) >= 0.0) }

    middle = ((reached + beyond) / 2.0).clamp(low, high)
    if @energy_at(pivot, losses, middle) >= 0.0 { reached = middle } else { beyond = middle }
  }

  reached
}

// Passes the contact to the other end of the edge that has just landed.
pub fn Pose.hand_over(edit self, track: Track) {
  proved require is_clear_of_ledge(self, track)
  require @flat_edge(track) is not none
  claim is_clear_of_ledge(self, track)
  claim hands_over(old self, self, track)

  count = track.edges.size
  edge = @flat_edge(track) else panic("an edge has landed")
  if @lean == 0.0 {
    if @corner == 0 { @laps -= 1 }
    @corner = edge
    @place -= track.edges[edge].length
    @lean = track.pivots[edge].sweep
  } else {
    @corner = next(edge, count)
    if @corner == 0 { @laps += 1 }
    @place += track.edges[edge].length
    @lean = 0.0
  }

  // In exact arithmetic the share is at most 1, but rounding could put it just above.
  @energy = min(@energy * track.edges[edge].kept, @energy)
}

// Turns the body back from the stop on that side, at a share of its rate of turning.
pub fn Pose.rebound(edit self, side: Side, bounce: Bounce) {
  claim rebounds(old self, self, side, bounce)

  @way = Way.away_from(side)
  @energy = @energy * bounce * bounce
}
