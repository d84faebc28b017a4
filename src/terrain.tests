// Heights are whole numbers of this many millimeters, so that sums are exact. One is within `level`
// and two aren't.
const unit = 1.0 / 16384.0

type Rise = Int where -3 <= it <= 4

fn lift_by_walking(corners: [Stretch], first: Int) -> F64 {
  var height = 0.0, highest = 0.0
  for turn in 0..corners.size {
    corner = corners[(first + turn) % corners.size]
    highest = max(highest, height + corner.highest)
    height += corner.end
    if height < -0.0001 { break }
  }

  highest
}

test "a lift is the one that's found a corner at a time" (hills: List<(Rise, u8)>) {
  corners = hills.map(((rise, crest)) => {
    end = F64(rise) * unit
    Stretch { highest: max(end, 0.0) + F64(crest) * unit, lowest: min(end, 0.0), end }
  })

  terrain = Terrain(corners)
  for first in 0..corners.size {
    expect terrain.lift_to_escape(first) == lift_by_walking(corners, first)
  }
}
