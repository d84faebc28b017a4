// The ups and downs of the balance point as a body rolls one way, and how hard it is to get away.
import ./geometry { next, previous }
import ./pose { Pose, Way }
import ./track { Pivot, Track }

// Places whose heights differ by less than this many millimeters count as level with each other, so
// that rounding doesn't make one side of a symmetric shape the lower one.
const level = 1e-4

// What the balance point does over some corners in a row, in millimeters above where it began: the
// highest that it gets, the lowest that it lies on an edge, and where it ends.
pub data Stretch { highest: F64 = 0.0, lowest: F64 = 0.0, end: F64 = 0.0 }

// Over one corner, from one lean to another.
pub fn Stretch.over(pivot: Pivot, from: F64, to: F64) -> Stretch {
  end = pivot.rise(from, to)
  Stretch { highest: pivot.climb(from, to), lowest: min(end, 0.0), end }
}

// From a pose, as the body turns one way by an angle, over however many corners that takes.
pub fn Stretch.turning(track: Track, pose: Pose, way: Way, angle: F64) -> Stretch {
  count = track.pivots.size
  var walked = Stretch {}, corner = pose.corner, lean = pose.lean, remaining = angle
  loop {
    pivot = track.pivots[corner]
    room = if way == :counterclockwise { lean } else { pivot.sweep - lean }
    walked = walked.then(Stretch.over(pivot, lean, lean + way.sign * min(remaining, room)))
    if remaining <= room { return walked }
    remaining -= room
    corner = if way == :counterclockwise { previous(corner, count) } else { next(corner, count) }
    lean = if way == :counterclockwise { track.pivots[corner].sweep } else { 0.0 }
  }
}

fn Stretch.then(self, later: Stretch) -> Stretch {
  Stretch {
    highest: max(@highest, @end + later.highest),
    lowest: min(@lowest, @end + later.lowest),
    end: @end + later.end,
  }
}

fn Stretch.gets_lower(self) -> Bool { @lowest < -level }

// The first tier has a stretch for each corner, twice round. Each later one joins the stretches of
// the one before in pairs, so that a walk round a wheel needn't visit all of its corners.
pub type Terrain { corners: Int, tiers: List<List<Stretch>> }

// Takes a stretch for each corner, in the order that they're rolled over.
pub fn Terrain.new(corners: [Stretch]) -> Terrain {
  var tiers: List<List<Stretch>> = [corners + corners]
  while tiers.last() is some(tier) and tier.size > 1 {
    pairs = List.filled_by(tier.size / 2, pair => tier[2 * pair].then(tier[2 * pair + 1]))
    tiers.push(pairs)
  }

  Terrain { corners: corners.size, tiers }
}

// The highest that the balance point gets on the way to a lower place, or else all the way round.
// Looking past the nearest corner matters for a round shape: a weighted toy tips off its bottom
// edge at a touch, but it always comes back.
pub fn Terrain.lift_to_escape(self, first: Int) -> F64 {
  require 0 <= first < @corners

  end = first + @corners
  var walked = Stretch {}, at = first
  while at < end and not walked.gets_lower() {
    // The stride doubles for as long as there's a stretch for it that has no lower place.
    var tier = 0, stride = 1
    while at % (2 * stride) == 0 and at + 2 * stride <= end {
      if walked.then(@tiers[tier + 1][at / (2 * stride)]).gets_lower() { break }
      tier += 1
      stride *= 2
    }

    walked = walked.then(@tiers[tier][at / stride])
    at += stride
  }

  walked.highest
}
