// Finds a hole that overlaps an earlier one, without comparing every pair.
import ./hole { Hole, are_apart, overlap_is_near }

// No two of the first `count` holes overlap.
pub spec fn are_all_apart(holes: [Hole], count: Int) -> Bool {
  count <= holes.size and every later in 0..count {
    every earlier in 0..later { are_apart(holes[earlier], holes[later]) }
  }
}

pub spec fn overlaps_earlier(holes: [Hole], later: Int) -> Bool {
  0 <= later < holes.size
    and any earlier in 0..later { not are_apart(holes[earlier], holes[later]) }
}

// The position of the first hole that overlaps an earlier one.
pub fn find(holes: [Hole]) -> Int? {
  claim are_all_apart(holes, result else holes.size)
  claim if result is some(later) { overlaps_earlier(holes, later) }

  ranks = Set.of(holes.map(hole => rank_of(hole))).keys()
  var end = holes.size
  for done, rank in ranks {
    invariant every each in 0..done { are_apart_at(holes, end, ranks[each]) }

    end = count_apart(holes, end, rank)
  }

  if end < holes.size { end } else { none }
}

type Rank = Int where 0 <= it <= 40

// Holes of one rank are within a factor of two in size.
fn rank_of(hole: Hole) -> Rank { hole.diameter.bit_width() }

// Among the first `count` holes, there's no overlap in which the larger hole has this rank.
spec fn are_apart_at(holes: [Hole], count: Int, rank: Int) -> Bool {
  count <= holes.size and every later in 0..count {
    every earlier in 0..later {
      max(rank_of(holes[earlier]), rank_of(holes[later])) != rank
        or are_apart(holes[earlier], holes[later])
    }
  }
}

// How many holes come before the first such overlap, up to `end`. Only a few holes of that rank fit
// in a cell, so each hole is compared with few of them.
fn count_apart(holes: [Hole], end: Int, rank: Rank) -> Int {
  require 0 <= end <= holes.size
  claim 0 <= result <= end and are_apart_at(holes, result, rank)
  claim result == end or overlaps_earlier(holes, result)

  var peers = Grid { width: 1 << rank }, smaller = Grid { width: 1 << rank }
  for index in 0..end {
    // The grids hold every earlier hole of this rank or less, and nothing but earlier holes.
    invariant every done in 0..index {
      (rank_of(holes[done]) != rank or peers.holds(holes[done]))
        and (rank_of(holes[done]) >= rank or smaller.holds(holes[done]))
    }

    invariant every other: Hole {
      if peers.holds(other) or smaller.holds(other) {
        any done in 0..index { holes[done] == other }
      }
    }

    hole = holes[index]
    if rank_of(hole) > rank { continue }
    if peers.overlaps(hole) { return index }
    if rank_of(hole) < rank {
      smaller.add(hole)
    } else {
      if smaller.overlaps(hole) { return index }
      peers.add(hole)
    }
  }

  end
}

type Width = Int where 0 < it <= 1 << 40

// Holes by the square cell that their center is in. The cells are wider than the holes, so two that
// overlap are in the same cell or in neighboring ones.
type Grid { width: Width, cells: Map<(Int, Int), List<Hole>> = Map() }
  claim every cell, holes in @cells {
    every hole in holes { cell == cell_of(hole, @width) and hole.diameter < @width }
  }

fn cell_of(hole: Hole, width: Width) -> (Int, Int) {
  (hole.center.x.floor_div(width), hole.center.y.floor_div(width))
}

spec fn Grid.holds(self, hole: Hole) -> Bool {
  @cells.get(cell_of(hole, @width)) is some(holes) and holes.has(hole)
}

fn Grid.add(edit self, hole: Hole) {
  proved require hole.diameter < @width
  claim @width == old @width
  claim every other: Hole { @holds(other) == (other == hole or (old self).holds(other)) }

  @cells.get_or_insert(cell_of(hole, @width), []).push(hole)
}

fn Grid.overlaps(self, hole: Hole) -> Bool {
  proved require hole.diameter < @width
  claim result == any other: Hole { @holds(other) and not are_apart(other, hole) }

  (column, row) = cell_of(hole, @width)

  // Any hole that this one overlaps is in one of the nine cells that are searched.
  prove every other: Hole {
    if @holds(other) and not are_apart(other, hole) {
      column - 1 <= cell_of(other, @width).0 <= column + 1
        and row - 1 <= cell_of(other, @width).1 <= row + 1
    }
  } by {
    if @holds(other) and not are_apart(other, hole) { overlap_is_near(other, hole, @width) }
  }

  for x in column - 1..column + 2 {
    for y in row - 1..row + 2 {
      if @cells.get((x, y)) is some(others) and others.any(other => other.overlaps(hole)) {
        return true
      }
    }
  }

  false
}
