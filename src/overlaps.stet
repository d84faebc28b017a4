// Finds a hole that overlaps an earlier one, without comparing every pair.
import ./hole { Hole }

// The position of the first hole that does.
pub fn find(holes: [Hole]) -> Int? {
  var end = holes.size
  for rank in Set.of(holes.map(hole => rank_of(hole))) { end = count_apart(holes[..end], rank) }
  if end < holes.size { end } else { none }
}

// Holes of one rank are within a factor of two in size.
fn rank_of(hole: Hole) -> Int { hole.diameter.bit_width() }

// How many holes come before the first overlap in which the larger hole has this rank. Only a few
// holes of that rank fit in a cell, so each hole is compared with few of them.
fn count_apart(holes: [Hole], rank: Int) -> Int {
  var peers = Grid { width: 1 << rank }, smaller = Grid { width: 1 << rank }
  for index, hole in holes {
    if rank_of(hole) > rank { continue }
    if peers.overlaps(hole) { return index }
    if rank_of(hole) < rank {
      smaller.add(hole)
    } else {
      if smaller.overlaps(hole) { return index }
      peers.add(hole)
    }
  }

  holes.size
}

// Holes by the square cell that their center is in. The cells are wider than the holes, so two that
// overlap are in the same cell or in neighboring ones.
type Grid { width: Int, cells: Map<(Int, Int), List<Hole>> = Map() }

fn Grid.cell(self, hole: Hole) -> (Int, Int) {
  (hole.center.x.floor_div(@width), hole.center.y.floor_div(@width))
}

fn Grid.add(edit self, hole: Hole) { @cells.get_or_insert(@cell(hole), []).push(hole) }

fn Grid.overlaps(self, hole: Hole) -> Bool {
  (column, row) = @cell(hole)
  for x in column - 1..column + 2 {
    for y in row - 1..row + 2 {
      if @cells.get((x, y)) is some(others) and others.any(other => other.overlaps(hole)) {
        return true
      }
    }
  }

  false
}
