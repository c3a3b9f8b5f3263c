// Finds a point's nearest neighbors without a tree, by gathering all that's within a guessed radius
// and ranking it. That gives up on ties and on very uneven crowds, which are left to a k-d tree.

import ./kd_tree { KdTree, Nearby }

// The radius is chosen to hold this many times the points that are needed, so it's seldom too
// small.
pub const margin = 1.7

const max_tries = 6
const capacity = 96
const lanes = 8

// The points that were within the radius. `size` goes on counting when there's no more room.
pub type Shortlist {
  size: Size = 0,
  squares: [F64; capacity + lanes] = [0.0; capacity + lanes],
  numbers: [u32; capacity + lanes] = [0; capacity + lanes],
}

pub fn Shortlist.new() -> Shortlist { Shortlist {} }

// Always storing the point is quicker than a branch, which would go either way.
pub inline fn Shortlist.offer(edit self, number: u32, square: F64, reach_squared: F64) {
  at = min(@size, capacity)
  @squares[at] = square
  @numbers[at] = number
  @size += Int(square < reach_squared)
}

// Fills the row with a point's nearest neighbors, nearest first, or returns false. `gather` has to
// offer all that's within the squared radius that it's given, including that point, or return
// false.
pub inline fn Shortlist.fill_row(
  edit self,
  edit row: [u32],
  guess_squared: F64,
  gather: fn(edit Shortlist, F64) -> Bool,
) -> Bool {
  var reach_squared = guess_squared
  for _ in 0..max_tries {
    @size = 0
    if not gather(edit self, reach_squared) { return false }
    if row.size < @size <= capacity { return @rank_into(edit row) }
    reach_squared *= margin * F64(row.size + 1) / F64(max(@size, 1))
  }

  false
}

// A point's rank is how many others are nearer. If two tie, the rank after theirs is left empty.
simd fn Shortlist.rank_into(self, edit row: [u32]) -> Bool {
  require row.size < @size <= capacity, row.size <= 32

  var by_rank = [u32(0); 64], filled = u64(1) << min(@size, 63)
  for first in 0..@size by lanes {
    var ranks = [u64(0); lanes]
    for other in 0..@size {
      square = @squares[other]
      for k in 0..lanes {
        ranks[k] +%= if square < @squares[first + k] { 1 } else { 0 }
      }
    }

    for k in 0..lanes {
      rank = if first + k < @size { Int(min(ranks[k], 63)) } else { 63 }
      by_rank[rank] = @numbers[first + k]
      filled |= u64(1) << rank
    }
  }

  // The point itself is first, and the one after the row mustn't tie with the row's last.
  row.copy_from(by_rank[1..row.size + 1])
  (~filled).trailing_zeros() >= row.size + 2
}

pub fn fill_row_by_tree(tree: KdTree, point: u32, edit row: [u32]) {
  // The point itself is usually first, but needn't be there at all if others coincide with it.
  var found = List<Nearby>()
  tree.nearest(tree.points[point], row.size + 1, edit found)
  found.retain(near => near.number != point)
  for at in 0..row.size { row[at] = found[at].number }
}
