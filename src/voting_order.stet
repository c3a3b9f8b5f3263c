// The order in which a lookup's patterns vote, in every solve without a range. It decides between
// two orientations that both fit, so to change it is to change answers. It's the order in which
// version 1 of the index found them, and has nothing to do with today's cells and buckets.

import ./shape { Shape, whole }

const cell_width = 1024
const cells_per_axis = 64

// The order depends on how many patterns the index has.
pub data VotingOrder { pattern_count: Size }

// A lookup for `target` has its patterns vote in the order of this number, and then of their ids.
pub fn VotingOrder.rank(self, shape: Shape, target: Shape, tolerance: u16) -> Int {
  var cells = 1
  for ratio in target.ratios {
    first = max(Int(ratio) - tolerance, 0) / cell_width
    cells *= min(Int(ratio) + tolerance, whole) / cell_width - first + 1
  }

  if cells > @pattern_count { bucket_of(shape, @pattern_count) } else { cell_of(shape) }
}

inline fn cell_of(shape: Shape) -> Int {
  var cell = 0
  for ratio in shape.ratios { cell = cell * cells_per_axis + Int(ratio) / cell_width }
  cell
}

// Files of version 1 have their patterns in this order, so first_version.stet checks them by it.
pub inline fn bucket_of(shape: Shape, pattern_count: Size) -> Int {
  Int((u64(cell_of(shape)) *% 0x9e37_79b9_7f4a_7c15).mul_high(u64(pattern_count / 2 + 1)))
}
