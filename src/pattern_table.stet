// Patterns in contiguous hash buckets.
//
// Each of a shape's five ratios is quantised, which puts the shape in a cell of a five-dimensional
// grid, and the cell is hashed to a bucket. Noise can push a shape over a cell's edge, so a lookup
// probes every cell that its tolerance reaches into.

import parallel
import ./quads { Quad }
import ./shape { Shape, whole }

pub data Pattern { shape: Shape, stars: Quad }

// A bucket's start is kept in 32 bits.
pub const max_patterns = 0xffff_ffff

// The patterns are in the order of their buckets, and bucket b's are from starts[b] to starts[b +
// 1].
pub type PatternTable { pub readonly patterns: List<Pattern>, starts: List<u32> }
  claim @starts.size == bucket_count_for(@patterns.size) + 1
  claim every start in @starts { start <= @patterns.size }
  claim every at, pattern in @patterns {
    bucket = bucket_of(cell_of(pattern.shape), @starts.size - 1)
    @starts[bucket] <= at < @starts[bucket + 1]
  }

// An index file's order depends on these, and on `bucket_count_for` and `bucket_of`.
const cell_width = 1024
const cells_per_axis = 64

pub fn PatternTable.new(take patterns: List<Pattern>) -> PatternTable {
  require patterns.size <= max_patterns

  bucket_count = bucket_count_for(patterns.size)
  parallel.sort_by_int(edit patterns, pattern => bucket_of(cell_of(pattern.shape), bucket_count))
  PatternTable.from_ordered(patterns) else panic("the patterns were just put in order")
}

// Rebuilds a table from the patterns of another. Returns none if they aren't in their buckets'
// order.
pub fn PatternTable.from_ordered(take patterns: List<Pattern>) -> PatternTable? {
  require patterns.size <= max_patterns

  bucket_count = bucket_count_for(patterns.size)
  var starts = List<u32>()
  for at, pattern in patterns {
    bucket = bucket_of(cell_of(pattern.shape), bucket_count)
    if bucket + 1 < starts.size { return none }
    starts.grow_to(bucket + 1, u32(at))
  }

  starts.grow_to(bucket_count + 1, u32(patterns.size))
  PatternTable { patterns, starts }
}

// Returns the positions of the patterns that are within tolerance of the target, in no set order.
pub fn PatternTable.lookup(self, target: Shape, tolerance: u16) -> List<Int> {
  tested claim result.sorted()
    == range_list(0, @patterns.size).filter(at => @patterns[at].shape.is_within(tolerance, target))

  var found = List<Int>()
  cells = cells_near(target, tolerance, at_most: @patterns.size) else {
    // With more cells to probe than there are patterns, a scan is quicker.
    for at, pattern in @patterns {
      if pattern.shape.is_within(tolerance, target) { found.push(at) }
    }

    return found
  }

  // Nearly every probe misses the cache, so start them all before waiting for any.
  for cell in cells {
    @patterns.prefetch(@starts[bucket_of(cell, @starts.size - 1)])
  }

  for cell in cells {
    bucket = bucket_of(cell, @starts.size - 1)
    for at in Int(@starts[bucket])..Int(@starts[bucket + 1]) {
      // Two of the cells may share a bucket, so a pattern only counts when its own is probed.
      shape = @patterns[at].shape
      if shape.is_within(tolerance, target) and cell_of(shape) == cell { found.push(at) }
    }
  }

  found
}

// Returns every cell that holds a shape within tolerance, or none if there are too many.
fn cells_near(target: Shape, tolerance: u16, at_most: Size) -> List<Int>? {
  var cells: List<Int> = [0]
  for ratio in target.ratios {
    first = max(Int(ratio) - tolerance, 0) / cell_width
    last = min(Int(ratio) + tolerance, whole) / cell_width
    if cells.size * (last - first + 1) > at_most { return none }

    var longer = List<Int>()
    for cell in cells {
      for step in first..last + 1 { longer.push(cell * cells_per_axis + step) }
    }

    cells = longer
  }

  cells
}

// A cell's number has a digit for each ratio.
inline fn cell_of(shape: Shape) -> Int {
  var cell = 0
  for ratio in shape.ratios { cell = cell * cells_per_axis + Int(ratio) / cell_width }
  cell
}

fn bucket_count_for(pattern_count: Size) -> Int { pattern_count / 2 + 1 }

// Fibonacci hashing, scaled to the number of buckets by a multiplication instead of a division.
inline fn bucket_of(cell: Int, bucket_count: Int) -> Int {
  Int((u64(cell) *% 0x9e37_79b9_7f4a_7c15).mul_high(u64(bucket_count)))
}
