// Patterns in contiguous hash buckets.
//
// Each of a shape's five ratios is quantised, which puts the shape in a cell of a five-dimensional
// grid, and the cell is hashed to a bucket. Noise can push a shape over a cell's edge, so a lookup
// probes every cell that its tolerance reaches into.

import parallel
import ./quads { Quad }
import ./shape { Shape, are_close, whole }

pub data Pattern { shape: Shape, stars: Quad }

// A bucket's start is kept in 32 bits.
pub const max_patterns = 0xffff_ffff

// The patterns are in their buckets' order. Each bucket runs from its start to the next one's.
pub type PatternTable { pub readonly patterns: List<Pattern>, starts: List<u32> }
  claim @starts.size == bucket_count_for(@patterns.size) + 1
  claim every start in @starts { start <= @patterns.size }
  claim every at, pattern in @patterns {
    bucket = bucket_of(cell_of(pattern.shape), @starts.size - 1)
    @starts[bucket] <= at < @starts[bucket + 1]
  }

// An index file's order depends on these, and on `bucket_count_for` and `bucket_of`.
const cell_width = 1024
const cells_per_axis = 64

pub fn PatternTable.new(take patterns: List<Pattern>) -> PatternTable {
  require patterns.size <= max_patterns

  bucket_count = bucket_count_for(patterns.size)
  parallel.sort_by_int(edit patterns, pattern => bucket_of(cell_of(pattern.shape), bucket_count))
  PatternTable.from_ordered(patterns) else panic("the patterns were just put in order")
}

// Rebuilds a table from the patterns of another. Returns none if they aren't in their buckets'
// order.
pub fn PatternTable.from_ordered(take patterns: List<Pattern>) -> PatternTable? {
  require patterns.size <= max_patterns

  bucket_count = bucket_count_for(patterns.size)
  var starts = List<u32>()
  for at, pattern in patterns {
    invariant starts.size <= bucket_count
    invariant every start in starts { start <= at }
    invariant every i in 0..at {
      home = bucket_of(cell_of(patterns[i].shape), bucket_count)
      home < starts.size and starts[home] <= i and (home + 1 == starts.size or i < starts[home + 1])
    }

    bucket = bucket_of(cell_of(pattern.shape), bucket_count)
    if bucket + 1 < starts.size { return none }
    starts.grow_to(bucket + 1, u32(at))
  }

  starts.grow_to(bucket_count + 1, u32(patterns.size))
  PatternTable { patterns, starts }
}

// Returns the positions of the patterns that are within tolerance of the target, in no set order.
pub fn PatternTable.lookup(self, target: Shape, tolerance: u16) -> List<Int> {
  // It finds every pattern that a full scan would, no others, and none twice.
  claim every at, pattern in @patterns {
    if are_close(pattern.shape, target, tolerance) { result.has(at) }
  }

  claim every at in result {
    0 <= at < @patterns.size and are_close(@patterns[at].shape, target, tolerance)
  }

  claim has_no_repeats(result)

  var found = List<Int>()
  cells = cells_near(target, tolerance, at_most: @patterns.size) else {
    // With more cells to probe than there are patterns, a scan is quicker.
    for at, pattern in @patterns {
      invariant every i in found { i < at and @is_hit(i, target, tolerance) }

      if pattern.shape.is_within(tolerance, target) { found.push(at) }
    }

    return found
  }

  // Nearly every probe misses the cache, so start them all before waiting for any.
  for cell in cells {
    @patterns.prefetch(@starts[bucket_of(cell, @starts.size - 1)])
  }

  for done, cell in cells {
    bucket = bucket_of(cell, @starts.size - 1)
    for at in Int(@starts[bucket])..Int(@starts[bucket + 1]) {
      // What's been found is the hits in the earlier cells, and those so far in this one.
      invariant every i: Int {
        found.has(i)
          == (@is_hit(i, target, tolerance)
            and (cells[..done].has(cell_of(@patterns[i].shape))
              or (cell_of(@patterns[i].shape) == cell and i < at)))
      }

      // Two of the cells may share a bucket, so a pattern only counts when its own is probed.
      shape = @patterns[at].shape
      if shape.is_within(tolerance, target) and cell_of(shape) == cell { found.push(at) }
    }
  }

  found
}

spec fn PatternTable.is_hit(self, at: Int, target: Shape, tolerance: Int) -> Bool {
  0 <= at < @patterns.size and are_close(@patterns[at].shape, target, tolerance)
}

spec fn has_no_repeats(xs: [Int]) -> Bool {
  every j in 0..xs.size {
    every i in 0..j { xs[i] != xs[j] }
  }
}

spec fn is_rising(xs: [Int]) -> Bool {
  every j in 0..xs.size {
    every i in 0..j { xs[i] < xs[j] }
  }
}

// The first `count` digits of the number of the shape's cell.
spec fn first_digits(shape: Shape, count: Int) -> Int {
  if count <= 0 or count > 5 {
    0
  } else {
    first_digits(shape, count - 1) * cells_per_axis + Int(shape.ratios[count - 1]) / cell_width
  }
}

// Returns every cell that holds a shape within tolerance, or none if there are too many.
fn cells_near(target: Shape, tolerance: u16, at_most: Size) -> List<Int>? {
  claim if result is some(cells) { is_rising(cells) }
  claim if result is some(cells) {
    every shape: Shape {
      if are_close(shape, target, tolerance) { cells.has(cell_of(shape)) }
    }
  }

  var cells: List<Int> = [0]
  for axis, ratio in target.ratios {
    invariant every shape: Shape {
      if are_close(shape, target, tolerance) { cells.has(first_digits(shape, axis)) }
    }

    first = max(Int(ratio) - tolerance, 0) / cell_width
    last = min(Int(ratio) + tolerance, whole) / cell_width
    if cells.size * (last - first + 1) > at_most { return none }
    cells = with_next_digit(cells, first, last)
  }

  cells
}

// Returns each of the numbers followed by each digit from first to last.
fn with_next_digit(numbers: [Int], first: Int, last: Int) -> List<Int> {
  require 0 <= first <= last < cells_per_axis
  claim if is_rising(numbers) { is_rising(result) }
  claim every n: Int {
    if numbers.has(n.floor_div(cells_per_axis)) and first <= n.floor_mod(cells_per_axis) <= last {
      result.has(n)
    }
  }

  var longer = List<Int>()
  for done, number in numbers {
    invariant if is_rising(numbers) {
      is_rising(longer)
        and every n in longer { done > 0 and n < (numbers[done - 1] + 1) * cells_per_axis }
    }

    for digit in first..last + 1 { longer.push(number * cells_per_axis + digit) }
  }

  longer
}

// A cell's number has a digit for each ratio.
inline fn cell_of(shape: Shape) -> Int {
  claim result == first_digits(shape, 5)

  var cell = 0
  for ratio in shape.ratios { cell = cell * cells_per_axis + Int(ratio) / cell_width }

  cell
}

fn bucket_count_for(pattern_count: Size) -> Int { pattern_count / 2 + 1 }

// Fibonacci hashing, scaled to the number of buckets by a multiplication instead of a division.
inline fn bucket_of(cell: Int, bucket_count: Int) -> Int {
  require bucket_count > 0
  claim 0 <= result < bucket_count

  Int((u64(cell) *% 0x9e37_79b9_7f4a_7c15).mul_high(u64(bucket_count)))
}
