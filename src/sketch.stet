// Coarse descriptions of quads, which are what the index is keyed by. They're worked out eight at a
// time in single precision, with margins that cover the difference from an exact Shape.

import ./array
import ./quads { Quad, Trio, trios }
import ./shape { Shape, whole }
import ./sky { Direction }

// A looser lookup would return thousands of wrong patterns. A very noisy quad may be missed
// because of this, but each star is in about a hundred others.
pub const max_tolerance = 0.02

// Four spots that span fewer match radii than this are too blurred to have a shape.
pub const min_span_radii = 4.0

// Each of the five ratios is quantised to 192 steps, which make 24 cells of 8. A cell is wider than
// the widest window, so a window reaches into at most two along each axis.
const last_step: F32 = 191.0

// This covers the rounding of two Shapes and of a tolerance, and the errors of single precision.
const ratio_margin: F32 = 4e-5
const size_margin: F32 = 1e-5

// A quad that's wider than this is so curved that its longest edge could be anything up to 2.
pub const max_flat_span = 1.7

const lanes = 8
type Row = [F32; lanes]

// `cell` and `steps` have six bits for each ratio: its cell, and its step within that. `size` goes
// up by 128 each time that the longest edge doubles.
pub data Sketch { cell: u32, steps: u32, size: u32 }

// These are the bits that a cell and its steps may have.
const cell_bits: u32 = 0x1f7d_f7df
const step_bits: u32 = 0x071c_71c7

// The lowest bit of each ratio.
pub const axis_bits: u32 = 0x0104_1041

pub inline fn Sketch.is_valid(self) -> Bool { (@cell & ~cell_bits) | (@steps & ~step_bits) == 0 }

// One of the five ratios, in steps.
pub spec fn Sketch.ratio(self, axis: Int) -> Int {
  require 0 <= axis < 5

  8 * Int((@cell >> (6 * axis)) & 63) + Int((@steps >> (6 * axis)) & 63)
}

// A window reaches into at most two cells along each axis.
pub data Window { low: Sketch, high: Sketch }
  where low.is_valid() and high.is_valid() and (high.cell -% low.cell) & ~axis_bits == 0

// Whether the sketch's ratios and size are each between those of the window's ends.
pub spec fn Window.has(self, sketch: Sketch) -> Bool {
  opaque

  sketch.is_valid()
    and @high.size != no_size
    and @low.size <= sketch.size <= @high.size
    and every axis in 0..5 { @low.ratio(axis) <= sketch.ratio(axis) <= @high.ratio(axis) }
}

// No sketch is smaller than this, and a window that ends here is empty.
pub const no_size: u32 = 0

// The distances among an anchor and its row of neighbors.
pub type Spacing { to_anchor: [F32; 32] = [0.0; 32], between: [F32; 32 * 32] = [0.0; 32 * 32] }

pub fn Spacing.new() -> Spacing { Spacing {} }

pub simd fn Spacing.measure(edit self, points: [Direction], anchor: u32, row: [u32]) {
  require row.size <= 32

  // Offsets from the anchor lose no precision that matters to a quad which has it.
  var xs = [F32(0); 32], ys = [F32(0); 32], zs = [F32(0); 32]
  for place, point in row {
    offset = points[point] - points[anchor]
    (xs[place], ys[place], zs[place]) = (F32(offset.x), F32(offset.y), F32(offset.z))
  }

  for block in 0..row.size.ceil_div(lanes) {
    first = block * lanes
    var x = [F32(0); lanes], y = [F32(0); lanes], z = [F32(0); lanes]
    for k in 0..lanes {
      (x[k], y[k], z[k]) = (xs[first + k], ys[first + k], zs[first + k])
    }

    for k in 0..lanes { @to_anchor[first + k] = length(x[k], y[k], z[k]) }
    for place in first + 1..row.size {
      for k in 0..lanes {
        @between[32 * place + first + k] =
          length(x[k] - xs[place], y[k] - ys[place], z[k] - zs[place])
      }
    }
  }
}

inline fn length(x: F32, y: F32, z: F32) -> F32 { (x * x + y * y + z * z).sqrt() }

// Adds a sketch of each trio's quad. One that's too small to measure gets `no_size`.
pub simd fn Spacing.add_sketches(self, chosen: [Trio], edit sketches: List<Sketch>) {
  start = sketches.size
  sketches.grow_by(chosen.size.round_up(lanes), Sketch { cell: 0, steps: 0, size: 0 })
  for first in 0..chosen.size by lanes {
    edges = @sorted_edges(chosen[first..])
    var sizes = [F32(0); lanes]
    for k in 0..lanes {
      sizes[k] = if edges[5][k] > 1e-9 { edges[5][k] } else { 0.0 }
    }

    block = quantised(edges, [F32(0); lanes], sizes)
    edit out = sketches[start + first..start + first + lanes]
    for k in 0..lanes { out[k] = block.sketch(k) }
  }

  sketches.truncate(start + chosen.size)
}

// Returns the sketch of one quad, as `add_sketches` would if its first point were the anchor.
pub fn Sketch.of(quad: Quad, points: [Direction]) -> Sketch {
  var spacing = Spacing.new(), sketches = List<Sketch>()
  spacing.measure(points, quad[0], quad[1..])
  spacing.add_sketches([0], edit sketches)
  sketches[0]
}

// Adds a window for each trio's quad of spots. It holds the sketch of any pattern that's within
// tolerance of their shape, and that can be laid over them to within `radius`.
pub simd fn Spacing.add_windows(self, chosen: [Trio], radius: F64, edit windows: List<Window>) {
  start = windows.size
  nothing = Sketch { cell: 0, steps: 0, size: 0 }
  windows.grow_by(chosen.size.round_up(lanes), Window { low: nothing, high: nothing })
  slip = F32(radius)
  for first in 0..chosen.size by lanes {
    edges = @sorted_edges(chosen[first..])
    var below = [F32(0); lanes], above = [F32(0); lanes]
    var shortest = [F32(0); lanes], longest = [F32(0); lanes]
    for k in 0..lanes {
      span = edges[5][k]
      above[k] = lesser(slip / span, F32(max_tolerance)) + ratio_margin
      below[k] = -above[k]

      // The widest pair may be out by one radius, and any other edge by one at each end.
      most = greater(span + slip, edges[4][k] + 2.0 * slip) * (1.0 + size_margin)
      limit = if span + slip > F32(max_flat_span) { F32(2.01) } else { most }
      is_blurred = span * (1.0 + size_margin) < F32(min_span_radii) * slip
      shortest[k] = if is_blurred { 0.0 } else { (span - slip) * (1.0 - size_margin) }
      longest[k] = if is_blurred { 0.0 } else { limit }
    }

    (low, high) = (quantised(edges, below, shortest), quantised(edges, above, longest))
    edit out = windows[start + first..start + first + lanes]
    for k in 0..lanes { out[k] = Window { low: low.sketch(k), high: high.sketch(k) } }
  }

  windows.truncate(start + chosen.size)
}

// Adds windows that between them hold the sketch of any pattern whose shape is from `lowest` to
// `highest` in each ratio, and whose longest edge is from `shortest` to `longest`.
pub fn add_windows_between(
  lowest: Shape,
  highest: Shape,
  shortest: F64,
  longest: F64,
  edit windows: List<Window>,
) {
  add_box(
    array.map(lowest.ratios, ratio => step_of(F32(ratio) / F32(whole) - ratio_margin)),
    array.map(highest.ratios, ratio => step_of(F32(ratio) / F32(whole) + ratio_margin)),
    (size_of(F32(shortest) * (1.0 - size_margin)), size_of(F32(longest) * (1.0 + size_margin))),
    edit windows,
  )
}

// A box of steps is cut up if it reaches into more than two cells along an axis.
fn add_box(low: [u32; 5], high: [u32; 5], sizes: (u32, u32), edit windows: List<Window>) {
  for axis in 0..5 {
    third_cell = (low[axis] & ~7) + 16
    if high[axis] < third_cell { continue }
    var end = copy high, start = copy low
    (end[axis], start[axis]) = (third_cell - 1, third_cell)
    add_box(low, end, sizes, edit windows)
    add_box(start, high, sizes, edit windows)
    return
  }

  windows.push(Window { low: sketch_from(low, sizes.0), high: sketch_from(high, sizes.1) })
}

inline fn sketch_from(steps: [u32; 5], size: u32) -> Sketch {
  var packed = Sketch { cell: 0, steps: 0, size }
  for axis, step in steps {
    packed.cell |= (step >> 3) << (6 * axis)
    packed.steps |= (step & 7) << (6 * axis)
  }

  packed
}

// Returns the six edges of each of the first eight quads, shortest first.
inline fn Spacing.sorted_edges(self, chosen: [Trio]) -> [Row; 6] {
  require chosen.size > 0

  var edges = [[F32(0); lanes]; 6]
  for lane in 0..lanes {
    [i, j, k] = trios.places[chosen[min(lane, chosen.size - 1)]]
    edges[0][lane] = @to_anchor[i]
    edges[1][lane] = @to_anchor[j]
    edges[2][lane] = @to_anchor[k]
    edges[3][lane] = @between[32 * Int(j) + i]
    edges[4][lane] = @between[32 * Int(k) + i]
    edges[5][lane] = @between[32 * Int(k) + j]
  }

  // The first three are in order already, so it only takes sorting the others and merging.
  for (i, j) in [(3, 4), (4, 5), (3, 4), (0, 3), (1, 4), (2, 5), (2, 3), (1, 2), (3, 4)] {
    for k in 0..lanes {
      (a, b) = (edges[i][k], edges[j][k])
      (edges[i][k], edges[j][k]) = (lesser(a, b), greater(a, b))
    }
  }

  edges
}

// Unlike min and max, these are one instruction each. They return `b` if `a` isn't a number.
inline fn lesser(a: F32, b: F32) -> F32 {
  if a < b { a } else { b }
}

inline fn greater(a: F32, b: F32) -> F32 {
  if a > b { a } else { b }
}

type Block { cells: [u32; lanes], steps: [u32; lanes], sizes: [u32; lanes] }

inline fn Block.sketch(self, lane: Int) -> Sketch {
  require 0 <= lane < lanes

  Sketch { cell: @cells[lane], steps: @steps[lane], size: @sizes[lane] }
}

// Moves each ratio by its lane's shift before it's quantised.
inline fn quantised(edges: [Row; 6], shifts: Row, sizes: Row) -> Block {
  var block = Block { cells: [0; lanes], steps: [0; lanes], sizes: [0; lanes] }
  for k in 0..lanes { block.sizes[k] = size_of(sizes[k]) }

  var scales = [F32(0); lanes]
  for k in 0..lanes { scales[k] = 1.0 / edges[5][k] }
  for axis in 0..5 {
    for k in 0..lanes {
      step = step_of(edges[axis][k] * scales[k] + shifts[k])
      block.cells[k] |= (step >> 3) << (6 * axis)
      block.steps[k] |= (step & 7) << (6 * axis)
    }
  }

  block
}

// Adding 2^23 leaves the nearest whole number in the low bits.
inline fn step_of(ratio: F32) -> u32 {
  (lesser(greater(ratio, 0.0), 1.0) * last_step + 8_388_608.0).bits() & 255
}

inline fn size_of(longest_edge: F32) -> u32 { longest_edge.bits() >> 16 }
