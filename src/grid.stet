// Files a sky's stars in square cells, so that those near a direction are found without a search.
//
// The sphere is cut into six faces, like a cube's. A star belongs to the face of its largest
// coordinate, and its other two coordinates are its place on that face. Two stars' coordinates
// never differ by more than their distance, so a square of cells holds all that's within a radius.

import masks
import ./sky { Direction }

// No coordinate but the largest can be beyond the square root of a half.
const half_width = 0.7072

// This is far more than rounding can add to a distance.
const slack = 1e-12

// Cells hold about one star each in an even sky. Where they hold this many, a tree is quicker.
const crowded_cell: u32 = 32

// This many numbers are always copied from a row of cells, so the last is followed by padding.
const short_row = 16

// A core takes this many stars at a time.
const chunk_stars = 12_500

type Side = Int where 1 <= it <= 1 << 16

// A face has `side` rows of `side` cells. `numbers` lists the stars cell by cell, and each cell
// runs from its start to the next one's.
pub type Grid {
  pub readonly points: [Direction],
  side: Side,
  starts: List<u32>,
  numbers: List<u32>,
}

pub fn Grid.new(points: [Direction]) -> Grid {
  claim identical(result.points, points)

  side = Side(max((points.size / 6).isqrt(), 1))
  var cells = List.filled(points.size, u32(0))
  cells.parallel_chunks(
    chunk_stars,
    (first, edit chunk) => find_cells(points[first..], side, edit chunk),
  )

  // Each start is first its cell's end, and moves back as the cell is filled.
  var starts = List.filled(6 * side * side + 1, u32(0)), end = u32(0)
  for cell in cells { starts[cell] += 1 }
  for edit start in starts {
    end += start
    start = end
  }

  var numbers = List.filled(points.size + short_row, u32(0))
  for number, cell in cells {
    starts[cell] -= 1
    numbers[starts[cell]] = u32(number)
  }

  Grid { points, side, starts, numbers }
}

simd fn find_cells(points: [Direction], side: Side, edit cells: [u32]) {
  for at, point in points[..cells.size] {
    (x, y, z) = (point.x.abs(), point.y.abs(), point.z.abs())
    is_x = (x >= y) & (x >= z)
    is_z = (z > x) & (z > y)
    largest = if is_x { point.x } else if is_z { point.z } else { point.y }
    across = if is_x { point.y } else { point.x }
    up = if is_z { point.y } else { point.z }
    face = 2 * (1 - Int(is_x) + Int(is_z)) + Int(largest < 0.0)
    cells[at] = u32((face * side + step_of(up, side)) * side + step_of(across, side))
  }
}

inline fn step_of(coordinate: F64, side: Side) -> Int {
  ((coordinate + half_width) * (F64(side) * (0.5 / half_width))).to_int_clamped(0, side - 1)
}

// Stars' numbers. There's spare room after them, so a short row of cells is added without a loop.
pub type Gathered { room: List<u32> = [], pub readonly size: Size = 0 }

pub fn Gathered.new() -> Gathered { Gathered {} }
pub inline fn Gathered.numbers(self) -> [u32] { @room[..@size] }
pub inline fn Gathered.clear(edit self) { @size = 0 }

// Adds all the stars within `radius` of the center, among others, and none twice. Gives up and
// returns false if the cells of a row hold more than `max_crowd` each.
pub inline fn Grid.gather(
  self,
  center: Direction,
  radius: F64,
  edit found: Gathered,
  max_crowd: u32 = crowded_cell,
) -> Bool {
  reach = radius + slack
  var faces = faces_near(center, reach)
  while faces != 0 {
    face = masks.first_set_bit(faces)
    faces = masks.clear_first_set_bit(faces)
    across = if face < 2 { center.y } else { center.x }
    up = if face < 4 { center.z } else { center.y }
    (left, right) = (step_of(across - reach, @side), step_of(across + reach, @side) + 1)
    for row in step_of(up - reach, @side)..step_of(up + reach, @side) + 1 {
      cell = (face * @side + row) * @side
      (first, at) = (Int(@starts[cell + left]), found.size)
      count = @starts[cell + right] - first
      if count > Int(max_crowd) * (right - left) { return false }
      if found.room.size < at + count + short_row { found.room.grow_by(at + count + 256, 0) }
      found.room[at..at + short_row].copy_from(@numbers[first..first + short_row])
      if count > short_row {
        found.room[at..at + count].copy_from(@numbers[first..first + count])
      }

      found.size = at + count
    }
  }

  true
}

// Returns a bit for each face whose coordinate could be the largest somewhere within reach.
inline fn faces_near(center: Direction, reach: F64) -> u64 {
  least = larger(larger(center.x.abs(), center.y.abs()), center.z.abs()) - 2.0 * reach
  sides_near(center.x, least)
    | (sides_near(center.y, least) << 2)
    | (sides_near(center.z, least) << 4)
}

inline fn sides_near(coordinate: F64, least: F64) -> u64 {
  u64(Int(coordinate >= least) + 2 * Int(-coordinate >= least))
}

// Unlike max, this is one instruction.
inline fn larger(a: F64, b: F64) -> F64 {
  if a > b { a } else { b }
}
