// Chooses the groups of four to describe: each point with any three of its nearest neighbors. The
// same rule is applied to a sky's stars and a glimpse's spots, so the two pick many of the same
// groups, even where some stars are missing and some spots are false.

import masks
import math
import parallel
import ./grid { Gathered, Grid }
import ./kd_tree { KdTree }
import ./nearest { Shortlist }
import ./sky { Direction }

// The numbers of four different stars, or of four different spots.
pub type Quad = [u32; 4]

// A set of a point's neighbors is a 32-bit mask.
pub type NeighborCount = Int where 3 <= it <= 32, "has to be from 3 to 32"
pub type Width = Int where 0 <= it <= 32

pub type Place = u8 where it < 32

// Three places in a row of neighbors, by their position in `trios`.
pub type Trio = u16

// Every three places in a row, tightest first. So a row of any width has the first so many.
pub type TrioTable { pub readonly places: List<[Place; 3]> }
  claim @places.size == trio_count(32)
  claim every number, trio in @places { is_in_place(trio, number) }

spec fn is_in_place(trio: [Place; 3], number: Int) -> Bool {
  trio[0] < trio[1] < trio[2] and trio_count(trio[2]) <= number
}

pub const trios: TrioTable = list_trios()

// For each 64 trios and each place, a bit for each of those trios that has the place.
const trios_with: List<[u64; 32]> = mask_trios()

// A core finds this many stars' neighbors at a time.
const batch_stars = 256

// Beyond this many spots, a tree finds their neighbors sooner than a scan does.
const max_scanned_spots = 1024

pub fn width_for(point_count: Size, count: NeighborCount) -> Width {
  min(count, max(point_count - 1, 0))
}

pub fn trio_count(width: Width) -> Size { width * (width - 1) * (width - 2) / 6 }

// The trios of a row only have places that are in it.
pub proof fn trio_is_in_row(trio: Int, width: Width) {
  require 0 <= trio < trio_count(width)
  claim trio < trios.places.size and every place in trios.places[trio] { place < width }
}

// Each point has a row of `width` neighbors, nearest first.
pub data Neighborhoods { width: Width, rows: List<u32> }

pub fn Neighborhoods.of_stars(stars: Grid, count: NeighborCount) -> Neighborhoods {
  claim result.width == width_for(stars.points.size, count)
  claim result.rows.size == stars.points.size * result.width

  points = stars.points
  width = width_for(points.size, count)
  var rows = List.filled(points.size * width, u32(0))
  if width == 0 { return Neighborhoods { width, rows } }

  var is_done = List.filled(points.size, false)
  parallel.each_index(points.size.ceil_div(batch_stars), batch => {
    edit batch_rows = rows.chunk_up_to(batch, batch_stars * width)
    edit batch_done = is_done.chunk_up_to(batch, batch_stars)
    fill_rows_by_grid(stars, batch * batch_stars, width, edit batch_rows, edit batch_done)
  })

  if is_done.has(false) {
    tree = KdTree.new(points)
    parallel.each_index(points.size, star => {
      if not is_done[star] {
        nearest.fill_row_by_tree(tree, u32(star), edit rows.chunk(star, width))
      }
    })
  }

  Neighborhoods { width, rows }
}

simd fn fill_rows_by_grid(
  stars: Grid,
  first: Int,
  width: Width,
  edit rows: [u32],
  edit is_done: [Bool],
) {
  // A circle of radius r is r²/4 of the sphere.
  guess = 4.0 * nearest.margin * F64(width + 1) / F64(stars.points.size)
  var shortlist = Shortlist.new(), near = Gathered.new()
  for at in 0..is_done.size {
    center = stars.points[first + at]
    is_done[at] = shortlist.fill_row(edit rows.chunk(at, width), guess, (edit found, reach) => {
      near.clear()
      if not stars.gather(center, reach.sqrt(), edit near) { return false }
      for number in near.numbers() {
        found.offer(number, (stars.points[number] - center).length_squared(), reach)
      }

      true
    })
  }
}

// The neighborhoods of a glimpse's spots. Most solves only need a few, so each is found on demand.
pub type SpotNeighborhoods {
  pub readonly known: Neighborhoods,
  is_known: List<Bool>,
  guess_squared: F64,
  tree: KdTree? = none,
}

pub fn SpotNeighborhoods.new(spots: [Direction], count: NeighborCount) -> SpotNeighborhoods {
  width = width_for(spots.size, count)
  var half_view = 0.0
  for spot in spots { half_view = max(half_view, spot.y.abs() + spot.z.abs()) }
  area_each = 1.3 * half_view * half_view / F64(max(spots.size, 1))
  SpotNeighborhoods {
    known: Neighborhoods { width, rows: List.filled(spots.size * width, u32(0)) },
    is_known: List.filled(spots.size, false),
    guess_squared: nearest.margin * F64(width + 1) * area_each / math.pi,
  }
}

// Finds the rows that it takes to list this anchor's trios.
pub fn SpotNeighborhoods.prepare(edit self, spots: [Direction], anchor: u32) {
  var shortlist = Shortlist.new()
  @find_row(spots, anchor, edit shortlist)
  for place in 0..@known.width {
    rival = @known.row(anchor)[place]
    if rival < anchor { @find_row(spots, rival, edit shortlist) }
  }
}

fn SpotNeighborhoods.find_row(edit self, spots: [Direction], spot: u32, edit shortlist: Shortlist) {
  if @is_known[spot] { return }
  @is_known[spot] = true

  center = spots[spot]
  edit row = @known.rows.chunk(spot, @known.width)
  is_filled = spots.size <= max_scanned_spots
    and shortlist.fill_row(edit row, @guess_squared, (edit found, reach) => {
      for number, other in spots {
        found.offer(u32(number), (other - center).length_squared(), reach)
      }

      true
    })

  if is_filled { return }
  if @tree is none { @tree = KdTree.new(spots) }
  nearest.fill_row_by_tree(@tree else panic("it was just built"), spot, edit row)
}

pub inline fn Neighborhoods.row(self, point: u32) -> [u32] { @rows.chunk(point, @width) }

pub inline fn quad_of(anchor: u32, row: [u32], trio: Trio) -> Quad {
  [i, j, k] = trios.places[trio]
  [anchor, row[i], row[j], row[k]]
}

// Replaces `found` with the trios that make quads with the anchor, tightest first. A quad that
// several of its points could anchor is only given to the lowest-numbered, so none is listed twice.
pub simd fn Neighborhoods.list_trios(self, anchor: u32, edit found: List<Trio>) {
  claim every trio in found { trio < trio_count(@width) }

  row = @row(anchor)
  var places = [anchor; 32]
  places[..row.size].copy_from(row)

  // For each rival, its own place, and the places of the points that it can't put in a quad.
  var rivals = [(0, u32(0)); 32], rival_count = 0
  var lower = masks.bitmask_x32(k => places[k] < anchor)
  while lower != 0 {
    place = lower.trailing_zeros()
    lower &= lower - 1
    var shared = u32(1) << place, has_anchor = false
    for point in @row(row[place]) {
      shared |= masks.bitmask_x32(k => places[k] == point)
      has_anchor |= point == anchor
    }

    rivals[rival_count] = (place, ~shared)
    rival_count += Int(has_anchor)
  }

  count = trio_count(@width)
  found.clear()
  found.grow_to(count, 0)
  var size = 0
  for word in 0..count.ceil_div(64) {
    var free = ~u64(0) >> max(64 * (word + 1) - count, 0)

    with_place = trios_with[word]
    for (place, missing) in rivals[..rival_count] {
      invariant every k in 0..64 {
        if has_bit(free, k) { 64 * word + k < count }
      }

      var out_of_reach = u64(0)
      for other in 0..@width {
        out_of_reach |= if (missing >> other) & 1 == 1 { with_place[other] } else { 0 }
      }

      free &= ~with_place[place] | out_of_reach
    }

    while free != 0 {
      invariant every k in 0..64 {
        if has_bit(free, k) { 64 * word + k < count }
      }

      found[size] = u16(64 * word + masks.first_set_bit(free))
      size += 1
      free = masks.clear_first_set_bit(free)
    }
  }

  found.truncate(size)
}

pub inline fn corners(quad: Quad, points: [Direction]) -> [Direction; 4] {
  [points[quad[0]], points[quad[1]], points[quad[2]], points[quad[3]]]
}

fn list_trios() -> TrioTable {
  var places = List<[Place; 3]>()
  for k in 2..32 {
    for j in 1..k {
      invariant 6 * places.size == k * (k - 1) * (k - 2) + 3 * j * (j - 1)

      for i in 0..j { places.push([u8(i), u8(j), u8(k)]) }
    }
  }

  TrioTable { places }
}

fn mask_trios() -> List<[u64; 32]> {
  var words = List.filled(trios.places.size.ceil_div(64), [u64(0); 32])
  for number, trio in trios.places {
    for place in trio { words[number / 64][place] |= u64(1) << (number % 64) }
  }

  words
}
