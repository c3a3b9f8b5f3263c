// Chooses the groups of four to describe: each point with any three of its nearest neighbors. The
// same rule is applied to a sky's stars and a glimpse's spots, so the two pick many of the same
// groups, even where some stars are missing and some spots are false.

import ./kd_tree { KdTree, Nearby }
import ./sky { Direction }

// The numbers of four different stars, or of four different spots.
pub type Quad = [u32; 4]

// A set of a point's neighbors is a 32-bit mask.
pub type NeighborCount = Int where 3 <= it <= 32, "has to be from 3 to 32"

// Each point has a row of `width` neighbors, nearest first.
pub type Neighborhoods { width: Int, rows: List<u32> } where 0 <= width <= 32

pub fn Neighborhoods.new(tree: KdTree, count: NeighborCount) -> Neighborhoods {
  width = min(count, max(tree.points.size - 1, 0))
  var rows = List<u32>(), found = List<Nearby>()
  for number, point in tree.points {
    // The point itself is usually first, but needn't be there at all if others coincide with it.
    tree.nearest(point, width + 1, edit found)
    found.retain(near => near.number != number)
    for near in found[..width] { rows.push(near.number) }
  }

  Neighborhoods { width, rows }
}

fn Neighborhoods.row(self, point: u32) -> [u32] { @rows.chunk(point, @width) }

// Returns the anchor's quads, tightest first. A quad that several of its points could anchor is
// only given to the lowest-numbered of them, so none is listed twice.
pub fn Neighborhoods.quads_at(self, anchor: u32) -> List<Quad> {
  row = @row(anchor)
  var covered = [u32(0); 32]
  for at, neighbor in row { covered[at] = @covered_by(neighbor, anchor) }

  var quads = List<Quad>()
  for k in 2..row.size {
    for j in 1..k {
      for i in 0..j {
        trio = (u32(1) << i) | (u32(1) << j) | (u32(1) << k)
        is_taken =
          covered[i] & trio == trio or covered[j] & trio == trio or covered[k] & trio == trio
        if not is_taken { quads.push([anchor, row[i], row[j], row[k]]) }
      }
    }
  }

  quads
}

// Returns a mask of the places in the anchor's row whose points `rival` can put in a quad with the
// anchor. It's empty unless the rival has the better claim to such a quad.
fn Neighborhoods.covered_by(self, rival: u32, anchor: u32) -> u32 {
  rival_row = @row(rival)
  if rival > anchor or not rival_row.has(anchor) { return 0 }

  var mask = u32(0)
  for at, point in @row(anchor) {
    if point == rival or rival_row.has(point) { mask |= u32(1) << at }
  }

  mask
}

pub fn corners(quad: Quad, points: [Direction]) -> [Direction; 4] {
  [points[quad[0]], points[quad[1]], points[quad[2]], points[quad[3]]]
}
