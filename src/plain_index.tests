// The plain way to choose patterns and look them up, which the fast code is compared with. It's how
// version 1 of the index worked, so it can also write those files.
import crc
import ./kd_tree { KdTree, Nearby }
import ./shape { Shape }
import ./sky { Direction, Sky }

pub data Pattern { shape: Shape, stars: [u32; 4] }

// Returns each point's nearest neighbors, nearest first.
pub fn rows_of(points: [Direction], neighbors: Int) -> List<List<u32>> {
  tree = KdTree.new(points)
  width = min(neighbors, max(points.size - 1, 0))
  List.filled_by(points.size, number => {
    var found = List<Nearby>()
    tree.nearest(points[number], width + 1, edit found)
    found.map(near => near.number).filter(other => other != number)[..width]
  })
}

// A quad that several of its points could anchor is only given to the lowest-numbered of them.
pub fn quads_at(rows: [List<u32>], anchor: u32) -> List<[u32; 4]> {
  row = rows[anchor]
  var quads = List<[u32; 4]>()
  for k in 2..row.size {
    for j in 1..k {
      for i in 0..j {
        quad = [anchor, row[i], row[j], row[k]]
        is_taken = quad.any(rival => {
          rival < anchor and quad.all(point => point == rival or rows[rival].has(point))
        })

        if not is_taken { quads.push(quad) }
      }
    }
  }

  quads
}

pub fn corners(quad: [u32; 4], points: [Direction]) -> [Direction; 4] {
  [points[quad[0]], points[quad[1]], points[quad[2]], points[quad[3]]]
}

// `patterns` is in the order of their buckets, and `cells` has the same patterns.
pub type PlainIndex {
  pub readonly sky: Sky,
  pub readonly neighbors: Int,
  pub readonly patterns: List<Pattern>,
  cells: Map<Int, List<Pattern>>,
}

pub fn PlainIndex.new(sky: Sky, neighbors: Int) -> PlainIndex {
  rows = rows_of(sky.stars, neighbors)
  var patterns = List<Pattern>(), cells = Map<Int, List<Pattern>>()
  for anchor in 0..rows.size {
    for stars in quads_at(rows, u32(anchor)) {
      shape = Shape.of(corners(stars, sky.stars)) else continue
      patterns.push(Pattern { shape, stars })
      cells.get_or_insert(cell_of(shape), []).push(Pattern { shape, stars })
    }
  }

  buckets = u64(patterns.size / 2 + 1)
  patterns.sort_by(each => (u64(cell_of(each.shape)) *% 0x9e37_79b9_7f4a_7c15).mul_high(buckets))
  PlainIndex { sky, neighbors, patterns, cells }
}

fn cell_of(shape: Shape) -> Int {
  var cell = 0
  for ratio in shape.ratios { cell = 64 * cell + ratio / 1024 }
  cell
}

pub fn PlainIndex.lookup(self, target: Shape, tolerance: u16) -> List<Pattern> {
  var cells: List<Int> = [0]
  for ratio in target.ratios {
    first = max(Int(ratio) - tolerance, 0) / 1024
    last = min(Int(ratio) + tolerance, 65_535) / 1024
    cells = cells.flat_map(cell => List.filled_by(last - first + 1, i => 64 * cell + first + i))
  }

  if cells.size > @patterns.size {
    return @patterns.filter(pattern => pattern.shape.is_within(tolerance, target))
  }

  var found = List<Pattern>()
  for cell in cells {
    patterns = @cells.get(cell) else continue
    found.append(patterns.filter(pattern => pattern.shape.is_within(tolerance, target)))
  }

  found
}

pub fn PlainIndex.first_version_file(self) -> List<u8> {
  var file = copy "STARNAV\u{1}".bytes
  file.put_le64(@sky.fingerprint)
  file.put_le32(u32(@neighbors))
  file.put_le32(u32(@patterns.size))
  for pattern in @patterns {
    for ratio in pattern.shape.ratios { file.put_le16(ratio) }
    for star in pattern.stars { file.put_le32(star) }
  }

  file.put_le32(crc.crc32(0, file))
  file
}
