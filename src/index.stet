// The patterns of one sky, and the file that they're saved in. Its numbers are little-endian:
//
//   7 bytes   "STARNAV"
//   1 byte    the format's version
//   8 bytes   the sky's fingerprint
//   4 bytes   how many neighbors each star was grouped with
//   4 bytes   how many patterns there are
//   26 each   the patterns, in the order of their buckets: five 16-bit ratios, four 32-bit stars
//   4 bytes   the CRC-32 of all the above
//
// Where each bucket starts isn't stored. It's worked out again while the order is checked.

import crc
import parallel
import ./grid { Grid }
import ./pattern_table { Pattern, PatternTable, max_patterns }
import ./quads { NeighborCount, Neighborhoods }
import ./shape { Shape }
import ./sky { Sky }

const magic = "STARNAV"
const version: u8 = 1
const header_size = 24
const pattern_size = 26
const checksum_size = 4

pub type Index {
  pub readonly sky_fingerprint: u64,
  pub readonly neighbors: NeighborCount,
  pub readonly table: PatternTable,
}

pub data TooManyPatterns {}

pub TooManyPatterns is Shown {
  fn text(self) -> LogLine {
    "an index can't hold that many patterns, so use fewer neighbors"
  }
}

pub table Refusal | reason: LogLine {
  not_an_index    | "it isn't a pattern index"
  other_version   | "it's in another version of the format"
  damaged         | "it's damaged"
  other_sky       | "it was built from a different sky"
}

pub fn Index.build(sky: Sky, neighbors: NeighborCount) -> Index {
  neighborhoods = Neighborhoods.of_stars(Grid.new(sky.stars), neighbors)
  by_star = parallel.filled_by(sky.stars.size, star => {
    neighborhoods.quads_at(u32(star)).filter_map(stars => {
      Pattern { shape: try Shape.of(quads.corners(stars, sky.stars)), stars }
    })
  })

  patterns = by_star.flatten()
  if patterns.size > max_patterns { fail TooManyPatterns {} }
  Index { sky_fingerprint: sky.fingerprint, neighbors, table: PatternTable.new(patterns) }
}

pub fn Index.encode(self) -> List<u8> {
  var file = copy magic.bytes
  file.push(version)
  file.put_le64(@sky_fingerprint)
  file.put_le32(u32(@neighbors))
  file.put_le32(u32(@table.patterns.size))
  for pattern in @table.patterns {
    for ratio in pattern.shape.ratios { file.put_le16(ratio) }
    for star in pattern.stars { file.put_le32(star) }
  }

  file.put_le32(crc.crc32(0, file))
  file
}

pub fn Index.decode(file: [u8], sky: Sky) -> Index fails Refusal {
  claim if succeeds { has_right_checksum(file) }
  claim if succeeds {
    file.load_le64(8) == sky.fingerprint and result.sky_fingerprint == sky.fingerprint
  }

  claim if succeeds {
    every pattern in result.table.patterns {
      every star in pattern.stars { star < sky.stars.size }
    }
  }

  if not file.starts_with(magic) { fail :not_an_index }
  if file.size < header_size + checksum_size { fail :damaged }
  if file[magic.size] != version { fail :other_version }

  end = file.size - checksum_size
  if file.load_le32(end) != crc.crc32(0, file[..end]) { fail :damaged }
  sky_fingerprint = file.load_le64(8)
  if sky_fingerprint != sky.fingerprint { fail :other_sky }

  // Anyone can write a right checksum, so all that the solver relies on is checked too.
  neighbors = NeighborCount.of(file.load_le32(16)) else fail :damaged
  count = Int(file.load_le32(20))
  if end - header_size != count * pattern_size { fail :damaged }
  patterns = List.filled_by(count, i => pattern_at(file, header_size + i * pattern_size))
  if patterns.any(pattern => pattern.stars.any(star => star >= sky.stars.size)) { fail :damaged }
  table = PatternTable.from_ordered(patterns) else fail :damaged
  Index { sky_fingerprint, neighbors, table }
}

pub spec fn has_right_checksum(file: [u8]) -> Bool {
  end = file.size - 4
  end >= 0 and file.le32(end) == crc.crc32_of(0, file[..end])
}

// If a file is accepted, then it's refused with any one byte changed.
pub proof fn a_changed_byte_is_noticed(file: [u8], at: Int, byte: u8) {
  require has_right_checksum(file), 0 <= at < file.size, byte != file[at]
  claim not has_right_checksum(file.with_item_at(at, byte))

  end = file.size - 4
  if at < end { crc.crc32_shows_change(0, file[..end], at, byte) }
}

inline fn pattern_at(file: [u8], offset: Int) -> Pattern {
  require 0 <= offset <= file.size - pattern_size

  var ratios = [u16(0); 5], stars = [u32(0); 4]
  for i in 0..5 { ratios[i] = file.load_le16(offset + 2 * i) }
  for i in 0..4 { stars[i] = file.load_le32(offset + 10 + 4 * i) }
  Pattern { shape: Shape { ratios }, stars }
}
