// Opens an index that's in version 1 of the format. Its numbers are little-endian:
//
//   7 bytes   "STARNAV"
//   1 byte    the format's version
//   8 bytes   the sky's fingerprint
//   4 bytes   how many neighbors each star was grouped with
//   4 bytes   how many patterns there are
//   26 each   the patterns, in the order of their buckets: five 16-bit ratios, four 32-bit stars
//   4 bytes   the CRC-32 of all the above

import crc
import ./index { Refusal, has_right_checksum }
import ./quads { NeighborCount }
import ./shape { Shape }
import ./sky { Sky }
import ./voting_order

const header_size = 24
const pattern_size = 26
const checksum_size = 4

// Checks a file, and returns its number of neighbors. That and the sky give all its patterns.
pub fn check(file: [u8], sky: Sky) -> NeighborCount fails Refusal {
  claim if succeeds {
    has_right_checksum(0, file) and file.load_le64(8) == sky.fingerprint
  }

  if file.size < header_size + checksum_size { fail :damaged }
  end = file.size - checksum_size
  if file.load_le32(end) != crc.crc32(0, file[..end]) { fail :damaged }
  if file.load_le64(8) != sky.fingerprint { fail :other_sky }

  neighbors = NeighborCount.of(file.load_le32(16)) else fail :damaged
  count = Int(file.load_le32(20))
  if end - header_size != count * pattern_size { fail :damaged }
  if not are_sound(file[header_size..end], count, sky.stars.size) { fail :damaged }
  neighbors
}

// Whether the patterns are in order, and only name stars that there are.
fn are_sound(patterns: [u8], count: Size, star_count: Size) -> Bool {
  var last_bucket = 0
  for at in 0..count {
    pattern = patterns.chunk(at, pattern_size)
    var ratios = [u16(0); 5]
    for i in 0..5 { ratios[i] = pattern.load_le16(2 * i) }
    for i in 0..4 {
      if pattern.load_le32(10 + 4 * i) >= star_count { return false }
    }

    bucket = voting_order.bucket_of(Shape { ratios }, count)
    if bucket < last_bucket { return false }
    last_bucket = bucket
  }

  true
}
