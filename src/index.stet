// The patterns of one sky, and the file that they're saved in. It's in sections that each have
// their own checksum, so that all cores can read and check it. Its numbers are little-endian.
//
// The header:
//
//   7 bytes   "STARNAV"
//   1 byte    the format's version
//   8 bytes   the sky's fingerprint
//   4 bytes   how many neighbors each star was grouped with
//   4 bytes   how many stars there are
//   4 each    how many patterns each shard has
//   4 bytes   the CRC-32 of all the above
//
// A section follows for each shard (see shards.stet), and then one for each 2,048 stars, with the
// 32-bit numbers of their neighbors. Each ends with its CRC-32, which starts from the header's plus
// the section's number, so that it's no good in another place or another file.
//
// A pattern's id is its anchor's number times the trios in a row, plus its trio's number. That and
// the anchor's row give its stars, and those give its exact shape.

part proofs/index

import crc
import parallel
import ./first_version
import ./grid { Grid }
import ./quads { NeighborCount, Neighborhoods, Quad, Trio, Width }
import ./shape { Shape }
import ./shards { Batch, Hit, Layout, Pattern, Slot }
import ./sketch { Sketch, Spacing, Window }
import ./sky { Direction, Sky, StarCount }

const magic = "STARNAV"
const version: u8 = 2
const counts_at = 24
const checksum_size = 4
const section_stars = 2048
const max_patterns = 0xffff_ffff

pub const max_header_size = counts_at + 4 * shards.max_shards + checksum_size

pub data TooManyPatterns {}

pub TooManyPatterns is Shown {
  fn text(self) -> LogLine {
    "an index can't hold that many patterns, so use fewer neighbors"
  }
}

pub table Refusal | reason: LogLine {
  not_an_index    | "it isn't a pattern index"
  other_version   | "it's in another version of the format"
  damaged         | "it's damaged"
  other_sky       | "it was built from a different sky"
}

pub type Header {
  // All the rest is worked out from these.
  pub readonly bytes: List<u8>,
  pub readonly sky_fingerprint: u64,
  pub readonly neighbors: NeighborCount,
  pub readonly star_count: StarCount,
  pub readonly pattern_count: Size,
  pub readonly layout: Layout,
  width: Width,
  trio_count: Size,
  // Where each section starts, and where the last one ends.
  starts: List<Int>,
}
  claim is_header(@bytes)
  claim @sky_fingerprint == @bytes.load_le64(8)
  claim @neighbors == @bytes.load_le32(16) and @star_count == @bytes.load_le32(20)
  claim @layout == layout_for(@star_count, @neighbors)
  claim @width == quads.width_for(@star_count, @neighbors)
    and @trio_count == quads.trio_count(@width)
  claim @layout.id_count == @star_count * @trio_count
  claim @pattern_count == range_list(0, @layout.shard_count).sum(shard => count_in(@bytes, shard))

  // The sections come one after another, straight after the header.
  claim @starts.size == @layout.shard_count + @star_count.ceil_div(section_stars) + 1
  claim @starts[0] == @bytes.size
  claim every section in 0..@starts.size - 1 {
    @starts[section + 1] == @starts[section] + section_size(@bytes, @layout, @width, section)
  }

spec fn is_header(bytes: [u8]) -> Bool {
  bytes.size >= 28
    and bytes.starts_with(magic)
    and bytes[7] == version
    and 3 <= bytes.load_le32(16) <= 32
    and bytes.size == 28 + 4 * layout_for(bytes.load_le32(20), bytes.load_le32(16)).shard_count
    and has_right_checksum(0, bytes)
}

// How many patterns a header gives for a shard.
spec fn count_in(header: [u8], shard: Int) -> Int { header.le32(counts_at + 4 * shard) else 0 }

spec fn section_size(header: [u8], layout: Layout, width: Int, section: Int) -> Int {
  stars =
    min(Int(header.le32(20) else 0) - (section - layout.shard_count) * section_stars, section_stars)
  checksum_size
    + if section < layout.shard_count {
      layout.size_for(count_in(header, section))
    } else {
      4 * stars * width
    }
}

fn layout_for(star_count: StarCount, neighbors: NeighborCount) -> Layout {
  claim never panics
  claim result.id_count == star_count * quads.trio_count(quads.width_for(star_count, neighbors))

  Layout.new(star_count * quads.trio_count(quads.width_for(star_count, neighbors)))
}

fn Header.of(take bytes: List<u8>) -> Header {
  proved require is_header(bytes)
  claim result.bytes == bytes

  (neighbors, star_count) = (NeighborCount(bytes.load_le32(16)), Int(bytes.load_le32(20)))
  layout = layout_for(star_count, neighbors)
  width = quads.width_for(star_count, neighbors)
  var starts: List<Int> = [bytes.size], pattern_count = 0
  for section in 0..layout.shard_count + star_count.ceil_div(section_stars) {
    invariant starts.size == section + 1 and starts[0] == bytes.size
    invariant every i in 0..section {
      starts[i + 1] == starts[i] + section_size(bytes, layout, width, i)
    }

    invariant pattern_count
      == range_list(0, min(section, layout.shard_count)).sum(shard => count_in(bytes, shard))

    var size = 0
    if section < layout.shard_count {
      count = bytes.load_le32(counts_at + 4 * section)
      pattern_count += count
      size = layout.shard_size(count)
    } else {
      size =
        4 * min(star_count - (section - layout.shard_count) * section_stars, section_stars) * width
    }

    starts.push(starts[section] + size + checksum_size)
  }

  Header {
    sky_fingerprint: bytes.load_le64(8),
    bytes,
    neighbors,
    star_count,
    pattern_count,
    layout,
    width,
    trio_count: quads.trio_count(width),
    starts,
  }
}

fn Header.new(sky: Sky, neighbors: NeighborCount, counts: [u32]) -> Header {
  proved require sky.stars.size <= 0xffff_ffff
  proved require counts.size == layout_for(sky.stars.size, neighbors).shard_count
  claim result.is_for(sky) and result.neighbors == neighbors
  claim every shard, count in counts { count_in(result.bytes, shard) == count }

  end = counts_at + 4 * counts.size
  var bytes = List.filled(end + checksum_size, u8(0))
  for shard, count in counts {
    invariant bytes.size == end + checksum_size
      and every i in 0..shard { count_in(bytes, i) == counts[i] }

    bytes.store_le32(counts_at + 4 * shard, count)
  }

  spec counted = bytes
  bytes[..magic.size].copy_from(magic)
  bytes[magic.size] = version
  bytes.store_le64(8, sky.fingerprint)
  bytes.store_le32(16, u32(neighbors))
  bytes.store_le32(20, u32(sky.stars.size))
  seal(0, edit bytes)
  prove every shard in 0..counts.size { count_in(bytes, shard) == count_in(counted, shard) }
  Header.of(bytes)
}

// Writes the checksum at the end of a header or a section.
fn seal(seed: u32, edit bytes: [u8]) {
  require bytes.size >= checksum_size
  claim has_right_checksum(seed, bytes)
  claim every at in 0..bytes.size - checksum_size { bytes[at] == (old bytes)[at] }

  end = bytes.size - checksum_size
  bytes.store_le32(end, crc.crc32(seed, bytes[..end]))
}

pub fn is_first_version(file: [u8]) -> Bool {
  file.starts_with(magic) and file.get(magic.size) == 1
}

pub spec fn Header.file_size(self) -> Int { @starts[@starts.size - 1] }

// `start` is the file's first `max_header_size` bytes, or more, or else all of it.
pub fn Header.decode(start: [u8], file_size: Size) -> Header fails Refusal {
  claim if succeeds {
    result.bytes.is_prefix_of(start) and result.file_size() == file_size
  }

  claim every saved: Header {
    if saved.bytes.is_prefix_of(start) and saved.file_size() == file_size {
      succeeds and result == saved
    }
  }

  prove every saved: Header {
    if saved.bytes.is_prefix_of(start) and saved.file_size() == file_size {
      is_readable(start, file_size, saved.bytes.size)
    }
  } by {
    header_is_readable(saved, start)
  }

  if not start.starts_with(magic) { fail :not_an_index }
  if start.size < counts_at + checksum_size { fail :damaged }
  if start[magic.size] != version { fail :other_version }

  neighbors = NeighborCount.of(start.load_le32(16)) else fail :damaged
  star_count = Int(start.load_le32(20))
  end = counts_at + 4 * layout_for(star_count, neighbors).shard_count
  if start.size < end + checksum_size { fail :damaged }
  if start.load_le32(end) != crc.crc32(0, start[..end]) { fail :damaged }

  // Anyone can write a right checksum, so all that the solver relies on is checked too.
  // Each section takes some bytes, so a short file can't ask for a long list of them.
  if star_count / section_stars > file_size { fail :damaged }
  header = Header.of(start[..end + checksum_size])
  prove every saved: Header {
    if saved.bytes.is_prefix_of(start) and saved.file_size() == file_size { saved == header }
  } by {
    bytes_give_the_header(saved, header)
  }

  if header.starts.last() != file_size { fail :damaged }
  header
}

pub fn Header.section_count(self) -> Size { @starts.size - 1 }

// Returns where a section starts in the file, and its size.
pub fn Header.place_of(self, section: Int) -> (Int, Int) {
  claim 0 <= section < @starts.size - 1
  claim result.0 == @starts[section] and result.0 + result.1 == @starts[section + 1]
  claim result.0 >= 0 and result.1 >= 4 and result.0 + result.1 <= @file_size()

  proof if 0 <= section < @starts.size - 1 {
    starts_rise(self, 0, section)
    starts_rise(self, section + 1, @starts.size - 1)
  }

  (@starts[section], @starts[section + 1] - @starts[section])
}

pub fn Header.seed_of(self, section: Int) -> u32 {
  @bytes.load_le32(@bytes.size - checksum_size) +% u32.wrap(section)
}

// Whether these bytes have the right size and checksum for a section, and only name patterns or
// stars that there are.
pub spec fn Header.is_section(self, section: Int, bytes: [u8]) -> Bool {
  opaque

  0 <= section < @starts.size - 1
    and bytes.size == @starts[section + 1] - @starts[section]
    and has_right_checksum(@seed_of(section), bytes)
    and if section < @layout.shard_count {
      @layout.is_shard(bytes) and @layout.count_of(bytes) == count_in(@bytes, section)
    } else {
      every at in 0..bytes.size / 4 - 1 { bytes.load_le32(4 * at) < @star_count }
    }
}

pub fn Header.check_section(self, section: Int, bytes: [u8]) fails Refusal {
  claim succeeds == @is_section(section, bytes)

  proof unfold @is_section(section, bytes)
  end = bytes.size - checksum_size
  if end < 0 or bytes.size != @place_of(section).1 { fail :damaged }
  if bytes.load_le32(end) != crc.crc32(@seed_of(section), bytes[..end]) { fail :damaged }

  is_sound = if section < @layout.shard_count {
    @layout.is_sound(bytes, @bytes.load_le32(counts_at + 4 * section))
  } else {
    are_below(bytes, bytes.size / 4 - 1, @star_count)
  }

  if not is_sound { fail :damaged }
}

// Whether the first so many 32-bit numbers are all below the limit.
simd fn are_below(bytes: [u8], count: Size, limit: Int) -> Bool {
  require 4 * count <= bytes.size
  claim result == every at in 0..count { bytes.load_le32(4 * at) < limit }

  var highest = u32(0)
  for at in 0..count { highest = max(highest, bytes.load_le32(4 * at)) }

  count == 0 or highest < limit
}

pub fn Header.is_for(self, sky: Sky) -> Bool {
  @sky_fingerprint == sky.fingerprint and @star_count == sky.stars.size
}

pub fn Header.check_sky(self, sky: Sky) fails Refusal {
  claim succeeds == (@sky_fingerprint == sky.fingerprint and @star_count == sky.stars.size)

  if @sky_fingerprint != sky.fingerprint { fail :other_sky }
  if @star_count != sky.stars.size { fail :damaged }
}

// Anyone can put a checksum right, so a sample of the patterns is worked out again from the sky.
// `rows` is the section that has the row of the slot's anchor.
pub fn Header.check_slot(self, slot: Slot, rows: [u8], sky: Sky) fails Refusal {
  // An index of another sky is refused for that.
  if not @is_for(sky) { return }
  if not @layout.belongs_in(slot, Sketch.of(@stars_of(slot.id, rows), sky.stars)) { fail :damaged }
}

pub spec fn has_right_checksum(seed: u32, bytes: [u8]) -> Bool {
  end = bytes.size - 4
  end >= 0 and bytes.le32(end) == crc.crc32_of(seed, bytes[..end])
}

// If a header or a section is accepted, then it's refused with any one byte changed.
pub proof fn a_changed_byte_is_noticed(seed: u32, bytes: [u8], at: Int, byte: u8) {
  require has_right_checksum(seed, bytes), 0 <= at < bytes.size, byte != bytes[at]
  claim not has_right_checksum(seed, bytes.with_item_at(at, byte))

  end = bytes.size - 4
  if at < end { crc.crc32_shows_change(seed, bytes[..end], at, byte) }
}

// An index whose patterns have been found. Its sections can then be made a few at a time.
pub type Draft { pub readonly header: Header, neighborhoods: Neighborhoods, batches: List<Batch> }
  claim @neighborhoods.rows.size == @header.star_count * @header.width
  claim every star in @neighborhoods.rows { star < @header.star_count }
  claim every batch in @batches { batch.has_ids_below(@header.layout.id_count) }
  claim every shard in 0..@header.layout.shard_count {
    count_in(@header.bytes, shard) == shards.total_for(@batches, shard)
  }

pub fn Draft.new(sky: Sky, neighbors: NeighborCount) -> Draft {
  claim if succeeds {
    result.header.is_for(sky) and result.header.neighbors == neighbors
  }

  stars = sky.stars
  layout = layout_for(stars.size, neighbors)
  neighborhoods = Neighborhoods.of_stars(Grid.new(stars), neighbors)
  if neighborhoods.rows.any(star => star >= stars.size) { panic("a neighbor is one of the stars") }

  anchors_each = shards.max_batch_ids / max(quads.trio_count(neighborhoods.width), 1)
  batches = parallel.filled_by(stars.size.ceil_div(anchors_each), batch => {
    first = batch * anchors_each
    batch_of(layout, neighborhoods, stars, first, min(first + anchors_each, stars.size))
  })

  counts = parallel.filled_by(layout.shard_count, shard => shards.count_in(batches, shard))
  if counts.sum() > max_patterns { fail TooManyPatterns {} }
  header = Header.new(sky, neighbors, counts.map(count => u32(count)))
  Draft { header, neighborhoods, batches }
}

// Returns the patterns of the anchors from `first` up to `end`.
fn batch_of(
  layout: Layout,
  neighborhoods: Neighborhoods,
  stars: [Direction],
  first: Int,
  end: Int,
) -> Batch {
  require 0 <= first <= end <= stars.size
  require layout.id_count == stars.size * quads.trio_count(neighborhoods.width)
  claim result.has_ids_below(layout.id_count)

  trio_count = quads.trio_count(neighborhoods.width)
  var spacing = Spacing.new(), offsets = List<u16>(), sketches = List<Sketch>()
  offsets.reserve((end - first) * trio_count)
  sketches.reserve((end - first) * trio_count + 8)
  for anchor in first..end {
    invariant every offset in offsets { first * trio_count + offset < layout.id_count }

    if anchor + 1 < end {
      for star in neighborhoods.row(u32(anchor + 1)) {
        stars.prefetch(star)
        neighborhoods.rows.prefetch(star * neighborhoods.width)
      }
    }

    trios = trios_of(u32(anchor), neighborhoods, stars)
    spacing.measure(stars, u32(anchor), neighborhoods.row(u32(anchor)))
    spacing.add_sketches(trios, edit sketches)
    offset = u16((anchor - first) * trio_count)
    for trio in trios { offsets.push(offset +% trio) }
  }

  Batch.new(layout, first * trio_count, offsets, sketches)
}

// Chooses the patterns that a star anchors.
fn trios_of(anchor: u32, neighborhoods: Neighborhoods, stars: [Direction]) -> List<Trio> {
  claim every trio in result { trio < quads.trio_count(neighborhoods.width) }

  var trios = List<Trio>()
  neighborhoods.list_trios(anchor, edit trios)

  // Four stars that are all in one place have no shape, and then so is the third nearest.
  row = neighborhoods.row(anchor)
  if row.size >= 3 and sky.distance(stars[anchor], stars[row[2]]) == 0.0 {
    trios.retain(
      trio => Shape.of(quads.corners(quads.quad_of(anchor, row, trio), stars)) is not none
    )
  }

  trios
}

// Whether the pattern was given to one of the draft's batches.
pub spec fn Draft.has(self, pattern: Pattern) -> Bool {
  any batch in @batches { batch.has(@header.layout, pattern) }
}

// Whether these bytes hold each of the draft's patterns that belongs in this section.
pub spec fn Draft.is_held_by(self, section: Int, bytes: [u8]) -> Bool {
  layout = @header.layout
  every pattern: Pattern {
    if @has(pattern) and layout.shard_for(pattern.sketch) == section {
      layout.holds(bytes, pattern)
    }
  }
}

pub fn Draft.section(self, section: Int) -> List<u8> {
  require 0 <= section < @header.section_count()
  claim @header.is_section(section, result)
  claim if section < @header.layout.shard_count { @is_held_by(section, result) }

  if section < @header.layout.shard_count {
    @shard_section(section)
  } else {
    @rows_section(section)
  }
}

fn Draft.shard_section(self, shard: Int) -> List<u8> {
  require 0 <= shard < @header.layout.shard_count
  claim @header.is_section(shard, result) and @is_held_by(shard, result)

  var bytes = @header.layout.build_shard(@batches, shard, checksum_size)
  spec unsealed = bytes
  seal(@header.seed_of(shard), edit bytes)
  proof shards.spare_bytes_are_ignored(@header.layout, unsealed, bytes)
  bytes
}

fn Draft.rows_section(self, section: Int) -> List<u8> {
  require @header.layout.shard_count <= section < @header.section_count()
  claim @header.is_section(section, result)

  first = (section - @header.layout.shard_count) * section_stars
  size = min(@header.star_count - first, section_stars) * @header.width
  rows = @neighborhoods.rows[first * @header.width..][..size]
  var bytes = List.filled(4 * size + checksum_size, u8(0))
  for at, star in rows {
    invariant bytes.size == 4 * size + checksum_size
    invariant every i in 0..at { bytes.load_le32(4 * i) == rows[i] }

    bytes.store_le32(4 * at, star)
  }

  spec unsealed = bytes
  seal(@header.seed_of(section), edit bytes)
  prove every i in 0..size { bytes.load_le32(4 * i) == unsealed.load_le32(4 * i) }
  proof unfold @header.is_section(section, bytes)
  bytes
}

// A whole index in memory.
pub type Index { pub readonly header: Header, pub readonly sections: List<List<u8>> }
  claim @header.are_sections(@sections)

pub spec fn Header.are_sections(self, sections: [List<u8>]) -> Bool {
  sections.size == @starts.size - 1
    and every number, section in sections { @is_section(number, section) }
}

// A file's sections, wherever the header says that they are.
pub spec fn Header.sections_in(self, file: [u8]) -> [List<u8>] {
  claim result.size == @starts.size - 1
  claim every number, section in result { section == @section_in(file, number) }

  range_list(0, @starts.size - 1).map(number => @section_in(file, number))
}

pub spec fn Header.section_in(self, file: [u8], number: Int) -> [u8] {
  if 0 <= number < @starts.size - 1 {
    file.slice(@starts[number], @starts[number + 1]) else []
  } else {
    []
  }
}

// Whether the file starts with this header, and has the size that it gives.
pub spec fn Header.is_top_of(self, file: [u8]) -> Bool {
  @bytes.is_prefix_of(file) and file.size == @file_size()
}

// Whether every byte of the file is under a checksum that's right.
pub spec fn is_intact(file: [u8]) -> Bool {
  is_first_version(file) and has_right_checksum(0, file)
    or any header: Header { header.is_file(file) }
}

// Whether the file is this header, then sections that pass their checks, and nothing more.
pub spec fn Header.is_file(self, file: [u8]) -> Bool {
  @is_top_of(file)
    and every number in 0..@starts.size - 1 { @is_section(number, @section_in(file, number)) }
}

// Each byte of an accepted file is in its header or in a section, whose checksum is right.
pub proof fn every_byte_is_checked(header: Header, file: [u8], at: Int) {
  require header.is_file(file), 0 <= at < file.size
  claim at < header.bytes.size and has_right_checksum(0, file[..header.bytes.size])
    or any section in 0..header.starts.size - 1 {
      0 <= header.starts[section] <= at < header.starts[section + 1] <= file.size
        and has_right_checksum(
          header.seed_of(section),
          file[header.starts[section]..header.starts[section + 1]],
        )
    }

  if at >= header.bytes.size {
    section = section_at(header, at, header.starts.size - 2)
    unfold header.is_section(section, header.section_in(file, section))
  }
}

pub fn Index.new(take header: Header, take sections: List<List<u8>>, sky: Sky) -> Index
    fails Refusal {
  proved require header.are_sections(sections)
  claim if succeeds {
    result.header == header and result.sections == sections and header.is_for(sky)
  }

  header.check_sky(sky)
  for shard in 0..header.layout.shard_count {
    for slot in header.layout.sample(sections[shard], shard) {
      header.check_slot(slot, sections[header.rows_section_of(slot.id)], sky)
    }
  }

  Index { header, sections }
}

pub fn Index.build(sky: Sky, neighbors: NeighborCount) -> Index {
  claim if succeeds { result.header.is_for(sky) }

  draft = Draft.new(sky, neighbors)
  draft.index()
}

fn Draft.index(self) -> Index {
  claim result.header == @header

  // An index holds every pattern that it was given.
  claim every pattern: Pattern {
    if @has(pattern) { @header.holds(result.sections, pattern) }
  }

  sections = parallel.filled_by(@header.section_count(), section => @section(section))
  prove every shard in 0..@header.layout.shard_count { @is_held_by(shard, sections[shard]) }

  Index { header: @header, sections }
}

pub fn Index.decode(file: [u8], sky: Sky) -> Index fails Refusal {
  claim if succeeds { result.header.is_for(sky) and result.is_read_from(file) }

  if is_first_version(file) {
    neighbors = first_version.check(file, sky)
    return Index.build(sky, neighbors) catch _ { fail :damaged }
  }

  header = Header.decode(file, file.size)
  copies = parallel.filled_by(header.section_count(), section => header.copy_section(file, section))
  var sections = List<List<u8>>()
  for number, section in take copies {
    invariant sections.size == number
    invariant every at, done in sections {
      done == header.section_in(file, at) and header.is_section(at, done)
    }

    sections.push(section else fail :damaged)
  }

  Index.new(header, sections, sky)
}

// A file of version 1 has a single checksum, and nothing is kept of its patterns.
pub spec fn Index.is_read_from(self, file: [u8]) -> Bool {
  if is_first_version(file) {
    has_right_checksum(0, file)
  } else {
    @header.is_file(file) and @sections == @header.sections_in(file)
  }
}

// Returns none if the section is damaged.
fn Header.copy_section(self, file: [u8], section: Int) -> List<u8>? {
  claim (result is not none) == @is_section(section, @section_in(file, section))
  claim if result is some(bytes) { bytes == @section_in(file, section) }

  (at, size) = @place_of(section)
  @check_section(section, file[at..at + size]) catch _ { return none }
  copy file[at..at + size]
}

// Refuses the index unless it's exactly the one that the sky gives. That takes about as long as
// building it, so it's only done before a craft is called lost. A pattern that's out of place can't
// do any other harm, since a fix is confirmed against the sky itself.
pub fn Index.audit(self, sky: Sky) fails Refusal {
  draft = Draft.new(sky, @header.neighbors) catch _ { fail :damaged }
  if draft.header != @header { fail :damaged }
  are_same = parallel.filled_by(@sections.size, at => draft.section(at) == @sections[at])
  if are_same.has(false) { fail :damaged }
}

// A pattern that may be in the window at this position. It may be listed twice.
pub data Candidate { window: u32, id: Int, stars: Quad }

// The stars of the pattern that has this id, as the top of this file describes.
pub spec fn Header.quad_in(self, rows: [u8], id: Int) -> Quad {
  opaque

  if not 0 <= id < @layout.id_count { return [0; 4] }
  (anchor, trio) = (id / @trio_count, id % @trio_count)
  row = 4 * @width * (anchor % section_stars)
  [i, j, k] = quads.trios.places[trio]
  [
    u32(anchor),
    rows.le32(row + 4 * i) else 0,
    rows.le32(row + 4 * j) else 0,
    rows.le32(row + 4 * k) else 0,
  ]
}

pub spec fn Header.rows_section_for(self, id: Int) -> Int {
  claim if 0 <= id < @layout.id_count { @layout.shard_count <= result < @starts.size - 1 }

  @layout.shard_count + id / max(@trio_count, 1) / section_stars
}

// Whether the pattern is stored in these sections, in the shard and bucket that its sketch leads
// to.
pub spec fn Header.holds(self, sections: [List<u8>], pattern: Pattern) -> Bool {
  shard = @layout.shard_for(pattern.sketch)
  shard < sections.size and @layout.holds(sections[shard], pattern)
}

// What a lookup in these sections has to return.
pub spec fn Header.is_lookup(
  self,
  sections: [List<u8>],
  windows: [Window],
  candidates: [Candidate],
) -> Bool {
  // It has every pattern that a full scan would find in a window.
  is_complete = every number, window in windows {
    every pattern: Pattern {
      if @holds(sections, pattern) and window.has(pattern.sketch) {
        any candidate in candidates { candidate.window == number and candidate.id == pattern.id }
      }
    }
  }

  // Each comes with its own stars, which are in the sky, and each window's come together.
  is_complete
    and (every candidate in candidates { @is_genuine(sections, candidate) })
    and every j, candidate in candidates {
      every i in 0..j { candidates[i].window <= candidate.window }
    }
}

pub spec fn Header.is_genuine(self, sections: [List<u8>], candidate: Candidate) -> Bool {
  section = @rows_section_for(candidate.id)
  0 <= candidate.id < @layout.id_count
    and 0 <= section < sections.size
    and candidate.stars == @quad_in(sections[section], candidate.id)
    and every star in candidate.stars { star < @star_count }
}

// Returns every pattern that's in one of the windows, and a few others, in the windows' order.
pub fn Index.lookup(self, windows: [Window]) -> List<Candidate> {
  claim @header.is_lookup(@sections, windows, result)

  layout = @header.layout
  probes = layout.probes_for(windows)
  var hits = List<Hit>()

  layout.search(@sections, 0, windows, probes, edit hits)
  prove every number, window in windows {
    every pattern: Pattern {
      if @header.holds(@sections, pattern) and window.has(pattern.sketch) {
        hits.has(Hit { window: u32.wrap(number), id: pattern.id }) and number <= 0xffff_ffff
      }
    }
  } by {
    prove every probe in probes {
      if layout.covers(probe, pattern.sketch) { probe.shard == layout.shard_for(pattern.sketch) }
    }
  }

  var candidates = List<Candidate>()
  candidates.reserve(hits.size)
  for at, hit in hits {
    invariant candidates.size == at

    candidates.push(@header.candidate(hit, @sections[@header.rows_section_of(hit.id)]))
  }

  candidates
}

inline fn Header.anchor_of(self, id: Int) -> Int { id / @trio_count }

// The number of the section that has the row of a pattern's anchor.
pub inline fn Header.rows_section_of(self, id: Int) -> Int {
  claim result == @rows_section_for(id)

  @layout.shard_count + @anchor_of(id) / section_stars
}

inline fn Header.stars_of(self, id: Int, rows: [u8]) -> Quad {
  claim if 0 <= id < @layout.id_count { result == @quad_in(rows, id) }

  proof unfold @quad_in(rows, id)
  anchor = @anchor_of(id)
  row = rows[4 * @width * (anchor % section_stars)..]
  [i, j, k] = quads.trios.places[id - anchor * @trio_count]
  [u32(anchor), row.load_le32(4 * Int(i)), row.load_le32(4 * Int(j)), row.load_le32(4 * Int(k))]
}

pub inline fn Header.candidate(self, hit: Hit, rows: [u8]) -> Candidate {
  proved require 0 <= hit.id < @layout.id_count, @is_section(@rows_section_for(hit.id), rows)
  claim result.window == hit.window and result.id == hit.id
  claim result.stars == @quad_in(rows, hit.id) and every star in result.stars { star < @star_count }

  proof names_only_stars_in_the_sky(self, rows, hit.id)
  Candidate { window: hit.window, id: hit.id, stars: @stars_of(hit.id, rows) }
}

// An accepted shard only has ids below `id_count`, and each of those leads to stars that there are.
pub proof fn names_only_stars_in_the_sky(header: Header, rows: [u8], id: Int) {
  require 0 <= id < header.layout.id_count, header.is_section(header.rows_section_for(id), rows)
  claim every star in header.quad_in(rows, id) { star < header.star_count }

  (anchor, trio) = (id / header.trio_count, id % header.trio_count)
  quads.trio_is_in_row(trio, header.width)
  [i, j, k] = quads.trios.places[trio]

  // The same reasoning holds for each of the three neighbors.
  neighbor_is_in_the_sky(header, rows, anchor, i)
  neighbor_is_in_the_sky(header, rows, anchor, j)
  neighbor_is_in_the_sky(header, rows, anchor, k)
}
