// The patterns of one sky, and the file that they're saved in. It's in sections that each have
// their own checksum, so that all cores can read and check it. Its numbers are little-endian.
//
// The header:
//
//   7 bytes   "STARNAV"
//   1 byte    the format's version
//   8 bytes   the sky's fingerprint
//   4 bytes   how many neighbors each star was grouped with
//   4 bytes   how many stars there are
//   4 each    how many patterns each shard has
//   4 bytes   the CRC-32 of all the above
//
// A section follows for each shard (see shards.stet), and then one for each 2,048 stars, with the
// 32-bit numbers of their neighbors. Each ends with its CRC-32, which starts from the header's plus
// the section's number, so that it's no good in another place or another file.
//
// A pattern's id is its anchor's number times the trios in a row, plus its trio's number. That and
// the anchor's row give its stars, and those give its exact shape.

part proofs/index

import crc
import parallel
import ./first_version
import ./grid { Grid }
import ./quads { NeighborCount, Neighborhoods, Quad, Trio, Width }
import ./shape { Shape }
import ./shards { Batch, Hit, Layout, Slot }
import ./sketch { Sketch, Spacing, Window }
import ./sky { Direction, Sky, StarCount }

const magic = "STARNAV"
const version: u8 = 2
const counts_at = 24
const checksum_size = 4
const section_stars = 2048
const max_patterns = 0xffff_ffff

pub const max_header_size = counts_at + 4 * shards.max_shards + checksum_size

pub data TooManyPatterns {}

pub TooManyPatterns is Shown {
  fn text(self) -> LogLine {
    "an index can't hold that many patterns, so use fewer neighbors"
  }
}

pub table Refusal | reason: LogLine {
  not_an_index    | "it isn't a pattern index"
  other_version   | "it's in another version of the format"
  damaged         | "it's damaged"
  other_sky       | "it was built from a different sky"
}

pub type Header {
  // All the rest is worked out from these.
  pub readonly bytes: List<u8>,
  pub readonly sky_fingerprint: u64,
  pub readonly neighbors: NeighborCount,
  pub readonly star_count: StarCount,
  pub readonly pattern_count: Size,
  pub readonly layout: Layout,
  width: Width,
  trio_count: Size,
  // Where each section starts, and where the last one ends.
  starts: List<Int>,
}
  claim is_header(@bytes)
  claim @sky_fingerprint == @bytes.load_le64(8)
  claim @neighbors == @bytes.load_le32(16) and @star_count == @bytes.load_le32(20)
  claim @layout == layout_for(@star_count, @neighbors)
  claim @width == quads.width_for(@star_count, @neighbors)
    and @trio_count == quads.trio_count(@width)
  claim @pattern_count == range_list(0, @layout.shard_count).sum(shard => count_in(@bytes, shard))

  // The sections come one after another, straight after the header.
  claim @starts.size == @layout.shard_count + @star_count.ceil_div(section_stars) + 1
  claim @starts[0] == @bytes.size
  claim every section in 0..@starts.size - 1 {
    @starts[section + 1] == @starts[section] + section_size(@bytes, @layout, @width, section)
  }

spec fn is_header(bytes: [u8]) -> Bool {
  bytes.size >= 28
    and bytes.starts_with(magic)
    and bytes[7] == version
    and 3 <= bytes.load_le32(16) <= 32
    and bytes.size == 28 + 4 * layout_for(bytes.load_le32(20), bytes.load_le32(16)).shard_count
    and has_right_checksum(0, bytes)
}

// How many patterns a header gives for a shard.
spec fn count_in(header: [u8], shard: Int) -> Int { header.le32(counts_at + 4 * shard) else 0 }

spec fn section_size(header: [u8], layout: Layout, width: Int, section: Int) -> Int {
  stars =
    min(Int(header.le32(20) else 0) - (section - layout.shard_count) * section_stars, section_stars)
  checksum_size
    + if section < layout.shard_count {
      layout.size_for(count_in(header, section))
    } else {
      4 * stars * width
    }
}

fn layout_for(star_count: StarCount, neighbors: NeighborCount) -> Layout {
  claim never panics
  claim result.id_count == star_count * quads.trio_count(quads.width_for(star_count, neighbors))

  Layout.new(star_count * quads.trio_count(quads.width_for(star_count, neighbors)))
}

fn Header.of(take bytes: List<u8>) -> Header {
  proved require is_header(bytes)
  claim result.bytes == bytes

  (neighbors, star_count) = (NeighborCount(bytes.load_le32(16)), Int(bytes.load_le32(20)))
  layout = layout_for(star_count, neighbors)
  width = quads.width_for(star_count, neighbors)
  var starts: List<Int> = [bytes.size], pattern_count = 0
  for section in 0..layout.shard_count + star_count.ceil_div(section_stars) {
    invariant starts.size == section + 1 and starts[0] == bytes.size
    invariant every i in 0..section {
      starts[i + 1] == starts[i] + section_size(bytes, layout, width, i)
    }

    invariant pattern_count
      == range_list(0, min(section, layout.shard_count)).sum(shard => count_in(bytes, shard))

    var size = 0
    if section < layout.shard_count {
      count = bytes.load_le32(counts_at + 4 * section)
      pattern_count += count
      size = layout.shard_size(count)
    } else {
      size =
        4 * min(star_count - (section - layout.shard_count) * section_stars, section_stars) * width
    }

    starts.push(starts[section] + size + checksum_size)
  }

  Header {
    sky_fingerprint: bytes.load_le64(8),
    bytes,
    neighbors,
    star_count,
    pattern_count,
    layout,
    width,
    trio_count: quads.trio_count(width),
    starts,
  }
}

fn Header.new(sky: Sky, neighbors: NeighborCount, counts: [u32]) -> Header {
  proved require sky.stars.size <= 0xffff_ffff
  proved require counts.size == layout_for(sky.stars.size, neighbors).shard_count
  claim result.is_for(sky) and result.neighbors == neighbors
  claim every shard, count in counts { count_in(result.bytes, shard) == count }

  end = counts_at + 4 * counts.size
  var bytes = List.filled(end + checksum_size, u8(0))
  for shard, count in counts {
    invariant bytes.size == end + checksum_size
      and every i in 0..shard { count_in(bytes, i) == counts[i] }

    bytes.store_le32(counts_at + 4 * shard, count)
  }

  spec counted = bytes
  bytes[..magic.size].copy_from(magic)
  bytes[magic.size] = version
  bytes.store_le64(8, sky.fingerprint)
  bytes.store_le32(16, u32(neighbors))
  bytes.store_le32(20, u32(sky.stars.size))
  seal(0, edit bytes)
  prove every shard in 0..counts.size { count_in(bytes, shard) == count_in(counted, shard) }
  Header.of(bytes)
}

// Writes the checksum at the end of a header or a section.
fn seal(seed: u32, edit bytes: [u8]) {
  require bytes.size >= checksum_size
  claim has_right_checksum(seed, bytes)
  claim every at in 0..bytes.size - checksum_size { bytes[at] == (old bytes)[at] }

  end = bytes.size - checksum_size
  bytes.store_le32(end, crc.crc32(seed, bytes[..end]))
  prove bytes[..end] == (old bytes)[..end]
}

pub fn is_first_version(file: [u8]) -> Bool {
  file.starts_with(magic) and file.get(magic.size) == 1
}

pub spec fn Header.file_size(self) -> Int { @starts[@starts.size - 1] }

// `start` is the file's first `max_header_size` bytes, or more, or else all of it.
pub fn Header.decode(start: [u8], file_size: Size) -> Header fails Refusal {
  claim if succeeds {
    result.bytes.is_prefix_of(start) and result.file_size() == file_size
  }

  claim every saved: Header {
    if saved.bytes.is_prefix_of(start) and saved.file_size() == file_size {
      succeeds and result == saved
    }
  }

  prove every saved: Header {
    if saved.bytes.is_prefix_of(start) and saved.file_size() == file_size {
      is_readable(start, file_size, saved.bytes.size)
    }
  } by {
    header_is_readable(saved, start)
  }

  if not start.starts_with(magic) { fail :not_an_index }
  if start.size < counts_at + checksum_size { fail :damaged }
  if start[magic.size] != version { fail :other_version }

  neighbors = NeighborCount.of(start.load_le32(16)) else fail :damaged
  star_count = Int(start.load_le32(20))
  end = counts_at + 4 * layout_for(star_count, neighbors).shard_count
  if start.size < end + checksum_size { fail :damaged }
  prove start[..end + checksum_size][..end] == start[..end]
  if start.load_le32(end) != crc.crc32(0, start[..end]) { fail :damaged }

  // Anyone can write a right checksum, so all that the solver relies on is checked too.
  // Each section takes some bytes, so a short file can't ask for a long list of them.
  if star_count / section_stars > file_size { fail :damaged }
  header = Header.of(start[..end + checksum_size])
  prove every saved: Header {
    if saved.bytes.is_prefix_of(start) and saved.file_size() == file_size { saved == header }
  } by {
    bytes_give_the_header(saved, header)
  }

  if header.starts.last() != file_size { fail :damaged }
  header
}

pub fn Header.section_count(self) -> Size { @starts.size - 1 }

// Returns where a section starts in the file, and its size.
pub fn Header.place_of(self, section: Int) -> (Int, Int) {
  (@starts[section], @starts[section + 1] - @starts[section])
}

pub fn Header.seed_of(self, section: Int) -> u32 {
  @bytes.load_le32(@bytes.size - checksum_size) +% u32.wrap(section)
}

// Whether these bytes have the right size and checksum for a section, and only name patterns or
// stars that there are.
pub spec fn Header.is_section(self, section: Int, bytes: [u8]) -> Bool {
  opaque

  0 <= section < @starts.size - 1
    and bytes.size == @starts[section + 1] - @starts[section]
    and has_right_checksum(@seed_of(section), bytes)
    and if section < @layout.shard_count {
      @layout.is_shard(bytes) and @layout.count_of(bytes) == count_in(@bytes, section)
    } else {
      every at in 0..bytes.size / 4 - 1 { bytes.load_le32(4 * at) < @star_count }
    }
}

pub fn Header.check_section(self, section: Int, bytes: [u8]) fails Refusal {
  claim succeeds == @is_section(section, bytes)

  proof unfold @is_section(section, bytes)
  end = bytes.size - checksum_size
  if end < 0 or bytes.size != @place_of(section).1 { fail :damaged }
  if bytes.load_le32(end) != crc.crc32(@seed_of(section), bytes[..end]) { fail :damaged }

  is_sound = if section < @layout.shard_count {
    @layout.is_sound(bytes, @bytes.load_le32(counts_at + 4 * section))
  } else {
    are_below(bytes, bytes.size / 4 - 1, @star_count)
  }

  if not is_sound { fail :damaged }
}

// Whether the first so many 32-bit numbers are all below the limit.
simd fn are_below(bytes: [u8], count: Size, limit: Int) -> Bool {
  require 4 * count <= bytes.size
  claim result == every at in 0..count { bytes.load_le32(4 * at) < limit }

  var highest = u32(0)
  for at in 0..count {
    invariant (at == 0 or highest < limit) == every i in 0..at { bytes.load_le32(4 * i) < limit }
    invariant at > 0 or highest == 0

    highest = max(highest, bytes.load_le32(4 * at))
  }

  count == 0 or highest < limit
}

pub fn Header.is_for(self, sky: Sky) -> Bool {
  @sky_fingerprint == sky.fingerprint and @star_count == sky.stars.size
}

pub fn Header.check_sky(self, sky: Sky) fails Refusal {
  claim succeeds == (@sky_fingerprint == sky.fingerprint and @star_count == sky.stars.size)

  if @sky_fingerprint != sky.fingerprint { fail :other_sky }
  if @star_count != sky.stars.size { fail :damaged }
}

// Anyone can put a checksum right, so a sample of the patterns is worked out again from the sky.
// `rows` is the section that has the row of the slot's anchor.
pub fn Header.check_slot(self, slot: Slot, rows: [u8], sky: Sky) fails Refusal {
  // An index of another sky is refused for that.
  if not @is_for(sky) { return }
  if not @layout.belongs_in(slot, Sketch.of(@stars_of(slot.id, rows), sky.stars)) { fail :damaged }
}

pub spec fn has_right_checksum(seed: u32, bytes: [u8]) -> Bool {
  end = bytes.size - 4
  end >= 0 and bytes.le32(end) == crc.crc32_of(seed, bytes[..end])
}

// If a header or a section is accepted, then it's refused with any one byte changed.
pub proof fn a_changed_byte_is_noticed(seed: u32, bytes: [u8], at: Int, byte: u8) {
  require has_right_checksum(seed, bytes), 0 <= at < bytes.size, byte != bytes[at]
  claim not has_right_checksum(seed, bytes.with_item_at(at, byte))

  end = bytes.size - 4
  if at < end { crc.crc32_shows_change(seed, bytes[..end], at, byte) }
}

// An index whose patterns have been found. Its sections can then be made a few at a time.
pub type Draft { pub readonly header: Header, neighborhoods: Neighborhoods, batches: List<Batch> }

pub fn Draft.new(sky: Sky, neighbors: NeighborCount) -> Draft {
  stars = sky.stars
  neighborhoods = Neighborhoods.of_stars(Grid.new(stars), neighbors)
  layout = layout_for(stars.size, neighbors)
  anchors_each = shards.max_batch_ids / max(quads.trio_count(neighborhoods.width), 1)
  batches = parallel.filled_by(stars.size.ceil_div(anchors_each), batch => {
    first = batch * anchors_each
    batch_of(layout, neighborhoods, stars, first, min(first + anchors_each, stars.size))
  })

  counts = parallel.filled_by(layout.shard_count, shard => shards.count_in(batches, shard))
  if counts.sum() > max_patterns { fail TooManyPatterns {} }
  header = Header.new(sky, neighbors, counts.map(count => u32(count)))
  Draft { header, neighborhoods, batches }
}

// Returns the patterns of the anchors from `first` up to `end`.
fn batch_of(
  layout: Layout,
  neighborhoods: Neighborhoods,
  stars: [Direction],
  first: Int,
  end: Int,
) -> Batch {
  trio_count = quads.trio_count(neighborhoods.width)
  var spacing = Spacing.new(), trios = List<Trio>()
  var offsets = List<u16>(), sketches = List<Sketch>()
  offsets.reserve((end - first) * trio_count)
  sketches.reserve((end - first) * trio_count + 8)
  for anchor in first..end {
    if anchor + 1 < end {
      for star in neighborhoods.row(u32(anchor + 1)) {
        stars.prefetch(star)
        neighborhoods.rows.prefetch(star * neighborhoods.width)
      }
    }

    row = neighborhoods.row(u32(anchor))
    neighborhoods.list_trios(u32(anchor), edit trios)

    // Four stars that are all in one place have no shape, and then so is the third nearest.
    if row.size >= 3 and sky.distance(stars[anchor], stars[row[2]]) == 0.0 {
      trios.retain(trio => {
        Shape.of(quads.corners(quads.quad_of(u32(anchor), row, trio), stars)) is not none
      })
    }

    spacing.measure(stars, u32(anchor), row)
    spacing.add_sketches(trios, edit sketches)
    offset = u16((anchor - first) * trio_count)
    for trio in trios { offsets.push(offset +% trio) }
  }

  Batch.new(layout, first * trio_count, offsets, sketches)
}

pub fn Draft.section(self, section: Int) -> List<u8> {
  layout = @header.layout
  var bytes = if section < layout.shard_count {
    layout.build_shard(@batches, section, checksum_size)
  } else {
    @rows_section(section - layout.shard_count)
  }

  seal(@header.seed_of(section), edit bytes)
  bytes
}

fn Draft.rows_section(self, number: Int) -> List<u8> {
  size = section_stars * @neighborhoods.width
  rows = @neighborhoods.rows[number * size..].first_items(size)
  var bytes = List.filled(4 * rows.size + checksum_size, u8(0))
  for at, star in rows { bytes.store_le32(4 * at, star) }
  bytes
}

// A whole index in memory.
pub type Index { pub readonly header: Header, sections: List<List<u8>> }

// A section that has been checked.
pub type Section { number: Int, bytes: List<u8> }

pub fn Section.new(header: Header, number: Int, take bytes: List<u8>) -> Section fails Refusal {
  header.check_section(number, bytes)
  Section { number, bytes }
}

pub fn Index.new(take header: Header, take sections: List<Section>, sky: Sky) -> Index
    fails Refusal {
  require sections.size == header.section_count()
  require every at, section in sections { section.number == at }
  claim if succeeds { result.header.sky_fingerprint == sky.fingerprint }

  header.check_sky(sky)
  var all = List<List<u8>>()
  for section in take sections { all.push(take section.bytes) }
  for shard in 0..header.layout.shard_count {
    for slot in header.layout.sample(all[shard], shard) {
      header.check_slot(slot, all[header.rows_section_of(slot.id)], sky)
    }
  }

  Index { header, sections: all }
}

pub fn Index.build(sky: Sky, neighbors: NeighborCount) -> Index {
  draft = Draft.new(sky, neighbors)
  sections = parallel.filled_by(draft.header.section_count(), section => draft.section(section))
  Index { header: draft.header, sections }
}

pub fn Index.decode(file: [u8], sky: Sky) -> Index fails Refusal {
  claim if succeeds { result.header.sky_fingerprint == sky.fingerprint }

  if is_first_version(file) {
    neighbors = first_version.check(file, sky)
    return Index.build(sky, neighbors) catch _ { fail :damaged }
  }

  header = Header.decode(file, file.size)
  sections = parallel.filled_by(header.section_count(), section => {
    (at, size) = header.place_of(section)
    Section.new(header, section, file[at..at + size])
  })

  Index.new(header, sections, sky)
}

// Refuses the index unless it's exactly the one that the sky gives. That takes about as long as
// building it, so it's only done before a craft is called lost. A pattern that's out of place can't
// do any other harm, since a fix is confirmed against the sky itself.
pub fn Index.audit(self, sky: Sky) fails Refusal {
  draft = Draft.new(sky, @header.neighbors) catch _ { fail :damaged }
  if draft.header != @header { fail :damaged }
  are_same = parallel.filled_by(@sections.size, at => draft.section(at) == @sections[at])
  if are_same.has(false) { fail :damaged }
}

// A pattern that may be in the window at this position. It may be listed twice.
pub data Candidate { window: u32, id: Int, stars: Quad }

// Returns every pattern that's in one of the windows, and a few others, in the windows' order.
pub fn Index.lookup(self, windows: [Window]) -> List<Candidate> {
  layout = @header.layout
  var hits = List<Hit>()
  layout.search(@sections, 0, windows, layout.probes_for(windows), edit hits)
  hits.map(hit => @header.candidate(hit, @sections[@header.rows_section_of(hit.id)]))
}

inline fn Header.anchor_of(self, id: Int) -> Int { id / @trio_count }

// The number of the section that has the row of a pattern's anchor.
pub inline fn Header.rows_section_of(self, id: Int) -> Int {
  @layout.shard_count + @anchor_of(id) / section_stars
}

inline fn Header.stars_of(self, id: Int, rows: [u8]) -> Quad {
  anchor = @anchor_of(id)
  row = rows[4 * @width * (anchor % section_stars)..]
  [i, j, k] = quads.trios[id - anchor * @trio_count]
  [u32(anchor), row.load_le32(4 * Int(i)), row.load_le32(4 * Int(j)), row.load_le32(4 * Int(k))]
}

pub inline fn Header.candidate(self, hit: Hit, rows: [u8]) -> Candidate {
  Candidate { window: hit.window, id: hit.id, stars: @stars_of(hit.id, rows) }
}
