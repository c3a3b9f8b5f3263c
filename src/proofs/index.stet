// The lemmas behind the claims in index.stet.
part of index

// Whether a file of this size, which starts with these bytes, passes the checks on its header's.
spec fn is_readable(start: [u8], file_size: Int, header_size: Int) -> Bool {
  28 <= header_size <= start.size
    and start.starts_with(magic)
    and start[7] == version
    and 3 <= start.load_le32(16) <= 32
    and header_size == 28 + 4 * layout_for(start.load_le32(20), start.load_le32(16)).shard_count
    and start.load_le32(header_size - 4) == crc.crc32_of(0, start[..header_size - 4])
    and Int(start.load_le32(20)) / section_stars <= file_size
}

proof fn header_is_readable(header: Header, start: [u8]) {
  require header.bytes.is_prefix_of(start)
  claim is_readable(start, header.file_size(), header.bytes.size)

  prove start.load_le32(20) == header.bytes.load_le32(20)

  starts_rise(header, 0, header.starts.size - 1)
}

proof fn starts_rise(header: Header, first: Int, last: Int) {
  require 0 <= first <= last < header.starts.size
  claim header.starts[first] + 4 * (last - first) <= header.starts[last]
  decreases last - first

  if first < last { starts_rise(header, first, last - 1) }
}

proof fn bytes_give_the_header(a: Header, b: Header) {
  require a.bytes == b.bytes
  claim a == b

  prove a.layout == b.layout and a.width == b.width and a.starts.size == b.starts.size
  prove every section in 0..a.starts.size { a.starts[section] == b.starts[section] }
}

// The section that has a byte, which is this one or an earlier one.
spec fn section_at(header: Header, at: Int, section: Int) -> Int {
  require 0 <= section < header.starts.size - 1, header.starts[0] <= at < header.starts[section + 1]
  claim 0 <= result <= section and header.starts[result] <= at < header.starts[result + 1]
  decreases section

  if header.starts[section] <= at { section } else { section_at(header, at, section - 1) }
}

proof fn neighbor_is_in_the_sky(header: Header, rows: [u8], anchor: Int, place: Int) {
  spec section = header.layout.shard_count + anchor / section_stars

  require 0 <= anchor < header.star_count,
    0 <= place < header.width,
    header.is_section(section, rows)

  claim rows.le32(4 * header.width * (anchor % section_stars) + 4 * place) is some(star)
    and star < header.star_count

  stars = min(header.star_count - anchor / section_stars * section_stars, section_stars)
  prove rows.size == 4 * stars * header.width + 4
}
