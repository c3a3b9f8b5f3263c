// Reads and writes an index's file on all cores.

import cores
import io
import parallel
import ./index { Draft, Header, Index, Refusal, Section }
import ./sky { Sky }

// Sections are made this many at a time, so that the whole file is never in memory.
const sections_at_once = 16

pub fn save(draft: Draft, path: Path) {
  io.save_or_print(path, write => {
    write(draft.header.encode())
    count = draft.header.section_count()
    for first in 0..count by sections_at_once {
      sections =
        parallel.filled_by(min(count - first, sections_at_once), i => draft.section(first + i))
      for section in sections { write(section) }
    }
  })
}

pub fn load(path: Path, sky: Sky) -> Index {
  file = io.open(path)
  header = read_header(file) else return Index.decode(file.read_all(), sky)
  sections = cores.map(List.filled_by(header.section_count(), i => i), section => {
    (at, size) = header.place_of(section)
    Section.new(header, section, file.read_exact(at, size) else fail Refusal.damaged)
  })

  Index.new(header, sections, sky)
}

// Returns none if the file has to be read whole, as a pipe or one of version 1 does.
fn read_header(file: io.File) -> Header? {
  stat = file.stat()
  if stat.kind is not :file { return none }
  var start = List.filled(index.max_header_size, u8(0))
  start.truncate(file.read_at(0, edit start))
  if index.is_first_version(start) { none } else { Header.decode(start, stat.size) }
}
