// Reads and writes an index's file on all cores.

import cores
import io
import parallel
import ./index { Candidate, Draft, Header, Index, Refusal }
import ./shards { Hit, Probe, Slot }
import ./sketch { Window }
import ./sky { Sky }

// Sections are made this many at a time, so that the whole file is never in memory.
const sections_at_once = 16

// A core checks about this much of a file at a time. A smaller one isn't worth starting threads
// for.
const part_bytes = 2_000_000

// Following up one hit takes about as long as loading this many patterns. A few more cost nothing.
const patterns_per_hit = 64
const spare_hits = 4096

pub fn save(draft: Draft, path: Path) {
  io.save_or_print(path, write => {
    write(draft.header.bytes)
    count = draft.header.section_count()
    for first in 0..count by sections_at_once {
      sections =
        parallel.filled_by(min(count - first, sections_at_once), i => draft.section(first + i))
      for section in sections { write(section) }
    }
  })
}

pub fn load(path: Path, sky: Sky) -> Index {
  claim if succeeds { result.header.sky_fingerprint == sky.fingerprint }

  file = io.open(path)
  header = read_header(file) else return Index.decode(file.read_all(), sky)
  load_sections(file, header, sky)
}

fn load_sections(file: io.File, header: Header, sky: Sky) -> Index {
  sections = cores.map(List.filled_by(header.section_count(), i => i), section => {
    (at, size) = header.place_of(section)
    bytes = file.read_exact(at, size) else fail Refusal.damaged
    header.check_section(section, bytes)
    bytes
  })

  Index.new(header, sections, sky)
}

// An index for one solve. All of its file has to be checked, but few solves need more than one
// batch of lookups. So the first is done as the sections go by, and only a second one loads them.
pub type SavedIndex {
  pub readonly header: Header,
  file: io.File,
  is_checked: Bool = false,
  loaded: Index? = none,
}

pub fn SavedIndex.open(path: Path, sky: Sky) -> SavedIndex {
  claim if succeeds { result.header.sky_fingerprint == sky.fingerprint }

  file = io.open(path)
  header = read_header(file) else {
    loaded = Index.decode(file.read_all(), sky)
    return SavedIndex { header: loaded.header, file, is_checked: true, loaded }
  }

  // An index that's both damaged and for another sky is called damaged.
  header.check_sky(sky) catch e {
    _ = scan(file, header, sky, [])
    fail e
  }

  SavedIndex { header, file }
}

// In a sky that repeats itself, a large batch has so many candidates that it's quicker to load the
// index and start with a small one.
pub data TooManyCandidates {}

pub fn SavedIndex.lookup(edit self, sky: Sky, windows: [Window]) -> List<Candidate> {
  if @is_checked { return @load(sky).lookup(windows) }

  candidates = scan(@file, @header, sky, windows)
  @is_checked = true
  candidates else fail TooManyCandidates {}
}

pub fn SavedIndex.is_loaded(self) -> Bool { @loaded is not none }

pub fn SavedIndex.load(edit self, sky: Sky) -> edit Index fails Refusal | io.Error {
  if @loaded is none { @loaded = load_sections(@file, @header, sky) }
  @is_checked = true
  edit loaded = @loaded else panic("it was just loaded")
  loaded
}

// Checks the whole file, unless a lookup has done so.
pub fn SavedIndex.check(self, sky: Sky) {
  if not @is_checked { _ = scan(@file, @header, sky, []) }
}

// What's kept of some shards until the rows go by, which give each pattern's stars.
type Findings { hits: List<Hit> = [], slots: List<Slot> = [] }

// Checks every section, and returns what `Index.lookup` would, though not in the same order for any
// one window. Returns none if that's too many.
fn scan(file: io.File, header: Header, sky: Sky, windows: [Window]) -> List<Candidate>? {
  layout = header.layout
  var probes = List.filled(layout.shard_count, List<Probe>())
  for probe in layout.probes_for(windows) { probes[probe.shard].push(probe) }

  part_count = min(header.place_of(layout.shard_count - 1).0 / part_bytes + 1, layout.shard_count)
  max_hits = header.pattern_count / patterns_per_hit / part_count + spare_hits
  parts = cores.map(List.filled_by(part_count, i => i), part => {
    var hits = List<Hit>(), slots = List<Slot>(), buffer = [List<u8>()]
    for shard in part..layout.shard_count by part_count {
      read_section(file, header, shard, edit buffer[0])
      slots.append(layout.sample(buffer[0], shard))
      for few in probes[shard].chunks(16) {
        if hits.size <= max_hits { layout.search(buffer, shard, windows, few, edit hits) }
      }
    }

    Findings { hits, slots }
  })

  is_complete = parts.all(part => part.hits.size <= max_hits)
  var by_section = List.filled(header.section_count(), Findings {})
  for part in parts {
    for slot in part.slots { by_section[header.rows_section_of(slot.id)].slots.push(slot) }
    if not is_complete { continue }
    for hit in part.hits { by_section[header.rows_section_of(hit.id)].hits.push(hit) }
  }

  var candidates = List<Candidate>(), rows = List<u8>()
  for section in layout.shard_count..header.section_count() {
    read_section(file, header, section, edit rows)
    for slot in by_section[section].slots { header.check_slot(slot, rows, sky) }
    for hit in by_section[section].hits { candidates.push(header.candidate(hit, rows)) }
  }

  candidates.sort_by_int(candidate => candidate.window)
  if is_complete { candidates } else { none }
}

fn read_section(file: io.File, header: Header, section: Int, edit bytes: List<u8>) {
  (at, size) = header.place_of(section)
  bytes.grow_to(size, 0)
  bytes.truncate(file.read_at(at, edit bytes[..size]))
  header.check_section(section, bytes)
}

// Returns none if the file has to be read whole, as a pipe or one of version 1 does.
fn read_header(file: io.File) -> Header? {
  stat = file.stat()
  if stat.kind is not :file { return none }
  var start = List.filled(index.max_header_size, u8(0))
  start.truncate(file.read_at(0, edit start))
  if index.is_first_version(start) { none } else { Header.decode(start, stat.size) }
}
