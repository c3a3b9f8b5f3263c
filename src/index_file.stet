// Reads and writes an index's file on all cores.

part proofs/index_file

import cores
import io
import parallel
import ./index { Candidate, Draft, Header, Index, Refusal }
import ./shards { Hit, Layout, Pattern, Probe, Slot }
import ./sketch { Sketch, Window }
import ./sky { Sky }

// Sections are made this many at a time, so that the whole file is never in memory.
const sections_at_once = 16

// A core checks about this much of a file at a time. A smaller one isn't worth starting threads
// for.
const part_bytes = 2_000_000

// Following up one hit takes about as long as loading this many patterns. A few more cost nothing.
const patterns_per_hit = 64
const spare_hits = 4096

// Hits are counted after this many probes.
const probes_at_once = 16

pub fn save(draft: Draft, path: Path) {
  io.save_or_print(path, write => {
    write(draft.header.bytes)
    count = draft.header.section_count()
    for first in 0..count by sections_at_once {
      sections =
        parallel.filled_by(min(count - first, sections_at_once), i => draft.section(first + i))
      for section in sections { write(section) }
    }
  })
}

pub fn load(path: Path, sky: Sky) -> Index {
  claim never uses files except [files.read]
  claim if succeeds { result.header.is_for(sky) }
  claim every contents: List<u8> {
    if succeeds and io.holds(path.display(), contents) { result.is_read_from(contents) }
  }

  file = io.open(path)
  header = read_header(file) else return Index.decode(file.read_all(), sky)
  load_sections(file, header, sky)
}

fn load_sections(file: io.File, header: Header, sky: Sky) -> Index {
  claim if succeeds { result.header == header and header.is_for(sky) }
  claim every contents: List<u8> {
    if succeeds and io.holds(file.name, contents) and header.is_top_of(contents) {
      result.is_read_from(contents)
    }
  }

  sections = read_sections(file, header)
  prove every contents: List<u8> {
    if io.holds(file.name, contents) and header.is_top_of(contents) {
      header.is_file(contents)
        and sections == header.sections_in(contents)
        and not index.is_first_version(contents)
    }
  }

  Index.new(header, sections, sky)
}

fn read_sections(file: io.File, header: Header) -> List<List<u8>> {
  claim if succeeds { result.size == header.section_count() }
  claim if succeeds {
    every number, section in result { header.is_section(number, section) }
  }

  claim every contents: List<u8> {
    if succeeds and io.holds(file.name, contents) {
      every number, section in result { section == header.section_in(contents, number) }
    }
  }

  numbers = List.filled_by(header.section_count(), i => i)
  cores.map(numbers, number => load_section(file, header, number))
}

fn load_section(file: io.File, header: Header, section: Int) -> List<u8> {
  claim if succeeds { header.is_section(section, result) }
  claim every contents: List<u8> {
    if succeeds and io.holds(file.name, contents) { result == header.section_in(contents, section) }
  }

  (at, size) = header.place_of(section)
  bytes = file.read_exact(at, size) else fail Refusal.damaged
  header.check_section(section, bytes)
  bytes
}

// An index for one solve. All of its file has to be checked, but few solves need more than one
// batch of lookups. So the first is done as the sections go by, and only a second one loads them.
pub type SavedIndex {
  pub readonly header: Header,
  pub readonly file: io.File,
  pub readonly is_checked: Bool = false,
  loaded: Index? = none,
}
  claim if @loaded is some(index) { index.header == @header and @is_checked }

// Whether all that it has been told of its file is true of these contents.
pub spec fn SavedIndex.is_true_to(self, contents: [u8]) -> Bool {
  if @loaded is some(index) { return index.is_read_from(contents) }
  @header.is_top_of(contents) and if @is_checked { @header.is_file(contents) }
}

pub spec fn SavedIndex.sections(self, contents: [u8]) -> [List<u8>] {
  if @loaded is some(index) { index.sections } else { @header.sections_in(contents) }
}

pub fn SavedIndex.open(path: Path, sky: Sky) -> SavedIndex {
  claim never uses files except [files.read]
  claim if succeeds {
    result.header.is_for(sky) and result.file.name == path.display()
  }

  claim every contents: List<u8> {
    if succeeds and io.holds(path.display(), contents) { result.is_true_to(contents) }
  }

  file = io.open(path)
  header = read_header(file) else {
    loaded = Index.decode(file.read_all(), sky)
    return SavedIndex { header: loaded.header, file, is_checked: true, loaded }
  }

  // An index that's both damaged and for another sky is called damaged.
  header.check_sky(sky) catch e {
    _ = scan(file, header, sky, [])
    fail e
  }

  SavedIndex { header, file }
}

// Returns none if the first batch has too many candidates. That happens in a sky that repeats
// itself, where it's quicker to load the index and start with a small batch.
pub fn SavedIndex.lookup(edit self, sky: Sky, windows: [Window]) -> List<Candidate>? {
  claim never uses files except [files.read]
  claim @header == old @header and @file.name == old @file.name
  claim every contents: List<u8> {
    if io.holds(@file.name, contents) and (old self).is_true_to(contents) {
      @is_true_to(contents)
        and if succeeds and result is some(found) {
          @header.is_lookup(@sections(contents), windows, found)
        }
    }
  }

  if @is_checked {
    @load(sky)
    return @index().lookup(windows)
  }

  candidates = scan(@file, @header, sky, windows)
  @is_checked = true
  candidates
}

pub fn SavedIndex.is_loaded(self) -> Bool { @loaded is not none }

pub fn SavedIndex.load(edit self, sky: Sky) fails Refusal | io.Error {
  claim never uses files except [files.read]
  claim @header == old @header and @file.name == old @file.name
  claim if succeeds { @is_loaded() }
  claim every contents: List<u8> {
    if io.holds(@file.name, contents) and (old self).is_true_to(contents) { @is_true_to(contents) }
  }

  if @loaded is not none { return }
  @loaded = load_sections(@file, @header, sky)
  @is_checked = true
}

pub fn SavedIndex.index(self) -> read Index {
  require @is_loaded()

  @loaded else panic("it's loaded")
}

// Checks the whole file, unless a lookup has done so.
pub fn SavedIndex.check(self, sky: Sky) {
  claim never uses files except [files.read]
  claim every contents: List<u8> {
    if succeeds and io.holds(@file.name, contents) and @is_true_to(contents) {
      index.is_intact(contents)
    }
  }

  if not @is_checked { _ = scan(@file, @header, sky, []) }
}

// What's kept of some shards until the rows go by, which give each pattern's stars.
type Findings { hits: List<Hit> = [], slots: List<Slot> = [] }

// Checks every section, and returns what `Index.lookup` would, though not in the same order for any
// one window. Returns none if that's too many.
fn scan(file: io.File, header: Header, sky: Sky, windows: [Window]) -> List<Candidate>? {
  claim every contents: List<u8> {
    if succeeds and io.holds(file.name, contents) and header.is_top_of(contents) {
      header.is_file(contents)
        and if result is some(found) {
          header.is_lookup(header.sections_in(contents), windows, found)
        }
    }
  }

  layout = header.layout
  part_count = min(header.place_of(layout.shard_count - 1).0 / part_bytes + 1, layout.shard_count)
  max_hits = header.pattern_count / patterns_per_hit / part_count + spare_hits
  parts = scan_parts(file, header, part_count, windows, max_hits)
  is_complete = parts.all(part => part.hits.size <= max_hits)
  by_section = by_rows_section(header, parts, is_complete)
  found = scan_rows(file, header, sky, by_section)
  spec unsorted = found
  candidates = in_window_order(found)
  prove every contents: List<u8> {
    if io.holds(file.name, contents) and header.is_top_of(contents) {
      header.is_file(contents)
        and if is_complete {
          header.is_lookup(header.sections_in(contents), windows, candidates)
        }
    }
  } by {
    scan_is_whole(header, contents, windows, max_hits, parts, by_section, unsorted, candidates)
  }

  if is_complete { candidates } else { none }
}

fn scan_parts(
  file: io.File,
  header: Header,
  part_count: Size,
  windows: [Window],
  max_hits: Int,
) -> List<Findings> {
  claim if succeeds { result.size == part_count }
  claim if succeeds {
    every part in result { have_real_ids(header, part.hits) }
  }

  claim every contents: List<u8> {
    if succeeds and io.holds(file.name, contents) {
      every number, part in result {
        is_scanned(header, contents, number, part_count, windows, max_hits, part.hits)
      }
    }
  }

  probes = probes_by_shard(header.layout, windows)
  cores.map(List.filled_by(part_count, i => i), part => {
    scan_shards(file, header, part, part_count, windows, probes, max_hits)
  })
}

fn probes_by_shard(layout: Layout, windows: [Window]) -> List<List<Probe>> {
  claim are_by_shard(layout, windows, result)

  all = layout.probes_for(windows)
  var probes = List.filled(layout.shard_count, List<Probe>())
  for at, probe in all {
    invariant every shard, list in probes {
      every each in list { each.shard == shard and layout.can_follow(each, windows) }
    }

    invariant every i in 0..at { probes[all[i].shard].has(all[i]) }

    probes[probe.shard].push(probe)
  }

  prove every number, window in windows {
    every sketch: Sketch {
      if window.has(sketch) {
        layout.shard_for(sketch) < probes.size
          and layout.has_probe_for(probes[layout.shard_for(sketch)], number, sketch)
      }
    }
  } by {
    prove every probe in all {
      if layout.covers(probe, sketch) { probe.shard == layout.shard_for(sketch) }
    }
  }

  probes
}

// Checks and searches one of every `part_count` shards. Past `max_hits`, it only checks them.
fn scan_shards(
  file: io.File,
  header: Header,
  part: Int,
  part_count: Int,
  windows: [Window],
  probes: [List<Probe>],
  max_hits: Int,
) -> Findings {
  require 0 <= part < part_count
  proved require are_by_shard(header.layout, windows, probes)
  claim if succeeds { have_real_ids(header, result.hits) }

  claim every contents: List<u8> {
    if succeeds and io.holds(file.name, contents) {
      is_scanned(header, contents, part, part_count, windows, max_hits, result.hits)
    }
  }

  var hits = List<Hit>(), slots = List<Slot>(), buffer = [List<u8>()]
  for shard in 0..header.layout.shard_count {
    invariant every contents: List<u8> {
      if io.holds(file.name, contents) {
        every done in 0..shard {
          if done % part_count == part {
            is_searched(header, done, header.section_in(contents, done), windows, max_hits, hits)
          }
        }
      }
    }

    if shard % part_count != part { continue }
    read_section(file, header, shard, edit buffer[0])
    slots.append(header.layout.sample(buffer[0], shard))
    spec before = hits
    search_shard(header, shard, buffer, windows, probes, max_hits, edit hits)
    proof hits_are_kept(header, windows, max_hits, before, hits)
  }

  prove every contents: List<u8> {
    if io.holds(file.name, contents) {
      is_scanned(header, contents, part, part_count, windows, max_hits, hits)
    }
  } by {
    unfold is_scanned(header, contents, part, part_count, windows, max_hits, hits)
  }

  Findings { hits, slots }
}

// `buffer` has just the shard with this number.
fn search_shard(
  header: Header,
  shard: Int,
  buffer: [List<u8>],
  windows: [Window],
  probes: [List<Probe>],
  max_hits: Int,
  edit hits: List<Hit>,
) {
  require 0 <= shard < header.layout.shard_count, buffer.size == 1
  proved require header.is_section(shard, buffer[0]), are_by_shard(header.layout, windows, probes)
  proved require have_real_ids(header, hits)
  claim (old hits).is_prefix_of(hits) and have_real_ids(header, hits)
  claim is_searched(header, shard, buffer[0], windows, max_hits, hits)

  layout = header.layout

  mine = probes[shard][..]
  var done = 0
  while done < mine.size and hits.size <= max_hits {
    // Each probe so far has all its hits, so the search is whole unless it's cut short.
    invariant every i in 0..done {
      layout.is_answered(mine[i], windows[mine[i].window], buffer[0], hits)
    }

    end = min(done + probes_at_once, mine.size)
    layout.search(buffer, shard, windows, mine[done..end], edit hits)
    done = end
  }

  prove if done == mine.size { has_all_hits(layout, shard, buffer[0], windows, hits) } by {
    probes_find_all(layout, shard, buffer[0], windows, probes, hits)
  }
}

// Sorts what was found by the section that has its anchor's row.
fn by_rows_section(header: Header, parts: [Findings], with_hits: Bool) -> List<Findings> {
  proved require every part in parts { have_real_ids(header, part.hits) }

  claim are_by_section(header, result)
  claim if with_hits {
    every part in parts { are_filed(header, part.hits, result) }
  }

  var sorted = List.filled(header.section_count(), Findings {})
  for part in parts {
    invariant are_by_section(header, sorted)

    for slot in part.slots { sorted[header.rows_section_of(slot.id)].slots.push(slot) }
  }

  if not with_hits { return sorted }
  for number, part in parts {
    invariant every i in 0..number { are_filed(header, parts[i].hits, sorted) }

    for at, hit in part.hits {
      invariant are_by_section(header, sorted) and are_filed(header, part.hits[..at], sorted)
      invariant every i in 0..number { are_filed(header, parts[i].hits, sorted) }

      sorted[header.rows_section_of(hit.id)].hits.push(hit)
    }
  }

  sorted
}

// Checks the sections of rows, and the sample of slots, and gives each hit its stars.
fn scan_rows(file: io.File, header: Header, sky: Sky, by_section: [Findings]) -> List<Candidate> {
  proved require are_by_section(header, by_section)
  claim if succeeds {
    have_candidates(by_section[header.layout.shard_count..], result)
  }

  claim every contents: List<u8> {
    if succeeds and io.holds(file.name, contents) {
      are_rows_read(header, contents, header.section_count(), result)
    }
  }

  var candidates = List<Candidate>(), rows = List<u8>()
  for section in header.layout.shard_count..header.section_count() {
    invariant every contents: List<u8> {
      if io.holds(file.name, contents) { are_rows_read(header, contents, section, candidates) }
    }

    read_section(file, header, section, edit rows)
    for slot in by_section[section].slots { header.check_slot(slot, rows, sky) }
    add_candidates(header, section, rows, by_section[section].hits, edit candidates)
  }

  candidates
}

fn add_candidates(
  header: Header,
  section: Int,
  rows: [u8],
  hits: [Hit],
  edit found: List<Candidate>,
) {
  proved require header.is_section(section, rows)
  proved require every hit in hits {
    0 <= hit.id < header.layout.id_count and header.rows_section_for(hit.id) == section
  }

  claim (old found).is_prefix_of(found) and every hit in hits { has_candidate(found, hit) }
  claim every at in (old found).size..found.size { is_from_rows(header, section, rows, found[at]) }

  for hit in hits { found.push(header.candidate(hit, rows)) }
}

fn in_window_order(take candidates: List<Candidate>) -> List<Candidate> {
  claim every each in result { (old candidates).has(each) }
  claim every each in old candidates { result.has(each) }
  claim every j, each in result {
    every i in 0..j { result[i].window <= each.window }
  }

  candidates.sort_by_int(candidate => candidate.window)
  candidates
}

fn read_section(file: io.File, header: Header, section: Int, edit bytes: List<u8>) {
  claim if succeeds { header.is_section(section, bytes) }
  claim every contents: List<u8> {
    if succeeds and io.holds(file.name, contents) { bytes == header.section_in(contents, section) }
  }

  (at, size) = header.place_of(section)
  bytes.grow_to(size, 0)
  bytes.truncate(file.read_at(at, edit bytes[..size]))
  header.check_section(section, bytes)
}

// Returns none if the file has to be read whole, as a pipe or one of version 1 does.
fn read_header(file: io.File) -> Header? {
  claim every contents: List<u8> {
    if succeeds and io.holds(file.name, contents) and result is some(header) {
      header.is_top_of(contents)
    }
  }

  if file.stat().kind is not :file { return none }
  var start = List.filled(index.max_header_size, u8(0))
  start.truncate(file.read_at(0, edit start))
  if index.is_first_version(start) { none } else { Header.decode(start, file.size()) }
}
