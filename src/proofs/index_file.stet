// What each stage of a scan has done, and why they add up to a whole lookup.
part of index_file

spec fn have_real_ids(header: Header, hits: [Hit]) -> Bool {
  every hit in hits { 0 <= hit.id < header.layout.id_count }
}

spec fn are_by_shard(layout: Layout, windows: [Window], probes: [List<Probe>]) -> Bool {
  opaque

  probes.size == layout.shard_count
    and (every shard, list in probes {
      every probe in list { probe.shard == shard and layout.can_follow(probe, windows) }
    })
    and every number, window in windows {
      every sketch: Sketch {
        if window.has(sketch) {
          layout.shard_for(sketch) < probes.size
            and layout.has_probe_for(probes[layout.shard_for(sketch)], number, sketch)
        }
      }
    }
}

// Whether a shard has passed its check, and the hits have all of its, unless there are too many.
spec fn is_searched(
  header: Header,
  shard: Int,
  bytes: [u8],
  windows: [Window],
  max_hits: Int,
  hits: [Hit],
) -> Bool {
  opaque

  header.is_section(shard, bytes)
    and if hits.size <= max_hits { has_all_hits(header.layout, shard, bytes, windows, hits) }
}

spec fn has_all_hits(
  layout: Layout,
  shard: Int,
  bytes: [u8],
  windows: [Window],
  hits: [Hit],
) -> Bool {
  every number, window in windows {
    every pattern: Pattern {
      if layout.shard_for(pattern.sketch) == shard
          and layout.holds(bytes, pattern)
          and window.has(pattern.sketch) {
        any hit in hits { hit.window == number and hit.id == pattern.id }
      }
    }
  }
}

proof fn probes_find_all(
  layout: Layout,
  shard: Int,
  bytes: [u8],
  windows: [Window],
  probes: [List<Probe>],
  hits: [Hit],
) {
  require are_by_shard(layout, windows, probes), 0 <= shard < probes.size
  require every probe in probes[shard] {
    probe.window < windows.size and layout.is_answered(probe, windows[probe.window], bytes, hits)
  }

  claim has_all_hits(layout, shard, bytes, windows, hits)

  unfold are_by_shard(layout, windows, probes)
  prove every number, window in windows {
    every pattern: Pattern {
      if layout.shard_for(pattern.sketch) == shard
          and layout.holds(bytes, pattern)
          and window.has(pattern.sketch) {
        any hit in hits { hit.window == number and hit.id == pattern.id }
      }
    }
  } by {
    prove layout.has_probe_for(probes[shard], number, pattern.sketch)
  }
}

proof fn hits_are_kept(
  header: Header,
  windows: [Window],
  max_hits: Int,
  before: [Hit],
  after: [Hit],
) {
  require before.is_prefix_of(after)
  claim every contents: List<u8> {
    every shard in 0..header.layout.shard_count {
      if is_searched(header, shard, header.section_in(contents, shard), windows, max_hits, before) {
        is_searched(header, shard, header.section_in(contents, shard), windows, max_hits, after)
      }
    }
  } by {
    unfold is_searched(header, shard, header.section_in(contents, shard), windows, max_hits, before)
    unfold is_searched(header, shard, header.section_in(contents, shard), windows, max_hits, after)
  }
}

spec fn is_scanned(
  header: Header,
  contents: [u8],
  part: Int,
  part_count: Int,
  windows: [Window],
  max_hits: Int,
  hits: [Hit],
) -> Bool {
  opaque

  part_count > 0 and every shard in 0..header.layout.shard_count {
    if shard % part_count == part {
      is_searched(header, shard, header.section_in(contents, shard), windows, max_hits, hits)
    }
  }
}

spec fn are_by_section(header: Header, by_section: [Findings]) -> Bool {
  by_section.size == header.section_count() and every section, findings in by_section {
    every hit in findings.hits {
      0 <= hit.id < header.layout.id_count and header.rows_section_for(hit.id) == section
    }
  }
}

spec fn are_filed(header: Header, hits: [Hit], by_section: [Findings]) -> Bool {
  every hit in hits {
    section = header.rows_section_for(hit.id)
    header.layout.shard_count <= section < by_section.size and by_section[section].hits.has(hit)
  }
}

spec fn has_candidate(candidates: [Candidate], hit: Hit) -> Bool {
  any candidate in candidates { candidate.window == hit.window and candidate.id == hit.id }
}

spec fn have_candidates(by_section: [Findings], candidates: [Candidate]) -> Bool {
  every findings in by_section {
    every hit in findings.hits { has_candidate(candidates, hit) }
  }
}

spec fn is_from_rows(header: Header, section: Int, rows: [u8], candidate: Candidate) -> Bool {
  0 <= candidate.id < header.layout.id_count
    and header.rows_section_for(candidate.id) == section
    and candidate.stars == header.quad_in(rows, candidate.id)
    and every star in candidate.stars { star < header.star_count }
}

spec fn are_rows_read(header: Header, contents: [u8], end: Int, candidates: [Candidate]) -> Bool {
  (every section in header.layout.shard_count..end {
    header.is_section(section, header.section_in(contents, section))
  })
    and every candidate in candidates {
      section = header.rows_section_for(candidate.id)
      is_from_rows(header, section, header.section_in(contents, section), candidate)
    }
}

proof fn scan_is_whole(
  header: Header,
  contents: [u8],
  windows: [Window],
  max_hits: Int,
  parts: [Findings],
  by_section: [Findings],
  found: [Candidate],
  candidates: [Candidate],
) {
  spec is_complete = every part in parts { part.hits.size <= max_hits }
  spec layout = header.layout

  require parts.size > 0, header.is_top_of(contents), by_section.size == header.section_count()
  require every number, part in parts {
    is_scanned(header, contents, number, parts.size, windows, max_hits, part.hits)
  }

  require if is_complete {
    every part in parts { are_filed(header, part.hits, by_section) }
  }

  require have_candidates(by_section[layout.shard_count..], found)
  require are_rows_read(header, contents, header.section_count(), found)
  require every each in candidates { found.has(each) }, every each in found { candidates.has(each) }
  require every j, each in candidates {
    every i in 0..j { candidates[i].window <= each.window }
  }

  claim header.is_file(contents)
  claim if is_complete {
    header.is_lookup(header.sections_in(contents), windows, candidates)
  }

  prove every shard in 0..layout.shard_count {
    header.is_section(shard, header.section_in(contents, shard))
  } by {
    unfold is_scanned(
      header,
      contents,
      shard % parts.size,
      parts.size,
      windows,
      max_hits,
      parts[shard % parts.size].hits,
    )
  }

  sections = header.sections_in(contents)
  if is_complete {
    prove every part in parts {
      every hit in part.hits { has_candidate(candidates, hit) }
    } by {
      prove by_section[layout.shard_count..][
        header.rows_section_for(hit.id) - layout.shard_count
      ].hits.has(hit)
      prove has_candidate(found, hit)
    }

    prove every number, window in windows {
      every pattern: Pattern {
        if header.holds(sections, pattern) and window.has(pattern.sketch) {
          any candidate in candidates { candidate.window == number and candidate.id == pattern.id }
        }
      }
    } by {
      shard = layout.shard_for(pattern.sketch)
      shards.shard_is_in_range(layout, pattern.sketch)
      hits = parts[shard % parts.size].hits
      unfold is_searched(header, shard, header.section_in(contents, shard), windows, max_hits, hits)
      prove any hit in hits { hit.window == number and hit.id == pattern.id }
    }
  }
}
