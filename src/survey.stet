// Goes through the quads of a glimpse's spots, a batch at a time.

import ./matcher { Matcher }
import ./quads { NeighborCount, Quad, SpotNeighborhoods, Trio }
import ./sketch { Spacing, Window }
import ./sky { Direction }

pub type Survey {
  // The latest batch: its quads, and the windows in which to look for their patterns. `owners` says
  // whose each window is.
  pub readonly quads: List<Quad> = [],
  pub readonly windows: List<Window> = [],
  owners: List<Size> = [],
  pub readonly matcher: Matcher,
  spots: List<Direction>,
  neighborhoods: SpotNeighborhoods,
  // Spots are taken as anchors from the lowest rank up.
  ranks: List<F64>,
  // The anchors that are still to come, from the last to the next. Most solves end at the first
  // anchor, so the others aren't sorted until it's done.
  waiting: List<Int>? = none,
  anchor: u32 = 0,
  spacing: Spacing = Spacing.new(),
  trios: List<Trio> = [],
  trios_done: Size = 0,
}

pub fn Survey.new(
  spots: [Direction],
  neighbors: NeighborCount,
  take matcher: Matcher,
  clustered: [Size] = [],
) -> Survey {
  claim result.quads.is_empty()

  // A spot near the edge has neighbors that are out of view, so start in the middle, where x is
  // highest. Clusters come last.
  var ranks = spots.map(spot => -spot.x)
  for spot in clustered { ranks[spot] += 1.0 }
  first = ranks.find_min_by(rank => rank)

  var survey = Survey {
    matcher,
    spots,
    neighborhoods: SpotNeighborhoods.new(spots, neighbors),
    ranks,
  }

  if first is some(anchor) { survey.start_on(u32(anchor)) }
  survey
}

// Replaces the batch with the next `count` quads, or all that are left. Returns false if none were.
pub fn Survey.next_batch(edit self, count: Size) -> Bool {
  claim @quads.size <= count

  @quads.clear()
  @windows.clear()
  @owners.clear()
  while @quads.size < count and @has_more() {
    first = @quads.size
    chosen = @trios[@trios_done..].first_items(count - first)
    row = @neighborhoods.known.row(@anchor)
    for trio in chosen { @quads.push(quads.quad_of(@anchor, row, trio)) }
    @trios_done += chosen.size
    match @matcher {
      :stated(stated) => {
        @spacing.add_windows(chosen, stated.radius, edit @windows)
        for at in first..@quads.size { @owners.push(at) }
      }
      :ranged(ranged) => for at in first..@quads.size {
        ranged.add_windows(@quads[at], edit @windows)
        @owners.grow_to(@windows.size, at)
      }
    }
  }

  not @quads.is_empty()
}

// Whether any quad is still to come. This moves on to the next anchor that has one.
pub fn Survey.has_more(edit self) -> Bool {
  while @trios_done == @trios.size { @start_on(u32(@next_anchor() else return false)) }
  true
}

// The position in the batch of the quad that has this window.
pub inline fn Survey.owner_of(self, window: u32) -> Size { @owners[window] }

fn Survey.next_anchor(edit self) -> Int? {
  if @waiting is none {
    var anchors = @ranks.sorted_indexes((a, b) => a < b)
    anchors.reverse()
    _ = anchors.pop()
    @waiting = anchors
  }

  edit waiting = @waiting else panic("they were just sorted")
  waiting.pop()
}

fn Survey.start_on(edit self, anchor: u32) {
  @anchor = anchor
  @neighborhoods.prepare(@spots, anchor)
  @neighborhoods.known.list_trios(anchor, edit @trios)
  @trios_done = 0
  @spacing.measure(@spots, anchor, @neighborhoods.known.row(anchor))
}
