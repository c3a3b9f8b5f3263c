// Matches patterns to four spots, at any field of view in a range.

import ./camera { FieldRange }
import ./glimpse { Glimpse }
import ./index { Candidate }
import ./matching { Match }
import ./orientation { Orientation, Sighting }
import ./pairings { edges_of, orders_of, pairings }
import ./projection
import ./quads { Quad }
import ./shape { Shape }
import ./sketch { Window }
import ./sky { Direction }
import ./sweep { PairLayout, Sweep, Sweeper }

pub type RangeMatcher { glimpse: Frozen<Glimpse>, range: FieldRange, sweeper: Sweeper }

pub fn RangeMatcher.new(take glimpse: Frozen<Glimpse>, range: FieldRange) -> RangeMatcher {
  RangeMatcher { sweeper: Sweeper.new(glimpse, range), glimpse, range }
}

// Adds as many windows as it takes to hold every pattern that may match the quad.
pub fn RangeMatcher.add_windows(self, quad: Quad, edit windows: List<Window>) {
  for sweep in @sweeper.sweeps(quad) { sweep.add_windows(edit windows) }
}

pub simd fn RangeMatcher.matches(
  self,
  quad: Quad,
  candidates: [Candidate],
  all_stars: [Direction],
) -> List<Match> {
  sweeps = @sweeper.sweeps(quad)
  once_each(candidates)
    .filter_map(candidate => @ways_in(sweeps, quad, candidate.stars, all_stars).first())
}

pub fn RangeMatcher.ways_round(
  self,
  found: Match,
  stars: Quad,
  all_stars: [Direction],
) -> List<Match> {
  @ways_in(@sweeper.sweeps(found.spots), found.spots, stars, all_stars)
}

// A match may be at any field of view that's close enough. It votes as it would at the best one, so
// that it agrees with the others.
pub fn RangeMatcher.choice_of(self, voter: Match, all_stars: [Direction]) -> Orientation {
  ends = (@range.low, @range.high)
  best = projection.best_fit(
    @glimpse,
    ends,
    voter.orientation,
    voter.field_of_view,
    voter.pairs(),
    all_stars,
  )
  best?.0 else voter.orientation
}

// A pattern may be in several of a quad's windows, but it only votes once.
fn once_each(candidates: [Candidate]) -> List<Candidate> {
  claim every candidate in candidates {
    any kept in result { kept.id == candidate.id }
  }

  claim every j, kept in result {
    candidates.has(kept) and every i in 0..j { result[i].id != kept.id }
  }

  sorted = candidates.sorted_by(candidate => candidate.id)
  var kept = List<Candidate>()
  for at, candidate in sorted {
    invariant every j, each in kept {
      sorted.has(each)
        and at > 0
        and each.id <= sorted[at - 1].id
        and every i in 0..j { kept[i].id < each.id }
    }

    if kept.last()?.id != candidate.id { kept.push(candidate) }
  }

  kept
}

// Returns each way to lay the stars over the spots, at a field of view where they're also within
// tolerance. The spots stay in their order, since the widest pair may change with it.
fn RangeMatcher.ways_in(
  self,
  sweeps: [Sweep],
  spots: Quad,
  stars: Quad,
  all_stars: [Direction],
) -> List<Match> {
  points = quads.corners(stars, all_stars)
  shape = Shape.of(points) else return []
  var ways = List<Match>()
  for sweep in sweeps {
    if not sweep.admits(shape) { continue }
    for at, edge in edges_of(points) {
      if sweep.pixels_for(edge) is none { continue }
      layout = PairLayout.of(points, pairings[at]) else continue
      for way, turned in layout.ways_round() {
        pixel = sweep.find(shape, turned) else continue
        var laid = copy stars
        for i, star in orders_of(stars, pairings[at])[way] {
          laid[pairings[sweep.widest][i]] = star
        }

        if ways.any(earlier => earlier.stars == laid) { continue }

        [a, b, _, _] = pairings[sweep.widest]
        orientation = Orientation.through(
          Sighting { seen: @sweeper.direction_of(spots[a], pixel), star: all_stars[laid[a]] },
          Sighting { seen: @sweeper.direction_of(spots[b], pixel), star: all_stars[laid[b]] },
        ) else continue
        ways.push(Match { orientation, field_of_view: camera.field_for(pixel), spots, stars: laid })
      }
    }
  }

  ways
}
