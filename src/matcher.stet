// Finds the orientations that would explain four spots. A stated field of view and a range each
// have their own way to do that, and this is where a solve picks one.

import ./index { Candidate }
import ./matching { Match }
import ./orientation { Orientation }
import ./projection { Projection }
import ./quads { Quad }
import ./range_matcher { RangeMatcher }
import ./sky { Direction }
import ./stated_matcher { StatedMatcher }
import ./voting_order { VotingOrder }

pub type Matcher = stated(StatedMatcher) | ranged(RangeMatcher)

pub fn Matcher.new(seen: Projection, order: VotingOrder) -> Matcher {
  if seen.glimpse.range is some(range) { return :ranged(RangeMatcher.new(seen.glimpse, range)) }
  field_of_view = seen.camera.field_of_view
  :stated(StatedMatcher { field_of_view, spots: seen.spots, radius: seen.radius, order })
}

// Returns a match for each of the candidates that's within tolerance of the quad and fits over it,
// in the order that they vote.
pub fn Matcher.matches(
  self,
  quad: Quad,
  candidates: [Candidate],
  all_stars: [Direction],
) -> List<Match> {
  match self {
    :stated(stated) => stated.matches(quad, candidates, all_stars)
    :ranged(ranged) => ranged.matches(quad, candidates, all_stars)
  }
}

// Returns every way to lay a pattern over the spots of a match. One that's symmetric has several,
// though it only votes with the first.
pub fn Matcher.ways_round(self, found: Match, stars: Quad, all_stars: [Direction]) -> List<Match> {
  match self {
    :stated(stated) => stated.ways_round(found, stars, all_stars)
    :ranged(ranged) => ranged.ways_round(found, stars, all_stars)
  }
}

// The orientation that a match votes for.
pub fn Matcher.choice_of(self, voter: Match, all_stars: [Direction]) -> Orientation {
  match self {
    :stated(_) => voter.orientation
    :ranged(ranged) => ranged.choice_of(voter, all_stars)
  }
}

// What a vote counts for toward a hopeless search, which goes by about how long it takes.
pub fn Matcher.vote_cost(self) -> Size {
  match self {
    :stated(_) => 1
    :ranged(_) => 3
  }
}
