// Solves a glimpse. Each pattern that matches four spots votes for an orientation. As soon as a few
// agree, that orientation is checked, so a typical solve only looks up a handful of patterns.

import ./confirm { Checker, Fix }
import ./glimpse { Glimpse }
import ./grid { Grid }
import ./index { Index }
import ./matching { Match }
import ./orientation { Orientation, Sighting }
import ./quads { SpotNeighborhoods }
import ./sky { Direction, Sky }

// Orientations in the same cell, about 2 degrees wide, count as the same vote. One that's on a
// cell's edge has its votes split, which only delays it a little.
const ballot_width = 0.035

// An orientation is checked when it has this many votes, and again each time that they double.
const quorum = 3

// If no orientation with a quorum is confirmed, this many of the leading ones get a last check.
const runners_up = 16

// Each core needs its own, but they can share the stars and the index.
pub type Navigator { index: read Index, checker: Checker }

// `fix` is none if the craft is still lost.
pub data Solution { fix: Fix?, lookups: Size }

// The votes for one orientation. A check starts from the latest voter alone, since the others may
// only have landed in its cell by luck.
type Ballot { latest: Match, votes: Size = 0, next_check: Size = quorum }

pub fn Navigator.new(sky: Sky, stars: Grid, index: Index) -> Navigator {
  require index.sky_fingerprint == sky.fingerprint

  Navigator { index, checker: Checker.new(stars) }
}

pub fn Navigator.solve(edit self, glimpse: Glimpse) -> Solution {
  // A fix has at least 8 pairs, so at least 8 different stars confirm any that's reported.
  tested claim if result.fix is some(fix) {
    confirm.line_up(
      fix.pairs,
      fix.orientation,
      glimpse.directions(),
      @checker.stars.points,
      glimpse.camera.match_radius(),
    )
  }

  spots = glimpse.directions()
  radius = glimpse.camera.match_radius()
  var lookups: Size = 0
  if not confirm.is_possible(spots.size, @checker.stars.points.size, radius) {
    return Solution { fix: none, lookups }
  }

  var neighborhoods = SpotNeighborhoods.new(spots, @index.neighbors)
  var ballots = Map<[Int; 3], Ballot>()

  // A spot near the edge has neighbors that are out of view, so start in the middle.
  for anchor in spots.sorted_indexes((a, b) => a.x > b.x) {
    neighborhoods.prepare(spots, u32(anchor))
    for quad in neighborhoods.known.quads_at(u32(anchor)) {
      lookups += 1
      for found in matching.matches(
        quads.corners(quad, spots),
        radius,
        @index.table,
        @checker.stars.points,
      ) {
        cell = found.orientation.cell(ballot_width)
        edit ballot = ballots.get_or_insert(cell, Ballot { latest: found })
        is_due = ballot.add_vote(found)
        if is_due and @check(ballot, spots, radius) is some(fix) {
          return Solution { fix, lookups }
        }
      }
    }
  }

  leaders = ballots.values().sorted_by(ballot => -ballot.votes)
  for ballot in leaders.first_items(runners_up) {
    if @check(ballot, spots, radius) is some(fix) { return Solution { fix, lookups } }
  }

  Solution { fix: none, lookups }
}

// Returns true if it's time to check the ballot.
fn Ballot.add_vote(edit self, voter: Match) -> Bool {
  @latest = voter
  @votes += 1
  if @votes < @next_check { return false }
  @next_check *= 2
  true
}

fn Navigator.check(edit self, ballot: Ballot, spots: [Direction], radius: F64) -> Fix? {
  voter = ballot.latest
  guess = try @checker.spread(voter.orientation, voter.sightings, spots, radius)
  @checker.confirm(guess, spots, radius)
}
