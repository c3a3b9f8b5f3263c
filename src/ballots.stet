// Counts the votes for each orientation, and says when one has enough to be worth a check.

import ./leads { Lead }
import ./orientation { Orientation }

// Orientations in the same cell, about 2 degrees wide, count as the same vote. One that's on a
// cell's edge has its votes split, which only delays it a little.
const ballot_width = 0.035

// An orientation is checked when it has this many votes, and again each time that they double.
const quorum = 3

// If no orientation with a quorum is confirmed, this many of the leading ones get a last check.
const runners_up = 16

// The votes for one orientation. A check starts from the latest voter alone, since the others may
// only have landed in its cell by luck.
type Ballot { latest: Lead, votes: Size = 0, next_check: Size = quorum }

pub type Ballots { by_cell: Map<[Int; 3], Ballot> }

pub fn Ballots.new() -> Ballots { Ballots { by_cell: Map() } }

// Counts the lead's vote for an orientation. Returns true if it's time to check the lead.
pub fn Ballots.add_vote(edit self, choice: Orientation, lead: Lead) -> Bool {
  edit ballot = @by_cell.get_or_insert(choice.cell(ballot_width), Ballot { latest: lead })
  ballot.latest = lead
  ballot.votes += 1
  if ballot.votes < ballot.next_check { return false }
  ballot.next_check *= 2
  true
}

// The leads that get a last check, from the most votes down.
pub fn Ballots.leaders(self) -> List<Lead> {
  ranked = @by_cell.values().sorted_by(ballot => -ballot.votes)
  ranked.first_items(runners_up).map(ballot => ballot.latest)
}
