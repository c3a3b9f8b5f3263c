// Solves a glimpse. Each pattern that matches four spots votes for an orientation. As soon as a few
// agree, that orientation is checked, so a typical solve only looks up a handful of patterns.

import ./clusters
import ./confirm { Fit, Fix }
import ./glimpse { Glimpse }
import ./grid { Grid }
import ./index { Candidate, Header, Index }
import ./luck
import ./matcher { Matcher }
import ./matching { Match }
import ./pairer { Pairer }
import ./projection { Projection }
import ./quads { Quad }
import ./refine
import ./sketch { Window }
import ./sky { Direction, Sky, distance }
import ./survey { Survey }
import ./voting_order { VotingOrder }

// Orientations in the same cell, about 2 degrees wide, count as the same vote. One that's on a
// cell's edge has its votes split, which only delays it a little.
const ballot_width = 0.035

// An orientation is checked when it has this many votes, and again each time that they double.
const quorum = 3

// If no orientation with a quorum is confirmed, this many of the leading ones get a last check.
const runners_up = 16

// Quads are looked up in batches. Each is half as large as all those before it, within these
// limits, since the first few quads are usually enough.
const min_batch = 8
const max_batch = 64

// A search is hopeless once it has had this many votes, since nearly all of them are by luck.
// They're what takes the time, and this is about twice as many as a random sky gives in a second.
const hopeless_votes = 750_000

// With a range, a vote takes about this many times as long, so it counts for that many.
const range_weight = 3

// Each core needs its own, but they can share the stars and the index.
pub type Navigator { header: read Header, pairer: Pairer, max_votes: Size = hopeless_votes }

// The most lookups that one solve may make.
pub type LookupLimit = Int where it >= 1, "has to be at least 1"

// The craft is still lost unless it's `found`.
pub type Verdict = found(Fix) | ambiguous(first: Fit, rival: Fit) | too_few_stars | gave_up

pub data Solution { verdict: Verdict, lookups: Size }

// Whether a pattern that's missing from the index, or out of place, could be why it's still lost.
pub fn Solution.may_have_missed(self) -> Bool {
  @verdict is :too_few_stars | :gave_up and @lookups > 0
}

// A match, and all the patterns that matched the same four spots, which is where rivals come from.
type Lead { voter: Match, patterns: Frozen<List<Quad>> }

// Every way to lay one of the patterns over the four spots, including the voter's own.
fn Lead.ways(self, matcher: Matcher, all_stars: [Direction]) -> List<Match> {
  @patterns.value.flat_map(stars => matcher.ways_round(@voter, stars, all_stars))
}

// The votes for one orientation. A check starts from the latest voter alone, since the others may
// only have landed in its cell by luck.
type Ballot { latest: Lead, votes: Size = 0, next_check: Size = quorum }

pub fn Navigator.new(sky: Sky, stars: Grid, header: Header) -> Navigator {
  require header.sky_fingerprint == sky.fingerprint
  proved require identical(stars.points, sky.stars[..])
  claim identical(result.stars(), sky.stars[..])

  Navigator { header, pairer: Pairer.new(stars) }
}

// Each of the verdict's fits lines up, and a rival really is another orientation. A fit has at
// least 8 pairs, so at least 8 different stars confirm any that's reported.
pub spec fn is_borne_out(verdict: Verdict, glimpse: Glimpse, stars: [Direction]) -> Bool {
  match verdict {
    :found(fix) => fix.lines_up(glimpse, stars, radius_of(fix)) and fix.standing is :confirmed
    :ambiguous(first, rival) => {
      first.lines_up(glimpse, stars, radius_of(first))
        and rival.lines_up(glimpse, stars, radius_of(rival))
        and moves_a_spot(rival, first, glimpse)
    }
    :too_few_stars | :gave_up => true
  }
}

// This is written out from README.md, so that a slip in `match_radius` can't change it too.
spec fn radius_of(fit: Fit) -> F64 {
  pixel = 2.0 * (fit.camera.field_of_view.to_radians() / 2.0).tan() / 1024.0
  (3.5 * fit.camera.jitter + 0.2) * pixel
}

// Whether `other` puts one of the fit's confirming spots over two radii from where the fit does.
pub spec fn moves_a_spot(other: Fit, fit: Fit, glimpse: Glimpse) -> Bool {
  any pair in fit.pairs {
    glimpse.spots.get(pair.spot) is some(spot)
      and distance(
        other.orientation.to_sky(other.camera.lens().direction_of(spot)),
        fit.orientation.to_sky(fit.camera.lens().direction_of(spot)),
      ) > 2.0 * radius_of(fit)
  }
}

// It tells of no more lookups than the limit, and only gives up at exactly that many.
pub spec fn keeps_to(solution: Solution, limit: LookupLimit?) -> Bool {
  most = limit else return solution.verdict is not :gave_up
  if solution.verdict is :gave_up { solution.lookups == most } else { solution.lookups <= most }
}

pub spec fn Navigator.stars(self) -> [Direction] { @pairer.stars.points }

pub fn Navigator.solve(
  edit self,
  glimpse: Glimpse,
  index: Index,
  limit: LookupLimit? = none,
) -> Solution {
  require index.header.sky_fingerprint == @header.sky_fingerprint
  claim is_borne_out(result.verdict, glimpse, @stars())
  claim keeps_to(result, limit)
  claim identical(@stars(), (old self).stars())

  var poll = @open_poll(glimpse, min_batch, limit)
  while poll.next_batch() {
    if @vote(edit poll, index.lookup(poll.windows())) is some(solution) { return solution }
  }

  @close(poll)
}

// One solve that's under way. Whoever has the index looks up each batch, and passes that to `vote`.
pub type Poll {
  pub readonly seen: Projection,
  clustered: List<Size>,
  // This is none if too few spots could match for there to be any use in searching.
  survey: Survey?,
  batch: Size,
  pub readonly limit: LookupLimit?,
  // How many quads came before the survey's latest batch.
  lookups: Size = 0,
  // Whether the limit was reached with quads still to come.
  is_cut_short: Bool = false,
  ballots: Map<[Int; 3], Ballot> = Map(),
  // How many votes they've had in all, by weight.
  votes: Size = 0,
}
  // All of its batches together are within the limit.
  claim if @limit is some(most) { @lookups + @quads().size <= most }
  claim if @is_cut_short { @limit is some(most) and @lookups == most }

spec fn Poll.quads(self) -> [Quad] {
  survey = @survey else return []
  survey.quads
}

// The size of the first batch makes no difference to the solution.
pub fn Navigator.open_poll(
  self,
  glimpse: Glimpse,
  first_batch: Size,
  limit: LookupLimit? = none,
) -> Poll {
  claim identical(result.seen.glimpse.value, glimpse) and result.limit == limit

  seen = Projection.new(glimpse)
  (spots, radius) = (seen.spots[..], seen.radius)
  star_count = @pairer.stars.points.size
  if not luck.is_possible(spots.size, star_count, glimpse.narrowest().match_radius()) {
    return Poll { seen, clustered: [], survey: none, batch: first_batch, limit }
  }

  clustered = clusters.clustered_spots(spots, radius, star_count)
  order = VotingOrder { pattern_count: @header.pattern_count }
  matcher = Matcher.new(seen, order)
  survey = Survey.new(spots, @header.neighbors, matcher, clustered)
  Poll { seen, clustered, survey, batch: first_batch, limit }
}

// Returns false if there are no more quads to look up, or the limit allows no more.
pub fn Poll.next_batch(edit self) -> Bool {
  // No quad goes uncounted.
  claim @lookups == old @lookups + (old self).quads().size
  claim @limit == old @limit and identical(@seen, old @seen)

  edit survey = @survey else return false
  @lookups += survey.quads.size
  limit = @limit else return survey.next_batch(@batch)
  @is_cut_short = @lookups == limit and survey.has_more()
  survey.next_batch(min(@batch, limit - @lookups))
}

pub fn Poll.windows(self) -> [Window] { (@survey else return []).windows }

// Counts the votes of a batch's candidates. Returns the solution if one is confirmed, or if the
// search turns out to be hopeless.
pub fn Navigator.vote(edit self, edit poll: Poll, candidates: [Candidate]) -> Solution? {
  claim identical(@stars(), (old self).stars())
  claim identical(poll.seen, old poll.seen)
  claim if result is some(solution) { is_borne_out(solution.verdict, poll.seen.glimpse, @stars()) }

  claim poll.limit == old poll.limit and poll.lookups == old poll.lookups
  claim poll.quads() == (old poll).quads()
  claim if result is some(solution) { keeps_to(solution, poll.limit) }

  // Votes only come from the batch's quads, whatever the candidates are.
  claim before Matcher.matches(_, quad, _, _) { (old poll).quads().has(quad) }

  // No answer skips the search for a rival.
  claim if result is some(solution) {
    solution.verdict is :too_few_stars or was_followed(solution.verdict)
  }

  // A search ends for too few stars only when it's hopeless, and never goes on when it is.
  claim if result?.verdict is some(:too_few_stars) { poll.votes >= @max_votes }
  claim if result is none and old poll.votes < @max_votes { poll.votes < @max_votes }

  survey = try poll.survey
  seen = poll.seen
  matcher = survey.matcher

  for group in candidates.chunks_by(candidate => survey.owner_of(candidate.window)) {
    at = survey.owner_of(group[0].window)
    voters = matcher.matches(survey.quads[at], group, @pairer.stars.points)
    if voters.is_empty() { continue }
    patterns = Frozen.of(voters.map(voter => voter.stars))
    for voter in voters {
      lead = Lead { voter, patterns }
      cell = matcher.choice_of(voter, @pairer.stars.points).cell(ballot_width)
      edit ballot = poll.ballots.get_or_insert(cell, Ballot { latest: lead })
      is_due = ballot.add_vote(lead)
      if is_due and @follow(lead, matcher, seen, poll.clustered) is some(verdict) {
        return Solution { verdict, lookups: poll.lookups + at + 1 }
      }
    }

    poll.votes += voters.size * (if seen.glimpse.range is none { 1 } else { range_weight })
    if poll.votes >= @max_votes {
      return Solution { verdict: :too_few_stars, lookups: poll.lookups + at + 1 }
    }
  }

  done = poll.lookups + survey.quads.size
  poll.batch = (done / 2).round_up(min_batch).clamp(min_batch, max_batch)
  none
}

// Gives the leading orientations a last check, unless the limit left some quads out.
pub fn Navigator.close(edit self, poll: Poll) -> Solution {
  claim identical(@stars(), (old self).stars())
  claim is_borne_out(result.verdict, poll.seen.glimpse, @stars())
  claim result.verdict is :too_few_stars | :gave_up or was_followed(result.verdict)
  claim keeps_to(result, poll.limit)
  claim if result.verdict is :gave_up { Navigator.follow never called }

  if poll.is_cut_short { return Solution { verdict: :gave_up, lookups: poll.lookups } }

  survey = poll.survey else return Solution { verdict: :too_few_stars, lookups: 0 }
  seen = poll.seen
  matcher = survey.matcher

  leaders = poll.ballots.values().sorted_by(ballot => -ballot.votes)
  for ballot in leaders.first_items(runners_up) {
    if @follow(ballot.latest, matcher, seen, poll.clustered) is some(verdict) {
      return Solution { verdict, lookups: poll.lookups }
    }
  }

  Solution { verdict: :too_few_stars, lookups: poll.lookups }
}

// Returns true if it's time to check the ballot.
fn Ballot.add_vote(edit self, lead: Lead) -> Bool {
  @latest = lead
  @votes += 1
  if @votes < @next_check { return false }
  @next_check *= 2
  true
}

spec fn was_followed(verdict: Verdict) -> Bool {
  last Navigator.follow returned some(given) and identical(given, verdict)
}

// Checks a lead, and then its rivals. Returns none if the lead isn't confirmed.
fn Navigator.follow(
  edit self,
  lead: Lead,
  matcher: Matcher,
  seen: Projection,
  clustered: [Size],
) -> Verdict? {
  claim identical(@stars(), (old self).stars())
  claim if result is some(verdict) { is_borne_out(verdict, seen.glimpse, @stars()) }
  claim result is not some(:gave_up | :too_few_stars)

  // An answer only stands if every other way was checked, and none of them gave a rival.
  claim if result is some(:found(answer)) {
    every way in lead.ways(matcher, @stars()) {
      way.stars == lead.voter.stars
        or any Navigator.check(_, tried, _, _) returned checked {
          identical(tried, way)
            and not (checked is some(other) and moves_a_spot(other, answer, seen.glimpse))
        }
    }
  }

  fit = try @check(lead.voter, seen, clustered)
  for way in lead.ways(matcher, @pairer.stars.points) {
    if way.stars == lead.voter.stars { continue }
    other = @check(way, seen, clustered) else continue
    if is_rival(other, fit, seen.glimpse) { return :ambiguous(fit, other) }
  }

  :found(try Fix.of(fit))
}

// A double star gives several matches that all settle on one orientation, and those aren't rivals.
fn is_rival(other: Fit, fit: Fit, glimpse: Glimpse) -> Bool {
  (there, here, limit) = (other.pose(), fit.pose(), 2.0 * fit.camera.match_radius())
  fit.pairs.any(pair => there.gap_to(here, glimpse.spots[pair.spot]) > limit)
}

// With a range, `clustered` only goes by its middle. So if other spots turn out to be in clusters
// at the field of view that's found, the check is made again.
fn Navigator.check(edit self, voter: Match, seen: Projection, clustered: [Size]) -> Fit? {
  claim identical(@stars(), (old self).stars())
  claim if result is some(given) { given.lines_up(seen.glimpse, @stars(), radius_of(given)) }

  fit = try @check_sparing(clustered, voter, seen)
  if seen.glimpse.range is none { return fit }

  spots = fit.camera.directions_of(seen.glimpse.spots)
  found = clusters.clustered_spots(spots, fit.camera.match_radius(), @pairer.stars.points.size)
  if found == clustered { fit } else { @check_sparing(found, voter, seen) }
}

// Clustered spots are only taken into account if the others aren't enough.
fn Navigator.check_sparing(edit self, clustered: [Size], voter: Match, seen: Projection) -> Fit? {
  claim identical(@stars(), (old self).stars())
  claim if result is some(given) { given.lines_up(seen.glimpse, @stars(), radius_of(given)) }

  if @check_without(clustered, voter, seen) is some(fit) { return fit }
  if clustered.is_empty() { none } else { @check_without([], voter, seen) }
}

fn Navigator.check_without(
  edit self,
  left_out: [Size],
  voter: Match,
  take seen: Projection,
) -> Fit? {
  seen.move_to(voter.field_of_view)
  guess = try refine.spread(edit @pairer, voter.orientation, voter.pairs(), edit seen, left_out)
  confirm.judge(edit @pairer, guess, seen, left_out)
}
