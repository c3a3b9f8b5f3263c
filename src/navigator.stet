// Solves a glimpse. Each pattern that matches four spots votes for an orientation. As soon as a few
// agree, that orientation is checked, so a typical solve only looks up a handful of patterns.

import ./ballots { Ballots }
import ./clusters
import ./glimpse { Glimpse }
import ./grid { Grid }
import ./index { Candidate, Header, Index }
import ./leads { Lead }
import ./luck
import ./matcher { Matcher }
import ./matching { Match }
import ./pairer { Pairer }
import ./projection { Projection }
import ./quads { Quad }
import ./sketch { Window }
import ./sky { Direction, Sky }
import ./survey { Survey }
import ./verdicts { LookupLimit, Solution, Verdict, is_borne_out, keeps_to }
import ./voting_order { VotingOrder }

// Quads are looked up in batches. Each is half as large as all those before it, within these
// limits, since the first few quads are usually enough.
const min_batch = 8
const max_batch = 64

// A search is hopeless once its votes have cost this much, since nearly all of them are by luck.
// They're what takes the time, and this is about twice what a random sky gives in a second.
const hopeless_cost = 750_000

// Each core needs its own, but they can share the stars and the index.
pub type Navigator {
  header: read Header,
  pairer: Pairer,
  // Only tests change this, so that a small search can be hopeless.
  max_cost: Size = hopeless_cost,
}

pub fn Navigator.new(sky: Sky, stars: Grid, header: Header) -> Navigator {
  require header.sky_fingerprint == sky.fingerprint
  proved require identical(stars.points, sky.stars[..])
  claim identical(result.stars(), sky.stars[..])

  Navigator { header, pairer: Pairer.new(stars) }
}

pub spec fn Navigator.stars(self) -> [Direction] { @pairer.stars.points }

pub fn Navigator.solve(
  edit self,
  glimpse: Glimpse,
  index: Index,
  limit: LookupLimit? = none,
) -> Solution {
  require index.header.sky_fingerprint == @header.sky_fingerprint
  claim is_borne_out(result.verdict, glimpse, @stars())
  claim keeps_to(result, limit)
  claim identical(@stars(), (old self).stars())

  var poll = @open_poll(glimpse, min_batch, limit)
  while poll.next_batch() {
    if @vote(edit poll, index.lookup(poll.windows())) is some(solution) { return solution }
  }

  @close(poll)
}

// One solve that's under way. Whoever has the index looks up each batch, and passes that to `vote`.
pub type Poll {
  pub readonly seen: Projection,
  clustered: List<Size>,
  // This is none if too few spots could match for there to be any use in searching.
  survey: Survey?,
  first_batch: Size,
  pub readonly limit: LookupLimit?,
  // How many quads came before the survey's latest batch.
  lookups: Size = 0,
  // Whether the limit was reached with quads still to come.
  is_cut_short: Bool = false,
  ballots: Ballots = Ballots.new(),
  // What all the votes so far have cost, by `Matcher.vote_cost`.
  cost: Size = 0,
}
  // All of its batches together are within the limit.
  claim if @limit is some(most) { @lookups + @quads().size <= most }
  claim if @is_cut_short { @limit is some(most) and @lookups == most }

spec fn Poll.quads(self) -> [Quad] {
  survey = @survey else return []
  survey.quads
}

// The size of the first batch makes no difference to the solution.
pub fn Navigator.open_poll(
  self,
  glimpse: Glimpse,
  first_batch: Size,
  limit: LookupLimit? = none,
) -> Poll {
  claim identical(result.seen.glimpse.value, glimpse) and result.limit == limit

  seen = Projection.new(glimpse)
  (spots, radius) = (seen.spots[..], seen.radius)
  star_count = @pairer.stars.points.size
  if not luck.is_possible(spots.size, star_count, glimpse.narrowest().match_radius()) {
    return Poll { seen, clustered: [], survey: none, first_batch, limit }
  }

  clustered = clusters.clustered_spots(spots, radius, star_count)
  order = VotingOrder { pattern_count: @header.pattern_count }
  matcher = Matcher.new(seen, order)
  survey = Survey.new(spots, @header.neighbors, matcher, clustered)
  Poll { seen, clustered, survey, first_batch, limit }
}

// Returns false if there are no more quads to look up, or the limit allows no more.
pub fn Poll.next_batch(edit self) -> Bool {
  // No quad goes uncounted.
  claim @lookups == old @lookups + (old self).quads().size
  claim @limit == old @limit and identical(@seen, old @seen)

  edit survey = @survey else return false
  @lookups += survey.quads.size
  size = if @lookups == 0 { @first_batch } else { batch_after(@lookups) }
  limit = @limit else return survey.next_batch(size)
  @is_cut_short = @lookups == limit and survey.has_more()
  survey.next_batch(min(size, limit - @lookups))
}

fn batch_after(lookups: Size) -> Size {
  (lookups / 2).round_up(min_batch).clamp(min_batch, max_batch)
}

pub fn Poll.windows(self) -> [Window] { (@survey else return []).windows }

// Takes the votes of a batch's candidates, a lookup at a time. Returns the solution if they lead to
// a verdict, or if the search turns out to be hopeless.
pub fn Navigator.vote(edit self, edit poll: Poll, candidates: [Candidate]) -> Solution? {
  claim identical(@stars(), (old self).stars())
  claim identical(poll.seen, old poll.seen)
  claim if result is some(solution) { is_borne_out(solution.verdict, poll.seen.glimpse, @stars()) }

  claim poll.limit == old poll.limit and poll.lookups == old poll.lookups
  claim poll.quads() == (old poll).quads()
  claim if result is some(solution) { keeps_to(solution, poll.limit) }

  // Votes only come from the batch's quads, whatever the candidates are.
  claim before Matcher.matches(_, quad, _, _) { (old poll).quads().has(quad) }

  // No answer skips the search for a rival.
  claim if result is some(solution) {
    solution.verdict is :too_few_stars or was_followed(solution.verdict)
  }

  // A search ends for too few stars only when it's hopeless, and never goes on when it is.
  claim if result?.verdict is some(:too_few_stars) { poll.cost >= @max_cost }
  claim if result is none and old poll.cost < @max_cost { poll.cost < @max_cost }

  survey = try poll.survey
  matcher = survey.matcher
  for group in candidates.chunks_by(candidate => survey.owner_of(candidate.window)) {
    at = survey.owner_of(group[0].window)
    voters = matcher.matches(survey.quads[at], group, @pairer.stars.points)
    if voters.is_empty() { continue }

    lookups = poll.lookups + at + 1
    if @cast(voters, edit poll.ballots, matcher, poll.seen, poll.clustered) is some(verdict) {
      return Solution { verdict, lookups }
    }

    poll.cost += voters.size * matcher.vote_cost()
    if poll.cost >= @max_cost { return Solution { verdict: :too_few_stars, lookups } }
  }

  none
}

// Casts one lookup's votes, and follows each that makes its ballot due for a check, until that
// gives a verdict.
fn Navigator.cast(
  edit self,
  voters: [Match],
  edit ballots: Ballots,
  matcher: Matcher,
  seen: Projection,
  clustered: [Size],
) -> Verdict? {
  claim identical(@stars(), (old self).stars())
  claim if result is some(verdict) {
    is_borne_out(verdict, seen.glimpse, @stars()) and was_followed(verdict)
  }

  claim result is not some(:gave_up | :too_few_stars)

  patterns = Frozen.of(voters.map(voter => voter.stars))
  for voter in voters {
    lead = Lead { voter, patterns }
    is_due = ballots.add_vote(matcher.choice_of(voter, @pairer.stars.points), lead)
    if is_due and leads.follow(edit @pairer, lead, matcher, seen, clustered) is some(verdict) {
      return verdict
    }
  }

  none
}

// Gives the leading orientations a last check, unless the limit left some quads out.
pub fn Navigator.close(edit self, poll: Poll) -> Solution {
  claim identical(@stars(), (old self).stars())
  claim is_borne_out(result.verdict, poll.seen.glimpse, @stars())
  claim result.verdict is :too_few_stars | :gave_up or was_followed(result.verdict)
  claim keeps_to(result, poll.limit)
  claim if result.verdict is :gave_up { leads.follow never called }

  if poll.is_cut_short { return Solution { verdict: :gave_up, lookups: poll.lookups } }

  survey = poll.survey else return Solution { verdict: :too_few_stars, lookups: 0 }
  for lead in poll.ballots.leaders() {
    verdict =
      leads.follow(edit @pairer, lead, survey.matcher, poll.seen, poll.clustered) else continue
    return Solution { verdict, lookups: poll.lookups }
  }

  Solution { verdict: :too_few_stars, lookups: poll.lookups }
}

spec fn was_followed(verdict: Verdict) -> Bool {
  last leads.follow returned some(given) and identical(given, verdict)
}
