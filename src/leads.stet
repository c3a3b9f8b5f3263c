// Follows up a match that has enough votes: checks it, and then looks for a rival.

import ./clusters
import ./confirm { Fit, Fix }
import ./glimpse { Glimpse }
import ./matcher { Matcher }
import ./matching { Match }
import ./pairer { Pairer }
import ./projection { Projection }
import ./quads { Quad }
import ./refine
import ./sky { Direction }
import ./verdicts { Verdict, is_borne_out, moves_a_spot, radius_of }

// A match, and all the patterns that matched the same four spots, which is where rivals come from.
pub data Lead { voter: Match, patterns: Frozen<List<Quad>> }

// Every way to lay one of the patterns over the four spots, including the voter's own.
fn Lead.ways(self, matcher: Matcher, all_stars: [Direction]) -> List<Match> {
  @patterns.value.flat_map(stars => matcher.ways_round(@voter, stars, all_stars))
}

// Checks a lead, and then its rivals. Returns none if the lead isn't confirmed.
pub fn follow(
  edit pairer: Pairer,
  lead: Lead,
  matcher: Matcher,
  seen: Projection,
  clustered: [Size],
) -> Verdict? {
  claim identical(pairer.stars.points, (old pairer).stars.points)
  claim if result is some(verdict) { is_borne_out(verdict, seen.glimpse, pairer.stars.points) }
  claim result is not some(:gave_up | :too_few_stars)

  // An answer only stands if every other way was checked, and none of them gave a rival.
  claim if result is some(:found(answer)) {
    every way in lead.ways(matcher, pairer.stars.points) {
      way.stars == lead.voter.stars or any check_match(_, tried, _, _) returned checked {
        identical(tried, way)
          and not (checked is some(other) and moves_a_spot(other, answer, seen.glimpse))
      }
    }
  }

  fit = try check_match(edit pairer, lead.voter, seen, clustered)
  for way in lead.ways(matcher, pairer.stars.points) {
    if way.stars == lead.voter.stars { continue }
    other = check_match(edit pairer, way, seen, clustered) else continue
    if is_rival(other, fit, seen.glimpse) { return :ambiguous(fit, other) }
  }

  :found(try Fix.of(fit))
}

// A double star gives several matches that all settle on one orientation, and those aren't rivals.
fn is_rival(other: Fit, fit: Fit, glimpse: Glimpse) -> Bool {
  claim result == moves_a_spot(other, fit, glimpse)

  (there, here, limit) = (other.pose(), fit.pose(), 2.0 * fit.camera.match_radius())
  fit.pairs.any(pair => there.gap_to(here, glimpse.spots[pair.spot]) > limit)
}

// The whole check of one match. With a range, `clustered` only goes by its middle. So if other
// spots turn out to be in clusters at the field of view that's found, the check is made again.
fn check_match(edit pairer: Pairer, voter: Match, seen: Projection, clustered: [Size]) -> Fit? {
  claim identical(pairer.stars.points, (old pairer).stars.points)
  claim if result is some(given) {
    given.lines_up(seen.glimpse, pairer.stars.points, radius_of(given))
  }

  fit = try check_unclustered_first(edit pairer, clustered, voter, seen)
  if seen.glimpse.range is none { return fit }

  spots = fit.camera.directions_of(seen.glimpse.spots)
  found = clusters.clustered_spots(spots, fit.camera.match_radius(), pairer.stars.points.size)
  if found == clustered { fit } else { check_unclustered_first(edit pairer, found, voter, seen) }
}

// Clustered spots are only taken into account if the others aren't enough.
fn check_unclustered_first(
  edit pairer: Pairer,
  clustered: [Size],
  voter: Match,
  seen: Projection,
) -> Fit? {
  claim identical(pairer.stars.points, (old pairer).stars.points)
  claim if result is some(given) {
    given.lines_up(seen.glimpse, pairer.stars.points, radius_of(given))
  }

  if check_leaving_out(edit pairer, clustered, voter, seen) is some(fit) { return fit }
  if clustered.is_empty() { none } else { check_leaving_out(edit pairer, [], voter, seen) }
}

// Refines the match, and judges it by all the spots but those that are left out.
fn check_leaving_out(
  edit pairer: Pairer,
  left_out: [Size],
  voter: Match,
  take seen: Projection,
) -> Fit? {
  seen.move_to(voter.field_of_view)
  guess = try refine.spread(edit pairer, voter.orientation, voter.pairs(), edit seen, left_out)
  confirm.judge(edit pairer, guess, seen, left_out)
}
