// Decides whether a guessed orientation is right, by checking it against every spot in view. A Fix
// can only come from here, so however a guess was made, it's never reported without this check.

import ./camera { Camera }
import ./glimpse { Glimpse }
import ./lattice
import ./line_luck
import ./luck
import ./orientation { Orientation }
import ./pairer { Pairer, is_rising, line_up }
import ./projection { Pair, Projection }
import ./sky { Direction, distance }

// A right guess usually settles in two or three fits.
const max_fits = 50

// The camera has the field of view that was stated, or else the one that was found.
pub type Fix {
  pub readonly orientation: Orientation,
  pub readonly camera: Camera,
  pub readonly pairs: List<Pair>,
  // Whether it could be luck on a lattice, though no spot misses. In a full grid, all fixes are
  // like that. Such a fix can show that more than one orientation fits, but it's never the answer.
  pub readonly is_only_a_rival: Bool,
}
  claim @pairs.size >= 8

pub spec fn Fix.lines_up(self, glimpse: Glimpse, stars: [Direction], radius: F64) -> Bool {
  glimpse.allows(@camera)
    and line_up(@pairs, @orientation, @camera.directions_of(glimpse.spots), stars, radius)
}

// Improves a guess that fits the seeds, by fitting it to the spots in wider and wider circles
// around them. Far from the seeds, a rough guess only hits stars by luck, and those would hold it
// back. Returns none as soon as the guess is plainly wrong.
pub fn spread(
  edit pairer: Pairer,
  guess: Orientation,
  seeds: [Pair],
  edit seen: Projection,
  left_out: [Size] = [],
) -> Orientation? {
  pairer.forget()
  center = seen.spots[(try seeds.first()).spot]
  var gaps = seen.spots.map(spot => distance(spot, center))
  for spot in left_out { gaps[spot] = F64.infinity() }
  var reach = try seeds.map(seed => distance(seen.spots[seed.spot], center)).max_by(x => x)
  var orientation = try seen.fit(guess, seeds, pairer.stars.points)
  loop {
    reach = 2.0 * max(reach, seen.radius)
    near = positions_within(gaps, reach)
    if near.size + left_out.size >= gaps.size { return orientation }
    tally = pairer.pair_up(orientation, seen.spots, near, seen.radius)
    if luck.may_explain(tally.pairs.size, tally.lucky_hits) { return none }
    odds = lattice.odds_of(tally.pairs, orientation, seen, near, pairer.stars)
    if odds is some(known) and known.may_be_luck() { return none }
    orientation = try seen.fit(orientation, tally.pairs, pairer.stars.points)
  }
}

fn positions_within(gaps: [F64], reach: F64) -> List<Size> {
  var positions = List<Size>.filled(gaps.size, 0), size = 0
  for at, gap in gaps {
    positions[size] = at
    size += Int(gap <= reach)
  }

  positions.truncate(size)
  positions
}

// Refines the guess, and returns it if enough of the spots then land within the match radius of a
// star.
pub fn confirm(
  edit pairer: Pairer,
  guess: Orientation,
  take seen: Projection,
  left_out: [Size] = [],
) -> Fix? {
  claim if result is some(fix) {
    fix.lines_up((old seen).glimpse, pairer.stars.points, fix.camera.match_radius())
  }

  chosen = all_but(left_out, seen.spots.size)
  var orientation = guess, tally = pairer.pair_up(guess, seen.spots, chosen, seen.radius)

  // A fit has settled when its pairs repeat. They may take turns, if a spot is right at the radius.
  var earlier = List<List<Pair>>()
  while not earlier.has(tally.pairs) {
    // One that's still moving can have hundreds of stars on one side, and be wrong on the other.
    if earlier.size == max_fits { return none }
    if luck.may_explain(tally.pairs.size, tally.lucky_hits) { return none }
    earlier.push(tally.pairs)
    orientation = try seen.fit(orientation, tally.pairs, pairer.stars.points)
    tally = pairer.pair_up(orientation, seen.spots, chosen, seen.radius)
  }

  if not luck.is_enough(tally.pairs.size, tally.lucky_hits) { return none }

  var is_only_a_rival = false
  if lattice.odds_of(tally.pairs, orientation, seen, chosen, pairer.stars) is some(odds)
      and not odds.beat_luck() {
    if odds.misses > 0 { return none }
    is_only_a_rival = true
  }

  spots = chosen.map(spot => seen.spots[spot])
  if not line_luck.is_beaten(edit pairer, tally, orientation, spots, seen.radius) { return none }

  Fix { orientation, camera: seen.camera, pairs: tally.pairs, is_only_a_rival }
}

// Returns the numbers below `count` that aren't in `left_out`, which is in order.
fn all_but(left_out: [Size], count: Size) -> List<Size> {
  claim is_rising(result)

  var kept = List<Size>(), skipped = 0
  kept.reserve(count)
  for number in 0..count {
    if left_out.get(skipped) == number { skipped += 1 } else { kept.push(number) }
  }

  kept
}
