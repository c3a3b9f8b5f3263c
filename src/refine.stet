// Improves a rough guess, by fitting it again and again to the stars that its spots land on.

import ./lattice
import ./luck
import ./orientation { Orientation }
import ./pairer { Pairer, Tally, is_rising, line_up }
import ./projection { Pair, Projection }
import ./sky { distance }

// A right guess usually settles in two or three fits.
const max_fits = 50

// Improves a guess that fits the seeds, by fitting it to the spots in wider and wider circles
// around them. Far from the seeds, a rough guess only hits stars by luck, and those would hold it
// back. Returns none as soon as the guess is plainly wrong.
pub fn spread(
  edit pairer: Pairer,
  guess: Orientation,
  seeds: [Pair],
  edit seen: Projection,
  left_out: [Size] = [],
) -> Orientation? {
  pairer.forget()
  center = seen.spots[(try seeds.first()).spot]
  var gaps = seen.spots.map(spot => distance(spot, center))
  for spot in left_out { gaps[spot] = F64.infinity() }
  var reach = try seeds.map(seed => distance(seen.spots[seed.spot], center)).max_by(x => x)
  var orientation = try seen.fit(guess, seeds, pairer.stars.points)
  loop {
    reach = 2.0 * max(reach, seen.radius)
    near = positions_within(gaps, reach)
    if near.size + left_out.size >= gaps.size { return orientation }
    tally = pairer.pair_up(orientation, seen.spots, near, seen.radius)
    if luck.may_explain(tally.pairs.size, tally.lucky_hits) { return none }
    if lattice.may_explain(tally.pairs, orientation, seen, near, pairer.stars) { return none }
    orientation = try seen.fit(orientation, tally.pairs, pairer.stars.points)
  }
}

fn positions_within(gaps: [F64], reach: F64) -> List<Size> {
  var positions = List<Size>.filled(gaps.size, 0), size = 0
  for at, gap in gaps {
    positions[size] = at
    size += Int(gap <= reach)
  }

  positions.truncate(size)
  positions
}

// Fits a guess to the chosen spots until it settles, and returns it with the pairs that it ends on.
// Returns none if it doesn't settle, or is plainly wrong.
pub fn settle(
  edit pairer: Pairer,
  guess: Orientation,
  edit seen: Projection,
  chosen: [Size],
) -> (Orientation, Tally)? {
  claim if is_rising(chosen) and result is some((settled, last)) {
    line_up(last.pairs, settled, seen.spots, pairer.stars.points, seen.radius)
  }

  var orientation = guess, tally = pairer.pair_up(guess, seen.spots, chosen, seen.radius)

  // A fit has settled when its pairs repeat. They may take turns, if a spot is right at the radius.
  var earlier = List<List<Pair>>()
  while not earlier.has(tally.pairs) {
    // One that's still moving can have hundreds of stars on one side, and be wrong on the other.
    if earlier.size == max_fits { return none }
    if luck.may_explain(tally.pairs.size, tally.lucky_hits) { return none }
    earlier.push(tally.pairs)
    orientation = try seen.fit(orientation, tally.pairs, pairer.stars.points)
    tally = pairer.pair_up(orientation, seen.spots, chosen, seen.radius)
  }

  (orientation, tally)
}
