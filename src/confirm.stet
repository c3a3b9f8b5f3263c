// Decides whether a guessed orientation is right, by checking it against every spot in view. A Fix
// can only come from here, so however a guess was made, it's never reported without this check.

import ./camera { Camera }
import ./glimpse { Glimpse }
import ./lattice
import ./line_luck
import ./luck
import ./orientation { Orientation }
import ./pairer { Pairer, is_rising, line_up }
import ./projection { Pair, Projection }
import ./refine
import ./sky { Direction }

// The camera has the field of view that was stated, or else the one that was found.
pub type Fix {
  pub readonly orientation: Orientation,
  pub readonly camera: Camera,
  pub readonly pairs: List<Pair>,
  // Whether it could be luck on a lattice, though no spot misses. In a full grid, all fixes are
  // like that. Such a fix can show that more than one orientation fits, but it's never the answer.
  pub readonly is_only_a_rival: Bool,
}
  claim @pairs.size >= 8

pub spec fn Fix.lines_up(self, glimpse: Glimpse, stars: [Direction], radius: F64) -> Bool {
  glimpse.allows(@camera)
    and line_up(@pairs, @orientation, @camera.directions_of(glimpse.spots), stars, radius)
}

// Refines the guess, and returns it if enough of the spots then land within the match radius of a
// star.
pub fn confirm(
  edit pairer: Pairer,
  guess: Orientation,
  take seen: Projection,
  left_out: [Size] = [],
) -> Fix? {
  claim if result is some(fix) {
    fix.lines_up((old seen).glimpse, pairer.stars.points, fix.camera.match_radius())
  }

  chosen = all_but(left_out, seen.spots.size)
  (orientation, tally) = try refine.settle(edit pairer, guess, edit seen, chosen)
  if not luck.is_enough(tally.pairs.size, tally.lucky_hits) { return none }

  var is_only_a_rival = false
  if lattice.odds_of(tally.pairs, orientation, seen, chosen, pairer.stars) is some(odds)
      and not odds.beat_luck() {
    if odds.misses > 0 { return none }
    is_only_a_rival = true
  }

  spots = chosen.map(spot => seen.spots[spot])
  if not line_luck.is_beaten(edit pairer, tally, orientation, spots, seen.radius) { return none }

  Fix { orientation, camera: seen.camera, pairs: tally.pairs, is_only_a_rival }
}

// Returns the numbers below `count` that aren't in `left_out`, which is in order.
fn all_but(left_out: [Size], count: Size) -> List<Size> {
  claim is_rising(result)

  var kept = List<Size>(), skipped = 0
  kept.reserve(count)
  for number in 0..count {
    if left_out.get(skipped) == number { skipped += 1 } else { kept.push(number) }
  }

  kept
}
