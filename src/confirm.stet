// Decides whether a guessed orientation is right, by checking it against every spot in view. A Fit
// can only come from here, so however a guess was made, it's never reported without this check.

import ./camera { Camera }
import ./glimpse { Glimpse }
import ./lattice { Standing }
import ./line_luck
import ./luck
import ./orientation { Orientation }
import ./pairer { Pairer, is_rising, line_up }
import ./pose { Pose }
import ./projection { Pair, Projection }
import ./refine
import ./sky { Direction }

// An orientation that puts enough spots on stars. The camera has the field of view that was stated,
// or else the one that was found.
pub type Fit {
  pub readonly orientation: Orientation,
  pub readonly camera: Camera,
  pub readonly pairs: List<Pair>,
  pub readonly standing: Standing,
}
  claim @pairs.size >= 8

// Only a fit that has beaten every kind of luck can be an answer.
pub type Fix = Fit where it.standing is :confirmed

pub fn Fit.pose(self) -> Pose { Pose.new(@orientation, @camera) }

pub spec fn Fit.lines_up(self, glimpse: Glimpse, stars: [Direction], radius: F64) -> Bool {
  glimpse.allows(@camera)
    and line_up(@pairs, @orientation, @camera.directions_of(glimpse.spots), stars, radius)
}

// Refines the guess, and returns it if more spots land on stars than luck would give in a crowd or
// along a line. If it falls short on a lattice it may still be returned, as only a rival.
pub fn judge(
  edit pairer: Pairer,
  guess: Orientation,
  take seen: Projection,
  left_out: [Size] = [],
) -> Fit? {
  claim if result is some(fit) {
    fit.lines_up((old seen).glimpse, pairer.stars.points, fit.camera.match_radius())
  }

  chosen = all_but(left_out, seen.spots.size)
  (orientation, tally) = try refine.settle(edit pairer, guess, edit seen, chosen)
  if not luck.is_enough(tally.pairs.size, tally.lucky_hits) { return none }
  standing = try lattice.standing_of(tally.pairs, orientation, seen, chosen, pairer.stars)
  spots = chosen.map(spot => seen.spots[spot])
  if not line_luck.is_beaten(edit pairer, tally, orientation, spots, seen.radius) { return none }

  Fit { orientation, camera: seen.camera, pairs: tally.pairs, standing }
}

// Returns the numbers below `count` that aren't in `left_out`, which is in order.
fn all_but(left_out: [Size], count: Size) -> List<Size> {
  claim is_rising(result)

  var kept = List<Size>(), skipped = 0
  kept.reserve(count)
  for number in 0..count {
    if left_out.get(skipped) == number { skipped += 1 } else { kept.push(number) }
  }

  kept
}
