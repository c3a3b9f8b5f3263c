// Decides whether a guessed orientation is right, by checking it against every spot in view. A Fix
// can only come from here, so however a guess was made, it's never reported without this check.

import ./kd_tree { KdTree, Nearby }
import ./orientation { Orientation, Sighting }
import ./sky { Direction, distance }

const fewest_stars = 8

// A guess comes from a pattern, so four stars line up whether it's right or wrong.
const pattern_stars = 4

// The most likely that it may be for a wrong guess to line up as many other stars by luck.
const max_luck = 1e-9

// How crowded the sky is around a spot is measured out to this many match radii.
const crowd_radii = 8.0

// A right guess usually settles in two or three fits.
const max_fits = 50

// The number of a spot, and of the star that it turned out to be.
pub data Pair { spot: Size, star: u32 }

pub type Fix { pub readonly orientation: Orientation, pub readonly pairs: List<Pair> }
  claim @pairs.size >= 8

// `near_misses` counts the other stars around the spots.
type Tally { pairs: List<Pair>, near_misses: Size }

// Each pair's spot lands on its star, and no spot or star is used twice.
pub spec fn line_up(
  pairs: [Pair],
  orientation: Orientation,
  spots: [Direction],
  stars: [Direction],
  radius: F64,
) -> Bool {
  every j, pair in pairs {
    pair.spot < spots.size
      and pair.star < stars.size
      and distance(orientation.to_sky(spots[pair.spot]), stars[pair.star]) <= radius
      and every i in 0..j { pairs[i].spot != pair.spot and pairs[i].star != pair.star }
  }
}

// Improves a guess that fits the seeds, by fitting it to the spots in wider and wider circles
// around them. Far from the seeds, a rough guess only hits stars by luck, and those would hold it
// back. Returns none as soon as the guess is plainly wrong.
pub fn spread(
  guess: Orientation,
  seeds: [Sighting],
  spots: [Direction],
  stars: KdTree,
  radius: F64,
) -> Orientation? {
  center = (try seeds.first()).seen
  var reach = try seeds.map(seed => distance(seed.seen, center)).max_by(x => x)
  var orientation = try guess.refined(seeds)
  loop {
    reach = 2.0 * max(reach, radius)
    near = spots.filter(spot => distance(spot, center) <= reach)
    if near.size == spots.size { return orientation }
    tally = pair_up(orientation, near, stars, radius)
    if is_hopeless(tally.pairs.size, average_luck(near.size, stars.points.size, radius)) {
      return none
    }

    orientation = try orientation.refined(tally.sightings(near, stars))
  }
}

// Refines the guess, and returns it if enough of the spots then land within `radius` of a star.
pub fn confirm(guess: Orientation, spots: [Direction], stars: KdTree, radius: F64) -> Fix? {
  claim if result is some(fix) {
    line_up(fix.pairs, fix.orientation, spots, stars.points, radius)
  }

  var orientation = guess, tally = pair_up(guess, spots, stars, radius)
  usual_luck = average_luck(spots.size, stars.points.size, radius)

  // A fit has settled when its pairs repeat. They may take turns, if a spot is right at the radius.
  var earlier = List<List<Pair>>()
  while not earlier.has(tally.pairs) {
    // One that's still moving can have hundreds of stars on one side, and be wrong on the other.
    if earlier.size == max_fits { return none }
    if is_hopeless(tally.pairs.size, usual_luck) { return none }
    earlier.push(tally.pairs)
    orientation = try orientation.refined(tally.sightings(spots, stars))
    tally = pair_up(orientation, spots, stars, radius)
  }

  // In a cluster, a wrong guess hits far more stars than the sky's average would suggest.
  local_luck = F64(tally.near_misses) / (crowd_radii * crowd_radii)
  lucky_hits = max(usual_luck, local_luck)
  if not is_enough(tally.pairs.size, lucky_hits) { return none }
  Fix { orientation, pairs: tally.pairs }
}

// Returns false if there's no use in searching, since it wouldn't be enough for every spot to
// match.
pub fn is_possible(spot_count: Size, star_count: Size, radius: F64) -> Bool {
  is_enough(min(spot_count, star_count), average_luck(spot_count, star_count, radius))
}

// Pairs each spot with the nearest star, if that's within the radius and not yet spoken for.
fn pair_up(orientation: Orientation, spots: [Direction], stars: KdTree, radius: F64) -> Tally {
  claim line_up(result.pairs, orientation, spots, stars.points, radius)

  var pairs = List<Pair>(), near_misses: Size = 0
  var spoken_for = Set<u32>(), crowd = List<Nearby>()
  for spot, seen in spots {
    invariant every pair in pairs { pair.spot < spot and spoken_for.has(pair.star) }

    at = orientation.to_sky(seen)
    stars.within(at, crowd_radii * radius, edit crowd)
    star = crowd.min_by(near => near.distance_squared)?.number else continue
    is_hit = distance(at, stars.points[star]) <= radius
    near_misses += crowd.size - Int(is_hit)
    if not is_hit or spoken_for.has(star) { continue }

    pairs.push(Pair { spot, star })
    spoken_for.add(star)

    // Stars that blur together line up together, so they're only one piece of evidence.
    for near in crowd {
      if near.distance_squared <= 4.0 * radius * radius { spoken_for.add(near.number) }
    }
  }

  Tally { pairs, near_misses }
}

fn Tally.sightings(self, spots: [Direction], stars: KdTree) -> List<Sighting> {
  @pairs.map(pair => Sighting { seen: spots[pair.spot], star: stars.points[pair.star] })
}

// How many spots a wrong guess puts on stars, on average. A star's circle is r²/4 of the sphere.
fn average_luck(spot_count: Size, star_count: Size, radius: F64) -> F64 {
  F64(spot_count) * F64(star_count) * radius * radius / 4.0
}

// Whether this many stars confirm a guess, where a wrong one would hit `lucky_hits` on average.
fn is_enough(stars: Size, lucky_hits: F64) -> Bool {
  if stars < fewest_stars { return false }

  // This is the Chernoff bound on the chance of so many hits.
  hits = F64(stars - pattern_stars)
  hits > lucky_hits and hits - lucky_hits + hits * (lucky_hits / hits).ln() < max_luck.ln()
}

// Whether a guess is within two standard deviations of luck, on a sample that's large enough to
// tell. A crowded view gives thousands of wrong guesses, too many to check against every spot.
fn is_hopeless(stars: Size, lucky_hits: F64) -> Bool {
  lucky_hits >= 2.0 and F64(stars - pattern_stars) < lucky_hits + 2.0 * lucky_hits.sqrt()
}
