// A wrong guess puts some spots on stars by luck, and more of them the more crowded the sky is.
// This is how many stars it takes to rule that out. Lines and lattices have bars of their own.

const fewest_stars = 8

// A guess comes from a pattern, so four stars line up whether it's right or wrong.
pub const pattern_stars = 4

// The most likely that it may be for a wrong guess to line up as many other stars by luck.
pub const max_luck = 1e-9

// How crowded the sky is around a spot is measured out to this many match radii.
pub const crowd_radii = 8.0

// Whether this many stars confirm a guess, where a wrong one would hit `lucky_hits` on average.
pub fn is_enough(stars: Size, lucky_hits: F64) -> Bool {
  if stars < fewest_stars { return false }

  // This is the Chernoff bound on the chance of so many hits.
  hits = F64(stars - pattern_stars)
  hits > lucky_hits and hits - lucky_hits + hits * (lucky_hits / hits).ln() < max_luck.ln()
}

// Whether a guess is within two standard deviations of luck, on a sample that's large enough to
// tell. A crowded view gives thousands of wrong guesses, too many to check against every spot.
pub fn may_explain(stars: Size, lucky_hits: F64) -> Bool {
  lucky_hits >= 2.0 and F64(stars - pattern_stars) < lucky_hits + 2.0 * lucky_hits.sqrt()
}

// Returns false if there's no use in searching, since it wouldn't be enough for every spot to
// match.
pub fn is_possible(spot_count: Size, star_count: Size, radius: F64) -> Bool {
  is_enough(min(spot_count, star_count), average_luck(spot_count, star_count, radius))
}

// How many spots a wrong guess puts on stars, if `near_misses` other stars are around them. In a
// cluster, that's far more than the sky's average would suggest.
pub fn hits_in_crowd(spot_count: Size, star_count: Size, near_misses: Size, radius: F64) -> F64 {
  max(average_luck(spot_count, star_count, radius), F64(near_misses) / (crowd_radii * crowd_radii))
}

// How many spots a wrong guess puts on stars, on average. A star's circle is r²/4 of the sphere.
fn average_luck(spot_count: Size, star_count: Size, radius: F64) -> F64 {
  F64(spot_count) * F64(star_count) * radius * radius / 4.0
}
