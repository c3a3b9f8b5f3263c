// Decides whether a guessed orientation is right, by checking it against every spot in view. A Fix
// can only come from here, so however a guess was made, it's never reported without this check.

import vectors { Vec3 }
import ./camera { Camera }
import ./glimpse { Glimpse }
import ./grid { Gathered, Grid }
import ./kd_tree { KdTree, Nearby }
import ./lattice
import ./luck { crowd_radii }
import ./orientation { Orientation }
import ./projection { Pair, Projection }
import ./sky { Direction, distance }
import ./surroundings { Surroundings }

// A line of stars through a spot is looked for among this many of the nearest.
const line_sample = 9

// A right guess usually settles in two or three fits.
const max_fits = 50

// The camera has the field of view that was stated, or else the one that was found.
pub type Fix {
  pub readonly orientation: Orientation,
  pub readonly camera: Camera,
  pub readonly pairs: List<Pair>,
  // Whether it could be luck on a lattice, though no spot misses. In a full grid, all fixes are
  // like that. Such a fix can show that more than one orientation fits, but it's never the answer.
  pub readonly is_only_a_rival: Bool,
}
  claim @pairs.size >= 8

// `near_misses` counts the other stars around the spots, and `lucky_hits` is how many stars a wrong
// guess would hit there.
type Tally { pairs: List<Pair>, near_misses: Size, lucky_hits: F64 }

// Checks guesses against one sky. It keeps its working space from one check to the next.
pub type Checker {
  pub readonly stars: read Grid,
  surroundings: Surroundings = Surroundings.new(),
  // This is only built if the grid can't answer, which is rare in a random sky.
  tree: KdTree? = none,
  listed: List<Nearby> = [],
  // A flag for each star, and a list of those that are set.
  is_spoken_for: List<Bool>,
  spoken_for: List<u32> = [],
}

pub fn Checker.new(stars: Grid) -> Checker {
  Checker { stars, is_spoken_for: List.filled(stars.points.size, false) }
}

// Each pair's spot lands on its star, and no spot or star is used twice.
pub spec fn line_up(
  pairs: [Pair],
  orientation: Orientation,
  spots: [Direction],
  stars: [Direction],
  radius: F64,
) -> Bool {
  every j, pair in pairs {
    pair.spot < spots.size
      and pair.star < stars.size
      and distance(orientation.to_sky(spots[pair.spot]), stars[pair.star]) <= radius
      and every i in 0..j { pairs[i].spot != pair.spot and pairs[i].star != pair.star }
  }
}

pub spec fn Fix.lines_up(self, glimpse: Glimpse, stars: [Direction], radius: F64) -> Bool {
  glimpse.allows(@camera)
    and line_up(@pairs, @orientation, @camera.directions_of(glimpse.spots), stars, radius)
}

// Improves a guess that fits the seeds, by fitting it to the spots in wider and wider circles
// around them. Far from the seeds, a rough guess only hits stars by luck, and those would hold it
// back. Returns none as soon as the guess is plainly wrong.
pub fn Checker.spread(
  edit self,
  guess: Orientation,
  seeds: [Pair],
  edit seen: Projection,
  left_out: [Size] = [],
) -> Orientation? {
  @surroundings.forget()
  center = seen.spots[(try seeds.first()).spot]
  var gaps = seen.spots.map(spot => distance(spot, center))
  for spot in left_out { gaps[spot] = F64.infinity() }
  var reach = try seeds.map(seed => distance(seen.spots[seed.spot], center)).max_by(x => x)
  var orientation = try seen.fit(guess, seeds, @stars.points)
  loop {
    reach = 2.0 * max(reach, seen.radius)
    near = positions_within(gaps, reach)
    if near.size + left_out.size >= gaps.size { return orientation }
    tally = @pair_up(orientation, seen.spots, near, seen.radius)
    if luck.may_explain(tally.pairs.size, tally.lucky_hits) { return none }
    odds = lattice.odds_of(tally.pairs, orientation, seen, near, @stars)
    if odds is some(known) and known.may_be_luck() { return none }
    orientation = try seen.fit(orientation, tally.pairs, @stars.points)
  }
}

fn positions_within(gaps: [F64], reach: F64) -> List<Size> {
  var positions = List<Size>.filled(gaps.size, 0), size = 0
  for at, gap in gaps {
    positions[size] = at
    size += Int(gap <= reach)
  }

  positions.truncate(size)
  positions
}

// Refines the guess, and returns it if enough of the spots then land within the match radius of a
// star.
pub fn Checker.confirm(
  edit self,
  guess: Orientation,
  take seen: Projection,
  left_out: [Size] = [],
) -> Fix? {
  claim if result is some(fix) {
    fix.lines_up((old seen).glimpse, @stars.points, fix.camera.match_radius())
  }

  chosen = all_but(left_out, seen.spots.size)
  var orientation = guess, tally = @pair_up(guess, seen.spots, chosen, seen.radius)

  // A fit has settled when its pairs repeat. They may take turns, if a spot is right at the radius.
  var earlier = List<List<Pair>>()
  while not earlier.has(tally.pairs) {
    // One that's still moving can have hundreds of stars on one side, and be wrong on the other.
    if earlier.size == max_fits { return none }
    if luck.may_explain(tally.pairs.size, tally.lucky_hits) { return none }
    earlier.push(tally.pairs)
    orientation = try seen.fit(orientation, tally.pairs, @stars.points)
    tally = @pair_up(orientation, seen.spots, chosen, seen.radius)
  }

  if not luck.is_enough(tally.pairs.size, tally.lucky_hits) { return none }

  var is_only_a_rival = false
  if lattice.odds_of(tally.pairs, orientation, seen, chosen, @stars) is some(odds)
      and not odds.beat_luck() {
    if odds.misses > 0 { return none }
    is_only_a_rival = true
  }

  if not @beats_lines(tally, orientation, chosen.map(spot => seen.spots[spot]), seen.radius) {
    return none
  }

  Fix { orientation, camera: seen.camera, pairs: tally.pairs, is_only_a_rival }
}

// A wrong guess that lays a line of spots along a line of stars hits more of them still.
fn Checker.beats_lines(
  edit self,
  tally: Tally,
  orientation: Orientation,
  spots: [Direction],
  radius: F64,
) -> Bool {
  // A line gives a hit for every `crowd_radii` near misses. Most fixes beat that with room to
  // spare.
  if luck.is_enough(tally.pairs.size, 2.0 * (F64(tally.near_misses) / crowd_radii + 1.0)) {
    return true
  }

  var lucky_hits = 0.0
  for at in orientation.all_to_sky(spots) {
    lucky_hits += luck_on_a_line(@offsets_around(at), radius)
  }

  luck.is_enough(tally.pairs.size, lucky_hits)
}

// Returns the way from a place to each of its `line_sample` nearest stars, nearest first.
fn Checker.offsets_around(edit self, at: Direction) -> List<Vec3<F64>> {
  // In an even sky, this reaches four times as many as are needed.
  reach = 4.0 * (F64(line_sample) / F64(@stars.points.size)).sqrt()
  var near = Gathered.new()
  if @stars.gather(at, reach, edit near) {
    var offsets = near.numbers().map(star => @stars.points[star] - at)
    offsets.retain(offset => offset.length_squared() < reach * reach)
    offsets.sort_by(offset => offset.length_squared())
    if offsets.size >= line_sample { return offsets[..line_sample] }
  }

  @build_tree()
  (@tree else panic("it was just built")).nearest(at, line_sample, edit @listed)
  @listed.map(each => @stars.points[each.number] - at)
}

// The chance that a spot hits a star, if it's anywhere along the line that passes the most of the
// stars at these offsets. Two can be in line with it by accident, so they don't count.
fn luck_on_a_line(offsets: [Vec3<F64>], radius: F64) -> F64 {
  others = offsets.filter(offset => offset.length() > 2.0 * radius)
  farthest = others.last() else return 0.0
  var most = 2
  for along in others {
    most = max(most, others.count(other => along.cross(other).length() <= radius * along.length()))
  }

  F64(most - 2) * radius / farthest.length()
}

spec fn is_rising(xs: [Size]) -> Bool {
  every j in 0..xs.size {
    every i in 0..j { xs[i] < xs[j] }
  }
}

// Returns the numbers below `count` that aren't in `left_out`, which is in order.
fn all_but(left_out: [Size], count: Size) -> List<Size> {
  claim is_rising(result)

  var kept = List<Size>(), skipped = 0
  kept.reserve(count)
  for number in 0..count {
    if left_out.get(skipped) == number { skipped += 1 } else { kept.push(number) }
  }

  kept
}

// Pairs each of the chosen spots, which are in order, with the nearest star, if that's within the
// radius and not yet spoken for.
fn Checker.pair_up(
  edit self,
  orientation: Orientation,
  spots: [Direction],
  chosen: [Size],
  radius: F64,
) -> Tally {
  claim if is_rising(chosen) {
    line_up(result.pairs, orientation, spots, @stars.points, radius)
  }

  for star in @spoken_for { @is_spoken_for[star] = false }
  @spoken_for.clear()

  places = orientation.all_to_sky(spots)
  @surroundings.update(@stars, chosen, places, crowd_radii * radius)

  var pairs = List<Pair>(), near_misses: Size = 0
  pairs.reserve(chosen.size)
  for done, spot in chosen {
    invariant every pair in pairs {
      pair.star < @is_spoken_for.size and @is_spoken_for[pair.star]
    }

    invariant if is_rising(chosen) {
      line_up(pairs, orientation, spots, @stars.points, radius)
        and every pair in pairs { done > 0 and pair.spot <= chosen[done - 1] }
    }

    crowd = @crowd_around(spot, places[spot], radius)
    if crowd.size == 0 { continue }
    star = crowd.nearest
    is_hit = distance(places[spot], @stars.points[star]) <= radius
    near_misses += crowd.size - Int(is_hit)
    if not is_hit or @is_spoken_for[star] { continue }

    pairs.push(Pair { spot, star })
    @speak_for(star)

    // Stars that blur together line up together, so they're only one piece of evidence.
    if crowd.is_blurred {
      for near in replace(edit @listed, []) {
        // Flags are only ever set here, so no paired star comes free to be used twice.
        invariant every pair in pairs {
          pair.star < @is_spoken_for.size and @is_spoken_for[pair.star]
        }

        if near.distance_squared <= 4.0 * radius * radius { @speak_for(near.number) }
      }
    }
  }

  lucky_hits = luck.hits_in_crowd(chosen.size, @stars.points.size, near_misses, radius)
  Tally { pairs, near_misses, lucky_hits }
}

inline fn Checker.speak_for(edit self, star: u32) {
  @is_spoken_for[star] = true
  @spoken_for.push(star)
}

// The stars around a spot. If more than one may be within two radii, the checker has them listed.
type Crowd { size: Size, nearest: u32, is_blurred: Bool }

inline fn Checker.crowd_around(edit self, spot: Size, at: Direction, radius: F64) -> Crowd {
  reach = crowd_radii * radius
  stars = @surroundings.of_spot(spot) else return @crowd_by_tree(at, reach)
  var size: Size = 0, nearest = u32(0), best = F64.infinity(), second = F64.infinity()
  for star in stars {
    square = (@stars.points[star] - at).length_squared()
    size += Int(square < reach * reach)
    nearest = if square < best { star } else { nearest }
    worse = if square < best { best } else { square }
    second = if worse < second { worse } else { second }
    best = if square < best { square } else { best }
  }

  if size > 1 and second == best { return @crowd_by_tree(at, reach) }
  is_blurred = second <= 4.0 * radius * radius
  if is_blurred {
    @listed = stars.map(number => {
      Nearby { number, distance_squared: (@stars.points[number] - at).length_squared() }
    })
  }

  Crowd { size, nearest, is_blurred }
}

// Of stars that tie, the nearest is the first that the tree finds.
fn Checker.crowd_by_tree(edit self, at: Direction, reach: F64) -> Crowd {
  @build_tree()
  tree = @tree else panic("it was just built")
  tree.within(at, reach, edit @listed)
  nearest = @listed.min_by(near => near.distance_squared)?.number else 0
  Crowd { size: @listed.size, nearest, is_blurred: true }
}

fn Checker.build_tree(edit self) {
  if @tree is none { @tree = KdTree.new(@stars.points) }
}
