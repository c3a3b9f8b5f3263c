// Finds the star that each spot lands on, if a guessed orientation is right.

import vectors { Vec3 }
import ./grid { Gathered, Grid }
import ./kd_tree { KdTree, Nearby }
import ./luck { crowd_radii }
import ./orientation { Orientation }
import ./projection { Pair }
import ./sky { Direction, distance }
import ./surroundings { Surroundings }

// `near_misses` counts the other stars around the spots, and `lucky_hits` is how many stars a wrong
// guess would hit there.
pub data Tally { pairs: List<Pair>, near_misses: Size, lucky_hits: F64 }

// Pairs spots with the stars of one sky. It keeps its working space from one guess to the next.
pub type Pairer {
  pub readonly stars: read Grid,
  surroundings: Surroundings = Surroundings.new(),
  // This is only built if the grid can't answer, which is rare in a random sky.
  tree: KdTree? = none,
  listed: List<Nearby> = [],
  // A flag for each star, and a list of those that are set.
  is_spoken_for: List<Bool>,
  spoken_for: List<u32> = [],
}

pub fn Pairer.new(stars: Grid) -> Pairer {
  Pairer { stars, is_spoken_for: List.filled(stars.points.size, false) }
}

// Each pair's spot lands on its star, and no spot or star is used twice.
pub spec fn line_up(
  pairs: [Pair],
  orientation: Orientation,
  spots: [Direction],
  stars: [Direction],
  radius: F64,
) -> Bool {
  every j, pair in pairs {
    pair.spot < spots.size
      and pair.star < stars.size
      and distance(orientation.to_sky(spots[pair.spot]), stars[pair.star]) <= radius
      and every i in 0..j { pairs[i].spot != pair.spot and pairs[i].star != pair.star }
  }
}

pub spec fn is_rising(xs: [Size]) -> Bool {
  every j in 0..xs.size {
    every i in 0..j { xs[i] < xs[j] }
  }
}

// Forgets which stars were around the spots, before a guess that's somewhere else.
pub fn Pairer.forget(edit self) { @surroundings.forget() }

// Pairs each of the chosen spots, which are in order, with the nearest star, if that's within the
// radius and not yet spoken for.
pub fn Pairer.pair_up(
  edit self,
  orientation: Orientation,
  spots: [Direction],
  chosen: [Size],
  radius: F64,
) -> Tally {
  claim if is_rising(chosen) {
    line_up(result.pairs, orientation, spots, @stars.points, radius)
  }

  for star in @spoken_for { @is_spoken_for[star] = false }
  @spoken_for.clear()

  places = orientation.all_to_sky(spots)
  @surroundings.update(@stars, chosen, places, crowd_radii * radius)

  var pairs = List<Pair>(), near_misses: Size = 0
  pairs.reserve(chosen.size)
  for done, spot in chosen {
    invariant every pair in pairs {
      pair.star < @is_spoken_for.size and @is_spoken_for[pair.star]
    }

    invariant if is_rising(chosen) {
      line_up(pairs, orientation, spots, @stars.points, radius)
        and every pair in pairs { done > 0 and pair.spot <= chosen[done - 1] }
    }

    crowd = @crowd_around(spot, places[spot], radius)
    if crowd.size == 0 { continue }
    star = crowd.nearest
    is_hit = distance(places[spot], @stars.points[star]) <= radius
    near_misses += crowd.size - Int(is_hit)
    if not is_hit or @is_spoken_for[star] { continue }

    pairs.push(Pair { spot, star })
    @speak_for(star)

    // Stars that blur together line up together, so they're only one piece of evidence.
    if crowd.is_blurred {
      for near in replace(edit @listed, []) {
        // Flags are only ever set here, so no paired star comes free to be used twice.
        invariant every pair in pairs {
          pair.star < @is_spoken_for.size and @is_spoken_for[pair.star]
        }

        if near.distance_squared <= 4.0 * radius * radius { @speak_for(near.number) }
      }
    }
  }

  lucky_hits = luck.hits_in_crowd(chosen.size, @stars.points.size, near_misses, radius)
  Tally { pairs, near_misses, lucky_hits }
}

inline fn Pairer.speak_for(edit self, star: u32) {
  @is_spoken_for[star] = true
  @spoken_for.push(star)
}

// The stars around a spot. If more than one may be within two radii, the pairer has them listed.
type Crowd { size: Size, nearest: u32, is_blurred: Bool }

inline fn Pairer.crowd_around(edit self, spot: Size, at: Direction, radius: F64) -> Crowd {
  reach = crowd_radii * radius
  stars = @surroundings.of_spot(spot) else return @crowd_by_tree(at, reach)
  var size: Size = 0, nearest = u32(0), best = F64.infinity(), second = F64.infinity()
  for star in stars {
    square = (@stars.points[star] - at).length_squared()
    size += Int(square < reach * reach)
    nearest = if square < best { star } else { nearest }
    worse = if square < best { best } else { square }
    second = if worse < second { worse } else { second }
    best = if square < best { square } else { best }
  }

  if size > 1 and second == best { return @crowd_by_tree(at, reach) }
  is_blurred = second <= 4.0 * radius * radius
  if is_blurred {
    @listed = stars.map(number => {
      Nearby { number, distance_squared: (@stars.points[number] - at).length_squared() }
    })
  }

  Crowd { size, nearest, is_blurred }
}

// Of stars that tie, the nearest is the first that the tree finds.
fn Pairer.crowd_by_tree(edit self, at: Direction, reach: F64) -> Crowd {
  @build_tree()
  tree = @tree else panic("it was just built")
  tree.within(at, reach, edit @listed)
  nearest = @listed.min_by(near => near.distance_squared)?.number else 0
  Crowd { size: @listed.size, nearest, is_blurred: true }
}

// Returns the way from a place to each of its `count` nearest stars, nearest first.
pub fn Pairer.offsets_around(edit self, at: Direction, count: Size) -> List<Vec3<F64>> {
  // In an even sky, this reaches four times as many as are needed.
  reach = 4.0 * (F64(count) / F64(@stars.points.size)).sqrt()
  var near = Gathered.new()
  if @stars.gather(at, reach, edit near) {
    var offsets = near.numbers().map(star => @stars.points[star] - at)
    offsets.retain(offset => offset.length_squared() < reach * reach)
    offsets.sort_by(offset => offset.length_squared())
    if offsets.size >= count { return offsets[..count] }
  }

  @build_tree()
  (@tree else panic("it was just built")).nearest(at, count, edit @listed)
  @listed.map(each => @stars.points[each.number] - at)
}

fn Pairer.build_tree(edit self) {
  if @tree is none { @tree = KdTree.new(@stars.points) }
}
