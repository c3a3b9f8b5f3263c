// In a sky that's written in whole degrees, or to any other step, the stars are on a lattice. A
// wrong guess can lay another such sky's spots on its points, and each then hits a star if its
// point has one. That's far likelier than it is to hit one that could be anywhere.

import math
import vectors { vec3 }
import ./grid { Gathered, Grid }
import ./luck { max_luck, pattern_stars }
import ./orientation { Orientation }
import ./projection { Pair, Projection }
import ./sky { Direction, distance }

// Angles here are in hundredths of a degree.
const full_turn = 36_000
const unit = math.tau / F64(full_turn)

// In radians, this is more than rounding can move a star, and less than a file's sixth decimal.
const hair = 1e-11

// The right guess only misses where a speck lands on a point, as this many might.
const stray_misses = 3

// On a lattice, a guess that could be luck is still `only_a_rival` if no spot misses. In a full
// grid, every guess is like that. It can show that more than one orientation fits, but isn't an
// answer.
pub type Standing = confirmed | only_a_rival

// Judges a guess that has settled on these pairs, out of the chosen spots. It's `confirmed` unless
// they're on a lattice and don't beat its luck. Returns none if it isn't even a rival.
pub fn standing_of(
  pairs: [Pair],
  orientation: Orientation,
  seen: Projection,
  chosen: [Size],
  stars: Grid,
) -> Standing? {
  odds = odds_of(pairs, orientation, seen, chosen, stars) else return :confirmed
  if odds.beat_luck() { :confirmed } else if odds.misses == 0 { :only_a_rival } else { none }
}

// Whether a guess does so little better than a lattice's luck that it can be dropped early. In a
// nearly full lattice, even the right guess is close to luck, but it has hardly any misses.
pub fn may_explain(
  pairs: [Pair],
  orientation: Orientation,
  seen: Projection,
  chosen: [Size],
  stars: Grid,
) -> Bool {
  odds = odds_of(pairs, orientation, seen, chosen, stars) else return false
  odds.misses > stray_misses and luck.may_explain(odds.hits, odds.lucky_hits())
}

// Of the spots that land on a lattice's points, how many confirm a star, and how many have none.
// `chance` is how likely a point is to have one.
type Odds { hits: Size, misses: Size, chance: F64 }

fn Odds.lucky_hits(self) -> F64 { F64(@hits - pattern_stars + @misses) * @chance }

// Whether a wrong guess that lays the spots on the lattice is unlikely enough to hit so many stars.
fn Odds.beat_luck(self) -> Bool {
  (hits, misses) = (F64(@hits - pattern_stars), F64(@misses))
  lucky_hits = @lucky_hits()
  if hits <= lucky_hits { return false }

  // This is the Chernoff bound for a fixed number of tries, since the chance of each isn't small.
  of_misses = if @misses == 0 { 0.0 } else { misses * (1.0 + (hits - lucky_hits) / misses).ln() }
  hits * (lucky_hits / hits).ln() + of_misses < max_luck.ln()
}

// Returns none unless the paired stars are on a lattice whose cells are larger than a match circle.
fn odds_of(
  pairs: [Pair],
  orientation: Orientation,
  seen: Projection,
  chosen: [Size],
  stars: Grid,
) -> Odds? {
  var hits = List<Point>()
  for pair in pairs { hits.push(try Point.at(stars.points[pair.star])) }
  lattice = try Lattice.through(hits)
  cell = F64(lattice.across * lattice.up) * unit * unit
  if cell <= math.pi * seen.radius * seen.radius { return none }

  var taken = Set.of(hits), misses: Size = 0, near = Gathered.new()
  paired = Set.of(pairs.map(pair => pair.spot))
  for spot in chosen {
    if paired.has(spot) { continue }
    place = orientation.to_sky(seen.spots[spot])
    point = lattice.nearest(place)
    if distance(place, point.direction()) > seen.radius or taken.has(point) { continue }
    taken.add(point)
    misses += Int(not point.has_star(stars, edit near))
  }

  // The spots' own points are left out, since the right guess would have a star on each.
  var around = Set<Point>()
  for point in taken { around.extend(lattice.around(point)) }
  around.retain(point => not taken.has(point))
  local = F64(around.count(point => point.has_star(stars, edit near))) / F64(max(around.size, 1))
  average = 1.0 - (-F64(stars.points.size) * cell / (4.0 * math.pi)).exp()
  Odds { hits: pairs.size, misses, chance: max(local, average) }
}

type Point { right_ascension: Int, declination: Int }

// Returns none unless both of the star's angles are in whole hundredths.
fn Point.at(star: Direction) -> Point? {
  (right_ascension, declination) = angles_of(star)
  point = Point.new(rounded(right_ascension), rounded(declination))
  if distance(point.direction(), star) < hair { point } else { none }
}

fn Point.new(right_ascension: Int, declination: Int) -> Point {
  Point { right_ascension: right_ascension.floor_mod(full_turn), declination }
}

fn Point.direction(self) -> Direction {
  (around, above) = (F64(@right_ascension) * unit, F64(@declination) * unit)
  vec3(above.cos() * around.cos(), above.cos() * around.sin(), above.sin())
}

fn Point.has_star(self, stars: Grid, edit near: Gathered) -> Bool {
  place = @direction()
  near.clear()
  _ = stars.gather(place, hair, edit near, u32.max_value())
  near.numbers().any(star => distance(stars.points[star], place) < hair)
}

// The points that are whole steps from the origin, across in right ascension and up in declination.
type Lattice { origin: Point, across: Int, up: Int }

// Returns the coarsest that has all of the points. If they're in one row or column, they say
// nothing of the step to the next, so that's taken to be the least.
fn Lattice.through(points: [Point]) -> Lattice? {
  origin = try points.first()
  var across = full_turn, up = 0
  for point in points {
    across = across.gcd(point.right_ascension - origin.right_ascension)
    up = up.gcd(point.declination - origin.declination)
  }

  Lattice { origin, across: if across == full_turn { 1 } else { across }, up: max(up, 1) }
}

fn Lattice.nearest(self, place: Direction) -> Point {
  (right_ascension, declination) = angles_of(place)
  @step_from(
    @origin,
    rounded((right_ascension - F64(@origin.right_ascension)) / F64(@across)),
    rounded((declination - F64(@origin.declination)) / F64(@up)),
  )
}

// The point and its eight neighbors, unless they're beyond a pole.
fn Lattice.around(self, point: Point) -> List<Point> {
  [-1, 0, 1]
    .flat_map(across => [-1, 0, 1].map(up => @step_from(point, across, up)))
    .filter(other => other.declination.abs() <= full_turn / 4)
}

fn Lattice.step_from(self, point: Point, across: Int, up: Int) -> Point {
  Point.new(point.right_ascension + across * @across, point.declination + up * @up)
}

fn angles_of(place: Direction) -> (F64, F64) {
  (place.y.atan2(place.x) / unit, place.z.atan2(place.x.hypot(place.y)) / unit)
}

fn rounded(steps: F64) -> Int { steps.round().to_int() else panic("it's at most two turns") }
