// The plain solver, which the fast one is compared with. It does one thing at a time, with none of
// the filters, grids or batches.
import math
import vectors { vec3 }
import ./camera { Camera, FieldOfView }
import ./glimpse { Glimpse }
import ./kd_tree { KdTree, Nearby }
import ./orientation { Orientation, Sighting }
import ./plain_index { PlainIndex, corners }
import ./projection { Pair }
import ./shape { Shape }
import ./sky { Direction, distance }

pub data Found {
  orientation: Orientation,
  field_of_view: FieldOfView,
  pairs: List<Pair>,
  is_only_a_rival: Bool = false,
}

pub data Answer { fix: Found?, lookups: Int, has_rival: Bool = false, gave_up: Bool = false }

// `places` says which of the four points is on each of the stars.
pub data Match { orientation: Orientation, places: [Int; 4], stars: List<u32> }

// A match of these spots, in the order of its stars, at this field of view.
type Voter { found: Match, spots: List<Size>, field_of_view: FieldOfView }
type Ballot { latest: Voter, votes: Int = 0, next_check: Int = 3 }

// The spots at one field of view.
type Scene {
  glimpse: read Glimpse,
  field_of_view: FieldOfView,
  spots: List<Direction>,
  stars: read KdTree,
  radius: F64,
}

// A range is scanned in this many steps, so a pattern that only matches between two is missed.
const scan_steps = 150

fn scene_at(field_of_view: FieldOfView, glimpse: Glimpse, stars: KdTree) -> Scene {
  spots = Camera { ..glimpse.camera, field_of_view }.directions_of(glimpse.spots)
  pixel = 2.0 * (field_of_view.to_radians() / 2.0).tan() / 1024.0
  Scene {
    glimpse,
    field_of_view,
    spots,
    stars,
    radius: (3.5 * glimpse.camera.jitter + 0.2) * pixel,
  }
}

// The numbers of the spots that aren't in clusters.
fn Scene.clear(self) -> List<Int> {
  List.filled_by(@spots.size, spot => spot).filter(spot => {
    company = @spots.count(other => distance(other, @spots[spot]) < 8.0 * @radius)
    F64(company) <= 8.0 + 48.0 * F64(@stars.points.size) * @radius * @radius
  })
}

pub fn solve(
  index: PlainIndex,
  glimpse: Glimpse,
  max_lookups: Int? = none,
  max_votes: Int = 750_000,
) -> Answer {
  stars = KdTree.new(index.sky.stars)
  scene = scene_at(glimpse.camera.field_of_view, glimpse, stars)
  (spots, clear) = (scene.spots, scene.clear())
  narrowest = scene_at(glimpse.range?.low else scene.field_of_view, glimpse, stars)
  var lookups = 0, votes = 0, ballots = Map<[Int; 3], Ballot>()
  if not is_enough(min(spots.size, stars.points.size), narrowest.luck(spots.size)) {
    return Answer { fix: none, lookups }
  }

  rows = plain_index.rows_of(spots, index.neighbors)
  for anchor in spots.sorted_indexes((a, b) => a.x > b.x).sorted_by(spot => not clear.has(spot)) {
    for quad in plain_index.quads_at(rows, u32(anchor)) {
      if max_lookups == lookups { return Answer { fix: none, lookups, gave_up: true } }
      lookups += 1
      for ways in scene.lookup(quad.map(spot => spot), index) {
        voter = ways.first() else continue
        edit ballot =
          ballots.get_or_insert(scene.choice(voter).cell(0.035), Ballot { latest: voter })
        ballot.latest = voter
        ballot.votes += 1
        votes += 1
        if ballot.votes < ballot.next_check { continue }
        ballot.next_check *= 2
        if scene.answer(clear, voter, index, lookups) is some(answer) { return answer }
      }

      if votes * (if glimpse.range is none { 1 } else { 3 }) >= max_votes {
        return Answer { fix: none, lookups }
      }
    }
  }

  for ballot in ballots.values().sorted_by(ballot => -ballot.votes).first_items(16) {
    if scene.answer(clear, ballot.latest, index, lookups) is some(answer) { return answer }
  }

  Answer { fix: none, lookups }
}

// For each pattern that's within tolerance at any field of view, returns each way that it fits.
fn Scene.lookup(self, four: [Size], index: PlainIndex) -> List<List<Voter>> {
  fields: List<FieldOfView> = if @glimpse.range is some(range) {
    List.filled_by(
      scan_steps + 1,
      i => range.nearest(range.low + (range.high - range.low) * F64(i) / F64(scan_steps)),
    )
  } else {
    [@field_of_view]
  }

  var patterns = Map<List<u32>, Map<List<u32>, Voter>>()
  for field_of_view in fields {
    there = scene_at(field_of_view, @glimpse, @stars)
    points = corners([0, 1, 2, 3], four.map(spot => there.spots[spot]))
    for found in matches(points, there.radius, index).flat_map(ways => ways) {
      spots = found.places.map(at => four[at])
      laid = [0, 1, 2, 3].sorted_by(i => spots[i]).map(i => found.stars[i])
      _ = patterns
        .get_or_insert(laid.sorted(), Map())
        .get_or_insert(laid, Voter { found, spots, field_of_view })
    }
  }

  patterns.values().map(ways => ways.values())
}

fn Voter.pairs(self) -> List<Pair> {
  List.filled_by(4, i => Pair { spot: @spots[i], star: @found.stars[i] })
}

fn Scene.choice(self, voter: Voter) -> Orientation {
  if @glimpse.range is none { return voter.found.orientation }
  var scene = copy self
  scene.refit(voter.found.orientation, voter.pairs()) else voter.found.orientation
}

fn Scene.answer(self, clear: [Int], voter: Voter, index: PlainIndex, lookups: Int) -> Answer? {
  fix = try @check(clear, voter)
  own = scene_at(fix.field_of_view, @glimpse, @stars)
  for way in @lookup(voter.spots, index).flat_map(ways => ways) {
    other = @check(clear, way) else continue
    its = scene_at(other.field_of_view, @glimpse, @stars)
    is_rival = fix.pairs.any(pair => {
      there = other.orientation.to_sky(its.spots[pair.spot])
      distance(there, fix.orientation.to_sky(own.spots[pair.spot])) > 2.0 * own.radius
    })

    if is_rival { return Answer { fix: none, lookups, has_rival: true } }
  }

  if fix.is_only_a_rival { none } else { Answer { fix, lookups } }
}

const pairings: [[Int; 4]; 6] = [
  [0, 1, 2, 3],
  [0, 2, 1, 3],
  [0, 3, 1, 2],
  [1, 2, 0, 3],
  [1, 3, 0, 2],
  [2, 3, 0, 1],
]

// For each pattern that's within tolerance, returns all the ways to lay it over the points.
pub fn matches(points: [Direction; 4], radius: F64, index: PlainIndex) -> List<List<Match>> {
  widest =
    pairings.max_by(([a, b, _, _]) => distance(points[a], points[b])) else panic("it has six")
  spots = widest.map(at => points[at])
  span = distance(spots[0], spots[1])
  if span < 4.0 * radius { return [] }
  shape = Shape.of(points) else return []
  tolerance = (min(radius / span, 0.02) * 65_535.0).ceil().to_int() else panic("it's small")
  index.lookup(shape, u16(tolerance)).map(pattern => {
    overlay(spots, span, corners(pattern.stars, index.sky.stars), radius)
      .map(((orientation, order)) => {
        Match { orientation, places: widest, stars: order.map(at => pattern.stars[at]) }
      })
  })
}

fn overlay(
  spots: [Direction],
  span: F64,
  stars: [Direction; 4],
  radius: F64,
) -> List<(Orientation, [Int; 4])> {
  var ways = List<(Orientation, [Int; 4])>()
  for [a, b, c, d] in pairings {
    if (distance(stars[a], stars[b]) - span).abs() > radius { continue }
    for order in [[a, b, c, d], [a, b, d, c], [b, a, c, d], [b, a, d, c]] {
      sightings = List.filled_by(4, i => Sighting { seen: spots[i], star: stars[order[i]] })
      orientation = Orientation.through(sightings[0], sightings[1]) else continue
      if sightings[2..].all(each => distance(orientation.to_sky(each.seen), each.star) <= radius) {
        ways.push((orientation, order))
      }
    }
  }

  ways
}

fn Scene.check(self, clear: [Int], voter: Voter) -> Found? {
  every_spot = List.filled_by(@spots.size, spot => spot)
  start = scene_at(voter.field_of_view, @glimpse, @stars)
  first = try (start.check_with(clear, voter) else start.check_with(every_spot, voter))
  if @glimpse.range is none { return first }
  its_clear = scene_at(first.field_of_view, @glimpse, @stars).clear()
  start.check_with(its_clear, voter) else start.check_with(every_spot, voter)
}

fn Scene.check_with(take self, chosen: [Int], voter: Voter) -> Found? {
  var orientation = try @spread(chosen, voter), earlier = List<List<Pair>>()
  loop {
    (pairs, near_misses) = @pair_up(orientation, chosen)
    luck = max(@luck(chosen.size), F64(near_misses) / 64.0)
    if earlier.has(pairs) {
      line_luck = min(F64(near_misses) / 4.0 + 2.0, @line_luck(orientation, chosen))
      if not is_enough(pairs.size, max(luck, line_luck)) { return none }
      (chance, misses) = @lattice_luck(orientation, chosen, pairs) else (0.0, 0)
      is_lucky = not beats_lattice(pairs.size, misses, chance)
      if is_lucky and misses > 0 { return none }
      return Found { orientation, field_of_view: @field_of_view, pairs, is_only_a_rival: is_lucky }
    }

    if earlier.size == 50 or is_near_luck(pairs.size, luck) { return none }
    earlier.push(pairs)
    orientation = try @refit(orientation, pairs)
  }
}

fn Scene.spread(edit self, chosen: [Int], voter: Voter) -> Orientation? {
  gaps = @spots.map(spot => distance(spot, @spots[voter.spots[0]]))
  var reach = try voter.spots.map(seed => gaps[seed]).max_by(x => x)
  var orientation = try @refit(voter.found.orientation, voter.pairs())
  loop {
    reach = 2.0 * max(reach, @radius)
    near = chosen.filter(spot => gaps[spot] <= reach)
    if near.size == chosen.size { return orientation }
    (pairs, near_misses) = @pair_up(orientation, near)
    if is_near_luck(pairs.size, max(@luck(near.size), F64(near_misses) / 64.0)) { return none }
    (chance, misses) = @lattice_luck(orientation, near, pairs) else (0.0, 0)
    if misses > 3 and is_near_luck(pairs.size, F64(pairs.size - 4 + misses) * chance) {
      return none
    }

    orientation = try @refit(orientation, pairs)
  }
}

// With a range, this first closes in on the field of view that leaves the least misfit.
fn Scene.refit(edit self, start: Orientation, pairs: [Pair]) -> Orientation? {
  if @glimpse.range is some(range) {
    var low = range.low, high = range.high
    for _ in 0..50 {
      (a, b) = (low + (high - low) / 3.0, high - (high - low) / 3.0)
      if try @misfit(a, start, pairs) < try @misfit(b, start, pairs) { high = b } else { low = a }
    }

    moved = scene_at(low, @glimpse, @stars)
    (@field_of_view, @spots, @radius) = (moved.field_of_view, moved.spots, moved.radius)
  }

  start.refined(@sightings(pairs))
}

fn Scene.misfit(self, field_of_view: FieldOfView, start: Orientation, pairs: [Pair]) -> F64? {
  sightings = scene_at(field_of_view, @glimpse, @stars).sightings(pairs)
  best = try start.refined(sightings)
  sightings.sum(each => distance(best.to_sky(each.seen), each.star).powi(2))
}

fn Scene.sightings(self, pairs: [Pair]) -> List<Sighting> {
  pairs.map(pair => Sighting { seen: @spots[pair.spot], star: @stars.points[pair.star] })
}

fn Scene.pair_up(self, orientation: Orientation, chosen: [Int]) -> (List<Pair>, Int) {
  var pairs = List<Pair>(), near_misses = 0, spoken_for = Set<u32>(), crowd = List<Nearby>()
  for spot in chosen {
    at = orientation.to_sky(@spots[spot])
    @stars.within(at, 8.0 * @radius, edit crowd)
    star = crowd.min_by(near => near.distance_squared)?.number else continue
    is_hit = distance(at, @stars.points[star]) <= @radius
    near_misses += crowd.size - Int(is_hit)
    if not is_hit or spoken_for.has(star) { continue }

    pairs.push(Pair { spot, star })
    spoken_for.add(star)
    for near in crowd {
      if near.distance_squared <= 4.0 * @radius * @radius { spoken_for.add(near.number) }
    }
  }

  (pairs, near_misses)
}

fn Scene.luck(self, spots: Int) -> F64 {
  F64(spots) * F64(@stars.points.size) * @radius * @radius / 4.0
}

fn Scene.line_luck(self, orientation: Orientation, chosen: [Int]) -> F64 {
  var luck = 0.0, nearest = List<Nearby>()
  for spot in chosen {
    at = orientation.to_sky(@spots[spot])
    @stars.nearest(at, 9, edit nearest)
    ways = nearest
      .map(near => @stars.points[near.number] - at)
      .filter(way => way.length() > 2.0 * @radius)
    in_line =
      ways.map(a => ways.count(b => a.cross(b).length() <= @radius * a.length())).max() else 0
    if in_line > 2 {
      luck += F64(in_line - 2) * @radius / ways[ways.size - 1].length()
    }
  }

  luck
}

// Returns the chance that a point of the paired stars' lattice has a star, and how many spots miss.
fn Scene.lattice_luck(self, orientation: Orientation, chosen: [Int], pairs: [Pair]) -> (F64, Int)? {
  hits = pairs.filter_map(pair => in_hundredths(@stars.points[pair.star]))
  if hits.is_empty() or hits.size < pairs.size { return none }
  (x0, y0) = hits[0]
  across = largest_step(hits.map(((x, _)) => x - x0) + [36_000], 36_000)
  up = largest_step(hits.map(((_, y)) => y - y0), 18_000)
  cell = (F64(across) / 100.0).to_radians() * (F64(up) / 100.0).to_radians()
  if cell <= math.pi * @radius * @radius { return none }

  starred = Set.of(@stars.points.filter_map(in_hundredths))
  var taken = Set.of(hits)
  for spot in chosen.filter(spot => not pairs.any(pair => pair.spot == spot)) {
    place = orientation.to_sky(@spots[spot])
    (x, y) = hundredths_of(place)
    point = (
      (x0 + across * try ((x - F64(x0)) / F64(across)).round().to_int()).floor_mod(36_000),
      y0 + up * try ((y - F64(y0)) / F64(up)).round().to_int(),
    )

    if distance(place, direction_at(point)) <= @radius { taken.add(point) }
  }

  var around = Set<(Int, Int)>()
  for (x, y) in taken {
    for i in 0..9 {
      point = ((x + across * (i % 3 - 1)).floor_mod(36_000), y + up * (i / 3 - 1))
      if point.1.abs() <= 9000 and not taken.has(point) { around.add(point) }
    }
  }

  chance = max(
    F64(around.intersection(starred).size) / F64(max(around.size, 1)),
    1.0 - (-F64(@stars.points.size) * cell / (4.0 * math.pi)).exp(),
  )

  (chance, taken.difference(starred).size)
}

fn beats_lattice(stars: Int, misses: Int, chance: F64) -> Bool {
  (k, m) = (F64(stars - 4), F64(misses))
  share = k / (k + m)
  share > chance and (chance / share).pow(k) * ((1.0 - chance) / (1.0 - share)).pow(m) < 1e-9
}

fn largest_step(gaps: [Int], most: Int) -> Int {
  for step in reverse 1..=most {
    if gaps.all(gap => gap % step == 0) {
      return if step == most { 1 } else { step }
    }
  }

  1
}

fn hundredths_of(at: Direction) -> (F64, F64) {
  (100.0 * at.y.atan2(at.x).to_degrees(), 100.0 * at.z.asin().to_degrees())
}

fn in_hundredths(star: Direction) -> (Int, Int)? {
  (x, y) = hundredths_of(star)
  point = ((try x.round().to_int()).floor_mod(36_000), try y.round().to_int())
  if distance(star, direction_at(point)) < 1e-11 { point } else { none }
}

fn direction_at(point: (Int, Int)) -> Direction {
  (x, y) = ((F64(point.0) / 100.0).to_radians(), (F64(point.1) / 100.0).to_radians())
  vec3(y.cos() * x.cos(), y.cos() * x.sin(), y.sin())
}

fn is_enough(stars: Int, luck: F64) -> Bool {
  hits = F64(stars - 4)
  stars >= 8 and hits > luck and hits - luck + hits * (luck / hits).ln() < 1e-9.ln()
}

fn is_near_luck(stars: Int, luck: F64) -> Bool {
  luck >= 2.0 and F64(stars - 4) < luck + 2.0 * luck.sqrt()
}
