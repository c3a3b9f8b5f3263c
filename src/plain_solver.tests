// The plain solver, which the fast one is compared with. It does one thing at a time, with none of
// the filters, grids or batches.
import ./glimpse { Glimpse }
import ./kd_tree { KdTree, Nearby }
import ./orientation { Orientation, Sighting }
import ./plain_index { PlainIndex, corners }
import ./projection { Pair }
import ./shape { Shape }
import ./sky { Direction, distance }

pub data Answer { fix: (Orientation, List<Pair>)?, lookups: Int, has_rival: Bool = false }

pub data Match { orientation: Orientation, sightings: List<Sighting> }
type Ballot { latest: Match, votes: Int = 0, next_check: Int = 3 }

// `clear` has the numbers of the spots that aren't in clusters.
type Scene { spots: List<Direction>, clear: List<Int>, stars: read KdTree, radius: F64 }

pub fn solve(index: PlainIndex, glimpse: Glimpse) -> Answer {
  stars = KdTree.new(index.sky.stars)
  spots = glimpse.directions()
  pixel = 2.0 * (glimpse.camera.field_of_view.to_radians() / 2.0).tan() / 1024.0
  radius = (3.5 * glimpse.camera.jitter + 0.2) * pixel
  clear = List.filled_by(spots.size, spot => spot).filter(spot => {
    company = spots.count(other => distance(other, spots[spot]) < 8.0 * radius)
    F64(company) <= 8.0 + 48.0 * F64(stars.points.size) * radius * radius
  })

  scene = Scene { spots, clear, stars, radius }
  var lookups = 0, ballots = Map<[Int; 3], Ballot>()
  if not is_enough(min(spots.size, stars.points.size), scene.luck(spots.size)) {
    return Answer { fix: none, lookups }
  }

  rows = plain_index.rows_of(spots, index.neighbors)
  for anchor in spots.sorted_indexes((a, b) => a.x > b.x).sorted_by(spot => not clear.has(spot)) {
    for quad in plain_index.quads_at(rows, u32(anchor)) {
      lookups += 1
      for ways in matches(corners(quad, spots), scene.radius, index) {
        found = ways.first() else continue
        edit ballot = ballots.get_or_insert(found.orientation.cell(0.035), Ballot { latest: found })
        ballot.latest = found
        ballot.votes += 1
        if ballot.votes < ballot.next_check { continue }
        ballot.next_check *= 2
        if scene.check(found) is some(fix) { return scene.answer(fix, found, index, lookups) }
      }
    }
  }

  for ballot in ballots.values().sorted_by(ballot => -ballot.votes).first_items(16) {
    if scene.check(ballot.latest) is some(fix) {
      return scene.answer(fix, ballot.latest, index, lookups)
    }
  }

  Answer { fix: none, lookups }
}

fn Scene.answer(
  self,
  fix: (Orientation, List<Pair>),
  voter: Match,
  index: PlainIndex,
  lookups: Int,
) -> Answer {
  four = corners([0, 1, 2, 3], voter.sightings.map(each => each.seen))
  confirming = fix.1.map(pair => @spots[pair.spot])
  for way in matches(four, @radius, index).flat_map(ways => ways) {
    (other, _) = @check(way) else continue
    if confirming.any(spot => distance(other.to_sky(spot), fix.0.to_sky(spot)) > 2.0 * @radius) {
      return Answer { fix: none, lookups, has_rival: true }
    }
  }

  Answer { fix, lookups }
}

const pairings: [[Int; 4]; 6] = [
  [0, 1, 2, 3],
  [0, 2, 1, 3],
  [0, 3, 1, 2],
  [1, 2, 0, 3],
  [1, 3, 0, 2],
  [2, 3, 0, 1],
]

// For each pattern that's within tolerance, returns all the ways to lay it over the points.
pub fn matches(points: [Direction; 4], radius: F64, index: PlainIndex) -> List<List<Match>> {
  widest =
    pairings.max_by(([a, b, _, _]) => distance(points[a], points[b])) else panic("it has six")
  spots = widest.map(at => points[at])
  span = distance(spots[0], spots[1])
  if span < 4.0 * radius { return [] }
  shape = Shape.of(points) else return []
  tolerance = (min(radius / span, 0.02) * 65_535.0).ceil().to_int() else panic("it's small")
  index.lookup(shape, u16(tolerance)).map(pattern => {
    overlay(spots, span, corners(pattern.stars, index.sky.stars), radius)
  })
}

fn overlay(spots: [Direction], span: F64, stars: [Direction; 4], radius: F64) -> List<Match> {
  var ways = List<Match>()
  for [a, b, c, d] in pairings {
    if (distance(stars[a], stars[b]) - span).abs() > radius { continue }
    for order in [[a, b, c, d], [a, b, d, c], [b, a, c, d], [b, a, d, c]] {
      sightings = List.filled_by(4, i => Sighting { seen: spots[i], star: stars[order[i]] })
      orientation = Orientation.through(sightings[0], sightings[1]) else continue
      if sightings[2..].all(each => distance(orientation.to_sky(each.seen), each.star) <= radius) {
        ways.push(Match { orientation, sightings })
      }
    }
  }

  ways
}

fn Scene.check(self, voter: Match) -> (Orientation, List<Pair>)? {
  @check_with(@clear, voter) else @check_with(List.filled_by(@spots.size, spot => spot), voter)
}

fn Scene.check_with(self, chosen: [Int], voter: Match) -> (Orientation, List<Pair>)? {
  var orientation = try @spread(chosen, voter), earlier = List<List<Pair>>()
  loop {
    (pairs, near_misses) = @pair_up(orientation, chosen)
    luck = max(@luck(chosen.size), F64(near_misses) / 64.0)
    if earlier.has(pairs) {
      line_luck = min(F64(near_misses) / 4.0 + 2.0, @line_luck(orientation, chosen))
      return if is_enough(pairs.size, max(luck, line_luck)) { (orientation, pairs) } else { none }
    }

    if earlier.size == 50 or is_hopeless(pairs.size, luck) { return none }
    earlier.push(pairs)
    orientation = try @refit(orientation, pairs)
  }
}

fn Scene.spread(self, chosen: [Int], voter: Match) -> Orientation? {
  center = voter.sightings[0].seen
  var reach = try voter.sightings.map(seed => distance(seed.seen, center)).max_by(x => x)
  var orientation = try voter.orientation.refined(voter.sightings)
  loop {
    reach = 2.0 * max(reach, @radius)
    near = chosen.filter(spot => distance(@spots[spot], center) <= reach)
    if near.size == chosen.size { return orientation }
    (pairs, near_misses) = @pair_up(orientation, near)
    if is_hopeless(pairs.size, max(@luck(near.size), F64(near_misses) / 64.0)) { return none }
    orientation = try @refit(orientation, pairs)
  }
}

fn Scene.refit(self, start: Orientation, pairs: [Pair]) -> Orientation? {
  start.refined(pairs.map(pair => Sighting {
    seen: @spots[pair.spot],
    star: @stars.points[pair.star],
  }))
}

fn Scene.pair_up(self, orientation: Orientation, chosen: [Int]) -> (List<Pair>, Int) {
  var pairs = List<Pair>(), near_misses = 0, spoken_for = Set<u32>(), crowd = List<Nearby>()
  for spot in chosen {
    at = orientation.to_sky(@spots[spot])
    @stars.within(at, 8.0 * @radius, edit crowd)
    star = crowd.min_by(near => near.distance_squared)?.number else continue
    is_hit = distance(at, @stars.points[star]) <= @radius
    near_misses += crowd.size - Int(is_hit)
    if not is_hit or spoken_for.has(star) { continue }

    pairs.push(Pair { spot, star })
    spoken_for.add(star)
    for near in crowd {
      if near.distance_squared <= 4.0 * @radius * @radius { spoken_for.add(near.number) }
    }
  }

  (pairs, near_misses)
}

fn Scene.luck(self, spots: Int) -> F64 {
  F64(spots) * F64(@stars.points.size) * @radius * @radius / 4.0
}

fn Scene.line_luck(self, orientation: Orientation, chosen: [Int]) -> F64 {
  var luck = 0.0, nearest = List<Nearby>()
  for spot in chosen {
    at = orientation.to_sky(@spots[spot])
    @stars.nearest(at, 9, edit nearest)
    ways = nearest
      .map(near => @stars.points[near.number] - at)
      .filter(way => way.length() > 2.0 * @radius)
    in_line =
      ways.map(a => ways.count(b => a.cross(b).length() <= @radius * a.length())).max() else 0
    if in_line > 2 {
      luck += F64(in_line - 2) * @radius / ways[ways.size - 1].length()
    }
  }

  luck
}

fn is_enough(stars: Int, luck: F64) -> Bool {
  hits = F64(stars - 4)
  stars >= 8 and hits > luck and hits - luck + hits * (luck / hits).ln() < 1e-9.ln()
}

fn is_hopeless(stars: Int, luck: F64) -> Bool {
  luck >= 2.0 and F64(stars - 4) < luck + 2.0 * luck.sqrt()
}
