// Matches patterns to four spots, when the field of view is stated. The index only offers
// candidates, so each is laid over the spots, which rules out a mirror image and shows which star
// is which, and its exact shape is compared with theirs.

import ./index { Candidate }
import ./matching { Match }
import ./orientation { Orientation, Sighting }
import ./pairings { edges_of, orders_of, pairings }
import ./quads { Quad }
import ./shape { Shape, are_close, whole }
import ./sketch { max_flat_span, max_tolerance, min_span_radii }
import ./sky { Direction, distance }
import ./voting_order { VotingOrder }

// A spot may be up to `radius` from its star.
pub data StatedMatcher {
  field_of_view: F64,
  spots: Frozen<List<Direction>>,
  radius: F64,
  order: VotingOrder,
}

// The first two spots of each match are the widest pair.
pub simd fn StatedMatcher.matches(
  self,
  quad: Quad,
  candidates: [Candidate],
  all_stars: [Direction],
) -> List<Match> {
  target = @target_of(quad)
  if target.span < min_span_radii * @radius { return [] }

  var fits = List<(Candidate, Match)>()
  for candidate in candidates {
    if @overlay(target, candidate.stars, all_stars) is some(found) { fits.push((candidate, found)) }
  }

  if fits.is_empty() { [] } else { @within_tolerance(target, fits, all_stars) }
}

pub fn StatedMatcher.ways_round(
  self,
  found: Match,
  stars: Quad,
  all_stars: [Direction],
) -> List<Match> {
  span = distance(@spots[found.spots[0]], @spots[found.spots[1]])
  var ways = List<Match>()
  for at, edge in edges_of(quads.corners(stars, all_stars)) {
    if not @is_about(span, edge) { continue }
    for order in orders_of(stars, pairings[at]) {
      if @fit(found.spots, order, all_stars) is some(way) { ways.push(way) }
    }
  }

  ways
}

// Returns the matches whose shape is close enough, once each, in the order that they vote.
fn StatedMatcher.within_tolerance(
  self,
  target: Target,
  fits: [(Candidate, Match)],
  all_stars: [Direction],
) -> List<Match> {
  wanted = Shape.of(quads.corners(target.spots, @spots)) else return []

  // This comes to about two standard deviations of a ratio.
  tolerance = min(@radius / target.span, max_tolerance) * F64(whole)
  units = u16(tolerance.ceil().to_int() else panic("the tolerance is small"))
  @voters(fits, wanted, units, all_stars).map(voter => fits[voter.at].1)
}

// A pattern that votes. `at` is its position among those that fit.
type Voter { rank: Int, id: Int, at: Size }

spec fn is_close(
  candidate: Candidate,
  wanted: Shape,
  tolerance: u16,
  all_stars: [Direction],
) -> Bool {
  shape_of(candidate, all_stars) is some(stored) and are_close(stored, wanted, tolerance)
}

fn shape_of(candidate: Candidate, all_stars: [Direction]) -> Shape? {
  Shape.of(quads.corners(candidate.stars, all_stars))
}

fn StatedMatcher.voters(
  self,
  fits: [(Candidate, Match)],
  wanted: Shape,
  tolerance: u16,
  all_stars: [Direction],
) -> List<Voter> {
  // Each pattern that's within tolerance votes, no other does, and none votes twice.
  claim every fit in fits {
    if is_close(fit.0, wanted, tolerance, all_stars) {
      any voter in result { voter.id == fit.0.id }
    }
  }

  claim every voter in result { is_voter(voter, fits, wanted, tolerance, all_stars) }
  claim are_different(result)

  var voters = List<Voter>(), ids = Set<Int>()
  for at, fit in fits {
    invariant every i in 0..at {
      if is_close(fits[i].0, wanted, tolerance, all_stars) { ids.has(fits[i].0.id) }
    }

    invariant every id: Int {
      ids.has(id) == any voter in voters { voter.id == id }
    }

    invariant every voter in voters { is_voter(voter, fits, wanted, tolerance, all_stars) }
    invariant are_different(voters)

    stored = shape_of(fit.0, all_stars) else continue
    if not stored.is_within(tolerance, wanted) or ids.has(fit.0.id) { continue }
    ids.add(fit.0.id)
    rank = @order.rank(stored, wanted, tolerance)
    voters.push(Voter { rank, id: fit.0.id, at })
  }

  voters.sort_by(voter => (voter.rank, voter.id))
  voters
}

spec fn is_voter(
  voter: Voter,
  fits: [(Candidate, Match)],
  wanted: Shape,
  tolerance: u16,
  all_stars: [Direction],
) -> Bool {
  voter.at < fits.size
    and fits[voter.at].0.id == voter.id
    and is_close(fits[voter.at].0, wanted, tolerance, all_stars)
}

spec fn are_different(voters: [Voter]) -> Bool {
  every j, voter in voters {
    every i in 0..j { voters[i].id != voter.id }
  }
}

// The first two spots are the widest pair, `span` apart, and `others` is where the other two are.
type Target { spots: Quad, span: F64, others: [Offset; 2] }

// How far a point is from the middle of a pair, along it and across it.
type Offset { along: F64, across: F64 }

inline fn Offset.is_beyond(self, limit: F64, other: Offset, sign: F64) -> Bool {
  (along, across) = (sign * @along - other.along, sign * @across - other.across)
  along * along + across * across > limit * limit
}

inline fn offsets_of(points: [Direction; 4], pairing: [u8; 4], span: F64) -> [Offset; 2] {
  (a, b, c, d) = (points[pairing[0]], points[pairing[1]], points[pairing[2]], points[pairing[3]])
  (along, across) = (a - b, a.cross(b))
  (along_scale, across_scale) = (1.0 / span, 1.0 / across.length())
  [
    Offset { along: along.dot(c) * along_scale, across: across.dot(c) * across_scale },
    Offset { along: along.dot(d) * along_scale, across: across.dot(d) * across_scale },
  ]
}

inline fn StatedMatcher.target_of(self, quad: Quad) -> Target {
  points = quads.corners(quad, @spots)
  var span = -1.0, widest = 0
  for at, edge in edges_of(points) {
    widest = if edge > span { at } else { widest }
    span = if edge > span { edge } else { span }
  }

  [a, b, c, d] = pairings[widest]
  Target {
    spots: [quad[a], quad[b], quad[c], quad[d]],
    span,
    others: offsets_of(points, pairings[widest], span),
  }
}

// Where edges nearly tie, noise can change which is longest, so every pair of stars that's about as
// far apart as the target's is tried, both ways round. Offsets rule out nearly all the wrong ways
// before an orientation is worked out.
inline fn StatedMatcher.overlay(
  self,
  target: Target,
  stars: Quad,
  all_stars: [Direction],
) -> Match? {
  points = quads.corners(stars, all_stars)
  edges = edges_of(points)
  var pairs = u32(0)
  for at, edge in edges { pairs |= u32(Int(@is_about(target.span, edge))) << at }

  // The hundredth is for rounding, which would swamp the offsets from a pair that's nearly
  // opposite.
  limit = if target.span + @radius > max_flat_span { F64.infinity() } else { 1.01 * @radius }
  while pairs != 0 {
    at = pairs.trailing_zeros()
    pairs &= pairs - 1
    others = offsets_of(points, pairings[at], edges[at])
    var ways = u32(0)
    for way, (sign, third) in [(1.0, 0), (1.0, 1), (-1.0, 0), (-1.0, 1)] {
      is_out = others[third].is_beyond(limit, target.others[0], sign)
        | others[1 - third].is_beyond(limit, target.others[1], sign)
      ways |= u32(Int(not is_out)) << way
    }

    if ways == 0 { continue }
    for way, order in orders_of(stars, pairings[at]) {
      if (ways >> way) & 1 == 0 { continue }
      if @fit(target.spots, order, all_stars) is some(found) { return found }
    }
  }

  none
}

// Whether a pair of stars is about as far apart as the widest pair of spots.
inline fn StatedMatcher.is_about(self, span: F64, edge: F64) -> Bool {
  (edge - span).abs() <= @radius
}

// Lines up the first two spots with their stars, and returns the match if the others then fit too.
fn StatedMatcher.fit(self, spots: Quad, stars: Quad, all_stars: [Direction]) -> Match? {
  (seen, at) = (quads.corners(spots, @spots), quads.corners(stars, all_stars))
  orientation = try Orientation.through(
    Sighting { seen: seen[0], star: at[0] },
    Sighting { seen: seen[1], star: at[1] },
  )

  if [2, 3].all(i => distance(orientation.to_sky(seen[i]), at[i]) <= @radius) {
    Match { orientation, field_of_view: @field_of_view, spots, stars }
  } else {
    none
  }
}
