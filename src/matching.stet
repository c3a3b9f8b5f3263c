// Finds the orientations that would explain four spots. The index only knows shapes, so each
// pattern that it offers is then laid over the spots, which rules out one of the wrong size and a
// mirror image, and shows which star is which.

import ./orientation { Orientation, Sighting }
import ./pattern_table { PatternTable }
import ./quads
import ./shape { Shape, whole }
import ./sky { Direction, distance }

// A looser lookup would return thousands of wrong patterns. A very noisy quad may be missed
// because of this, but each star is in about a hundred others.
const max_tolerance = 0.02

// Four spots that span fewer match radii than this are too blurred to have a shape.
const min_span_radii = 4.0

pub data Match { orientation: Orientation, sightings: [Sighting; 4] }

// A spot may be up to `radius` from its star.
pub fn matches(
  corners: [Direction; 4],
  radius: F64,
  table: PatternTable,
  stars: [Direction],
) -> List<Match> {
  spots = widest_pair_first(corners)
  span = distance(spots[0], spots[1])
  if span < min_span_radii * radius { return [] }
  shape = Shape.of(spots) else return []

  // This comes to about two standard deviations of a ratio.
  tolerance = min(radius / span, max_tolerance) * F64(whole)
  units = u16(tolerance.ceil().to_int() else panic("the tolerance is small"))
  table.lookup(shape, units).filter_map(at => {
    overlay(spots, span, quads.corners(table.patterns[at].stars, stars), radius)
  })
}

// Each of the six pairs among four things, followed by the other two.
const pairings: [[Int; 4]; 6] = [
  [0, 1, 2, 3],
  [0, 2, 1, 3],
  [0, 3, 1, 2],
  [1, 2, 0, 3],
  [1, 3, 0, 2],
  [2, 3, 0, 1],
]

fn widest_pair_first(points: [Direction; 4]) -> [Direction; 4] {
  widest =
    pairings.max_by(([a, b, _, _]) => distance(points[a], points[b])) else panic("there are six")
  [points[widest[0]], points[widest[1]], points[widest[2]], points[widest[3]]]
}

// The first two spots are `span` apart. Where edges nearly tie, noise can change which is longest,
// so every pair of stars that's about that far apart is tried, both ways round.
fn overlay(spots: [Direction; 4], span: F64, stars: [Direction; 4], radius: F64) -> Match? {
  for [a, b, c, d] in pairings {
    if (distance(stars[a], stars[b]) - span).abs() > radius { continue }
    for order in [[a, b, c, d], [a, b, d, c], [b, a, c, d], [b, a, d, c]] {
      sightings = [
        Sighting { seen: spots[0], star: stars[order[0]] },
        Sighting { seen: spots[1], star: stars[order[1]] },
        Sighting { seen: spots[2], star: stars[order[2]] },
        Sighting { seen: spots[3], star: stars[order[3]] },
      ]

      orientation = Orientation.through(sightings[0], sightings[1]) else continue
      if sightings[2..].all(each => distance(orientation.to_sky(each.seen), each.star) <= radius) {
        return Match { orientation, sightings }
      }
    }
  }

  none
}
