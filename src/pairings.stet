// The ways to pick a pair out of four points, which is how a pattern is laid over four spots.

import ./quads { Quad }
import ./sky { Direction, distance }

// Each of the six pairs among four things, followed by the other two.
pub const pairings: [[u8; 4]; 6] = [
  [0, 1, 2, 3],
  [0, 2, 1, 3],
  [0, 3, 1, 2],
  [1, 2, 0, 3],
  [1, 3, 0, 2],
  [2, 3, 0, 1],
]

// The lengths of the six pairings.
pub inline fn edges_of(points: [Direction; 4]) -> [F64; 6] {
  var edges = [0.0; 6]
  for at, [a, b, _, _] in pairings { edges[at] = distance(points[a], points[b]) }
  edges
}

// The four orders of the stars that begin with the pairing's pair.
pub inline fn orders_of(stars: Quad, pairing: [u8; 4]) -> [Quad; 4] {
  (a, b, c, d) = (stars[pairing[0]], stars[pairing[1]], stars[pairing[2]], stars[pairing[3]])
  [[a, b, c, d], [a, b, d, c], [b, a, c, d], [b, a, d, c]]
}
