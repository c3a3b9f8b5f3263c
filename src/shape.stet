// How four stars are described: by the ratios of the distances between them, which no rotation
// changes.

import ./sky { Direction, distance }

// A ratio of 1, in the fixed-point units of a shape and of a tolerance.
pub const whole = 65_535

// The five shorter of the six distances, shortest first, each divided by the longest. Sorting them
// makes the stars' order irrelevant, and never magnifies an error when two nearly tie.
pub data Shape { ratios: [u16; 5] }

// Returns none if all four are in the same place.
pub fn Shape.of(corners: [Direction; 4]) -> Shape? {
  [a, b, c, d] = corners
  var edges = [
    distance(a, b),
    distance(a, c),
    distance(a, d),
    distance(b, c),
    distance(b, d),
    distance(c, d),
  ]
  sort_six(edit edges)
  if edges[5] == 0.0 { return none }

  var ratios = [u16(0); 5]
  for i in 0..5 {
    ratio = (edges[i] / edges[5] * F64(whole)).round_half_even()
    ratios[i] = u16(ratio.to_int(0, whole) else panic("no edge is longer than the longest"))
  }

  Shape { ratios }
}

// What "within tolerance" means.
pub spec fn are_close(a: Shape, b: Shape, tolerance: Int) -> Bool {
  every i in 0..5 {
    -tolerance <= Int(a.ratios[i]) - Int(b.ratios[i]) <= tolerance
  }
}

pub inline fn Shape.is_within(self, tolerance: u16, other: Shape) -> Bool {
  claim result == are_close(self, other, tolerance)

  var worst = 0
  for i in 0..5 {
    worst = max(worst, (Int(@ratios[i]) - Int(other.ratios[i])).abs())
  }

  worst <= tolerance
}

// A sorting network, which has no branches to mispredict.
inline fn sort_six(edit xs: [F64; 6]) {
  for (i, j) in [(0, 5), (1, 3), (2, 4), (1, 2), (3, 4), (0, 3)] { order(edit xs, i, j) }
  for (i, j) in [(2, 5), (0, 1), (2, 3), (4, 5), (1, 2), (3, 4)] { order(edit xs, i, j) }
}

inline fn order(edit xs: [F64; 6], i: Int, j: Int) {
  (xs[i], xs[j]) = (min(xs[i], xs[j]), max(xs[i], xs[j]))
}
