// Follows four spots through a range of fields of view. Their size changes with it, and in a wide
// camera so does their shape. A sweep has bounds on both over a part of the range, which close in
// as that part gets shorter.
//
// Lengths here are divided by the pixel angle, so the match radius is the same at any field of
// view, and the spots change only by the pinhole's distortion.

import vectors { Vec3, vec3 }
import ./array
import ./camera { Camera, FieldRange, Lens, Spot, sensor_pixels }
import ./glimpse { Glimpse }
import ./pairings { edges_of, pairings }
import ./quads { Quad }
import ./shape { Shape, whole }
import ./sketch { Window, max_flat_span, max_tolerance, min_span_radii }
import ./sky { Direction }

// The range is cut up until no ratio changes by more than this in a sweep. More sweeps mean more
// windows to probe, and fewer mean more wrong patterns in each.
const max_drift = 0.01

// Bounds are widened by this share, which is more than rounding can move them.
const hair = 1e-7

pub data Bounds { low: F64, high: F64 }

// A glimpse's spots, and the pixel angles at the ends of its range.
pub type Sweeper { spots: List<Spot>, pixel: Bounds, radius: F64 }

pub fn Sweeper.new(glimpse: Glimpse, range: FieldRange) -> Sweeper {
  [low, high] =
    array.map([range.low, range.high], end => Camera { ..glimpse.camera, field_of_view: end })
  Sweeper {
    spots: glimpse.spots,
    pixel: Bounds { low: low.pixel_angle(), high: high.pixel_angle() },
    radius: glimpse.camera.match_pixels(),
  }
}

// Returns a sweep for each part of the range and each pair that may be the widest there, unless the
// spots are too blurred to have a shape.
pub fn Sweeper.sweeps(self, quad: Quad) -> List<Sweep> {
  four = Four { spots: array.map(quad, spot => @spots[spot]), radius: @radius }
  var sweeps = List<Sweep>()
  four.add_sweeps(four.at(@pixel.low), four.at(@pixel.high), edit sweeps)
  sweeps
}

// Where a spot's light came from, at this pixel angle.
pub fn Sweeper.direction_of(self, spot: u32, pixel: F64) -> Direction {
  Lens { pixel_angle: pixel }.direction_of(@spots[spot])
}

type Four { spots: [Spot; 4], radius: F64 }

// The four spots at one pixel angle. The edges are in radians.
type Figure { pixel: F64, points: [Direction; 4], edges: [F64; 6] }

inline fn Four.at(self, pixel: F64) -> Figure {
  lens = Lens { pixel_angle: pixel }
  points = array.map(@spots, spot => lens.direction_of(spot))
  Figure { pixel, points, edges: edges_of(points) }
}

fn Four.add_sweeps(self, first: Figure, last: Figure, edit sweeps: List<Sweep>) {
  start = sweeps.size
  for widest in 0..6 {
    sweep = @sweep(first, last, widest) else continue
    if sweep.ratios.any(ratio => ratio.high - ratio.low > max_drift) {
      sweeps.truncate(start)
      middle = @at((first.pixel + last.pixel) / 2.0)
      @add_sweeps(first, middle, edit sweeps)
      @add_sweeps(middle, last, edit sweeps)
      return
    }

    sweeps.push(sweep)
  }
}

// These bounds hold at any of its pixel angles where `widest` is the widest of the pairings, and
// the spots aren't blurred.
pub type Sweep {
  four: Four,
  pub readonly widest: Int where 0 <= it < 6,
  pub readonly pixel: Bounds,
  span: Bounds,
  // The other five edges, shortest first, each divided by the span.
  ratios: [Bounds; 5],
  // A pattern may be within tolerance if each of its ratios is between these.
  least: Shape,
  most: Shape,
  // The corners of a box around each of the other two spots, as in a PairLayout.
  lowest: [Vec3<F64>; 2],
  highest: [Vec3<F64>; 2],
}

// Returns none if the pair can't be the widest between the two figures, or is too short.
fn Four.sweep(self, first: Figure, last: Figure, widest: Int) -> Sweep? {
  require 0 <= widest < 6

  bend = @bend(first.pixel, last.pixel)
  (first_span, last_span) = (first.edges[widest], last.edges[widest])
  span = between(first_span / first.pixel, last_span / last.pixel, bend)
  least_span = min_span_radii * @radius
  if span.high < least_span { return none }

  var lows = [0.0; 5], highs = [0.0; 5]
  for i in 0..5 {
    edge = i + Int(i >= widest)
    ratio = between(first.edges[edge] / first_span, last.edges[edge] / last_span, bend)
    if ratio.low > 1.0 { return none }
    (lows[i], highs[i]) = (max(ratio.low, 0.0), min(ratio.high, 1.0))
  }

  // Bounds that are sorted separately still hold, whichever edges change places.
  lows.sort()
  highs.sort()

  tolerance = (min(@radius / max(span.low, least_span), max_tolerance) * F64(whole)).ceil()
  (a, b) = (try first.others(widest), try last.others(widest))
  slack = vec3(1.0, 1.0, 1.0).scale(bend * span.high)
  Sweep {
    four: self,
    widest,
    pixel: Bounds { low: first.pixel, high: last.pixel },
    span: Bounds { ..span, low: max(span.low, least_span) },
    ratios: array.map([0, 1, 2, 3, 4], i => Bounds { low: lows[i], high: highs[i] }),
    least: shape_of(lows, -tolerance),
    most: shape_of(highs, tolerance),
    lowest: [a[0].min(b[0]) - slack, a[1].min(b[1]) - slack],
    highest: [a[0].max(b[0]) + slack, a[1].max(b[1]) + slack],
  }
}

// Rounds the ratios as a shape's are, and then moves them by this many of its units.
inline fn shape_of(ratios: [F64; 5], shift: F64) -> Shape {
  Shape {
    ratios: array.map(ratios, ratio => {
      u16(((ratio * F64(whole)).round_half_even() + shift).to_int_clamped(0, whole))
    }),
  }
}

// Adds windows that hold the sketch of any pattern that's within tolerance of the spots, and can be
// laid over them, anywhere in the sweep.
pub fn Sweep.add_windows(self, edit windows: List<Window>) {
  // The widest pair may be out by one radius, and any other edge by one at each end.
  radius = @four.radius
  widest = (@span.high + radius) * @pixel.high
  other = (@ratios[4].high * @span.high + 2.0 * radius) * @pixel.high
  longest = if widest > max_flat_span { 2.0 } else { max(widest, other) }
  sketch.add_windows_between(
    @least,
    @most,
    (@span.low - radius) * @pixel.low,
    longest,
    edit windows,
  )
}

// Whether a pattern of this shape may be within tolerance, somewhere in the sweep.
pub inline fn Sweep.admits(self, shape: Shape) -> Bool {
  [0, 1, 2, 3, 4].all(i => @least.ratios[i] <= shape.ratios[i] <= @most.ratios[i])
}

// The pixel angles at which the widest pair may be within a radius of two stars this far apart.
pub inline fn Sweep.pixels_for(self, edge: F64) -> Bounds? {
  low = max(@pixel.low, edge / (@span.high + @four.radius))
  high = min(@pixel.high, edge / (@span.low - @four.radius))
  if low <= high { Bounds { low, high } } else { none }
}

// Returns the pixel angles that the bounds don't rule out, for these stars to match the spots. In
// a sweep of just one pixel angle, this is the rule for a stated field of view.
inline fn Sweep.narrowed(self, shape: Shape, stars: PairLayout) -> Bounds? {
  if not @admits(shape) { return none }
  left = try @pixels_for(stars.span)
  for i, other in stars.others {
    (a, b) = (other.scale(1.0 / left.low), other.scale(1.0 / left.high))
    gap = (a.min(b) - @highest[i]).max(@lowest[i] - a.max(b)).max(Vec3.zero())
    if gap.length_squared() > @four.radius * @four.radius { return none }
  }

  left
}

// Returns a pixel angle at which the stars are within tolerance of the spots and fit over them, if
// the sweep has any. What isn't ruled out is halved, so even a sliver of the range is found.
pub fn Sweep.find(self, shape: Shape, stars: PairLayout) -> F64? {
  left = try @narrowed(shape, stars)
  middle = @four.at((left.low + left.high) / 2.0)
  if @pixel.high - @pixel.low < hair * @pixel.low { return middle.pixel }
  if @four.sweep(middle, middle, @widest)?.narrowed(shape, stars) is not none {
    return middle.pixel
  }

  for (first, last) in [(@four.at(left.low), middle), (middle, @four.at(left.high))] {
    half = @four.sweep(first, last, @widest) else continue
    if half.find(shape, stars) is some(pixel) { return pixel }
  }

  none
}

// How far a length or a ratio can stray from its values at two pixel angles, as a share of the
// larger. The most curved is a short radial edge at a distance r from the center, which goes as
// 1/(1 + p²r²) for a pixel angle p. That strays by at most three quarters of this.
inline fn Four.bend(self, low: F64, high: F64) -> F64 {
  var farthest = 0.0
  for spot in @spots {
    (x, y) = (spot.x - sensor_pixels / 2.0, spot.y - sensor_pixels / 2.0)
    farthest = max(farthest, x * x + y * y)
  }

  (high - low) * (high - low) * farthest / (1.0 + low * low * farthest) + hair
}

inline fn between(first: F64, last: F64, bend: F64) -> Bounds {
  slack = bend * max(first, last)
  Bounds { low: min(first, last) - slack, high: max(first, last) + slack }
}

inline fn Figure.others(self, widest: Int) -> [Vec3<F64>; 2]? {
  layout = try PairLayout.of(@points, pairings[widest])
  array.map(layout.others, other => other.scale(1.0 / @pixel))
}

// Four points as seen from the first two, which are `span` apart. The others are measured from the
// middle of those, outward, along them and across them. To lay spots over stars is to line up these
// axes.
pub data PairLayout { span: F64, others: [Vec3<F64>; 2] }

// Returns none if the pair is in one place, or opposite.
pub inline fn PairLayout.of(points: [Direction; 4], order: [u8; 4]) -> PairLayout? {
  [a, b, c, d] = array.map(order, at => points[at])
  (middle, along) = (try (a + b).normalize(), try (a - b).normalize())
  across = middle.cross(along)
  others = array.map([c - middle, d - middle], way => {
    vec3(way.dot(middle), way.dot(along), way.dot(across))
  })

  PairLayout { span: (a - b).length(), others }
}

// The layouts of the same points in each of the four orders that begin with the same pair.
pub inline fn PairLayout.ways_round(self) -> [PairLayout; 4] {
  [c, d] = @others
  [turned_c, turned_d] = array.map(@others, other => vec3(other.x, -other.y, -other.z))
  array.map([[c, d], [d, c], [turned_c, turned_d], [turned_d, turned_c]], others => {
    PairLayout { span: @span, others }
  })
}
