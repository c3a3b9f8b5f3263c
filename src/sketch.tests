import random
import vectors { vec3 }
import ./sky { distance }

fn Sketch.step(self, axis: Int) -> Int {
  8 * Int((@cell >> (6 * axis)) & 63) + Int((@steps >> (6 * axis)) & 63)
}

fn spacing_of(points: [Direction]) -> Spacing {
  var spacing = Spacing.new()
  row = [u32(1), 2, 3].sorted_by(point => distance(points[point], points[0]))
  spacing.measure(points, 0, row)
  spacing
}

fn sketch_of(points: [Direction]) -> Sketch {
  var sketches = List<Sketch>()
  spacing_of(points).add_sketches([0], edit sketches)
  sketches[0]
}

fn window_of(points: [Direction], radius: F64) -> Window {
  var windows = List<Window>()
  spacing_of(points).add_windows([0], radius, edit windows)
  windows[0]
}

fn shape_of(points: [Direction]) -> Shape {
  Shape.of([points[0], points[1], points[2], points[3]]) else panic("they're apart")
}

fn nudged(point: Direction, reach: F64, edit rng: random.Rng) -> Direction {
  step = vec3(rng.normal(), rng.normal(), rng.normal()).normalize_or_zero()
  (point + step.scale(reach * rng.float())).normalize_or_zero()
}

test "a sketch has the exact shape's ratios, to the nearest step" (seed: Int) {
  var rng = random.new(seed)
  for width in [1e-6, 0.05, 3.0] {
    points = List.filled_by(4, _ => nudged(vec3(0.6, 0.0, 0.8), width, edit rng))
    for axis, ratio in shape_of(points).ratios {
      expect F64(sketch_of(points).step(axis)).is_near(191.0 * F64(ratio) / F64(whole), 0.502)
    }
  }
}

test "a window holds nearby stars whose shape is within tolerance, and two cells at most" (
  seed: Int,
) {
  var rng = random.new(seed)
  for (width, radius) in [(1e-4, 1e-6), (0.05, 0.0005), (0.05, 0.002), (3.0, 0.05)] {
    spots = List.filled_by(4, _ => nudged(vec3(0.6, 0.0, 0.8), width, edit rng))
    span = spots.flat_map(a => spots.map(b => distance(a, b))).max_by(x => x) else 0.0
    if span < min_span_radii * radius { continue }

    stars = spots.map(spot => nudged(spot, 0.49 * radius, edit rng))
    (window, sketch) = (window_of(spots, radius), sketch_of(stars))
    expect window.low.size <= sketch.size <= window.high.size
    tolerance = (min(radius / span, max_tolerance) * F64(whole)).ceil().to_int() else 0
    for axis in 0..5 {
      expect window.high.step(axis) - window.low.step(axis) <= 8
      if shape_of(stars).is_within(u16(tolerance), shape_of(spots)) {
        expect window.low.step(axis) <= sketch.step(axis) <= window.high.step(axis)
      }
    }
  }
}

test "four in one place have no size, and an empty window" {
  points = [vec3(1.0, 0.0, 0.0); 4]
  expect sketch_of(points).size == no_size and window_of(points, 1e-6).high.size == no_size
}

test "windows between two shapes hold each sketch that's between them once, however far apart" (
  seed: Int,
) {
  var rng = random.new(seed)
  for reach in [0, 300, 3000, 9000] {
    points = List.filled_by(4, _ => nudged(vec3(0.6, 0.0, 0.8), 0.05, edit rng))
    (exact, sketch) = (shape_of(points), sketch_of(points))
    span = points.flat_map(a => points.map(b => distance(a, b))).max_by(x => x) else 0.0
    [lowest, highest] = array.map([-1, 1], sign => Shape {
      ratios: array.map(exact.ratios, ratio => {
        u16((Int(ratio) + sign * rng.below(reach + 1)).clamp(0, whole))
      }),
    })

    var windows = List<Window>()
    add_windows_between(lowest, highest, span, span, edit windows)
    holding = windows.count(window => {
      window.low.size <= sketch.size <= window.high.size
        and [0, 1, 2, 3, 4].all(
          axis => window.low.step(axis) <= sketch.step(axis) <= window.high.step(axis)
        )
    })

    expect holding == 1
  }
}
