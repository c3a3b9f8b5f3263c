import random
import ./camera { FieldOfView }
import ./samples { four_spots }

const all_four: Quad = [0, 1, 2, 3]

fn sweeper_of(spots: [Spot], low: FieldOfView) -> Sweeper {
  view = Glimpse { camera: Camera { field_of_view: low, jitter: 0.1 }, spots }
  Sweeper.new(view, FieldRange { low, high: 2.0 * low })
}

fn Bounds.has(self, value: F64) -> Bool { @low <= value <= @high }

fn Sweep.holds(self, figure: Figure) -> Bool {
  edges = figure.edges.sorted_by(edge => edge)
  others = figure.others(@widest) else panic("the widest pair is apart")
  @pixel.has(figure.pixel)
    and figure.edges[@widest] == edges[5]
    and @span.has(edges[5] / figure.pixel)
    and [0, 1, 2, 3, 4].all(i => @ratios[i].has(edges[i] / edges[5]))
    and [0, 1].all(i => others[i].max(@lowest[i]).min(@highest[i]) == others[i])
}

test "at any field of view in the range, ends included, a sweep has the spots in its bounds" (
  seed: Int,
) {
  var rng = random.new(seed)
  for low in [0.1, 12.0, 35.0, 60.0] {
    for width in [30.0, 200.0, 1024.0] {
      sweeper = sweeper_of(four_spots(width, edit rng), low)
      sweeps = sweeper.sweeps(all_four)
      four = Four { spots: array.map(all_four, at => sweeper.spots[at]), radius: sweeper.radius }
      Bounds { low: first, high: last } = sweeper.pixel
      for pixel in List.filled_by(40, _ => first + (last - first) * rng.float()) + [first, last] {
        figure = four.at(pixel)
        if figure.edges.all(edge => edge < 4.0 * 0.55 * pixel) { continue }
        expect sweeps.any(sweep => sweep.holds(figure))

        // The bounds hold over the whole range too, where they bend the most.
        expect [0, 1, 2, 3, 4, 5].any(widest => {
          four.sweep(four.at(first), four.at(last), widest) is some(long) and long.holds(figure)
        })
      }
    }
  }
}

test "a narrow camera needs one sweep, and a wide one needs more" {
  spots =
    [(10.0, 20.0), (200.0, 190.0), (40.0, 130.0), (150.0, 60.0)].map(((x, y)) => Spot { x, y })
  expect sweeper_of(spots, 1.0).sweeps(all_four).size == 1
  expect 4 < sweeper_of(spots, 60.0).sweeps(all_four).size < 100
}

test "spots that coincide or blur together have no sweep" {
  step = each(0.0, 1e-12, 0.3)
  spots = List.filled_by(4, i => Spot { x: 100.0 + step * F64(i), y: 900.0 })
  expect sweeper_of(spots, each(0.1, 60.0)).sweeps(all_four).is_empty()
}
