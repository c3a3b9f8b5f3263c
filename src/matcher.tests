import random
import vectors { vec3 }
import ./camera { Camera, FieldRange, Spot }
import ./glimpse { Glimpse }
import ./index { Index }
import ./pairings { edges_of, pairings }
import ./plain_index { PlainIndex }
import ./plain_solver
import ./quads
import ./samples
import ./shape { Shape }
import ./sketch { Sketch }
import ./sky { Sky, distance }
import ./survey { Survey }

const radius = 0.0005
const lopsided = "10 0\n14 1\n11 3\n12.5 -1\n"

const any_order = VotingOrder { pattern_count: 1 }

fn stated_for(spots: [Direction], slip: F64 = radius) -> Matcher {
  :stated(StatedMatcher {
    field_of_view: 15.0,
    spots: Frozen.of(copy spots),
    radius: slip,
    order: any_order,
  })
}

// Looks up the one quad that four spots make.
fn look_up(spots: [Direction], matcher: Matcher, sky: Sky, index: Index) -> List<Match> {
  var survey = Survey.new(spots, index.header.neighbors, matcher)
  expect survey.next_batch(8) and survey.quads.size == 1
  matcher.matches(survey.quads[0], index.lookup(survey.windows), sky.stars)
}

fn matches_in(sky: Sky, spots: [Direction]) -> List<Match> {
  index = Index.build(sky, 3) catch _ { panic("it has one pattern") }
  look_up(spots, stated_for(spots), sky, index)
}

test "four jittered spots, in any order, are matched to their own stars" (seed: Int) {
  var rng = random.new(seed)
  (sky, truth) = (Sky.parse(lopsided), Orientation.tumbled(edit rng))
  var spots = sky.stars.map(star => {
    nudge = vec3(rng.float(), rng.float(), rng.float()).scale(radius / 5.0)
    (truth.to_camera(star) + nudge).normalize_or_zero()
  })

  rng.shuffle(edit spots)
  [found] = matches_in(sky, spots) else panic("there should be one match")
  expect found.orientation.angle_to(truth) < 0.01
  expect found.pairs()
    .all(pair => distance(truth.to_sky(spots[pair.spot]), sky.stars[pair.star]) < radius)
}

test "a pattern is matched even if noise changes which edge is longest" {
  sky = Sky.parse("10 0\n14 0\n11 -1\n11 2.995\n")
  expect matches_in(sky, Sky.parse("10 0\n13.995 0\n11 -1\n11 3\n").stars).size == 1
}

test "a square fits four ways round, a rectangle two and a lopsided pattern one" {
  (text, count) =
    each(("9 1\n11 1\n11 -1\n9 -1\n", 4), ("8 1\n12 1\n12 -1\n8 -1\n", 2), (lopsided, 1))
  sky = Sky.parse(text)
  [found] = matches_in(sky, sky.stars) else panic("a pattern votes once")
  expect stated_for(sky.stars).ways_round(found, found.stars, sky.stars).size == count
}

test "the same shape doesn't match if it's mirrored, or of another size" {
  spots = Sky.parse(each("10 0\n14 -1\n11 -3\n12.5 1\n", "5 0\n7 0.5\n5.5 1.5\n6.25 -0.5\n")).stars
  sky = Sky.parse(lopsided)
  expect Shape.of(quads.corners([0, 1, 2, 3], spots)) is some(seen)
    and Shape.of(quads.corners([0, 1, 2, 3], sky.stars)) is some(stored)
    and seen.is_within(100, stored)
  expect matches_in(sky, spots).is_empty()
}

test "four spots that blur together match nothing" {
  sky = Sky.parse("10 0\n10.04 0.01\n10.01 0.03\n10.025 -0.01\n")
  expect matches_in(sky, sky.stars).is_empty()
}

// The rest of these tests go to the very edges of a window. Quantising hides a small slip there
// nearly every time, so they leave nothing to chance. They put a pattern a hair from where its
// sketch changes, and then pull its spots out of shape for as long as a full scan still finds it.

// Returns two numbers from 0 to 1 that are a hair apart. `holds` is true of only the first.
fn boundary(holds: fn(F64) -> Bool) -> [F64; 2] {
  expect holds(0.0) and not holds(1.0)
  var low = 0.0, high = 1.0
  for _ in 0..32 {
    middle = (low + high) / 2.0
    if holds(middle) { low = middle } else { high = middle }
  }

  [low, high]
}

// Moves two points apart by this share of the distance between them, or together if it's negative.
type Stretch { a: Int, b: Int, share: F64 }

fn stretched(stars: [Direction], stretches: [Stretch], amount: F64) -> [Direction; 4] {
  var spots = quads.corners([0, 1, 2, 3], stars)
  for Stretch { a, b, share } in stretches {
    step = (stars[a] - stars[b]).scale(amount * share / 2.0)
    spots[a] = (spots[a] + step).normalize_or_zero()
    spots[b] = (spots[b] - step).normalize_or_zero()
  }

  spots
}

// The sky has four stars. Each distortion is taken as far as it can go.
fn expect_found_to_the_edge(sky: Sky, slip: F64, distortions: [List<Stretch>]) {
  index = Index.build(sky, 3) catch _ { panic("it has one pattern") }
  plain = PlainIndex.new(sky, 3)
  for stretches in distortions {
    [amount, _] = boundary(amount => {
      ways = plain_solver.matches(stretched(sky.stars, stretches, amount), slip, plain)

      // Stretching a very short edge never takes it out of tolerance.
      amount < 1.0 and ways.any(each => not each.is_empty())
    })

    spots = stretched(sky.stars, stretches, amount)
    expect look_up(spots, stated_for(spots, slip), sky, index).size == 1
  }
}

// The five ratios of a sky's one pattern, in steps, and then its size.
fn coordinates(sky: Sky) -> List<u32> {
  [_, a, b, c] = [u32(0), 1, 2, 3].sorted_by(star => distance(sky.stars[star], sky.stars[0]))
    else panic("there are four")
  Sketch { cell, steps, size } = Sketch.of([0, a, b, c], sky.stars)
  List.filled_by(5, axis => 8 * ((cell >> (6 * axis)) & 63) + ((steps >> (6 * axis)) & 63)) + [size]
}

// `sky_at` changes smoothly from 0 to 1. For each coordinate that differs between those, this
// returns a sky on either side of a change in it.
fn borderline_skies(sky_at: fn(F64) -> Sky) -> List<Sky> {
  (first, last) = (coordinates(sky_at(0.0)), coordinates(sky_at(1.0)))
  var skies = List<Sky>()
  for axis in 0..6 {
    if first[axis] == last[axis] { continue }
    for side in boundary(at => coordinates(sky_at(at))[axis] == first[axis]) {
      skies.push(sky_at(side))
    }
  }

  skies
}

// The places are in degrees from a point on the equator.
fn sky_of(places: [(F64, F64)]) -> Sky {
  Sky.parse(places.map(((x, y)) => "{180.0 + x} {y}\n").join("")) catch e { panic("{e}") }
}

fn span_of(sky: Sky) -> F64 {
  edges_of(quads.corners([0, 1, 2, 3], sky.stars)).max_by(edge => edge) else panic("it has six")
}

// The match radius is `blur` of the span. That's below the largest tolerance, above it, or so large
// that the spots blur together as they shrink.
test "a lookup finds a pattern that's at the edge of tolerance in any ratio, or in size" {
  (width, blur) = (each(0.02, 5.0, 160.0), each(0.002, 0.012, 0.04, 0.21))
  var rng = random.new(1), distortions = List<List<Stretch>>()
  for share in [0.5, -0.5] {
    edges = pairings.map(([a, b, _, _]) => Stretch { a, b, share })
    for edge in edges { distortions.push([edge]) }
    distortions.push(edges)
  }

  for _ in 0..10 {
    places =
      List.filled_by(4, _ => (width * (2.0 * rng.float() - 1.0), width * (rng.float() - 0.5)))
    for sky in borderline_skies(at => sky_of(places.map(((x, y)) => (x * (1.0 - at / 4.0), y)))) {
      expect_found_to_the_edge(sky, blur * (1.0 + rng.float() / 10.0) * span_of(sky), distortions)
    }
  }
}

// The longer diagonal is seen two radii short, which makes the other one the widest pair of spots.
test "a lookup finds a near square that's as much larger than its spots as it can be" {
  (width, blur) = (each(0.02, 0.3, 5.0, 40.0), each(0.002, 0.005, 0.012, 0.02))
  skies = borderline_skies(at => {
    long = width * (1.0 + at) / 2.0
    short = long * (1.0 - blur / 2.0)
    sky_of([(long, 0.0), (-long, 0.0), (0.0, short), (0.0, -short)])
  })

  expect not skies.is_empty()
  for sky in skies {
    diagonals: List<Stretch> = [
      Stretch { a: 0, b: 1, share: -0.2 },
      Stretch { a: 2, b: 3, share: -0.09 },
    ]
    expect_found_to_the_edge(sky, blur * span_of(sky), [diagonals])
  }
}

test "a lookup finds the largest pattern that there can be, with two stars almost opposite" {
  sky = sky_of([(-90.0, 0.0), (each(80.0, 89.0, 89.99), 0.0), (10.0, 40.0), (-20.0, -30.0)])
  expect_found_to_the_edge(sky, radius, [[Stretch { a: 0, b: 2, share: -0.5 }]])
}

// Looks up the one quad of a glimpse that has a range.
fn matches_in_range(sky: Sky, index: Index, view: Glimpse) -> List<Match> {
  look_up(view.directions(), Matcher.new(Projection.new(view), any_order), sky, index)
}

// The patterns that a full scan finds for four spots, with this camera.
fn scan(plain: PlainIndex, camera: Camera, spots: [Spot]) -> List<List<u32>> {
  points = quads.corners([0, 1, 2, 3], camera.directions_of(spots))
  plain_solver.matches(points, camera.match_radius(), plain)
    .filter_map(ways => ways.first()?.stars.sorted())
}

// The sky has the stars in view, and near copies of them at other sizes, which may or may not
// match.
test "with a range, a lookup finds just what full scans find across it, and each pattern once" {
  (low, jitter) = (each(0.1, 12.0, 35.0, 60.0), each(0.1, 0.5, 4.0))
  range = FieldRange { low, high: 2.0 * low }
  var rng = random.new(1), found = 0, missed = 0
  for width in [60.0, 60.0, 250.0, 250.0, 600.0] {
    spots = samples.four_spots(width, edit rng)
    sky = Sky.parse(
      List
        .filled_by(60, _ => {
          blur = 1.5 * jitter * rng.float()
          moved = spots.map(spot => Spot {
            x: spot.x + blur * rng.normal(),
            y: spot.y + blur * rng.normal(),
          })

          samples.stars_behind(
            moved,
            Orientation.tumbled(edit rng),
            (low * (0.9 + 1.2 * rng.float())).clamp(0.1, 120.0),
          )
        })
        .join("")
    )

    (index, plain) = (Index.build(sky, 5), PlainIndex.new(sky, 5))
    view = Glimpse { camera: Camera { field_of_view: low, jitter }, spots }.stated_as(range)
    matches = matches_in_range(sky, index, view)
    patterns = Set.of(matches.map(each => each.stars.sorted()))
    expect patterns.size == matches.size
    for step in 0..=300 {
      camera = Camera { field_of_view: low * (1.0 + F64(step) / 300.0), jitter }
      expect scan(plain, camera, spots).all(pattern => patterns.has(pattern))
    }

    for each in matches {
      field_of_view = each.field_of_view
      expect field_of_view.is_near(range.nearest(field_of_view), 1e-12)
      camera = Camera { field_of_view: range.nearest(field_of_view), jitter: jitter + 1e-4 }
      expect scan(plain, camera, spots).has(each.stars.sorted())
      seen = camera.directions_of(spots)
      expect each.pairs().all(pair => {
        distance(each.orientation.to_sky(seen[pair.spot]), sky.stars[pair.star])
          <= camera.match_radius()
      })
    }

    found += matches.size
    missed += max(60 - matches.size, 0)
  }

  expect found > 10 and missed > 10
}

// Each spot is moved for as long as a full scan still finds the pattern at the true field of view.
// That leaves just a sliver of the range in which it does, or one of its ends.
test "with a range, a lookup finds a pattern that's at the edge of tolerance" {
  (truth, jitter) = (each(0.2, 15.0, 60.0, 90.0, 120.0), each(0.0, 0.5, 3.0))
  camera = Camera { field_of_view: truth, jitter }
  ranges = [(0.5, 1.0), (0.7, 1.3), (1.0, 2.0), (1.0, 1.000001)].filter_map(((low, high)) => {
    FieldRange.parse("{low * truth}", "{high * truth}")
  })

  var rng = random.new(1)
  for width in [120.0, 120.0, 400.0, 400.0, 1024.0] {
    exact = samples.four_spots(width, edit rng)
    sky = Sky.parse(samples.stars_behind(exact, Orientation.tumbled(edit rng), truth))
    (index, plain) = (Index.build(sky, 3), PlainIndex.new(sky, 3))
    if scan(plain, camera, exact).is_empty() { continue }
    for round in 0..12 {
      // The first two rounds only change the size.
      pulls = exact.map(spot => {
        outward = (F64(2 * round) - 1.0) * 0.4
        if round < 2 {
          (outward * (spot.x - exact[0].x), outward * (spot.y - exact[0].y))
        } else {
          (80.0 * rng.normal(), 80.0 * rng.normal())
        }
      })

      [amount, _] = boundary(amount => {
        amount < 1.0 and not scan(plain, camera, pulled(exact, pulls, amount)).is_empty()
      })

      for range in ranges {
        view = Glimpse { camera, spots: pulled(exact, pulls, amount) }.stated_as(range)
        expect matches_in_range(sky, index, view).size == 1
      }
    }
  }
}

fn pulled(spots: [Spot], pulls: [(F64, F64)], amount: F64) -> List<Spot> {
  List.filled_by(4, i => Spot {
    x: spots[i].x + amount * pulls[i].0,
    y: spots[i].y + amount * pulls[i].1,
  })
}

test "with a range, a square fits four ways round and a rectangle two, though they vote once" {
  ((x, y), count) = each(((100.0, 100.0), 4), ((200.0, 100.0), 2))
  truth = each(15.0, 100.0)
  spots = [(x, y), (x, -y), (-x, y), (-x, -y)].map(((a, b)) => Spot { x: 512.0 + a, y: 512.0 + b })
  var rng = random.new(1)
  sky = Sky.parse(samples.stars_behind(spots, Orientation.tumbled(edit rng), truth))
  view = Glimpse { camera: Camera { field_of_view: truth, jitter: 0.5 }, spots }.stated_as(
    FieldRange { low: 0.6 * truth, high: 1.1 * truth }
  )
  [found] = matches_in_range(sky, Index.build(sky, 3), view) else panic("it votes once")
  matcher = Matcher.new(Projection.new(view), any_order)
  expect matcher.ways_round(found, found.stars, sky.stars).size == count
}

// The longer diagonal is seen nearly two radii short, which makes the other one the widest pair.
test "with a range, a lookup finds a near square that's too large for all but its upper end" {
  truth = each(0.3, 15.0, 100.0)
  camera = Camera { field_of_view: truth, jitter: 0.5 }
  [stars, spots] = [(60.0, 60.0 - 0.45 * 1.95), (60.0 - 0.95 * 1.95, 60.0 - 0.9 * 1.95)].map(
    ((x, y)) => {
      [(x, 0.0), (-x, 0.0), (0.0, y), (0.0, -y)].map(((a, b)) => Spot {
        x: 512.0 + a,
        y: 512.0 + b,
      })
    }
  ) else panic("there are two")

  var rng = random.new(1)
  sky = Sky.parse(samples.stars_behind(stars, Orientation.tumbled(edit rng), truth))
  view = Glimpse { camera, spots }.stated_as(FieldRange { low: 0.99 * truth, high: truth })
  expect scan(PlainIndex.new(sky, 3), camera, spots).size == 1
  expect matches_in_range(sky, Index.build(sky, 3), view).size == 1
}
