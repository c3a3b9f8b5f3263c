import random
import ./camera { FieldRange, Spot }
import ./orientation { Angles }
import ./sky { distance }

const aim = Angles { right_ascension: 50.0, declination: 20.0, roll: 70.0 }

// Twelve stars in a corner of the view that's this many pixels wide, and their spots.
type Sample { glimpse: Glimpse, stars: List<Direction>, pairs: List<Pair> }

fn sample(truth: Camera, range: FieldRange?, width: F64, seed: Int) -> Sample {
  var rng = random.new(seed)
  exact = List.filled_by(12, _ => Spot { x: width * rng.float(), y: width * rng.float() })
  spots = exact.map(spot => {
    Spot { x: spot.x + truth.jitter * rng.normal(), y: spot.y + truth.jitter * rng.normal() }
  })

  Sample {
    glimpse: Glimpse { camera: truth, spots }.stated_as(range),
    stars: Orientation.of(aim).all_to_sky(truth.directions_of(exact)),
    pairs: List.filled_by(12, i => Pair { spot: i, star: u32(i) }),
  }
}

// Returns the fit, and the field of view that it moved to.
fn Sample.fit(self) -> (Orientation, FieldOfView) {
  var seen = Projection.new(@glimpse)
  best = seen.fit(Orientation.of(aim), @pairs, @stars) else panic("twelve stars will do")
  expect seen.spots.value == seen.camera.directions_of(@glimpse.spots)
  expect seen.radius == seen.camera.match_radius()
  (best, seen.camera.field_of_view)
}

fn Sample.sightings(self, field_of_view: FieldOfView) -> List<Sighting> {
  spots = Camera { field_of_view, jitter: 0.0 }.directions_of(@glimpse.spots)
  List.filled_by(12, i => Sighting { seen: spots[i], star: @stars[i] })
}

fn misfit(guess: Orientation, sightings: [Sighting]) -> F64 {
  sightings.sum(sighting => distance(guess.to_sky(sighting.seen), sighting.star).powi(2))
}

test "exact spots give the true field of view, with any camera" (seed: Int) {
  for (low, truth) in [(0.1, 0.19), (12.0, 15.37), (12.0, 12.0), (60.0, 61.0), (60.0, 120.0)] {
    range = FieldRange { low, high: 2.0 * low }
    (best, found) = sample(Camera { field_of_view: truth, jitter: 0.0 }, range, 1024.0, seed).fit()
    expect found.is_near(truth, 1e-8 * truth) and best.angle_to(Orientation.of(aim)) < 1e-8
  }
}

test "no other field of view fits jittered spots better, however the craft is turned" (seed: Int) {
  for (truth, width) in [(0.15, 1024.0), (15.0, 1024.0), (15.0, 100.0), (100.0, 300.0)] {
    range = FieldRange { low: 0.7 * truth, high: 1.2 * truth }
    stars = sample(Camera { field_of_view: truth, jitter: 0.5 }, range, width, seed)
    (best, found) = stars.fit()
    for factor in [0.99, 1.0 - 1e-6, 1.0 + 1e-6, 1.01] {
      others = stars.sightings(found * factor)
      expect best.refined(others) is some(other)
        and misfit(best, stars.sightings(found)) < misfit(other, others)
    }
  }
}

test "a best fit that's outside the range is held at the nearer end, as if that were stated" {
  (range, end) = each(
    (FieldRange { low: 14.0, high: 14.99 }, 14.99),
    (FieldRange { low: 15.1, high: 20.0 }, 15.1),
  )

  stars = sample(Camera { field_of_view: 15.0, jitter: 0.1 }, range, 1024.0, 1)
  (best, found) = stars.fit()
  expect found == end
  expect best.refined(stars.sightings(end)) is some(there) and best.angle_to(there) < 1e-12
}

test "without a range, the field of view stays as it's stated" {
  stars = sample(Camera { field_of_view: 15.0, jitter: 0.5 }, none, 1024.0, 1)
  expect stars.fit()
    == (Orientation.of(aim).refined(stars.sightings(15.0)) else panic("it fits"), 15.0)
}
