import ./orientation { Angles }
import ./samples { random_sky }
import ./sky { Sky }

const no_faults = Faults { missing: 0.0, specks: 0 }

fn view(sky: Sky, jitter: Jitter, faults: Faults) -> List<Spot> {
  var rng = random.new(1)
  ahead = Orientation.of(Angles { right_ascension: 0.0, declination: 0.0, roll: 0.0 })
  Glimpse.simulate(sky.stars, ahead, Camera { field_of_view: 90.0, jitter }, faults, edit rng).spots
}

test "east is to the left and north is up, and what's outside the view isn't seen" {
  [east] = view(Sky.parse("30 0\n46 0\n180 0\n"), 0.0, no_faults) else panic("one is in view")
  expect east.x.is_near(216.397, 0.001) and east.y.is_near(512.0, 0.001)

  [north] = view(Sky.parse("0 30\n0 -46\n"), 0.0, no_faults) else panic("one is in view")
  expect north.x.is_near(512.0, 0.001) and north.y.is_near(216.397, 0.001)
}

test "stars go missing and specks appear, as often as was asked" {
  sky = random_sky(6000, 1)  // The view is a sixth of the sphere.
  all = view(sky, 0.0, no_faults).size
  expect 900 < all < 1100
  expect 0.7 < F64(view(sky, 0.0, Faults { missing: 0.25, specks: 0 }).size) / F64(all) < 0.8
  expect view(sky, 0.0, Faults { missing: 0.0, specks: 7 }).size == all + 7
  expect view(sky, 0.0, Faults { missing: 1.0, specks: 7 }).size == 7
}

test "jitter is a standard deviation along each axis" {
  spots = view(Sky.parse("0 0\n".repeat(2000)), 3.0, no_faults)
  expect (spots.sum(spot => (spot.x - 512.0).powi(2)) / 2000.0).sqrt().is_near(3.0, 0.2)
  expect (spots.sum(spot => (spot.y - 512.0).powi(2)) / 2000.0).sqrt().is_near(3.0, 0.2)
}

test "any simulated glimpse can be read back" (camera: Camera, specks: u8, seed: Int) {
  var rng = random.new(seed)
  truth = Orientation.tumbled(edit rng)
  faults = Faults { missing: 0.0, specks }
  written = Glimpse.simulate(random_sky(50, seed).stars, truth, camera, faults, edit rng)

  back = Glimpse.parse(written.file_text())
  expect back.camera == camera and back.spots.size == written.spots.size
  for at, spot in written.spots {
    expect back.spots[at].x.is_near(spot.x, 0.001) and back.spots[at].y.is_near(spot.y, 0.001)
  }
}

test "a bad line is refused, with its number" {
  expect Glimpse.parse("") fails lines.BadLine { number: 1, .. }
  expect Glimpse.parse("fov 15\n") fails lines.BadLine { number: 2, .. }
  expect Glimpse.parse("jitter 1\nfov 15\n") fails lines.BadLine { number: 1, .. }
  expect Glimpse.parse("fov 0\njitter 1\n") fails lines.BadLine { number: 1, .. }
  expect Glimpse.parse("fov 15\njitter -1\n") fails lines.BadLine { number: 2, .. }

  spot = each("1", "1 2 3", "-1 5", "5 1025", "nan 1")
  expect Glimpse.parse("fov 15\njitter 1\n{spot}\n") fails lines.BadLine { number: 3, .. }
}

test "a range reads back, and leaves no trace of the true field of view" (
  range: FieldRange,
  camera: Camera,
) {
  stated = Glimpse { camera, spots: [] }.stated_as(range)
  expect stated.range == range and Glimpse.parse(stated.file_text()) == stated
}

test "a range may reach each of its limits" {
  (low, high) = each((0.1, 0.2), (60.0, 120.0), (0.15, 0.3), (15.0, 15.000001))
  expect Glimpse.parse("fov {low} to {high}\njitter 1\n").range == FieldRange { low, high }
}

test "the stars in view give the same glimpse as the whole sky" (camera: Camera, seed: Int) {
  stars = random_sky(300, seed).stars
  var rng = random.new(seed)
  truth = Orientation.tumbled(edit rng)
  faults = Faults { missing: 0.2, specks: 2 }
  for seen in [camera, Camera { field_of_view: 40.0, jitter: 1.0 }] {
    var twin = copy rng
    expect Glimpse.simulate(
      stars_in_view(Grid.new(stars), truth, seen),
      truth,
      seen,
      faults,
      edit rng,
    ) == Glimpse.simulate(stars, truth, seen, faults, edit twin)
  }
}
