import ./sky { distance }

const forward: Direction = vec3(1.0, 0.0, 0.0)
const left: Direction = vec3(0.0, 1.0, 0.0)
const up: Direction = vec3(0.0, 0.0, 1.0)

fn pointed(right_ascension: F64, declination: F64, roll: F64) -> Orientation {
  Orientation.of(Angles { right_ascension, declination, roll })
}

// Returns sightings in a view about 10 degrees wide, each of which is off by about `noise`.
fn sightings_from(
  truth: Orientation,
  count: Size,
  noise: F64,
  edit rng: random.Rng,
) -> List<Sighting> {
  List.filled_by(count, _ => {
    exact = vec3(1.0, 0.2 * rng.float() - 0.1, 0.2 * rng.float() - 0.1).normalize_or_zero()
    seen = (exact + vec3(0.0, rng.normal(), rng.normal()).scale(noise)).normalize_or_zero()
    Sighting { seen, star: truth.to_sky(exact) }
  })
}

test "the camera looks at the position that its angles name" {
  star = sky.Sky.parse("200 -35").stars[0]
  expect distance(pointed(200.0, -35.0, each(0.0, 77.0)).to_sky(forward), star) < 1e-12
}

test "north is up, until a clockwise roll brings it to the left" {
  expect distance(pointed(40.0, 0.0, 0.0).to_camera(up), up) < 1e-12
  expect distance(pointed(40.0, 0.0, 90.0).to_camera(up), left) < 1e-12
}

test "angles read back, even at a pole" (seed: Int) {
  expect pointed(350.0, -20.5, 181.0).angles().to_fixed(4)
    == "ra 350.0000 dec -20.5000 roll 181.0000"
  expect pointed(-1e-7, -1e-7, -1e-7).angles().to_fixed(4) == "ra 0.0000 dec 0.0000 roll 0.0000"

  var rng = random.new(seed)
  for truth in [
    Orientation.tumbled(edit rng),
    pointed(10.0, 90.0, 20.0),
    pointed(10.0, -90.0, 20.0),
  ] {
    expect Orientation.of(truth.angles()).angle_to(truth) < 1e-7
  }
}

test "two exact sightings give the orientation" (seed: Int) {
  var rng = random.new(seed)
  truth = Orientation.tumbled(edit rng)
  sightings = sightings_from(truth, 2, 0.0, edit rng)
  expect Orientation.through(sightings[0], sightings[1]) is some(found)
    and found.angle_to(truth) < 1e-9
}

test "one star doesn't give an orientation, however often it's seen" {
  sighting = Sighting { seen: forward, star: forward }
  expect Orientation.through(sighting, sighting) is none
  expect pointed(0.0, 0.0, 0.0).refined([sighting, sighting]) is none
}

test "no small turn improves on a refined orientation" (seed: Int) {
  var rng = random.new(seed)
  truth = Orientation.tumbled(edit rng)
  sightings = sightings_from(truth, 30, 1e-4, edit rng)
  best = turned(truth, vec3(0.002, -0.001, 0.003)).refined(sightings) else panic("30 stars will do")
  for axis in [forward, left, up, -forward, -left, -up] {
    expect misfit(best, sightings) < misfit(turned(best, axis.scale(2e-5)), sightings)
  }
}

fn turned(start: Orientation, turn: Vec3<F64>) -> Orientation {
  Orientation { rotation: Quat.from_rotation_vector(turn).times(start.rotation) }
}

fn misfit(guess: Orientation, sightings: [Sighting]) -> F64 {
  sightings.sum(sighting => distance(guess.to_sky(sighting.seen), sighting.star).powi(2))
}

fn plain_step(start: Orientation, sightings: [Sighting]) -> Orientation? {
  var torque = Vec3<F64>.zero(), stiffness = Mat3<F64>.from_scale(Vec3.zero())
  for sighting in sightings {
    at = start.to_sky(sighting.seen)
    torque += at.cross(sighting.star)
    stiffness += Mat3.identity() - Mat3 { x: at.scale(at.x), y: at.scale(at.y), z: at.scale(at.z) }
  }

  turn = Quat.from_rotation_vector((try stiffness.inverse()).apply(torque))
  Orientation { rotation: try turn.times(start.rotation).normalize() }
}

test "a step is exactly the plain version's" (seed: Int, count: u8) {
  var rng = random.new(seed)
  truth = Orientation.tumbled(edit rng)
  sightings = sightings_from(truth, count, 1e-3, edit rng)
  expect truth.stepped_toward(sightings) == plain_step(truth, sightings)
}
