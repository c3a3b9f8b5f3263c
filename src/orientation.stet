// Which way the craft is pointing, and how to work that out from stars that it has recognized.

import random
import vectors { Vec3, vec3 }
import extra/space { Mat3, Quat }
import ./sky { Direction }

// The rotation from the camera's axes (x forward, y left and z up) to the sky's.
pub type Orientation { rotation: Quat<F64> }

// In degrees. With no roll, north is up. A positive roll turns the camera clockwise.
pub data Angles { right_ascension: F64, declination: F64, roll: F64 }

// Where the camera saw a star, and where that star is in the sky.
pub data Sighting { seen: Direction, star: Direction }

pub fn Angles.to_fixed(self, places: Int) -> Text {
  "ra {angle_text(@right_ascension, places)} dec {angle_text(@declination, places)}"
    + " roll {angle_text(@roll, places)}"
}

// An angle that's a hair under 0 or 360 would otherwise print as -0.0000 or 360.0000.
fn angle_text(degrees: F64, places: Int) -> Text {
  rounded = degrees.round_to(places)
  (if rounded == 0.0 or rounded == 360.0 { 0.0 } else { rounded }).to_fixed(places)
}

pub fn Orientation.of(angles: Angles) -> Orientation {
  yaw = angles.right_ascension.to_radians()
  pitch = -angles.declination.to_radians()
  Orientation { rotation: Quat.from_euler(:zyx, yaw, pitch, angles.roll.to_radians()) }
}

pub fn Orientation.angles(self) -> Angles {
  (yaw, pitch, roll) = @rotation.to_euler(:zyx)
  Angles {
    right_ascension: yaw.to_degrees().floor_mod(360.0),
    declination: -pitch.to_degrees(),
    roll: roll.to_degrees().floor_mod(360.0),
  }
}

// Every orientation is equally likely.
pub fn Orientation.tumbled(edit rng: random.Rng) -> Orientation {
  Orientation.of(Angles {
    right_ascension: 360.0 * rng.float(),
    declination: (2.0 * rng.float() - 1.0).asin().to_degrees(),
    roll: 360.0 * rng.float(),
  })
}

pub fn Orientation.to_sky(self, seen: Direction) -> Direction { @rotation.rotate(seen) }

pub simd fn Orientation.all_to_sky(self, seen: [Direction]) -> List<Direction> {
  claim result.size == seen.size
  claim every at, each in seen { identical(result[at], @to_sky(each)) }

  seen.map(each => @to_sky(each))
}

pub fn Orientation.to_camera(self, star: Direction) -> Direction {
  @rotation.inverse().rotate(star)
}

// Returns the orientation that lines up two sightings, sharing any error equally between them.
// Returns none if they're in the same place or opposite, since the craft could then roll freely.
pub fn Orientation.through(a: Sighting, b: Sighting) -> Orientation? {
  camera_axes = try axes_of_pair(a.seen, b.seen)
  sky_axes = try axes_of_pair(a.star, b.star)
  Orientation { rotation: try Quat.from_mat3(sky_axes.times(camera_axes.transpose())) }
}

fn axes_of_pair(a: Direction, b: Direction) -> Mat3<F64>? {
  middle = try (a + b).normalize()
  along = try (a - b).normalize()
  Mat3 { x: middle, y: along, z: middle.cross(along) }
}

// Returns the least-squares fit to the sightings, starting from this orientation, which has to be
// within a few degrees of it. Returns none if they don't settle the roll.
pub fn Orientation.refined(self, sightings: [Sighting]) -> Orientation? {
  // Each step about squares the error, so three leave far less than any camera's jitter.
  var best = self
  for _ in 0..3 { best = try best.stepped_toward(sightings) }
  best
}

// One Gauss-Newton step. Think of a spring from each sighting to its star: the step is the turn
// that balances them.
fn Orientation.stepped_toward(self, sightings: [Sighting]) -> Orientation? {
  (torque, stiffness) = @springs(sightings)
  turn = Quat.from_rotation_vector((try stiffness.inverse()).apply(torque))
  Orientation { rotation: try turn.times(@rotation).normalize() }
}

// Returns the springs' torque and stiffness.
inline fn Orientation.springs(self, sightings: [Sighting]) -> (Vec3<F64>, Mat3<F64>) {
  var torque = Vec3<F64>.zero(), diagonal = Vec3<F64>.zero(), beside = Vec3<F64>.zero()
  for sighting in sightings {
    at = @to_sky(sighting.seen)
    torque += at.cross(sighting.star)
    diagonal += vec3(1.0 - at.x * at.x, 1.0 - at.y * at.y, 1.0 - at.z * at.z)
    beside -= vec3(at.y * at.z, at.x * at.z, at.x * at.y)
  }

  // Each spring adds the identity less `at` times its transpose, which is symmetric.
  stiffness = Mat3 {
    x: vec3(diagonal.x, beside.z, beside.y),
    y: vec3(beside.z, diagonal.y, beside.x),
    z: vec3(beside.y, beside.x, diagonal.z),
  }

  (torque, stiffness)
}

// One Gauss-Newton step in the logarithm of the camera's pixel angle, from an orientation that's
// refined already. Returns none if the sightings don't settle it.
pub fn Orientation.best_zoom(self, sightings: [Sighting]) -> F64? {
  var pull = 0.0, resistance = 0.0, twist = Vec3<F64>.zero()
  for Sighting { seen, star } in sightings {
    // This is how fast a zoom moves the sighting, which is straight out from the view's center.
    outward = vec3(-seen.y * seen.y - seen.z * seen.z, seen.x * seen.y, seen.x * seen.z)
    (at, drift) = (@to_sky(seen), @to_sky(outward.scale(seen.x)))
    pull += drift.dot(star - at)
    resistance += drift.length_squared()
    twist += at.cross(drift)
  }

  // Stars to one side of the view drift together, and the craft can turn to follow them.
  (_, stiffness) = @springs(sightings)
  resistance -= twist.dot((try stiffness.inverse()).apply(twist))
  if resistance > 0.0 { pull / resistance } else { none }
}

// The size in radians of the one turn that takes this orientation to the other.
pub fn Orientation.angle_to(self, other: Orientation) -> F64 {
  other.rotation.times(@rotation.inverse()).to_rotation_vector().length()
}

// Returns this orientation's place in a grid whose cells are about `width` radians across.
pub fn Orientation.cell(self, width: F64) -> [Int; 3] {
  turn = @rotation.to_rotation_vector()
  [steps(turn.x, width), steps(turn.y, width), steps(turn.z, width)]
}

fn steps(angle: F64, width: F64) -> Int {
  (angle / width).floor().to_int() else panic("a turn is at most pi")
}
