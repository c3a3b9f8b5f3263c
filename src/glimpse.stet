// One view through the camera. Its file describes the camera, and then has a line for each spot:
//
//     fov 15
//     jitter 0.5
//     512.25 100.75
//
// If the field of view is only roughly known, its line is like `fov 14 to 16`.

import random
import vectors { vec3 }
import sorted/numbers
import ./camera { Camera, FieldOfView, FieldRange, Jitter, Spot, range_limits, sensor_pixels }
import ./grid { Gathered, Grid }
import ./lines { Line }
import ./orientation { Orientation }
import ./sky { Direction }

// With a range, the camera has the middle of it, which is the best guess until stars are matched.
pub data Glimpse { camera: Camera, spots: List<Spot>, range: FieldRange? = none }
  where if range is some(stated) { stated.low <= camera.field_of_view <= stated.high }

// Whether this could be the camera that took the glimpse.
pub spec fn Glimpse.allows(self, camera: Camera) -> Bool {
  range = @range else return identical(camera, @camera)
  range.low <= camera.field_of_view <= range.high and identical(camera.jitter, @camera.jitter)
}

// The camera at the lower end of the range, if there is one.
pub fn Glimpse.narrowest(self) -> Camera {
  Camera { ..@camera, field_of_view: @range?.low else @camera.field_of_view }
}

// Returns the same spots, with nothing left of the field of view but the range, if there is one.
pub fn Glimpse.stated_as(take self, range: FieldRange?) -> Glimpse {
  stated = range else return self
  Glimpse {
    camera: Camera { ..@camera, field_of_view: stated.middle() },
    spots: take @spots,
    range,
  }
}

pub type Chance = F64 where 0.0 <= it <= 1.0, "has to be from 0 to 1"

// A spot's number is kept in 32 bits, as a star's is.
pub type SpeckCount = sky.StarCount

// What goes wrong with a view, besides the camera's jitter.
pub data Faults { missing: Chance, specks: SpeckCount }

// The stars have to be in the sky's order. Leaving out any that aren't in view changes nothing.
pub fn Glimpse.simulate(
  stars: [Direction],
  orientation: Orientation,
  camera: Camera,
  faults: Faults,
  edit rng: random.Rng,
) -> Glimpse {
  lens = camera.lens()
  frame = Frame.new(orientation, camera)
  var spots = List<Spot>()
  for star in stars {
    if not frame.may_hold(star) { continue }
    exact = lens.spot_of(orientation.to_camera(star)) else continue
    if not exact.is_on_sensor() or rng.chance(faults.missing) { continue }
    spot = Spot {
      x: exact.x + camera.jitter * rng.normal(),
      y: exact.y + camera.jitter * rng.normal(),
    }

    if spot.is_on_sensor() { spots.push(spot) }
  }

  for _ in 0..faults.specks {
    spots.push(Spot { x: sensor_pixels * rng.float(), y: sensor_pixels * rng.float() })
  }

  // The order mustn't give away which spots are real.
  rng.shuffle(edit spots)
  Glimpse { camera, spots }
}

// Returns the stars that are in view, and any that are a hair outside it, in the sky's order.
pub simd fn stars_in_view(
  stars: Grid,
  orientation: Orientation,
  camera: Camera,
) -> List<Direction> {
  frame = Frame.new(orientation, camera)
  corner = camera.lens().direction_of(Spot { x: 0.0, y: 0.0 })
  var near = Gathered.new()
  _ = stars.gather(frame.forward, sky.distance(corner, forward) + hair, edit near, u32.max_value())

  var found = List.filled(near.size, u32(0)), size = 0
  for number in near.numbers() {
    found[size] = number
    size += Int(frame.may_hold(stars.points[number]))
  }

  found.truncate(size)
  numbers.sort_u32s(edit found)
  found.map(number => stars.points[number])
}

const forward: Direction = vec3(1.0, 0.0, 0.0)

// This is far more than rounding can move a star.
const hair = 1e-9

// The camera's axes in the sky, and how far to the side it sees for each unit forward.
type Frame { forward: Direction, left: Direction, up: Direction, slope: F64 }

fn Frame.new(orientation: Orientation, camera: Camera) -> Frame {
  Frame {
    forward: orientation.to_sky(forward),
    left: orientation.to_sky(vec3(0.0, 1.0, 0.0)),
    up: orientation.to_sky(vec3(0.0, 0.0, 1.0)),
    slope: camera.pixel_angle() * sensor_pixels / 2.0,
  }
}

inline fn Frame.may_hold(self, star: Direction) -> Bool {
  edge = @slope * @forward.dot(star) + hair
  (@left.dot(star).abs() <= edge) & (@up.dot(star).abs() <= edge)
}

pub fn Glimpse.directions(self) -> List<Direction> { @camera.directions_of(@spots) }

pub fn Glimpse.file_text(self) -> Text {
  fov = if @range is some(range) {
    "{range.low} to {range.high}"
  } else {
    "{@camera.field_of_view}"
  }

  var text = "fov {fov}\njitter {@camera.jitter}\n"
  for spot in @spots { text.add("{spot.x.to_fixed(3)} {spot.y.to_fixed(3)}\n") }
  text
}

pub fn Glimpse.parse(text: Str) -> Glimpse {
  entries = lines.entries(text)
  [first, second, ..] = entries else fail lines.BadLine {
    number: text.lines().size + 1,
    expected: "a fov line and a jitter line",
  }

  range = parse_range(first)
  field_of_view =
    range?.middle() else parse_field_of_view(first) else fail first.is_not("fov, from 0.1 to 120")
  jitter = parse_jitter(second) else fail second.is_not("jitter, from 0 to 1024")
  spots =
    entries[2..].map(line => parse_spot(line) else fail line.is_not("x and y, from 0 to 1024"))
  Glimpse { camera: Camera { field_of_view, jitter }, spots, range }
}

// Returns none if the line isn't meant as a range.
fn parse_range(line: Line) -> FieldRange? {
  words = line.text.words().list()
  if not words.has("to") { return none }
  if words is ["fov", low, "to", high] and FieldRange.parse(low, high) is some(range) {
    return range
  }

  fail line.is_not("fov LOW to HIGH, {range_limits}")
}

fn parse_field_of_view(line: Line) -> FieldOfView? { FieldOfView.of(try line.number_named("fov")) }
fn parse_jitter(line: Line) -> Jitter? { Jitter.of(try line.number_named("jitter")) }

fn parse_spot(line: Line) -> Spot? {
  (x, y) = try line.number_pair()
  spot = Spot { x, y }
  if spot.is_on_sensor() { spot } else { none }
}
