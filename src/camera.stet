// A pinhole camera with a square sensor.

import vectors { vec3 }
import ./sky { Direction }

pub const sensor_pixels = 1024.0

// In degrees, from edge to edge. A sky file's positions are too coarse for a narrower camera, and a
// pinhole stretches the edges of a wider one too far.
pub const narrowest_field = 0.1
pub const widest_field = 120.0

pub type FieldOfView = F64
  where narrowest_field <= it <= widest_field, "has to be from 0.1 to 120 degrees"

// This is enough decimals to tell any two fields of view apart.
const max_places = 18

pub const range_limits = "with both from 0.1 to 120, and HIGH more than LOW and at most twice it"

// What's known of a field of view that's only roughly known. Both ends are included.
pub data FieldRange { low: FieldOfView, high: FieldOfView } where low < high <= 2.0 * low

pub FieldRange is Shown {
  fn text(self) -> Text { "{@low}:{@high}" }
}

pub FieldRange is FromText {
  misfit = "has to be LOW:HIGH, {range_limits}"

  fn read(text: Str) -> FieldRange? {
    (low, high) = text.cut(':')
    FieldRange.parse(low, try high)
  }
}

pub fn FieldRange.parse(low_text: Str, high_text: Str) -> FieldRange? {
  low = try FieldOfView.of(try low_text.to_float())
  high = try FieldOfView.of(try high_text.to_float())
  if low < high <= 2.0 * low { FieldRange { low, high } } else { none }
}

pub fn FieldRange.middle(self) -> FieldOfView { (@low + @high) / 2.0 }
pub fn FieldRange.nearest(self, degrees: F64) -> FieldOfView { degrees.clamp(@low, @high) }

// Rounds a field of view to the nearest number with this many decimals that's in the range. It gets
// more decimals if the range has no such number.
pub fn FieldRange.to_fixed(self, degrees: FieldOfView, places: Int) -> Text {
  require @low <= degrees <= @high
  claim result.to_float() is some(told) and @low <= told <= @high

  for decimals in places..=max_places {
    step = 0.1.powi(decimals)
    for near in [degrees, degrees - step, degrees + step] {
      text = near.to_fixed(decimals)
      if text.to_float() is some(told) and @low <= told <= @high { return text }
    }
  }

  panic("with enough decimals, a number reads back as itself")
}

// The standard deviation of a spot's position along each axis, in pixels.
pub type Jitter = F64 where 0.0 <= it <= sensor_pixels, "has to be from 0 to 1024 pixels"

pub data Camera { field_of_view: FieldOfView, jitter: Jitter }

// A point of light, in pixels from the sensor's top left corner.
pub data Spot { x: F64, y: F64 }

pub const corners: [Spot; 4] = [
  Spot { x: 0.0, y: 0.0 },
  Spot { x: sensor_pixels, y: 0.0 },
  Spot { x: 0.0, y: sensor_pixels },
  Spot { x: sensor_pixels, y: sensor_pixels },
]

pub fn Spot.is_on_sensor(self) -> Bool { 0.0 <= @x <= sensor_pixels and 0.0 <= @y <= sensor_pixels }

// The angle in radians that a pixel covers at the center of the view, where it covers the most.
pub fn Camera.pixel_angle(self) -> F64 {
  2.0 * (@field_of_view.to_radians() / 2.0).tan() / sensor_pixels
}

// The field of view, in degrees, that has this pixel angle.
pub fn field_for(pixel_angle: F64) -> F64 {
  2.0 * (pixel_angle * sensor_pixels / 2.0).atan().to_degrees()
}

// How far from its star a spot may be, in radians. Jitter leaves about 1 real spot in 450 beyond
// 3.5 standard deviations. The fifth of a pixel is for the rounding in files.
pub fn Camera.match_radius(self) -> F64 { @match_pixels() * @pixel_angle() }
pub fn Camera.match_pixels(self) -> F64 { 3.5 * @jitter + 0.2 }

// With this many decimals, rounding an orientation moves a spot by under a tenth of any match
// radius.
pub fn Camera.angle_places(self) -> Int {
  if @field_of_view >= 5.0 { 4 } else if @field_of_view >= 0.5 { 5 } else { 6 }
}

// What it takes to turn directions into spots and back. It's worked out once for a view's spots.
pub data Lens { pixel_angle: F64 }

pub fn Camera.lens(self) -> Lens { Lens { pixel_angle: @pixel_angle() } }

// Returns where light from this direction lands, which may be off the sensor, or none if it comes
// from behind.
pub inline fn Lens.spot_of(self, seen: Direction) -> Spot? {
  if seen.x <= 0.0 { return none }
  pixel = seen.x * @pixel_angle
  Spot { x: sensor_pixels / 2.0 - seen.y / pixel, y: sensor_pixels / 2.0 - seen.z / pixel }
}

pub inline fn Lens.direction_of(self, spot: Spot) -> Direction {
  pixel = @pixel_angle
  ray = vec3(1.0, (sensor_pixels / 2.0 - spot.x) * pixel, (sensor_pixels / 2.0 - spot.y) * pixel)
  ray.scale(1.0 / ray.length())
}

// Where each spot's light came from, in the camera's axes.
pub fn Camera.directions_of(self, spots: [Spot]) -> List<Direction> {
  lens = @lens()
  spots.map(spot => lens.direction_of(spot))
}

test "the field of view reaches from edge to edge, with y to the left and z at the top" {
  lens = Camera { field_of_view: 90.0, jitter: 0.0 }.lens()
  half = 0.5.sqrt()
  expect sky.distance(lens.direction_of(Spot { x: 0.0, y: 512.0 }), vec3(half, half, 0.0)) < 1e-12
  expect sky.distance(lens.direction_of(Spot { x: 512.0, y: 0.0 }), vec3(half, 0.0, half)) < 1e-12
  expect lens.spot_of(vec3(-1.0, 0.0, 0.0)) is none
}

// At 90 degrees, a pixel at the center covers 1/512 of a radian.
test "the match radius is 3.5 jitters plus 0.2 pixels, at the center of the view" {
  (jitter, pixels) = each((0.0, 0.2), (0.5, 1.95), (4.0, 14.2))
  expect Camera { field_of_view: 90.0, jitter }.match_radius().is_near(pixels / 512.0, 1e-15)
}

test "a spot's direction leads back to it" (camera: Camera, x: u8, y: u8) {
  spot = Spot { x: 4.0 * F64(x), y: 4.0 * F64(y) }
  expect camera.lens().spot_of(camera.lens().direction_of(spot)) is some(back)
    and back.x.is_near(spot.x, 1e-6)
    and back.y.is_near(spot.y, 1e-6)
}

test "a field of view is rounded to the nearest number in its range" {
  (low, high, degrees, text) = each(
    (14.0, 16.0, 15.36996, "15.3700"),
    (14.0, 15.37, 15.37, "15.3700"),
    (14.0, 15.36996, 15.36996, "15.3699"),
    (15.37004, 16.0, 15.37004, "15.3701"),
    (15.000011, 15.00002, 15.000012, "15.00002"),
    (0.10000000000000002, 0.10000000000000003, 0.10000000000000002, "0.10000000000000002"),
  )

  expect FieldRange { low, high }.to_fixed(degrees, 4) == text
}
