// A glimpse's spots as directions, at one of the fields of view that it allows. With a range, a fit
// to some stars moves the field of view, and the directions and the match radius move with it.

import ./camera { Camera, FieldOfView, field_for }
import ./glimpse { Glimpse }
import ./orientation { Orientation, Sighting }
import ./sky { Direction }

// A fit has settled when its next zoom would be smaller than this, which is after a few steps.
const least_zoom = 1e-10
const max_zooms = 20

// The number of a spot, and of the star that it turned out to be.
pub data Pair { spot: Size, star: u32 }

// Each check has its own copy, which is cheap, since the lists are shared.
pub type Projection {
  pub readonly glimpse: Frozen<Glimpse>,
  pub readonly camera: Camera,
  pub readonly spots: Frozen<List<Direction>>,
  pub readonly radius: F64,
}
  claim @glimpse.allows(@camera)
  claim identical(@spots.value, @camera.directions_of(@glimpse.spots))
  claim identical(@radius, @camera.match_radius())

pub fn Projection.new(glimpse: Glimpse) -> Projection {
  camera = glimpse.camera
  Projection {
    glimpse: Frozen.of(glimpse),
    camera,
    spots: Frozen.of(glimpse.directions()),
    radius: camera.match_radius(),
  }
}

// Moves to the nearest field of view to this that the glimpse allows.
pub fn Projection.move_to(edit self, degrees: F64) {
  range = @glimpse.range else return
  @camera.field_of_view = range.nearest(degrees)
  @spots = Frozen.of(@camera.directions_of(@glimpse.spots))
  @radius = @camera.match_radius()
}

// Returns the least-squares fit to the pairs, starting from a guess that's close. With a range, it
// also moves to the field of view that fits best. Returns none if the pairs don't settle them.
pub fn Projection.fit(
  edit self,
  guess: Orientation,
  pairs: [Pair],
  stars: [Direction],
) -> Orientation? {
  range = @glimpse.range else return guess.refined(pairs.map(pair => Sighting {
    seen: @spots[pair.spot],
    star: stars[pair.star],
  }))

  (orientation, degrees) =
    try best_fit(@glimpse, (range.low, range.high), guess, @camera.field_of_view, pairs, stars)
  @move_to(degrees)
  orientation
}

// Returns the orientation, and the field of view between the two ends, that together fit the
// pairs best. Returns none if the pairs don't settle them.
pub fn best_fit(
  glimpse: Glimpse,
  ends: (FieldOfView, FieldOfView),
  guess: Orientation,
  degrees: F64,
  pairs: [Pair],
  stars: [Direction],
) -> (Orientation, FieldOfView)? {
  require ends.0 <= ends.1

  (low, high) = ends
  var orientation = guess, next = degrees.clamp(low, high), zooms = 0
  loop {
    camera = Camera { ..glimpse.camera, field_of_view: next }
    lens = camera.lens()
    sightings = pairs.map(pair => {
      Sighting { seen: lens.direction_of(glimpse.spots[pair.spot]), star: stars[pair.star] }
    })

    orientation = try orientation.refined(sightings)
    next =
      field_for(lens.pixel_angle * (try orientation.best_zoom(sightings)).exp()).clamp(low, high)
    zooms += 1
    if next.is_near(camera.field_of_view, least_zoom * next) or zooms == max_zooms {
      return (orientation, camera.field_of_view)
    }
  }
}
