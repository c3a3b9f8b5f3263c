// The stars around each spot of a glimpse. A check puts the same spots in nearly the same places
// several times over, so it looks a little further than it needs to, and remembers what it saw.

import vectors { vec3 }
import ./grid { Gathered, Grid }
import ./sky { Direction }

// A spot may move by this much of the reach before it needs another look.
const leeway = 0.25

// Where a spot was, and which part of `stars` was around it.
type Look { center: Direction, first: Size = 0, end: Size = 0, is_crowded: Bool = false }

pub type Surroundings {
  reach: F64 = 0.0,
  looks: List<Look> = [],
  stars: List<u32> = [],
  // These are working space: the spots that have moved, and the stars in the cells near them.
  moved: List<Size> = [],
  nearby: Gathered = Gathered.new(),
}

pub fn Surroundings.new() -> Surroundings { Surroundings {} }

pub fn Surroundings.forget(edit self) {
  @looks.clear()
  @stars.clear()
}

// Takes another look around each of the chosen spots that needs it. `places` has an item for each
// spot. Each stage is a loop of its own, so that its loads don't wait for one another.
pub simd fn Surroundings.update(
  edit self,
  grid: Grid,
  chosen: [Size],
  places: [Direction],
  reach: F64,
) {
  if reach != @reach { @forget() }
  @reach = reach
  @looks.grow_to(places.size, Look { center: vec3(F64.infinity(), 0.0, 0.0) })

  @moved.grow_to(chosen.size, 0)
  var moved = 0
  for spot in chosen {
    @moved[moved] = spot
    moved += Int((places[spot] - @looks[spot].center).length_squared() > (leeway * reach).powi(2))
  }

  // The hundredth is for rounding.
  far = (1.01 + leeway) * reach
  @nearby.clear()
  for spot in @moved[..moved] {
    first = @nearby.size
    is_crowded = not grid.gather(places[spot], far, edit @nearby)
    @looks[spot] = Look { center: places[spot], first, end: @nearby.size, is_crowded }
  }

  for star in @nearby.numbers() { grid.points.prefetch(star) }

  var kept = @stars.size
  @stars.grow_by(@nearby.size, 0)
  for spot in @moved[..moved] {
    edit look = @looks[spot]
    first = kept
    for star in @nearby.numbers()[look.first..look.end] {
      @stars[kept] = star
      kept += Int((grid.points[star] - look.center).length_squared() < far * far)
    }

    (look.first, look.end) = (first, kept)
  }

  @stars.truncate(kept)
}

// Returns all the stars within reach of a spot's latest place, among others, or none in a crowd.
pub inline fn Surroundings.of_spot(self, spot: Size) -> [u32]? {
  look = @looks[spot]
  if look.is_crowded { none } else { @stars[look.first..look.end] }
}
