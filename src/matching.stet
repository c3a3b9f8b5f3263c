// What a lookup finds: a way to lay a stored pattern over four spots.

import ./array
import ./orientation { Orientation }
import ./projection { Pair }
import ./quads { Quad }

// At this orientation and field of view, each of the spots is the star in the same place.
pub data Match { orientation: Orientation, field_of_view: F64, spots: Quad, stars: Quad }

pub fn Match.pairs(self) -> [Pair; 4] {
  array.map([0, 1, 2, 3], i => Pair { spot: @spots[i], star: @stars[i] })
}
