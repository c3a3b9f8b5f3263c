// An orientation together with its camera, which is all that it takes to put a spot in the sky.

import ./camera { Camera, Lens, Spot }
import ./orientation { Orientation }
import ./sky { Direction, distance }

pub data Pose { orientation: Orientation, lens: Lens }

pub fn Pose.new(orientation: Orientation, camera: Camera) -> Pose {
  Pose { orientation, lens: camera.lens() }
}

// How far apart the two poses put a spot, in radians.
pub fn Pose.gap_to(self, other: Pose, spot: Spot) -> F64 {
  distance(@place_of(spot), other.place_of(spot))
}

fn Pose.place_of(self, spot: Spot) -> Direction { @orientation.to_sky(@lens.direction_of(spot)) }
