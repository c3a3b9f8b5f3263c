import ./orientation { Angles }

fn pose_at(roll: F64, field_of_view: camera.FieldOfView) -> Pose {
  aim = Orientation.of(Angles { right_ascension: 50.0, declination: 20.0, roll })
  Pose.new(aim, Camera { field_of_view, jitter: 0.5 })
}

// The spot at the edge is half the field of view from the center, and a gap is a chord.
test "a roll or another field of view moves the edge of the view, and not its center" {
  (other, degrees) = each((pose_at(180.0, 90.0), 90.0), (pose_at(0.0, 30.0), 30.0))
  pose = pose_at(0.0, 90.0)
  expect pose.gap_to(other, Spot { x: 512.0, y: 512.0 }) < 1e-12
  expect pose.gap_to(other, Spot { x: 0.0, y: 512.0 })
    .is_near(2.0 * (degrees / 2.0).to_radians().sin(), 1e-12)
}
