import ./samples { sky_with }

test "nine spots together are a cluster, and eight aren't" {
  together = each(8, 9)
  spots = sky_with([:clusters(1, together, 0.01), :field(100)], 1).stars
  expected = List<Size>.filled_by(if together == 9 { 9 } else { 0 }, spot => spot)
  expect clustered_spots(spots, 0.0005, spots.size) == expected
}

test "an even view has no clusters, however blurred it is" {
  spots = sky_with([:field(500)], 1).stars
  expect clustered_spots(spots, each(0.001, 0.01, 0.03, 0.1, 10.0), spots.size).is_empty()
}
