import math
import ./grid { Grid }
import ./samples { Feature, sky_with }

const radius = 0.0005

// A spot on the equator hits any star that's within a radius on either side of it.
test "luck along a line is about what the line gives, and next to none among scattered stars" {
  chance = 1.0 - (1.0 - 2.0 * radius / math.tau).powi(1000)
  (feature, expected) = each((Feature.belt(1000, 0.0, 0.0), chance), (Feature.field(1000), 0.0))
  stars = sky_with([feature], 1).stars
  grid = Grid.new(stars)
  var pairer = Pairer.new(grid), total = 0.0
  for at in sky_with([:belt(500, 0.0, 0.0)], 2).stars {
    total += luck_on_a_line(pairer.offsets_around(at, line_sample), radius)
  }

  expect (total / 500.0).is_near(expected, 0.2 * expected + 1e-5)
}
