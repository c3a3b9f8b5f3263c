import vectors { vec3 }
import ./samples { random_sky }

fn check_against_a_scan(grid: Grid, center: Direction, radius: F64) {
  var visits = List.filled(grid.points.size, 0)
  var found = Gathered.new()
  expect grid.gather(center, radius, edit found, u32.max_value())
  for number in found.numbers() { visits[number] += 1 }
  for number, point in grid.points {
    expect Int(sky.distance(point, center) <= radius) <= visits[number] <= 1
  }
}

test "every star within the radius is visited, and none twice" (count: u8, seed: Int) {
  points = random_sky(count, seed).stars
  for center in random_sky(3, seed +% 1).stars {
    for radius in [0.05, 0.3, 1.0, 2.0, 50.0] {
      check_against_a_scan(Grid.new(points), center, radius)
    }
  }
}

test "stars on the edges and corners of the faces are found" {
  steps = [-1.0, -0.999, 0.0, 1.0]
  points =
    steps.flat_map(x => steps.flat_map(y => steps.filter_map(z => vec3(x, y, z).normalize())))
  grid = Grid.new(points)
  for center in points {
    for radius in [0.0, 0.001, 0.8] { check_against_a_scan(grid, center, radius) }
  }
}

test "a crowd is only gathered on request" {
  points = List.filled(100, vec3(1.0, 0.0, 0.0))
  var found = Gathered.new()
  expect not Grid.new(points).gather(points[0], 0.01, edit found)
  check_against_a_scan(Grid.new(points), points[0], 0.01)
}
