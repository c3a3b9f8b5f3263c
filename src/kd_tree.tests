import vectors { vec3 }
import ./samples { random_sky }

// With so few places, points often tie or coincide.
type Step = Int where 0 <= it <= 3

fn place(steps: (Step, Step, Step)) -> Direction {
  vec3(F64(steps.0) - 1.5, F64(steps.1) - 1.5, F64(steps.2) - 1.5).normalize_or_zero()
}

fn check_against_a_scan(points: [Direction], center: Direction, radius: F64, count: Size) {
  tree = KdTree.new(points)
  squares = points.map(point => (point - center).length_squared())
  var found = List<Nearby>()

  tree.within(center, radius, edit found)
  expect found.map(each => Int(each.number)).sorted()
    == List.filled_by(points.size, i => i).filter(i => squares[i] < radius * radius)

  tree.nearest(center, count, edit found)
  expect found.map(each => each.distance_squared) == squares.sorted_by(x => x).first_items(count)
  expect found.all(each => each.distance_squared == squares[each.number])
  expect Set.of(found.map(each => each.number)).size == found.size
}

test "searches agree with a scan, among points that tie" (
  steps: List<(Step, Step, Step)>,
  copies: Step,
  center: (Step, Step, Step),
  radius: Step,
  count: u8,
) {
  points = steps.map(place).repeat(copies + 1)
  check_against_a_scan(points, place(center), F64(radius) * 0.7, Int(count) + 1)
}

test "searches agree with a scan, in a random sky" {
  points = random_sky(500, 1).stars
  for center in random_sky(30, 2).stars + points[..10] {
    check_against_a_scan(points, center, 0.3, 12)
  }
}
