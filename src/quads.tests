import ./plain_index
import ./samples { Oddity, odd_sky, random_sky }
import ./sky { Sky, distance }

type FewStars = Int where 0 <= it <= 25
type FewNeighbors = Int where 3 <= it <= 7

fn quads_at(neighborhoods: Neighborhoods, anchor: u32) -> List<Quad> {
  var found = List<Trio>()
  neighborhoods.list_trios(anchor, edit found)
  found.map(trio => quad_of(anchor, neighborhoods.row(anchor), trio))
}

// Each quad is sorted, so that two with the same stars are equal.
fn all_quads(points: [Direction], count: NeighborCount) -> List<List<Int>> {
  neighborhoods = Neighborhoods.of_stars(Grid.new(points), count)
  List
    .filled_by(points.size, anchor => quads_at(neighborhoods, u32(anchor)))
    .flatten()
    .map(quad => quad.map(number => Int(number)).sorted())
}

fn plain_quads(points: [Direction], count: Size) -> Set<List<Int>> {
  var quads = Set<List<Int>>()
  for anchor, point in points {
    others = List.filled_by(points.size, i => i).filter(i => i != anchor)
    by_distance = others.sorted_by(i => distance(point, points[i]))
    nearest = by_distance.first_items(count)
    for a in nearest {
      for b in nearest {
        for c in nearest {
          if a < b < c { quads.add([anchor, a, b, c].sorted()) }
        }
      }
    }
  }

  quads
}

test "each star is grouped with every three of its neighbors, and no group comes twice" (
  stars: FewStars,
  count: FewNeighbors,
  seed: Int,
) {
  points = random_sky(stars, seed).stars
  expect all_quads(points, count).sorted() == plain_quads(points, count).keys().sorted()
}

test "with the most neighbors, every four of 33 stars are a group" {
  expect all_quads(random_sky(33, 1).stars, 32).size == 33 * 32 * 31 * 30 / 24
}

test "stars in the same place still make groups of four different stars" {
  quads = all_quads(Sky.parse("1 2\n".repeat(20)).stars, 4)
  expect quads.size > 0 and Set.of(quads).size == quads.size
  expect quads.all(quad => Set.of(quad).size == 4)
}

// The points are taken both as a sky's stars and as a glimpse's spots.
fn compare_with_plain(points: [Direction], count: NeighborCount) {
  rows = plain_index.rows_of(points, count)
  of_stars = Neighborhoods.of_stars(Grid.new(points), count)
  var of_spots = SpotNeighborhoods.new(points, count)
  for anchor in reverse 0..points.size {
    of_spots.prepare(points, u32(anchor))
    expected = plain_index.quads_at(rows, u32(anchor))
    expect quads_at(of_stars, u32(anchor)) == expected
    expect quads_at(of_spots.known, u32(anchor)) == expected
  }
}

test "the groups come in the plain version's order, even where stars tie" (
  oddity: Oddity,
  stars: u8,
  count: FewNeighbors,
  seed: Int,
) {
  compare_with_plain(odd_sky(oddity, stars, seed).stars, count)
}

test "the groups come in the plain version's order with many stars, or many neighbors" {
  (stars, count) = each((1100, 4), (300, 11), (36, 20))
  compare_with_plain(random_sky(stars, 1).stars, count)
}
