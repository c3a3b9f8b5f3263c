// Finds the spots of a glimpse that are in clusters. Any guess that lays those over a cluster of
// stars hits a lot of them, so they're poor evidence, and would drown out the other spots.
//
// This doesn't look at where a guess puts them, so leaving them out can't favor a wrong one.

import ./sky { Direction }

// A spot's company is the spots within this many match radii of it, including itself.
const company_radii = 8.0

// Outside a cluster, that's at most this many, plus three times what an even sky would put there.
const spare_company = 8

// Returns their numbers, in order.
pub fn clustered_spots(spots: [Direction], radius: F64, star_count: Size) -> List<Size> {
  // A circle of radius r is r²/4 of the sphere.
  reach = company_radii * radius
  usual = F64(star_count) * reach * reach / 4.0
  limit = spare_company + (3.0 * usual).floor().to_int_clamped(0, spots.size)

  // Only the spots in a strip across the view can be within reach.
  order = spots.sorted_indexes((a, b) => a.y < b.y)
  var found = List<Size>(), first = 0
  for number in order {
    spot = spots[number]
    while spots[order[first]].y < spot.y - reach { first += 1 }
    var company = 0
    for other in order[first..] {
      if company > limit or spots[other].y > spot.y + reach { break }
      company += Int((spots[other] - spot).length_squared() < reach * reach)
    }

    if company > limit { found.push(number) }
  }

  found.sort()
  found
}
