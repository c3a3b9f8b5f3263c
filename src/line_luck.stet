// A wrong guess that lays a line of spots along a line of stars hits more of them than the crowding
// around them would suggest.

import vectors { Vec3 }
import ./luck { crowd_radii }
import ./orientation { Orientation }
import ./pairer { Pairer, Tally }
import ./sky { Direction }

// A line of stars through a spot is looked for among this many of the nearest.
const line_sample = 9

// Whether the tally has too many stars for that. `spots` are all those that were tried.
pub fn is_beaten(
  edit pairer: Pairer,
  tally: Tally,
  orientation: Orientation,
  spots: [Direction],
  radius: F64,
) -> Bool {
  // A line gives a hit for every `crowd_radii` near misses. Most fixes beat that with room to
  // spare.
  if luck.is_enough(tally.pairs.size, 2.0 * (F64(tally.near_misses) / crowd_radii + 1.0)) {
    return true
  }

  var lucky_hits = 0.0
  for at in orientation.all_to_sky(spots) {
    lucky_hits += luck_on_a_line(pairer.offsets_around(at, line_sample), radius)
  }

  luck.is_enough(tally.pairs.size, lucky_hits)
}

// The chance that a spot hits a star, if it's anywhere along the line that passes the most of the
// stars at these offsets. Two can be in line with it by accident, so they don't count.
fn luck_on_a_line(offsets: [Vec3<F64>], radius: F64) -> F64 {
  others = offsets.filter(offset => offset.length() > 2.0 * radius)
  farthest = others.last() else return 0.0
  var most = 2
  for along in others {
    most = max(most, others.count(other => along.cross(other).length() <= radius * along.length()))
  }

  F64(most - 2) * radius / farthest.length()
}
