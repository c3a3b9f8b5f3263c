// Stars that are close together fix where the craft points much better than they fix its roll. An
// error that barely moves them can put the far side of the view several match radii out. The
// same goes for the field of view, if that has to be found.

import ./camera { sensor_pixels }
import ./confirm { Fix }
import ./glimpse { Glimpse }

const max_spreads = 1.5

// Whether the sensor's farthest corner is too many spreads from the middle of the confirming spots.
pub fn is_uncertain(fix: Fix, view: Glimpse) -> Bool {
  spots = fix.pairs.map(pair => view.spots[pair.spot])
  x = spots.sum(spot => spot.x) / F64(spots.size)
  y = spots.sum(spot => spot.y) / F64(spots.size)

  // This is a sum and not a mean, since each star adds to what's known of the roll.
  spread_squared = spots.sum(spot => (spot.x - x).powi(2) + (spot.y - y).powi(2))
  corner_squared = max(x, sensor_pixels - x).powi(2) + max(y, sensor_pixels - y).powi(2)
  corner_squared > max_spreads * max_spreads * spread_squared
}
