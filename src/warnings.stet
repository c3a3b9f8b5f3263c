// An answer can be confirmed, and still be well out at the corners of the view. These are the
// signs.

import ./camera { Camera, narrowest_field, sensor_pixels, widest_field }
import ./confirm { Fix }
import ./glimpse { Glimpse }
import ./pose { Pose }
import ./projection
import ./sky { Direction }
import ./verdicts { Verdict }

const max_spreads = 1.5

pub type Warning = uncertain_roll | doubtful_field

// Stars that leave the roll uncertain say as little of the field of view, so there's one at most.
pub fn about(verdict: Verdict, view: Glimpse, stars: [Direction]) -> Warning? {
  :found(fix) = verdict else return none
  if is_roll_uncertain(fix, view) { return :uncertain_roll }
  if is_field_doubtful(fix, view, stars) { :doubtful_field } else { none }
}

// Stars that are close together fix where the craft points much better than they fix its roll. An
// error that barely moves them can put the far side of the view several match radii out. So this is
// whether the sensor's farthest corner is too many spreads from the middle of the confirming spots.
fn is_roll_uncertain(fix: Fix, view: Glimpse) -> Bool {
  spots = fix.pairs.map(pair => view.spots[pair.spot])
  x = spots.sum(spot => spot.x) / F64(spots.size)
  y = spots.sum(spot => spot.y) / F64(spots.size)

  // This is a sum and not a mean, since each star adds to what's known of the roll.
  spread_squared = spots.sum(spot => (spot.x - x).powi(2) + (spot.y - y).powi(2))
  corner_squared = max(x, sensor_pixels - x).powi(2) + max(y, sensor_pixels - y).powi(2)
  corner_squared > max_spreads * max_spreads * spread_squared
}

// If the field of view is a little off, the middle of the view still confirms an answer. This is
// whether the best fit with any camera puts a corner over a match radius from where the answer
// does.
fn is_field_doubtful(fix: Fix, view: Glimpse, stars: [Direction]) -> Bool {
  (best, field_of_view) = projection.best_fit(
    view,
    (narrowest_field, widest_field),
    fix.orientation,
    fix.camera.field_of_view,
    fix.pairs,
    stars,
  ) else return false

  (there, here) = (Pose.new(best, Camera { ..fix.camera, field_of_view }), fix.pose())
  camera.corners.any(corner => there.gap_to(here, corner) > fix.camera.match_radius())
}
