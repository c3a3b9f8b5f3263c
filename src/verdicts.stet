// How a solve can end, and what the claims say of each ending.

import ./confirm { Fit, Fix }
import ./glimpse { Glimpse }
import ./sky { Direction, distance }

// The most lookups that one solve may make.
pub type LookupLimit = Int where it >= 1, "has to be at least 1"

// The craft is still lost unless it's `found`.
pub type Verdict = found(Fix) | ambiguous(first: Fit, rival: Fit) | too_few_stars | gave_up

pub data Solution { verdict: Verdict, lookups: Size }

// Whether a pattern that's missing from the index, or out of place, could be why it's still lost.
pub fn Solution.may_have_missed(self) -> Bool {
  @verdict is :too_few_stars | :gave_up and @lookups > 0
}

// Each of the verdict's fits lines up, and a rival really is another orientation. A fit has at
// least 8 pairs, so at least 8 different stars confirm any that's reported.
pub spec fn is_borne_out(verdict: Verdict, glimpse: Glimpse, stars: [Direction]) -> Bool {
  match verdict {
    :found(fix) => fix.lines_up(glimpse, stars, radius_of(fix)) and fix.standing is :confirmed
    :ambiguous(first, rival) => {
      first.lines_up(glimpse, stars, radius_of(first))
        and rival.lines_up(glimpse, stars, radius_of(rival))
        and moves_a_spot(rival, first, glimpse)
    }
    :too_few_stars | :gave_up => true
  }
}

// This is written out from README.md, so that a slip in `match_radius` can't change it too.
pub spec fn radius_of(fit: Fit) -> F64 {
  pixel = 2.0 * (fit.camera.field_of_view.to_radians() / 2.0).tan() / 1024.0
  (3.5 * fit.camera.jitter + 0.2) * pixel
}

// Whether `other` puts one of the fit's confirming spots over two radii from where the fit does.
pub spec fn moves_a_spot(other: Fit, fit: Fit, glimpse: Glimpse) -> Bool {
  any pair in fit.pairs {
    glimpse.spots.get(pair.spot) is some(spot)
      and distance(
        other.orientation.to_sky(other.camera.lens().direction_of(spot)),
        fit.orientation.to_sky(fit.camera.lens().direction_of(spot)),
      ) > 2.0 * radius_of(fit)
  }
}

// It tells of no more lookups than the limit, and only gives up at exactly that many.
pub spec fn keeps_to(solution: Solution, limit: LookupLimit?) -> Bool {
  most = limit else return solution.verdict is not :gave_up
  if solution.verdict is :gave_up { solution.lookups == most } else { solution.lookups <= most }
}
