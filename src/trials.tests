import ./orientation { Angles }
import ./pairer { Pairer }
import ./projection { Projection }
import ./samples { glimpse_of, odd_sky }

const default_camera = Camera { field_of_view: 15.0, jitter: 0.5 }

fn trial_of(truth: Orientation) -> Trial {
  Trial { truth, camera: default_camera, view: Glimpse { camera: default_camera, spots: [] } }
}

fn pointed(right_ascension: F64, roll: F64) -> Orientation {
  Orientation.of(Angles { right_ascension, declination: 0.0, roll })
}

// A solution that says the craft is at `pointed(0, 0)`, as confirmed by ten stars.
fn solved() -> Solution {
  stars = odd_sky(:scattered, 10, 1).stars
  view = Glimpse { ..glimpse_of(stars, 1e-4), camera: default_camera }
  grid = Grid.new(stars)
  var pairer = Pairer.new(grid)
  fit = confirm.judge(edit pairer, pointed(0.0, 0.0), Projection.new(view))
    else panic("they all line up")
  Solution { verdict: :found(Fix(fit)), lookups: 3 }
}

test "a report, worked by hand" {
  var card = Scorecard.new()
  card.add(solved(), trial_of(pointed(0.01, 0.0)), 1ms, none)
  card.add(solved(), trial_of(pointed(0.0, 0.02)), 2ms, none)
  card.add(solved(), trial_of(pointed(0.1, 0.0)), 3ms, none)
  card.add(solved(), trial_of(pointed(0.0, 1.0)), 4ms, none)
  card.add(
    Solution { verdict: :too_few_stars, lookups: 500 },
    trial_of(pointed(0.0, 0.0)),
    20ms,
    none,
  )
  expect card.report() == """
    5 trials: 2 solved, 1 still lost, 2 wrong
                                median       95%     worst
    pointing error (arcsec)        0.0      36.0      36.0
    error with roll (arcsec)      36.0      72.0      72.0
    confirming stars                10        10        10
    lookups                          3       500       500
    solve time (ms)               3.00     20.00     20.00

    """
}

// The answer has 15 degrees. Two radii are 3.9 pixels, and a corner is 724 from the center.
test "with a range, a report has the field of view's error, and a large one makes an answer wrong" {
  var card = Scorecard.new()
  for field_of_view in [14.99, 15.02, 15.08, 15.09, 14.91] {
    trial = trial_of(pointed(0.0, 0.0))
    card.add(solved(), Trial { ..trial, camera: Camera { field_of_view, jitter: 0.5 } }, 1ms, none)
  }

  expect card.report(has_range: true) == """
    5 trials: 3 solved, 0 still lost, 2 wrong
                                median       95%     worst
    pointing error (arcsec)        0.0       0.0       0.0
    error with roll (arcsec)       0.0       0.0       0.0
    fov error (arcsec)            72.0     288.0     288.0
    confirming stars                10        10        10
    lookups                          3         3         3
    solve time (ms)               1.00      1.00      1.00

    """
}

test "an answer is judged by the true camera's match radius" {
  var card = Scorecard.new()
  trial = trial_of(pointed(0.0, 0.0))
  card.add(
    solved(),
    Trial { ..trial, camera: Camera { field_of_view: 15.09, jitter: 0.6 } },
    1ms,
    none,
  )
  expect card.wrong == 0
}

test "two orientations that fit count as still lost, and cast no doubt on the index" {
  :found(fix) = solved().verdict else panic("it's solved")
  var card = Scorecard.new()
  solution = Solution { verdict: :ambiguous(fix, fix), lookups: 3 }
  card.add(solution, trial_of(pointed(0.0, 0.0)), 1ms, none)
  expect card.report().starts_with("1 trial: 0 solved, 1 still lost, 0 wrong\n")
  expect not card.may_have_missed
}

test "a warning gets a second line, whether it's solved or wrong" {
  (warning, label) = each(
    (Warning.uncertain_roll, "uncertain roll"),
    (Warning.doubtful_field, "doubtful field of view"),
  )
  (truth, solved_count, wrong) = each((pointed(0.0, 0.0), 1, 0), (pointed(0.0, 1.0), 0, 1))
  var card = Scorecard.new()
  card.add(solved(), trial_of(truth), 1ms, warning)
  card.add(solved(), trial_of(truth), 1ms, none)
  expect card.report().starts_with("""
    2 trials: {2 * solved_count} solved, 0 still lost, {2 * wrong} wrong
    {label}: {solved_count} solved, {wrong} wrong

    """)
}

test "trials that give up are still lost, and are counted just above the heading" {
  var card = Scorecard.new(), other = Scorecard.new()
  trial = trial_of(pointed(0.0, 0.0))
  other.add(solved(), trial, 1ms, :doubtful_field)
  card.add(solved(), trial, 1ms, :uncertain_roll)
  card.add(Solution { verdict: :too_few_stars, lookups: 4 }, trial, 1ms, none)
  for _ in 0..1000 {
    other.add(Solution { verdict: :gave_up, lookups: 7 }, trial, 1ms, none)
  }

  card.merge(other)
  expect card.report() == """
    1,003 trials: 2 solved, 1,001 still lost, 0 wrong
    uncertain roll: 1 solved, 0 wrong
    doubtful field of view: 1 solved, 0 wrong
    gave up: 1,000
                                median       95%     worst
    pointing error (arcsec)        0.0       0.0       0.0
    error with roll (arcsec)       0.0       0.0       0.0
    confirming stars                10        10        10
    lookups                          7         7         7
    solve time (ms)               1.00      1.00      1.00

    """
}

test "a row ranks its values from the best" {
  values = List.filled_by(200, i => F64((i * 7) % 200 + 1))
  expect spread_row("", values, 0).words().list() == ["100", "190", "200"]
  expect spread_row("", values, 0, :lowest).words().list() == ["101", "11", "1"]
  expect spread_row("", [], 0).words().list() == ["-", "-", "-"]
}
