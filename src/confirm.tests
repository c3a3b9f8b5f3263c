// These also test refine.stet, whose guesses are what gets confirmed.
import random
import ./camera { FieldRange }
import ./grid { Grid }
import ./orientation { Angles }
import ./pairer { Tally }
import ./samples { glimpse_of, random_sky }
import ./sky { Sky }

const radius = 0.0005

fn rolled(roll: F64) -> Orientation {
  Orientation.of(Angles { right_ascension: 100.0, declination: 0.0, roll })
}

// Stars in a square this many degrees wide, which `rolled` looks straight at.
fn patch(count: Size, width: F64, seed: Int) -> List<Direction> {
  var rng = random.new(seed), text = ""
  for _ in 0..count {
    text.add("{100.0 + width * (rng.float() - 0.5)} {width * (rng.float() - 0.5)}\n")
  }

  Sky.parse(text).stars
}

fn as_seen(stars: [Direction]) -> List<Direction> { stars.map(star => rolled(0.0).to_camera(star)) }

fn confirm(guess: Orientation, spots: [Direction], stars: [Direction]) -> Fit? {
  grid = Grid.new(stars)
  var pairer = Pairer.new(grid)
  view = glimpse_of(spots, radius)
  judge(edit pairer, guess, Projection.new(view))
}

// The seeds are the first four spots, which are the first four stars.
fn spread(
  guess: Orientation,
  spots: [Direction],
  stars: [Direction],
  reach: F64 = radius,
) -> Orientation? {
  (grid, view) = (Grid.new(stars), glimpse_of(spots, reach))
  var pairer = Pairer.new(grid), seen = Projection.new(view)
  refine.spread(
    edit pairer,
    guess,
    List.filled_by(4, i => Pair { spot: i, star: u32(i) }),
    edit seen,
  )
}

fn pair_up(guess: Orientation, spots: [Direction], stars: [Direction]) -> Tally {
  grid = Grid.new(stars)
  var pairer = Pairer.new(grid)
  pairer.pair_up(guess, spots, List<Size>.filled_by(spots.size, spot => spot), radius)
}

test "eight stars confirm an orientation, and seven don't" {
  stars = patch(20, 15.0, 1)
  expect confirm(rolled(0.0), as_seen(stars[..8]), stars) is some(fix)
    and fix.pairs == List.filled_by(8, i => Pair { spot: i, star: u32(i) })
  expect confirm(rolled(0.0), as_seen(stars[..7]), stars) is none
  expect luck.is_possible(8, 20, radius) and not luck.is_possible(7, 20, radius)
}

test "a rough guess is refined until it takes in the distant stars too" {
  stars = patch(4, 2.0, 1) + patch(40, 15.0, 2)
  spots = as_seen(stars + patch(10, 15.0, 3))
  expect pair_up(rolled(1.0), spots, stars).pairs.size < 10
  expect confirm(rolled(1.0), spots, stars) is some(fix)
    and fix.pairs.size == 44
    and fix.orientation.angle_to(rolled(0.0)) < 1e-9
}

test "with a range, a guess at the wrong field of view is refined until it takes in every star" {
  stars = patch(4, 2.0, 1) + patch(40, 15.0, 2)
  view = glimpse_of(as_seen(stars), radius).stated_as(FieldRange { low: 14.0, high: 16.6 })
  grid = Grid.new(stars)
  var pairer = Pairer.new(grid)
  expect pair_up(rolled(0.0), view.directions(), stars).pairs.size < 10
  expect judge(edit pairer, rolled(0.0), Projection.new(view)) is some(fix)
    and fix.pairs.size == 44
    and fix.camera.field_of_view.is_near(15.0, 1e-8)
}

test "a star counts once, however many spots are on it" {
  stars = patch(7, 15.0, 1)
  expect confirm(rolled(0.0), as_seen(stars.repeat(5)), stars) is none
}

test "a double star counts once" {
  singles = patch(7, 15.0, 1)
  doubles = singles + singles.map(star => rolled(0.1).to_sky(rolled(0.0).to_camera(star)))
  expect confirm(rolled(0.0), as_seen(doubles), doubles) is none
}

test "in a dense cluster, a wrong roll isn't confirmed by the stars that it happens to hit" {
  stars = patch(300, 2.0, 1)
  spots = as_seen(stars)
  wrong = rolled(each(40.0, 90.0, 180.0))
  expect pair_up(wrong, spots, stars).pairs.size > 25
  expect confirm(wrong, spots, stars) is none
  expect confirm(rolled(0.0), spots, stars) is not none
}

// The view is so crowded that a spot which misses its own star hits another one time in ten.
test "in a crowded view, a guess with the wrong roll is corrected or dropped, and never reported" {
  stars = patch(2500, 8.0, 1)
  spots = as_seen(stars)
  fix = confirm(rolled(each(1.0, 2.0, 3.0, 5.0)), spots, stars) else return
  expect fix.orientation.angle_to(rolled(0.0)) < 1e-3
}

test "spreading from a pattern corrects its roll, even in a crowded view" {
  clump = patch(4, 0.4, 2)
  stars = clump + patch(2500, 8.0, 1)
  spots = clump.map(star => rolled(3.0).to_camera(star)) + as_seen(stars[4..])
  expect spread(rolled(3.0), spots, stars) is some(better) and better.angle_to(rolled(0.0)) < 1e-3
}

test "spreading gives up on a pattern that the stars around it don't bear out" {
  clump = patch(4, 0.4, 2)
  stars = clump + random_sky(10_000, 1).stars
  spots = as_seen(clump + patch(600, 50.0, 3))
  expect spread(rolled(0.0), spots, stars, 10.0 * radius) is none
}

// What gets past spreading is fitted to every spot up to 50 times, and there are thousands of
// guesses.
test "spreading gives up on a wrong guess in a cluster of any density" {
  (count, width) = each((300, 1.0), (1000, 1.5), (1000, 4.0), (2500, 8.0))
  clump = patch(4, 0.2, each(3..8))
  stars = clump + patch(count, width, 1)
  expect spread(rolled(0.0), as_seen(clump + patch(count, width, 2)), stars) is none
}
