import math
import random
import ./camera { Camera, FieldRange, Spot }
import ./confirm { Fix }
import ./glimpse { Faults }
import ./orientation { Angles, Orientation }
import ./quads
import ./plain_index { PlainIndex }
import ./plain_solver { Answer, Found }
import ./samples { Feature, Oddity, Rounding, odd_sky, random_sky, sky_with, stars_behind }

// A small sky and a wide camera see about as many stars at once as the defaults do.
const wide = Camera { field_of_view: 60.0, jitter: 0.5 }
const narrow = Camera { field_of_view: 15.0, jitter: 0.5 }
const usual = Faults { missing: 0.1, specks: 5 }

// A sky and its index in memory, for solving views without the command.
pub type Craft { pub sky: Sky, pub index: Index, max_cost: Size = hopeless_cost }

pub fn craft_in(sky: Sky, neighbors: quads.NeighborCount = 7) -> Craft {
  Craft { sky, index: Index.build(sky, neighbors) catch _ { panic("a small index fits") } }
}

pub fn Craft.solve(self, view: Glimpse, limit: LookupLimit? = none) -> Solution {
  stars = Grid.new(@sky.stars)
  var navigator = Navigator.new(@sky, stars, @index.header)
  navigator.max_cost = @max_cost
  navigator.solve(view, @index, limit)
}

// Tries a test without a range, and with one that's as wide as it can be.
fn any_range(camera: Camera) -> FieldRange? {
  each(none, FieldRange { low: 0.75 * camera.field_of_view, high: 1.5 * camera.field_of_view })
}

// Checks a fix by the rule in NOTES.md, with none of the solver's own bookkeeping.
fn expect_confirmed(fix: Fix, sky: Sky, view: Glimpse) {
  var confirming = Set<Int>()
  for number, star in sky.stars {
    at = fix.camera.lens().spot_of(fix.orientation.to_camera(star)) else continue
    if view.spots.any(spot => (spot.x - at.x).hypot(spot.y - at.y) < 4.0) { confirming.add(number) }
  }

  expect confirming.size >= 8 and fix.pairs.all(pair => confirming.has(pair.star))
}

test "glimpses are solved, despite jitter, missing stars and specks" {
  faults = each(Faults { missing: 0.0, specks: 0 }, usual, Faults { missing: 0.3, specks: 25 })
  range = any_range(wide)
  sky = random_sky(600, 1)
  craft = craft_in(sky)
  var rng = random.new(1)
  for _ in 0..10 {
    truth = Orientation.tumbled(edit rng)
    view = Glimpse.simulate(sky.stars, truth, wide, faults, edit rng).stated_as(range)
    :found(fix) = craft.solve(view).verdict else panic("it's still lost")
    expect fix.camera.field_of_view.is_near(60.0, 0.05)
    expect fix.orientation.angle_to(truth).to_degrees() < 0.1
    expect_confirmed(fix, sky, view)
  }
}

// At a half turn, tiny errors send the votes to opposite sides of the grid.
test "a perfect camera is solved exactly, at the poles and at a half turn" {
  sky = random_sky(600, 1)
  craft = craft_in(sky)
  var rng = random.new(1)
  for (right_ascension, declination) in [(0.0, 0.0), (180.0, 0.0), (10.0, 90.0), (10.0, -90.0)] {
    truth = Orientation.of(Angles { right_ascension, declination, roll: 0.0 })
    view = Glimpse.simulate(sky.stars, truth, Camera { ..wide, jitter: 0.0 }, usual, edit rng)
    expect craft.solve(view).verdict is :found(fix) and fix.orientation.angle_to(truth) < 1e-9
  }
}

test "another sky, a mirror image or a cloud of specks leaves the craft lost" {
  (sky, other) = (random_sky(600, 1), random_sky(600, 2))
  craft = craft_in(sky)
  range = any_range(wide)
  var rng = random.new(1)
  for _ in 0..5 {
    truth = Orientation.tumbled(edit rng)
    real = Glimpse.simulate(sky.stars, truth, wide, usual, edit rng)
    for view in [
      Glimpse.simulate(other.stars, truth, wide, usual, edit rng),
      Glimpse { camera: wide, spots: real.spots.map(spot => Spot { x: spot.y, y: spot.x }) },
      Glimpse.simulate(sky.stars, truth, wide, Faults { missing: 1.0, specks: 80 }, edit rng),
    ] {
      solution = craft.solve(view.stated_as(range))
      expect solution.verdict is :too_few_stars and solution.lookups > 100
    }
  }
}

fn equator_sky(seed: Int) -> Sky {
  var rng = random.new(seed)
  Sky.parse(List.filled_by(1000, _ => "{360.0 * rng.float()} 0\n").join(""))
}

test "another sky leaves the craft lost, though both have all their stars on the equator" {
  (craft, other) = (craft_in(equator_sky(1)), equator_sky(2))
  range = any_range(narrow)
  var rng = random.new(1)
  for step in 0..12 {
    truth =
      Orientation.of(Angles { right_ascension: 30.0 * F64(step), declination: 0.0, roll: 40.0 })
    expect craft.solve(
      Glimpse.simulate(other.stars, truth, narrow, usual, edit rng).stated_as(range)
    ).verdict is :too_few_stars
  }
}

// Two skies with the same features look alike from afar, so many wrong guesses hit some stars.
fn expect_no_false_fix(features: [Feature], declination: F64) {
  (craft, other) = (craft_in(sky_with(features, 1)), sky_with(features, 2))
  range = any_range(narrow)
  var rng = random.new(1)
  for _ in 0..4 {
    (right_ascension, roll) = (360.0 * rng.float(), 360.0 * rng.float())
    truth = Orientation.of(Angles { right_ascension, declination, roll })
    expect craft.solve(
      Glimpse.simulate(other.stars, truth, narrow, usual, edit rng).stated_as(range)
    ).verdict is :too_few_stars

    own = Glimpse.simulate(craft.sky.stars, truth, narrow, usual, edit rng)
    verdict = craft.solve(own.stated_as(range)).verdict
    if verdict is :too_few_stars { continue }
    expect verdict is :found(fix) and fix.orientation.angle_to(truth).to_degrees() < 0.2
  }
}

test "a belt of stars gives no false fix, whether it's straight, curved, thin or among others" {
  set_time_limit(120s)
  (declination, stars) = each((0.0, 1200), (45.0, 850), (80.0, 210))
  belt = Feature.belt(stars / each(1, 2), declination, each(0.0, 0.02))
  expect_no_false_fix([belt, :field(each(0, 3000))], declination)
}

test "clusters give no false fix, whatever their size" {
  (count, stars_each) = each((300, 3), (100, 10), (50, 30))
  expect_no_false_fix([:clusters(count, stars_each, each(0.02, 0.1, 0.5))], 0.0)
}

// Any rounding, on or off the round numbers, and a view of the middle of a sky that has it.
fn any_rounding(edit rng: random.Rng) -> (Rounding, Orientation, Camera) {
  (across, up) = [(1.0, 1.0), (0.5, 0.5), (1.0, 0.5), (2.0, 2.0), (0.1, 0.1)][rng.below(5)]
  offset = [0.0, 0.0, 0.25][rng.below(3)]
  (right_ascension, declination) = (F64(rng.below(360)) + offset, F64(rng.between(-55, 55)))
  (
    Rounding { across, up, right_ascension, declination, chance: 0.05 + 0.25 * rng.float() },
    Orientation.of(Angles { right_ascension, declination, roll: 360.0 * rng.float() }),
    Camera { field_of_view: (10.0 + 5.0 * rng.float()) * up, jitter: 0.5 },
  )
}

test "where two skies are rounded alike, a view only gets its true orientation in its own" (
  seed: Int,
) {
  set_time_limit(120s)
  var rng = random.new(seed)
  (rounding, truth, camera) = any_rounding(edit rng)
  (craft, other) = (craft_in(rounding.sky(rng.below(1 << 30)), 4), rounding.sky(rng.below(1 << 30)))
  range = FieldRange { low: 0.8 * camera.field_of_view, high: 1.2 * camera.field_of_view }
  stated: FieldRange? = if rng.chance(0.25) { range } else { none }
  view = Glimpse.simulate(other.stars, truth, camera, usual, edit rng)
  expect craft.solve(view.stated_as(stated)).verdict is not :found(_)

  own = Glimpse.simulate(craft.sky.stars, truth, camera, usual, edit rng)
  :found(fix) = craft.solve(own.stated_as(stated)).verdict else return
  expect fix.orientation.angle_to(truth).to_degrees() < 0.5
}

test "a rounded sky's own views are solved, and another's have too few stars, however crowded" {
  set_time_limit(120s)
  (step, chance) = (each(1.0, 0.5), each(0.2, 0.6))
  rounding = Rounding { across: step, up: step, right_ascension: 0.0, declination: 20.0, chance }
  (craft, other) = (craft_in(rounding.sky(1), 5), rounding.sky(2))
  camera = Camera { field_of_view: 15.0 * step, jitter: 0.5 }
  var rng = random.new(3)
  for roll in [0.0, 100.0, 200.0] {
    truth = Orientation.of(Angles { right_ascension: 0.0, declination: 20.0, roll })
    own = Glimpse.simulate(craft.sky.stars, truth, camera, usual, edit rng)
    strange = Glimpse.simulate(other.stars, truth, camera, usual, edit rng)
    expect craft.solve(strange).verdict is :too_few_stars
    expect craft.solve(own).verdict is :found(fix)
      and fix.orientation.angle_to(truth).to_degrees() < 0.1
  }
}

test "where every point of a lattice has a star, more than one orientation fits" {
  step = each(0.5, 1.0, 3.0)
  sky = Rounding {
    across: step,
    up: step,
    right_ascension: 0.0,
    declination: 0.0,
    chance: 1.0,
  }.sky(1)

  var rng = random.new(3)
  truth = Orientation.of(Angles { right_ascension: 0.2, declination: 0.3, roll: 30.0 })
  camera = Camera { field_of_view: 6.0 * step, jitter: 0.5 }
  expect craft_in(sky).solve(Glimpse.simulate(sky.stars, truth, camera, usual, edit rng)).verdict
    is :ambiguous(_, _)
}

test "a tight cluster doesn't outweigh the stars around it" {
  sky = sky_with([:field(600), :clusters(1, 60, 0.2)], 1)
  var rng = random.new(1)
  truth = Orientation.of(Angles { right_ascension: 0.0, declination: 0.0, roll: 30.0 })
  view = Glimpse.simulate(sky.stars, truth, wide, usual, edit rng)
  expect craft_in(sky).solve(view).verdict is :found(fix)
    and fix.orientation.angle_to(truth).to_degrees() < 0.1
}

test "a clear view is still solved with any cluster in it, whether of stars or of specks" {
  cluster = Feature.clusters(1, each(8, 30, 100, 400), each(0.0, 0.2, 1.0, 4.0))
  seen = sky_with([:field(600), cluster], 1)
  craft = craft_in(each(seen, sky_with([:field(600)], 1)))
  range = any_range(wide)
  var rng = random.new(1)
  for right_ascension in [0.0, 20.0] {
    truth = Orientation.of(Angles { right_ascension, declination: 0.0, roll: 30.0 })
    view = Glimpse.simulate(seen.stars, truth, wide, usual, edit rng).stated_as(range)
    :found(fix) = craft.solve(view).verdict else panic("it's still lost")
    expect fix.orientation.angle_to(truth).to_degrees() < 0.1
    expect_confirmed(fix, craft.sky, view)
  }
}

test "an orientation that never gets a quorum is still checked in the end" {
  // With three neighbors, each clump of four stars is one pattern, so there are only two votes.
  sky = Sky.parse("0 0\n4 1\n1 3\n2.5 -1\n20 20\n23 19\n21 17\n18 18.5\n")
  var rng = random.new(1)
  truth = Orientation.of(Angles { right_ascension: 10.0, declination: 10.0, roll: 30.0 })
  view = Glimpse.simulate(sky.stars, truth, wide, Faults { missing: 0.0, specks: 0 }, edit rng)
  solution = craft_in(sky, 3).solve(view)
  expect solution.lookups == 2 and solution.verdict is :found(fix) and fix.pairs.size == 8

  // The first vote would be enough for a last check, but a solve that gives up doesn't make one.
  expect craft_in(sky, 3).solve(view, 1) == Solution { verdict: :gave_up, lookups: 1 }
  expect craft_in(sky, 3).solve(view, 2) == solution
}

// Returns pairs of spots on opposite sides of the center, from `reach` to twice that many pixels
// away.
fn opposite_spots(pairs: Size, reach: F64, edit rng: random.Rng) -> List<Spot> {
  var spots = List<Spot>()
  for i in 0..pairs {
    (far, turn) = (reach * (1.0 + rng.float()), math.pi * (F64(i) + rng.float() / 2.0) / F64(pairs))
    for way in [far, -far] {
      spots.push(Spot { x: 512.0 + way * turn.cos(), y: 512.0 + way * turn.sin() })
    }
  }

  spots
}

// Likewise, but with one spot of each pair.
fn lopsided_spots(count: Size, reach: F64, edit rng: random.Rng) -> List<Spot> {
  pairs = opposite_spots(count, reach, edit rng)
  List.filled_by(count, i => pairs[2 * i + i % 2])
}

// Three unseen stars beside each spot keep it out of the others' patterns, in an index of 3
// neighbors.
fn companions(spots: [Spot]) -> List<Spot> {
  spots.flat_map(spot => {
    [(20.0, 3.0), (-7.0, 22.0), (-12.0, -19.0)].map(((x, y)) => Spot {
      x: spot.x + x,
      y: spot.y + y,
    })
  })
}

fn anywhere_at(declination: F64, edit rng: random.Rng) -> Orientation {
  Orientation.of(Angles {
    right_ascension: 360.0 * rng.float(),
    declination,
    roll: 360.0 * rng.float(),
  })
}

// `other` puts `shared` of the spots on stars. Eight are only enough if none happen to be in line.
fn expect_verdict(
  craft: Craft,
  spots: [Spot],
  truth: Orientation,
  other: Orientation,
  shared: Int,
) {
  (view, stars) = (Glimpse { camera: narrow, spots }, Grid.new(craft.sky.stars))
  var pairer = Pairer.new(stars)
  is_confirmed = confirm.judge(edit pairer, other, Projection.new(view)) is not none
  expect shared == 8 or is_confirmed == (shared > 8)

  verdict = craft.solve(view).verdict
  if is_confirmed {
    expect verdict is :ambiguous(_, _)
  } else {
    expect verdict is :found(fix) and fix.orientation.angle_to(truth) < 1e-6
  }
}

// With 3 neighbors, the four spots in the middle give the only vote, so it's checked in the end.
test "a twin of the stars in view leaves the craft lost, unless it has too few to be confirmed" (
  seed: Int,
) {
  var rng = random.new(seed)
  for (neighbors, shared) in [(3, 7), (3, 8), (3, 12), (7, 7), (7, 12)] {
    spots = lopsided_spots(4, 30.0, edit rng) + lopsided_spots(8, 250.0, edit rng)
    (truth, twin) = (anywhere_at(30.0, edit rng), anywhere_at(-30.0, edit rng))
    unseen: List<Spot> = if neighbors == 3 { companions(spots[4..]) } else { [] }
    sky = Sky.parse(
      stars_behind(spots + unseen, truth) + stars_behind(spots[..shared] + unseen, twin)
    )
    expect_verdict(craft_in(sky, neighbors), spots, truth, twin, shared)
  }
}

fn try_half_turns(seed: Int) {
  var rng = random.new(seed)
  for (neighbors, pairs) in [(3, 4), (7, 1), (7, 6)] {
    outer = opposite_spots(6, 250.0, edit rng)
    var spots = opposite_spots(2, 30.0, edit rng) + outer[..2 * pairs]
    for i in pairs..6 { spots.push(outer[2 * i]) }
    truth = Orientation.tumbled(edit rng)
    unseen: List<Spot> = if neighbors == 3 { companions(spots[4..]) } else { [] }
    sky = Sky.parse(stars_behind(spots + unseen, truth))
    turned = Orientation.of(Angles { ..truth.angles(), roll: truth.angles().roll + 180.0 })
    (craft, view) = (craft_in(sky, neighbors), Glimpse { camera: narrow, spots })
    if neighbors == 3 and lone_vote(sky, view).angle_to(truth).is_near(math.pi / 2.0, 0.1) {
      expect craft.solve(view).verdict is :too_few_stars
    } else {
      expect_verdict(craft, spots, truth, turned, 4 + 2 * pairs)
    }
  }
}

// What the first four spots vote for, which is the first way round that their pattern fits.
fn lone_vote(sky: Sky, view: Glimpse) -> Orientation {
  four = quads.corners([0, 1, 2, 3], view.directions())
  plain_solver.matches(four, view.camera.match_radius(), PlainIndex.new(sky, 3))
    .flat_map(ways => ways)[0].orientation
}

test "stars that fit after a half turn leave the craft lost, unless only a few of them do" (
  seed: Int,
) {
  try_half_turns(seed)
}

// This seed puts a near square in the middle.
test "a lone pattern whose one vote is a quarter turn out leads to no answer, and so to no rival" {
  try_half_turns(65_536_004)
}

// Every star is double, and its two halves are a small roll apart. That moves the outer spots by
// `radii` match radii, and the others by less.
test "an orientation is a rival if it moves a confirming spot by over two match radii" {
  radii = each(1.9, 2.1)
  var rng = random.new(1)
  inner = lopsided_spots(4, 30.0, edit rng).map(spot => Spot { ..spot, x: spot.x + 300.0 })
  outer = [0.9, 1.7, 2.2, 3.0, 3.4, 4.3, 4.8, 5.4].map(turn => {
    Spot { x: 512.0 + 480.0 * turn.cos(), y: 512.0 + 480.0 * turn.sin() }
  })

  sky = Sky.parse(
    [0.0, radii * 1.95 / 480.0]
      .map(roll => {
        aim = Angles { right_ascension: 50.0, declination: 0.0, roll: roll.to_degrees() }
        stars_behind(inner + outer, Orientation.of(aim))
      })
      .join("")
  )

  verdict = craft_in(sky).solve(Glimpse { camera: narrow, spots: inner + outer }).verdict
  expect if radii > 2.0 { verdict is :ambiguous(_, _) } else { verdict is :found(_) }
}

// The fit leans a little toward the odd spot, so it's a twentieth inside or outside the radius.
test "a spot confirms its star within the match radius, and not beyond it" {
  (jitter, pixels) = each((0.0, 0.2), (0.5, 1.95))
  share = each(0.95, 1.05)
  camera = Camera { ..wide, jitter }
  sky = Sky.parse("0 0\n" + samples.sky_text(600, 1))
  var spots = sky.stars.filter_map(star => camera.lens().spot_of(star))
  spots.retain(spot => spot.is_on_sensor())
  spots[0].x += share * pixels
  :found(fix) = craft_in(sky).solve(Glimpse { camera, spots }).verdict else panic("it's still lost")
  expect fix.pairs.any(pair => pair.spot == 0) == (share < 1.0)
}

type Column = Int where 0 <= it <= 8

test "spots that coincide or line up leave the craft lost" (
  camera: Camera,
  places: List<(Column, Column)>,
) {
  spots = places.map(((x, y)) => Spot { x: 128.0 * F64(x), y: 128.0 * F64(y) })
  expect craft_in(random_sky(12, 1)).solve(Glimpse { camera, spots }).verdict is :too_few_stars
}

test "spots that coincide or line up leave the craft lost with any range" (
  range: FieldRange,
  jitter: Column,
  places: List<(Column, Column)>,
) {
  spots = places.first_items(12).map(((x, y)) => Spot { x: 128.0 * F64(x), y: 128.0 * F64(y) })
  view = Glimpse { camera: Camera { ..wide, jitter: F64(jitter) }, spots }.stated_as(range)
  expect craft_in(random_sky(12, 1)).solve(view).verdict is :too_few_stars
}

// A rival has to be a stored pattern, and a wide camera's twin has other stars as neighbors. With
// 27 neighbors, any four stars are a pattern.
fn try_twins(seed: Int) {
  var rng = random.new(seed)
  for (truth, twin) in [(15.0, 19.0), (19.0, 15.0), (70.0, 110.0)] {
    spots = lopsided_spots(4, 60.0, edit rng) + lopsided_spots(10, 250.0, edit rng)
    sky = Sky.parse(
      stars_behind(spots, anywhere_at(85.0, edit rng), truth)
        + stars_behind(spots, anywhere_at(-85.0, edit rng), twin)
    )

    craft = craft_in(sky, 27)
    view = Glimpse { camera: narrow, spots }
    both = FieldRange { low: min(truth, twin), high: max(truth, twin) }
    expect craft.solve(view.stated_as(both)).verdict is :ambiguous(_, _)
    one = FieldRange { low: 0.9 * truth, high: 1.1 * truth }
    expect craft.solve(view.stated_as(one)).verdict is :found(fix)
      and fix.camera.field_of_view.is_near(truth, 1e-6)
  }
}

test "a twin at another field of view is a rival just if that's in the range" (seed: Int) {
  try_twins(seed)
}

test "a twin in the range is a rival even if its stars have other nearest neighbors" {
  try_twins(2048)
}

// Every star is double, and its two halves are a small zoom apart, with no turn at all.
test "a field of view is a rival if it moves a confirming spot by over two match radii" {
  radii = each(1.9, 2.1)
  var rng = random.new(1)
  inner = lopsided_spots(4, 30.0, edit rng).map(spot => Spot { ..spot, x: spot.x + 300.0 })
  outer = [0.9, 1.7, 2.2, 3.0, 3.4, 4.3, 4.8, 5.4].map(turn => {
    Spot { x: 512.0 + 480.0 * turn.cos(), y: 512.0 + 480.0 * turn.sin() }
  })

  aim = anywhere_at(0.0, edit rng)
  sky = Sky.parse(
    [1.0, 1.0 + radii * 1.95 / 480.0].map(zoom => stars_behind(inner + outer, aim, zoom)).join("")
  )

  view = Glimpse { camera: narrow, spots: inner + outer }
  verdict = craft_in(sky).solve(view.stated_as(FieldRange { low: 0.9, high: 1.8 })).verdict
  expect if radii > 2.0 { verdict is :ambiguous(_, _) } else { verdict is :found(_) }
}

// The match radius and the clusters both differ between the range's middle and its ends.
test "with a range, the stars confirm as they would if the answer's field of view were stated" {
  (range, camera) = (
    FieldRange { low: 60.0, high: 120.0 },
    Camera { field_of_view: each(61.0, 119.0), jitter: 1.0 },
  )
  sky = sky_with([:field(600), :clusters(60, 9, 1.0)], 1)
  craft = craft_in(sky)
  var rng = random.new(1)
  for _ in 0..4 {
    view = Glimpse.simulate(sky.stars, anywhere_at(20.0, edit rng), camera, usual, edit rng)
    :found(fix) = craft.solve(view.stated_as(range)).verdict else panic("it's still lost")
    spots = fix.camera.directions_of(view.spots)
    clustered = clusters.clustered_spots(spots, fix.camera.match_radius(), sky.stars.size)
    stars = Grid.new(sky.stars)
    var pairer = Pairer.new(stars)
    stated = Projection.new(Glimpse { camera: fix.camera, spots: view.spots })
    expect confirm.judge(edit pairer, fix.orientation, stated, clustered)?.pairs == fix.pairs
  }
}

test "a range is searched so long as its lower end leaves little enough to luck" {
  sky = random_sky(600, 1)
  var rng = random.new(1)
  camera = Camera { field_of_view: 60.0, jitter: 8.0 }
  view = Glimpse.simulate(sky.stars, Orientation.tumbled(edit rng), camera, usual, edit rng)
  ranged = view.stated_as(FieldRange { low: 60.0, high: 120.0 })
  expect craft_in(sky).solve(Glimpse { ..ranged, range: none }).lookups == 0
  expect craft_in(sky).solve(ranged).lookups > 0
}

// Expects the same answers as the plain solver's, down to the last bit of the orientation.
fn compare_with_plain(sky: Sky, neighbors: quads.NeighborCount, views: [Glimpse]) {
  (craft, stars) = (craft_in(sky, neighbors), Grid.new(sky.stars))
  var navigator = Navigator.new(sky, stars, craft.index.header)
  plain = PlainIndex.new(sky, neighbors)
  for view in views {
    for limit in [none, LookupLimit.of(10)] {
      answer = answer_of(navigator.solve(view, craft.index, limit))
      expect answer == plain_solver.solve(plain, view, limit)
    }
  }
}

fn answer_of(solution: Solution) -> Answer {
  lookups = solution.lookups
  match solution.verdict {
    :found(fix) => Answer {
      fix: Found {
        orientation: fix.orientation,
        field_of_view: fix.camera.field_of_view,
        pairs: fix.pairs,
      },
      lookups,
    }
    :ambiguous(_, _) => Answer { fix: none, lookups, has_rival: true }
    :too_few_stars => Answer { fix: none, lookups }
    :gave_up => Answer { fix: none, lookups, gave_up: true }
  }
}

test "a random sky is solved just as the plain solver does it" {
  (jitter, faults) = each(
    (0.5, usual),
    (4.0, usual),
    (0.5, Faults { missing: 0.4, specks: 100 }),
    (2.0, Faults { missing: 1.0, specks: 40 }),
  )

  sky = random_sky(600, 1)
  var rng = random.new(1)
  compare_with_plain(sky, 6, List.filled_by(4, _ => {
    truth = Orientation.tumbled(edit rng)
    Glimpse.simulate(sky.stars, truth, Camera { ..wide, jitter }, faults, edit rng)
  }))
}

fn compare_on_odd_sky(oddity: Oddity, stars: Size, neighbors: quads.NeighborCount, seed: Int) {
  sky = odd_sky(oddity, stars, seed)
  var rng = random.new(seed)
  compare_with_plain(sky, neighbors, [0.0, 0.1, 3.0].map(jitter => {
    truth = Orientation.of(Angles { right_ascension: 0.0, declination: 0.0, roll: 300.0 * jitter })
    faults = Faults { missing: jitter / 10.0, specks: rng.below(4) }
    Glimpse.simulate(sky.stars, truth, Camera { ..wide, jitter }, faults, edit rng)
  }))
}

test "an odd sky is solved just as the plain solver does it" {
  compare_on_odd_sky(each(Oddity.all), each(12, 70), 5, 1)
}

test "a rounded sky is solved just as the plain solver does it" {
  set_time_limit(120s)
  var rng = random.new(each(0..8))
  (rounding, truth, camera) = any_rounding(edit rng)
  compare_with_plain(rounding.sky(1), 4, [1, 2].map(seed => {
    Glimpse.simulate(rounding.sky(seed).stars, truth, camera, usual, edit rng)
  }))
}

type FewStars = Int where 0 <= it <= 30
type FewNeighbors = Int where 3 <= it <= 6

test "any small sky is solved just as the plain solver does it" (
  oddity: Oddity,
  stars: FewStars,
  neighbors: FewNeighbors,
  seed: Int,
) {
  compare_on_odd_sky(oddity, stars, neighbors, seed)
}

// The plain solver searches for the field of view in another way, so their last bits differ.
test "a range is solved as the plain solver does it, whether or not the truth is in it" {
  (stars, truth, low, high) = each(
    (600, 45.0, 30.0, 60.0),
    (600, 45.0, 40.0, 44.9),
    (600, 45.0, 50.0, 55.0),
    (120, 110.0, 60.0, 120.0),
  )

  (sky, camera) = (random_sky(stars, 1), Camera { field_of_view: truth, jitter: 0.5 })
  (craft, plain) = (craft_in(sky, 5), PlainIndex.new(sky, 5))
  var rng = random.new(1)
  for _ in 0..3 {
    view = Glimpse.simulate(sky.stars, Orientation.tumbled(edit rng), camera, usual, edit rng)
      .stated_as(FieldRange { low, high })
    (solution, answer) = (craft.solve(view), plain_solver.solve(plain, view))
    expect solution.lookups == answer.lookups and (answer.fix is none) == (low > truth)
    expected = answer.fix else {
      expect solution.verdict is :too_few_stars
      continue
    }

    expect solution.verdict is :found(fix)
      and fix.pairs == expected.pairs
      and fix.orientation.angle_to(expected.orientation) < 1e-8
      and fix.camera.field_of_view.is_near(expected.field_of_view, 1e-6)
  }
}

// Tries limits at the edges of the first batches, and around the count that the solve needs.
// Returns what it gives with no limit.
fn expect_limits_only_cut_short(craft: Craft, view: Glimpse) -> Solution {
  unlimited = craft.solve(view)
  needed = unlimited.lookups
  limits = [1, 2, 7, 8, 9, 16, 17, needed / 2, needed - 1, needed, needed + 1, Int.max_value()]
  for limit in limits.filter_map(count => LookupLimit.of(count)) {
    expect craft.solve(view, limit)
      == if needed <= limit { unlimited } else { Solution { verdict: :gave_up, lookups: limit } }
  }

  unlimited
}

test "a limit leaves a solve just as it was, or else stops it at exactly that many lookups" {
  faults = each(usual, Faults { missing: 0.4, specks: 100 }, Faults { missing: 1.0, specks: 40 })
  range = any_range(wide)
  sky = random_sky(600, 1)
  craft = craft_in(sky)
  var rng = random.new(1)
  for _ in 0..4 {
    view = Glimpse.simulate(sky.stars, Orientation.tumbled(edit rng), wide, faults, edit rng)
    solution = expect_limits_only_cut_short(craft, view.stated_as(range))
    expect (solution.verdict is :found(_)) == (faults.missing < 1.0)
  }
}

test "in any small sky, a limit leaves a solve as it was, or stops it at that many lookups" (
  oddity: Oddity,
  stars: FewStars,
  neighbors: FewNeighbors,
  seed: Int,
) {
  sky = odd_sky(oddity, stars, seed)
  var rng = random.new(seed)
  truth = Orientation.of(Angles { right_ascension: 0.0, declination: 0.0, roll: 30.0 })
  view = Glimpse.simulate(sky.stars, truth, wide, usual, edit rng)
  _ = expect_limits_only_cut_short(craft_in(sky, neighbors), view)
}

test "where more than one orientation fits, a limit leaves a solve as it was, or stops it" {
  sky = odd_sky(:lattice, 70, 1)
  var rng = random.new(1)
  truth = Orientation.of(Angles { right_ascension: 0.0, declination: 0.0, roll: 30.0 })
  view = Glimpse.simulate(sky.stars, truth, narrow, usual, edit rng).stated_as(any_range(narrow))
  expect expect_limits_only_cut_short(craft_in(sky), view).verdict is :ambiguous(_, _)
}

// A blurred view of a sky like `random_sky(3000, 1)`, in which many lookups get a vote by luck.
fn hopeless_view() -> Glimpse {
  var rng = random.new(3)
  (truth, camera) = (Orientation.tumbled(edit rng), Camera { field_of_view: 30.0, jitter: 8.0 })
  Glimpse.simulate(random_sky(3000, 2).stars, truth, camera, usual, edit rng)
    .stated_as(each(none, FieldRange { low: 29.9, high: 30.1 }))
}

test "a hopeless search ends at the lookup that uses up its votes, as the plain solver's does" {
  (sky, view) = (random_sky(3000, 1), hopeless_view())
  (craft, plain) = (craft_in(sky, 5), PlainIndex.new(sky, 5))
  needed = craft.solve(view).lookups
  for max_cost in [1, 3, 4, 12, 13] {
    solution = Craft { ..craft, max_cost }.solve(view)
    expect solution.verdict is :too_few_stars and solution.may_have_missed()
    expect solution.lookups < needed
    expect answer_of(solution) == plain_solver.solve(plain, view, none, max_cost)
  }
}

test "a limit only cuts a hopeless search short if it's under the lookups that it makes" {
  craft = Craft { ..craft_in(random_sky(3000, 1)), max_cost: each(4, 100) }
  expect expect_limits_only_cut_short(craft, hopeless_view()).verdict is :too_few_stars
}

test "running out of votes never changes an answer, and only ever leaves the craft lost sooner" {
  (sky, range) = (random_sky(600, 1), any_range(wide))
  craft = craft_in(sky)
  var rng = random.new(3), kept = 0
  for _ in 0..10 {
    (truth, camera) = (Orientation.tumbled(edit rng), Camera { ..wide, jitter: 3.0 })
    view = Glimpse.simulate(sky.stars, truth, camera, usual, edit rng).stated_as(range)
    patient = craft.solve(view)
    for max_cost in [1, 4, 16, 64, 256] {
      hasty = Craft { ..craft, max_cost }.solve(view)
      expect hasty == patient
        or (hasty.verdict is :too_few_stars and hasty.lookups < patient.lookups)
      kept += Int(hasty == patient)
    }
  }

  expect 0 < kept < 50
}
