import random
import vectors { vec3 }
import ./index { Index }
import ./sky { Sky }
import ./survey { Survey }

const radius = 0.0005
const lopsided = "10 0\n14 1\n11 3\n12.5 -1\n"

fn scene_of(sky: Sky, spots: [Direction]) -> Scene {
  Scene { spots, stars: sky.stars, radius, pattern_count: 1 }
}

// Looks up the one quad that four spots make.
fn matches_in(sky: Sky, spots: [Direction]) -> List<Match> {
  index = Index.build(sky, 3) catch _ { panic("it has one pattern") }
  var survey = Survey.new(spots, radius, 3)
  expect survey.next_batch(8) and survey.quads.size == 1
  scene_of(sky, spots).matches(survey.quads[0], index.lookup(survey.windows))
}

test "four jittered spots, in any order, are matched to their own stars" (seed: Int) {
  var rng = random.new(seed)
  (sky, truth) = (Sky.parse(lopsided), Orientation.tumbled(edit rng))
  var spots = sky.stars.map(star => {
    nudge = vec3(rng.float(), rng.float(), rng.float()).scale(radius / 5.0)
    (truth.to_camera(star) + nudge).normalize_or_zero()
  })

  rng.shuffle(edit spots)
  [found] = matches_in(sky, spots) else panic("there should be one match")
  expect found.orientation.angle_to(truth) < 0.01
  expect scene_of(sky, spots)
    .sightings(found)
    .all(each => distance(truth.to_sky(each.seen), each.star) < radius)
}

test "a pattern is matched even if noise changes which edge is longest" {
  sky = Sky.parse("10 0\n14 0\n11 -1\n11 2.995\n")
  expect matches_in(sky, Sky.parse("10 0\n13.995 0\n11 -1\n11 3\n").stars).size == 1
}

test "a square fits four ways round, a rectangle two and a lopsided pattern one" {
  (text, count) =
    each(("9 1\n11 1\n11 -1\n9 -1\n", 4), ("8 1\n12 1\n12 -1\n8 -1\n", 2), (lopsided, 1))
  sky = Sky.parse(text)
  [found] = matches_in(sky, sky.stars) else panic("a pattern votes once")
  expect scene_of(sky, sky.stars).ways_round(found, found.stars).size == count
}

test "the same shape doesn't match if it's mirrored, or of another size" {
  spots = Sky.parse(each("10 0\n14 -1\n11 -3\n12.5 1\n", "5 0\n7 0.5\n5.5 1.5\n6.25 -0.5\n")).stars
  sky = Sky.parse(lopsided)
  expect Shape.of(quads.corners([0, 1, 2, 3], spots)) is some(seen)
    and Shape.of(quads.corners([0, 1, 2, 3], sky.stars)) is some(stored)
    and seen.is_within(100, stored)
  expect matches_in(sky, spots).is_empty()
}

test "four spots that blur together match nothing" {
  sky = Sky.parse("10 0\n10.04 0.01\n10.01 0.03\n10.025 -0.01\n")
  expect matches_in(sky, sky.stars).is_empty()
}
