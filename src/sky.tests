import ./samples { random_sky, sky_text }

test "positions become directions" {
  stars = Sky.parse("# three stars\n0 0\n\n  90\t0\r\n123 -90\n").stars
  expect stars.size == 3
  for at, expected in [vec3(1.0, 0.0, 0.0), vec3(0.0, 1.0, 0.0), vec3(0.0, 0.0, -1.0)] {
    expect distance(stars[at], expected) < 1e-15
  }
}

test "a bad line is refused, with its number" {
  line = each("1", "1 2 3", "a 2", "-1 0", "360.1 0", "0 90.1", "0 -91", "nan 0", "1e999 0")
  expect Sky.parse("# comment\n1 2\n{line}\n") fails lines.BadLine { number: 3, .. }
}

test "a seed always gives the same sky, of the size that was asked for" (count: u8, seed: Int) {
  expect sky_text(count, seed) == sky_text(count, seed)
  expect random_sky(count, seed).stars.size == count
}

test "stars don't bunch at the poles" {
  // Each of these caps is a quarter of the sphere.
  stars = random_sky(4000, 1).stars
  for axis in [vec3(1.0, 0.0, 0.0), vec3(0.0, -1.0, 0.0), vec3(0.0, 0.0, 1.0)] {
    expect 900 < stars.count(star => star.dot(axis) > 0.5) < 1100
  }
}

test "the fingerprint follows the stars, and not how they're written" {
  fingerprint = Sky.parse("10 20\n30 40\n").fingerprint
  expect Sky.parse("# a note\n10.0  20\n30 4e1").fingerprint == fingerprint

  other = each("30 40\n10 20\n", "10 20\n", "10 20\n30 40.000001\n", "10 20\n30 40\n1 1\n")
  expect Sky.parse(other).fingerprint != fingerprint
}
