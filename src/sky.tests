import ./samples { random_sky, sky_text }

test "positions become directions" {
  stars = Sky.parse("# three stars\n0 0\n\n  90\t0\r\n123 -90\n").stars
  expect stars.size == 3
  for at, expected in [vec3(1.0, 0.0, 0.0), vec3(0.0, 1.0, 0.0), vec3(0.0, 0.0, -1.0)] {
    expect distance(stars[at], expected) < 1e-15
  }
}

test "a bad line is refused, with its number" {
  line = each("1", "1 2 3", "a 2", "-1 0", "360.1 0", "0 90.1", "0 -91", "nan 0", "1e999 0")
  expect Sky.parse("# comment\n1 2\n{line}\n") fails lines.BadLine { number: 3, .. }
}

test "a seed always gives the same sky, of the size that was asked for" (count: u8, seed: Int) {
  expect sky_text(count, seed) == sky_text(count, seed)
  expect random_sky(count, seed).stars.size == count
}

test "stars don't bunch at the poles" {
  // Each of these caps is a quarter of the sphere.
  stars = random_sky(4000, 1).stars
  for axis in [vec3(1.0, 0.0, 0.0), vec3(0.0, -1.0, 0.0), vec3(0.0, 0.0, 1.0)] {
    expect 900 < stars.count(star => star.dot(axis) > 0.5) < 1100
  }
}

test "the fingerprint follows the stars, and not how they're written" {
  fingerprint = Sky.parse("10 20\n30 40\n").fingerprint
  expect Sky.parse("# a note\n10.0  20\n30 4e1").fingerprint == fingerprint

  other = each("30 40\n10 20\n", "10 20\n", "10 20\n30 40.000001\n", "10 20\n30 40\n1 1\n")
  expect Sky.parse(other).fingerprint != fingerprint
}

fn direction(right_ascension: F64, declination: F64) -> Direction {
  across = declination.cos()
  vec3(across * right_ascension.cos(), across * right_ascension.sin(), declination.sin())
}

// The plain way to read a sky, a line at a time.
fn plain_parse(text: Str) -> Sky {
  expected = "a right ascension from 0 to 360 and a declination from -90 to 90"
  var stars = List<Direction>(), positions = List<u8>()
  for line in lines.entries(text) {
    (right_ascension, declination) = line.number_pair() else fail line.is_not(expected)
    if not (0.0 <= right_ascension <= 360.0 and -90.0 <= declination <= 90.0) {
      fail line.is_not(expected)
    }

    stars.push(direction(right_ascension.to_radians(), declination.to_radians()))
    positions.put_le64(right_ascension.bits())
    positions.put_le64(declination.bits())
  }

  Sky { stars, fingerprint: xxh.xxh64(positions) }
}

fn compare_with_plain(text: Str, piece_size: Size) {
  expected = plain_parse(text) catch e {
    expect Sky.parse_in_pieces(text, piece_size) fails e
    return
  }

  expect Sky.parse_in_pieces(text, piece_size) == expected
}

test "an invented sky is read just as the plain version does it, in pieces of any size" {
  compare_with_plain(sky_text(600, 1), each(0, 100, piece_bytes))
}

test "numbers of any length, and lines with one odd byte, are read as the plain version does it" (
  seed: Int,
) {
  var rng = random.new(seed)
  for _ in 0..20 {
    numbers = [360.0 * rng.float(), 180.0 * rng.float() - 90.0, -0.0].map(
      angle => (angle / F64(10.pow(rng.below(3)))).to_fixed(rng.below(18))
    )
    var line = copy "{numbers[0]} {numbers[rng.between(1, 2)]}\n".bytes
    if rng.chance(0.5) {
      line[rng.below(line.size)] = rng.choice(" .-+e#/:0\r\n\t".bytes) else 0
    }

    text = sky_text(3, 1) + line.utf8_lossy() + sky_text(3, 2).trim()
    compare_with_plain(text, rng.below(400))
  }
}

test "a zero keeps its sign, which the fingerprint depends on" {
  compare_with_plain("0.0 -0.000\n0.0 0.0\n" + sky_text(1, 1), piece_bytes)
}

test "a byte-order mark is only skipped at the very start" {
  text = each("\u{feff}1 2\n", "\u{feff}", "\u{feff}\u{feff}1 2\n", "1 2\n\u{feff}3 4\n")
  compare_with_plain(text, each(0, piece_bytes))
}
