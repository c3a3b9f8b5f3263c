import ./samples { random_sky }

type FewStars = Int where 0 <= it <= 20
type FewNeighbors = Int where 3 <= it <= 6

fn small_sky() -> Sky { random_sky(6, 1) }
fn small_file() -> List<u8> { Index.build(small_sky(), 4).encode() }

// Changes a file, and then gives it the right checksum.
fn forged(change: fn(edit List<u8>)) -> List<u8> {
  var file = small_file()
  file.truncate(file.size - checksum_size)
  change(edit file)
  file.put_le32(crc.crc32(0, file))
  file
}

test "an index reads back as it was saved" (stars: FewStars, neighbors: FewNeighbors, seed: Int) {
  sky = random_sky(stars, seed)
  index = Index.build(sky, neighbors)
  expect Index.decode(index.encode(), sky) == index
}

test "each pattern is stored with the shape of its stars" {
  sky = random_sky(30, 1)
  patterns = Index.build(sky, 5).table.patterns
  expect patterns.size > 150
  expect patterns.all(pattern => Shape.of(quads.corners(pattern.stars, sky.stars)) == pattern.shape)
}

test "stars that are all in one place make no patterns" {
  expect Index.build(Sky.parse("1 2\n".repeat(9)), 5).table.patterns.is_empty()
}

test "an index is refused if any one bit is flipped" {
  (sky, file) = (small_sky(), small_file())
  for bit in 0..8 * file.size {
    var changed = copy file
    changed[bit / 8] ^= u8(1) << (bit % 8)
    expected: Refusal = if bit < 56 {
      :not_an_index
    } else if bit < 64 {
      :other_version
    } else {
      :damaged
    }

    expect Index.decode(changed, sky) fails expected
  }
}

test "an index is refused if it's cut short anywhere, or added to" {
  (sky, file) = (small_sky(), small_file())
  for size in 0..magic.size { expect Index.decode(file[..size], sky) fails :not_an_index }
  for size in magic.size..file.size { expect Index.decode(file[..size], sky) fails :damaged }
  expect Index.decode(file + [0], sky) fails :damaged
}

test "an index is refused for any other sky" {
  other = each(random_sky(6, 2), random_sky(5, 1), random_sky(7, 1))
  expect Index.decode(small_file(), other) fails :other_sky
}

test "a right checksum doesn't excuse impossible contents" {
  sky = small_sky()
  expect Index.decode(forged((edit _) => {}), sky).neighbors == 4

  expect Index.decode(forged((edit file) => file.store_le32(16, 2)), sky) fails :damaged
  expect Index.decode(forged((edit file) => file.store_le32(16, 33)), sky) fails :damaged
  expect Index.decode(forged((edit file) => file.store_le32(20, 0xffff_ffff)), sky) fails :damaged
  expect Index.decode(forged((edit file) => file.push(0)), sky) fails :damaged

  no_such_star = forged((edit file) => file.store_le32(file.size - 4, 6))
  expect Index.decode(no_such_star, sky) fails :damaged

  out_of_order = forged((edit file) => file[header_size..].rotate_left(pattern_size))
  expect Index.decode(out_of_order, sky) fails :damaged
}

// If this fails, people's saved indexes would be misread or called damaged. Raise `version`.
test "the format, and the order of the patterns in it, haven't changed" {
  file = small_file()
  expect file.starts_with("STARNAV\u{1}") and file.load_le32(file.size - 4) == 1_325_604_230
}
