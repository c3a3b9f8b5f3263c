import xxh
import ./plain_index { PlainIndex }
import ./samples { Oddity, index_bytes, odd_sky, random_sky, with_forged_shards }

type FewStars = Int where 0 <= it <= 20
type FewNeighbors = Int where 3 <= it <= 6

fn small_sky() -> Sky { random_sky(6, 1) }
fn small_file() -> List<u8> { index_bytes(small_sky(), 4) }

fn small_file_of_each_version() -> List<u8> {
  each(small_file(), PlainIndex.new(small_sky(), 4).first_version_file())
}

// The small file's header is followed by one shard, and one section of rows.
const shard_at = 32
const rows_size = 6 * 4 * 4 + checksum_size

// Changes a file, and then gives it the right checksums.
fn forged(change: fn(edit List<u8>)) -> List<u8> {
  var file = small_file()
  rows_at = file.size - rows_size
  change(edit file)
  seed = crc.crc32(0, file[..shard_at - 4])
  file.store_le32(shard_at - 4, seed)
  file.store_le32(rows_at - 4, crc.crc32(seed, file[shard_at..rows_at - 4]))
  file.store_le32(file.size - 4, crc.crc32(seed +% 1, file[rows_at..file.size - 4]))
  file
}

test "an index reads back as it was saved" (stars: FewStars, neighbors: FewNeighbors, seed: Int) {
  sky = random_sky(stars, seed)
  expect Index.decode(index_bytes(sky, neighbors), sky) == Index.build(sky, neighbors)
}

// Expects as many patterns as the plain index has, and that each is found by its own shape.
fn compare_with_plain(sky: Sky, neighbors: NeighborCount) {
  index = Index.decode(index_bytes(sky, neighbors), sky) catch _ { panic("it was just built") }
  patterns = PlainIndex.new(sky, neighbors).patterns
  expect index.header.pattern_count == patterns.size

  var spacing = Spacing.new()
  for at in 0..patterns.size by patterns.size / 500 + 1 {
    stars = patterns[at].stars
    var windows = List<Window>()
    spacing.measure(sky.stars, stars[0], stars[1..])
    spacing.add_windows([0], 1e-7, edit windows)
    expect index.lookup(windows).any(candidate => candidate.stars == stars)
  }
}

test "each pattern is stored with the shape of its stars" (
  oddity: Oddity,
  stars: FewStars,
  neighbors: FewNeighbors,
  seed: Int,
) {
  compare_with_plain(odd_sky(oddity, stars, seed), neighbors)
}

test "each pattern keeps its shape in an index of several batches, shards and sections of rows" {
  (stars, neighbors) = each((2100, 3), (410, 11))
  compare_with_plain(random_sky(stars, 1), neighbors)
}

test "stars that are all in one place make no patterns" {
  expect Index.build(Sky.parse("1 2\n".repeat(9)), 5).header.pattern_count == 0
}

test "an index of either version is refused if any one bit is flipped" {
  (sky, file) = (small_sky(), small_file_of_each_version())
  for bit in 0..8 * file.size {
    var changed = copy file
    changed[bit / 8] ^= u8(1) << (bit % 8)
    expected: Refusal = if bit < 56 {
      :not_an_index
    } else if bit < 64 {
      :other_version
    } else {
      :damaged
    }

    expect Index.decode(changed, sky) fails expected
  }
}

test "an index of either version is refused if it's cut short anywhere, or added to" {
  (sky, file) = (small_sky(), small_file_of_each_version())
  for size in 0..7 { expect Index.decode(file[..size], sky) fails :not_an_index }
  for size in 7..file.size { expect Index.decode(file[..size], sky) fails :damaged }
  expect Index.decode(file + [0], sky) fails :damaged
}

test "an index of either version is refused for any other sky" {
  other = each(random_sky(6, 2), random_sky(5, 1), random_sky(7, 1))
  expect Index.decode(small_file_of_each_version(), other) fails :other_sky
}

test "a right checksum doesn't excuse impossible contents" {
  sky = small_sky()
  expect Index.decode(forged((edit _) => {}), sky).header.neighbors == 4

  // These are the counts of neighbors, stars and patterns, and the second bucket's start.
  for (at, number) in [(16, 2), (16, 33), (20, 5), (20, 0xffff_ffff), (24, 0xffff_ffff), (36, 99)] {
    expect Index.decode(forged((edit file) => file.store_le32(at, u32(number))), sky) fails :damaged
  }

  expect Index.decode(forged((edit file) => file.push(0)), sky) fails :damaged

  no_such_star = forged((edit file) => file.store_le32(file.size - 8, 6))
  expect Index.decode(no_such_star, sky) fails :damaged

  no_such_pattern = forged((edit file) => { file[file.size - rows_size - 69] = 255 })
  expect Index.decode(no_such_pattern, sky) fails :damaged
}

test "a right checksum doesn't excuse patterns that are where no lookup would find them" {
  sky = random_sky(410, 1)
  file = index_bytes(sky, 11)
  expect Index.decode(with_forged_shards(file, (_, edit _) => {}), sky) succeeds
  expect Index.decode(with_forged_shards(file, samples.heap_up), sky) fails :damaged

  wrong_tag =
    with_forged_shards(file, (layout, edit shard) => { shard[samples.buckets_size(layout)] ^= 1 })

  expect Index.decode(wrong_tag, sky) fails :damaged

  // The first star is given as its own nearest neighbor.
  wrong_row = forged((edit small) => small.store_le32(small.size - rows_size, 0))
  expect Index.decode(wrong_row, small_sky()) fails :damaged
}

test "an audit refuses any change at all that has the right checksums" {
  sky = small_sky()
  expect Index.decode(small_file(), sky).audit(sky) succeeds

  var accepted = 0
  for at in shard_at..small_file().size - checksum_size {
    file = forged((edit small) => { small[at] ^= 1 })
    index = Index.decode(file, sky) catch _ { continue }
    if file == small_file() { continue }
    expect index.audit(sky) fails :damaged
    accepted += 1
  }

  expect accepted > 64
}

test "an index is refused if two of its sections change places" {
  sky = random_sky(2 * section_stars, 1)
  var file = index_bytes(sky, 3)
  size = 4 * 3 * section_stars + checksum_size
  file[file.size - 2 * size..].rotate_left(size)
  expect Index.decode(file, sky) fails :damaged
}

// If this fails, people's saved indexes would be misread or called damaged. Raise `version`.
test "the format, and the order of the patterns in it, haven't changed" {
  expect small_file().starts_with("STARNAV\u{2}")
  expect xxh.xxh32(small_file()) == 3_423_753_273
  expect xxh.xxh32(index_bytes(random_sky(410, 1), 11)) == 804_146_666
}
