import random

// A sketch's five ratios in steps, and its size.
type Place = [Int; 6]

fn sketch_at(place: Place) -> Sketch {
  var cell = u32(0), steps = u32(0)
  for axis in 0..5 {
    cell |= u32(place[axis] / 8) << (6 * axis)
    steps |= u32(place[axis] % 8) << (6 * axis)
  }

  Sketch { cell, steps, size: u32(place[5]) }
}

// The places are crowded around a corner of the cells, so that windows cross their edges.
fn place_near(corner: Int, edit rng: random.Rng) -> Place {
  var place = [15_000 + rng.below(300); 6]
  for axis in 0..5 { place[axis] = (corner + rng.between(-5, 4)).clamp(0, 191) }
  place
}

// The places get the last ids that there are, in two batches.
fn shards_of(layout: Layout, places: [Place]) -> List<List<u8>> {
  batches = [(0, places.size / 2), (places.size / 2, places.size)].map(((first, end)) => {
    offsets = List.filled_by(end - first, i => u16(i))
    Batch.new(
      layout,
      layout.id_count - places.size + first,
      offsets,
      places[first..end].map(sketch_at),
    )
  })

  List.filled_by(layout.shard_count, number => {
    shard = layout.build_shard(batches, number, 0)
    expect layout.is_sound(shard, u32(count_in(batches, number)))
    shard
  })
}

// Compares some lookups with a full scan, and returns how many the scans and the lookups found.
fn check_lookups(layout: Layout, count: Size, corner: Int, seed: Int) -> (Int, Int) {
  var rng = random.new(seed), needed = 0, found = 0
  places = List.filled_by(count, _ => place_near(corner, edit rng))
  shards = shards_of(layout, places)
  for round in 0..18 {
    var low = rng.choice(places) else place_near(corner, edit rng)
    var high = copy low
    for axis in 0..6 {
      width = if axis < 5 { round % 9 } else { rng.below(8 * round + 1) }
      low[axis] = max(low[axis] - rng.below(width + 1), 0)
      high[axis] = if axis < 5 { min(low[axis] + width, 191) } else { low[axis] + width }
    }

    windows = [Window { low: sketch_at(low), high: sketch_at(high) }]
    var hits = List<Hit>()
    layout.search(shards, 0, windows, layout.probes_for(windows), edit hits)
    numbers = Set.of(hits.map(hit => hit.id - (layout.id_count - count)))
    expect numbers.all(number => 0 <= number < count)
    found += numbers.size
    for number, place in places {
      if [0, 1, 2, 3, 4, 5].all(axis => low[axis] <= place[axis] <= high[axis]) {
        expect numbers.has(number)
        needed += 1
      }
    }
  }

  (needed, found)
}

test "a lookup finds all that a full scan does" (count: u8, corner: u8, seed: Int) {
  _ = check_lookups(Layout.new(count), count, corner, seed)
}

test "across the edges of cells, a lookup finds all that a full scan does, and few others" {
  (needed, found) = check_lookups(Layout.new(1_650_000), 2000, each(0, 96, 192), 1)
  expect needed > 100 and found < needed * 5 / 4
}

test "a lookup finds all that a full scan does, with references of any width" {
  _ = check_lookups(
    Layout.new(each(200, 60_000, (1 << 24) - 1, 1 << 24, 1 << 33, 1 << 45)),
    200,
    96,
    1,
  )
}

test "a shard isn't sound if it's short or out of order, or has an id that's out of range" {
  layout = Layout.new(each(50, 65_535, 65_536))
  var rng = random.new(1)
  shard = shards_of(layout, List.filled_by(50, _ => place_near(96, edit rng)))[0]
  count = shard.load_le32(layout.tags_at() - 4)
  expect count > 0 and not layout.is_sound(shard[..shard.size - 1], count)
  expect not layout.is_sound(shard, count - 1)

  var disordered = copy shard
  disordered.store_le32(each(0, 4), count + 1)
  expect not layout.is_sound(disordered, count)

  var beyond = copy shard
  last = layout.references_at(shard) + layout.reference_bytes * (Int(count) - 1)
  beyond.store_le64(last, u64(layout.id_count) << layout.size_bits)
  expect not layout.is_sound(beyond, count)
}
