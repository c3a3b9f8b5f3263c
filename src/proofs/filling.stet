// Why a shard holds every pattern that it's built from. Each bucket has room for exactly its own,
// so none is written over.
part of shards

pub proof fn shard_is_in_range(layout: Layout, sketch: Sketch) {
  claim layout.shard_for(sketch) < layout.shard_count
}

spec fn Batch.keys_for(self, shard: Int) -> [u32] {
  is_inside = 0 <= shard < @starts.size - 1 and @starts[shard] <= @starts[shard + 1] <= @keys.size
  if is_inside { @keys[@starts[shard]..@starts[shard + 1]] } else { [] }
}

spec fn keys_in_bucket(keys: [u32], bucket: Int) -> Int {
  keys.count(key => key & 0x1fff == bucket)
}

spec fn tally(batches: [Batch], shard: Int, bucket: Int) -> Int {
  claim result >= 0

  batches.sum(batch => keys_in_bucket(batch.keys_for(shard), bucket))
}

// A shard that's being filled is sound all along. Each bucket is full up to its number in `next`.
spec fn Layout.is_filling(self, next: [u32], bytes: [u8]) -> Bool {
  @is_shard(bytes)
    and next.size == @bucket_count()
    and every bucket, at in next { start_of(bytes, bucket) <= at <= start_of(bytes, bucket + 1) }
}

spec fn Layout.has_same_starts(self, a: [u8], b: [u8]) -> Bool {
  a.size == b.size
    and every bucket in 0..@bucket_count() + 1 { start_of(a, bucket) == start_of(b, bucket) }
}

spec fn Layout.is_entry_at(self, at: Int, key: u32, id: Int, bytes: [u8]) -> Bool {
  0 <= id < @id_count
    and @tag_in(bytes, at) == key >> 16
    and @reference_in(bytes, at) == @reference_for(key, id)
}

spec fn Layout.has_entry(self, key: u32, id: Int, next: [u32], bytes: [u8]) -> Bool {
  opaque

  bucket = Int(key & 0x1fff)
  bucket < next.size
    and any at in start_of(bytes, bucket)..Int(next[bucket]) { @is_entry_at(at, key, id, bytes) }
}

spec fn Layout.keeps_entries(
  self,
  next: [u32],
  bytes: [u8],
  later_next: [u32],
  later: [u8],
) -> Bool {
  every key: u32 {
    every id: Int {
      if @has_entry(key, id, next, bytes) { @has_entry(key, id, later_next, later) }
    }
  }
}

spec fn Layout.is_placed(self, batch: Batch, shard: Int, next: [u32], bytes: [u8]) -> Bool {
  opaque

  0 <= shard < batch.starts.size - 1
    and every at in Int(batch.starts[shard])..Int(batch.starts[shard + 1]) {
      at < batch.keys.size
        and at < batch.offsets.size
        and 0 <= batch.first_id + batch.offsets[at] < @id_count
        and @has_entry(batch.keys[at], batch.first_id + batch.offsets[at], next, bytes)
    }
}

// Whether one place has been given this tag and reference, and nothing else has changed.
spec fn Layout.is_stored(
  self,
  at: Int,
  tag: u16,
  reference: u64,
  before: [u8],
  after: [u8],
) -> Bool {
  @has_same_starts(after, before)
    and @tag_in(after, at) == tag
    and @reference_in(after, at) == reference & ((u64(1) << (8 * @reference_bytes)) - 1)
    and every other in 0..@count_of(before) {
      if other != at {
        @tag_in(after, other) == @tag_in(before, other)
          and @reference_in(after, other) == @reference_in(before, other)
      }
    }
}

spec fn Layout.offset_of(self, bytes: [u8], at: Int) -> Int {
  @tags_at() + 2 * @count_of(bytes) + @reference_bytes * at
}

// A reference is its own bytes, whatever comes after them.
proof fn reference_is_its_bytes(layout: Layout, bytes: [u8], at: Int, number: u64) {
  spec offset = layout.offset_of(bytes, at)

  require 0 <= offset, offset + 8 <= bytes.size
  require every k in 0..layout.reference_bytes { bytes[offset + k] == u8.wrap(number >> (8 * k)) }

  claim layout.reference_in(bytes, at) == number & ((u64(1) << (8 * layout.reference_bytes)) - 1)
}

proof fn load_is_its_bytes(bytes: [u8], offset: Int) {
  require 0 <= offset, offset + 8 <= bytes.size
  claim every k in 0..6 {
    bytes[offset + k] == u8.wrap(bytes.load_le64(offset) >> (8 * k))
  }
}

proof fn reference_is_kept(layout: Layout, before: [u8], after: [u8], at: Int) {
  spec offset = layout.offset_of(before, at)

  require after.size == before.size, layout.count_of(after) == layout.count_of(before)
  require 0 <= offset, offset + 8 <= before.size
  require every i in offset..offset + layout.reference_bytes { after[i] == before[i] }

  claim layout.reference_in(after, at) == layout.reference_in(before, at)

  load_is_its_bytes(before, offset)
}

proof fn bytes_are_stored(
  layout: Layout,
  at: Int,
  tag: u16,
  reference: u64,
  before: [u8],
  after: [u8],
) {
  spec tag_at = layout.tags_at() + 2 * at
  spec offset = layout.offset_of(before, at)

  require 0 <= at < layout.count_of(before), after.size == before.size
  require before.size >= layout.size_for(layout.count_of(before))
  require after.le16(tag_at) == tag
  require every k in 0..layout.reference_bytes {
    after.get(offset + k) == u8.wrap(reference >> (8 * k))
  }

  require every i in 0..before.size {
    tag_at <= i < tag_at + 2
      or offset <= i < offset + layout.reference_bytes
      or after[i] == before[i]
  }

  claim layout.is_stored(at, tag, reference, before, after)

  prove layout.has_same_starts(after, before)
  reference_is_its_bytes(layout, after, at, reference)

  prove every other in 0..layout.count_of(before) {
    if other != at {
      layout.reference_in(after, other) == layout.reference_in(before, other)
    }
  } by {
    reference_is_kept(layout, before, after, other)
  }
}

proof fn place_is_inside(layout: Layout, next: [u32], bytes: [u8], bucket: Int) {
  require layout.is_filling(next, bytes), 0 <= bucket < next.size
  claim start_of(bytes, bucket + 1) <= layout.count_of(bytes)
  claim bytes.size >= layout.size_for(layout.count_of(bytes))

  starts_rise(layout, bytes, bucket + 1, layout.bucket_count())
}

proof fn reference_has_its_parts(layout: Layout, key: u32, id: Int) {
  spec reference = layout.reference_for(key, id)

  require 0 <= id < layout.id_count

  claim reference >> layout.size_bits == id
  claim u32.wrap(reference) & layout.size_mask() == (key >> 13) & layout.size_mask()
  claim reference & ((u64(1) << (8 * layout.reference_bytes)) - 1) == reference
}

proof fn entry_is_added(
  layout: Layout,
  key: u32,
  id: Int,
  next: [u32],
  bytes: [u8],
  later_next: [u32],
  later: [u8],
) {
  spec bucket = Int(key & 0x1fff)

  require layout.is_filling(next, bytes), 0 <= id < layout.id_count, later_next.size == next.size
  require bucket < next.size, next[bucket] < start_of(bytes, bucket + 1)
  require every b, at in later_next { at == next[b] + Int(b == bucket) }
  require layout.is_stored(
    next[bucket],
    u16(key >> 16),
    layout.reference_for(key, id),
    bytes,
    later,
  )

  claim layout.is_filling(later_next, later)
  claim layout.has_entry(key, id, later_next, later)
  claim layout.keeps_entries(next, bytes, later_next, later)

  reference_has_its_parts(layout, key, id)
  prove layout.count_of(later) == layout.count_of(bytes)
  prove layout.is_shard(later) by { unfold layout.is_shard(bytes) }

  prove every other: u32 {
    every number: Int {
      if layout.has_entry(other, number, next, bytes) {
        layout.has_entry(other, number, later_next, later)
      }
    }
  } by {
    home = Int(other & 0x1fff)
    place_is_inside(layout, next, bytes, home)
    if home < bucket { starts_rise(layout, bytes, home + 1, bucket) }
    if home > bucket { starts_rise(layout, bytes, bucket + 1, home) }
    prove every at in start_of(bytes, home)..Int(next[home]) {
      if layout.is_entry_at(at, other, number, bytes) {
        layout.is_entry_at(at, other, number, later)
      }
    }
  }
}

// With only its starts written, every place in a shard has the id 0.
proof fn blank_shard(layout: Layout, bytes: [u8]) {
  require bytes.size >= layout.size_for(layout.count_of(bytes)), start_of(bytes, 0) == 0
  require layout.count_of(bytes) == 0 or layout.id_count > 0
  require every bucket in 0..layout.bucket_count() {
    start_of(bytes, bucket) <= start_of(bytes, bucket + 1)
  }

  require every at in layout.tags_at()..bytes.size { bytes[at] == 0 }
  claim layout.is_shard(bytes)
}

proof fn key_has_its_parts(layout: Layout, sketch: Sketch) {
  spec key = layout.key_of(sketch)
  claim key & 0x1fff == layout.bucket_for(sketch) and key >> 16 == tag_of(sketch)
  claim (key >> 13) & layout.size_mask() == sketch.size & layout.size_mask()

  fields_are_apart(tag_of(sketch), sketch.size, u32(layout.bucket_for(sketch)))
  prove (key >> 13) & 7 == sketch.size & 7
}

proof fn fields_are_apart(tag: u32, size: u32, bucket: u32) {
  spec key = (tag <<% 16) | ((size & 7) << 13) | bucket

  require tag <= 0x7fff, bucket < 0x2000

  claim key & 0x1fff == bucket
  claim key >> 16 == tag
  claim (key >> 13) & 7 == size & 7
}

proof fn placed_pattern_is_held(
  layout: Layout,
  batch: Batch,
  shard: Int,
  next: [u32],
  bytes: [u8],
) {
  require layout.is_filling(next, bytes), layout.is_placed(batch, shard, next, bytes)
  claim every pattern: Pattern {
    if batch.has(layout, pattern) and layout.shard_for(pattern.sketch) == shard {
      layout.holds(bytes, pattern)
    }
  } by {
    key = layout.key_of(pattern.sketch)
    unfold layout.has_entry(key, pattern.id, next, bytes)
    key_has_its_parts(layout, pattern.sketch)
    reference_has_its_parts(layout, key, pattern.id)
  }
}

pub proof fn spare_bytes_are_ignored(layout: Layout, before: [u8], after: [u8]) {
  require layout.is_shard(before), after.size == before.size
  require every at in 0..layout.size_for(layout.count_of(before)) {
    after.get(at) == before.get(at)
  }

  claim layout.is_shard(after) and layout.count_of(after) == layout.count_of(before)
  claim every pattern: Pattern {
    if layout.holds(before, pattern) { layout.holds(after, pattern) }
  }

  prove layout.has_same_starts(after, before)
  prove every at in 0..layout.count_of(before) {
    layout.tag_in(after, at) == layout.tag_in(before, at)
  }

  prove every at in 0..layout.count_of(before) {
    layout.reference_in(after, at) == layout.reference_in(before, at)
  }

  prove every pattern: Pattern {
    if layout.holds(before, pattern) { layout.holds(after, pattern) }
  } by {
    bucket = layout.bucket_for(pattern.sketch)
    starts_rise(layout, before, bucket + 1, layout.bucket_count())
  }
}
