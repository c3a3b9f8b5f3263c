// Patterns in contiguous hash buckets, at five or six bytes each.
//
// A sketch's cell is hashed to a shard, and to a bucket in that shard. Its size then moves it along
// from there, so a range of sizes is a run of buckets. Noise can push a shape over a cell's edge,
// so a lookup probes every cell that its window reaches into.
//
// A shard is the same bytes in memory as in a file. Its numbers are little-endian:
//
//   4 each    where each bucket starts, and where the last one ends
//   2 each    each pattern's tag, which is its five steps within its cell
//   1 to 6    each pattern's reference, which is its id, and low bits of its size if there's room
//   64 bytes  zeros, so that a vector can be loaded from any tag

part proofs/filling, proofs/shards

import masks
import ./sketch { Sketch, Window }

// A shard of about this many ids is sorted and checked within a core's own cache.
const shard_ids = 32_768
pub const max_shards = 1024

// There are only so many likely cells and sizes, so more buckets than this would stay empty.
const max_buckets = 1 << 19
const ids_per_bucket = 3

// A bucket spans four sizes, which is about 2%.
const size_shift = 2

const padding = 64

// Tags are fetched this many probes ahead.
const lead = 16

// About this many patterns are checked against the sky whenever an index is read, at a microsecond
// each. That's from two to eight of each shard.
const sampled_slots = 512

// A batch's ids are kept in 16 bits.
pub const max_batch_ids = 65_536

pub type IdCount = Int where 0 <= it <= 1 << 45

// A pattern's id is any number below `id_count`. The rest follows from that.
pub type Layout {
  pub readonly id_count: IdCount,
  pub readonly shard_count: Int where 1 <= it <= max_shards,
  bucket_bits: Int where 6 <= it <= 13,
  reference_bytes: Int where 1 <= it <= 6,
  size_bits: Int where 0 <= it <= 3,
}
  // A reference has room for any id.
  claim @id_count << @size_bits <= 1 << (8 * @reference_bytes)

pub fn Layout.new(id_count: IdCount) -> Layout {
  shard_count = min(id_count / shard_ids + 1, max_shards)
  buckets = min(id_count / ids_per_bucket, max_buckets) / shard_count
  id_bits = u64(id_count).bit_width()
  reference_bytes = max(id_bits.ceil_div(8), 1)
  Layout {
    id_count,
    shard_count,
    bucket_bits: (u64(buckets).bit_width() - 1).clamp(6, 13),
    reference_bytes,
    size_bits: min(8 * reference_bytes - id_bits, 3),
  }
}

inline fn Layout.bucket_count(self) -> Int { 1 << @bucket_bits }
inline fn Layout.tags_at(self) -> Int { 4 * (@bucket_count() + 1) }
inline fn Layout.size_mask(self) -> u32 { (u32(1) << @size_bits) - 1 }

// The size in bytes of a shard with this many patterns.
pub fn Layout.shard_size(self, count: u32) -> Size {
  @tags_at() + (2 + @reference_bytes) * Int(count) + padding
}

// The high half of a hash picks the shard, and the low half the bucket.
inline fn hash_of(cell: u32) -> u32 {
  mixed = cell *% 0x9e37_79b1
  (mixed ^ (mixed >> 15)) *% 0x85eb_ca6b
}

inline fn Layout.shard_of(self, hash: u32) -> u16 { u16(((hash >> 16) *% u32(@shard_count)) >> 16) }

inline fn Layout.bucket_of(self, hash: u32, size: u32) -> u32 {
  ((hash >> 3) +% (size >> size_shift)) & u32(@bucket_count() - 1)
}

inline fn tag_of(sketch: Sketch) -> u32 { (sketch.steps | (sketch.steps >> 15)) & 0x7fff }

pub data Pattern { id: Int, sketch: Sketch }

// The rest of this module is proved against these, which say what a shard's bytes mean.
spec fn start_of(shard: [u8], bucket: Int) -> Int { shard.le32(4 * bucket) else 0 }
pub spec fn Layout.count_of(self, shard: [u8]) -> Int { start_of(shard, @bucket_count()) }

pub spec fn Layout.size_for(self, count: Int) -> Int {
  @tags_at() + (2 + @reference_bytes) * count + padding
}

spec fn Layout.tag_in(self, shard: [u8], at: Int) -> u16 { shard.le16(@tags_at() + 2 * at) else 0 }

spec fn Layout.reference_in(self, shard: [u8], at: Int) -> u64 {
  opaque

  offset = @tags_at() + 2 * @count_of(shard) + @reference_bytes * at
  (shard.le64(offset) else 0) & ((u64(1) << (8 * @reference_bytes)) - 1)
}

spec fn Layout.id_in(self, shard: [u8], at: Int) -> Int { @reference_in(shard, at) >> @size_bits }

pub spec fn Layout.shard_for(self, sketch: Sketch) -> Int { @shard_of(hash_of(sketch.cell)) }

spec fn Layout.bucket_for(self, sketch: Sketch) -> Int {
  @bucket_of(hash_of(sketch.cell), sketch.size)
}

// Whether a shard has the pattern in the bucket that its sketch leads to.
pub spec fn Layout.holds(self, shard: [u8], pattern: Pattern) -> Bool {
  opaque

  bucket = @bucket_for(pattern.sketch)
  any at in start_of(shard, bucket)..start_of(shard, bucket + 1) { @is_at(shard, at, pattern) }
}

spec fn Layout.is_at(self, shard: [u8], at: Int, pattern: Pattern) -> Bool {
  opaque

  @tag_in(shard, at) == tag_of(pattern.sketch)
    and @id_in(shard, at) == pattern.id
    and u32.wrap(@reference_in(shard, at)) & @size_mask() == pattern.sketch.size & @size_mask()
}

// Whether a shard's buckets are in order, and every id in it is in range.
pub spec fn Layout.is_shard(self, shard: [u8]) -> Bool {
  opaque

  shard.size >= @size_for(@count_of(shard))
    and start_of(shard, 0) == 0
    and (every bucket in 0..@bucket_count() {
      start_of(shard, bucket) <= start_of(shard, bucket + 1)
    })
    and (every at in 0..@count_of(shard) { @id_in(shard, at) < @id_count })
}

// Patterns on their way into shards, in the order of those shards. A key is a pattern's tag, three
// bits of its size and its bucket. Its offset is its id less `first_id`.
pub type Batch { first_id: Int, starts: List<u32>, keys: List<u32>, offsets: List<u16> }
  claim @keys.size == @offsets.size

inline fn Layout.key_of(self, sketch: Sketch) -> u32 {
  (tag_of(sketch) << 16) | ((sketch.size & 7) << 13) | @bucket_of(hash_of(sketch.cell), sketch.size)
}

// Whether the pattern is among those that the batch has for its shard.
pub spec fn Batch.has(self, layout: Layout, pattern: Pattern) -> Bool {
  opaque

  shard = layout.shard_for(pattern.sketch)
  shard + 1 < @starts.size and any at in Int(@starts[shard])..Int(@starts[shard + 1]) {
    at < @keys.size
      and at < @offsets.size
      and @keys[at] == layout.key_of(pattern.sketch)
      and @first_id + @offsets[at] == pattern.id
  }
}

pub spec fn Batch.has_ids_below(self, end: Int) -> Bool {
  every offset in @offsets { 0 <= @first_id + offset < end }
}

pub simd fn Batch.new(layout: Layout, first_id: Int, offsets: [u16], sketches: [Sketch]) -> Batch {
  require offsets.size == sketches.size
  proved require first_id >= 0, every offset in offsets { first_id + offset < layout.id_count }
  claim result.has_ids_below(layout.id_count)
  claim every at, sketch in sketches {
    result.has(layout, Pattern { id: first_id + offsets[at], sketch })
  }

  var shards = List.filled(sketches.size, u16(0)), keys = List.filled(sketches.size, u32(0))
  for at, sketch in sketches {
    invariant every i in 0..at {
      shards[i] == layout.shard_for(sketches[i])
        and shards[i] < layout.shard_count
        and keys[i] == layout.key_of(sketches[i])
    }

    shards[at] = layout.shard_of(hash_of(sketch.cell))
    keys[at] = layout.key_of(sketch)
  }

  var next = starts_for(shards, layout.shard_count)
  starts = copy next[..layout.shard_count + 1]
  var sorted_keys = List.filled(keys.size, u32(0)), sorted_offsets = List.filled(keys.size, u16(0))
  spec var places = List<Int>()
  for at, shard in shards {
    invariant places.size == at
      and sorted_keys.size == keys.size
      and sorted_offsets.size == keys.size
    invariant every s in 0..layout.shard_count {
      starts[s] <= next[s] and next[s] + shards[at..].count(each => each == s) == starts[s + 1]
    }

    invariant every i, place in places {
      starts[shards[i]] <= place < next[shards[i]]
        and place < keys.size
        and sorted_keys[place] == keys[i]
        and sorted_offsets[place] == offsets[i]
    }

    to = next[shard]
    prove to < starts[Int(shard) + 1]
    prove every place in places { place != to }
    next[shard] = to + 1
    sorted_keys[to] = keys[at]
    sorted_offsets[to] = offsets[at]
    spec places = places + [Int(to)]
  }

  batch = Batch { first_id, starts, keys: sorted_keys, offsets: sorted_offsets }

  batch
}

// Returns where each shard's items would start, if they were sorted by shard.
inline fn starts_for(shards: [u16], shard_count: Int) -> [u32; max_shards + 1] {
  require 0 <= shard_count <= max_shards
  claim every s in 0..shard_count { result[s] + shards.count(each => each == s) == result[s + 1] }
  claim every j in 0..shard_count + 1 {
    every i in 0..j { result[i] <= result[j] }
  }

  var starts = [u32(0); max_shards + 1]
  for at, shard in shards {
    invariant every s in 0..max_shards { starts[s + 1] == shards[..at].count(each => each == s) }

    starts[Int(shard) + 1] += 1
  }

  for shard in 0..shard_count {
    invariant every s in 0..shard { starts[s] + shards.count(each => each == s) == starts[s + 1] }
    invariant every s in shard..max_shards { starts[s + 1] == shards.count(each => each == s) }
    invariant every j in 0..shard + 1 {
      every i in 0..j { starts[i] <= starts[j] }
    }

    starts[shard + 1] += starts[shard]
  }

  starts
}

// How many patterns the batches have for one shard.
pub spec fn total_for(batches: [Batch], shard: Int) -> Int {
  batches.sum(batch => batch.keys_for(shard).size)
}

pub fn count_in(batches: [Batch], shard: Int) -> Int {
  claim result == total_for(batches, shard)

  var count = 0
  for batch in batches { count += batch.keys_in(shard).size }

  count
}

inline fn Batch.keys_in(self, shard: Int) -> [u32] {
  claim result == @keys_for(shard)

  @keys[@starts[shard]..@starts[shard + 1]]
}

// Returns one shard's bytes, followed by `spare` zeros for the caller to use.
pub fn Layout.build_shard(self, batches: [Batch], shard: Int, spare: Size) -> List<u8> {
  proved require every batch in batches { batch.has_ids_below(@id_count) }
  claim @is_shard(result) and @count_of(result) == total_for(batches, shard)
  claim result.size == @size_for(@count_of(result)) + spare

  // It holds every pattern that it was given.
  claim every batch in batches {
    every pattern: Pattern {
      if batch.has(self, pattern) and @shard_for(pattern.sketch) == shard {
        @holds(result, pattern)
      }
    }
  }

  var next = @bucket_sizes(batches, shard)
  count = u32(count_in(batches, shard))
  var bytes = List.filled(@shard_size(count) + spare, u8(0))
  write_starts(edit next, edit bytes)
  prove @id_count > 0 or every batch in batches { batch.keys_for(shard).size == 0 }
  proof blank_shard(self, bytes)

  // The usual width gets a loop of its own, in which it's a constant.
  if @reference_bytes == 3 {
    @place(batches, shard, 3, edit next, edit bytes)
  } else {
    @place(batches, shard, @reference_bytes, edit next, edit bytes)
  }

  prove every batch in batches {
    every pattern: Pattern {
      if batch.has(self, pattern) and @shard_for(pattern.sketch) == shard { @holds(bytes, pattern) }
    }
  } by {
    placed_pattern_is_held(self, batch, shard, next, bytes)
  }

  bytes
}

inline fn Layout.bucket_sizes(self, batches: [Batch], shard: Int) -> List<u32> {
  claim result.size == @bucket_count() and result.sum() == total_for(batches, shard)
  claim every bucket, size in result { size == tally(batches, shard, bucket) }

  var sizes = List.filled(@bucket_count(), u32(0))
  for number, batch in batches {
    if batches.get(number + 2) is some(later) { later.prefetch(shard) }
    count_keys(batch.keys_in(shard), edit sizes)
  }

  sizes
}

inline fn count_keys(keys: [u32], edit sizes: [u32]) {
  claim sizes.sum() == (old sizes).sum() + keys.size
  claim every bucket, size in sizes { size == (old sizes)[bucket] + keys_in_bucket(keys, bucket) }

  for key in keys { sizes[key & 0x1fff] += 1 }
}

// Turns the buckets' sizes into their starts, and writes those at the top of a blank shard.
inline fn write_starts(edit next: [u32], edit bytes: [u8]) {
  proved require bytes.size >= 4 * next.size + 4, every byte in bytes { byte == 0 }
  claim start_of(bytes, 0) == 0 and start_of(bytes, next.size) == (old next).sum()
  claim every bucket, start in next {
    start == start_of(bytes, bucket) and start + (old next)[bucket] == start_of(bytes, bucket + 1)
  }

  claim every at in 4 * next.size + 4..bytes.size { bytes[at] == 0 }

  var end = u32(0)
  for bucket in 0..next.size {
    invariant start_of(bytes, 0) == 0 and start_of(bytes, bucket) == end

    // Each bucket so far has just the room that was counted for it.
    invariant every b in 0..bucket {
      next[b] == start_of(bytes, b) and next[b] + (old next)[b] == start_of(bytes, b + 1)
    }

    (next[bucket], end) = (end, end + next[bucket])
    bytes.store_le32(4 * bucket + 4, end)
  }
}

inline fn Batch.prefetch(self, shard: Int) {
  (first, end) = (Int(@starts[shard]), Int(@starts[shard + 1]))
  for at in first..end by 16 { @keys.prefetch(at) }
  for at in first..end by 32 { @offsets.prefetch(at) }
}

// Puts each pattern in the next place in its bucket.
inline fn Layout.place(
  self,
  batches: [Batch],
  shard: Int,
  width: Int,
  edit next: [u32],
  edit bytes: [u8],
) {
  proved require width == @reference_bytes, next.size == @bucket_count(), @is_filling(next, bytes)
  proved require every batch in batches { batch.has_ids_below(@id_count) }
  proved require every bucket, at in next {
    at + tally(batches, shard, bucket) == start_of(bytes, bucket + 1)
  }

  claim @is_filling(next, bytes) and @count_of(bytes) == @count_of(old bytes)
  claim every batch in batches { @is_placed(batch, shard, next, bytes) }

  references_at = @references_at(bytes)
  for number, batch in batches {
    invariant @is_filling(next, bytes) and @has_same_starts(bytes, old bytes)
    invariant every bucket, at in next {
      at + tally(batches[number..], shard, bucket) == start_of(bytes, bucket + 1)
    }

    @place_batch(batch, shard, references_at, width, edit next, edit bytes)
  }
}

inline fn Layout.place_batch(
  self,
  batch: Batch,
  shard: Int,
  references_at: Int,
  width: Int,
  edit next: [u32],
  edit bytes: [u8],
) {
  proved require width == @reference_bytes, next.size == @bucket_count(), @is_filling(next, bytes)
  proved require references_at == @tags_at() + 2 * @count_of(bytes), batch.has_ids_below(@id_count)
  proved require every bucket, at in next {
    at + keys_in_bucket(batch.keys_for(shard), bucket) <= start_of(bytes, bucket + 1)
  }

  claim @is_filling(next, bytes) and @has_same_starts(bytes, old bytes)
  claim every bucket, at in next {
    at == (old next)[bucket] + keys_in_bucket(batch.keys_for(shard), bucket)
  }

  claim @keeps_entries(old next, old bytes, next, bytes)
  claim @is_placed(batch, shard, next, bytes)

  keys = batch.keys_in(shard)
  offsets = batch.offsets[batch.starts[shard]..][..keys.size]
  for at, key in keys {
    invariant @is_filling(next, bytes) and @has_same_starts(bytes, old bytes)
    invariant every bucket, to in next {
      to == (old next)[bucket] + keys_in_bucket(keys[..at], bucket)
    }

    invariant every i in 0..at {
      @has_entry(keys[i], batch.first_id + offsets[i], next, bytes)
    }

    @place_entry(key, batch.first_id + offsets[at], references_at, width, edit next, edit bytes)
  }
}

inline fn Layout.place_entry(
  self,
  key: u32,
  id: Int,
  references_at: Int,
  width: Int,
  edit next: [u32],
  edit bytes: [u8],
) {
  spec bucket = Int(key & 0x1fff)
  proved require width == @reference_bytes, next.size == @bucket_count(), @is_filling(next, bytes)
  proved require references_at == @tags_at() + 2 * @count_of(bytes), 0 <= id < @id_count
  proved require if bucket < next.size { next[bucket] < start_of(bytes, bucket + 1) }
  claim @is_filling(next, bytes) and @has_same_starts(bytes, old bytes)
  claim every b, to in next { to == (old next)[b] + Int(b == bucket) }
  claim @keeps_entries(old next, old bytes, next, bytes)
  claim @has_entry(key, id, next, bytes)

  to = Int(next[key & 0x1fff])
  next[key & 0x1fff] += 1
  reference = @reference_for(key, id)
  proof place_is_inside(self, old next, bytes, bucket)
  @store(to, u16(key >> 16), reference, references_at, width, edit bytes)
  proof entry_is_added(self, key, id, old next, old bytes, next, bytes)
}

inline fn Layout.reference_for(self, key: u32, id: Int) -> u64 {
  (u64.wrap(id) <<% @size_bits) | u64((key >> 13) & @size_mask())
}

inline fn Layout.store(
  self,
  at: Int,
  tag: u16,
  reference: u64,
  references_at: Int,
  width: Int,
  edit bytes: [u8],
) {
  proved require width == @reference_bytes, references_at == @tags_at() + 2 * @count_of(bytes)
  proved require 0 <= at < @count_of(bytes), bytes.size >= @size_for(@count_of(bytes))
  claim @is_stored(at, tag, reference, old bytes, bytes)

  bytes.store_le16(@tags_at() + 2 * at, tag)
  store_low_bytes(reference, edit bytes[references_at + width * at..][..width])
  proof bytes_are_stored(self, at, tag, reference, old bytes, bytes)
}

inline fn store_low_bytes(number: u64, edit bytes: [u8]) {
  require bytes.size <= 8
  claim every k, byte in bytes { byte == u8.wrap(number >> (8 * k)) }

  for k in 0..bytes.size { bytes[k] = u8.wrap(number >> (8 * k)) }
}

inline fn Layout.references_at(self, shard: [u8]) -> Int {
  @tags_at() + 2 * Int(shard.load_le32(@tags_at() - 4))
}

// Whether these bytes are safe to search as a shard of `count` patterns.
pub simd fn Layout.is_sound(self, shard: [u8], count: u32) -> Bool {
  claim result == (@is_shard(shard) and @count_of(shard) == count)

  if shard.size < @shard_size(count) { return false }

  starts = shard[..@tags_at()]
  if starts.load_le32(0) != 0 or starts.load_le32(starts.size - 4) != count { return false }
  if not are_rising(starts, @bucket_count()) { return false }

  count == 0 or @highest_reference(shard, count) >> @size_bits < @id_count
}

inline fn are_rising(starts: [u8], buckets: Size) -> Bool {
  require starts.size == 4 * buckets + 4
  claim result
    == every bucket in 0..buckets { start_of(starts, bucket) <= start_of(starts, bucket + 1) }

  var is_rising = true
  for bucket in 0..buckets {
    is_rising &= starts.load_le32(4 * bucket) <= starts.load_le32(4 * bucket + 4)
  }

  is_rising
}

inline fn Layout.highest_reference(self, shard: [u8], count: u32) -> u64 {
  proved require count == @count_of(shard), shard.size >= @shard_size(count)
  claim every at in 0..Int(count) { @reference_in(shard, at) <= result }
  claim count == 0 or any at in 0..Int(count) { @reference_in(shard, at) == result }

  references = shard[@references_at(shard)..]
  if @reference_bytes == 3 { return highest_of_three_bytes(references, count) }

  var highest = u64(0)
  for at in 0..Int(count) {
    invariant if at == 0 {
      highest == 0
    } else {
      any i in 0..at { @reference_in(shard, i) == highest }
    }

    highest = max(highest, @reference_at(shard, at))
  }

  highest
}

inline fn highest_of_three_bytes(bytes: [u8], count: Size) -> u32 {
  require 3 * count <= bytes.size
  claim every at in 0..count { three_bytes(bytes, at) <= result }
  claim count == 0 or any at in 0..count { three_bytes(bytes, at) == result }

  var highest = u32(0)
  for at in 0..count {
    invariant if at == 0 {
      highest == 0
    } else {
      any i in 0..at { three_bytes(bytes, i) == highest }
    }

    number = u32(bytes[3 * at]) | (u32(bytes[3 * at + 1]) << 8) | (u32(bytes[3 * at + 2]) << 16)
    highest = max(highest, number)
  }

  highest
}

inline fn Layout.reference_at(self, shard: [u8], at: Int) -> u64 {
  claim result == @reference_in(shard, at)

  bits = shard.load_le64(@references_at(shard) + @reference_bytes * at)
  bits & ((u64(1) << (8 * @reference_bytes)) - 1)
}

// Where a pattern is stored, and what's stored of it.
pub type Slot { pub readonly id: Int, shard: Int, bucket: Int, tag: u16, size: u32 }

// Returns a few of a sound shard's slots, evenly spaced from its first to its last.
pub fn Layout.sample(self, shard: [u8], number: Int) -> List<Slot> {
  count = Int(shard.load_le32(@tags_at() - 4))
  steps = if count == 0 { 0 } else { (sampled_slots / @shard_count).clamp(2, 8) }
  List.filled_by(steps, step => {
    at = step * (count - 1) / (steps - 1)
    var bucket = 0
    for bit in reverse 0..@bucket_bits {
      if shard.load_le32(4 * (bucket + (1 << bit))) <= at { bucket += 1 << bit }
    }

    reference = @reference_at(shard, at)
    Slot {
      id: Int(reference >> @size_bits),
      shard: number,
      bucket,
      tag: shard.load_le16(@tags_at() + 2 * at),
      size: u32.wrap(reference) & @size_mask(),
    }
  })
}

// Whether a pattern with this sketch belongs in the slot.
pub fn Layout.belongs_in(self, slot: Slot, sketch: Sketch) -> Bool {
  hash = hash_of(sketch.cell)
  slot.shard == @shard_of(hash)
    and slot.bucket == @bucket_of(hash, sketch.size)
    and slot.tag == tag_of(sketch)
    and slot.size == sketch.size & @size_mask()
}

// One cell of one window: a run of buckets, and the lowest and highest steps to accept in them.
pub type Probe {
  pub readonly window: u32,
  pub readonly shard: u16,
  first_bucket: u16,
  end_bucket: u16,
  low: u32,
  high: u32,
}

// A pattern that may be in the window at this position. It may be listed twice.
pub data Hit { window: u32, id: Int }

// Whether a probe leads to the patterns that have this sketch.
pub spec fn Layout.covers(self, probe: Probe, sketch: Sketch) -> Bool {
  opaque

  probe.shard == @shard_for(sketch)
    and probe.first_bucket <= @bucket_for(sketch) < probe.end_bucket <= @bucket_count()
    and probe.allows(u16(tag_of(sketch)))
}

pub spec fn Layout.has_probe_for(self, probes: [Probe], window: Int, sketch: Sketch) -> Bool {
  any probe in probes { probe.window == window and @covers(probe, sketch) }
}

pub spec fn Layout.can_follow(self, probe: Probe, windows: [Window]) -> Bool {
  probe.window < windows.size and probe.shard < @shard_count and probe.end_bucket <= @bucket_count()
}

pub spec fn are_in_order(probes: [Probe]) -> Bool {
  every j, probe in probes {
    every i in 0..j { probes[i].window <= probe.window }
  }
}

pub fn Layout.probes_for(self, windows: [Window]) -> List<Probe> {
  claim are_in_order(result) and every probe in result { @can_follow(probe, windows) }
  claim every number, window in windows {
    every sketch: Sketch {
      if window.has(sketch) { @has_probe_for(result, number, sketch) }
    }
  }

  var probes = List<Probe>()
  probes.reserve(8 * windows.size)
  for number, window in windows { @add_probes(u32(number), window, edit probes) }

  probes
}

inline fn Layout.add_probes(self, number: u32, window: Window, edit probes: List<Probe>) {
  claim (old probes).is_prefix_of(probes)
  claim every at in (old probes).size..probes.size { @is_probe_of(probes[at], number) }
  claim every sketch: Sketch {
    if window.has(sketch) { @has_probe_for(probes, number, sketch) }
  }

  if window.high.size == sketch.no_size { return }

  // `crossed` has a bit for each axis that has two cells, and `upper` takes each subset of it.
  crossed = window.high.cell -% window.low.cell
  var upper = u32(0)
  loop {
    invariant upper & ~crossed == 0
    invariant every sketch: Sketch {
      if window.has(sketch) and sketch.cell -% window.low.cell < upper {
        @has_probe_for(probes, number, sketch)
      }
    }

    @add_cell(number, window, upper, edit probes)
    next = (upper -% crossed) & crossed
    prove every sketch: Sketch {
      if window.has(sketch) and sketch.cell -% window.low.cell > upper {
        upper != crossed and sketch.cell -% window.low.cell >= next
      }
    } by {
      cell_is_crossed_into(window, sketch)
    }

    if upper == crossed { break }
    upper = next
  }
}

// Adds a probe for one of a window's cells, or two if its run goes past the last bucket.
inline fn Layout.add_cell(self, number: u32, window: Window, upper: u32, edit probes: List<Probe>) {
  claim (old probes).is_prefix_of(probes)
  claim every at in (old probes).size..probes.size { @is_probe_of(probes[at], number) }
  claim every sketch: Sketch {
    if window.has(sketch) and sketch.cell -% window.low.cell == upper {
      @has_probe_for(probes, number, sketch)
    }
  }

  hash = hash_of(window.low.cell +% upper)
  first = Int(@bucket_of(hash, window.low.size))
  end = first + @run_of(window)
  probe = Probe {
    window: number,
    shard: @shard_of(hash),
    first_bucket: u16(first),
    end_bucket: u16(min(end, @bucket_count())),
    low: lowest_steps(window, upper),
    high: highest_steps(window, upper),
  }

  spec wrapped = Probe { ..probe, first_bucket: 0, end_bucket: u16(max(end - @bucket_count(), 0)) }
  prove every sketch: Sketch {
    if window.has(sketch) and sketch.cell -% window.low.cell == upper {
      @covers(probe, sketch) or @covers(wrapped, sketch) and end > @bucket_count()
    }
  } by {
    tag_is_allowed(window, sketch, probe)
    bucket_is_in_run(self, hash, window, sketch)
  }

  probes.push(probe)
  if end > @bucket_count() {
    probes.push(Probe { ..probe, first_bucket: 0, end_bucket: u16(end - @bucket_count()) })
  }
}

// How many buckets a window's sizes reach into.
inline fn Layout.run_of(self, window: Window) -> Int {
  min(Int((window.high.size >> size_shift) - (window.low.size >> size_shift)) + 1, @bucket_count())
}

// Along an axis that has two cells, a window runs to the lower one's end, from the upper one's
// start.
inline fn lowest_steps(window: Window, upper: u32) -> u32 { window.low.steps & ~(upper *% 7) }

inline fn highest_steps(window: Window, upper: u32) -> u32 {
  window.high.steps | (((window.high.cell -% window.low.cell) ^ upper) *% 7)
}

// Whether the hits have each pattern that's in the shard, in the window, and where the probe looks.
pub spec fn Layout.is_answered(
  self,
  probe: Probe,
  window: Window,
  shard: [u8],
  hits: [Hit],
) -> Bool {
  every pattern: Pattern {
    if @holds(shard, pattern) and window.has(pattern.sketch) and @covers(probe, pattern.sketch) {
      hits.has(Hit { window: probe.window, id: pattern.id })
    }
  }
}

// Adds the hits of these probes, in their order. `shards` starts with the one that has this number.
// Each stage starts all the loads that the next one needs, since most of them miss the cache.
pub simd fn Layout.search(
  self,
  shards: [List<u8>],
  first_shard: Int,
  windows: [Window],
  probes: [Probe],
  edit hits: List<Hit>,
) {
  proved require every probe in probes {
    0 <= probe.shard - first_shard < shards.size
      and @is_shard(shards[probe.shard - first_shard])
      and @can_follow(probe, windows)
  }

  claim (old hits).is_prefix_of(hits)
  claim every probe in probes {
    @is_answered(probe, windows[probe.window], shards[probe.shard - first_shard], hits)
  }

  claim every at in (old hits).size..hits.size { 0 <= hits[at].id < @id_count }
  claim if (old hits).is_empty() and are_in_order(probes) {
    every j, hit in hits {
      every i in 0..j { hits[i].window <= hit.window }
    }
  }

  var runs = List.filled(probes.size, Run { first: 0, end: 0 })
  for at, probe in probes {
    shard = shards[probe.shard - first_shard]
    runs[at] = Run {
      first: shard.load_le32(4 * Int(probe.first_bucket)),
      end: shard.load_le32(4 * Int(probe.end_bucket)),
    }
  }

  accepted = @check_tags(shards, first_shard, probes, runs)
  for each in accepted {
    shard = shards[probes[each.probe].shard - first_shard]
    at = Int(each.first) + each.mask.trailing_zeros()
    shard.prefetch(@references_at(shard) + @reference_bytes * at)
  }

  for done, each in accepted {
    invariant every i in 0..done {
      @has_hits_of(accepted[i], probes[accepted[i].probe], shards, first_shard, windows, hits)
    }

    invariant every at in (old hits).size..hits.size { 0 <= hits[at].id < @id_count }
    invariant if (old hits).is_empty() and are_in_order(probes) {
      (every j, hit in hits {
        every i in 0..j { hits[i].window <= hit.window }
      })
        and every hit in hits {
          done > 0 and hit.window <= probes[accepted[done - 1].probe].window
        }
    }

    probe = probes[each.probe]
    shard = shards[probe.shard - first_shard]
    proof ids_are_in_range(self, shard, probe.end_bucket)
    @add_hits(each, shard, probe.window, windows[probe.window], edit hits)
  }

  prove every number, probe in probes {
    @is_answered(probe, windows[probe.window], shards[probe.shard - first_shard], hits)
  } by {
    shard = shards[probe.shard - first_shard]
    prove every at in Int(runs[number].first)..Int(runs[number].end) {
      if probe.allows(@tag_in(shard, at)) {
        @has_hit_at(at, shard, probe.window, windows[probe.window], hits)
      }
    }

    probe_is_answered(self, probe, windows[probe.window], shard, hits)
  }
}

// The positions in a shard of the patterns that are in a probe's buckets.
type Run { first: u32, end: u32 }

// Which of 32 tags a probe accepts, starting from the pattern at `first`.
type Accepted { probe: u32, first: u32, mask: u32 }

inline fn Layout.check_tags(
  self,
  shards: [List<u8>],
  first_shard: Int,
  probes: [Probe],
  runs: [Run],
) -> List<Accepted> {
  proved require runs.size == probes.size
  proved require every probe in probes { 0 <= probe.shard - first_shard < shards.size }
  claim every number, probe in probes {
    @are_marked(
      result,
      number,
      probe,
      shards[probe.shard - first_shard],
      runs[number].first,
      runs[number].end,
    )
  }

  claim are_within(result, runs, runs.size)

  tags_at = @tags_at()
  for at in 0..min(lead, probes.size) {
    prefetch_tags(shards[probes[at].shard - first_shard], tags_at, runs[at])
  }

  var accepted = List.filled(probes.size + 1, Accepted { probe: 0, first: 0, mask: 0 }), count = 0
  for at, probe in probes {
    invariant 0 <= count <= accepted.size and are_within(accepted[..count], runs, at)

    if at + lead < probes.size {
      prefetch_tags(shards[probes[at + lead].shard - first_shard], tags_at, runs[at + lead])
    }

    shard = shards[probe.shard - first_shard]
    spec earlier = accepted[..count]
    var first = Int(runs[at].first)
    loop {
      invariant @are_marked(accepted[..count], at, probe, shard, runs[at].first, first)

      left = Int(runs[at].end) - first
      mask = @accepted_from(first, left, probe, shard)
      if count == accepted.size { accepted.grow_by(count, accepted[0]) }
      accepted[count] = Accepted { probe: u32(at), first: u32(first), mask }
      count += Int(mask != 0)

      if left <= 32 { break }
      first += 32
    }

    proof marks_are_kept(earlier, accepted[..count])
  }

  accepted.truncate(count)
  accepted
}

// Returns a bit for each of the `left` tags from `first` on, up to 32, that the probe allows.
inline fn Layout.accepted_from(self, first: Int, left: Int, probe: Probe, shard: [u8]) -> u32 {
  proved require first >= 0
  claim every k in 0..32 {
    has_bit(result, k) == (k < left and probe.allows(@tag_in(shard, first + k)))
  }

  allowed = probe.accepts(shard[@tags_at() + 2 * first..])

  lowest_bits(allowed, min(left, 32))
}

inline fn lowest_bits(mask: u32, count: Int) -> u32 {
  require 0 <= count <= 32
  claim every k in 0..32 { has_bit(result, k) == (k < count and has_bit(mask, k)) }

  mask & u32.wrap((u64(1) << count) - 1)
}

// Adds a hit for each accepted pattern whose bits of size could be in the window.
inline fn Layout.add_hits(
  self,
  accepted: Accepted,
  shard: [u8],
  number: u32,
  window: Window,
  edit hits: List<Hit>,
) {
  proved require every k in 0..32 {
    if has_bit(accepted.mask, k) { 0 <= @id_in(shard, accepted.first + k) < @id_count }
  }

  claim (old hits).is_prefix_of(hits)
  claim every at in (old hits).size..hits.size {
    hits[at].window == number and 0 <= hits[at].id < @id_count
  }

  claim every k in 0..32 {
    if has_bit(accepted.mask, k) { @has_hit_at(accepted.first + k, shard, number, window, hits) }
  }

  var mask = u64(accepted.mask)
  while mask != 0 {
    invariant every k in 0..64 {
      if has_bit(mask, k) { k < 32 and has_bit(accepted.mask, k) }
    }

    invariant every k in 0..32 {
      if has_bit(accepted.mask, k) and not has_bit(mask, k) {
        @has_hit_at(accepted.first + k, shard, number, window, hits)
      }
    }

    reference = @reference_at(shard, accepted.first + masks.first_set_bit(mask))
    mask = masks.clear_first_set_bit(mask)
    if @may_be_sized_for(reference, window) {
      hits.push(Hit { window: number, id: Int(reference >> @size_bits) })
    }
  }
}

inline fn Layout.may_be_sized_for(self, reference: u64, window: Window) -> Bool {
  (u32.wrap(reference) -% window.low.size) & @size_mask() <= window.high.size -% window.low.size
}

inline fn prefetch_tags(shard: [u8], tags_at: Int, run: Run) {
  shard.prefetch(tags_at + 2 * Int(run.first))
  shard.prefetch(tags_at + 2 * Int(run.first) + 63)
}

inline fn Probe.accepts(self, tags: [u8]) -> u32 {
  require tags.size >= 64
  claim every k in 0..32 { has_bit(result, k) == @allows(tags.load_le16(2 * k)) }

  masks.bitmask_x32(k => @allows(tags.load_le16(2 * k)))
}

// A tag's steps are compared in two sets, since there has to be a gap after each.
inline fn Probe.allows(self, tag: u16) -> Bool {
  even = compare_steps(u16.wrap(@low), tag & 0x71c7, u16.wrap(@high))
  odd = compare_steps(u16(@low >> 18), (tag >> 3) & 0x01c7, u16(@high >> 18))
  even & odd & gap_bits == gap_bits
}

const gap_bits: u16 = 0x8208

// Compares three steps at once, in the gaps between which a bit stays set unless it's borrowed.
inline fn compare_steps(low: u16, steps: u16, high: u16) -> u16 {
  (steps +% (gap_bits -% low)) & ((gap_bits +% high) -% steps)
}
