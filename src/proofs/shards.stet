// The lemmas behind the claims in shards.stet.
part of shards

spec fn three_bytes(bytes: [u8], at: Int) -> Int {
  require 0 <= at, 3 * at + 3 <= bytes.size

  bytes[3 * at] + 0x100 * Int(bytes[3 * at + 1]) + 0x1_0000 * Int(bytes[3 * at + 2])
}

proof fn three_byte_reference(layout: Layout, shard: [u8], at: Int) {
  spec first = layout.tags_at() + 2 * layout.count_of(shard)

  require layout.reference_bytes == 3, 0 <= at, first + 3 * at + 8 <= shard.size

  claim layout.reference_in(shard, at) == three_bytes(shard[first..], at)

  unfold layout.reference_in(shard, at)
}
