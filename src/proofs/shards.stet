// The lemmas behind the claims in shards.stet.
part of shards

spec fn three_bytes(bytes: [u8], at: Int) -> Int {
  require 0 <= at, 3 * at + 3 <= bytes.size

  bytes[3 * at] + 0x100 * Int(bytes[3 * at + 1]) + 0x1_0000 * Int(bytes[3 * at + 2])
}

// A sketch in a window is in the low end's cell, or the next one along some of the crossed axes.
proof fn cell_is_crossed_into(window: Window, sketch: Sketch) {
  require window.has(sketch)
  claim (sketch.cell -% window.low.cell) & ~(window.high.cell -% window.low.cell) == 0
}

proof fn ratios_are_between(window: Window, sketch: Sketch) {
  require window.has(sketch)
  claim sketch.is_valid()
  claim window.low.ratio(0) <= sketch.ratio(0) <= window.high.ratio(0)
  claim window.low.ratio(1) <= sketch.ratio(1) <= window.high.ratio(1)
  claim window.low.ratio(2) <= sketch.ratio(2) <= window.high.ratio(2)
  claim window.low.ratio(3) <= sketch.ratio(3) <= window.high.ratio(3)
  claim window.low.ratio(4) <= sketch.ratio(4) <= window.high.ratio(4)
}

proof fn tag_is_allowed(window: Window, sketch: Sketch, probe: Probe) {
  require window.has(sketch)
  require probe.low == lowest_steps(window, sketch.cell -% window.low.cell)
  require probe.high == highest_steps(window, sketch.cell -% window.low.cell)
  claim probe.allows(u16(tag_of(sketch)))

  ratios_are_between(window, sketch)
  ends_are_steps(
    window.low.steps,
    window.high.steps,
    sketch.cell -% window.low.cell,
    window.high.cell -% window.low.cell,
  )
  step_is_between(window, sketch, 0)
  step_is_between(window, sketch, 1)
  step_is_between(window, sketch, 2)
  step_is_between(window, sketch, 3)
  step_is_between(window, sketch, 4)
  steps_are_allowed(probe, sketch)
}

proof fn step_is_between(window: Window, sketch: Sketch, axis: Int) {
  spec upper = sketch.cell -% window.low.cell

  require 0 <= axis < 5, sketch.is_valid(), upper & ~(window.high.cell -% window.low.cell) == 0
  require window.low.ratio(axis) <= sketch.ratio(axis) <= window.high.ratio(axis)

  claim is_step_between(
    lowest_steps(window, upper),
    sketch.steps,
    highest_steps(window, upper),
    6 * axis,
  )

  crossed = window.high.cell -% window.low.cell
  prove (sketch.steps >> (6 * axis)) & 63 == (sketch.steps >> (6 * axis)) & 7
  cells_differ(window.low.cell, sketch.cell, 6 * axis)
  cells_differ(window.low.cell, window.high.cell, 6 * axis)
  ends_are_opened(window.low.steps, window.high.steps, upper, crossed, 6 * axis)
}

spec fn is_shift(shift: Int) -> Bool { shift is 0 | 6 | 12 | 18 | 24 }

proof fn cells_differ(low: u32, high: u32, shift: Int) {
  require is_shift(shift), (low | high) & ~0x1f7d_f7df == 0, (high -% low) & ~0x0104_1041 == 0
  claim (high >> shift) & 63 == ((low >> shift) & 63) + (((high -% low) >> shift) & 1)
}

proof fn ends_are_steps(low: u32, high: u32, upper: u32, crossed: u32) {
  require (low | high) & ~0x071c_71c7 == 0, upper & ~crossed == 0, crossed & ~0x0104_1041 == 0
  claim low & ~(upper *% 7) & ~0x071c_71c7 == 0 by bits
  claim (high | ((crossed ^ upper) *% 7)) & ~0x071c_71c7 == 0 by bits
}

proof fn ends_are_opened(low: u32, high: u32, upper: u32, crossed: u32, shift: Int) {
  require is_shift(shift), (low | high) & ~0x071c_71c7 == 0
  require upper & ~crossed == 0, crossed & ~0x0104_1041 == 0
  claim ((low & ~(upper *% 7)) >> shift) & 7
    == if (upper >> shift) & 1 == 1 { 0 } else { (low >> shift) & 63 }

  claim ((high | ((crossed ^ upper) *% 7)) >> shift) & 7
    == if (upper >> shift) & 1 != (crossed >> shift) & 1 { 7 } else { (high >> shift) & 63 }
}

spec fn is_step_between(low: u32, steps: u32, high: u32, shift: Int) -> Bool {
  require 0 <= shift <= 24

  (low >> shift) & 7 <= (steps >> shift) & 7 <= (high >> shift) & 7
}

proof fn steps_are_allowed(probe: Probe, sketch: Sketch) {
  require probe.low & ~0x071c_71c7 == 0, probe.high & ~0x071c_71c7 == 0, sketch.is_valid()
  require is_step_between(probe.low, sketch.steps, probe.high, 0)
  require is_step_between(probe.low, sketch.steps, probe.high, 6)
  require is_step_between(probe.low, sketch.steps, probe.high, 12)
  require is_step_between(probe.low, sketch.steps, probe.high, 18)
  require is_step_between(probe.low, sketch.steps, probe.high, 24)
  claim probe.allows(u16(tag_of(sketch)))

  tag_has_the_steps(sketch)
  even_steps_pass(probe.low, sketch.steps, probe.high)
  odd_steps_pass(probe.low, sketch.steps, probe.high)
}

proof fn tag_has_the_steps(sketch: Sketch) {
  require sketch.steps & ~0x071c_71c7 == 0
  claim u16(tag_of(sketch)) & 0x71c7 == u16.wrap(sketch.steps) by bits
  claim (u16(tag_of(sketch)) >> 3) & 0x01c7 == u16(sketch.steps >> 18) by bits
}

proof fn even_steps_pass(low: u32, steps: u32, high: u32) {
  require low & ~0x071c_71c7 == 0, steps & ~0x071c_71c7 == 0, high & ~0x071c_71c7 == 0
  require is_step_between(low, steps, high, 0), is_step_between(low, steps, high, 6)
  require is_step_between(low, steps, high, 12)
  claim compare_steps(u16.wrap(low), u16.wrap(steps), u16.wrap(high)) & gap_bits == gap_bits by bits
}

proof fn odd_steps_pass(low: u32, steps: u32, high: u32) {
  require low & ~0x071c_71c7 == 0, steps & ~0x071c_71c7 == 0, high & ~0x071c_71c7 == 0
  require is_step_between(low, steps, high, 18), is_step_between(low, steps, high, 24)
  claim compare_steps(u16(low >> 18), u16(steps >> 18), u16(high >> 18)) & gap_bits
    == gap_bits by bits
}

proof fn bucket_is_in_run(layout: Layout, hash: u32, window: Window, sketch: Sketch) {
  spec first = Int(layout.bucket_of(hash, window.low.size))
  spec bucket = Int(layout.bucket_of(hash, sketch.size))

  require window.has(sketch)

  claim bucket < layout.bucket_count() and first < layout.bucket_count()
  claim first <= bucket < first + layout.run_of(window)
    or bucket + layout.bucket_count() < first + layout.run_of(window)

  cases layout.bucket_bits
}

spec fn Layout.is_probe_of(self, probe: Probe, window: u32) -> Bool {
  probe.window == window and probe.shard < @shard_count and probe.end_bucket <= @bucket_count()
}

spec fn is_marked(accepted: [Accepted], probe: Int, at: Int) -> Bool {
  any each in accepted {
    each.probe == probe and 0 <= at - each.first < 32 and has_bit(each.mask, at - each.first)
  }
}

// Whether each tag from `first` up to `end` that the probe allows has its bit.
spec fn Layout.are_marked(
  self,
  accepted: [Accepted],
  number: Int,
  probe: Probe,
  shard: [u8],
  first: Int,
  end: Int,
) -> Bool {
  every at in first..end {
    if probe.allows(@tag_in(shard, at)) { is_marked(accepted, number, at) }
  }
}

proof fn marks_are_kept(before: [Accepted], after: [Accepted]) {
  require before.is_prefix_of(after)
  claim every probe: Int {
    every at: Int {
      if is_marked(before, probe, at) { is_marked(after, probe, at) }
    }
  }
}

// Whether they're of the first so many probes, in order, and have no bit beyond their runs.
spec fn are_within(accepted: [Accepted], runs: [Run], probes: Int) -> Bool {
  every j, each in accepted {
    each.probe < probes
      and each.probe < runs.size
      and (every i in 0..j { accepted[i].probe <= each.probe })
      and every k in 0..32 {
        if has_bit(each.mask, k) { each.first + k < runs[each.probe].end }
      }
  }
}

spec fn Layout.has_hit_at(
  self,
  at: Int,
  shard: [u8],
  number: u32,
  window: Window,
  hits: [Hit],
) -> Bool {
  if @may_be_sized_for(@reference_in(shard, at), window) {
    any hit in hits { hit.window == number and hit.id == @id_in(shard, at) }
  }
}

spec fn Layout.has_hits_of(
  self,
  accepted: Accepted,
  probe: Probe,
  shards: [List<u8>],
  first_shard: Int,
  windows: [Window],
  hits: [Hit],
) -> Bool {
  require 0 <= probe.shard - first_shard < shards.size, probe.window < windows.size

  every k in 0..32 {
    if has_bit(accepted.mask, k) {
      @has_hit_at(
        accepted.first + k,
        shards[probe.shard - first_shard],
        probe.window,
        windows[probe.window],
        hits,
      )
    }
  }
}

proof fn starts_rise(layout: Layout, shard: [u8], first: Int, last: Int) {
  require layout.is_shard(shard), 0 <= first <= last <= layout.bucket_count()
  claim start_of(shard, first) <= start_of(shard, last)
  decreases last - first

  if first < last { starts_rise(layout, shard, first, last - 1) }
}

proof fn ids_are_in_range(layout: Layout, shard: [u8], bucket: Int) {
  require layout.is_shard(shard), 0 <= bucket <= layout.bucket_count()
  claim every at in 0..start_of(shard, bucket) { 0 <= layout.id_in(shard, at) < layout.id_count }

  starts_rise(layout, shard, bucket, layout.bucket_count())
}

proof fn size_is_allowed(layout: Layout, reference: u64, window: Window, size: u32) {
  require window.low.size <= size <= window.high.size
  require u32.wrap(reference) & layout.size_mask() == size & layout.size_mask()
  claim layout.may_be_sized_for(reference, window)
}

proof fn probe_is_answered(layout: Layout, probe: Probe, window: Window, shard: [u8], hits: [Hit]) {
  require layout.is_shard(shard)
  require every at in start_of(shard, probe.first_bucket)..start_of(shard, probe.end_bucket) {
    if probe.allows(layout.tag_in(shard, at)) {
      layout.has_hit_at(at, shard, probe.window, window, hits)
    }
  }

  claim layout.is_answered(probe, window, shard, hits)

  prove every pattern: Pattern {
    if layout.holds(shard, pattern)
        and window.has(pattern.sketch)
        and layout.covers(probe, pattern.sketch) {
      hits.has(Hit { window: probe.window, id: pattern.id })
    }
  } by {
    bucket = layout.bucket_for(pattern.sketch)
    unfold layout.covers(probe, pattern.sketch)
    starts_rise(layout, shard, probe.first_bucket, bucket)
    starts_rise(layout, shard, bucket + 1, probe.end_bucket)
    prove every at in start_of(shard, bucket)..start_of(shard, bucket + 1) {
      if layout.is_at(shard, at, pattern) { hits.has(Hit { window: probe.window, id: pattern.id }) }
    } by {
      size_is_allowed(layout, layout.reference_in(shard, at), window, pattern.sketch.size)
    }
  }
}
