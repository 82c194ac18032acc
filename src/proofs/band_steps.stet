// Why the sweep's steps find each pair that's due, once.
part of band_sweep

spec fn ids_of(side: Side, id: u64, other_id: u64) -> (u64, u64) {
  if side is :parcel { (id, other_id) } else { (other_id, id) }
}

spec fn pair_of(side: Side, r: Shifted, other: Shifted, strip: Strip) -> [(u64, u64)] {
  if overlap(r, other) and owns(strip, r, other) {
    [ids_of(side, u64.wrap(r.id), u64.wrap(other.id))]
  } else {
    []
  }
}

spec fn pairs_with(side: Side, r: Shifted, others: [Shifted], strip: Strip) -> [(u64, u64)] {
  others.flat_map(other => pair_of(side, r, other, strip))
}

// The pairs that the sweep finds as it stops at each of these, in order.
spec fn BandSweep.all_pairs(self, side: Side, stops: [Shifted], strip: Strip) -> [(u64, u64)] {
  stops.flat_map(r => pairs_with(side, r, @small(side.opposite()), strip))
}

spec fn record_at(records: [Packed], at: Int) -> Packed {
  if 0 <= at < records.size { records[at] } else { Packed { x: 0, y: 0 } }
}

spec fn BandSweep.pairs_between(
  self,
  side: Side,
  r: Shifted,
  strip: Strip,
  first: Int,
  end: Int,
) -> [(u64, u64)] {
  decreases end - first

  if end <= first { return [] }
  @pairs_between(side, r, strip, first, end - 1)
    + pair_of(side, r, @packing.unpack(record_at(@records, end - 1)), strip)
}

spec fn BandSweep.can_stop_at(self, side: Side, r: Shifted, strip: Strip) -> Bool {
  r.id >= 0
    and r.west < strip.east
    and r.south <= r.north
    and every other in @small(side.opposite()) {
      @packing.has_room_for(other) and is_in(other, strip)
    }
}

// The test that `compare` makes of a step's record k.
spec fn Step.accepts(self, packing: Packing, records: [Packed], k: Int) -> Bool {
  other = packing.unpack(record_at(records, @at + k))
  other.west < @east
    and @west < other.east
    and other.south < @north
    and @south < other.north
    and other.west >= @least_west
}

spec fn Step.ids(self, packing: Packing, records: [Packed], k: Int) -> (u64, u64) {
  ids_of(@side, @id, packing.id(record_at(records, @at + k)))
}

// The pairs that a step will find among its first `end` records.
spec fn Step.to_find(self, packing: Packing, records: [Packed], end: Int) -> [(u64, u64)] {
  if end <= 0 { return [] }

  is_found = has_bit(@found, end - 1) and @accepts(packing, records, end - 1)
  @to_find(packing, records, end - 1)
    + if is_found { [@ids(packing, records, end - 1)] } else { [] }
}

spec fn BandSweep.to_find(self, steps: [Step]) -> [(u64, u64)] {
  steps.flat_map(s => s.to_find(@packing, @records, 64))
}

spec fn is_compared(packing: Packing, records: [Packed], before: Step, now: Step) -> Bool {
  now.id == before.id and now.side == before.side and now.at == before.at and every k in 0..64 {
    has_bit(now.found, k) == (has_bit(before.found, k) and before.accepts(packing, records, k))
  }
}

spec fn marked(packing: Packing, records: [Packed], s: Step, found: u32) -> [(u64, u64)] {
  set_bits(found, 64).map(k => s.ids(packing, records, k))
}

spec fn all_marked(packing: Packing, records: [Packed], steps: [Step]) -> [(u64, u64)] {
  steps.flat_map(s => marked(packing, records, s, s.found))
}

proof fn halves_have_the_edges(packing: Packing, word: u64) {
  claim u32.wrap(word >> 32) >> (32 - packing.position_bits) == packing.position(word)
}

proof fn first_marked(packing: Packing, records: [Packed], s: Step, found: u32) {
  claim if found == 0 { marked(packing, records, s, found) == [] }
  claim if found != 0 {
    marked(packing, records, s, found)
      == [s.ids(packing, records, found.trailing_zeros())]
        + marked(packing, records, s, found & u32(found - 1))
  }

  bits.first_bit(found, 64)
}

proof fn compared_step(packing: Packing, records: [Packed], before: Step, now: Step, end: Int) {
  require is_compared(packing, records, before, now), 0 <= end <= 64

  claim set_bits(now.found, end).map(k => now.ids(packing, records, k))
    == before.to_find(packing, records, end)

  if end > 0 { compared_step(packing, records, before, now, end - 1) }
}

proof fn compared_steps(sweep: BandSweep, before: [Step], now: [Step]) {
  require before.size == now.size
  require every i in 0..now.size { is_compared(sweep.packing, sweep.records, before[i], now[i]) }

  claim all_marked(sweep.packing, sweep.records, now) == sweep.to_find(before)

  if now.size > 0 {
    last = now.size - 1
    compared_steps(sweep, before[..last], now[..last])
    compared_step(sweep.packing, sweep.records, before[last], now[last], 64)
  }
}

spec fn BandSweep.has_range(self, side: Side, first: Int, end: Int) -> Bool {
  @is_sorted(side) and @sides[Int(side)].first() <= first <= end <= @sides[Int(side)].end()
}

proof fn record_is_small(sweep: BandSweep, side: Side, i: Int) {
  require sweep.has_range(side, i, i + 1)

  spec at = i - sweep.sides[Int(side)].first()
  claim at < sweep.small(side).size
    and sweep.small(side)[at] == sweep.packing.unpack(record_at(sweep.records, i))
}

// Clamping a rectangle's edges to the packing's reach changes no answer.
proof fn a_step_tests_the_rule(
  sweep: BandSweep,
  side: Side,
  r: Shifted,
  strip: Strip,
  at: u32,
  end: u32,
  k: Int,
) {
  require sweep.can_stop_at(side, r, strip),
    sweep.has_range(side.opposite(), at, end),
    0 <= k < end - at

  spec s = Step(sweep.packing, side, r, strip, at, end)
  spec other = sweep.packing.unpack(record_at(sweep.records, at + k))
  claim s.accepts(sweep.packing, sweep.records, k) == (overlap(r, other) and owns(strip, r, other))
  claim s.ids(sweep.packing, sweep.records, k) == ids_of(side, u64.wrap(r.id), u64.wrap(other.id))

  record_is_small(sweep, side.opposite(), at + k)
}

proof fn part_of_a_step(
  sweep: BandSweep,
  side: Side,
  r: Shifted,
  strip: Strip,
  first: Int,
  at: u32,
  end: u32,
  count: Int,
) {
  require sweep.can_stop_at(side, r, strip),
    sweep.has_range(side.opposite(), at, end),
    first <= at < end
  require 0 <= count <= 64

  spec s = Step(sweep.packing, side, r, strip, at, end)
  claim sweep.pairs_between(side, r, strip, first, min(at + min(count, step), end))
    == sweep.pairs_between(side, r, strip, first, at)
      + s.to_find(sweep.packing, sweep.records, count)

  if count > 0 {
    part_of_a_step(sweep, side, r, strip, first, at, end, count - 1)
    bits.lowest_bits_of_half(max(step - (end - at), 0))
    if count <= min(step, end - at) {
      a_step_tests_the_rule(sweep, side, r, strip, at, end, count - 1)
    }
  }
}

proof fn a_step_finds_its_pairs(
  sweep: BandSweep,
  side: Side,
  r: Shifted,
  strip: Strip,
  first: Int,
  at: Size,
  end: Size,
) {
  require sweep.can_stop_at(side, r, strip),
    sweep.has_range(side.opposite(), at, end),
    first <= at < end

  claim sweep.pairs_between(side, r, strip, first, min(at + step, end))
    == sweep.pairs_between(side, r, strip, first, at)
      + sweep.to_find([Step(sweep.packing, side, r, strip, at, end)])

  part_of_a_step(sweep, side, r, strip, first, u32(at), u32(end), 64)
}

proof fn some_are_apart(
  sweep: BandSweep,
  side: Side,
  r: Shifted,
  strip: Strip,
  first: Int,
  end: Int,
  count: Int,
) {
  spec bands = sweep.sides[Int(side.opposite())]
  spec others = sweep.small(side.opposite())

  require sweep.has_range(side.opposite(), first, end), 0 <= count <= others.size
  require every i in bands.first()..bands.end() {
    if overlap(r, sweep.packing.unpack(sweep.records[i])) { first <= i < end }
  }

  claim pairs_with(side, r, others[..count], strip)
    == sweep.pairs_between(side, r, strip, first, min(end, bands.first() + count))

  if count > 0 { some_are_apart(sweep, side, r, strip, first, end, count - 1) }
}

proof fn the_rest_are_apart(
  sweep: BandSweep,
  side: Side,
  r: Shifted,
  strip: Strip,
  first: Int,
  end: Int,
) {
  spec bands = sweep.sides[Int(side.opposite())]

  require sweep.has_range(side.opposite(), first, end)
  require every i in bands.first()..bands.end() {
    if overlap(r, sweep.packing.unpack(sweep.records[i])) { first <= i < end }
  }

  claim pairs_with(side, r, sweep.small(side.opposite()), strip)
    == sweep.pairs_between(side, r, strip, first, end)

  some_are_apart(sweep, side, r, strip, first, end, sweep.small(side.opposite()).size)
}

proof fn one_more_stop(sweep: BandSweep, side: Side, stops: [Shifted], strip: Strip, done: Int) {
  require 0 <= done < stops.size

  spec more = pairs_with(side, stops[done], sweep.small(side.opposite()), strip)
  claim sweep.all_pairs(side, stops[..done + 1], strip)
    == sweep.all_pairs(side, stops[..done], strip) + more
  claim if stops[done].west <= stops[done].east and not reaches(stops[done], strip) { more == [] }

  prove stops[..done + 1] == stops[..done] + [stops[done]]
}

proof fn pairs_of_one(side: Side, r: Shifted, others: [Shifted], strip: Strip, ids: (u64, u64)) {
  claim if side is :parcel {
    pairs_with(side, r, others, strip).count_of(ids)
      == others.count(work => is_due(r, work, strip, ids))
  }

  claim if side is :work {
    pairs_with(side, r, others, strip).count_of(ids)
      == others.count(parcel => is_due(parcel, r, strip, ids))
  }

  if others.size > 0 {
    last = others.size - 1
    pairs_of_one(side, r, others[..last], strip, ids)
  }
}

proof fn one_more_work(
  parcels: [Shifted],
  works: [Shifted],
  work: Shifted,
  strip: Strip,
  ids: (u64, u64),
) {
  claim times_due(parcels, works + [work], strip, ids)
    == times_due(parcels, works, strip, ids)
      + parcels.count(parcel => is_due(parcel, work, strip, ids))

  if parcels.size > 0 {
    last = parcels.size - 1
    one_more_work(parcels[..last], works, work, strip, ids)
  }
}

proof fn pairs_are_due(
  sweep: BandSweep,
  side: Side,
  stops: [Shifted],
  strip: Strip,
  ids: (u64, u64),
) {
  spec others = sweep.small(side.opposite())
  claim sweep.all_pairs(side, stops, strip).count_of(ids)
    == if side is :parcel {
      times_due(stops, others, strip, ids)
    } else {
      times_due(others, stops, strip, ids)
    }

  if stops.size > 0 {
    last = stops.size - 1
    pairs_are_due(sweep, side, stops[..last], strip, ids)
    pairs_of_one(side, stops[last], others, strip, ids)
    one_more_work(others, stops[..last], stops[last], strip, ids)
    prove stops == stops[..last] + [stops[last]]
  }
}
