// Why the windows and their index miss no pair, and repeat none.
part of memory_sweep

// Those that reach beyond the southern edge of the last.
spec fn still_active(swept: [Rectangle]) -> [Rectangle] {
  last = swept.last() else return []
  swept.filter(r => r.north > last.south)
}

proof fn filtered_twice(all: [Rectangle], low: Int, high: Int) {
  require low <= high

  claim all.filter(r => r.north > low).filter(r => r.north > high)
    == all.filter(r => r.north > high)
}

proof fn next_window(all: [Rectangle], swept: Int, end: Int) {
  require are_in_order(all), 0 <= swept < end <= all.size

  spec window = still_active(all[..swept]) + all[swept..end]
  claim are_in_order(window) and still_active(window) == still_active(all[..end])
  claim if all.all(r => has_area(r)) { window.all(r => has_area(r)) }

  if swept > 0 {
    filtered_twice(all[..swept], all[swept - 1].south, all[end - 1].south)
  }
}

proof fn a_window_misses_nothing(
  all: [Rectangle],
  swept: Int,
  end: Int,
  strip: Strip,
  parcel: Rectangle,
  work: Rectangle,
) {
  require are_in_order(all), 0 <= swept < end <= all.size

  spec carried = still_active(all[..swept])
  claim times_due(all[..end], strip, parcel, work) - times_due(all[..swept], strip, parcel, work)
    == times_due(carried + all[swept..end], strip, parcel, work)
      - times_due(carried, strip, parcel, work)

  if is_due(strip, parcel, work) {
    (new_parcels, new_works) = (all[swept..end].count_of(parcel), all[swept..end].count_of(work))
    prove new_works == 0 or carried.count_of(parcel) == all[..swept].count_of(parcel)
    prove new_parcels == 0 or carried.count_of(work) == all[..swept].count_of(work)
  }
}

// The slots for one side's rectangles among the first `count`, before they're sorted.
spec fn slots_of(window: [Rectangle], side: Side, count: Int) -> [Slot] {
  last = window.get(count - 1) else return []
  position = Size.of(count - 1) else return []
  slots_of(window, side, count - 1)
    + if last.side() == side { [Slot { west: last.west, position }] } else { [] }
}

spec fn is_slot_of(slot: Slot, window: [Rectangle], side: Side) -> Bool {
  slot.position < window.size
    and window[slot.position].west == slot.west
    and window[slot.position].side() == side
}

spec fn are_slots_of(slots: [Slot], window: [Rectangle], side: Side) -> Bool {
  is_permutation(slots, slots_of(window, side, window.size)) and every j in 0..slots.size {
    every i in 0..j { slots[i].west <= slots[j].west }
  }
}

proof fn each_slot_once(window: [Rectangle], side: Side, count: Size, slot: Slot) {
  require count <= window.size

  claim slots_of(window, side, count).count_of(slot)
    == Int(slot.position < count and is_slot_of(slot, window, side))

  if count > 0 { each_slot_once(window, side, count - 1, slot) }
}

proof fn slots_add_up(window: [Rectangle], count: Size) {
  require count <= window.size

  claim slots_of(window, :parcel, count).size + slots_of(window, :work, count).size == count

  if count > 0 { slots_add_up(window, count - 1) }
}

// Whether there's one slot for each rectangle, and no other.
spec fn has_each_once(slots: [Slot], window: [Rectangle]) -> Bool {
  every slot: Slot {
    slots.count_of(slot)
      == Int(slot.position < window.size and window[slot.position].west == slot.west)
  }
}

spec fn are_by_side(slots: [Slot], parcels: Int, window: [Rectangle]) -> Bool {
  slots.size == window.size
    and 0 <= parcels <= slots.size
    and (every n in 0..slots.size {
      is_slot_of(slots[n], window, if n < parcels { :parcel } else { :work })
    })
    and every j in 0..slots.size {
      every i in 0..j { i < parcels <= j or slots[i].west <= slots[j].west }
    }
}

proof fn both_sides(window: [Rectangle], parcels: [Slot], works: [Slot]) {
  require window.size <= 1 << 56,
    are_slots_of(parcels, window, :parcel),
    are_slots_of(works, window, :work)

  spec slots = parcels + works
  claim are_by_side(slots, parcels.size, window) and has_each_once(slots, window)
  claim every j in 0..slots.size {
    every i in 0..j { slots[i].position != slots[j].position }
  }

  slots_add_up(window, window.size)
  prove every slot: Slot {
    parcels.count_of(slot) == Int(is_slot_of(slot, window, :parcel))
      and works.count_of(slot) == Int(is_slot_of(slot, window, :work))
  } by {
    each_slot_once(window, :parcel, window.size, slot)
    each_slot_once(window, :work, window.size, slot)
  }

  prove every n in 0..parcels.size { is_slot_of(parcels[n], window, :parcel) } by {
    prove parcels.count_of(parcels[n]) > 0
  }

  prove every n in 0..works.size { is_slot_of(works[n], window, :work) } by {
    prove works.count_of(works[n]) > 0
  }

  prove has_each_once(slots, window)
  prove every j in 0..slots.size {
    every i in 0..j { slots[i] != slots[j] }
  } by {
    prove slots == slots[..j] + [slots[j]] + slots[j + 1..]
    prove slots[..j].count_of(slots[i]) > 0
    prove slots.count_of(slots[j]) <= 1
  }
}

proof fn slots_are_found(window: [Rectangle], slots: [Slot], slot_of: [Size]) {
  require window.size <= 1 << 56, has_each_once(slots, window), slot_of.size >= window.size
  require every n in 0..slots.size {
    slots[n].position < window.size and slot_of[slots[n].position] == n
  }

  claim every position in 0..window.size {
    slot_of[position] < slots.size and slots[slot_of[position]].position == position
  } by {
    prove slots.count_of(Slot { west: window[position].west, position }) == 1
  }
}

spec fn Index.is_for(self, window: [Rectangle]) -> Bool {
  are_by_side(@slots, @parcels, window)
    and @slot_of.size >= window.size
    and @easts.width >= window.size
    and (every n in 0..@slots.size { @slot_of[@slots[n].position] == n })
    and every position in 0..window.size {
      @slot_of[position] < @slots.size and @slots[@slot_of[position]].position == position
    }
}

// The tree has the first `count` rectangles, though it may lack those that `line` has left behind.
spec fn Index.has_reached(self, window: [Rectangle], count: Int, line: Int) -> Bool {
  every n in 0..@slots.size {
    position = @slots[n].position
    if position >= count or position >= window.size {
      @easts.number_in(n) == empty
    } else {
      @easts.number_in(n) == window[position].east
        or (@easts.number_in(n) == empty
          and (window[position].north <= line or not are_in_order(window)))
    }
  }
}

// The pairs of the rectangle at `position` with the earlier ones in the first `count` slots.
spec fn pairs_in(
  slots: [Slot],
  count: Int,
  window: [Rectangle],
  position: Int,
  strip: Strip,
) -> [(Rectangle, Rectangle)] {
  slot = slots.get(count - 1) else return []
  pairs_in(slots, count - 1, window, position, strip)
    + pair_at(slot.position, window, position, strip)
}

spec fn pair_at(
  earlier: Int,
  window: [Rectangle],
  position: Int,
  strip: Strip,
) -> [(Rectangle, Rectangle)] {
  if not (0 <= earlier < position < window.size) { return [] }

  (a, b) = (window[earlier], window[position])
  if is_due(strip, a, b) { [(a, b)] } else if is_due(strip, b, a) { [(b, a)] } else { [] }
}

// A search passes over the slots of its own side, and those that are too far west or east.
proof fn are_skipped(
  index: Index,
  window: [Rectangle],
  position: Size,
  strip: Strip,
  start: Int,
  end: Int,
) {
  require are_in_order(window), position < window.size, 0 <= start <= end <= index.slots.size
  require index.is_for(window), index.has_reached(window, position, window[position].south)
  require every n in start..end {
    (n < index.parcels) == (window[position].side() is :parcel)
      or index.easts.number_in(n) <= window[position].west
      or index.slots[n].west >= window[position].east
  }

  claim pairs_in(index.slots, end, window, position, strip)
    == pairs_in(index.slots, start, window, position, strip)

  if start < end { are_skipped(index, window, position, strip, start, end - 1) }
}

// How many of the first `count` slots are for a rectangle before `position` that's equal to `r`.
spec fn slots_with(
  slots: [Slot],
  count: Int,
  window: [Rectangle],
  position: Int,
  r: Rectangle,
) -> Int {
  slot = slots.get(count - 1) else return 0
  slots_with(slots, count - 1, window, position, r)
    + Int(slot.position < position and window.get(slot.position) == r)
}

proof fn one_more_position(
  index: Index,
  count: Int,
  window: [Rectangle],
  position: Size,
  r: Rectangle,
) {
  require index.is_for(window), position < window.size, 0 <= count <= window.size

  claim slots_with(index.slots, count, window, 0, r) == 0
  claim slots_with(index.slots, count, window, position + 1, r)
    == slots_with(index.slots, count, window, position, r)
      + Int(index.slot_of[position] < count and window[position] == r)

  if count > 0 { one_more_position(index, count - 1, window, position, r) }
}

proof fn slots_have_each(index: Index, window: [Rectangle], position: Size, r: Rectangle) {
  require index.is_for(window), position < window.size

  claim slots_with(index.slots, window.size, window, position, r) == window[..position].count_of(r)

  one_more_position(index, window.size, window, max(position - 1, 0), r)
  if position > 0 { slots_have_each(index, window, position - 1, r) }
}

proof fn pairs_of_slots(
  slots: [Slot],
  count: Int,
  window: [Rectangle],
  position: Size,
  strip: Strip,
  parcel: Rectangle,
  work: Rectangle,
) {
  require position < window.size, 0 <= count <= slots.size

  claim pairs_in(slots, count, window, position, strip).count_of((parcel, work))
    == if not is_due(strip, parcel, work) {
      0
    } else if window[position] == parcel {
      slots_with(slots, count, window, position, work)
    } else if window[position] == work {
      slots_with(slots, count, window, position, parcel)
    } else {
      0
    }

  if count > 0 {
    pairs_of_slots(slots, count - 1, window, position, strip, parcel, work)
  }
}

proof fn pairs_are_due(
  index: Index,
  window: [Rectangle],
  position: Size,
  strip: Strip,
  parcel: Rectangle,
  work: Rectangle,
) {
  require index.is_for(window), position < window.size

  claim pairs_in(index.slots, index.slots.size, window, position, strip).count_of((parcel, work))
    == times_due(window[..position + 1], strip, parcel, work)
      - times_due(window[..position], strip, parcel, work)

  pairs_of_slots(index.slots, window.size, window, position, strip, parcel, work)
  slots_have_each(index, window, position, parcel)
}
