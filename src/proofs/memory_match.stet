// Why a work that leaves the tree early is never missed.
part of memory_sweep

spec fn are_matched(a: Rectangle, b: Rectangle, ids: [Int]) -> Bool {
  (not is_pair(a, b) or ids.has(b.id)) and (not is_pair(b, a) or ids.has(a.id))
}

// Whether the rectangles at `first..end` have been compared with all those before them.
spec fn have_met(window: [Rectangle], first: Int, end: Int, ids: [Int]) -> Bool {
  every j in max(first, 0)..min(end, window.size) {
    every i in 0..j { are_matched(window[i], window[j], ids) }
  }
}

spec fn has_grown(before: [Int], ids: [Int], window: [Rectangle]) -> Bool {
  (every id in before { ids.has(id) })
    and (not can_be_swept(window)
      or not all_have_pairs(before, window)
      or all_have_pairs(ids, window))
}

// The tree has the first `count` rectangles, though it may lack those that `line` has left behind,
// and the works that have been found.
spec fn Index.is_matching(self, window: [Rectangle], count: Int, line: Int, found: [Int]) -> Bool {
  every n in 0..@slots.size {
    position = @slots[n].position
    if position >= count or position >= window.size {
      @easts.number_in(n) == empty
    } else {
      @easts.number_in(n) == window[position].east
        or (@easts.number_in(n) == empty
          and (window[position].north <= line
            or (n >= @parcels and found.has(window[position].id))
            or not are_in_order(window)))
    }
  }
}

spec fn Index.has_matched(
  self,
  window: [Rectangle],
  position: Size,
  before: [Int],
  found: [Int],
) -> Bool {
  position < window.size
    and @is_for(window)
    and @is_matching(window, position, window[position].south, found)
    and has_grown(before, found, window)
    and (not can_be_swept(window)
      or every i in 0..position { are_matched(window[i], window[position], found) })
}

spec fn Index.rectangle_in(self, n: Int, window: [Rectangle]) -> Rectangle? {
  window.get((try @slots.get(n)).position)
}

// Whether the slot is in the tree, and reaches the rectangle at `position`.
spec fn Index.is_crossed(self, n: Int, window: [Rectangle], position: Int) -> Bool {
  @rectangle_in(n, window) is some(other)
    and window.get(position) is some(rectangle)
    and @easts.number_in(n) > rectangle.west
    and other.west < rectangle.east
    and other.north > rectangle.south
}

spec fn Index.has_only_dropped(self, before: Index, window: [Rectangle], line: Int) -> Bool {
  @slots == before.slots
    and @parcels == before.parcels
    and @slot_of == before.slot_of
    and @easts.width == before.easts.width
    and every n in 0..@slots.size {
      @easts.number_in(n) == before.easts.number_in(n)
        or (@easts.number_in(n) == empty
          and @rectangle_in(n, window) is some(other)
          and other.north <= line)
    }
}

pub proof fn pairs_stay(ids: [Int], some_of: [Rectangle], all: [Rectangle]) {
  require all_have_pairs(ids, some_of), every r in some_of { all.has(r) }

  claim all_have_pairs(ids, all)
}

proof fn one_more_window(
  all: [Rectangle],
  swept: Int,
  end: Int,
  window: [Rectangle],
  matched: [Int],
  found: [Int],
) {
  require are_in_order(all), 0 <= swept < end <= all.size

  spec carried = still_active(all[..swept])

  require window == carried + all[swept..end]
  require all_have_pairs(matched, all), none_is_missed(matched, all[..swept])
  require all_have_pairs(found, window), have_met(window, carried.size, window.size, found)

  claim all_have_pairs(matched + found, all) and none_is_missed(matched + found, all[..end])

  pairs_stay(found, window, all)
}
