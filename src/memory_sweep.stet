// Finds the overlaps among rectangles that fit in memory, by a plane sweep from south to north. It
// takes O((rectangles + pairs) log rectangles) steps, whatever their shapes.
part memory_match, proofs/memory_match, proofs/memory_sweep

import ./max_tree { MaxTree, empty }
import ./rectangle { Rectangle, Side, are_in_order, has_area, share_a_cell }
import ./sorting
import ./strips { Strip }

// The sweep line crosses few of the rectangles at a time, so only a window of them is indexed: a
// batch of this size, and the earlier ones that reach it. That keeps the index in the cache.
const default_batch = 4096

// Each parcel and work that a sweep has reported.
pub type Reported = ProofOnly<List<(Rectangle, Rectangle)>>

pub spec fn can_be_swept(all: [Rectangle]) -> Bool {
  are_in_order(all) and all.all(r => has_area(r))
}

pub spec fn is_due(strip: Strip, parcel: Rectangle, work: Rectangle) -> Bool {
  parcel.side() is :parcel
    and work.side() is :work
    and share_a_cell(parcel, work)
    and strip.owns(parcel, work)
}

// Calls `report(parcel_id, work_id)` for each pair that shares a cell and belongs to the strip. The
// rectangles are overwritten.
pub fn sweep<E>(
  edit rectangles: [Rectangle],
  strip: Strip,
  edit index: Index,
  report: fn(Int, Int) fails E,
  batch: Size = default_batch,
) -> ignorable Reported {
  require batch > 0

  // Each such pair is reported once, and no other is. Equal rectangles each count.
  spec all = old rectangles
  claim if succeeds and can_be_swept(all) {
    every parcel: Rectangle {
      every work: Rectangle {
        result.count_of((parcel, work)) == times_due(all, strip, parcel, work)
      }
    }
  }

  var reported: Reported = proof_only([])
  var start: Size = 0, swept: Size = 0
  while swept < rectangles.size {
    invariant start <= swept <= rectangles.size
      and rectangles.size == all.size
      and rectangles[swept..] == all[swept..]
    invariant if can_be_swept(all) { rectangles[start..swept] == still_active(all[..swept]) }
    invariant if can_be_swept(all) {
      every parcel: Rectangle {
        every work: Rectangle {
          reported.count_of((parcel, work)) == times_due(all[..swept], strip, parcel, work)
        }
      }
    }

    // A batch is larger than what's carried over, so that indexing those again costs little.
    carried = swept - start
    end = min(swept + max(batch, 3 * carried), rectangles.size)
    spec window = rectangles[start..end]
    prove window == rectangles[start..swept] + all[swept..end]
      and window[..carried] == rectangles[start..swept]
    proof if can_be_swept(all) { next_window(all, swept, end) }
    index.sweep_window(rectangles[start..end], carried, strip, edit reported, report)
    prove every parcel: Rectangle {
      every work: Rectangle {
        if can_be_swept(all) {
          reported.count_of((parcel, work)) == times_due(all[..end], strip, parcel, work)
        }
      }
    } by {
      a_window_misses_nothing(all, swept, end, strip, parcel, work)
    }

    start += move_active_to_end(edit rectangles[start..end])
    swept = end
  }

  reported
}

pub spec fn times_due(all: [Rectangle], strip: Strip, parcel: Rectangle, work: Rectangle) -> Int {
  if is_due(strip, parcel, work) { all.count_of(parcel) * all.count_of(work) } else { 0 }
}

// Gathers the rectangles that later ones could still meet, and returns where they begin.
fn move_active_to_end(edit window: [Rectangle]) -> Size {
  claim window.size == old window.size
    and result <= window.size
    and window[result..] == still_active(old window)

  line = window[window.size - 1].south
  var first = window.size
  for i in reverse 0..window.size {
    invariant every j in 0..i { window[j] == (old window)[j] }

    rectangle = window[i]
    window[first - 1] = rectangle
    first -= Int(rectangle.north > line)
  }

  first
}

data Slot { west: Int, position: Size }

// A window's parcels from west to east, and then its works. The tree has the `east` of each that
// the sweep line has reached. One that the line has left behind stays until a search runs into it.
pub type Index { slots: List<Slot>, parcels: Size = 0, slot_of: List<Size>, easts: MaxTree }

// One index serves strip after strip, of up to `room` rectangles, so that its lists are never
// freed.
pub fn Index.new(room: Size) -> Index {
  var index = Index { slots: [], slot_of: [], easts: MaxTree(room) }
  index.slots.reserve_exact(room)
  index.slot_of.reserve_exact(room)
  index
}

// The most that such an index takes: a slot and its number for each rectangle, and the tree's
// nodes.
pub fn index_bytes(room: Size) -> Int { room * (16 + 8) + 2 * max_tree.width_for(room) * 8 }

// The first `carried` rectangles have been compared with each other already.
fn Index.sweep_window<E>(
  edit self,
  window: [Rectangle],
  carried: Size,
  strip: Strip,
  edit reported: Reported,
  report: fn(Int, Int) fails E,
) {
  proved require carried <= window.size

  claim if succeeds and can_be_swept(window) {
    every parcel: Rectangle {
      every work: Rectangle {
        reported.count_of((parcel, work)) - (old reported).count_of((parcel, work))
          == times_due(window, strip, parcel, work)
            - times_due(window[..carried], strip, parcel, work)
      }
    }
  }

  @build(window)
  for position, rectangle in window {
    invariant @is_for(window)
      and @has_reached(
        window,
        position,
        if position == 0 { empty } else { window[position - 1].south },
      )
    invariant if can_be_swept(window) {
      every parcel: Rectangle {
        every work: Rectangle {
          reported.count_of((parcel, work)) - (old reported).count_of((parcel, work))
            == times_due(window[..max(position, carried)], strip, parcel, work)
              - times_due(window[..carried], strip, parcel, work)
        }
      }
    }

    if position >= carried {
      @report_overlaps(window, position, strip, edit reported, report)
    }

    @easts.fill(@slot_of[position], rectangle.east)
  }
}

fn Index.build(edit self, window: [Rectangle]) {
  claim @is_for(window) and @has_reached(window, 0, empty)

  @slots.clear()
  add_slots(edit @slots, window, :parcel)
  @parcels = @slots.size
  spec of_parcels = @slots
  add_slots(edit @slots, window, :work)
  proof both_sides(window, of_parcels, @slots[@parcels..])

  @slot_of.grow_to(window.size, 0)
  for number, slot in @slots { @slot_of[slot.position] = number }

  @easts.reset(window.size)
  proof slots_are_found(window, @slots, @slot_of)
}

fn add_slots(edit slots: List<Slot>, window: [Rectangle], side: Side) {
  claim slots.size >= old slots.size and slots[..old slots.size] == old slots
  claim are_slots_of(slots[old slots.size..], window, side)

  first = slots.size
  for position, rectangle in window {
    invariant slots == old slots + slots_of(window, side, position)

    if rectangle.side() == side { slots.push(Slot { west: rectangle.west, position }) }
  }

  sorting.sort(edit slots[first..], slot => slot.west)
}

// Reports the pairs of the rectangle at `position` with those before it.
inline fn Index.report_overlaps<E>(
  edit self,
  window: [Rectangle],
  position: Size,
  strip: Strip,
  edit reported: Reported,
  report: fn(Int, Int) fails E,
) {
  proved require position < window.size
  proved require @is_for(window), @has_reached(window, position, window[position].south)

  claim if succeeds {
    @is_for(window) and @has_reached(window, position, window[position].south)
  }

  claim if succeeds and can_be_swept(window) {
    every parcel: Rectangle {
      every work: Rectangle {
        reported.count_of((parcel, work)) - (old reported).count_of((parcel, work))
          == times_due(window[..position + 1], strip, parcel, work)
            - times_due(window[..position], strip, parcel, work)
      }
    }
  }

  rectangle = window[position]
  (first, end) = if rectangle.side() is :work { (0, @parcels) } else { (@parcels, @slots.size) }
  var start: Size = first
  proof if can_be_swept(window) { are_skipped(self, window, position, strip, 0, first) }
  while @easts.first_above(rectangle.west, start) is some(slot)
      and slot < end
      and @slots[slot].west < rectangle.east {
    invariant first <= start <= end
      and @is_for(window)
      and @has_reached(window, position, rectangle.south)
    invariant if can_be_swept(window) {
      reported == old reported + pairs_in(@slots, start, window, position, strip)
    }

    proof if can_be_swept(window) { are_skipped(self, window, position, strip, start, slot) }
    other = window[@slots[slot].position]
    if other.north <= rectangle.south {
      @easts.clear(slot)
    } else if strip.owns(rectangle, other) {
      (parcel, work) = if rectangle.side() is :parcel {
        (rectangle, other)
      } else {
        (other, rectangle)
      }

      report(parcel.id, work.id)
      reported = proof_only(reported + [(parcel, work)])
    }

    start = slot + 1
  }

  proof if can_be_swept(window) {
    are_skipped(self, window, position, strip, start, @slots.size)
  }

  prove every parcel: Rectangle {
    every work: Rectangle {
      pairs_in(@slots, @slots.size, window, position, strip).count_of((parcel, work))
        == times_due(window[..position + 1], strip, parcel, work)
          - times_due(window[..position], strip, parcel, work)
    }
  } by {
    pairs_are_due(self, window, position, strip, parcel, work)
  }
}
