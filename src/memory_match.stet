// The same sweep for when it only matters which works overlap a parcel. It stops looking at a work
// once that has a pair, so it takes O(rectangles log rectangles) steps, however many pairs there
// are.
part of memory_sweep

// Calls `report(parcel_id, work_id)` with a pair or a few for each work that has any, whichever
// strip owns them. The rectangles are overwritten.
pub fn match_works<E>(
  edit rectangles: [Rectangle],
  edit index: Index,
  report: fn(Int, Int) fails E,
  batch: Size = default_batch,
) {
  require batch > 0

  var start: Size = 0, swept: Size = 0
  while swept < rectangles.size {
    carried = swept - start
    end = min(swept + max(batch, 3 * carried), rectangles.size)
    index.match_window(rectangles[start..end], carried, report)
    start += move_active_to_end(edit rectangles[start..end])
    swept = end
  }
}

// A work leaves the tree at its first pair. If it's carried over, it may get one more in each
// window.
fn Index.match_window<E>(
  edit self,
  window: [Rectangle],
  carried: Size,
  report: fn(Int, Int) fails E,
) {
  @build(window)
  for position, rectangle in window {
    if position >= carried {
      if rectangle.side() is :parcel {
        @match_waiting(window, position, report)
      } else if @first_crossed(window, position, 0, @parcels) is some(slot) {
        report(window[@slots[slot].position].id, rectangle.id)
        continue
      }
    }

    @easts.fill(@slot_of[position], rectangle.east)
  }
}

// Reports the works in the tree that the parcel at `position` overlaps, and takes them out.
inline fn Index.match_waiting<E>(
  edit self,
  window: [Rectangle],
  position: Size,
  report: fn(Int, Int) fails E,
) {
  var start = @parcels
  while @first_crossed(window, position, start, @slots.size) is some(slot) {
    report(window[position].id, window[@slots[slot].position].id)
    @easts.clear(slot)
    start = slot + 1
  }
}

// Returns the first slot in `first..end` whose rectangle is in the tree and overlaps the one at
// `position`. It takes out those that the line has left behind, as it runs into them.
inline fn Index.first_crossed(
  edit self,
  window: [Rectangle],
  position: Size,
  first: Size,
  end: Size,
) -> Size? {
  rectangle = window[position]
  var start = first
  while @easts.first_above(rectangle.west, start) is some(slot)
      and slot < end
      and @slots[slot].west < rectangle.east {
    if window[@slots[slot].position].north > rectangle.south { return slot }

    @easts.clear(slot)
    start = slot + 1
  }

  none
}
