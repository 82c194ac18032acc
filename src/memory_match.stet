// The same sweep for when it only matters which works overlap a parcel. It stops looking at a work
// once that has a pair, so it takes O(rectangles log rectangles) steps, however many pairs there
// are.
part of memory_sweep

// The id of the work in each pair that a sweep has reported.
pub type Matched = ProofOnly<List<Int>>

pub spec fn is_pair(parcel: Rectangle, work: Rectangle) -> Bool {
  parcel.side() is :parcel and work.side() is :work and share_a_cell(parcel, work)
}

// Whether each id is that of a work that shares a cell with a parcel.
pub spec fn all_have_pairs(ids: [Int], all: [Rectangle]) -> Bool {
  every id in ids {
    any work in all {
      work.id == id and any parcel in all { is_pair(parcel, work) }
    }
  }
}

// Whether each such work is among the ids.
pub spec fn none_is_missed(ids: [Int], all: [Rectangle]) -> Bool {
  every parcel in all {
    every work in all {
      if is_pair(parcel, work) { ids.has(work.id) }
    }
  }
}

// Calls `report(parcel_id, work_id)` with a pair or a few for each work that has any, whichever
// strip owns them. The rectangles are overwritten.
pub fn match_works<E>(
  edit rectangles: [Rectangle],
  edit index: Index,
  report: fn(Int, Int) fails E,
  batch: Size = default_batch,
) -> ignorable Matched {
  require batch > 0

  spec all = old rectangles
  claim if succeeds and can_be_swept(all) {
    all_have_pairs(result, all) and none_is_missed(result, all)
  }

  var start: Size = 0, swept: Size = 0, matched: Matched = proof_only([])
  while swept < rectangles.size {
    invariant start <= swept <= rectangles.size
      and rectangles.size == all.size
      and rectangles[swept..] == all[swept..]

    // What's carried over is all that later rectangles could meet, and the pairs so far are found.
    invariant if can_be_swept(all) {
      rectangles[start..swept] == still_active(all[..swept])
        and all_have_pairs(matched, all)
        and none_is_missed(matched, all[..swept])
    }

    carried = swept - start
    end = min(swept + max(batch, 3 * carried), rectangles.size)
    spec window = rectangles[start..end]
    proof if can_be_swept(all) { next_window(all, swept, end) }
    found = index.match_window(rectangles[start..end], carried, report)
    proof if can_be_swept(all) { one_more_window(all, swept, end, window, matched, found) }
    matched = proof_only(matched + found)
    start += move_active_to_end(edit rectangles[start..end])
    swept = end
  }

  matched
}

// A work leaves the tree at its first pair. If it's carried over, it may get one more in each
// window.
fn Index.match_window<E>(
  edit self,
  window: [Rectangle],
  carried: Size,
  report: fn(Int, Int) fails E,
) -> Matched {
  claim if succeeds and can_be_swept(window) {
    all_have_pairs(result, window) and have_met(window, carried, window.size, result)
  }

  @build(window)
  var found: Matched = proof_only([])
  for position, rectangle in window {
    invariant @is_for(window)
      and @is_matching(
        window,
        position,
        if position == 0 { empty } else { window[position - 1].south },
        found,
      )
    invariant if can_be_swept(window) {
      all_have_pairs(found, window) and have_met(window, carried, position, found)
    }

    if position >= carried {
      if rectangle.side() is :parcel {
        @match_parcel(window, position, edit found, report)
      } else if @match_work(window, position, edit found, report) {
        continue
      }
    }

    @easts.fill(@slot_of[position], rectangle.east)
  }

  found
}

// Reports the work at `position` with a parcel in the tree, and returns false if it overlaps none.
inline fn Index.match_work<E>(
  edit self,
  window: [Rectangle],
  position: Size,
  edit found: Matched,
  report: fn(Int, Int) fails E,
) -> Bool {
  proved require position < window.size, window[position].side() is :work
  proved require @is_for(window), @is_matching(window, position, window[position].south, found)

  claim if succeeds {
    @has_matched(window, position, old found, found)
      and (not result or found.has(window[position].id))
  }

  slot = @first_crossed(window, position, 0, @parcels) else return false
  prove if can_be_swept(window) { is_pair(window[@slots[slot].position], window[position]) }
  report(window[@slots[slot].position].id, window[position].id)
  found = proof_only(found + [window[position].id])
  true
}

// Reports the works in the tree that the parcel at `position` overlaps, and takes them out.
inline fn Index.match_parcel<E>(
  edit self,
  window: [Rectangle],
  position: Size,
  edit found: Matched,
  report: fn(Int, Int) fails E,
) {
  proved require position < window.size, window[position].side() is :parcel
  proved require @is_for(window), @is_matching(window, position, window[position].south, found)

  claim if succeeds { @has_matched(window, position, old found, found) }

  var start = @parcels
  while @first_crossed(window, position, start, @slots.size) is some(slot) {
    invariant @is_for(window)
      and @parcels <= start <= @slots.size
      and @is_matching(window, position, window[position].south, found)
    invariant has_grown(old found, found, window)
    invariant every n in @parcels..start { not @is_crossed(n, window, position) }

    work = window[@slots[slot].position]
    prove if can_be_swept(window) { is_pair(window[position], work) }
    report(window[position].id, work.id)
    found = proof_only(found + [work.id])
    @easts.clear(slot)
    start = slot + 1
  }
}

// Returns the first slot in `first..end` whose rectangle is in the tree and overlaps the one at
// `position`. It takes out those that the line has left behind, as it runs into them.
inline fn Index.first_crossed(
  edit self,
  window: [Rectangle],
  position: Size,
  first: Size,
  end: Size,
) -> Size? {
  proved require position < window.size, @is_for(window), end <= @slots.size
  proved require end <= @parcels or first >= @parcels

  claim @has_only_dropped(old self, window, window[position].south)
  claim if result is some(slot) { first <= slot < end and @is_crossed(slot, window, position) }
  claim every n in first..(result else end) { not @is_crossed(n, window, position) }

  rectangle = window[position]
  var start = first
  while @easts.first_above(rectangle.west, start) is some(slot)
      and slot < end
      and @slots[slot].west < rectangle.east {
    invariant first <= start and @has_only_dropped(old self, window, rectangle.south)
    invariant every n in first..start { not @is_crossed(n, window, position) }

    if window[@slots[slot].position].north > rectangle.south { return slot }

    @easts.clear(slot)
    start = slot + 1
  }

  none
}
