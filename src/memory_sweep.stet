// Finds the overlaps among rectangles that fit in memory, by a plane sweep from south to north. It
// takes O((rectangles + pairs) log rectangles) steps, whatever their shapes.
import sorted
import ./max_tree { MaxTree }
import ./rectangle { Rectangle, Side }

// The sweep line crosses few of the rectangles at a time, so only a window of them is indexed: a
// batch of this size, and the earlier ones that reach it. That keeps the index in the cache.
const default_batch = 4096

// Longer lists of slots are sorted in place. That's slower, but the runtime would keep each of the
// copies that the faster sort makes.
const max_copied_slots = 2 * default_batch

// Calls `report(parcel, work)` once for each such pair that shares a cell. The rectangles have to
// be in order of `south`, and are overwritten. The index is made for `room` rectangles, so that the
// runtime can give one strip after another the same blocks.
pub fn sweep<E>(
  edit rectangles: [Rectangle],
  room: Size,
  report: fn(Rectangle, Rectangle) fails E,
  batch: Size = default_batch,
) {
  require batch > 0

  var index = Index(room)
  var start = 0, swept = 0
  while swept < rectangles.size {
    // A batch is larger than what's carried over, so that indexing those again costs little.
    carried = swept - start
    end = min(swept + max(batch, 3 * carried), rectangles.size)
    index.sweep_window(rectangles[start..end], carried, report)
    start += move_active_to_end(edit rectangles[start..end])
    swept = end
  }
}

// Gathers the rectangles that later ones could still meet, and returns where they begin.
fn move_active_to_end(edit window: [Rectangle]) -> Size {
  line = window[window.size - 1].south
  var first = window.size
  for i in reverse 0..window.size {
    rectangle = window[i]
    window[first - 1] = rectangle
    first -= Int(rectangle.north > line)
  }

  first
}

data Slot { west: Int, position: Size }

// A window's parcels from west to east, and then its works. The tree has the `east` of each that
// the sweep line has reached. One that the line has left behind stays until a search runs into it.
type Index { slots: List<Slot>, parcels: Size = 0, slot_of: List<Size>, easts: MaxTree }

fn Index.new(room: Size) -> Index {
  var index = Index { slots: [], slot_of: [], easts: MaxTree(room) }
  index.slots.reserve_exact(room)
  index.slot_of.reserve_exact(room)
  index
}

// The first `carried` rectangles have been compared with each other already.
fn Index.sweep_window<E>(
  edit self,
  window: [Rectangle],
  carried: Size,
  report: fn(Rectangle, Rectangle) fails E,
) {
  @build(window)
  for position, rectangle in window {
    if position >= carried {
      @each_overlap(window, rectangle, other => {
        if rectangle.side() is :parcel {
          report(rectangle, other)
        } else {
          report(other, rectangle)
        }
      })
    }

    @easts.fill(@slot_of[position], rectangle.east)
  }
}

fn Index.build(edit self, window: [Rectangle]) {
  @slots.clear()
  add_slots(edit @slots, window, :parcel)
  @parcels = @slots.size
  add_slots(edit @slots, window, :work)

  @slot_of.grow_to(window.size, 0)
  for number, slot in @slots { @slot_of[slot.position] = number }
  @easts.reset(window.size)
}

fn add_slots(edit slots: List<Slot>, window: [Rectangle], side: Side) {
  first = slots.size
  for position, rectangle in window {
    if rectangle.side() == side { slots.push(Slot { west: rectangle.west, position }) }
  }

  if slots.size - first <= max_copied_slots {
    slots[first..].sort_by_int(slot => slot.west)
  } else {
    sorted.sort_unstable(edit slots[first..], (a, b) => a.west < b.west)
  }
}

// Visits the other side's rectangles in the tree that overlap this one.
fn Index.each_overlap<E>(
  edit self,
  window: [Rectangle],
  rectangle: Rectangle,
  visit: fn(Rectangle) fails E,
) {
  (first, end) = if rectangle.side() is :work { (0, @parcels) } else { (@parcels, @slots.size) }
  var start: Size = first
  while @easts.first_above(rectangle.west, start) is some(slot)
      and slot < end
      and @slots[slot].west < rectangle.east {
    other = window[@slots[slot].position]
    if other.north > rectangle.south { visit(other) } else { @easts.clear(slot) }
    start = slot + 1
  }
}
