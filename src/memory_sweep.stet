// Finds the overlaps among rectangles that fit in memory, by a plane sweep from south to north. It
// takes O((rectangles + pairs) log rectangles) steps, whatever their shapes.
import ./max_tree { MaxTree }
import ./rectangle { Rectangle }

// The sweep line crosses few of the rectangles at a time, so only a window of them is indexed: a
// batch of this size, and the earlier ones that reach it. That keeps the index in the cache.
const default_batch = 4096

// Calls `report(parcel, work)` once for each such pair that shares a cell. The rectangles have to
// be in order of `south`, and are overwritten.
pub fn sweep<E>(
  edit rectangles: [Rectangle],
  report: fn(Rectangle, Rectangle) fails E,
  batch: Size = default_batch,
) {
  require batch > 0

  var index = Index {}
  var start = 0, swept = 0
  while swept < rectangles.size {
    // A batch is larger than what's carried over, so that indexing those again costs little.
    carried = swept - start
    end = min(swept + max(batch, 3 * carried), rectangles.size)
    index.sweep_window(rectangles[start..end], carried, report)
    start += move_active_to_end(edit rectangles[start..end])
    swept = end
  }
}

// Gathers the rectangles that later ones could still meet, and returns where they begin.
fn move_active_to_end(edit window: [Rectangle]) -> Size {
  line = window[window.size - 1].south
  var first = window.size
  for i in reverse 0..window.size {
    rectangle = window[i]
    window[first - 1] = rectangle
    first -= Int(rectangle.north > line)
  }

  first
}

data Slot { west: Int, position: Size }

// One side's rectangles in a window, from west to east. The tree has the `east` of each that the
// sweep line has reached. One that the line has left behind stays until a search runs into it.
type SideIndex { slots: List<Slot> = [], easts: MaxTree = MaxTree() }

type Index { sides: [SideIndex; 2] = [SideIndex {}, SideIndex {}], slot_of: List<Size> = [] }

// The first `carried` rectangles have been compared with each other already.
fn Index.sweep_window<E>(
  edit self,
  window: [Rectangle],
  carried: Size,
  report: fn(Rectangle, Rectangle) fails E,
) {
  @build(window)
  for position, rectangle in window {
    side = rectangle.side()
    if position >= carried {
      @sides[Int(side.opposite())].each_overlap(window, rectangle, other => {
        if side is :parcel { report(rectangle, other) } else { report(other, rectangle) }
      })
    }

    @sides[Int(side)].easts.fill(@slot_of[position], rectangle.east)
  }
}

fn Index.build(edit self, window: [Rectangle]) {
  for edit side in @sides { side.slots.clear() }
  for position, rectangle in window {
    @sides[Int(rectangle.side())].slots.push(Slot { west: rectangle.west, position })
  }

  @slot_of.grow_to(window.size, 0)
  for edit side in @sides {
    side.slots.sort_by_int(slot => slot.west)
    side.easts.reset(side.slots.size)
    for number, slot in side.slots { @slot_of[slot.position] = number }
  }
}

fn SideIndex.each_overlap<E>(
  edit self,
  window: [Rectangle],
  rectangle: Rectangle,
  visit: fn(Rectangle) fails E,
) {
  var start: Size = 0
  while @easts.first_above(rectangle.west, start) is some(slot)
      and @slots[slot].west < rectangle.east {
    other = window[@slots[slot].position]
    if other.north > rectangle.south { visit(other) } else { @easts.clear(slot) }
    start = slot + 1
  }
}
