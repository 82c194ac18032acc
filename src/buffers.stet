// Large buffers that don't outstay their phase of the work.
//
// The runtime keeps freed blocks of under 32 MB for itself, so one phase's buffers would still
// count towards --memory during the next. A larger block goes back to the system at once, and only
// the pages that were touched ever took memory. So these reserve far more addresses than they use.

const returned_bytes = 33 << 20

// Smaller blocks aren't worth a system call.
const min_bytes = 64 << 10

// Past its first page of this size, such a block is taken in whole pages.
const huge_page_bytes = 2 << 20

// Returns an empty list with room for `count` items of `item_bytes` each.
pub fn with_room<T>(count: Size, item_bytes: Size) -> List<T> {
  require item_bytes > 0

  var list = List<T>()
  is_large = count >= min_bytes / item_bytes
  list.reserve_exact(if is_large { max(count, returned_bytes / item_bytes) } else { count })
  list
}

pub fn filled<T: Copy>(count: Size, item_bytes: Size, item: T) -> List<T> {
  var list = with_room<T>(count, item_bytes)
  list.grow_to(count, item)
  list
}

// The size of the largest buffer that takes no more than `budget` bytes.
pub fn largest_within(budget: Size) -> Size {
  if budget < huge_page_bytes { budget } else { budget - budget % huge_page_bytes }
}
