// Sorts a long list without a copy of it, which the runtime would keep.

const max_copied = 8192

pub spec fn is_in_order<T: Exact>(items: [T], key: fn(T) -> Int) -> Bool {
  every j in 0..items.size {
    every i in 0..j { key(items[i]) <= key(items[j]) }
  }
}

// Splits the items at the middle of their keys' range, until a part is short enough to copy. That
// goes at most 64 levels deep.
pub fn sort<T: Plain>(edit items: [T], key: fn(T) -> Int, longest_copy: Size = max_copied) {
  claim is_permutation(items, old items) and is_in_order(items, key)

  if items.size <= longest_copy { return items.sort_by_int(key) }

  var low = Int.max_value(), high = Int.min_value()
  for done, item in items {
    invariant every i in 0..done { low <= key(items[i]) <= high }

    (low, high) = (min(low, key(item)), max(high, key(item)))
  }

  if low >= high { return }

  middle = Int((i128(low) + high) >> 1)
  count = move_to_front(edit items, key, middle)
  sort(edit items[..count], key, longest_copy)
  sort(edit items[count..], key, longest_copy)
}

// Moves the items whose keys are at most `limit` to the front, and returns how many there are.
fn move_to_front<T: Plain>(edit items: [T], key: fn(T) -> Int, limit: Int) -> Size {
  claim is_permutation(items, old items) and result <= items.size
  claim every i in 0..items.size { (key(items[i]) <= limit) == (i < result) }

  var count: Size = 0
  for at in 0..items.size {
    is_low = key(items[at]) <= limit
    items.swap(count, at)
    count += Int(is_low)
  }

  count
}
