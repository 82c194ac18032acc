// From the masks of a batch to the rectangles that are dealt.
part of dealing

proof fn large_ones(layout: Layout, all: [Shifted], chosen: u64, end: Int) {
  require 0 <= end <= 64
  require every k in 0..64 {
    has_bit(chosen, k) == (k < all.size and not is_small(layout, all[k]))
  }

  claim picked(all, set_bits(chosen, end))
    == all[..min(end, all.size)].filter(r => not is_small(layout, r))

  if end > 0 {
    large_ones(layout, all, chosen, end - 1)
    bits.one_more_bit(chosen, end - 1)
  }
}

// The first batch has each small rectangle for the strip with its western end. The second has those
// that cross a cut, for the next strip.
spec fn is_dealt(
  layout: Layout,
  all: [Shifted],
  first: Batch,
  second: Batch,
  in_first: u64,
  in_second: u64,
) -> Bool {
  every k in 0..64 {
    if k >= all.size {
      not has_bit(in_first, k) and not has_bit(in_second, k)
    } else {
      has_bit(in_first, k) == is_small(layout, all[k])
        and has_bit(in_second, k)
          == (is_small(layout, all[k]) and layout.reach_of(all[k]).crosses_cut)
        and first.chains[k] == layout.reach_of(all[k]).first_strip
        and second.chains[k] == first.chains[k] + 1
        and first.item(k).record == layout.packing.pack(all[k])
        and second.item(k).record == first.item(k).record
    }
  }
}

proof fn copies_of_batch(
  layout: Layout,
  all: [Shifted],
  first: Batch,
  second: Batch,
  in_first: u64,
  in_second: u64,
  strip: Size,
  r: Shifted,
  end: Int,
) {
  require 0 <= end <= 64, strip < layout.size()
  require is_dealt(layout, all, first, second, in_first, in_second)

  claim copies(set_bits(in_first, end).map(k => first.item(k)), layout, strip, r)
      + copies(set_bits(in_second, end).map(k => second.item(k)), layout, strip, r)
    == if is_small(layout, r) and is_in(r, layout.strip(strip)) {
      all[..min(end, all.size)].count_of(r)
    } else {
      0
    }

  if end > 0 {
    copies_of_batch(layout, all, first, second, in_first, in_second, strip, r, end - 1)
    bits.one_more_bit(in_first, end - 1)
    bits.one_more_bit(in_second, end - 1)
    if end <= all.size {
      prove all[..end] == all[..end - 1] + [all[end - 1]]
      if is_small(layout, all[end - 1]) {
        packing.packing_loses_nothing(layout.packing, all[end - 1])
        the_table_finds_the_strips(layout, all[end - 1])
      }
    }
  }
}
