// Why a merge gives every rectangle of its runs once, in order.
part of runs

proof fn joined(a: [u8], b: [u8]) {
  require a.size % record_bytes == 0

  claim rectangles_in(a + b) == rectangles_in(a) + rectangles_in(b)

  if a.size > 0 { joined(a[record_bytes..], b) }
}

spec fn Reader.unread(self) -> [u8] { @held + @run.contents }

spec fn Reader.remaining(self) -> [Rectangle] { rectangles_in(@unread()) }

spec fn Reader.is_whole(self) -> Bool {
  @held.size == @end - @at and @held.size % record_bytes == 0 and @run.bytes % record_bytes == 0
}

spec fn Reader.is_in(self, blocks: [u8]) -> Bool {
  @start <= @at
    and @end <= @limit
    and @held.size == @end - @at
    and every i in @at..@end { i < blocks.size and blocks[i] == @held[i - @at] }
}

// Whether each reader has its own part of the blocks, with its next records there.
spec fn share(readers: [Reader], blocks: [u8]) -> Bool {
  every n in 0..readers.size {
    readers[n].is_in(blocks) and every m in 0..n { readers[m].limit <= readers[n].start }
  }
}

// Its block is only used up at the end of its run.
spec fn Reader.is_right(self) -> Bool {
  @is_whole() and are_in_order(@remaining()) and (@at < @end or @unread().size == 0)
}

spec fn is_head_of(head: Head, readers: [Reader]) -> Bool {
  readers.get(head.reader) is some(reader)
    and reader.remaining().size > 0
    and reader.remaining()[0].south == head.south
}

// Whether there's one head for each reader that hasn't ended, and no other.
spec fn have_heads(readers: [Reader], heads: [Head]) -> Bool {
  (every reader in readers { reader.is_right() })
    and every head: Head { heads.count_of(head) == Int(is_head_of(head, readers)) }
}

proof fn first_of(reader: Reader, blocks: [u8]) {
  require reader.is_whole(), reader.is_in(blocks), reader.at < reader.end

  claim reader.remaining() == [reader.peek(blocks)] + rectangles_in(reader.unread()[record_bytes..])
}

proof fn none_is_further_south(readers: [Reader], south: Int) {
  require every reader in readers { reader.remaining().all(r => south <= r.south) }

  claim readers.flat_map(reader => reader.remaining()).all(r => south <= r.south)
}

proof fn first_head(merge: Merge) {
  require merge.is_right()

  spec heads = merge.heads.items()
  claim if heads.size == 0 { merge.remaining() == [] }
  claim if heads.size > 0 {
    is_head_of(heads[0], merge.readers) and merge.remaining().all(r => heads[0].south <= r.south)
  }

  prove every n in 0..merge.readers.size {
    if merge.readers[n].remaining().size > 0 {
      heads.size > 0 and heads[0].south <= merge.readers[n].remaining()[0].south
    }
  } by {
    head = Head { south: merge.readers[n].remaining()[0].south, reader: n }
    prove heads.count_of(head) == 1
    if heads.find(head) is some(at) { root_is_first(heads, at) }
  }

  if heads.size > 0 {
    prove heads.count_of(heads[0]) > 0
    none_is_further_south(merge.readers, heads[0].south)
  }
}

proof fn root_is_first(heads: [Head], at: Int) {
  require is_heap(heads, is_further_south), 0 <= at < heads.size

  claim heads[0].south <= heads[at].south

  if at > 0 { root_is_first(heads, (at - 1) / 2) }
}

proof fn took_first(before: Merge, now: Merge, number: Size, taken: Rectangle) {
  spec heads = before.heads.items()

  require before.is_right(), heads.size > 0, heads[0].reader == number, number < before.readers.size
  require now.readers.size == before.readers.size
  require every n in 0..now.readers.size {
    n == number or identical(now.readers[n], before.readers[n])
  }

  spec reader = now.readers[number]

  require before.readers[number].remaining() == [taken] + reader.remaining()
  require reader.is_whole(), reader.at < reader.end or reader.unread().size == 0
  require if reader.remaining().size == 0 {
    is_permutation(now.heads.items() + [heads[0]], heads)
  } else {
    is_permutation(
      now.heads.items(),
      heads.with_item_at(0, Head { south: reader.remaining()[0].south, reader: number }),
    )
  }

  claim have_heads(now.readers, now.heads.items())
  claim is_permutation([taken] + now.remaining(), before.remaining())

  prove heads.count_of(heads[0]) > 0
  prove reader.remaining() == before.readers[number].remaining()[1..]
  prove reader.is_right()
  (west, east) = (before.readers[..number], before.readers[number + 1..])
  prove identical(before.readers, west + [before.readers[number]] + east)
    and identical(now.readers, west + [reader] + east)
}
