fn expect_written_plainly(ids: [(u64, u64)]) {
  var pairs = Pairs(), text = List.filled(batch_pairs * max_pair_bytes, u8(0)), expected = ""
  for (parcel, work) in ids {
    pairs.add(parcel, work)
    expected.add("{parcel} {work}\n")
  }

  size = pairs.write(edit text)
  expect text[..size] == expected.bytes and pairs.size == 0
}

type Id = Int where it >= 0
type ShortId = Int where 0 <= it < 100_000_000

test "short ids are written as the library writes them" (ids: List<(ShortId, ShortId)>) {
  expect_written_plainly(ids.first_items(batch_pairs).map(((a, b)) => (u64(a), u64(b))))
}

test "so are any ids" (ids: List<(Id, Id)>) {
  expect_written_plainly(ids.first_items(batch_pairs).map(((a, b)) => (u64(a), u64(b))))
}

test "ids around each power of ten" {
  id = u64(Int(10).pow(each(0..19)) + each(-1, 0, 1))
  expect_written_plainly([(id, 0), (7, id)])
}

test "every group of four digits, in both halves" {
  for batch in 0..40 {
    expect_written_plainly(List.filled_by(250, i => {
      group = u64(250 * batch + i)
      (group * 10_000 + 9999, group * 10_000 + group)
    }))
  }
}

test "a full batch of the longest ids fits" {
  longest = u64(Int.max_value())
  expect_written_plainly(List.filled(batch_pairs, (longest, longest)))
}
