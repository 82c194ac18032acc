import system { FakeDisk }

with Fs, Disk, FileInfo, FileControl = FakeDisk.new()

type Which = Int where 0 <= it <= 1
type Few = Int where 1 <= it <= 9
type BlockEntries = Int where 1 <= it <= 3
type Step = add(list: Which, count: Few, height: Few) | advance(Few) | scan(Which) | drain(Which)

test "the lists agree with plain ones" (steps: List<Step>, block_entries: BlockEntries) {
  var lists = ActiveLists(".", 2, block_entries), model = List.filled(2, List<Entry>())
  var line = -20, added = 0
  for step in steps + [:scan(0), :scan(1)] {
    match step {
      :add(list, count, height) => for i in 0..count {
        entry = Entry { id: added, north: line + height + i % 3 }
        lists.add(list, entry, line)
        model[list].push(entry)
        added += 1
      }
      :advance(rows) => line += rows
      :scan(list) => {
        var seen = List<Int>(), visited: ProofOnly<List<Int>> = proof_only([])
        has_entries = lists.scan(list, line, edit visited, id => seen.push(id))
        expected = model[list].filter(entry => entry.north > line).map(entry => entry.id)
        expect seen.sorted() == expected
        expect has_entries == (expected.size > 0)
      }
      :drain(list) => {
        var seen = List<Int>(), visited: ProofOnly<List<Int>> = proof_only([])
        lists.drain(list, line, edit visited, id => seen.push(id))
        expect seen.sorted()
          == model[list].filter(entry => entry.north > line).map(entry => entry.id)
        model[list].clear()
      }
    }

    expect lists.lists.all(list => list.held <= 2 * block_entries)
    expect lists.file_size() <= added / block_entries * (8 + 16 * block_entries)
  }
}

test "a list spills only if the line crosses many of its entries" {
  var lists = ActiveLists(".", 1, 4)
  for line in 0..100 { lists.add(0, Entry { id: line, north: line + 4 }, line) }
  expect lists.file_size() == 0

  for line in 100..200 { lists.add(0, Entry { id: line, north: 1000 }, line) }
  expect lists.file_size() > 0
}
