fn entry_with(positions: [Size], pages: Size) -> Entry {
  var entry = Entry(Edition { number: 1, size: pages * 3072, digest: 0 })
  for slot, position in positions { entry.place(position, slot) }
  entry
}

fn runs(entry: Entry) -> List<(Size, Size)> { entry.gaps().map(gap => (gap.first, gap.last)) }

test "gaps at the start, in the middle and at the end" {
  expect runs(entry_with([6, 0, 2, 3], pages: 8)) == [(1, 1), (4, 5), (7, 8)]
  expect runs(entry_with([], pages: 1 << 40)) == [(1, 1 << 40)]
  expect runs(entry_with([], pages: 0)).is_empty()
}

test "an entry is whole if it has all its text" {
  expect entry_with([2, 1, 0], pages: 2).is_whole()
  expect entry_with([2, 1], pages: 2).is_whole()
  expect not entry_with([2, 0], pages: 2).is_whole()
}
