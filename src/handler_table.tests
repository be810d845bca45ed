const landing = Landing { handler: 7, depth: 1 }

// Returns the start and length of each entry, after protecting each start..end in turn.
fn spans_of(ranges: [(Address, Address, Landing)]) -> List<(Int, Int)> {
  var built = Table.new()
  for (start, end, target) in ranges { built.protect(start, end, target) }
  built.entries.map(entry => (Int(entry.start), Int(entry.length)))
}

test "a range too long for its field is split with no gap" {
  expect spans_of([(3, 65_538, landing)]) == [(3, 65_535)]
  expect spans_of([(3, 65_539, landing)]) == [(3, 65_535), (65_538, 1)]
  expect spans_of([(0, 131_070, landing)]) == [(0, 65_535), (65_535, 65_535)]
}

test "the longest range ends at the last address" {
  spans = spans_of([(0, 0xffff_ffff, landing)])
  expect spans.size == 65_537 and spans.last() == (0xffff_0000, 65_535)
}

test "neighbors merge only when both their handler and their depth agree" {
  expect spans_of([(0, 2, landing), (2, 5, landing)]) == [(0, 5)]
  expect spans_of([(0, 2, landing), (2, 5, Landing { ..landing, depth: 2 })]) == [(0, 2), (2, 3)]
  expect spans_of([(0, 2, landing), (2, 5, Landing { ..landing, handler: 8 })]) == [(0, 2), (2, 3)]
}

test "ranges don't merge across an unprotected instruction" {
  expect spans_of([(0, 2, landing), (3, 5, landing)]) == [(0, 2), (3, 2)]
}

test "a merge doesn't overflow the length field" {
  expect spans_of([(0, 40_000, landing), (40_000, 80_000, landing)])
    == [(0, 65_535), (65_535, 14_465)]
  expect spans_of([(0, 65_535, landing), (65_535, 65_536, landing)]) == [(0, 65_535), (65_535, 1)]
}
