fn nest(ranges: [(u32, u32)]) -> Nesting {
  landing = Landing { handler: 0, depth: 0 }
  Nesting(ranges.map(((start, end)) => Region { start, end, landing }))
}

// Draws the first eight addresses, each as the index of its innermost region or a dot.
fn picture(ranges: [(u32, u32)]) -> Text {
  nesting = nest(ranges)
  var drawn = ""
  for address in 0..8 {
    drawn.add(if nesting.stretch_at(address).region is some(index) { "{index}" } else { "." })
  }

  drawn
}

test "an outer region resumes after an inner one, whichever is listed first" {
  expect picture([(1, 7), (3, 5)]) == ".001100."
  expect picture([(3, 5), (1, 7)]) == ".110011."
}

test "regions may share a start or an end, or touch" {
  expect picture([(0, 6), (0, 2), (4, 6), (6, 8)]) == "11002233"
}

test "of two regions with the same range, the first is the inner one" {
  expect picture([(2, 4), (2, 4), (2, 4)]) == "..00...."
}

test "no regions, or empty ones, protect nothing" {
  expect picture([]) == "........"
  expect picture([(0, 0), (3, 3), (2, 5), (5, 5)]) == "..222..."
}

test "regions that cross are refused" {
  expect nest([(3, 7), (0, 8), (1, 4)]) fails Crossing { first: 2, second: 0 }
}

test "a region may reach the last address" {
  expect nest([(5, 0xffff_ffff)]).stretch_at(0xffff_fffe)
    == Stretch { start: 5, end: 0xffff_ffff, region: 0 }
}
