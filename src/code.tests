fn code_with(end: u32, handler: u32) -> Code {
  Code(Layout([4, 2], [1, 0]), [Region { start: 1, end, landing: Landing { handler, depth: 3 } }])
}

test "a run ends at the edge of a block or a region, and has its handler's new address" {
  code = code_with(end: 5, handler: 5)
  landing = Landing { handler: 1, depth: 3 }
  expect code.run_from(0) == Run { end: 1, landing }
  expect code.run_from(1) == Run { end: 2, landing: none }
  expect code.run_from(2) == Run { end: 3, landing: none }
  expect code.run_from(3) == Run { end: 6, landing }
}

test "a region and its handler have to be inside the code" {
  expect code_with(end: 6, handler: 0).size() == 6
  expect code_with(end: 7, handler: 0) fails Problem.ends_outside(0)
  expect code_with(end: 6, handler: 6) fails Problem.handler_outside(0)
}
