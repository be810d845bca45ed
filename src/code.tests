import ./jumps { Exit }
import ./layout { layout_of }

pub fn code_of(
  sizes: [Address],
  order: [Size],
  regions: [Region],
  exits: List<(Size, Exit)> = [],
  dead: [Size] = [],
) -> Code {
  handlers = regions.map(region => region.landing.handler)
  Code(layout_of(sizes, order, exits, handlers, dead), regions)
}

fn code_with(end: u32, handler: u32) -> Code {
  code_of([4, 2], [1, 0], [Region { start: 1, end, landing: Landing { handler, depth: 3 } }])
}

test "a run ends at the edge of a block or a region, and has its handler's new address" {
  code = code_with(end: 5, handler: 5)
  landing = Landing { handler: 1, depth: 3 }
  expect code.run_from(0) == Run { end: 1, landing }
  expect code.run_from(1) == Run { end: 2, landing: none }
  expect code.run_from(2) == Run { end: 3, landing: none }
  expect code.run_from(3) == Run { end: 6, landing }
}

test "a region and its handler have to be inside the code" {
  expect code_with(end: 6, handler: 0).size() == 6
  expect code_with(end: 7, handler: 0) fails Problem.ends_outside(0)
  expect code_with(end: 6, handler: 6) fails Problem.handler_outside(0)
}

// Instructions 2 and 3 are dead, so the jump at 1 is dropped, unless it's a handler. Each region is
// its start, its end and its handler.
fn with_dead_block(listed: [(u32, u32, u32)]) -> Code {
  regions = listed.map(((start, end, handler)) => Region {
    start,
    end,
    landing: Landing { handler, depth: 0 },
  })

  code_of([2, 2, 3], [0, 1, 2], regions, exits: [(0, :jumps(2))], dead: [1])
}

test "an instruction that's kept can't have a dead handler, even inside another region" {
  handler: u32 = each(2, 3)
  expect with_dead_block([(0, 1, handler)]) fails Problem.handler_dead(0, 1)
  expect with_dead_block([(0, 7, 6), (2, 5, handler)]) fails Problem.handler_dead(1, 1)
  expect with_dead_block([(4, 7, handler), (4, 6, 0)]) fails Problem.handler_dead(0, 1)
  expect with_dead_block([(4, 7, handler), (4, 7, 0)]) fails Problem.handler_dead(0, 1)
}

test "a handler may be dead if its region gets no entry" {
  expect with_dead_block([(5, 5, 2)]).size() == 4
  expect with_dead_block([(2, 4, 2)]).size() == 4
  expect with_dead_block([(1, 4, 2)]).size() == 4
  expect with_dead_block([(4, 7, 0), (4, 7, 2)]).size() == 4
  expect with_dead_block([(0, 7, 2), (0, 1, 4), (4, 7, 0)]).size() == 4
}

test "a region that covers only dead code still keeps the jump that's its handler" {
  expect with_dead_block([(2, 4, 1)]).size() == 5
  expect with_dead_block([(2, 4, 1), (1, 4, 2)]) fails Problem.handler_dead(1, 1)
}
