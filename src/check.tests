import ./code { code_of }
import ./engine { Entry, Region }
import ./model { Model, Step }
import ./writer

const landing = Landing { handler: 0, depth: 1 }

test "it catches the old writer protecting a block that moved into a region" {
  // The region covers blocks 1 and 2, and block 3 comes between them.
  code = code_of([1, 2, 2, 1], [0, 1, 3, 2], [Region { start: 1, end: 5, landing }])
  encoded =
    Engine.write_with_old_writer([Region { start: 1, end: 6, landing }]) else panic("it fits")
  expect verify(code, encoded) fails Mismatch { address: 3, expected: none, found: some(_) }
  verify(code, Engine.encode(writer.write(code).entries))
}

test "it catches one missing instruction, at either end or at the edge of a batch" {
  size: u32 = batch_size + 2
  hole: u32 = each(0, batch_size - 1, batch_size, batch_size + 1)
  code = code_of([size], [0], [Region { start: 0, end: size, landing }])
  around = [Region { start: 0, end: hole, landing }, Region { start: hole + 1, end: size, landing }]
  encoded = Engine.encode(writer.write(code_of([size], [0], around)).entries)
  expect verify(code, encoded) fails Mismatch { address: hole, expected: landing, found: none }
}

test "it catches a wrong handler or a wrong depth" {
  code = code_of([2], [0], [Region { start: 1, end: 2, landing }])
  wrong = each(Landing { ..landing, handler: 1 }, Landing { ..landing, depth: 0 })
  expect verify(code, Engine.encode([
    Entry { start: 1, length: 1, landing: wrong },
  ])) fails Mismatch { address: 1, expected: landing, found: wrong }
}

test "it accepts the table for one order just where the model says that it suits another" (
  steps: List<Step>,
  seed: u64,
  other_seed: u64,
) {
  model = Model(steps)
  order = model.shuffled_order(seed)
  other = model.shuffled_order(other_seed)
  encoded = Engine.encode(writer.write(model.code(order)).entries)
  verify(model.code(order), encoded)
  if model.landings(order) == model.landings(other) {
    verify(model.code(other), encoded)
  } else {
    expect verify(model.code(other), encoded) fails Mismatch { .. }
  }
}
