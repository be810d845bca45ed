import ./code { code_of }
import ./engine { Engine, Entry, Landing, Region }
import ./model { Model, Step }

fn look_up_all(code: Code) -> List<Landing?> {
  Engine.look_up(Engine.encode(write(code).entries), 0, u32(code.size()))
}

test "the Rust lookup gives the model's answer at every instruction" (
  steps: List<Step>,
  seed: u64,
) {
  model = Model(steps)
  order = model.shuffled_order(seed)
  expect look_up_all(model.code(order)) == model.landings(order)
}

test "if nothing moves, the old writer's table gives the same answers" (steps: List<Step>) {
  model = Model(steps)
  code = model.code(model.old_order())
  encoded = Engine.write_with_old_writer(model.regions) else panic("every region is short")
  expect look_up_all(code) == Engine.look_up(encoded, 0, u32(code.size()))
}

test "a region is split when its middle moves away, and the parts that meet are merged" {
  region = Region { start: 0, end: 6, landing: Landing { handler: 6, depth: 1 } }
  landing = Landing { handler: 4, depth: 1 }
  expect write(code_of([2, 2, 2, 1], [0, 2, 3, 1], [region])).entries
    == [Entry { start: 0, length: 4, landing }, Entry { start: 5, length: 2, landing }]
}

test "blocks that are only too long together are all protected" {
  region = Region { start: 0, end: 80_001, landing: Landing { handler: 40_000, depth: 1 } }
  found = look_up_all(code_of([40_000, 1, 40_000, 1], [2, 0, 3, 1], [region]))
  landing: Landing? = Landing { handler: 80_001, depth: 1 }
  expect found[..80_000].all(each => each == landing) and found[80_000..] == [none, landing]
}
