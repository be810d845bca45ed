// A plain model of the spec. It compiles a function a step at a time, notes on each instruction
// which `try` was the innermost, and then moves the instructions themselves.
import json
import random
import ./code { Code }
import ./engine { Address, Entry, Landing, Region }
import ./layout { Block, Layout }

// There are few handlers and depths, so that different regions often share them.
pub type Few = u8 where it < 3

pub type Step =
  | emit(count: Few)
  | end_block
  | begin_try(handler: Few, depth: Few)
  | begin_any_try(handler: u8, depth: u16)  // Its handler can be any instruction.
  | end_try

data Instruction { old_address: u32, landing: Landing? }
data OpenTry { start: u32, landing: Landing }

pub type Model { blocks: List<List<Instruction>>, pub readonly regions: List<Region> }

pub fn Model.new(steps: [Step]) -> Model {
  size = 3 + steps.sum(step => if step is :emit(count) { Int(count) } else { 0 })

  // The usual handlers are the first three instructions, which each have a block of their own.
  var blocks =
    List.filled_by(3, at => List.filled(1, Instruction { old_address: u32(at), landing: none }))
  var block = List<Instruction>(), regions = List<Region>(), open = List<OpenTry>(), next: u32 = 3
  for step in steps {
    match step {
      :emit(count) => for _ in 0..count {
        block.push(Instruction { old_address: next, landing: open.last()?.landing })
        next += 1
      }
      :end_block => blocks.push(replace(edit block, []))
      :begin_try(handler, depth) =>
        open.push(OpenTry { start: next, landing: Landing { handler, depth } })
      :begin_any_try(handler, depth) =>
        open.push(OpenTry { start: next, landing: Landing { handler: u32(handler % size), depth } })
      :end_try => if open.pop() is some(done) {
        regions.push(Region { start: done.start, end: next, landing: done.landing })
      }
    }
  }

  for done in reverse open {
    regions.push(Region { start: done.start, end: next, landing: done.landing })
  }

  blocks.push(block)
  Model { blocks, regions }
}

pub fn Model.old_order(self) -> List<Size> { List<Size>.filled_by(@blocks.size, index => index) }

pub fn Model.shuffled_order(self, seed: u64) -> List<Size> {
  var order = @old_order(), rng = random.new(seed)
  rng.shuffle(edit order)
  order
}

// Where an error goes at each instruction, once the blocks are in this order.
pub fn Model.landings(self, order: [Size]) -> List<Landing?> {
  moved = order.flat_map(index => @blocks[index])
  moved.map(instruction => instruction.landing.map(landing => {
    handler =
      moved.find_where(each => each.old_address == landing.handler) else panic("it was lost")
    Landing { handler: u32(handler), depth: landing.depth }
  }))
}

// A layout of blocks that have these sizes, for tests in which nothing else about them matters.
pub fn plain_layout(sizes: [Address], order: [Size]) -> Layout {
  Layout(List.filled_by(sizes.size, index => Block { name: "b{index}", size: sizes[index] }), order)
}

// The same function, as the real program takes it.
pub fn Model.code(self, order: [Size]) -> Code {
  Code(plain_layout(@blocks.map(block => block.size), order), @regions)
}

// The same function as a user would write it, with each instruction stretched into `scale` of them.
// The seed mixes up the regions, but those with the same range stay in order, as the inner is
// first.
pub fn Model.source(self, order: [Size], scale: u32, seed: u64) -> Text {
  blocks = List.filled_by(@blocks.size, index => {
    json.object().put("name", "b{index}").put("size", @blocks[index].size * scale).finish()
  })

  mixed = @regions.sorted_by(region => {
    var rng = random.new(seed +% u64(region.start) *% 1000 +% u64(region.end))
    rng.below(1000)
  })

  regions = mixed.map(
    region => json.object()
      .put("start", region.start * scale)
      .put("end", region.end * scale)
      .put("handler", region.landing.handler * scale)
      .put("depth", region.landing.depth)
      .finish()
  )
  names = json.encode(order.map(index => "b{index}"))
  `{"blocks": [`
    + blocks.join(",")
    + `], "regions": [`
    + regions.join(",")
    + `], "order": `
    + names
    + "}"
}

// The table for that source: each run of instructions with one landing, cut every 65,535.
pub fn Model.entries(self, order: [Size], scale: u32) -> List<Entry> {
  var entries = List<Entry>(), start = 0
  for run in @landings(order).chunks_by(landing => landing) {
    end = start + run.size * scale
    if run[0] is some(found) {
      landing = Landing { handler: found.handler * scale, depth: found.depth }
      for at in start..end by 65_535 {
        entries.push(Entry { start: u32(at), length: u16(min(end - at, 65_535)), landing })
      }
    }

    start = end
  }

  entries
}
