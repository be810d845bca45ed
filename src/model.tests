// A plain model of the spec. It compiles a function a step at a time, notes on each instruction
// which `try` was the innermost, and then moves the instructions themselves.
import json
import random
import ./code { Code, code_of }
import ./engine { Entry, Landing, Region }

// There are few handlers and depths, so that different regions often share them.
pub type Few = u8 where it < 3

pub type Step =
  | emit(count: Few)
  | end_block
  | begin_try(handler: Few, depth: Few)
  | begin_any_try(handler: u8, depth: u16)  // Its handler can be any instruction.
  | end_try

// How a block ends. A block that isn't allowed to end in that way stops.
pub type Ending = stops | falls | jumps(pick: u8)

data Instruction { old_address: u32, landing: Landing? }
data OpenTry { start: u32, landing: Landing }

// `length` instructions of the final code that stand for one old one, or for none if it's a new
// jump.
data Piece { old_address: u32?, landing: Landing?, length: Int }

// `target` is the index of the block that it goes on to.
data Link { ending: Ending, target: Size }

pub type Model {
  blocks: List<List<Instruction>>,
  links: List<Link?>,
  dead: List<Size> = [],
  pub readonly regions: List<Region>,
}

// The blocks take their endings from the list, starting it again if it runs out.
pub fn Model.new(steps: [Step], endings: [Ending] = []) -> Model {
  size = 3 + steps.sum(step => if step is :emit(count) { Int(count) } else { 0 })

  // The usual handlers are the first three instructions, which each have a block of their own.
  var blocks =
    List.filled_by(3, at => List.filled(1, Instruction { old_address: u32(at), landing: none }))
  var block = List<Instruction>(), regions = List<Region>(), open = List<OpenTry>(), next: u32 = 3
  for step in steps {
    match step {
      :emit(count) => for _ in 0..count {
        block.push(Instruction { old_address: next, landing: open.last()?.landing })
        next += 1
      }
      :end_block => blocks.push(replace(edit block, []))
      :begin_try(handler, depth) =>
        open.push(OpenTry { start: next, landing: Landing { handler, depth } })
      :begin_any_try(handler, depth) =>
        open.push(OpenTry { start: next, landing: Landing { handler: u32(handler % size), depth } })
      :end_try => if open.pop() is some(done) {
        regions.push(Region { start: done.start, end: next, landing: done.landing })
      }
    }
  }

  for done in reverse open {
    regions.push(Region { start: done.start, end: next, landing: done.landing })
  }

  blocks.push(block)
  with_code =
    List<Size>.filled_by(blocks.size, index => index).filter(index => blocks[index].size > 0)
  links = List<Link?>.filled_by(blocks.size, index => {
    if endings.is_empty() or not with_code.has(index) { return none }
    ending = endings[index % endings.size]
    match ending {
      :stops => none
      :falls => Link { ending, target: try with_code.first_where(other => other > index) }
      :jumps(pick) => Link { ending, target: with_code[pick % with_code.size] }
    }
  })

  Model { blocks, links, regions }
}

// The same function, with one more of its blocks marked as dead.
pub fn Model.with_dead(self, pick: u8) -> Model {
  Model { ..self, dead: @dead + [pick % @blocks.size] }
}

pub fn Model.old_order(self) -> List<Size> { List<Size>.filled_by(@blocks.size, index => index) }

pub fn Model.shuffled_order(self, seed: u64) -> List<Size> {
  var order = @old_order(), rng = random.new(seed)
  rng.shuffle(edit order)
  order
}

// A block's final code in this order, with each old instruction stretched into `scale` of them.
fn Model.pieces(self, order: [Size], index: Size, scale: u32) -> List<Piece> {
  if @dead.has(index) { return [] }
  var pieces = @blocks[index].map(each => Piece {
    old_address: each.old_address,
    landing: each.landing,
    length: scale,
  })

  link = @links[index] else return pieces
  position = order.find(index) else panic("it was left out")
  follower =
    order[position + 1..].first_where(other => @blocks[other].size > 0 and not @dead.has(other))
  last = pieces.size - 1
  if link.ending is :falls and follower != link.target {
    pieces.push(Piece { old_address: none, landing: pieces[last].landing, length: 1 })
  }

  // Once it's stretched, a handler is the first of its instructions, and the jump is the last.
  is_handler =
    scale == 1 and @regions.any(region => region.landing.handler == pieces[last].old_address)
  if link.ending is :jumps(_) and follower == link.target and not is_handler {
    pieces[last].length -= 1
    if pieces[last].length == 0 { _ = pieces.pop() }
  }

  pieces
}

fn length_of(pieces: [Piece]) -> Int { pieces.sum(piece => piece.length) }

// True if the final code would go on to a block that's left out, or send an error to one.
pub fn Model.needs_dead_code(self, order: [Size], scale: u32) -> Bool {
  left_out = @dead.flat_map(index => @blocks[index].map(each => each.old_address))
  order.filter(index => not @dead.has(index)).any(index => {
    if @links[index] is some(link) and @dead.has(link.target) { return true }
    @pieces(order, index, scale)
      .any(piece => piece.landing is some(landing) and left_out.has(landing.handler))
  })
}

// All of the final code, with its handlers in final addresses.
fn Model.moved(self, order: [Size], scale: u32) -> List<Piece> {
  moved = order.flat_map(index => @pieces(order, index, scale))
  moved.map(piece => Piece {
    ..piece,
    landing: piece.landing.map(landing => {
      handler =
        moved.find_where(each => each.old_address == landing.handler) else panic("it was lost")
      Landing { handler: u32(length_of(moved[..handler])), depth: landing.depth }
    }),
  })
}

// Where an error goes at each instruction, once the blocks are in this order.
pub fn Model.landings(self, order: [Size]) -> List<Landing?> {
  @moved(order, 1).map(piece => piece.landing)
}

// What --layout prints.
pub fn Model.layout_lines(self, order: [Size], scale: u32) -> Text {
  var starts = List.filled(@blocks.size, 0), next = 0
  for index in order {
    starts[index] = next
    next += length_of(@pieces(order, index, scale))
  }

  var lines = ""
  for index in order {
    size = length_of(@pieces(order, index, scale))
    lines.add("block \"b{index}\" {starts[index]}..{starts[index] + size}")
    if @dead.has(index) {
      lines.add(", left out")
    } else if @links[index] is some(link) {
      growth = size - @blocks[index].size * scale
      if growth > 0 { lines.add(", jump added to {starts[link.target]}") }
      if growth < 0 { lines.add(", jump dropped") }
      if growth == 0 and link.ending is :jumps(_) {
        lines.add(", jump kept to {starts[link.target]}")
      }
    }

    lines.add("\n")
  }

  lines
}

// The same function, as the real program takes it. Only `source` can say how its blocks end, or
// that they're dead.
pub fn Model.code(self, order: [Size]) -> Code {
  require @dead.is_empty() and every link in @links { link is none }

  code_of(@blocks.map(block => block.size), order, @regions)
}

// The same function as a user would write it, with each instruction stretched into `scale` of them.
// The seed mixes up the regions, but those with the same range stay in order, as the inner is
// first.
pub fn Model.source(self, order: [Size], scale: u32, seed: u64) -> Text {
  blocks = List.filled_by(@blocks.size, index => {
    var block = json.object().put("name", "b{index}").put("size", @blocks[index].size * scale)
    if @dead.has(index) { block = block.put("dead", true) }
    link = @links[index] else return block.finish()
    if link.ending is :falls { return block.put("falls", true).finish() }
    block.put("jumps_to", "b{link.target}").finish()
  })

  mixed = @regions.sorted_by(region => {
    var rng = random.new(seed +% u64(region.start) *% 1000 +% u64(region.end))
    rng.below(1000)
  })

  regions = mixed.map(
    region => json.object()
      .put("start", region.start * scale)
      .put("end", region.end * scale)
      .put("handler", region.landing.handler * scale)
      .put("depth", region.landing.depth)
      .finish()
  )
  names = json.encode(order.map(index => "b{index}"))
  `{"blocks": [`
    + blocks.join(",")
    + `], "regions": [`
    + regions.join(",")
    + `], "order": `
    + names
    + "}"
}

// The table for that source: each run of instructions with one landing, cut every 65,535.
pub fn Model.entries(self, order: [Size], scale: u32) -> List<Entry> {
  var entries = List<Entry>(), start = 0
  for run in @moved(order, scale).chunks_by(piece => piece.landing) {
    end = start + length_of(run)
    if run[0].landing is some(landing) {
      for at in start..end by 65_535 {
        entries.push(Entry { start: u32(at), length: u16(min(end - at, 65_535)), landing })
      }
    }

    start = end
  }

  entries
}
