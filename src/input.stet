// Reads a function's blocks, regions and new order from JSON, as README.md describes.
part input_spec, input_lemmas

import json { Json }
import ./code { Code, needs_dead_handler }
import ./engine { Address, Landing, Region, max_code_size }
import ./jumps { Blocks, Exit, Jump, growth }
import ./layout { Layout }
import ./nesting { is_innermost }

// `names` has the blocks' names, in the new order.
pub type Input { pub readonly code: Code, pub readonly names: List<Text> }
  claim @names.size == @code.layout.blocks.order.size

pub data Invalid { message: Text }

data Function is Json { blocks: List<Block>, regions: List<ListedRegion>, order: List<Text> }

data Block {
  name: Text,
  size: Address,
  falls: Bool = false,
  jumps_to: Text? = none,
  dead: Bool = false,
}

Block is Json { null_is_none = false }

data ListedRegion is Json { start: u32, end: u32, handler: u32, depth: u16 }
  where start <= end, "ends before it starts"

pub fn parse(source: [u8]) -> Input {
  claim if succeeds { describes(source, result) }

  // Every valid function is accepted, and no other is.
  claim every function: Function {
    if says(source, function) { succeeds == is_valid(function) }
  }

  claim never panics
  claim terminates

  function = json.decode_strict<Function>(source) catch e { fail Invalid { message: "{e}" } }
  read = function.code() catch e {
    message = match e {
      Invalid { message } => message
      code.Problem(:ends_outside(index)) => "regions[{index}] ends past the end of the code"
      code.Problem(:handler_outside(index)) =>
        "regions[{index}] has a handler past the end of the code"
      code.Problem(:handler_dead(index, block)) => {
        name = json.quote(function.blocks[block].name)
        "regions[{index}] protects live code, but its handler is in {name}, which is dead"
      }
      nesting.Crossing { first, second } =>
        "regions[{first}] and regions[{second}] overlap, but neither is inside the other"
    }

    fail Invalid { message }
  }

  Input { code: read, names: function.order }
}

fn Function.code(self) -> Code {
  claim succeeds == is_valid(self)
  claim if succeeds {
    has_blocks_of(result.layout, self)
      and has_exits_of(result.layout, self)
      and has_regions_of(result.nesting.regions, self)
  }

  // A refusal names a region that has that fault, by its index in the input.
  claim if fails code.Problem.ends_outside(index) {
    index < @regions.size and @regions[index].end > size_of(self)
  }

  claim if fails code.Problem.handler_outside(index) {
    index < @regions.size and @regions[index].handler >= size_of(self)
  }

  claim if fails code.Problem.handler_dead(index, block) {
    loses_handler(self, index) and block < @blocks.size
  }

  claim if fails nesting.Crossing { first, second } {
    first < @regions.size and second < @regions.size and crosses(@regions[first], @regions[second])
  }

  regions = @regions.map(listed => {
    landing = Landing { handler: listed.handler, depth: listed.depth }
    Region { start: listed.start, end: listed.end, landing }
  })

  moved = @layout()
  proof loses_the_same_handlers(self, moved, regions)
  Code(moved, regions)
}

fn Function.layout(self) -> Layout {
  claim succeeds == has_valid_layout(self)
  claim if succeeds {
    has_blocks_of(result, self)
      and has_exits_of(result, self)
      and has_jumps_of(result, self)
      and result.old_size() == size_of(self)
  }

  claim if succeeds {
    result.blocks.handlers == @regions.map(region => region.handler)
  }

  indexes = @indexes_by_name()
  blocks = Blocks {
    sizes: @blocks.map(block => block.size),
    order: @order_as_indexes(indexes),
    dead: @dead_blocks(),
    exits: @exits(indexes),
    handlers: @regions.map(region => region.handler),
  }

  prove blocks.sizes.sum() == size_of(self)
  proof follows_the_same_rule(self, blocks)
  Layout(blocks) catch problem { fail invalid_layout(@blocks, problem) }
}

fn Function.indexes_by_name(self) -> Map<Str, Size> {
  claim fails == has_repeats(@blocks.map(block => block.name))
  claim if succeeds { is_index(result, @blocks) }

  var indexes = Map<Str, Size>()
  indexes.reserve(@blocks.size)
  for index, block in @blocks {
    invariant is_index(indexes, @blocks[..index])

    if indexes.has(block.name) {
      fail Invalid { message: "two blocks are named {json.quote(block.name)}" }
    }

    indexes[block.name] = index
  }

  indexes
}

fn Function.order_as_indexes(self, indexes: Map<Str, Size>) -> List<Size> {
  @order.map(name => indexes.get(name)
    else fail Invalid { message: "the order has {json.quote(name)}, which isn't a block" })
}

fn Function.dead_blocks(self) -> Set<Size> {
  claim every index: Size { result.has(index) == is_dead(self, index) }

  var dead = Set<Size>()
  for index, block in @blocks {
    if block.dead { dead.add(index) }
  }

  dead
}

// A dead block's exit is checked, and then left out with the block.
fn Function.exits(self, indexes: Map<Str, Size>) -> Map<Size, Exit> {
  proved require is_index(indexes, @blocks)
  claim succeeds == every index in 0..@blocks.size {
    has_valid_exit(self, index) and has_live_target(self, index)
  }

  claim if succeeds {
    every index: Size { result.get(index) == listed_exit(self, index) }
  }

  claim if succeeds {
    every index, exit in result {
      has_code(self, index)
        and has_code(self, exit.target())
        and (exit is :jumps(_) or index < exit.target())
    }
  }

  var exits = Map<Size, Exit>()
  for index in 0..@blocks.size {
    invariant every at: Size {
      exits.get(at) == if at < index { listed_exit(self, at) } else { none }
    }

    exit = @exit_of(index, indexes) else continue
    if @blocks[index].dead { continue }
    refuse_dead_target(@blocks, index, exit)
    exits[index] = exit
  }

  exits
}

fn Function.exit_of(self, index: Size, indexes: Map<Str, Size>) -> Exit? {
  proved require index < @blocks.size and is_index(indexes, @blocks)
  claim succeeds == has_valid_exit(self, index)
  claim if succeeds and not is_dead(self, index) { result == listed_exit(self, index) }
  claim if succeeds and result is some(exit) {
    @blocks[index].size > 0
      and exit.target() < @blocks.size
      and @blocks[exit.target()].size > 0
      and (exit is :jumps(_) or index < exit.target())
  }

  block = @blocks[index]
  if block.jumps_to is some(name) {
    if block.falls { fail invalid_block(block, "both falls and jumps") }
    if block.size == 0 { fail invalid_block(block, "is empty, so it can't jump") }
    target = indexes.get(name)
      else fail invalid_block(block, "jumps to {json.quote(name)}, which isn't a block")
    if @blocks[target].size == 0 {
      fail invalid_block(block, "jumps to {json.quote(name)}, which is empty")
    }

    return :jumps(target)
  }

  if not block.falls { return none }
  if block.size == 0 { fail invalid_block(block, "is empty, so it can't fall") }
  for next in index + 1..@blocks.size {
    if @blocks[next].size > 0 { return :falls(next) }
  }

  fail invalid_block(block, "falls, but no block after it has any code")
}

fn refuse_dead_target(blocks: [Block], index: Size, exit: Exit) {
  (verb, target) = match exit {
    :falls(target) => ("falls into", blocks[target])
    :jumps(target) => ("jumps to", blocks[target])
  }

  if target.dead {
    fail invalid_block(blocks[index], "{verb} {json.quote(target.name)}, which is dead")
  }
}

fn invalid_block(block: Block, fault: Str) -> Invalid {
  Invalid { message: "block {json.quote(block.name)} {fault}" }
}

fn invalid_layout(blocks: [Block], problem: layout.Problem) -> Invalid {
  message = match problem {
    :too_large => "the code has more than {max_code_size.with_commas()} instructions"
    :grows_too_large =>
      "with its added jumps, the code has more than {max_code_size.with_commas()} instructions"
    :repeated(block) => "the order has {json.quote(blocks[block].name)} twice"
    :left_out(block) => "the order leaves out {json.quote(blocks[block].name)}"
  }

  Invalid { message }
}
