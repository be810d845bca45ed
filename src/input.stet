// Reads a function's blocks, regions and new order from JSON, as README.md describes.
import json { Json }
import ./code { Code, needs_dead_handler }
import ./engine { Address, Landing, Region, max_code_size }
import ./jumps { Blocks, Exit, Jump, growth }
import ./layout { Layout }
import ./nesting { is_innermost }

// `names` has the blocks' names, in the new order.
pub type Input { pub readonly code: Code, pub readonly names: List<Text> }
  claim @names.size == @code.layout.blocks.order.size

pub data Invalid { message: Text }

data Function is Json { blocks: List<Block>, regions: List<ListedRegion>, order: List<Text> }

data Block {
  name: Text,
  size: Address,
  falls: Bool = false,
  jumps_to: Text? = none,
  dead: Bool = false,
}

Block is Json { null_is_none = false }

data ListedRegion is Json { start: u32, end: u32, handler: u32, depth: u16 }
  where start <= end, "ends before it starts"

// True if the source is JSON for this function.
spec fn says(source: [u8], function: Function) -> Bool {
  is_utf8(json.unmarked(source)) and json.means_strictly(json.unmarked(source), function)
}

spec fn is_dead(function: Function, index: Int) -> Bool {
  function.blocks.get(index) is some(block) and block.dead
}

spec fn has_code(function: Function, index: Int) -> Bool {
  function.blocks.get(index) is some(block) and block.size > 0 and not block.dead
}

spec fn has_blocks_of(layout: Layout, function: Function) -> Bool {
  layout.blocks.sizes.size == function.blocks.size
    and layout.blocks.order.size == function.order.size
    and every index, block in function.blocks { layout.blocks.sizes[index] == block.size }
    and every index: Size { layout.blocks.dead.has(index) == is_dead(function, index) }
    and every position, name in function.order {
      function.blocks.get(layout.blocks.order[position]) is some(block) and block.name == name
    }
}

spec fn index_of(function: Function, name: Str) -> Size? {
  function.blocks.find_where(block => block.name == name)
}

// A live block jumps to the one that it names, or falls into the next one that isn't empty.
spec fn listed_exit(function: Function, index: Size) -> Exit? {
  opaque
  block = try function.blocks.get(index)
  if block.dead { return none }
  if block.jumps_to is some(name) { return :jumps(try index_of(function, name)) }
  if not block.falls { return none }
  :falls(index + 1 + try function.blocks[index + 1..].find_where(next => next.size > 0))
}

spec fn has_exits_of(layout: Layout, function: Function) -> Bool {
  every index: Size {
    layout.blocks.exits.get(index) == listed_exit(function, index)
  }
}

spec fn has_regions_of(regions: [Region], function: Function) -> Bool {
  regions.size == function.regions.size and every index, listed in function.regions {
    regions[index].start == listed.start
      and regions[index].end == listed.end
      and regions[index].landing.handler == listed.handler
      and regions[index].landing.depth == listed.depth
  }
}

// True if the input has just the blocks, exits, order and regions that the source lists, each with
// the same numbers and at the same index.
pub spec fn describes(source: [u8], input: Input) -> Bool {
  any function: Function {
    says(source, function)
      and input.names == function.order
      and has_blocks_of(input.code.layout, function)
      and has_exits_of(input.code.layout, function)
      and has_regions_of(input.code.nesting.regions, function)
  }
}

spec fn size_of(function: Function) -> Int { function.blocks.sum(block => block.size) }

spec fn has_repeats(names: [Text]) -> Bool {
  any second in 0..names.size {
    any first in 0..second { names[first] == names[second] }
  }
}

// True if the blocks fit in 32-bit addresses, and the order has each one's name just once.
spec fn has_valid_blocks(function: Function) -> Bool {
  names = function.blocks.map(block => block.name)
  size_of(function) <= 4_294_967_295
    and not has_repeats(names)
    and not has_repeats(function.order)
    and every name in function.order { names.has(name) }
    and every name in names { function.order.has(name) }
}

// True if the block does at most one of falling and jumping, and only from code to code.
spec fn has_valid_exit(function: Function, index: Int) -> Bool {
  opaque
  blocks = function.blocks
  block = blocks.get(index) else return false
  if block.jumps_to is some(name) {
    not block.falls
      and block.size > 0
      and any target in blocks { target.name == name and target.size > 0 }
  } else {
    not block.falls
      or (block.size > 0 and any next in index + 1..blocks.size { blocks[next].size > 0 })
  }
}

// True unless the block is live and goes on to one that's dead.
spec fn has_live_target(function: Function, index: Size) -> Bool {
  exit = listed_exit(function, index) else return true
  not is_dead(function, exit.target())
}

// What this order does at the end of a block.
spec fn jump_of(function: Function, index: Int) -> Jump? {
  blocks = Blocks {
    sizes: function.blocks.map(block => block.size),
    order: function.order.map(name => index_of(function, name) else 0),
    dead: function.dead_blocks(),
    exits: Map(),  // The rule for one block doesn't read the others' exits.
    handlers: function.regions.map(region => region.handler),
  }

  exit = if Size.of(index) is some(block) { listed_exit(function, block) } else { none }
  blocks.jump_for(index, exit)
}

// The size of the live code, with the jumps that this order adds and without those that it drops.
spec fn final_size_of(function: Function) -> Int {
  opaque
  sizes = function.blocks.map(block => block.size)
  range_list(0, sizes.size).sum(index => {
    if is_dead(function, index) { return 0 }
    (sizes.get(index) else 0) + growth(jump_of(function, index))
  })
}

spec fn has_valid_layout(function: Function) -> Bool {
  has_valid_blocks(function)
    and every index in 0..function.blocks.size {
      has_valid_exit(function, index) and has_live_target(function, index)
    }
    and final_size_of(function) <= 4_294_967_295
}

spec fn crosses(first: ListedRegion, second: ListedRegion) -> Bool {
  first.start < second.start < first.end < second.end
}

// True if each region and its handler are inside the code, and no two regions cross.
spec fn has_valid_regions(function: Function) -> Bool {
  every region in function.regions {
    region.end <= size_of(function)
      and region.handler < size_of(function)
      and every other in function.regions { not crosses(region, other) }
  }
}

spec fn old_start_of(function: Function, index: Int) -> Int {
  sizes = function.blocks.map(block => block.size)
  if 0 <= index <= sizes.size { sizes[..index].sum() } else { 0 }
}

spec fn is_dead_code(function: Function, address: Int) -> Bool {
  opaque
  any index in 0..function.blocks.size {
    is_dead(function, index)
      and old_start_of(function, index) <= address < old_start_of(function, index + 1)
  }
}

spec fn is_dropped_jump(function: Function, address: Int) -> Bool {
  opaque
  any index in 0..function.blocks.size {
    jump_of(function, index) is some(:dropped) and address == old_start_of(function, index + 1) - 1
  }
}

spec fn regions_of(function: Function) -> [Region] {
  function.regions.map(listed => Region {
    start: listed.start,
    end: listed.end,
    landing: Landing { handler: listed.handler, depth: listed.depth },
  })
}

// True if the region's handler is dead, though it's the innermost at an instruction that's kept.
spec fn loses_handler(function: Function, index: Int) -> Bool {
  opaque
  region = function.regions.get(index) else return false
  is_dead_code(function, region.handler) and any address in region.start..region.end {
    address < size_of(function)
      and not is_dead_code(function, address)
      and not is_dropped_jump(function, address)
      and is_innermost(regions_of(function), address, index)
  }
}

spec fn is_valid(function: Function) -> Bool {
  has_valid_layout(function)
    and has_valid_regions(function)
    and every index in 0..function.regions.size { not loses_handler(function, index) }
}

pub fn parse(source: [u8]) -> Input {
  claim if succeeds { describes(source, result) }

  // Every valid function is accepted, and no other is.
  claim every function: Function {
    if says(source, function) { succeeds == is_valid(function) }
  }

  claim never panics
  claim terminates

  function = json.decode_strict<Function>(source) catch e { fail Invalid { message: "{e}" } }
  read = function.code() catch e {
    message = match e {
      Invalid { message } => message
      code.Problem(:ends_outside(index)) => "regions[{index}] ends past the end of the code"
      code.Problem(:handler_outside(index)) =>
        "regions[{index}] has a handler past the end of the code"
      code.Problem(:handler_dead(index, block)) => {
        name = json.quote(function.blocks[block].name)
        "regions[{index}] protects live code, but its handler is in {name}, which is dead"
      }
      nesting.Crossing { first, second } =>
        "regions[{first}] and regions[{second}] overlap, but neither is inside the other"
    }

    fail Invalid { message }
  }

  Input { code: read, names: function.order }
}

fn Function.code(self) -> Code {
  claim succeeds == is_valid(self)
  claim if succeeds {
    has_blocks_of(result.layout, self)
      and has_exits_of(result.layout, self)
      and has_regions_of(result.nesting.regions, self)
  }

  // A refusal names a region that has that fault, by its index in the input.
  claim if fails code.Problem.ends_outside(index) {
    index < @regions.size and @regions[index].end > size_of(self)
  }

  claim if fails code.Problem.handler_outside(index) {
    index < @regions.size and @regions[index].handler >= size_of(self)
  }

  claim if fails code.Problem.handler_dead(index, block) {
    loses_handler(self, index) and block < @blocks.size
  }

  claim if fails nesting.Crossing { first, second } {
    first < @regions.size and second < @regions.size and crosses(@regions[first], @regions[second])
  }

  regions = @regions.map(listed => {
    landing = Landing { handler: listed.handler, depth: listed.depth }
    Region { start: listed.start, end: listed.end, landing }
  })

  moved = @layout()
  proof loses_the_same_handlers(self, moved, regions)
  Code(moved, regions)
}

spec fn has_jumps_of(layout: Layout, function: Function) -> Bool {
  opaque
  every index: Size { layout.jumps.get(index) == jump_of(function, index) }
}

proof fn loses_the_same_handlers(function: Function, layout: Layout, regions: [Region]) {
  require has_blocks_of(layout, function), has_jumps_of(layout, function)
  require regions == regions_of(function)
  claim every index: Int {
    needs_dead_handler(layout, regions, index) == loses_handler(function, index)
  }

  prove layout.blocks.sizes == function.blocks.map(block => block.size)
  prove layout.old_size() == size_of(function)
  prove every index, start in layout.old_starts { start == old_start_of(function, index) }
  prove every address: Int {
    layout.is_dead_code(address) == is_dead_code(function, address)
  }

  prove every address: Int {
    layout.is_dropped_jump(address) == is_dropped_jump(function, address)
  }
}

fn Function.layout(self) -> Layout {
  claim succeeds == has_valid_layout(self)
  claim if succeeds {
    has_blocks_of(result, self)
      and has_exits_of(result, self)
      and has_jumps_of(result, self)
      and result.old_size() == size_of(self)
  }

  claim if succeeds {
    result.blocks.handlers == @regions.map(region => region.handler)
  }

  var indexes = Map<Str, Size>()
  indexes.reserve(@blocks.size)
  for index, block in @blocks {
    invariant every name, at in indexes { at < index and @blocks[at].name == name }
    invariant every at in 0..index { indexes.get(@blocks[at].name) == at }

    if indexes.has(block.name) {
      fail Invalid { message: "two blocks are named {json.quote(block.name)}" }
    }

    indexes[block.name] = index
  }

  order = @order.map(name => indexes.get(name)
    else fail Invalid { message: "the order has {json.quote(name)}, which isn't a block" })
  sizes = @blocks.map(block => block.size)
  prove sizes.sum() == size_of(self)
  blocks = Blocks {
    sizes,
    order,
    dead: @dead_blocks(),
    exits: @exits(indexes),
    handlers: @regions.map(region => region.handler),
  }

  proof follows_the_same_rule(self, blocks)
  Layout(blocks) catch problem {
    message = match problem {
      :too_large => "the code has more than {max_code_size.with_commas()} instructions"
      :grows_too_large =>
        "with its added jumps, the code has more than {max_code_size.with_commas()} instructions"
      :repeated(block) => "the order has {json.quote(@blocks[block].name)} twice"
      :left_out(block) => "the order leaves out {json.quote(@blocks[block].name)}"
    }

    fail Invalid { message }
  }
}

fn Function.dead_blocks(self) -> Set<Size> {
  claim every index: Size { result.has(index) == is_dead(self, index) }

  var dead = Set<Size>()
  for index, block in @blocks {
    if block.dead { dead.add(index) }
  }

  dead
}

proof fn follows_the_same_rule(function: Function, blocks: Blocks) {
  require blocks.sizes == function.blocks.map(block => block.size)
  require identical(blocks.dead, function.dead_blocks())
  require blocks.order == function.order.map(name => index_of(function, name) else 0)
  require blocks.handlers == function.regions.map(region => region.handler)
  require every index: Size { blocks.exits.get(index) == listed_exit(function, index) }
  claim every index: Size { blocks.right_jump(index) == jump_of(function, index) }
  claim blocks.right_code_size() == final_size_of(function)
}

// True if the map has each block's index by its name, and nothing else.
spec fn is_index(indexes: Map<Str, Size>, blocks: [Block]) -> Bool {
  every name, at in indexes { at < blocks.size and blocks[at].name == name }
    and every at, block in blocks { indexes.get(block.name) == at }
}

// A dead block's exit is checked, and then left out with the block.
fn Function.exits(self, indexes: Map<Str, Size>) -> Map<Size, Exit> {
  proved require is_index(indexes, @blocks)
  claim succeeds == every index in 0..@blocks.size {
    has_valid_exit(self, index) and has_live_target(self, index)
  }

  claim if succeeds {
    every index: Size { result.get(index) == listed_exit(self, index) }
  }

  claim if succeeds {
    every index, exit in result {
      has_code(self, index)
        and has_code(self, exit.target())
        and (exit is :jumps(_) or index < exit.target())
    }
  }

  var exits = Map<Size, Exit>()
  for index in 0..@blocks.size {
    invariant every at: Size {
      exits.get(at) == if at < index { listed_exit(self, at) } else { none }
    }

    exit = @exit_of(index, indexes) else continue
    if @blocks[index].dead { continue }
    refuse_dead_target(@blocks, index, exit)
    exits[index] = exit
  }

  exits
}

fn Function.exit_of(self, index: Size, indexes: Map<Str, Size>) -> Exit? {
  proved require index < @blocks.size and is_index(indexes, @blocks)
  claim succeeds == has_valid_exit(self, index)
  claim if succeeds and not is_dead(self, index) { result == listed_exit(self, index) }
  claim if succeeds and result is some(exit) {
    @blocks[index].size > 0
      and exit.target() < @blocks.size
      and @blocks[exit.target()].size > 0
      and (exit is :jumps(_) or index < exit.target())
  }

  block = @blocks[index]
  if block.jumps_to is some(name) {
    if block.falls { fail invalid_block(block, "both falls and jumps") }
    if block.size == 0 { fail invalid_block(block, "is empty, so it can't jump") }
    target = indexes.get(name)
      else fail invalid_block(block, "jumps to {json.quote(name)}, which isn't a block")
    if @blocks[target].size == 0 {
      fail invalid_block(block, "jumps to {json.quote(name)}, which is empty")
    }

    return :jumps(target)
  }

  if not block.falls { return none }
  if block.size == 0 { fail invalid_block(block, "is empty, so it can't fall") }
  for next in index + 1..@blocks.size {
    if @blocks[next].size > 0 { return :falls(next) }
  }

  fail invalid_block(block, "falls, but no block after it has any code")
}

fn refuse_dead_target(blocks: [Block], index: Size, exit: Exit) {
  (verb, target) = match exit {
    :falls(target) => ("falls into", blocks[target])
    :jumps(target) => ("jumps to", blocks[target])
  }

  if target.dead {
    fail invalid_block(blocks[index], "{verb} {json.quote(target.name)}, which is dead")
  }
}

fn invalid_block(block: Block, fault: Str) -> Invalid {
  Invalid { message: "block {json.quote(block.name)} {fault}" }
}
