// What the claims in input.stet mean by a valid function, and by reading just what it lists.
part of input

// True if the source is JSON for this function.
spec fn says(source: [u8], function: Function) -> Bool {
  is_utf8(json.unmarked(source)) and json.means_strictly(json.unmarked(source), function)
}

spec fn is_dead(function: Function, index: Int) -> Bool {
  function.blocks.get(index) is some(block) and block.dead
}

spec fn has_code(function: Function, index: Int) -> Bool {
  function.blocks.get(index) is some(block) and block.size > 0 and not block.dead
}

spec fn has_blocks_of(layout: Layout, function: Function) -> Bool {
  layout.blocks.sizes.size == function.blocks.size
    and layout.blocks.order.size == function.order.size
    and every index, block in function.blocks { layout.blocks.sizes[index] == block.size }
    and every index: Size { layout.blocks.dead.has(index) == is_dead(function, index) }
    and every position, name in function.order {
      function.blocks.get(layout.blocks.order[position]) is some(block) and block.name == name
    }
}

// True if the map has each block's index by its name, and nothing else.
spec fn is_index(indexes: Map<Str, Size>, blocks: [Block]) -> Bool {
  every name, at in indexes { at < blocks.size and blocks[at].name == name }
    and every at, block in blocks { indexes.get(block.name) == at }
}

spec fn index_of(function: Function, name: Str) -> Size? {
  function.blocks.find_where(block => block.name == name)
}

// A live block jumps to the one that it names, or falls into the next one that isn't empty.
spec fn listed_exit(function: Function, index: Size) -> Exit? {
  opaque
  block = try function.blocks.get(index)
  if block.dead { return none }
  if block.jumps_to is some(name) { return :jumps(try index_of(function, name)) }
  if not block.falls { return none }
  :falls(index + 1 + try function.blocks[index + 1..].find_where(next => next.size > 0))
}

spec fn has_exits_of(layout: Layout, function: Function) -> Bool {
  every index: Size {
    layout.blocks.exits.get(index) == listed_exit(function, index)
  }
}

spec fn has_regions_of(regions: [Region], function: Function) -> Bool {
  regions.size == function.regions.size and every index, listed in function.regions {
    regions[index].start == listed.start
      and regions[index].end == listed.end
      and regions[index].landing.handler == listed.handler
      and regions[index].landing.depth == listed.depth
  }
}

// True if the input has just the blocks, exits, order and regions that the source lists, each with
// the same numbers and at the same index.
pub spec fn describes(source: [u8], input: Input) -> Bool {
  any function: Function {
    says(source, function)
      and input.names == function.order
      and has_blocks_of(input.code.layout, function)
      and has_exits_of(input.code.layout, function)
      and has_regions_of(input.code.nesting.regions, function)
  }
}

spec fn size_of(function: Function) -> Int { function.blocks.sum(block => block.size) }

spec fn has_repeats(names: [Text]) -> Bool {
  any second in 0..names.size {
    any first in 0..second { names[first] == names[second] }
  }
}

// True if the blocks fit in 32-bit addresses, and the order has each one's name just once.
spec fn has_valid_blocks(function: Function) -> Bool {
  names = function.blocks.map(block => block.name)
  size_of(function) <= 4_294_967_295
    and not has_repeats(names)
    and not has_repeats(function.order)
    and every name in function.order { names.has(name) }
    and every name in names { function.order.has(name) }
}

// True if the block does at most one of falling and jumping, and only from code to code.
spec fn has_valid_exit(function: Function, index: Int) -> Bool {
  opaque
  blocks = function.blocks
  block = blocks.get(index) else return false
  if block.jumps_to is some(name) {
    not block.falls
      and block.size > 0
      and any target in blocks { target.name == name and target.size > 0 }
  } else {
    not block.falls
      or (block.size > 0 and any next in index + 1..blocks.size { blocks[next].size > 0 })
  }
}

// True unless the block is live and goes on to one that's dead.
spec fn has_live_target(function: Function, index: Size) -> Bool {
  exit = listed_exit(function, index) else return true
  not is_dead(function, exit.target())
}

// What this order does at the end of a block.
spec fn jump_of(function: Function, index: Int) -> Jump? {
  blocks = Blocks {
    sizes: function.blocks.map(block => block.size),
    order: function.order.map(name => index_of(function, name) else 0),
    dead: function.dead_blocks(),
    exits: Map(),  // The rule for one block doesn't read the others' exits.
    handlers: function.regions.map(region => region.handler),
  }

  exit = if Size.of(index) is some(block) { listed_exit(function, block) } else { none }
  blocks.jump_for(index, exit)
}

spec fn has_jumps_of(layout: Layout, function: Function) -> Bool {
  opaque
  every index: Size { layout.jumps.get(index) == jump_of(function, index) }
}

// The size of the live code, with the jumps that this order adds and without those that it drops.
spec fn final_size_of(function: Function) -> Int {
  opaque
  sizes = function.blocks.map(block => block.size)
  range_list(0, sizes.size).sum(index => {
    if is_dead(function, index) { return 0 }
    (sizes.get(index) else 0) + growth(jump_of(function, index))
  })
}

spec fn has_valid_layout(function: Function) -> Bool {
  has_valid_blocks(function)
    and every index in 0..function.blocks.size {
      has_valid_exit(function, index) and has_live_target(function, index)
    }
    and final_size_of(function) <= 4_294_967_295
}

spec fn crosses(first: ListedRegion, second: ListedRegion) -> Bool {
  first.start < second.start < first.end < second.end
}

// True if each region and its handler are inside the code, and no two regions cross.
spec fn has_valid_regions(function: Function) -> Bool {
  every region in function.regions {
    region.end <= size_of(function)
      and region.handler < size_of(function)
      and every other in function.regions { not crosses(region, other) }
  }
}

spec fn old_start_of(function: Function, index: Int) -> Int {
  sizes = function.blocks.map(block => block.size)
  if 0 <= index <= sizes.size { sizes[..index].sum() } else { 0 }
}

spec fn is_dead_code(function: Function, address: Int) -> Bool {
  opaque
  any index in 0..function.blocks.size {
    is_dead(function, index)
      and old_start_of(function, index) <= address < old_start_of(function, index + 1)
  }
}

spec fn is_dropped_jump(function: Function, address: Int) -> Bool {
  opaque
  any index in 0..function.blocks.size {
    jump_of(function, index) is some(:dropped) and address == old_start_of(function, index + 1) - 1
  }
}

spec fn regions_of(function: Function) -> [Region] {
  function.regions.map(listed => Region {
    start: listed.start,
    end: listed.end,
    landing: Landing { handler: listed.handler, depth: listed.depth },
  })
}

// True if the region's handler is dead, though it's the innermost at an instruction that's kept.
spec fn loses_handler(function: Function, index: Int) -> Bool {
  opaque
  region = function.regions.get(index) else return false
  is_dead_code(function, region.handler) and any address in region.start..region.end {
    address < size_of(function)
      and not is_dead_code(function, address)
      and not is_dropped_jump(function, address)
      and is_innermost(regions_of(function), address, index)
  }
}

spec fn is_valid(function: Function) -> Bool {
  has_valid_layout(function)
    and has_valid_regions(function)
    and every index in 0..function.regions.size { not loses_handler(function, index) }
}
