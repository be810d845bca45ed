// Maps addresses between the old order of a function's blocks and the new one.
part layout_spec, layout_promises, layout_lemmas

import ./engine { Address, max_code_size }
import ./jumps { Blocks, Jump, growth, resized }

// A block is known by its index in the old order.
pub type Problem = too_large | grows_too_large | repeated(block: Size) | left_out(block: Size)

// `jumps` only has the blocks that have one, so others cost nothing.
// Each list of starts ends with the size of the whole function.
pub type Layout {
  pub readonly blocks: Blocks,
  pub readonly jumps: Map<Size, Jump>,
  pub readonly old_starts: List<Address>,
  pub readonly new_starts: List<Address>,
  positions: List<Size>,  // Each block's index in the new order.
}
  // Every block is placed exactly once.
  claim @blocks.order.size == @blocks.sizes.size and @positions.size == @blocks.sizes.size
  claim every position, block in @blocks.order { @positions.get(block) == position }
  claim every block, position in @positions { @blocks.order.get(position) == block }
  // An empty or dead block has no exit and no jump, and isn't a target.
  claim @blocks.has_valid_exits()
  claim every block, jump in @jumps {
    @blocks.has_code(block)
      and if jump is :added(target) | :kept(target) { @blocks.has_code(target) }
  }
  // Just the right jumps have been added and dropped.
  claim has_right_jumps(@blocks, @jumps)
  // In each order, the blocks follow one another from address 0. A dead block takes no room in the
  // new one, and only a jump changes any other's size.
  claim @old_starts.size == @blocks.sizes.size + 1 and @new_starts.size == @blocks.sizes.size + 1
  claim @old_starts[0] == 0 and @new_starts[0] == 0
  claim every block, size in @blocks.sizes { @old_starts[block + 1] == @old_starts[block] + size }
  claim every position, block in @blocks.order {
    @new_starts[position + 1]
      == @new_starts[position]
        + if @blocks.dead.has(block) { 0 } else { @blocks.sizes[block] + growth(@jumps.get(block)) }
  }
  claim every block, start in @old_starts { start == @blocks.sizes[..block].sum() }
  claim @old_starts[@blocks.sizes.size] == @blocks.sizes.sum()
  claim @new_starts[@blocks.sizes.size] == @blocks.right_code_size()

pub fn Layout.new(take blocks: Blocks) -> Layout {
  require every block in blocks.order { block < blocks.sizes.size }
  proved require blocks.has_valid_exits()
  claim if succeeds { identical(result.blocks, old blocks) }
  claim if succeeds { (old blocks).sizes.sum() <= 4_294_967_295 }
  claim if succeeds { result.new_size() == (old blocks).right_code_size() }

  // It's only refused for a fault that it has.
  claim if fails Problem.too_large { (old blocks).sizes.sum() > 4_294_967_295 }
  claim if fails Problem.grows_too_large { (old blocks).right_code_size() > 4_294_967_295 }
  claim if fails Problem.repeated(block) { is_repeated((old blocks).order, block) }
  claim if fails Problem.left_out(block) {
    block < (old blocks).sizes.size and not (old blocks).order.has(block)
  }

  positions = positions_in(blocks.order, blocks.sizes.size)
  old_starts = starts_of(blocks.sizes) else fail Problem.too_large
  jumps = blocks.plan_jumps(positions, old_starts)

  prove every block, jump in jumps { jump == blocks.right_jump(block) }
  prove every block, jump in jumps {
    blocks.exits.get(block) is some(exit)
      and if jump is :added(target) | :kept(target) { target == exit.target() }
  }

  // A block that gains a jump has a target after it, so it wasn't yet as large as can be.
  prove old_starts.is_sorted()
  prove every block, jump in jumps {
    blocks.has_code(block) and (jump is not :added(_) or blocks.sizes[block] < max_code_size)
  }

  new_sizes: List<Address> = blocks.order.map(block => {
    if blocks.dead.has(block) { 0 } else { resized(blocks.sizes[block], jumps.get(block)) }
  })

  proof adds_up_to_right_size(blocks, positions, new_sizes)
  new_starts = starts_of(new_sizes) else fail Problem.grows_too_large
  Layout { blocks, jumps, old_starts, new_starts, positions }
}

// How many instructions the function had before the move.
pub fn Layout.old_size(self) -> Address {
  claim result == @blocks.sizes.sum()

  @old_starts[@blocks.sizes.size]
}

// How many it has now, without the dead blocks, and with its jumps added and dropped.
pub fn Layout.new_size(self) -> Address {
  claim result == @blocks.right_code_size()

  @new_starts[@blocks.sizes.size]
}

// Where a block now starts.
pub fn Layout.start_of(self, block: Size) -> Address {
  proved require block < @blocks.sizes.size
  claim every position, placed in @blocks.order {
    if placed == block { result == @new_starts[position] }
  }

  @new_starts[@positions[block]]
}

pub fn Layout.new_address(self, address: Address) -> Address {
  proved require @keeps(address)
  claim @moves(address, result) and result < @new_size()

  block = index_at(@old_starts, address)
  @start_of(block) + (address - @old_starts[block])
}

// Returns the dead block that an old address is in, if it's in one.
pub fn Layout.dead_block_at(self, address: Address) -> Size? {
  proved require address < @old_size()
  claim (result is not none) == @is_dead_code(address)
  claim if result is some(block) { block < @blocks.sizes.size }

  block = index_at(@old_starts, address)
  if @blocks.dead.has(block) { block } else { none }
}

// Code that moved as one piece: `length` instructions that used to begin at `old_start`.
pub data Origin { old_start: Address, length: Address }

// Returns where the code came from, between a new address and the end of its block. An added jump
// is a piece by itself, which counts as coming from the instruction before it.
pub fn Layout.origin(self, address: Address) -> Origin {
  proved require address < @new_size()
  claim result.length > 0
  claim address + result.length <= @new_size() and result.old_start + result.length <= @old_size()
  claim every to in address..address + result.length {
    @stands_for(result.old_start + (to - address), to)
  }

  position = index_at(@new_starts, address)
  block = @blocks.order[position]
  old_start = @old_starts[block] + (address - @new_starts[position])
  old_end = @old_starts[block + 1]
  if old_start == old_end { return Origin { old_start: old_end - 1, length: 1 } }
  Origin { old_start, length: min(@new_starts[position + 1] - address, old_end - old_start) }
}

fn index_at(starts: [Address], address: Address) -> Size {
  proved require starts.size > 0 and starts[0] <= address < starts[starts.size - 1]
  claim result + 1 < starts.size and starts[result] <= address < starts[result + 1]

  starts.partition_point(start => start <= address) - 1
}

// Returns none if the sizes don't fit in one function.
fn starts_of(sizes: [Address]) -> List<Address>? {
  claim (result is none) == (sizes.sum() > max_code_size)
  claim if result is some(found) {
    found.size == sizes.size + 1
      and found[0] == 0
      and found[sizes.size] == sizes.sum()
      and every i, start in found { start == sizes[..i].sum() }
      and every i, size in sizes { found[i + 1] == found[i] + size }
  }

  var starts: List<Address> = [0]
  for i, size in sizes { starts.push(try Address.of(starts[i] + size)) }

  starts
}

fn positions_in(order: [Size], block_count: Size) -> List<Size> {
  proved require every block in order { block < block_count }
  claim if succeeds { result.size == block_count }
  claim if succeeds {
    every position, block in order { result[block] == position }
  }

  claim if succeeds {
    every block, position in result { order.get(position) == block }
  }

  claim never fails Problem.too_large
  claim never fails Problem.grows_too_large
  claim if fails Problem.repeated(block) { is_repeated(order, block) }
  claim if fails Problem.left_out(block) { block < block_count and not order.has(block) }

  var found = List<Size?>.filled(block_count, none)
  for position, block in order {
    invariant every each, at in found {
      if at is some(earlier) { earlier < position and order[earlier] == each }
    }

    if found[block] is not none { fail Problem.repeated(block) }
    found[block] = position
  }

  var positions = List<Size>()
  for block, position in found { positions.push(position else fail Problem.left_out(block)) }
  positions
}
