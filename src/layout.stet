// Maps addresses between the old order of a function's blocks and the new one.
import ./engine { Address, max_code_size }
import ./jumps { Exit, Jump, are_valid, growth, has_code, plan, resized, right_jump }

// A block is known by its index in the old order.
pub type Problem = too_large | grows_too_large | repeated(block: Size) | left_out(block: Size)

// `sizes` has each block's size in the old order, and `order` has their indexes in the new one.
// `exits` and `jumps` only have the blocks that have one, so other blocks cost nothing.
// Each list of starts ends with the size of the whole function.
pub type Layout {
  pub readonly sizes: List<Address>,
  pub readonly order: List<Size>,
  pub readonly exits: Map<Size, Exit>,
  pub readonly jumps: Map<Size, Jump>,
  pub readonly old_starts: List<Address>,
  pub readonly new_starts: List<Address>,
  positions: List<Size>,  // Each block's index in `order`.
}
  // Every block is placed exactly once.
  claim @order.size == @sizes.size and @positions.size == @sizes.size
  claim every position, block in @order { @positions.get(block) == position }
  claim every block, position in @positions { @order.get(position) == block }
  // An empty block has no exit and no jump, and isn't a target.
  claim are_valid(@exits, @sizes)
  claim every block, jump in @jumps {
    has_code(@sizes, block)
      and if jump is :added(target) | :kept(target) { has_code(@sizes, target) }
  }
  // In each order, the blocks follow one another from address 0. Only a jump changes a size.
  claim @old_starts.size == @sizes.size + 1 and @new_starts.size == @sizes.size + 1
  claim @old_starts[0] == 0 and @new_starts[0] == 0
  claim every block, size in @sizes { @old_starts[block + 1] == @old_starts[block] + size }
  claim every position, block in @order {
    @new_starts[position + 1] == @new_starts[position] + @sizes[block] + growth(@jumps.get(block))
  }
  claim @old_starts[@sizes.size] == @sizes.sum()

// How many instructions the function has once the rule for jumps has been followed.
pub spec fn final_size(
  sizes: [Address],
  order: [Size],
  exits: Map<Size, Exit>,
  handlers: [u32],
) -> Int {
  range_list(0, sizes.size).sum(
    block => (sizes.get(block) else 0)
      + growth(right_jump(sizes, order, handlers, block, exits.get(block)))
  )
}

pub spec fn is_repeated(order: [Size], block: Int) -> Bool {
  any second in 0..order.size {
    order[second] == block and any first in 0..second { order[first] == block }
  }
}

// True if just the right jumps have been added and dropped, for a function with these handlers.
pub spec fn Layout.has_right_jumps(self, handlers: [u32]) -> Bool {
  every block: Size {
    @jumps.get(block) == right_jump(@sizes, @order, handlers, block, @exits.get(block))
  }
}

// `handlers` has every handler's old address, since a jump that's one of them is never dropped.
pub fn Layout.new(
  sizes: [Address],
  order: [Size],
  exits: Map<Size, Exit> = Map(),
  handlers: [u32] = [],
) -> Layout {
  require every block in order { block < sizes.size }
  proved require are_valid(exits, sizes)
  claim if succeeds {
    result.sizes == sizes and result.order == order and identical(result.exits, exits)
  }

  claim if succeeds { result.has_right_jumps(handlers) }
  claim if succeeds { result.size() == final_size(sizes, order, exits, handlers) }

  // It's only refused for a fault that it has.
  claim if fails Problem.too_large { sizes.sum() > 4_294_967_295 }
  claim if fails Problem.grows_too_large {
    final_size(sizes, order, exits, handlers) > 4_294_967_295
  }

  claim if fails Problem.repeated(block) { is_repeated(order, block) }
  claim if fails Problem.left_out(block) { block < sizes.size and not order.has(block) }

  positions = positions_in(order, sizes.size)
  old_starts = starts_of(sizes) else fail Problem.too_large
  jumps = plan(sizes, order, exits, handlers, positions, old_starts)

  // Both orders have the same blocks, so the final sizes add up to the same in either.
  prove every block in 0..sizes.size { order.count_of(block) == 1 }
  prove every block in 0..sizes.size { range_list(0, sizes.size).count_of(block) == 1 }
  prove every block in order {
    order.count_of(block) == range_list(0, sizes.size).count_of(block)
  }

  prove is_permutation(order, range_list(0, sizes.size))
  proof permutation_size(order, range_list(0, sizes.size))
  proof permutation_sum(
    order,
    range_list(0, sizes.size),
    block => (sizes.get(block) else 0) + growth(jumps.get(block)),
  )
  new_starts = starts_of(order.map(block => resized(sizes[block], jumps.get(block))))
    else fail Problem.grows_too_large
  Layout { sizes, order, exits, jumps, old_starts, new_starts, positions }
}

// How many instructions the function had before the move.
pub fn Layout.old_size(self) -> Address {
  claim result == @sizes.sum()

  @old_starts[@sizes.size]
}

// How many instructions it has now.
pub fn Layout.size(self) -> Address {
  claim result == @new_starts[@sizes.size]

  @new_starts[@sizes.size]
}

// Where a block now starts.
pub fn Layout.start_of(self, block: Size) -> Address {
  proved require block < @sizes.size
  claim every position, placed in @order {
    if placed == block { result == @new_starts[position] }
  }

  @new_starts[@positions[block]]
}

// True if the instruction that was at `from` is now at `to`, since both are the same distance into
// the same block. A jump that was dropped isn't anywhere.
pub spec fn Layout.moves(self, from: Int, to: Int) -> Bool {
  any position, block in @order {
    offset = to - @new_starts[position]
    0 <= offset < @sizes[block]
      and to < @new_starts[position + 1]
      and from == @old_starts[block] + offset
  }
}

// `address` is an old one.
pub spec fn Layout.is_dropped_jump(self, address: Int) -> Bool {
  any block, jump in @jumps { jump is :dropped and address == @old_starts[block + 1] - 1 }
}

// `address` is a new one.
pub spec fn Layout.is_added_jump(self, address: Int) -> Bool {
  any position, block in @order {
    @jumps.get(block) is some(:added(_)) and address == @new_starts[position + 1] - 1
  }
}

// True if the instruction that's now at `to` has to be protected as the one at `from` was. Either
// it's that instruction, or it's a jump that was added after it.
pub spec fn Layout.stands_for(self, from: Int, to: Int) -> Bool {
  @moves(from, to) or (@is_added_jump(to) and @moves(from, to - 1))
}

// No two instructions are moved to one address, and no instruction is moved to two.
pub proof fn moves_one_to_one(layout: Layout, from: Int, to: Int, other_from: Int, other_to: Int) {
  about layout.moves(from, to), layout.moves(other_from, other_to)

  require layout.moves(from, to), layout.moves(other_from, other_to)

  claim (from == other_from) == (to == other_to)

  prove layout.old_starts.is_sorted() and layout.new_starts.is_sorted()
}

// Only a dropped jump is lost, so a rule about every new address covers every other instruction.
pub proof fn nothing_is_lost(layout: Layout, from: Address) {
  require from < layout.old_size(), not layout.is_dropped_jump(from)
  claim any to in 0..layout.size() { layout.moves(from, to) }

  prove layout.moves(from, layout.new_address(from))
}

pub fn Layout.new_address(self, address: Address) -> Address {
  proved require address < @old_size() and not @is_dropped_jump(address)
  claim @moves(address, result) and result < @size()

  block = index_at(@old_starts, address)
  @start_of(block) + (address - @old_starts[block])
}

// Code that moved as one piece: `length` instructions that used to begin at `old_start`.
pub data Origin { old_start: Address, length: Address }

// Returns where the code came from, between a new address and the end of its block. An added jump
// is a piece by itself, which counts as coming from the instruction before it.
pub fn Layout.origin(self, address: Address) -> Origin {
  proved require address < @size()
  claim result.length > 0
  claim address + result.length <= @size() and result.old_start + result.length <= @old_size()
  claim every to in address..address + result.length {
    @stands_for(result.old_start + (to - address), to)
  }

  position = index_at(@new_starts, address)
  block = @order[position]
  old_start = @old_starts[block] + (address - @new_starts[position])
  old_end = @old_starts[block + 1]
  if old_start == old_end { return Origin { old_start: old_end - 1, length: 1 } }
  Origin { old_start, length: min(@new_starts[position + 1] - address, old_end - old_start) }
}

fn index_at(starts: [Address], address: Address) -> Size {
  proved require starts.size > 0 and starts[0] <= address < starts[starts.size - 1]
  claim result + 1 < starts.size and starts[result] <= address < starts[result + 1]

  starts.partition_point(start => start <= address) - 1
}

// Returns none if the sizes don't fit in one function.
fn starts_of(sizes: [Address]) -> List<Address>? {
  claim (result is none) == (sizes.sum() > max_code_size)
  claim if result is some(found) {
    found.size == sizes.size + 1
      and found[0] == 0
      and found[sizes.size] == sizes.sum()
      and every i, size in sizes { found[i + 1] == found[i] + size }
  }

  var starts: List<Address> = [0]
  for i, size in sizes { starts.push(try Address.of(starts[i] + size)) }

  starts
}

fn positions_in(order: [Size], block_count: Size) -> List<Size> {
  proved require every block in order { block < block_count }
  claim if succeeds { result.size == block_count }
  claim if succeeds {
    every position, block in order { result[block] == position }
  }

  claim if succeeds {
    every block, position in result { order.get(position) == block }
  }

  claim never fails Problem.too_large
  claim never fails Problem.grows_too_large
  claim if fails Problem.repeated(block) { is_repeated(order, block) }
  claim if fails Problem.left_out(block) { block < block_count and not order.has(block) }

  var found = List<Size?>.filled(block_count, none)
  for position, block in order {
    invariant every each, at in found {
      if at is some(earlier) { earlier < position and order[earlier] == each }
    }

    if found[block] is not none { fail Problem.repeated(block) }
    found[block] = position
  }

  var positions = List<Size>()
  for block, position in found { positions.push(position else fail Problem.left_out(block)) }
  positions
}
