// Maps addresses between the old order of a function's blocks and the new one.
import ./engine { Address, max_code_size }
import ./jumps { Blocks, Jump, growth, resized }

// A block is known by its index in the old order.
pub type Problem = too_large | grows_too_large | repeated(block: Size) | left_out(block: Size)

// `jumps` only has the blocks that have one, so others cost nothing.
// Each list of starts ends with the size of the whole function.
pub type Layout {
  pub readonly blocks: Blocks,
  pub readonly jumps: Map<Size, Jump>,
  pub readonly old_starts: List<Address>,
  pub readonly new_starts: List<Address>,
  positions: List<Size>,  // Each block's index in the new order.
}
  // Every block is placed exactly once.
  claim @blocks.order.size == @blocks.sizes.size and @positions.size == @blocks.sizes.size
  claim every position, block in @blocks.order { @positions.get(block) == position }
  claim every block, position in @positions { @blocks.order.get(position) == block }
  // An empty or dead block has no exit and no jump, and isn't a target.
  claim @blocks.has_valid_exits()
  claim every block, jump in @jumps {
    @blocks.has_code(block)
      and if jump is :added(target) | :kept(target) { @blocks.has_code(target) }
  }
  // Just the right jumps have been added and dropped.
  claim has_right_jumps(@blocks, @jumps)
  // In each order, the blocks follow one another from address 0. A dead block takes no room in the
  // new one, and only a jump changes any other's size.
  claim @old_starts.size == @blocks.sizes.size + 1 and @new_starts.size == @blocks.sizes.size + 1
  claim @old_starts[0] == 0 and @new_starts[0] == 0
  claim every block, size in @blocks.sizes { @old_starts[block + 1] == @old_starts[block] + size }
  claim every position, block in @blocks.order {
    @new_starts[position + 1]
      == @new_starts[position]
        + if @blocks.dead.has(block) { 0 } else { @blocks.sizes[block] + growth(@jumps.get(block)) }
  }
  claim every block, start in @old_starts { start == @blocks.sizes[..block].sum() }
  claim @old_starts[@blocks.sizes.size] == @blocks.sizes.sum()
  claim @new_starts[@blocks.sizes.size] == @blocks.right_code_size()

pub spec fn is_repeated(order: [Size], block: Int) -> Bool {
  any second in 0..order.size {
    order[second] == block and any first in 0..second { order[first] == block }
  }
}

spec fn has_right_jumps(blocks: Blocks, jumps: Map<Size, Jump>) -> Bool {
  opaque
  every block: Size { jumps.get(block) == blocks.right_jump(block) }
}

pub fn Layout.new(take blocks: Blocks) -> Layout {
  require every block in blocks.order { block < blocks.sizes.size }
  proved require blocks.has_valid_exits()
  claim if succeeds { identical(result.blocks, old blocks) }
  claim if succeeds { (old blocks).sizes.sum() <= 4_294_967_295 }
  claim if succeeds { result.new_size() == (old blocks).right_code_size() }

  // It's only refused for a fault that it has.
  claim if fails Problem.too_large { (old blocks).sizes.sum() > 4_294_967_295 }
  claim if fails Problem.grows_too_large { (old blocks).right_code_size() > 4_294_967_295 }
  claim if fails Problem.repeated(block) { is_repeated((old blocks).order, block) }
  claim if fails Problem.left_out(block) {
    block < (old blocks).sizes.size and not (old blocks).order.has(block)
  }

  positions = positions_in(blocks.order, blocks.sizes.size)
  old_starts = starts_of(blocks.sizes) else fail Problem.too_large
  jumps = blocks.plan_jumps(positions, old_starts)

  prove every block, jump in jumps { jump == blocks.right_jump(block) }
  prove every block, jump in jumps {
    blocks.exits.get(block) is some(exit)
      and if jump is :added(target) | :kept(target) { target == exit.target() }
  }

  // A block that gains a jump has a target after it, so it wasn't yet as large as can be.
  prove old_starts.is_sorted()
  prove every block, jump in jumps {
    blocks.has_code(block) and (jump is not :added(_) or blocks.sizes[block] < max_code_size)
  }

  new_sizes: List<Address> = blocks.order.map(block => {
    if blocks.dead.has(block) { 0 } else { resized(blocks.sizes[block], jumps.get(block)) }
  })

  proof adds_up_to_right_size(blocks, positions, new_sizes)
  new_starts = starts_of(new_sizes) else fail Problem.grows_too_large
  Layout { blocks, jumps, old_starts, new_starts, positions }
}

// Both orders have the same blocks, so their final sizes add up to the same in either.
proof fn adds_up_to_right_size(blocks: Blocks, positions: [Size], new_sizes: [Address]) {
  require positions.size == blocks.sizes.size and new_sizes.size == blocks.order.size
  require every position, block in blocks.order { positions.get(block) == position }
  require every block, position in positions { blocks.order.get(position) == block }
  require every position, block in blocks.order {
    new_sizes[position] == blocks.right_block_size(block)
  }

  claim blocks.order.size == blocks.sizes.size
  claim new_sizes.sum() == blocks.right_code_size()

  count = blocks.sizes.size
  prove every block in 0..count { blocks.order.count_of(block) == 1 }
  prove every block in 0..count { range_list(0, count).count_of(block) == 1 }
  prove is_permutation(blocks.order, range_list(0, count))
  prove new_sizes.sum() == blocks.order.sum(block => blocks.right_block_size(block))
}

// How many instructions the function had before the move.
pub fn Layout.old_size(self) -> Address {
  claim result == @blocks.sizes.sum()

  @old_starts[@blocks.sizes.size]
}

// How many it has now, without the dead blocks, and with its jumps added and dropped.
pub fn Layout.new_size(self) -> Address {
  claim result == @blocks.right_code_size()

  @new_starts[@blocks.sizes.size]
}

// Where a block now starts.
pub fn Layout.start_of(self, block: Size) -> Address {
  proved require block < @blocks.sizes.size
  claim every position, placed in @blocks.order {
    if placed == block { result == @new_starts[position] }
  }

  @new_starts[@positions[block]]
}

// True if the instruction that was at `from` is now at `to`, since both are the same distance into
// the same block. Dead code, or a jump that was dropped, isn't anywhere.
pub spec fn Layout.moves(self, from: Int, to: Int) -> Bool {
  any position, block in @blocks.order {
    offset = to - @new_starts[position]
    0 <= offset < @blocks.sizes[block]
      and to < @new_starts[position + 1]
      and from == @old_starts[block] + offset
  }
}

// `address` is an old one.
pub spec fn Layout.is_dropped_jump(self, address: Int) -> Bool {
  any block, jump in @jumps { jump is :dropped and address == @old_starts[block + 1] - 1 }
}

// `address` is an old one.
pub spec fn Layout.is_dead_code(self, address: Int) -> Bool {
  opaque
  any block in 0..@blocks.sizes.size {
    @blocks.dead.has(block) and @old_starts[block] <= address < @old_starts[block + 1]
  }
}

// True if the instruction that was at this address has to be in the final code.
pub spec fn Layout.keeps(self, address: Int) -> Bool {
  opaque
  0 <= address < @old_size() and not @is_dead_code(address) and not @is_dropped_jump(address)
}

// `address` is a new one.
pub spec fn Layout.is_added_jump(self, address: Int) -> Bool {
  any position, block in @blocks.order {
    @jumps.get(block) is some(:added(_)) and address == @new_starts[position + 1] - 1
  }
}

// True if the instruction that's now at `to` has to be protected as the one at `from` was. Either
// it's that instruction, or it's a jump that was added after it.
pub spec fn Layout.stands_for(self, from: Int, to: Int) -> Bool {
  opaque
  @moves(from, to) or (@is_added_jump(to) and @moves(from, to - 1))
}

// No two instructions are moved to one address, and no instruction is moved to two.
pub proof fn moves_one_to_one(layout: Layout, from: Int, to: Int, other_from: Int, other_to: Int) {
  about layout.moves(from, to), layout.moves(other_from, other_to)

  require layout.moves(from, to), layout.moves(other_from, other_to)

  claim (from == other_from) == (to == other_to)

  starts_are_sorted(layout)
}

proof fn starts_are_sorted(layout: Layout) {
  claim layout.old_starts.is_sorted() and layout.new_starts.is_sorted()
}

// An added jump takes no instruction's place.
proof fn added_jump_is_new(layout: Layout, from: Int, to: Int) {
  require layout.is_added_jump(to)
  claim not layout.moves(from, to)

  starts_are_sorted(layout)
}

// Each final instruction stands for just one old one.
pub proof fn stands_for_one(layout: Layout, from: Int, other_from: Int, to: Int) {
  about layout.stands_for(from, to), layout.stands_for(other_from, to)

  require layout.stands_for(from, to), layout.stands_for(other_from, to)

  claim from == other_from

  if layout.is_added_jump(to) {
    added_jump_is_new(layout, from, to)
    added_jump_is_new(layout, other_from, to)
  }
}

// An instruction that moves comes from the old code, and stays inside the final code.
pub proof fn moves_inside(layout: Layout, from: Int, to: Int) {
  about layout.moves(from, to)

  require layout.moves(from, to)

  claim 0 <= from < layout.old_size() and 0 <= to < layout.new_size()

  starts_are_sorted(layout)
}

// No handler is dropped.
pub proof fn handlers_are_kept(layout: Layout) {
  claim every handler in layout.blocks.handlers { not layout.is_dropped_jump(handler) }

  prove every block, jump in layout.jumps {
    if jump is :dropped { not layout.blocks.ends_in_handler(block) }
  }
}

// Only dead code and dropped jumps are lost, so a rule about every new address covers all the rest.
pub proof fn nothing_is_lost(layout: Layout, from: Address) {
  require layout.keeps(from)
  claim any to in 0..layout.new_size() { layout.moves(from, to) }

  prove layout.moves(from, layout.new_address(from))
}

// Neither dead code nor a dropped jump is in the final code, and no jump is added after either.
pub proof fn only_kept_code_is_placed(layout: Layout, from: Int, to: Int) {
  require layout.stands_for(from, to)
  claim layout.keeps(from)

  moved_code_is_kept(layout, from, if layout.moves(from, to) { to } else { to - 1 })
}

proof fn moved_code_is_kept(layout: Layout, from: Int, to: Int) {
  require layout.moves(from, to)
  claim layout.keeps(from)

  starts_are_sorted(layout)
  moves_inside(layout, from, to)
  block = index_at(layout.old_starts, from)
  prove every other in 0..layout.blocks.sizes.size {
    if layout.old_starts[other] <= from < layout.old_starts[other + 1] { other == block }
  }

  prove from - layout.old_starts[block]
    < layout.blocks.sizes[block] + growth(layout.jumps.get(block))
  prove not layout.is_dead_code(from)
  prove not layout.is_dropped_jump(from)
}

// The harm that the rule for jumps has to prevent: a block that goes on to the wrong code.
pub proof fn blocks_reach_their_targets(layout: Layout, position: Size) {
  require position < layout.blocks.order.size

  // It never goes on to a block that's left out.
  claim if layout.blocks.exits.get(layout.blocks.order[position]) is some(exit) {
    not layout.blocks.dead.has(exit.target())
  }

  // It jumps to its own target, or has no jump and ends just where its target starts. A block with
  // no target is left as it was.
  claim match (
    layout.blocks.exits.get(layout.blocks.order[position]),
    layout.jumps.get(layout.blocks.order[position]),
  ) {
    (none, jump) => jump is none
    (some(:falls(target)), some(:added(to))) | (some(:jumps(target)), some(:kept(to))) =>
      to == target
    (some(:falls(target)), none) | (some(:jumps(target)), some(:dropped)) =>
      layout.new_starts[position + 1] == layout.start_of(target)
    else => false
  }

  block = layout.blocks.order[position]
  if layout.blocks.exits.get(block) is some(exit)
      and layout.blocks.is_followed_by(block, exit.target()) {
    runs_into_follower(layout, position, exit.target())
  }
}

// Even a target that has shrunk to nothing has code after it, so no block goes on to the very end.
pub proof fn targets_stay_inside(layout: Layout, target: Size) {
  require layout.blocks.has_code(target)
  claim layout.start_of(target) < layout.new_size()
  decreases layout.blocks.order.size - layout.positions[target]

  starts_are_sorted(layout)
  if layout.jumps.get(target) is some(:dropped) and layout.blocks.exits.get(target) is some(exit) {
    prove layout.positions[target] < layout.positions[exit.target()]
    targets_stay_inside(layout, exit.target())
  }
}

proof fn runs_into_follower(layout: Layout, position: Size, next: Size) {
  require position < layout.blocks.order.size and next < layout.blocks.sizes.size
  require layout.blocks.is_followed_by(layout.blocks.order[position], next)
  claim layout.new_starts[position + 1] == layout.start_of(next)

  last = layout.positions[next]
  prove position < last
    and every at in position + 1..last { not layout.blocks.has_code(layout.blocks.order[at]) }
  prove every at in position + 1..last { layout.new_starts[at + 1] == layout.new_starts[at] }
}

pub fn Layout.new_address(self, address: Address) -> Address {
  proved require @keeps(address)
  claim @moves(address, result) and result < @new_size()

  block = index_at(@old_starts, address)
  @start_of(block) + (address - @old_starts[block])
}

// Returns the dead block that an old address is in, if it's in one.
pub fn Layout.dead_block_at(self, address: Address) -> Size? {
  proved require address < @old_size()
  claim (result is not none) == @is_dead_code(address)
  claim if result is some(block) { block < @blocks.sizes.size }

  block = index_at(@old_starts, address)
  if @blocks.dead.has(block) { block } else { none }
}

// Code that moved as one piece: `length` instructions that used to begin at `old_start`.
pub data Origin { old_start: Address, length: Address }

// Returns where the code came from, between a new address and the end of its block. An added jump
// is a piece by itself, which counts as coming from the instruction before it.
pub fn Layout.origin(self, address: Address) -> Origin {
  proved require address < @new_size()
  claim result.length > 0
  claim address + result.length <= @new_size() and result.old_start + result.length <= @old_size()
  claim every to in address..address + result.length {
    @stands_for(result.old_start + (to - address), to)
  }

  position = index_at(@new_starts, address)
  block = @blocks.order[position]
  old_start = @old_starts[block] + (address - @new_starts[position])
  old_end = @old_starts[block + 1]
  if old_start == old_end { return Origin { old_start: old_end - 1, length: 1 } }
  Origin { old_start, length: min(@new_starts[position + 1] - address, old_end - old_start) }
}

fn index_at(starts: [Address], address: Address) -> Size {
  proved require starts.size > 0 and starts[0] <= address < starts[starts.size - 1]
  claim result + 1 < starts.size and starts[result] <= address < starts[result + 1]

  starts.partition_point(start => start <= address) - 1
}

// Returns none if the sizes don't fit in one function.
fn starts_of(sizes: [Address]) -> List<Address>? {
  claim (result is none) == (sizes.sum() > max_code_size)
  claim if result is some(found) {
    found.size == sizes.size + 1
      and found[0] == 0
      and found[sizes.size] == sizes.sum()
      and every i, start in found { start == sizes[..i].sum() }
      and every i, size in sizes { found[i + 1] == found[i] + size }
  }

  var starts: List<Address> = [0]
  for i, size in sizes { starts.push(try Address.of(starts[i] + size)) }

  starts
}

fn positions_in(order: [Size], block_count: Size) -> List<Size> {
  proved require every block in order { block < block_count }
  claim if succeeds { result.size == block_count }
  claim if succeeds {
    every position, block in order { result[block] == position }
  }

  claim if succeeds {
    every block, position in result { order.get(position) == block }
  }

  claim never fails Problem.too_large
  claim never fails Problem.grows_too_large
  claim if fails Problem.repeated(block) { is_repeated(order, block) }
  claim if fails Problem.left_out(block) { block < block_count and not order.has(block) }

  var found = List<Size?>.filled(block_count, none)
  for position, block in order {
    invariant every each, at in found {
      if at is some(earlier) { earlier < position and order[earlier] == each }
    }

    if found[block] is not none { fail Problem.repeated(block) }
    found[block] = position
  }

  var positions = List<Size>()
  for block, position in found { positions.push(position else fail Problem.left_out(block)) }
  positions
}
