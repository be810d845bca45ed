// Decides what becomes of the jump at the end of each block, once the blocks are in a new order.
import ./engine { Address, max_code_size }

// What the input says about the blocks, which is all that decides their jumps and their places. A
// block is known by its index in the old order.
pub data Blocks {
  sizes: List<Address>,    // Each block's size in the input.
  order: List<Size>,       // The blocks in their new order.
  dead: Set<Size>,         // The blocks that are left out of the final code.
  exits: Map<Size, Exit>,  // Just the live blocks that fall or jump, so others cost nothing.
  handlers: List<u32>,     // Every handler's old address, since no handler may be dropped.
}

// How a block went on to another before the move.
pub type Exit = falls(target: Size) | jumps(target: Size)

pub spec fn Exit.target(self) -> Size {
  match self {
    :falls(target) | :jumps(target) => target
  }
}

pub spec fn Blocks.has_code(self, block: Int) -> Bool {
  @sizes.get(block) is some(size) and size > 0 and not @dead.has(block)
}

// True if each block that goes on to a target has code, as does its target, and none falls
// backward.
pub spec fn Blocks.has_valid_exits(self) -> Bool {
  every block, exit in @exits {
    @has_code(block) and @has_code(exit.target()) and (exit is :jumps(_) or block < exit.target())
  }
}

// What the move does at the end of a block. It's none if the block neither jumps nor gains a jump.
pub type Jump = added(target: Size) | kept(target: Size) | dropped

// How many instructions the block gains.
pub spec fn growth(jump: Jump?) -> Int {
  match jump {
    none | some(:kept(_)) => 0
    some(:added(_)) => 1
    some(:dropped) => -1
  }
}

pub fn resized(size: Address, jump: Jump?) -> Address {
  proved require 0 <= size + growth(jump) <= max_code_size
  claim result == size + growth(jump)

  if jump is some(:added(_)) { size + 1 } else if jump is some(:dropped) { size - 1 } else { size }
}

// True if `next` is the first live block after `block` in the order whose input size isn't 0.
pub spec fn Blocks.is_followed_by(self, block: Int, next: Int) -> Bool {
  opaque
  @has_code(next) and any first in 0..@order.size {
    @order[first] == block and any second in first + 1..@order.size {
      @order[second] == next and every at in first + 1..second { not @has_code(@order[at]) }
    }
  }
}

// True if the block's last instruction is one of the handlers.
pub spec fn Blocks.ends_in_handler(self, block: Int) -> Bool {
  opaque
  0 <= block < @sizes.size and any handler in @handlers { handler == @sizes[..block + 1].sum() - 1 }
}

// The rule for a block that has this exit.
pub spec fn Blocks.jump_for(self, block: Int, exit: Exit?) -> Jump? {
  match try exit {
    :falls(target) => if @is_followed_by(block, target) { none } else { :added(target) }
    :jumps(target) => {
      runs_on = @is_followed_by(block, target)
      if runs_on and not @ends_in_handler(block) { :dropped } else { :kept(target) }
    }
  }
}

pub spec fn Blocks.right_jump(self, block: Int) -> Jump? { @jump_for(block, @exits.get(block)) }

// How many instructions that rule leaves a block with.
pub spec fn Blocks.right_block_size(self, block: Int) -> Int {
  if @dead.has(block) { 0 } else { (@sizes.get(block) else 0) + growth(@right_jump(block)) }
}

// How many it leaves the whole function with.
pub spec fn Blocks.right_code_size(self) -> Int {
  opaque
  range_list(0, @sizes.size).sum(block => @right_block_size(block))
}

// Returns the jump of each block that has one. `positions` has each block's index in the order, and
// `old_starts` has each one's old address, and then the size of them all.
pub fn Blocks.plan_jumps(self, positions: [Size], old_starts: [Address]) -> Map<Size, Jump> {
  proved require @has_valid_exits()
  proved require positions.size == @sizes.size and old_starts.size == @sizes.size + 1
  proved require every position, block in @order { positions.get(block) == position }
  proved require every block, position in positions { @order.get(position) == block }
  proved require every block, start in old_starts { start == @sizes[..block].sum() }
  claim every block: Size { result.get(block) == @right_jump(block) }

  var jumps = Map<Size, Jump>()
  if @exits.is_empty() { return jumps }  // Such a function doesn't pay for the set.

  handler_set = Set.of(@handlers)
  for block, exit in @exits {
    invariant every each: Size {
      jumps.get(each) == if _rest.has(each) { none } else { @right_jump(each) }
    }

    next = @follower(positions[block])
    match exit {
      :falls(target) => if next != target { jumps[block] = :added(target) }
      :jumps(target) => {
        prove handler_set.has(u32(old_starts[block + 1] - 1)) == @ends_in_handler(block)
        is_needed = next != target or handler_set.has(u32(old_starts[block + 1] - 1))
        jumps[block] = if is_needed { :kept(target) } else { :dropped }
      }
    }
  }

  jumps
}

// Only a block with code asks for its follower, so no empty or dead block is passed over twice.
fn Blocks.follower(self, position: Size) -> Size? {
  proved require position < @order.size and every block in @order { block < @sizes.size }
  proved require every second in 0..@order.size {
    every first in 0..second { @order[first] != @order[second] }
  }

  claim every next: Size { (result == next) == @is_followed_by(@order[position], next) }

  for at in position + 1..@order.size {
    if @sizes[@order[at]] > 0 and not @dead.has(@order[at]) { return @order[at] }
  }

  none
}
