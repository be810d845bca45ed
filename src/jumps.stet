// Decides what becomes of the jump at the end of each block, once the blocks are in a new order.
import ./engine { Address, Region }

// How a block ended before the move. A block is known by its index in the old order.
pub type Exit = unstated | falls(target: Size) | jumps(target: Size)

pub data Block { name: Text, size: Address, exit: Exit = :unstated }

pub spec fn total_size(blocks: [Block]) -> Int { blocks.sum(block => block.size) }

pub spec fn has_code(blocks: [Block], index: Int) -> Bool {
  blocks.get(index) is some(block) and block.size > 0
}

// True if no block that goes on to a target is empty, and nor is its target.
pub spec fn has_valid_exits(blocks: [Block]) -> Bool {
  every block in blocks {
    if block.exit is :falls(target) | :jumps(target) { block.size > 0 and has_code(blocks, target) }
  }
}

// What the move does at the end of a block.
pub type Jump = absent | added(target: Size) | kept(target: Size) | dropped

// How many instructions the block gains.
pub spec fn Jump.growth(self) -> Int {
  match self {
    :absent | :kept(_) => 0
    :added(_) => 1
    :dropped => -1
  }
}

pub fn Block.size_with(self, jump: Jump) -> Size {
  proved require jump is not :dropped or @size > 0
  claim result == @size + jump.growth()

  if jump is :added(_) { @size + 1 } else if jump is :dropped { @size - 1 } else { @size }
}

// True if `next` is the first block after `block` in the order whose size in the input isn't 0.
pub spec fn is_followed_by(blocks: [Block], order: [Size], block: Int, next: Int) -> Bool {
  has_code(blocks, next) and any first in 0..order.size {
    order[first] == block and any second in first + 1..order.size {
      order[second] == next and every at in first + 1..second { not has_code(blocks, order[at]) }
    }
  }
}

pub spec fn is_handler(regions: [Region], address: Int) -> Bool {
  any region in regions { region.landing.handler == address }
}

// The rule for each block.
pub spec fn right_jump(blocks: [Block], order: [Size], regions: [Region], index: Int) -> Jump {
  block = blocks.get(index) else return :absent
  match block.exit {
    :unstated => :absent
    :falls(target) => if is_followed_by(blocks, order, index, target) {
      :absent
    } else {
      :added(target)
    }
    :jumps(target) => {
      address = total_size(blocks[..index + 1]) - 1
      is_useless = is_followed_by(blocks, order, index, target) and not is_handler(regions, address)
      if is_useless { :dropped } else { :kept(target) }
    }
  }
}

// Returns each block's jump, in the old order. `positions` has each block's index in `order`, and
// `old_starts` has each one's old address, and then the size of them all.
pub fn plan(
  blocks: [Block],
  order: [Size],
  regions: [Region],
  positions: [Size],
  old_starts: [Address],
) -> List<Jump> {
  proved require positions.size == blocks.size and old_starts.size == blocks.size + 1
  proved require every position, block in order { positions.get(block) == position }
  proved require every block, position in positions { order.get(position) == block }
  proved require every index, start in old_starts { start == total_size(blocks[..index]) }
  claim result.size == blocks.size
  claim every index, jump in result { jump == right_jump(blocks, order, regions, index) }

  // A function with no jumps doesn't pay for the set.
  var handlers = Set<Int>()
  if blocks.any(block => block.exit is :jumps(_)) {
    for region in regions { _ = handlers.add(region.landing.handler) }
  }

  List<Jump>.filled_by(blocks.size, index => match blocks[index].exit {
    :unstated => :absent
    :falls(target) => if follower(blocks, order, positions[index]) == target {
      :absent
    } else {
      :added(target)
    }
    :jumps(target) => {
      runs_on = follower(blocks, order, positions[index]) == target
      if runs_on and not handlers.has(old_starts[index + 1] - 1) { :dropped } else { :kept(target) }
    }
  })
}

// Only a block with code asks for its follower, so no run of empty blocks is searched twice.
fn follower(blocks: [Block], order: [Size], position: Size) -> Size? {
  proved require position < order.size and every block in order { block < blocks.size }

  for at in position + 1..order.size {
    if blocks[order[at]].size > 0 { return order[at] }
  }

  none
}
