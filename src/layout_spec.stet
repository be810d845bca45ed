// The terms that the claims about a Layout use.
part of layout

pub spec fn is_repeated(order: [Size], block: Int) -> Bool {
  any second in 0..order.size {
    order[second] == block and any first in 0..second { order[first] == block }
  }
}

spec fn has_right_jumps(blocks: Blocks, jumps: Map<Size, Jump>) -> Bool {
  opaque
  every block: Size { jumps.get(block) == blocks.right_jump(block) }
}

// True if the instruction that was at `from` is now at `to`, since both are the same distance into
// the same block. Dead code, or a jump that was dropped, isn't anywhere.
pub spec fn Layout.moves(self, from: Int, to: Int) -> Bool {
  any position, block in @blocks.order {
    offset = to - @new_starts[position]
    0 <= offset < @blocks.sizes[block]
      and to < @new_starts[position + 1]
      and from == @old_starts[block] + offset
  }
}

// `address` is an old one.
pub spec fn Layout.is_dropped_jump(self, address: Int) -> Bool {
  any block, jump in @jumps { jump is :dropped and address == @old_starts[block + 1] - 1 }
}

// `address` is an old one.
pub spec fn Layout.is_dead_code(self, address: Int) -> Bool {
  opaque
  any block in 0..@blocks.sizes.size {
    @blocks.dead.has(block) and @old_starts[block] <= address < @old_starts[block + 1]
  }
}

// True if the instruction that was at this address has to be in the final code.
pub spec fn Layout.keeps(self, address: Int) -> Bool {
  opaque
  0 <= address < @old_size() and not @is_dead_code(address) and not @is_dropped_jump(address)
}

// `address` is a new one.
pub spec fn Layout.is_added_jump(self, address: Int) -> Bool {
  any position, block in @blocks.order {
    @jumps.get(block) is some(:added(_)) and address == @new_starts[position + 1] - 1
  }
}

// True if the instruction that's now at `to` has to be protected as the one at `from` was. Either
// it's that instruction, or it's a jump that was added after it.
pub spec fn Layout.stands_for(self, from: Int, to: Int) -> Bool {
  opaque
  @moves(from, to) or (@is_added_jump(to) and @moves(from, to - 1))
}
