// Steps in other proofs. README.md promises none of these by itself.
part of layout

// Both orders have the same blocks, so their final sizes add up to the same in either.
proof fn adds_up_to_right_size(blocks: Blocks, positions: [Size], new_sizes: [Address]) {
  require positions.size == blocks.sizes.size and new_sizes.size == blocks.order.size
  require every position, block in blocks.order { positions.get(block) == position }
  require every block, position in positions { blocks.order.get(position) == block }
  require every position, block in blocks.order {
    new_sizes[position] == blocks.right_block_size(block)
  }

  claim blocks.order.size == blocks.sizes.size
  claim new_sizes.sum() == blocks.right_code_size()

  count = blocks.sizes.size
  prove every block in 0..count { blocks.order.count_of(block) == 1 }
  prove every block in 0..count { range_list(0, count).count_of(block) == 1 }
  prove is_permutation(blocks.order, range_list(0, count))
  prove new_sizes.sum() == blocks.order.sum(block => blocks.right_block_size(block))
}

proof fn starts_are_sorted(layout: Layout) {
  claim layout.old_starts.is_sorted() and layout.new_starts.is_sorted()
}

// An added jump takes no instruction's place.
proof fn added_jump_is_new(layout: Layout, from: Int, to: Int) {
  require layout.is_added_jump(to)
  claim not layout.moves(from, to)

  starts_are_sorted(layout)
}

// Each final instruction stands for just one old one.
pub proof fn stands_for_one(layout: Layout, from: Int, other_from: Int, to: Int) {
  about layout.stands_for(from, to), layout.stands_for(other_from, to)

  require layout.stands_for(from, to), layout.stands_for(other_from, to)

  claim from == other_from

  if layout.is_added_jump(to) {
    added_jump_is_new(layout, from, to)
    added_jump_is_new(layout, other_from, to)
  }
}

// An instruction that moves comes from the old code, and stays inside the final code.
pub proof fn moves_inside(layout: Layout, from: Int, to: Int) {
  about layout.moves(from, to)

  require layout.moves(from, to)

  claim 0 <= from < layout.old_size() and 0 <= to < layout.new_size()

  starts_are_sorted(layout)
}

proof fn moved_code_is_kept(layout: Layout, from: Int, to: Int) {
  require layout.moves(from, to)
  claim layout.keeps(from)

  starts_are_sorted(layout)
  moves_inside(layout, from, to)
  block = index_at(layout.old_starts, from)
  prove every other in 0..layout.blocks.sizes.size {
    if layout.old_starts[other] <= from < layout.old_starts[other + 1] { other == block }
  }

  prove from - layout.old_starts[block]
    < layout.blocks.sizes[block] + growth(layout.jumps.get(block))
  prove not layout.is_dead_code(from)
  prove not layout.is_dropped_jump(from)
}

proof fn runs_into_follower(layout: Layout, position: Size, next: Size) {
  require position < layout.blocks.order.size and next < layout.blocks.sizes.size
  require layout.blocks.is_followed_by(layout.blocks.order[position], next)
  claim layout.new_starts[position + 1] == layout.start_of(next)

  last = layout.positions[next]
  prove position < last
    and every at in position + 1..last { not layout.blocks.has_code(layout.blocks.order[at]) }
  prove every at in position + 1..last { layout.new_starts[at + 1] == layout.new_starts[at] }
}
