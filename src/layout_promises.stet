// What README.md promises of the final code, under "From the function to the final code", apart
// from what the claims on Layout already say.
part of layout

// Only dead code and dropped jumps are lost, so a rule about every new address covers all the rest.
pub proof fn nothing_is_lost(layout: Layout, from: Address) {
  require layout.keeps(from)
  claim any to in 0..layout.new_size() { layout.moves(from, to) }

  prove layout.moves(from, layout.new_address(from))
}

// Neither dead code nor a dropped jump is in the final code, and no jump is added after either.
pub proof fn only_kept_code_is_placed(layout: Layout, from: Int, to: Int) {
  require layout.stands_for(from, to)
  claim layout.keeps(from)

  moved_code_is_kept(layout, from, if layout.moves(from, to) { to } else { to - 1 })
}

// No two instructions are moved to one address, and no instruction is moved to two.
pub proof fn moves_one_to_one(layout: Layout, from: Int, to: Int, other_from: Int, other_to: Int) {
  about layout.moves(from, to), layout.moves(other_from, other_to)

  require layout.moves(from, to), layout.moves(other_from, other_to)

  claim (from == other_from) == (to == other_to)

  starts_are_sorted(layout)
}

// No handler is dropped.
pub proof fn handlers_are_kept(layout: Layout) {
  claim every handler in layout.blocks.handlers { not layout.is_dropped_jump(handler) }

  prove every block, jump in layout.jumps {
    if jump is :dropped { not layout.blocks.ends_in_handler(block) }
  }
}

// The harm that the rule for jumps has to prevent: a block that goes on to the wrong code.
pub proof fn blocks_reach_their_targets(layout: Layout, position: Size) {
  require position < layout.blocks.order.size

  // It never goes on to a block that's left out.
  claim if layout.blocks.exits.get(layout.blocks.order[position]) is some(exit) {
    not layout.blocks.dead.has(exit.target())
  }

  // It jumps to its own target, or has no jump and ends just where its target starts. A block with
  // no target is left as it was.
  claim match (
    layout.blocks.exits.get(layout.blocks.order[position]),
    layout.jumps.get(layout.blocks.order[position]),
  ) {
    (none, jump) => jump is none
    (some(:falls(target)), some(:added(to))) | (some(:jumps(target)), some(:kept(to))) =>
      to == target
    (some(:falls(target)), none) | (some(:jumps(target)), some(:dropped)) =>
      layout.new_starts[position + 1] == layout.start_of(target)
    else => false
  }

  block = layout.blocks.order[position]
  if layout.blocks.exits.get(block) is some(exit)
      and layout.blocks.is_followed_by(block, exit.target()) {
    runs_into_follower(layout, position, exit.target())
  }
}

// Even a target that has shrunk to nothing has code after it, so no block goes on to the very end.
pub proof fn targets_stay_inside(layout: Layout, target: Size) {
  require layout.blocks.has_code(target)
  claim layout.start_of(target) < layout.new_size()
  decreases layout.blocks.order.size - layout.positions[target]

  starts_are_sorted(layout)
  if layout.jumps.get(target) is some(:dropped) and layout.blocks.exits.get(target) is some(exit) {
    prove layout.positions[target] < layout.positions[exit.target()]
    targets_stay_inside(layout, exit.target())
  }
}
