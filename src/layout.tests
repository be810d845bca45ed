import ./jumps { Exit }

pub fn layout_of(
  sizes: [Address],
  order: [Size],
  exits: List<(Size, Exit)> = [],
  handlers: [u32] = [],
  dead: [Size] = [],
) -> Layout {
  Layout(Blocks { sizes, order, dead: Set.of(dead), exits: Map.of_pairs(exits), handlers })
}

test "a block that moves to the end takes its instructions with it" {
  layout = layout_of([2, 3, 1], [0, 2, 1])
  expect List.filled_by(6, address => layout.new_address(address)) == [0, 1, 3, 4, 5, 2]
  expect layout.origin(2) == Origin { old_start: 5, length: 1 }
  expect layout.origin(4) == Origin { old_start: 3, length: 2 }
}

test "an empty block takes no room" {
  layout = layout_of([0, 2, 0, 1], [2, 3, 0, 1])
  expect List.filled_by(3, address => layout.new_address(address)) == [1, 2, 0]
  expect layout.origin(1) == Origin { old_start: 0, length: 2 }
  expect layout_of([], []).new_size() == 0
}

test "the new order has to have each block once" {
  expect layout_of([1, 1, 1], [0, 1, 1]) fails Problem.repeated(1)
  expect layout_of([1, 1, 1], [2, 0]) fails Problem.left_out(1)
}

test "the function has to fit in 32-bit addresses" {
  expect layout_of([0xffff_fffe, 1], [1, 0]).new_address(0xffff_fffd) == 0xffff_fffe
  expect layout_of([0xffff_fffe, 2], [1, 0]) fails Problem.too_large
}

fn jumps_of(layout: Layout) -> List<Jump?> {
  List.filled_by(layout.blocks.sizes.size, block => layout.jumps.get(block))
}

test "a falling block gains a jump unless only empty blocks part it from its target" {
  expect layout_of([2, 1, 0, 1], [0, 2, 1, 3], [(0, :falls(1))]).jumps.is_empty()
  order: List<Size> = each([0, 3, 1, 2], [1, 3, 0, 2], [1, 3, 2, 0])
  expect layout_of([2, 1, 0, 1], order, [(0, :falls(1))]).jumps[0] == :added(1)
}

test "an added jump counts as coming from the instruction before it" {
  layout = layout_of([2, 1, 1], [0, 2, 1], [(0, :falls(1))])
  expect List.filled_by(4, address => layout.new_address(address)) == [0, 1, 4, 3]
  expect layout.origin(0) == Origin { old_start: 0, length: 2 }
  expect layout.origin(2) == Origin { old_start: 1, length: 1 }
}

test "the added jumps have to fit in 32-bit addresses too" {
  exits: List<(Size, Exit)> = [(0, :falls(1))]
  expect layout_of([0xffff_fffd, 1], [1, 0], exits).new_size() == 0xffff_ffff
  expect layout_of([0xffff_fffe, 1], [0, 1], exits).new_size() == 0xffff_ffff
  expect layout_of([0xffff_fffe, 1], [1, 0], exits) fails Problem.grows_too_large
}

test "a jump is dropped if only empty blocks part it from its target, even if nothing moves" {
  exits: List<(Size, Exit)> = [(0, :jumps(2)), (3, :jumps(3))]
  layout = layout_of([2, 0, 1, 1], [0, 1, 2, 3], exits)
  expect jumps_of(layout) == [:dropped, none, none, :kept(3)]
  expect layout.origin(0) == Origin { old_start: 0, length: 1 } and layout.new_address(2) == 1
  expect layout_of([2, 0, 1, 1], each([0, 3, 1, 2], [1, 2, 3, 0]), exits).jumps[0] == :kept(2)
}

test "a jump is kept if it's a handler, but not if it's only next to one" {
  handler: u32 = each(0, 1, 2)
  expect layout_of([2, 1], [0, 1], [(0, :jumps(1))], [handler]).jumps[0]
    == if handler == 1 { :kept(1) } else { :dropped }
}

test "a block that shrinks to nothing is still a follower" {
  layout = layout_of([2, 1, 1, 1], [0, 1, 2, 3], [(0, :jumps(3)), (1, :jumps(2)), (2, :jumps(3))])
  expect jumps_of(layout) == [:kept(3), :dropped, :dropped, none]
  expect layout.new_starts == [0, 2, 2, 2, 3]
}

test "a dropped jump makes room for one that's added before it" {
  exits: List<(Size, Exit)> = [(0, :falls(1)), (2, :jumps(3))]
  expect layout_of([0xffff_fffc, 1, 1, 1], [1, 0, 2, 3], exits).new_size() == 0xffff_ffff
  expect layout_of([0xffff_fffc, 1, 1, 1], [1, 0, 3, 2], exits) fails Problem.grows_too_large
}

test "a dead block takes no room, but keeps its old addresses" {
  layout = layout_of([2, 3, 1], [2, 1, 0], dead: [1])
  expect layout.new_starts == [0, 1, 1, 3] and layout.old_size() == 6
  expect layout.new_address(5) == 0 and layout.origin(1) == Origin { old_start: 0, length: 2 }
}

test "the search for a follower passes over a dead block" {
  exits: List<(Size, Exit)> = [(0, :falls(1)), (1, :jumps(4))]
  expect jumps_of(layout_of([2, 2, 1, 1, 1], [0, 2, 1, 3, 4], exits, dead: [2, 3]))
    == [none, :dropped, none, none, none]
  expect jumps_of(layout_of([2, 2, 1, 1, 1], [0, 2, 4, 1, 3], exits, dead: [2, 3]))
    == [:added(1), :kept(4), none, none, none]
}

test "a dead block counts toward the limit on the input, but not the one on the final code" {
  exits: List<(Size, Exit)> = [(0, :falls(1))]
  expect layout_of([0xffff_fffd, 1, 1], [1, 2, 0], exits, dead: [2]).new_size() == 0xffff_ffff
  expect layout_of([0xffff_fffd, 1, 1], [1, 2, 0], exits) fails Problem.grows_too_large
  expect layout_of([1, 0xffff_ffff], [0, 1], dead: [1]) fails Problem.too_large
}
