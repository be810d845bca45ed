import ./engine { Landing }
import ./model { plain_layout }

test "a block that moves to the end takes its instructions with it" {
  layout = plain_layout([2, 3, 1], [0, 2, 1])
  expect List.filled_by(6, address => layout.new_address(address)) == [0, 1, 3, 4, 5, 2]
  expect layout.origin(2) == Origin { old_start: 5, length: 1 }
  expect layout.origin(4) == Origin { old_start: 3, length: 2 }
}

test "an empty block takes no room" {
  layout = plain_layout([0, 2, 0, 1], [2, 3, 0, 1])
  expect List.filled_by(3, address => layout.new_address(address)) == [1, 2, 0]
  expect layout.origin(1) == Origin { old_start: 0, length: 2 }
  expect plain_layout([], []).size() == 0
}

test "the new order has to have each block once" {
  expect plain_layout([1, 1, 1], [0, 1, 1]) fails Problem.repeated(1)
  expect plain_layout([1, 1, 1], [2, 0]) fails Problem.left_out(1)
}

test "the function has to fit in 32-bit addresses" {
  expect plain_layout([0xffff_fffe, 1], [1, 0]).new_address(0xffff_fffd) == 0xffff_fffe
  expect plain_layout([0xffff_fffe, 2], [1, 0]) fails Problem.too_large
}

fn falling(size: Address, target: Size) -> Block { Block { name: "", size, exit: :falls(target) } }
fn jumping(size: Address, target: Size) -> Block { Block { name: "", size, exit: :jumps(target) } }
fn plain(size: Address) -> Block { Block { name: "", size } }

test "a falling block gains a jump unless only empty blocks part it from its target" {
  blocks: List<Block> = [falling(2, 1), plain(1), plain(0), plain(1)]
  expect Layout(blocks, [0, 2, 1, 3]).jumps[0] == :absent
  expect Layout(blocks, each([0, 3, 1, 2], [1, 3, 0, 2], [1, 3, 2, 0])).jumps[0] == :added(1)
}

test "an added jump counts as coming from the instruction before it" {
  layout = Layout([falling(2, 1), plain(1), plain(1)], [0, 2, 1])
  expect List.filled_by(4, address => layout.new_address(address)) == [0, 1, 4, 3]
  expect layout.origin(0) == Origin { old_start: 0, length: 2 }
  expect layout.origin(2) == Origin { old_start: 1, length: 1 }
}

test "the added jumps have to fit in 32-bit addresses too" {
  expect Layout([falling(0xffff_fffd, 1), plain(1)], [1, 0]).size() == 0xffff_ffff
  expect Layout([falling(0xffff_fffe, 1), plain(1)], [0, 1]).size() == 0xffff_ffff
  expect Layout([falling(0xffff_fffe, 1), plain(1)], [1, 0]) fails Problem.grows_too_large
}

test "a jump is dropped if only empty blocks part it from its target, even if nothing moves" {
  blocks: List<Block> = [jumping(2, 2), plain(0), plain(1), jumping(1, 3)]
  layout = Layout(blocks, [0, 1, 2, 3])
  expect layout.jumps == [:dropped, :absent, :absent, :kept(3)]
  expect layout.origin(0) == Origin { old_start: 0, length: 1 } and layout.new_address(2) == 1
  expect Layout(blocks, each([0, 3, 1, 2], [1, 2, 3, 0])).jumps[0] == :kept(2)
}

test "a jump is kept if it's a handler, even of an empty region, but not if it's only next to one" {
  handler: u32 = each(0, 1, 2)
  region = Region { start: 0, end: 0, landing: Landing { handler, depth: 0 } }
  expect Layout([jumping(2, 1), plain(1)], [0, 1], [region]).jumps[0]
    == if handler == 1 { :kept(1) } else { :dropped }
}

test "a block that shrinks to nothing is still a follower" {
  layout = Layout([jumping(2, 3), jumping(1, 2), jumping(1, 3), plain(1)], [0, 1, 2, 3])
  expect layout.jumps == [:kept(3), :dropped, :dropped, :absent]
  expect layout.new_starts == [0, 2, 2, 2, 3]
}

test "a dropped jump makes room for one that's added before it" {
  blocks: List<Block> = [falling(0xffff_fffc, 1), plain(1), jumping(1, 3), plain(1)]
  expect Layout(blocks, [1, 0, 2, 3]).size() == 0xffff_ffff
  expect Layout(blocks, [1, 0, 3, 2]) fails Problem.grows_too_large
}
