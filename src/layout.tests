import ./model { plain_layout }

test "a block that moves to the end takes its instructions with it" {
  layout = plain_layout([2, 3, 1], [0, 2, 1])
  expect List.filled_by(6, address => layout.new_address(address)) == [0, 1, 3, 4, 5, 2]
  expect layout.origin(2) == Origin { old_start: 5, length: 1 }
  expect layout.origin(4) == Origin { old_start: 3, length: 2 }
}

test "an empty block takes no room" {
  layout = plain_layout([0, 2, 0, 1], [2, 3, 0, 1])
  expect List.filled_by(3, address => layout.new_address(address)) == [1, 2, 0]
  expect layout.origin(1) == Origin { old_start: 0, length: 2 }
  expect plain_layout([], []).size() == 0
}

test "the new order has to have each block once" {
  expect plain_layout([1, 1, 1], [0, 1, 1]) fails Problem.repeated(1)
  expect plain_layout([1, 1, 1], [2, 0]) fails Problem.left_out(1)
}

test "the function has to fit in 32-bit addresses" {
  expect plain_layout([0xffff_fffe, 1], [1, 0]).new_address(0xffff_fffd) == 0xffff_fffe
  expect plain_layout([0xffff_fffe, 2], [1, 0]) fails Problem.too_large
}
