// Runs main on each file in examples/, and expects the output that README.md shows.
import ./main { cold_block, run_with, saved }

const branches: [u8] = embed "../examples/branches.json"
const dead_branch: [u8] = embed "../examples/dead_branch.json"

with main

test "cold_block.json is listed, and nothing is saved without --out" {
  Fs.files["function"] = cold_block
  expect run_with("function") == 0 and saved("table") == "earlier".bytes
  expect Stdout.out == """
    1..3 -> handler 9, depth 0
    3..6 -> handler 11, depth 2
    6..9 -> handler 9, depth 0
    11..13 -> handler 9, depth 0
    13..16 -> handler 11, depth 2

    """
}

test "in branches.json, one jump is dropped, one is kept and one is added" {
  Fs.files["function"] = branches
  expect run_with("function --layout") == 0
  expect Stdout.out == """
    block "test" 0..2
    block "then" 2..4, jump dropped
    block "join" 4..6
    block "catch" 6..8, jump kept to 4
    block "else" 8..11, jump added to 4
    2..4 -> handler 6, depth 1
    8..11 -> handler 6, depth 1

    """
}

test "in dead_branch.json, the jump over the dead branch is dropped" {
  Fs.files["function"] = dead_branch
  expect run_with("function --layout") == 0
  expect Stdout.out == """
    block "test" 0..1, jump dropped
    block "then" 1..1, left out
    block "else" 1..3
    block "join" 3..5
    block "catch" 5..7, jump kept to 3
    1..3 -> handler 5, depth 1

    """
}
