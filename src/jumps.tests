// Whole runs of main on functions whose blocks fall or jump.
import ./main { run_on }

with main

test "a cold block gets a jump to it and a jump back" {
  exit_code = run_on(
    "function --layout",
    blocks: [
      `{"name": "entry", "size": 4, "falls": true}`,
      `{"name": "rare", "size": 3, "falls": true}`,
      `{"name": "rest", "size": 5}`,
      `{"name": "inner_catch", "size": 2, "jumps_to": "rest"}`,
      `{"name": "outer_catch", "size": 2}`,
    ],
    regions: [
      `{"start": 1, "end": 14, "handler": 14, "depth": 0}`,
      `{"start": 3, "end": 9, "handler": 12, "depth": 2}`,
    ],
    order: `["entry", "rest", "outer_catch", "inner_catch", "rare"]`,
  )
  expect exit_code == 0
  expect Stdout.out == """
    block "entry" 0..5, jump added to 14
    block "rest" 5..10
    block "outer_catch" 10..12
    block "inner_catch" 12..14, jump kept to 5
    block "rare" 14..18, jump added to 5
    1..3 -> handler 10, depth 0
    3..7 -> handler 12, depth 2
    7..10 -> handler 10, depth 0
    12..14 -> handler 10, depth 0
    14..18 -> handler 12, depth 2

    """
}

test "a dropped jump takes its region with it" {
  exit_code = run_on(
    "function --layout",
    blocks: [
      `{"name": "test", "size": 2, "falls": true}`,
      `{"name": "then", "size": 3, "jumps_to": "join"}`,
      `{"name": "else", "size": 2, "falls": true}`,
      `{"name": "join", "size": 2, "falls": false}`,
      `{"name": "catch", "size": 1}`,
    ],
    regions: [
      `{"start": 2, "end": 9, "handler": 9, "depth": 1}`,
      `{"start": 4, "end": 5, "handler": 9, "depth": 2}`,
    ],
    order: `["test", "then", "join", "catch", "else"]`,
  )
  expect exit_code == 0
  expect Stdout.out == """
    block "test" 0..2
    block "then" 2..4, jump dropped
    block "join" 4..6
    block "catch" 6..7
    block "else" 7..10, jump added to 4
    2..6 -> handler 6, depth 1
    7..10 -> handler 6, depth 1

    """
}

test "a jump that's a handler is kept, and a block may shrink to nothing" {
  exit_code = run_on(
    "function --layout",
    blocks: [
      `{"name": "a", "size": 2, "falls": true}`,
      `{"name": "gap", "size": 0}`,
      `{"name": "hop", "size": 1, "jumps_to": "b"}`,
      `{"name": "catch", "size": 1, "jumps_to": "end"}`,
      `{"name": "b", "size": 2}`,
      `{"name": "end", "size": 1}`,
    ],
    regions: [`{"start": 0, "end": 3, "handler": 3, "depth": 0}`],
    order: `["a", "catch", "end", "hop", "gap", "b"]`,
  )
  expect exit_code == 0
  expect Stdout.out == """
    block "a" 0..3, jump added to 5
    block "catch" 3..4, jump kept to 4
    block "end" 4..5
    block "hop" 5..5, jump dropped
    block "gap" 5..5
    block "b" 5..7
    0..3 -> handler 3, depth 0

    """
}

test "an added jump is split from a full entry" {
  exit_code = run_on(
    "function",
    blocks: [
      `{"name": "body", "size": 65535, "falls": true}`,
      `{"name": "rest", "size": 1}`,
      `{"name": "catch", "size": 1}`,
    ],
    regions: [`{"start": 0, "end": 65535, "handler": 65536, "depth": 3}`],
    order: `["body", "catch", "rest"]`,
  )
  expect exit_code == 0
  expect Stdout.out == """
    0..65535 -> handler 65536, depth 3
    65535..65536 -> handler 65536, depth 3

    """
}

test "a block may jump to itself, and its name is quoted" {
  exit_code = run_on(
    "function --layout --out table.bin",
    blocks: [
      `{"name": "start", "size": 2, "falls": true}`,
      `{"name": "the \"loop\"", "size": 3, "jumps_to": "the \"loop\""}`,
      `{"name": "catch", "size": 1}`,
    ],
    regions: [`{"start": 2, "end": 5, "handler": 5, "depth": 0}`],
    order: `["start", "catch", "the \"loop\""]`,
  )
  expect exit_code == 0
  expect Stdout.out == """
    block "start" 0..3, jump added to 4
    block "catch" 3..4
    block "the \\"loop\\"" 4..7, jump kept to 4
    4..7 -> handler 3, depth 0

    """
  expect Fs.files.get("table.bin") == [4, 0, 0, 0, 3, 0, 0, 0, 3, 0, 0, 0]
}

test "a block can't fall off the end" {
  exit_code = run_on(
    "function --layout",
    blocks: [
      `{"name": "head", "size": 2}`,
      `{"name": "tail", "size": 2, "falls": true}`,
      `{"name": "mark", "size": 0}`,
    ],
    regions: [],
    order: `["tail", "head", "mark"]`,
  )
  expect exit_code == 1 and Stdout.out == ""
  expect Log.lines == [`range-table: block "tail" falls, but no block after it has any code`]
}

test "a block can't jump to an empty one" {
  exit_code = run_on(
    "function",
    blocks: [
      `{"name": "leap", "size": 2, "jumps_to": "mark"}`,
      `{"name": "mark", "size": 0}`,
      `{"name": "rest", "size": 2}`,
    ],
    regions: [],
    order: `["leap", "mark", "rest"]`,
  )
  expect exit_code == 1 and Stdout.out == ""
  expect Log.lines == [`range-table: block "leap" jumps to "mark", which is empty`]
}

test "an added jump can make the code too large" {
  exit_code = run_on(
    "function --layout",
    blocks: [`{"name": "huge", "size": 4294967294, "falls": true}`, `{"name": "rest", "size": 1}`],
    regions: [],
    order: `["rest", "huge"]`,
  )
  expect exit_code == 1 and Stdout.out == ""
  expect Log.lines
    == [`range-table: with its added jumps, the code has more than 4,294,967,295 instructions`]
}

test "a jump that's added over a block that shrank to nothing stays" {
  exit_code = run_on(
    "function --layout",
    blocks: [
      `{"name": "a", "size": 2, "falls": true}`,
      `{"name": "b", "size": 2}`,
      `{"name": "c", "size": 1, "jumps_to": "b"}`,
    ],
    regions: [`{"start": 0, "end": 2, "handler": 3, "depth": 1}`],
    order: `["a", "c", "b"]`,
  )
  expect exit_code == 0
  expect Stdout.out == """
    block "a" 0..3, jump added to 3
    block "c" 3..3, jump dropped
    block "b" 3..5
    0..3 -> handler 4, depth 1

    """
}

test "an empty region keeps the jump that's its handler, and its table is an empty file" {
  exit_code = run_on(
    "function --layout --out table.bin",
    blocks: [`{"name": "a", "size": 2, "jumps_to": "b"}`, `{"name": "b", "size": 1}`],
    regions: [`{"start": 1, "end": 1, "handler": 1, "depth": 0}`],
    order: `["a", "b"]`,
  )
  expect exit_code == 0
  expect Stdout.out == """
    block "a" 0..2, jump kept to 2
    block "b" 2..3

    """
  expect Fs.files["table.bin"].is_empty()
}
