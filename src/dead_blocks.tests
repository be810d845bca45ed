// Whole runs of main on functions that have dead blocks.
import ./main { run_on }

with main

test "a region of only dead code gets no entry, and its neighbors merge" {
  exit_code = run_on(
    "function",
    blocks: [
      `{"name": "first", "size": 3}`,
      `{"name": "debug", "size": 4, "dead": true}`,
      `{"name": "second", "size": 2, "dead": false}`,
      `{"name": "catch", "size": 1}`,
    ],
    regions: [
      `{"start": 0, "end": 9, "handler": 9, "depth": 0}`,
      `{"start": 4, "end": 6, "handler": 9, "depth": 2}`,
    ],
    order: `["first", "debug", "second", "catch"]`,
  )
  expect exit_code == 0
  expect Stdout.out == """
    0..5 -> handler 5, depth 0

    """
}

test "a block falls past a dead one without a jump" {
  exit_code = run_on(
    "function --layout",
    blocks: [
      `{"name": "entry", "size": 2, "falls": true}`,
      `{"name": "body", "size": 3}`,
      `{"name": "trace", "size": 2, "falls": true, "dead": true}`,
      `{"name": "catch", "size": 1}`,
    ],
    regions: [`{"start": 0, "end": 5, "handler": 7, "depth": 1}`],
    order: `["entry", "trace", "body", "catch"]`,
  )
  expect exit_code == 0
  expect Stdout.out == """
    block "entry" 0..2
    block "trace" 2..2, left out
    block "body" 2..5
    block "catch" 5..6
    0..5 -> handler 5, depth 1

    """
}

test "a dead try takes its dead handler with it" {
  exit_code = run_on(
    "function --layout",
    blocks: [
      `{"name": "entry", "size": 2, "jumps_to": "rest"}`,
      `{"name": "try", "size": 3, "jumps_to": "rest", "dead": true}`,
      `{"name": "catch", "size": 2, "falls": true, "dead": true}`,
      `{"name": "rest", "size": 3}`,
      `{"name": "outer", "size": 1}`,
    ],
    regions: [
      `{"start": 2, "end": 5, "handler": 5, "depth": 2}`,
      `{"start": 0, "end": 10, "handler": 10, "depth": 0}`,
    ],
    order: `["entry", "rest", "outer", "try", "catch"]`,
  )
  expect exit_code == 0
  expect Stdout.out == """
    block "entry" 0..1, jump dropped
    block "rest" 1..4
    block "outer" 4..5
    block "try" 5..5, left out
    block "catch" 5..5, left out
    0..4 -> handler 4, depth 0

    """
}

test "ranges that meet across dead blocks are split as one" {
  exit_code = run_on(
    "function --layout",
    blocks: [
      `{"name": "first", "size": 40000}`,
      `{"name": "debug", "size": 10, "dead": true}`,
      `{"name": "label", "size": 0, "dead": true}`,
      `{"name": "second", "size": 40000}`,
      `{"name": "catch", "size": 1}`,
    ],
    regions: [`{"start": 0, "end": 80010, "handler": 80010, "depth": 3}`],
    order: `["catch", "first", "debug", "label", "second"]`,
  )
  expect exit_code == 0
  expect Stdout.out == """
    block "catch" 0..1
    block "first" 1..40001
    block "debug" 40001..40001, left out
    block "label" 40001..40001, left out
    block "second" 40001..80001
    1..65536 -> handler 0, depth 3
    65536..80001 -> handler 0, depth 3

    """
}

test "a dead block can't jump to a block that doesn't exist" {
  exit_code = run_on(
    "function --layout",
    blocks: [
      `{"name": "entry", "size": 2}`,
      `{"name": "debug", "size": 2, "jumps_to": "nowhere", "dead": true}`,
    ],
    regions: [],
    order: `["entry", "debug"]`,
  )
  expect exit_code == 1 and Stdout.out == ""
  expect Log.lines == [`range-table: block "debug" jumps to "nowhere", which isn't a block`]
}

test "a dead block still has to be in the order" {
  exit_code = run_on(
    "function --layout",
    blocks: [`{"name": "entry", "size": 2}`, `{"name": "debug", "size": 2, "dead": true}`],
    regions: [],
    order: `["entry"]`,
  )
  expect exit_code == 1 and Stdout.out == ""
  expect Log.lines == [`range-table: the order leaves out "debug"`]
}

test "a live block can't fall into a dead one" {
  exit_code = run_on(
    "function --layout",
    blocks: [
      `{"name": "test", "size": 2, "falls": true}`,
      `{"name": "then", "size": 2, "dead": true}`,
      `{"name": "else", "size": 2}`,
    ],
    regions: [],
    order: `["test", "then", "else"]`,
  )
  expect exit_code == 1 and Stdout.out == ""
  expect Log.lines == [`range-table: block "test" falls into "then", which is dead`]
}

test "an outer region doesn't take the place of one whose handler is dead" {
  exit_code = run_on(
    "function",
    blocks: [
      `{"name": "body", "size": 3}`,
      `{"name": "catch", "size": 1, "dead": true}`,
      `{"name": "outer", "size": 1}`,
    ],
    regions: [
      `{"start": 1, "end": 2, "handler": 3, "depth": 1}`,
      `{"start": 0, "end": 3, "handler": 4, "depth": 0}`,
    ],
    order: `["body", "catch", "outer"]`,
  )
  expect exit_code == 1 and Stdout.out == ""
  expect Log.lines.size == 1 and Log.lines[0].contains("regions[0]")
}

test "the first block may be dead" {
  exit_code = run_on(
    "function --layout",
    blocks: [
      `{"name": "entry", "size": 2, "dead": true}`,
      `{"name": "body", "size": 2}`,
      `{"name": "catch", "size": 1}`,
    ],
    regions: [`{"start": 0, "end": 4, "handler": 4, "depth": 0}`],
    order: `["entry", "body", "catch"]`,
  )
  expect exit_code == 0
  expect Stdout.out == """
    block "entry" 0..0, left out
    block "body" 0..2
    block "catch" 2..3
    0..2 -> handler 2, depth 0

    """
}

test "a handler may be dead if an inner region covers all of its live code" {
  exit_code = run_on(
    "function",
    blocks: [
      `{"name": "body", "size": 2}`,
      `{"name": "cut", "size": 1, "dead": true}`,
      `{"name": "catch", "size": 1}`,
    ],
    regions: [
      `{"start": 0, "end": 3, "handler": 2, "depth": 0}`,
      `{"start": 0, "end": 2, "handler": 3, "depth": 1}`,
    ],
    order: `["body", "cut", "catch"]`,
  )
  expect exit_code == 0 and Stdout.out == "0..2 -> handler 2, depth 1\n"
}

test "a null mark doesn't count as a missing one" {
  exit_code = run_on(
    "function",
    blocks: [`{"name": "body", "size": 2, "dead": null}`],
    regions: [],
    order: `["body"]`,
  )
  expect exit_code == 1 and Stdout.out == ""
  expect Log.lines.size == 1 and Log.lines[0].contains("blocks[0].dead")
}
