// Whole runs of main, for how regions become entries.
import ./main { run_on }

with main

test "ranges that a move brings together merge only if their handler and depth agree" {
  exit_code = run_on(
    "function",
    blocks: [
      `{"name": "a", "size": 2}`,
      `{"name": "b", "size": 2}`,
      `{"name": "c", "size": 2}`,
      `{"name": "d", "size": 2}`,
      `{"name": "catch", "size": 2}`,
    ],
    regions: [
      `{"start": 0, "end": 2, "handler": 8, "depth": 1}`,
      `{"start": 2, "end": 4, "handler": 8, "depth": 2}`,
      `{"start": 4, "end": 6, "handler": 8, "depth": 1}`,
      `{"start": 6, "end": 8, "handler": 9, "depth": 2}`,
    ],
    order: `["catch", "a", "c", "b", "d"]`,
  )
  expect exit_code == 0
  expect Stdout.out == """
    2..6 -> handler 0, depth 1
    6..8 -> handler 0, depth 2
    8..10 -> handler 1, depth 2

    """
}

test "of two regions with the same range, only the first gets entries" {
  exit_code = run_on(
    "function",
    blocks: [`{"name": "head", "size": 3}`, `{"name": "tail", "size": 3}`],
    regions: [
      `{"start": 1, "end": 5, "handler": 4, "depth": 3}`,
      `{"start": 1, "end": 5, "handler": 0, "depth": 0}`,
    ],
    order: `["tail", "head"]`,
  )
  expect exit_code == 0
  expect Stdout.out == """
    0..2 -> handler 1, depth 3
    4..6 -> handler 1, depth 3

    """
}

test "a long range is split into full entries, and then one for what's left" {
  exit_code = run_on(
    "function",
    blocks: [`{"name": "body", "size": 131071}`, `{"name": "catch", "size": 1}`],
    regions: [`{"start": 0, "end": 131071, "handler": 131071, "depth": 65535}`],
    order: `["catch", "body"]`,
  )
  expect exit_code == 0
  expect Stdout.out == """
    1..65536 -> handler 0, depth 65535
    65536..131071 -> handler 0, depth 65535
    131071..131072 -> handler 0, depth 65535

    """
}

test "regions that cross are refused, and nothing is listed" {
  exit_code = run_on(
    "function",
    blocks: [`{"name": "body", "size": 6}`],
    regions: [
      `{"start": 0, "end": 3, "handler": 5, "depth": 0}`,
      `{"start": 2, "end": 5, "handler": 5, "depth": 1}`,
    ],
    order: `["body"]`,
  )
  expect exit_code == 1 and Stdout.out == ""
  expect Log.lines
    == ["range-table: regions[0] and regions[1] overlap, but neither is inside the other"]
}
