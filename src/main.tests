// Whole runs of main, for its exit codes and for what a run that fails leaves behind.
import ./engine { Landing }

with main

test "a run that's refused, fails a check or can't save prints no layout" {
  exit_code: u8 = each(1, 2, 3)
  match exit_code {
    1 => Fs.files["function"] = cold_block.replace(`"end": 14`, `"end": 17`)
    2 => Fs.free_bytes = 0
    else => Engine.encode.answer_next([])
  }

  expect run_with("function --layout -o table") == exit_code
  expect saved("table") == "earlier".bytes and Stdout.out == ""
}

test "a function with no code has an empty table" {
  Fs.files["function"] = `{"blocks": [], "regions": [], "order": []}`.bytes
  expect run_with("function -o table") == 0 and saved("table").is_empty() and Stdout.out == ""
}

test "a bad function leaves the earlier table alone" {
  Fs.files["function"] = `{"blocks": [], "regions": [], "order": ["a"]}`.bytes
  expect run_with("function -o table") == 1 and saved("table") == "earlier".bytes
  expect Log.lines == [`range-table: the order has "a", which isn't a block`]
}

test "a table that fails its check is neither saved nor listed" {
  Engine.encode.answer_next([])
  expect run_with("function -o table") == 3
    and saved("table") == "earlier".bytes
    and Stdout.out == ""
  expect Log.lines
    == ["range-table: the check failed at 1: found no handler; expected handler 9, depth 0"]
}

test "a table with extra bytes is neither saved nor listed, though every lookup is right" {
  landing = Landing { handler: 0, depth: 0 }
  extra: List<u8> = each(
    [0],
    Engine.encode([Entry { start: 1, length: 1, landing }]),   // An earlier entry hides it.
    Engine.encode([Entry { start: 16, length: 1, landing }]),  // It's past the end of the code.
  )
  Engine.encode.answer_next(Engine.encode(cold_block_entries()) + extra)
  expect run_with("function -o table") == 3
  expect saved("table") == "earlier".bytes and Stdout.out == ""
  expect Log.lines
    == ["range-table: the check failed: the table has {60 + extra.size} bytes; expected 60"]
}

test "nor is a table whose entries aren't the ones that would be listed" {
  var entries = cold_block_entries()
  entries.swap(1, 2)
  Engine.encode.answer_next(Engine.encode(entries))
  expect run_with("function -o table") == 3
  expect saved("table") == "earlier".bytes and Stdout.out == ""
  expect Log.lines == ["range-table: the check failed: entry 1 wasn't encoded as it was written"]
}

test "a missing input, or an output that can't be saved, is reported" {
  expect run_with(each("missing", "function -o missing/table")) == 2 and Stdout.out == ""
  expect Log.lines.any(line => line.contains("no such file or folder"))
}

test "the report of a missing input names it" {
  expect run_with("f.json") == 2 and Stdout.out == ""
  expect Log.lines == [`range-table: "f.json": no such file or folder`]
}

test "a wrong argument is reported, and nothing is output" {
  expect run_with(each("", "function extra", "function --out", "function --in table")) == 2
  expect saved("table") == "earlier".bytes and Stdout.out == "" and Log.lines.size == 1
}
