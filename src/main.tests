import ./engine { Landing }
import ./model { Ending, Model, Step }

with main

test "it lists the table, and saves nothing unless it's asked to" {
  expect run_with("function") == 0 and saved("table") == "earlier".bytes
  expect Stdout.out == """
    1..3 -> handler 9, depth 0
    3..6 -> handler 11, depth 2
    6..9 -> handler 9, depth 0
    11..13 -> handler 9, depth 0
    13..16 -> handler 11, depth 2

    """
}

test "--layout lists the blocks first, and changes neither the entries nor the saved table" {
  expect run_with("function -o plain") == 0
  entries = replace(edit Stdout.out, [])
  expect run_with("function --layout -o table") == 0 and saved("table") == saved("plain")
  blocks = """
    block "entry" 0..4
    block "rest" 4..9
    block "outer_catch" 9..11
    block "inner_catch" 11..13
    block "rare" 13..16

    """
  expect Stdout.out == concat([blocks, entries])
}

test "the layout has empty blocks too, and no name can break its line" {
  name = `"a \"b\"\\\n\u0001é"`
  blocks = `[{"name": "", "size": 2}, {"name": NAME, "size": 0}]`
  source = `{"blocks": ` + blocks + `, "regions": [], "order": ["", NAME]}`
  Fs.files["function"] = source.replace("NAME", name).bytes
  expect run_with("function --layout") == 0
  expect Stdout.out == "block \"\" 0..2\nblock {name} 2..2\n"
}

test "a run that's refused, fails a check or can't save prints no layout" {
  exit_code: u8 = each(1, 2, 3)
  match exit_code {
    1 => Fs.files["function"] = cold_block.replace(`"end": 14`, `"end": 17`)
    2 => Fs.free_bytes = 0
    else => Engine.encode.answer_next([])
  }

  expect run_with("function --layout -o table") == exit_code
  expect saved("table") == "earlier".bytes and Stdout.out == ""
}

// Runs the command on the model's JSON, and compares every byte that it saves or prints.
fn expect_model_output(model: Model, seed: u64, scale: u32) {
  order = model.shuffled_order(seed)
  Fs.files["function"] = model.source(order, scale, seed).bytes
  var bytes = List<u8>(), lines = ""
  for Entry { start, length, landing } in model.entries(order, scale) {
    bytes.put_le32(start)
    bytes.put_le16(length)
    bytes.put_le16(landing.depth)
    bytes.put_le32(landing.handler)
    lines.add("{start}..{start + length} -> handler {landing.handler}, depth {landing.depth}\n")
  }

  expect run_with("function -o table") == 0
  expect saved("table") == bytes
  expect Stdout.out == lines

  Stdout.out.clear()
  expect run_with("function --layout -o with_layout") == 0
  expect saved("with_layout") == bytes
  expect Stdout.out == model.layout_lines(order, scale) + lines
}

test "from JSON to the saved bytes and the listing, it agrees with the model" (
  steps: List<Step>,
  seed: u64,
) {
  expect_model_output(Model(steps), seed, scale: 1)
}

test "it agrees with the model when blocks go on to others" (
  steps: List<Step>,
  endings: List<Ending>,
  seed: u64,
) {
  expect_model_output(Model(steps, endings), seed, scale: 1)
}

// Each instruction becomes up to 65,536 lookups, so there are few steps.
type FewSteps = List<Step> where it.size <= 12

// One, two or three stretched instructions fill an entry exactly, or go just past that.
table Stretch | scale: u32 {
  third       | 21_845
  over_half   | 32_768
  full        | 65_535
  over_full   | 65_536
}

test "it agrees with the model when ranges are too long for one entry" (
  depth: u16,
  steps: FewSteps,
  seed: u64,
  stretch: Stretch,
) {
  protected: List<Step> = [:begin_any_try(0, depth), :emit(2)]
  expect_model_output(Model(protected + steps), seed, stretch.scale)
}

test "it agrees with the model when a jump changes a range that's about to be split" (
  depth: u16,
  steps: FewSteps,
  endings: List<Ending>,
  seed: u64,
  stretch: Stretch,
) {
  protected: List<Step> = [:begin_any_try(0, depth), :emit(1), :end_block, :emit(1)]
  expect_model_output(Model(protected + steps, endings), seed, stretch.scale)
}

// Marks one block after another as dead. A mark that has to be refused is taken off again, so that
// the later ones are tried on a valid function.
fn expect_model_output_with_dead(take model: Model, picks: [u8], seed: u64, scale: u32) {
  order = model.shuffled_order(seed)
  for pick in picks {
    marked = model.with_dead(pick)
    Stdout.out.clear()
    if marked.needs_dead_code(order, scale) {
      Fs.files["function"] = marked.source(order, scale, seed).bytes
      Log.lines.clear()
      expect run_with("function --layout -o refused") == 1
      expect Stdout.out == "" and not Fs.files.has("refused")
      expect Log.lines.size == 1 and Log.lines[0].ends_with("which is dead")
    } else {
      expect_model_output(marked, seed, scale)
      model = marked
    }
  }
}

type Picks = List<u8> where 1 <= it.size <= 8

test "it agrees with the model on what's left out or refused when blocks are dead" (
  steps: List<Step>,
  endings: List<Ending>,
  picks: Picks,
  seed: u64,
) {
  expect_model_output_with_dead(Model(steps, endings), picks, seed, scale: 1)
}

test "it agrees with the model when a dead block changes a range that's about to be split" (
  steps: FewSteps,
  endings: List<Ending>,
  pick: u8,
  seed: u64,
  stretch: Stretch,
) {
  protected: List<Step> = [
    :begin_any_try(0, 1),
    :emit(1),
    :end_block,
    :emit(1),
    :end_block,
    :emit(1),
  ]
  expect_model_output_with_dead(Model(protected + steps, endings), [pick], seed, stretch.scale)
}

test "a function with no code has an empty table" {
  Fs.files["function"] = `{"blocks": [], "regions": [], "order": []}`.bytes
  expect run_with("function -o table") == 0 and saved("table").is_empty() and Stdout.out == ""
}

test "a bad function leaves the earlier table alone" {
  Fs.files["function"] = `{"blocks": [], "regions": [], "order": ["a"]}`.bytes
  expect run_with("function -o table") == 1 and saved("table") == "earlier".bytes
  expect Log.lines == [`range-table: the order has "a", which isn't a block`]
}

test "a table that fails its check is neither saved nor listed" {
  Engine.encode.answer_next([])
  expect run_with("function -o table") == 3
    and saved("table") == "earlier".bytes
    and Stdout.out == ""
  expect Log.lines
    == ["range-table: the check failed at 1: found no handler; expected handler 9, depth 0"]
}

test "a table with extra bytes is neither saved nor listed, though every lookup is right" {
  landing = Landing { handler: 0, depth: 0 }
  extra: List<u8> = each(
    [0],
    Engine.encode([Entry { start: 1, length: 1, landing }]),   // An earlier entry hides it.
    Engine.encode([Entry { start: 16, length: 1, landing }]),  // It's past the end of the code.
  )
  Engine.encode.answer_next(Engine.encode(cold_block_entries()) + extra)
  expect run_with("function -o table") == 3
  expect saved("table") == "earlier".bytes and Stdout.out == ""
  expect Log.lines
    == ["range-table: the check failed: the table has {60 + extra.size} bytes; expected 60"]
}

test "nor is a table whose entries aren't the ones that would be listed" {
  var entries = cold_block_entries()
  entries.swap(1, 2)
  Engine.encode.answer_next(Engine.encode(entries))
  expect run_with("function -o table") == 3
  expect saved("table") == "earlier".bytes and Stdout.out == ""
  expect Log.lines == ["range-table: the check failed: entry 1 wasn't encoded as it was written"]
}

test "a missing input, or an output that can't be saved, is reported" {
  expect run_with(each("missing", "function -o missing/table")) == 2 and Stdout.out == ""
  expect Log.lines.any(line => line.contains("no such file or folder"))
}

test "the report of a missing input names it" {
  expect run_with("f.json") == 2 and Stdout.out == ""
  expect Log.lines == [`range-table: "f.json": no such file or folder`]
}

test "a wrong argument is reported, and nothing is output" {
  expect run_with(each("", "function extra", "function --out", "function --in table")) == 2
  expect saved("table") == "earlier".bytes and Stdout.out == "" and Log.lines.size == 1
}
