// Whole runs of main on generated functions, compared with the model in model.tests.
import ./engine { Entry }
import ./main { run_with, saved }
import ./model { Ending, Model, Step }

with main

// Runs the command on the model's JSON, and compares every byte that it saves or prints.
fn expect_model_output(model: Model, seed: u64, scale: u32) {
  order = model.shuffled_order(seed)
  Fs.files["function"] = model.source(order, scale, seed).bytes
  var bytes = List<u8>(), lines = ""
  for Entry { start, length, landing } in model.entries(order, scale) {
    bytes.put_le32(start)
    bytes.put_le16(length)
    bytes.put_le16(landing.depth)
    bytes.put_le32(landing.handler)
    lines.add("{start}..{start + length} -> handler {landing.handler}, depth {landing.depth}\n")
  }

  expect run_with("function -o table") == 0
  expect saved("table") == bytes
  expect Stdout.out == lines

  Stdout.out.clear()
  expect run_with("function --layout -o with_layout") == 0
  expect saved("with_layout") == bytes
  expect Stdout.out == model.layout_lines(order, scale) + lines
}

test "from JSON to the saved bytes and the listing, it agrees with the model" (
  steps: List<Step>,
  seed: u64,
) {
  expect_model_output(Model(steps), seed, scale: 1)
}

test "it agrees with the model when blocks go on to others" (
  steps: List<Step>,
  endings: List<Ending>,
  seed: u64,
) {
  expect_model_output(Model(steps, endings), seed, scale: 1)
}

// Each instruction becomes up to 65,536 lookups, so there are few steps.
type FewSteps = List<Step> where it.size <= 12

// One, two or three stretched instructions fill an entry exactly, or go just past that.
table Stretch | scale: u32 {
  third       | 21_845
  over_half   | 32_768
  full        | 65_535
  over_full   | 65_536
}

test "it agrees with the model when ranges are too long for one entry" (
  depth: u16,
  steps: FewSteps,
  seed: u64,
  stretch: Stretch,
) {
  protected: List<Step> = [:begin_any_try(0, depth), :emit(2)]
  expect_model_output(Model(protected + steps), seed, stretch.scale)
}

test "it agrees with the model when a jump changes a range that's about to be split" (
  depth: u16,
  steps: FewSteps,
  endings: List<Ending>,
  seed: u64,
  stretch: Stretch,
) {
  protected: List<Step> = [:begin_any_try(0, depth), :emit(1), :end_block, :emit(1)]
  expect_model_output(Model(protected + steps, endings), seed, stretch.scale)
}

// Marks one block after another as dead. A mark that has to be refused is taken off again, so that
// the later ones are tried on a valid function.
fn expect_model_output_with_dead(take model: Model, picks: [u8], seed: u64, scale: u32) {
  order = model.shuffled_order(seed)
  for pick in picks {
    marked = model.with_dead(pick)
    Stdout.out.clear()
    if marked.needs_dead_code(order, scale) {
      Fs.files["function"] = marked.source(order, scale, seed).bytes
      Log.lines.clear()
      expect run_with("function --layout -o refused") == 1
      expect Stdout.out == "" and not Fs.files.has("refused")
      expect Log.lines.size == 1 and Log.lines[0].ends_with("which is dead")
    } else {
      expect_model_output(marked, seed, scale)
      model = marked
    }
  }
}

type Picks = List<u8> where 1 <= it.size <= 8

test "it agrees with the model on what's left out or refused when blocks are dead" (
  steps: List<Step>,
  endings: List<Ending>,
  picks: Picks,
  seed: u64,
) {
  expect_model_output_with_dead(Model(steps, endings), picks, seed, scale: 1)
}

test "it agrees with the model when a dead block changes a range that's about to be split" (
  steps: FewSteps,
  endings: List<Ending>,
  pick: u8,
  seed: u64,
  stretch: Stretch,
) {
  protected: List<Step> = [
    :begin_any_try(0, 1),
    :emit(1),
    :end_block,
    :emit(1),
    :end_block,
    :emit(1),
  ]
  expect_model_output_with_dead(Model(protected + steps, endings), [pick], seed, stretch.scale)
}
