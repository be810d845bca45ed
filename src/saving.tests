// Whole runs of main that save the table. The scripts in test/ cover real pipes and terminals.
import file_details
import server/scenarios
import ./engine { Engine, Entry, Landing, Region }
import ./main { cold_block, cold_block_entries, run_with, saved }

const one_region = `
  {
    "blocks": [{"name": "body", "size": 2}],
    "regions": [{"start": 0, "end": 1, "handler": 1, "depth": 7}],
    "order": ["body"]
  }
  `

const one_region_table: List<u8> = [0, 0, 0, 0, 1, 0, 7, 0, 1, 0, 0, 0]

test "the saved table sends each instruction to its handler" with main {
  expect run_with("function --out table") == 0
  outer = Landing { handler: 9, depth: 0 }
  inner = Landing { handler: 11, depth: 2 }
  expect Engine.look_up(saved("table"), 0, 9)
    == [none, outer, outer, inner, inner, inner, outer, outer, outer]
  expect Engine.look_up(saved("table"), 9, 17)
    == [none, none, outer, outer, inner, inner, inner, none]
}

test "the input is never overwritten" with main {
  expect run_with("function -o ./function") == 2 and saved("function") == cold_block
}

test "a pipe isn't even opened for a table that fails either check" with main {
  file_details.make_pipe("pipe", 0o600)
  Engine.encode.answer_next(each([], Engine.encode(cold_block_entries()) + [0]))
  expect run_with("function -o pipe") == 3 and Stdout.out == ""
  expect Disk.open(mode: :to_stream) never called
}

test "the table stays saved if the listing can't be written" with main {
  Stdout.write_unbuffered.answer_next(:failed(:full))
  expect run_with("function -o table") == 2
  expect saved("table") == Engine.encode(cold_block_entries())
}

test "a full disk leaves the earlier table, and nothing is listed" with main {
  Fs.free_bytes = 0
  expect run_with("function -o table") == 2
  expect saved("table") == "earlier".bytes and Stdout.out == ""
}

// Here main runs as a process, which can be killed or run twice at once.
fn with_processes(scene: fn()) {
  scenarios.run(
    main.main,
    autostart: false,
    files: [("function", cold_block), ("other", one_region), ("table", "earlier")],
    scene,
  )
}

test "whatever fails, the saved table is the earlier one or the new one" with scenarios {
  with_processes(() => scenarios.check_all_or_nothing("function -o table"))
}

test "two runs that save to one file leave one of their tables" with scenarios {
  with_processes(() => scenarios.check_concurrent("function -o table", "other -o table"))
}

// In the rest of this file, a build moves and links these files during the check.
type Name = input | out | spare | other

table Name.path(self) -> Path {
  :input => "input"
  :out   => "out"
  :spare => "spare"
  :other => "other"
}

// Each change takes its last name from whatever had it.
type Change = symlink(Name, Name) | hard_link(Name, Name) | rename(Name, Name) | remove(Name)

// A lookup may not wait, as io.rename and io.remove do. So a name is removed by moving it aside.
fn move_if_there(from: Path, to: Path) {
  expect Fs.rename(:path(from), :path(to)) is :done | :failed(:missing)
}

fn apply(changes: [Change]) {
  for index, change in changes {
    aside: Path = "./removed{index}"
    match change {
      :symlink(target, at) => {
        move_if_there(at.path(), aside)
        file_details.make_symlink(target.path(), at.path())
      }
      :hard_link(from, at) => {
        move_if_there(at.path(), aside)
        if io.stat_no_follow(from.path()) is some(found) and found.kind is :file {
          file_details.make_hard_link(from.path(), at.path())
        }
      }
      :rename(from, to) => move_if_there(from.path(), to.path())
      :remove(at) => move_if_there(at.path(), aside)
    }
  }
}

// The real engine, except that the changes are made during its one lookup.
type BusyBuild { changes: List<Change> }

BusyBuild is Engine {
  fn encode(self, entries: [Entry]) -> List<u8> { Engine.encode(entries) }

  fn look_up(self, encoded: [u8], start: u32, end: u32) -> List<Landing?> {
    apply(@changes) catch e { panic("{e}") }
    Engine.look_up(encoded, start, end)
  }

  fn write_with_old_writer(self, regions: [Region]) -> List<u8>? {
    Engine.write_with_old_writer(regions)
  }
}

fn set_up_names(is_input_a_link: Bool) {
  for name in Name.all { io.remove(name.path()) }
  io.save("input", one_region)
  io.save("other", "another file")
  if is_input_a_link { apply([:rename(:input, :spare), :symlink(:spare, :input)]) }
}

// What a name leads to. `invalid` is how a loop of links fails.
type Contents = file(List<u8>) | missing | looped

fn contents_of(name: Name) -> Contents {
  :file(io.read(name.path()) catch e {
    if e.reason is :missing { return :missing }
    if e.reason is :invalid { return :looped }
    panic("{e}")
  })
}

test "whatever a build changes, the table is saved unless that would replace the input" (
  is_input_a_link: Bool,
  changes: List<Change>,
) with main {
  // A rehearsal shows where the changes leave the files.
  set_up_names(is_input_a_link)
  apply(changes)
  rehearsed = Name.all.map(name => contents_of(name))
  out = contents_of(:out)

  // A loop of links hides whether they're one file, unless there's nothing at --out to lose.
  is_unclear = out is :looped or (out is :file(_) and contents_of(:input) is :looped)
  is_input = not is_unclear and (out == :file(one_region.bytes) or io.is_same_file("out", "input"))

  set_up_names(is_input_a_link)
  exit_code = with Engine = BusyBuild { changes } { run_with("input --out out") }

  if is_unclear or is_input {
    expect exit_code == 2 and Stdout.out == ""
    expect Name.all.map(name => contents_of(name)) == rehearsed
    if is_input {
      expect Log.lines == ["range-table: the table would overwrite the input"]
    }
  } else {
    expect exit_code == 0 and Stdout.out == "0..1 -> handler 1, depth 7\n"
    expect contents_of(:out) == :file(one_region_table)
  }
}
