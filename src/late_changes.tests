// Whole runs of main, while a build moves and links files during the check.
import file_details
import io
import ./engine { Engine, Entry, Landing, Region }
import ./main { run_with }

const function = `
  {
    "blocks": [{"name": "body", "size": 2}],
    "regions": [{"start": 0, "end": 1, "handler": 1, "depth": 7}],
    "order": ["body"]
  }
  `

const table_bytes: List<u8> = [0, 0, 0, 0, 1, 0, 7, 0, 1, 0, 0, 0]

with main

type Name = input | out | spare | other

table Name.path(self) -> Path {
  :input => "input"
  :out   => "out"
  :spare => "spare"
  :other => "other"
}

// Each change takes its last name from whatever had it.
type Change = symlink(Name, Name) | hard_link(Name, Name) | rename(Name, Name) | remove(Name)

// A lookup may not wait, as io.rename and io.remove do. So a name is removed by moving it aside.
fn move_if_there(from: Path, to: Path) {
  expect Fs.rename(:path(from), :path(to)) is :done | :failed(:missing)
}

fn apply(changes: [Change]) {
  for index, change in changes {
    aside: Path = "./removed{index}"
    match change {
      :symlink(target, at) => {
        move_if_there(at.path(), aside)
        file_details.make_symlink(target.path(), at.path())
      }
      :hard_link(from, at) => {
        move_if_there(at.path(), aside)
        if io.stat_no_follow(from.path()) is some(found) and found.kind is :file {
          file_details.make_hard_link(from.path(), at.path())
        }
      }
      :rename(from, to) => move_if_there(from.path(), to.path())
      :remove(at) => move_if_there(at.path(), aside)
    }
  }
}

// The real engine, except that the changes are made during its one lookup.
type BusyBuild { changes: List<Change> }

BusyBuild is Engine {
  fn encode(self, entries: [Entry]) -> List<u8> { Engine.encode(entries) }

  fn look_up(self, encoded: [u8], start: u32, end: u32) -> List<Landing?> {
    apply(@changes) catch e { panic("{e}") }
    Engine.look_up(encoded, start, end)
  }

  fn write_with_old_writer(self, regions: [Region]) -> List<u8>? {
    Engine.write_with_old_writer(regions)
  }
}

fn set_up(is_input_a_link: Bool) {
  for name in Name.all { io.remove(name.path()) }
  io.save("input", function)
  io.save("other", "another file")
  if is_input_a_link { apply([:rename(:input, :spare), :symlink(:spare, :input)]) }
}

// What a name leads to. `invalid` is how a loop of links fails.
type Contents = file(List<u8>) | missing | looped

fn contents_of(name: Name) -> Contents {
  :file(io.read(name.path()) catch e {
    if e.reason is :missing { return :missing }
    if e.reason is :invalid { return :looped }
    panic("{e}")
  })
}

test "whatever a build changes, the table is saved unless that would replace the input" (
  is_input_a_link: Bool,
  changes: List<Change>,
) {
  // A rehearsal shows where the changes leave the files.
  set_up(is_input_a_link)
  apply(changes)
  rehearsed = Name.all.map(name => contents_of(name))
  out = contents_of(:out)

  // A loop of links hides whether they're one file, unless there's nothing at --out to lose.
  is_unclear = out is :looped or (out is :file(_) and contents_of(:input) is :looped)
  is_input = not is_unclear and (out == :file(function.bytes) or io.is_same_file("out", "input"))

  set_up(is_input_a_link)
  exit_code = with Engine = BusyBuild { changes } { run_with("input --out out") }

  if is_unclear or is_input {
    expect exit_code == 2 and Stdout.out == ""
    expect Name.all.map(name => contents_of(name)) == rehearsed
    if is_input {
      expect Log.lines == ["range-table: the table would overwrite the input"]
    }
  } else {
    expect exit_code == 0 and Stdout.out == "0..1 -> handler 1, depth 7\n"
    expect contents_of(:out) == :file(table_bytes)
  }
}
