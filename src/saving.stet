// Saves the table to --out, which has to be a file or a pipe that nothing else in the run is using.
import io
import unix { Terminal }

// What else --out is being used for.
pub table Clash | message: Str {
  input         | "the table would overwrite the input"
  stream        | "--out is where the listing or the messages go"
}

fn null_device() -> Path { "/dev/null" }
fn own_terminal() -> Path { "/dev/tty" }
fn standard_output() -> Path { "/dev/stdout" }
fn standard_error() -> Path { "/dev/stderr" }

// The table has no header or count, so the engine would read any text in its file as more entries.
pub fn refuse_shared_file(out: Path, function: Path) {
  claim if succeeds {
    io.is_same_file(out, function) returned false
      and (io.is_same_file(out, null_device()) returned true
        or (io.is_same_file(out, standard_output()) returned false
          and io.is_same_file(out, standard_error()) returned false))
  }

  // /dev/tty is a file of its own, but what it's sent goes to a terminal that has another name.
  claim if succeeds {
    io.is_same_file(out, null_device()) returned true
      or io.is_same_file(out, own_terminal()) returned false
      or (Terminal.is_terminal(:output) returned false
        and Terminal.is_terminal(:error) returned false)
  }

  if io.is_same_file(out, function) { fail Clash.input }
  if io.is_same_file(out, null_device()) { return }  // It keeps nothing, so it can be shared.
  if io.is_same_file(out, standard_output()) or io.is_same_file(out, standard_error()) {
    fail Clash.stream
  }

  uses_terminal = Terminal.is_terminal(:output) or Terminal.is_terminal(:error)
  if uses_terminal and io.is_same_file(out, own_terminal()) { fail Clash.stream }
}

// `as_read` is the file that the function was read from, which may have lost that name since.
pub fn save_table(encoded: [u8], out: Path, function: Path, as_read: io.Stat?) {
  refuse_shared_file(out, function)
  found = io.stat(out)

  // The size and the time are compared too, since a new file may reuse a removed one's inode.
  if found is not none and found == as_read { fail Clash.input }

  if found?.kind == :pipe {
    pipe = open_pipe(out)
    refuse_shared_file(out, function)  // The wait for a reader can be longer than the checks.
    pipe.add(encoded)
    pipe.close()
  } else {
    io.save(out, encoded)
  }
}

// Waits until the pipe has a reader. If the name comes to lead to an ordinary file meanwhile, this
// fails, where file_changes.create or io.save_or_print would write over that file.
fn open_pipe(path: Path) -> io.File {
  claim never uses files except [Disk.open]
  claim before Disk.open(at, mode, _) {
    at is :path(opened) and opened == path and mode is :to_stream
  }

  match Disk.open(:path(path), :to_stream, :default) {
    :ok(handle) => io.File.of(handle, path.display())
    :failed(reason) => fail io.error(path, reason)
  }
}
