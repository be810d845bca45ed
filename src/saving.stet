// Saves the table to --out, which has to be a file or a pipe that nothing else in the run is using.
import io
import unix { Terminal }

// What else --out is being used for.
pub table Clash | message: Str {
  input         | "the table would overwrite the input"
  stream        | "--out is where the listing or the messages go"
}

fn null_device() -> Path { "/dev/null" }
fn own_terminal() -> Path { "/dev/tty" }
fn standard_output() -> Path { "/dev/stdout" }
fn standard_error() -> Path { "/dev/stderr" }

// Makes every refusal of --out. The table may not replace the input, and it has no header or count,
// so the engine would read any text in its file as more entries.
//
// `function` is the input's name. `as_read` is the file that was read, which may have lost that
// name since. It's none before the input is read.
pub fn refuse_shared_file(out: Path, function: Path, as_read: io.Stat?) {
  claim if succeeds {
    io.is_same_file(out, function) returned false
      and (io.is_same_file(out, null_device()) returned true
        or (io.is_same_file(out, standard_output()) returned false
          and io.is_same_file(out, standard_error()) returned false))
  }

  // /dev/tty is a file of its own, but what it's sent goes to a terminal that has another name.
  claim if succeeds {
    io.is_same_file(out, null_device()) returned true
      or io.is_same_file(out, own_terminal()) returned false
      or (Terminal.is_terminal(:output) returned false
        and Terminal.is_terminal(:error) returned false)
  }

  if io.is_same_file(out, function) { fail Clash.input }
  if io.is_same_file(out, null_device()) { return }  // It keeps nothing, so it can be shared.
  if io.is_same_file(out, standard_output()) or io.is_same_file(out, standard_error()) {
    fail Clash.stream
  }

  uses_terminal = Terminal.is_terminal(:output) or Terminal.is_terminal(:error)
  if uses_terminal and io.is_same_file(out, own_terminal()) { fail Clash.stream }

  // The size and the time are compared too, since a new file may reuse a removed one's inode.
  if as_read is not none and io.stat(out) == as_read { fail Clash.input }
}

// Looks at --out again first, since links may have changed during the checks.
pub fn save_table(encoded: [u8], out: Path, function: Path, as_read: io.Stat?) {
  refuse_shared_file(out, function, as_read)
  if io.stat(out)?.kind == :pipe {
    pipe = open_pipe(out)

    // During the wait for a reader, the name may have come to lead to another pipe, such as the
    // listing's. The file that was read is safe by now, since open_pipe opens no ordinary file.
    refuse_shared_file(out, function, as_read: none)
    pipe.add(encoded)
    pipe.close()
  } else {
    io.save(out, encoded)
  }
}

// Waits until the pipe has a reader. If the name comes to lead to an ordinary file meanwhile, this
// fails, where file_changes.create or io.save_or_print would write over that file.
fn open_pipe(path: Path) -> io.File {
  claim never uses files except [Disk.open]
  claim before Disk.open(at, mode, _) {
    at is :path(opened) and opened == path and mode is :to_stream
  }

  match Disk.open(:path(path), :to_stream, :default) {
    :ok(handle) => io.File.of(handle, path.display())
    :failed(reason) => fail io.error(path, reason)
  }
}
