// range-table FUNCTION [--out TABLE] [--layout]
//
// Writes the handler table for a function whose blocks have moved, checks it through the engine's
// own lookup, and lists its entries.
import cli
import io
import system
import ./check
import ./encoding { encodes }
import ./engine { Engine, Entry }
import ./input { Input }
import ./listing { describe, layout_lines_for, lines_for }
import ./saving { Clash, refuse_shared_file, save_table }
import ./writer

// A table is only saved or listed once its very bytes have passed the check.
claim before io.save(_, saved) { is_checked_table(saved) }
claim before io.File.add(_, sent) { is_checked_table(sent) }

claim before io.write_stdout(printed) {
  any encoding.verify(entries, encoded) returned _ {
    any input.parse(_) returned parsed {
      is_checked(parsed, entries, encoded)
        and (printed == lines_for(entries)
          or printed == layout_lines_for(parsed) + lines_for(entries))
    }
  }
}

claim never uses files except [
  io.read,
  io.stat,
  io.is_same_file,
  io.save,
  saving.open_pipe,
  io.File.add,
  io.File.close,
]

claim never uses Stdout except [cli.read, cli.report, io.write_stdout]

spec fn is_checked_table(bytes: [u8]) -> Bool {
  any encoding.verify(entries, encoded) returned _ {
    bytes == encoded and any input.parse(_) returned parsed { is_checked(parsed, entries, bytes) }
  }
}

// True if `parsed` is the function that was read, the bytes are just the writer's entries for it,
// and the Rust lookup has given the right answer from them at every instruction.
spec fn is_checked(parsed: Input, entries: [Entry], encoded: [u8]) -> Bool {
  encodes(encoded, entries) and any io.read(_, _) returned source {
    input.describes(source, parsed)
      and check.verify(parsed.code, encoded) returned _
      and any writer.write(given) returned written {
        identical(given, parsed.code) and written.entries == entries
      }
  }
}

// Writes the table of error handlers for a function whose blocks have moved.
data Options {
  function: cli.File,  // the blocks, the regions and the new order, in JSON
  out: cli.File?,      // save the encoded table here, as well as listing it
  layout: Bool,        // list where each block now is, before the entries
}

Options is cli.Cli { function as "FUNCTION", out as "-o --out TABLE" }

// True if the path is --out, and was found not to be shared once both checks had ended. They can
// take minutes, and a build may change links meanwhile.
spec fn may_save_to(path: Path, options: Options) -> Bool {
  function = options.function.path()
  options.out is some(out)
    and path == out.path()
    and after check.verify returned _ { refuse_shared_file(path, function) returned _ }
    and after encoding.verify returned _ { refuse_shared_file(path, function) returned _ }
}

fn run(options: Options) {
  // It reads the file that was named, and saves only to --out, once it knows that isn't shared.
  claim io.read.calls.size <= 1
  claim before io.read(path, max_bytes) {
    path == options.function.path() and max_bytes == system.no_limit
  }

  claim before io.save(path, _) { may_save_to(path, options) }
  claim before saving.open_pipe(path) { may_save_to(path, options) }

  // A pipe gets the table only once.
  claim io.File.add.calls.size <= 1

  // A shared --out is refused before any work is done, too.
  claim before io.read(_, _) {
    if options.out is some(out) {
      refuse_shared_file(out.path(), options.function.path()) returned _
    }
  }

  // It only succeeds once it has listed the whole table, and saved that same one if it was asked
  // to.
  claim if succeeds {
    any encoding.verify(entries, encoded) returned _ {
      io.write_stdout.calls.size == 1
        and any io.write_stdout(printed) returned _ {
          any input.parse(_) returned parsed {
            check.verify(parsed.code, encoded) returned _
              and printed
                == if options.layout {
                  layout_lines_for(parsed) + lines_for(entries)
                } else {
                  lines_for(entries)
                }
          }
        }
        and (options.out is none
          or io.save(_, encoded) returned _
          or (io.File.add(_, encoded) returned _ and io.File.close returned _))
    }
  }

  claim encoding.verify.calls.size <= 1

  function = options.function.path()
  if options.out is some(out) { refuse_shared_file(out.path(), function, as_read: none) }

  as_read = io.stat(function)
  parsed = input.parse(io.read(function))
  entries = writer.write(parsed.code).entries
  encoded = Engine.encode(entries)
  check.verify(parsed.code, encoded)
  encoding.verify(entries, encoded)

  if options.out is some(out) { save_table(encoded, out.path(), function, as_read) }

  io.write_stdout(
    if options.layout {
      listing.of_layout(parsed) + listing.of_entries(entries)
    } else {
      listing.of_entries(entries)
    }
  )
}

fn report(exit_code: u8, message: Str) -> u8 {
  io.report(exit_code, "range-table: {system.unquoted_line(message)}")
}

fn main() -> u8 {
  // All of its work is one run, with the user's own options, so run's claims cover the program.
  claim never uses files except [run]
  claim never uses Stdout except [cli.read, cli.report, run]
  claim run.calls.size <= 1
  claim before run(given) {
    any cli.read<Options>(_) returned options { identical(options, given) }
  }

  // Unless it only printed its help, it exits with 0 just when it has done all of its work.
  claim every cli.read<Options>(_) returned options { (result == 0) == (run(options) returned _) }
  claim cli.read<Options> called

  // Once it has its options, it exits with 1 just when the reader refuses the input, and with 3
  // just when a check fails.
  claim if cli.read<Options> returned _ {
    (result == 1) == (input.parse failed _)
      and (result == 3) == (check.verify failed _ or encoding.verify failed _)
  }

  options = cli.read<Options>("range-table") catch e { return cli.report(e) }
  run(options) catch e {
    return match e {
      input.Invalid { message } => report(1, message)
      Clash(clash) => report(2, clash.message)
      io.Error(reason) => report(2, "{reason}")
      check.Mismatch { address, expected, found } => report(
        3,
        "the check failed at {address}: found {describe(found)}; expected {describe(expected)}",
      )
      encoding.Mismatch(:size(expected, found)) =>
        report(3, "the check failed: the table has {found} bytes; expected {expected}")
      encoding.Mismatch(:entry(index)) =>
        report(3, "the check failed: entry {index} wasn't encoded as it was written")
    }
  }

  0
}
