// range-table FUNCTION [--out TABLE]
//
// Writes the handler table for a function whose blocks have moved, checks it through the engine's
// own lookup, and lists its entries.
import cli
import io
import system
import ./check
import ./encoding
import ./engine { Engine, Entry, Landing }
import ./input
import ./writer

// A table is only saved once those very bytes have passed the check, for the function that was
// read.
claim before io.save(_, saved) {
  any input.parse(_) returned code { check.verify(code, saved) returned _ }
}

claim before io.write_stdout(_) { check.verify returned _ }
claim never uses files except [io.read, io.is_same_file, io.save]

// Writes the table of error handlers for a function whose blocks have moved.
data Options {
  function: cli.File,  // the blocks, the regions and the new order, in JSON
  out: cli.File?,      // save the encoded table here, as well as listing it
}

Options is cli.Cli { function as "FUNCTION", out as "-o --out TABLE" }

type OutputIsInput {}

fn run(options: Options) {
  if options.out is some(out) and io.is_same_file(out.path(), options.function.path()) {
    fail OutputIsInput {}
  }

  code = input.parse(io.read(options.function.path()))
  entries = writer.write(code).entries
  encoded = Engine.encode(entries)
  check.verify(code, encoded)
  encoding.verify(entries, encoded)

  if options.out is some(out) { io.save(out.path(), encoded) }
  io.write_stdout(listing(entries))
}

fn listing(entries: [Entry]) -> Text {
  entries.map(entry => "{entry.start}..{entry.end()} -> {describe(entry.landing)}\n").join("")
}

fn describe(landing: Landing?) -> Text {
  Landing { handler, depth } = landing else return "no handler"
  "handler {handler}, depth {depth}"
}

fn report(exit_code: u8, message: Str) -> u8 {
  io.report(exit_code, "range-table: {system.unquoted_line(message)}")
}

fn main() -> u8 {
  options = cli.read<Options>("range-table") catch e { return cli.report(e) }
  run(options) catch e {
    return match e {
      input.Invalid { message } => report(1, message)
      OutputIsInput(_) => report(2, "the table would overwrite the input")
      io.Error(reason) => report(2, "{reason}")
      check.Mismatch { address, expected, found } => report(
        3,
        "the check failed at {address}: found {describe(found)}; expected {describe(expected)}",
      )
      encoding.Mismatch(:size(expected, found)) =>
        report(3, "the check failed: the table has {found} bytes; expected {expected}")
      encoding.Mismatch(:entry(index)) =>
        report(3, "the check failed: entry {index} wasn't encoded as it was written")
    }
  }

  0
}
