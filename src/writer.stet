// The replacement for the old Rust writer.
import ./code { Code }
import ./engine { Address }
import ./handler_table { Table, first_match }

// Walks the code in its new order, so the entries come out sorted and never overlap. An outer
// region gets entries only for the parts that no inner one covers.
pub fn write(code: Code) -> Table {
  claim every address in 0..code.size() {
    code.is_right(address, first_match(result.entries, address))
  }

  // No entry reaches past the end of the code.
  claim result.end() <= code.size()

  claim never panics
  claim terminates

  var built = Table.new(), start: Address = 0
  while start < code.size() {
    // The table is right for the code before `start`, and says nothing yet about the rest.
    invariant every address in 0..start {
      code.is_right(address, first_match(built.entries, address))
    }

    invariant every address: Int {
      address < start or first_match(built.entries, address) is none
    }

    run = code.run_from(start)
    if run.landing is some(landing) { built.protect(start, run.end, landing) }
    start = run.end
  }

  built
}
