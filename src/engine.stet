// The scripting engine's own code for its handler tables, which is the Rust crate in engine/.

// The most instructions that a function can have, since an address is 32 bits.
pub const max_code_size = 0xffff_ffff

// Counts instructions from the start of a function.
pub type Address = Int where 0 <= it <= max_code_size

// Where an error goes: the handler's address, and the depth that the stack is cut back to.
pub data Landing { handler: u32, depth: u16 }

// One row of a table, which protects `length` instructions from `start`.
pub data Entry { start: u32, length: u16, landing: Landing }

// The address just past the entry.
pub fn Entry.end(self) -> Int {
  claim result == @start + @length

  Int(@start) + @length
}

// A protected stretch of code, from `start` up to but not including `end`.
pub data Region { start: u32, end: u32, landing: Landing }
  where start <= end, "a region can't end before it starts"

pub port Engine {
  encode(entries: [Entry]) readonly -> List<u8>

  // Runs the engine's lookup once at each address in start..end.
  look_up(encoded: [u8], start: u32, end: u32) readonly -> List<Landing?>
    guarded claim result.size == max(Int(end) - start, 0)

  // The writer that this program replaces. Only the tests call it, to compare the two.
  write_with_old_writer(regions: [Region]) readonly -> List<u8>?
}
