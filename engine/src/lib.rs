//! The scripting engine's tables of error handlers.
//!
//! A table is a sequence of 12-byte entries, with no header. Numbers are little-endian, and
//! addresses count instructions from the start of the function.
//!
//! | Bytes | Field                             |
//! |-------|-----------------------------------|
//! | 0-3   | the first protected address       |
//! | 4-5   | how many addresses are protected  |
//! | 6-7   | the saved stack depth             |
//! | 8-11  | the handler's address             |

pub mod old_writer;

const ENTRY_BYTES: usize = 12;

/// Where an error goes: the handler's address, and the depth that the stack is cut back to.
#[derive(Clone, Copy)]
pub struct Landing {
    pub handler: u32,
    pub depth: u16,
}

/// One row of a table, which protects `length` instructions from `start`.
pub struct Entry {
    pub start: u32,
    pub length: u16,
    pub landing: Landing,
}

/// Encodes the entries in the order that they're given.
pub fn encode(entries: &[Entry]) -> Vec<u8> {
    let mut table = Vec::with_capacity(entries.len() * ENTRY_BYTES);
    for entry in entries {
        table.extend(entry.start.to_le_bytes());
        table.extend(entry.length.to_le_bytes());
        table.extend(entry.landing.depth.to_le_bytes());
        table.extend(entry.landing.handler.to_le_bytes());
    }
    table
}

/// Finds where an error at `address` goes. Entries may overlap, and the first match wins.
pub fn look_up(table: &[u8], address: u32) -> Option<Landing> {
    table
        .chunks_exact(ENTRY_BYTES)
        .map(decode)
        .find(|entry| entry.covers(address))
        .map(|entry| entry.landing)
}

fn decode(row: &[u8]) -> Entry {
    let u16_at = |at: usize| u16::from_le_bytes([row[at], row[at + 1]]);
    let u32_at = |at: usize| u32::from_le_bytes([row[at], row[at + 1], row[at + 2], row[at + 3]]);
    Entry {
        start: u32_at(0),
        length: u16_at(4),
        landing: Landing {
            handler: u32_at(8),
            depth: u16_at(6),
        },
    }
}

impl Entry {
    fn covers(&self, address: u32) -> bool {
        address >= self.start && address - self.start < u32::from(self.length)
    }
}
