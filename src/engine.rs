//! The Rust side of engine.stet, which passes its calls on to the crate in engine/.

mod stet;
use handler_table::old_writer;
use stet::{Entry, Landing, Region};

pub fn encode(entries: &[Entry]) -> Vec<u8> {
    let entries: Vec<_> = entries
        .iter()
        .map(|entry| handler_table::Entry {
            start: entry.start,
            length: entry.length,
            landing: to_engine(&entry.landing),
        })
        .collect();
    handler_table::encode(&entries)
}

pub fn look_up(encoded: &[u8], start: u32, end: u32) -> Vec<Option<Landing>> {
    (start..end)
        .map(|address| handler_table::look_up(encoded, address).map(from_engine))
        .collect()
}

pub fn write_with_old_writer(regions: &[Region]) -> Option<Vec<u8>> {
    let regions: Vec<_> = regions
        .iter()
        .map(|region| old_writer::Region {
            start: region.start,
            end: region.end,
            landing: to_engine(&region.landing),
        })
        .collect();
    old_writer::write(&regions)
}

fn to_engine(landing: &Landing) -> handler_table::Landing {
    handler_table::Landing {
        handler: landing.handler,
        depth: landing.depth,
    }
}

fn from_engine(landing: handler_table::Landing) -> Landing {
    Landing {
        handler: landing.handler,
        depth: landing.depth,
    }
}
