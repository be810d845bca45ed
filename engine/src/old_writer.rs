//! The writer that the Stet command replaces. It gives each region one entry, so it's only right
//! while every region is contiguous.

use crate::{Entry, Landing, encode};

/// A protected stretch of code, from `start` up to but not including `end`.
pub struct Region {
    pub start: u32,
    pub end: u32,
    pub landing: Landing,
}

/// Returns `None` if a region's length doesn't fit in an entry.
pub fn write(regions: &[Region]) -> Option<Vec<u8>> {
    let mut entries = Vec::new();
    for region in regions {
        entries.push(Entry {
            start: region.start,
            length: u16::try_from(region.end.checked_sub(region.start)?).ok()?,
            landing: region.landing,
        });
    }

    // An inner region is no longer than the ones around it, so this makes it match first.
    entries.sort_by_key(|entry| entry.length);
    Some(encode(&entries))
}
