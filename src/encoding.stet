// Checks that the engine's encoder wrote the entries that it was given, and nothing else. The
// lookup can't tell, since it ignores stray bytes, hidden entries and entries past the end of the
// code.
import ./engine { Entry }

const entry_bytes = 12

// True if the bytes are exactly these entries, in the format that engine/src/lib.rs describes.
pub spec fn encodes(encoded: [u8], entries: [Entry]) -> Bool {
  encoded.size == 12 * entries.size and every index, entry in entries {
    encoded.le32(12 * index) == entry.start
      and encoded.le16(12 * index + 4) == entry.length
      and encoded.le16(12 * index + 6) == entry.landing.depth
      and encoded.le32(12 * index + 8) == entry.landing.handler
  }
}

pub type Mismatch = size(expected: Int, found: Int) | entry(index: Size)

pub fn verify(entries: [Entry], encoded: [u8]) {
  claim succeeds == encodes(encoded, entries)
  claim never panics

  size = entries.size * entry_bytes
  if encoded.size != size { fail Mismatch.size(expected: size, found: encoded.size) }

  for index, entry in entries {
    at = index * entry_bytes
    is_same = encoded.le32(at) == entry.start
      and encoded.le16(at + 4) == entry.length
      and encoded.le16(at + 6) == entry.landing.depth
      and encoded.le32(at + 8) == entry.landing.handler
    if not is_same { fail Mismatch.entry(index) }
  }
}
