// Builds a table's entries from ranges that arrive in order of address.
import ./engine { Address, Entry, Landing }

// The most that an entry's length field holds.
const max_length = 0xffff

// What the engine's lookup should answer: the landing of the first entry that covers the address.
pub spec fn first_match(entries: [Entry], address: Int) -> Landing? {
  last = entries.last() else return none
  earlier = first_match(entries[..entries.size - 1], address)
  if earlier is none and last.start <= address < last.start + last.length {
    last.landing
  } else {
    earlier
  }
}

pub type Table { pub readonly entries: List<Entry> = [] }
  // The entries are in order of address, and none is empty or overlaps another.
  claim every entry in @entries { entry.length > 0 }
  claim every i in 1..@entries.size { @entries[i - 1].end() <= @entries[i].start }
  // Neighbors with the same handler and depth are only left apart if the first one is full.
  claim every i in 1..@entries.size {
    if @entries[i - 1].end() == @entries[i].start
        and @entries[i - 1].landing == @entries[i].landing {
      @entries[i - 1].length == 65_535
    }
  }

pub fn Table.new() -> Table {
  claim result.entries.is_empty()

  Table {}
}

// The address just past the last entry.
pub fn Table.end(self) -> Int {
  if @entries.last() is some(last) { last.end() } else { 0 }
}

// Sends errors in start..end to `landing`, in as few entries as will hold it.
pub fn Table.protect(edit self, start: Address, end: Address, landing: Landing) {
  proved require @end() <= start and start < end
  claim @end() == end

  // The whole range is protected, with no gap, and no other address is affected.
  claim every address: Int {
    first_match(@entries, address)
      == (first_match(old @entries, address)
        else if start <= address < end { landing } else { none })
  }

  // A range that carries on from the last entry, to the same handler at the same depth, takes that
  // entry's place. The two are then split as one.
  var from: Address = start
  if @entries.last() is some(last) and last.end() == start and last.landing == landing {
    from = last.start
    _ = @entries.pop()
  }

  spec kept = @entries
  spec first = from
  while from < end {
    invariant every address: Int {
      first_match(@entries, address)
        == (first_match(kept, address) else if first <= address < from { landing } else { none })
    }

    length = min(end - from, max_length)
    @entries.push(Entry { start: u32(from), length: u16(length), landing })
    from += length
  }
}
