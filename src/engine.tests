const inner = Landing { handler: 20, depth: 2 }
const outer = Landing { handler: 30, depth: 1 }

test "an entry is twelve little-endian bytes" {
  landing = Landing { handler: 0x0c0b_0a09, depth: 0x0807 }
  entry = Entry { start: 0x0403_0201, length: 0x0605, landing }
  expect Engine.encode([entry]) == [1, 2, 3, 4, 5, 6, 7, 8, 9, 10, 11, 12]
  expect Engine.encode([]).is_empty()
}

test "the first match wins" {
  narrow = Entry { start: 2, length: 1, landing: inner }
  wide = Entry { start: 1, length: 3, landing: outer }
  expect Engine.look_up(Engine.encode([narrow, wide]), 0, 5) == [none, outer, inner, outer, none]
  expect Engine.look_up(Engine.encode([wide, narrow]), 0, 5) == [none, outer, outer, outer, none]
}

test "an entry at the last addresses doesn't wrap around to the first" {
  encoded = Engine.encode([Entry { start: 0xffff_fffe, length: 9, landing: inner }])
  expect Engine.look_up(encoded, 0xffff_fffd, 0xffff_ffff) == [none, inner]
  expect Engine.look_up(encoded, 0, 1) == [none]
}

test "the lookup agrees with a search of the entries" (rows: List<(u8, u8, Landing)>) {
  entries = rows.map(((start, length, landing)) => Entry { start, length, landing })
  for address, found in Engine.look_up(Engine.encode(entries), 0, 512) {
    first = entries.first_where(entry => entry.start <= address < entry.start + entry.length)
    expect found == first?.landing
  }
}

test "the old writer puts an inner region first" {
  regions = [
    Region { start: 1, end: 4, landing: outer },
    Region { start: 2, end: 3, landing: inner },
  ]
  encoded = Engine.write_with_old_writer(regions) else panic("both regions fit")
  expect Engine.look_up(encoded, 0, 5) == [none, outer, inner, outer, none]
}

test "the old writer gives up on a long region" {
  expect Engine.write_with_old_writer([Region { start: 0, end: 65_535, landing: inner }])
    is not none
  expect Engine.write_with_old_writer([Region { start: 0, end: 65_536, landing: inner }]) is none
}
