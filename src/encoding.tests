import ./engine { Engine, Landing }

const entries: List<Entry> = [
  Entry { start: 1, length: 2, landing: Landing { handler: 3, depth: 4 } },
  Entry { start: 5, length: 6, landing: Landing { handler: 7, depth: 8 } },
]

test "the Rust encoder's bytes are accepted, whatever the entries" (drawn: List<Entry>) {
  expect verify(drawn, Engine.encode(drawn)) succeeds
}

test "so are the bytes of more entries than 16 bits can count" {
  many = List.filled_by(70_000, index => {
    landing = Landing { handler: u32(index * 3), depth: u16.wrap(index * 5) }
    Entry { start: u32(index * 60_000), length: u16.wrap(index), landing }
  })

  expect verify(many, Engine.encode(many)) succeeds
}

test "a byte too many or too few is caught" {
  encoded = Engine.encode(entries)
  expect verify(entries, encoded + [0]) fails Mismatch.size(24, 25)
  expect verify(entries, encoded[..23]) fails Mismatch.size(24, 23)
  expect verify([], [0]) fails Mismatch.size(0, 1)
}

test "a change to any one byte is caught, in the entry that has it" {
  for at in 0..24 {
    var encoded = Engine.encode(entries)
    encoded[at] ^= 0x80
    index = at / 12
    expect verify(entries, encoded) fails Mismatch.entry(index)
  }
}
