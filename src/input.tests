const sample = """
  \{
    "blocks": [\{"name": "a", "size": 4}, \{"name": "b", "size": 2}],
    "regions": [
      \{"start": 0, "end": 3, "handler": 5, "depth": 7},
      \{"start": 1, "end": 2, "handler": 4, "depth": 8}
    ],
    "order": ["b", "a"]
  }
  """

// Returns why the sample is refused, once a part of it has been replaced.
fn refusal(part: Str, replacement: Str) -> Text {
  _ = parse(sample.replace(part, replacement)) catch e { return e.message }
  "it was accepted"
}

test "it reads the blocks, the regions and the order" {
  read = parse(sample)
  expect read.layout.sizes == [4, 2] and read.layout.order == [1, 0]
  expect read.nesting.regions == [
    Region { start: 0, end: 3, landing: Landing { handler: 5, depth: 7 } },
    Region { start: 1, end: 2, landing: Landing { handler: 4, depth: 8 } },
  ]
}

test "it says what's wrong with the blocks or their order" {
  expect refusal(`"name": "b"`, `"name": "a"`) == `two blocks are named "a"`
  expect refusal(`["b", "a"]`, `["b", "c"]`) == `the order has "c", which isn't a block`
  expect refusal(`["b", "a"]`, `["b", "a", "b"]`) == `the order has "b" twice`
  expect refusal(`["b", "a"]`, `["b"]`) == `the order leaves out "a"`
  expect refusal(`"size": 4`, `"size": 4294967294`)
    == "the code has more than 4,294,967,295 instructions"
}

test "it says what's wrong with a region" {
  expect refusal(`"end": 3`, `"end": 7`) == "regions[0] ends past the end of the code"
  expect refusal(`"handler": 4`, `"handler": 6`)
    == "regions[1] has a handler past the end of the code"
  expect refusal(`"end": 2`, `"end": 4`)
    == "regions[0] and regions[1] overlap, but neither is inside the other"
  expect refusal(`"end": 2`, `"end": 0`) == `"regions[1]": ends before it starts`
}

test "a number that doesn't fit its field, or a misspelled field, is refused" {
  expect refusal(`"depth": 8`, `"depth": 65536`) == `"regions[1].depth": must be 0 to 65535`
  expect refusal(`"size": 2`, `"size": -1`) == `"blocks[1].size": must be 0 to 4294967295`
  expect refusal(`"regions"`, `"region"`)
    == "line 3: region isn't allowed here. Did you mean regions?"
}

test "damaged input is read or refused, and never panics" (position: u16, new_byte: u8?) {
  var source = copy sample.bytes
  index = Int(position) % source.size
  if new_byte is some(byte) { source[index] = byte } else { source.truncate(index) }
  _ = parse(source) catch e {
    expect not e.message.is_empty()
    return
  }
}
