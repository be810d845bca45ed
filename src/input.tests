import ./model { Few }

const sample = """
  \{
    "blocks": [\{"name": "a", "size": 4}, \{"name": "b", "size": 2}],
    "regions": [
      \{"start": 0, "end": 3, "handler": 5, "depth": 7},
      \{"start": 1, "end": 2, "handler": 4, "depth": 8}
    ],
    "order": ["b", "a"]
  }
  """

// Returns why the sample is refused, once a part of it has been replaced.
fn refusal(part: Str, replacement: Str) -> Text {
  _ = parse(sample.replace(part, replacement)) catch e { return e.message }
  "it was accepted"
}

test "it reads the blocks, the regions and the order" {
  expect parse(sample).names == ["b", "a"]
  read = parse(sample).code
  expect read.layout.blocks.sizes == [4, 2] and read.layout.blocks.order == [1, 0]
  expect read.nesting.regions == [
    Region { start: 0, end: 3, landing: Landing { handler: 5, depth: 7 } },
    Region { start: 1, end: 2, landing: Landing { handler: 4, depth: 8 } },
  ]
}

test "it says what's wrong with the blocks or their order" {
  expect refusal(`"name": "b"`, `"name": "a"`) == `two blocks are named "a"`
  expect refusal(`["b", "a"]`, `["b", "c"]`) == `the order has "c", which isn't a block`
  expect refusal(`["b", "a"]`, `["b", "a", "b"]`) == `the order has "b" twice`
  expect refusal(`["b", "a"]`, `["b"]`) == `the order leaves out "a"`
  expect refusal(`"size": 4`, `"size": 4294967294`)
    == "the code has more than 4,294,967,295 instructions"
}

test "a block falls into the next one that has any code" {
  source = sample.replace(`"size": 4}`, `"size": 4, "falls": true}, {"name": "gap", "size": 0}`)
  read = parse(source.replace(`["b", "a"]`, `["b", "a", "gap"]`))
  expect read.code.layout.blocks.exits == Map.of_pairs([(0, Exit.falls(2))])
  expect parse(sample.replace(`"size": 2`, `"size": 2, "falls": false`)).code.layout.blocks.exits
    .is_empty()
}

test "it says what's wrong with a block that falls" {
  expect refusal(`"size": 4`, `"size": 0, "falls": true`) == `block "a" is empty, so it can't fall`
  expect refusal(`"size": 2`, `"size": 2, "falls": true`)
    == `block "b" falls, but no block after it has any code`
  expect refusal(`"size": 4`, `"size": 4294967293, "falls": true`)
    == "with its added jumps, the code has more than 4,294,967,295 instructions"
}

test "a block may jump to any block that has code, even itself" {
  source = sample.replace(`"size": 4`, `"size": 4, "falls": false, "jumps_to": "b"`)
  read = parse(source.replace(`"size": 2`, `"size": 2, "jumps_to": "b"`))
  expect read.code.layout.blocks.exits == Map.of_pairs([(0, Exit.jumps(1)), (1, Exit.jumps(1))])
}

test "it says what's wrong with a block that jumps" {
  expect refusal(`"size": 4`, `"size": 4, "falls": true, "jumps_to": "b"`)
    == `block "a" both falls and jumps`
  expect refusal(`"size": 4`, `"size": 0, "jumps_to": "b"`)
    == `block "a" is empty, so it can't jump`
  expect refusal(`"size": 4`, `"size": 4, "jumps_to": ""`)
    == `block "a" jumps to "", which isn't a block`
  expect refusal(`"size": 4}`, `"size": 4, "jumps_to": "gap"}, {"name": "gap", "size": 0}`)
    == `block "a" jumps to "gap", which is empty`
}

test "a block's optional fields can't be null, repeated or of another type" {
  field = each(
    `"falls": null`,
    `"falls": 1`,
    `"falls": true, "falls": true`,
    `"jumps_to": null`,
    `"jumps_to": 1`,
    `"jumps_to": "b", "jumps_to": "b"`,
    `"dead": null`,
    `"dead": 1`,
    `"dead": "true"`,
    `"dead": false, "dead": false`,
  )
  expect refusal(`"size": 4`, `"size": 4, ` + field).starts_with(`"blocks[0].`)
}

test "a dropped jump may be in a region, but the input's sizes still have to fit" {
  source =
    sample.replace(`"size": 4`, `"size": 4, "jumps_to": "b"`).replace(`["b", "a"]`, `["a", "b"]`)
  expect parse(source.replace(`"end": 3`, `"end": 6`)).code.size() == 5
  expect parse(source.replace(`"size": 4`, `"size": 4294967294`)) fails Invalid {
    message: "the code has more than 4,294,967,295 instructions",
  }
}

test "a jump is kept if it's the handler of an empty region" {
  source = sample.replace(`"size": 2`, `"size": 2, "jumps_to": "a"`)
  expect parse(source.replace(`"end": 3`, `"end": 0`)).code.layout.jumps[1] == :kept(0)
  expect parse(source.replace(`"handler": 5`, `"handler": 4`)).code.layout.jumps[1] == :dropped
}

test "an added jump makes no room for a region or a handler" {
  source = sample.replace(`"size": 4`, `"size": 4, "falls": true`)
  expect parse(source).code.size() == 7
  expect parse(source.replace(`"end": 3`, `"end": 7`)) fails Invalid { .. }
  expect parse(source.replace(`"handler": 4`, `"handler": 6`)) fails Invalid { .. }
}

test "a block is dead only if it's marked true" {
  source = sample.replace(`"size": 4`, `"size": 4, "dead": true`)
  read = parse(source.replace(`"size": 2`, `"size": 2, "dead": false`)).code
  expect read.layout.blocks.dead.keys() == [0] and read.size() == 2
}

test "a live block can't go on to a dead one, even if live code comes after that" {
  rest = `}, {"name": "gap", "size": 0}, {"name": "cut", "size": 1, "dead": true}`
  expect refusal(`"size": 4}`, `"size": 4, "falls": true` + rest)
    == `block "a" falls into "cut", which is dead`
  expect refusal(`"size": 4}`, `"size": 4, "jumps_to": "cut"` + rest)
    == `block "a" jumps to "cut", which is dead`
}

test "a live block falls past a dead one that's empty" {
  gap = `{"name": "gap", "size": 0, "dead": true}`
  source = sample.replace(`"size": 4}`, `"size": 4, "falls": true}, ` + gap)
  read = parse(source.replace(`["b", "a"]`, `["b", "a", "gap"]`))
  expect read.code.layout.blocks.exits == Map.of_pairs([(0, Exit.falls(2))])
}

test "a dead block may go on to a dead one, and gains no jump" {
  exit = each(`"falls": true`, `"jumps_to": "a"`, `"jumps_to": "b"`)
  source = sample.replace(`"size": 4`, `"size": 4, "dead": true, ` + exit)
  read = parse(source.replace(`"size": 2`, `"size": 2, "dead": true`)).code
  expect read.layout.jumps.is_empty() and read.size() == 0
}

test "a dead block's exit and size have to be valid, as a live one's do" {
  expect refusal(`"size": 4`, `"size": 4, "dead": true, "falls": true, "jumps_to": "b"`)
    == `block "a" both falls and jumps`
  expect refusal(`"size": 4`, `"size": 0, "dead": true, "jumps_to": "b"`)
    == `block "a" is empty, so it can't jump`
  expect refusal(`"size": 2`, `"size": 2, "dead": true, "falls": true`)
    == `block "b" falls, but no block after it has any code`
  expect refusal(`"size": 4`, `"size": 4294967294, "dead": true`)
    == "the code has more than 4,294,967,295 instructions"
}

test "it names the region whose dead handler is needed, and that handler's block" {
  expect refusal(`"size": 2`, `"size": 2, "dead": true`)
    == `regions[0] protects live code, but its handler is in "b", which is dead`
}

test "it says what's wrong with a region" {
  expect refusal(`"end": 3`, `"end": 7`) == "regions[0] ends past the end of the code"
  expect refusal(`"handler": 4`, `"handler": 6`)
    == "regions[1] has a handler past the end of the code"
  expect refusal(`"end": 2`, `"end": 4`)
    == "regions[0] and regions[1] overlap, but neither is inside the other"
  expect refusal(`"end": 2`, `"end": 0`) == `"regions[1]": ends before it starts`
}

test "a number that doesn't fit its field, or a misspelled field, is refused" {
  expect refusal(`"depth": 8`, `"depth": 65536`) == `"regions[1].depth": must be 0 to 65535`
  expect refusal(`"size": 2`, `"size": -1`) == `"blocks[1].size": must be 0 to 4294967295`
  expect refusal(`"regions"`, `"region"`)
    == "line 3: region isn't allowed here. Did you mean regions?"
}

test "damaged input is read or refused, and never panics" (position: u16, new_byte: u8?) {
  var source = copy sample.bytes
  index = Int(position) % source.size
  if new_byte is some(byte) { source[index] = byte } else { source.truncate(index) }
  _ = parse(source) catch e {
    expect not e.message.is_empty()
    return
  }
}

test "a field that's missing, repeated or unknown is refused at every level" {
  expect refusal(`"regions": [`, `"regions": [], "regions": [`) == `"regions": appears twice`
  expect refusal(`"size": 2`, `"size": 2, "size": 2`) == `"blocks[1].size": appears twice`
  expect refusal(`"size": 2`, `"size": 2, "cold": true`)
    == `"blocks[1]": line 2: the name at column 65 isn't allowed here`
  expect refusal(`"depth": 8`, `"depth": 8, "kind": 1`)
    == `"regions[1]": line 5: the name at column 54 isn't allowed here`
  for (part, path) in [
    (`"name": "a", `, "blocks[0].name"),
    (`, "size": 4`, "blocks[0].size"),
    (`"start": 0, `, "regions[0].start"),
    (`"end": 3, `, "regions[0].end"),
    (`"handler": 5, `, "regions[0].handler"),
    (`, "depth": 7`, "regions[0].depth"),
  ] {
    expect refusal(part, "") == "\"{path}\": is needed"
  }

  expect parse(
    each(
      `{"regions": [], "order": []}`,
      `{"blocks": [], "order": []}`,
      `{"blocks": [], "regions": []}`,
    )
  ) fails Invalid { .. }
}

// Every complaint that's true of the function, by README.md's rules.
fn faults_of(function: Function) -> List<Text> {
  var faults = List<Text>()
  for block in function.blocks {
    name = json.quote(block.name)
    if function.blocks.count(other => other.name == block.name) > 1 {
      faults.push("two blocks are named {name}")
    }

    placed = function.order.count(each => each == block.name)
    if placed == 0 { faults.push("the order leaves out {name}") }
    if placed > 1 { faults.push("the order has {name} twice") }
  }

  for name in function.order {
    if function.blocks.all(block => block.name != name) {
      faults.push("the order has {json.quote(name)}, which isn't a block")
    }
  }

  size = function.blocks.sum(block => Int(block.size))
  for index, region in function.regions {
    if region.end > size {
      faults.push("regions[{index}] ends past the end of the code")
    }

    if region.handler >= size {
      faults.push("regions[{index}] has a handler past the end of the code")
    }

    for other_index, other in function.regions {
      if region.start < other.start < region.end < other.end {
        faults.push(
          "regions[{index}] and regions[{other_index}] overlap, but neither is inside the other"
        )
      }
    }
  }

  faults
}

fn expect_true_verdict(function: Function) {
  faults = faults_of(function)
  _ = parse(json.encode(function)) catch e {
    expect faults.has(e.message)
    return
  }

  expect faults.is_empty()
}

// A reader that folded case or trimmed names would confuse these.
const similar_names: List<Text> = ["a", "A", "a "]

type Names = List<Few> where it.size <= 4

test "names are refused only for a fault that they have, and otherwise accepted" (
  blocks: Names,
  order: Names,
) {
  expect_true_verdict(Function {
    blocks: blocks.map(name => Block { name: similar_names[name], size: name }),
    regions: [],
    order: order.map(name => similar_names[name]),
  })
}

test "each list of three small regions is accepted, or refused with the right indexes" {
  var choices = List<ListedRegion>()
  for end in 0..=5 {
    for start in 0..=end {
      choices.push(ListedRegion { start: u32(start), end: u32(end), handler: 3, depth: 0 })
    }
  }

  choices.push(ListedRegion { start: 0, end: 1, handler: 4, depth: 0 })
  choices.push(ListedRegion { start: 1, end: 1, handler: 4, depth: 0 })
  blocks: List<Block> = [Block { name: "a", size: 4 }]
  for first in choices {
    for second in choices {
      for third in choices {
        expect_true_verdict(Function { blocks, regions: [first, second, third], order: ["a"] })
      }
    }
  }
}
