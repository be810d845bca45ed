// The text that the command prints. Each function that lists is followed by its spec.
import json
import ./engine { Entry, Landing }
import ./input { Input }

pub fn of_entries(entries: [Entry]) -> Text {
  claim result.bytes == lines_for(entries)

  entries.map(entry => "{entry.start}..{entry.end()} -> {describe(entry.landing)}\n").join("")
}

// A line for each entry, in order, and nothing else.
pub spec fn lines_for(entries: [Entry]) -> [u8] {
  entries.flat_map(entry => {
    range = "{entry.start}..{entry.start + entry.length}"
    "{range} -> handler {entry.landing.handler}, depth {entry.landing.depth}\n".bytes
  })
}

pub fn of_layout(parsed: Input) -> Text {
  claim result.bytes == layout_lines_for(parsed)

  var lines = ""
  for position in 0..parsed.names.size {
    invariant lines.bytes == range_list(0, position).flat_map(each => layout_line_for(parsed, each))

    lines.add(block_line(parsed, position))
  }

  lines
}

// A line for each block, in the new order, and nothing else.
pub spec fn layout_lines_for(parsed: Input) -> [u8] {
  range_list(0, parsed.names.size).flat_map(position => layout_line_for(parsed, position))
}

fn block_line(parsed: Input, position: Size) -> Text {
  proved require position < parsed.names.size
  claim result.bytes == layout_line_for(parsed, position)

  layout = parsed.code.layout
  block = layout.blocks.order[position]
  fate = match layout.jumps.get(block) {
    none if layout.blocks.dead.has(block) => ", left out"
    none => ""
    some(:added(target)) => ", jump added to {layout.start_of(target)}"
    some(:kept(target)) => ", jump kept to {layout.start_of(target)}"
    some(:dropped) => ", jump dropped"
  }

  name = json.quote(parsed.names[position])
  "block {name} {layout.new_starts[position]}..{layout.new_starts[position + 1]}{fate}\n"
}

spec fn layout_line_for(parsed: Input, position: Int) -> [u8] {
  opaque
  layout = parsed.code.layout
  unquoted = parsed.names.get(position) else return []
  name = json.quote(unquoted)
  range = "{layout.new_starts[position]}..{layout.new_starts[position + 1]}"
  if layout.blocks.dead.has(layout.blocks.order[position]) {
    return "block {name} {range}, left out\n".bytes
  }

  match layout.jumps.get(layout.blocks.order[position]) {
    none => "block {name} {range}\n".bytes
    some(:added(to)) => "block {name} {range}, jump added to {layout.start_of(to)}\n".bytes
    some(:kept(to)) => "block {name} {range}, jump kept to {layout.start_of(to)}\n".bytes
    some(:dropped) => "block {name} {range}, jump dropped\n".bytes
  }
}

pub fn describe(landing: Landing?) -> Text {
  Landing { handler, depth } = landing else return "no handler"
  "handler {handler}, depth {depth}"
}
