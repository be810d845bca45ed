// A function whose blocks have moved, and where an error at each of its instructions has to go.
import ./engine { Address, Landing, Region }
import ./layout { Layout, handlers_are_kept, nothing_is_lost, only_kept_code_is_placed }
import ./nesting { Crossing, Nesting, crosses, encloses, is_innermost }

// Each case holds the index of the region that's at fault.
pub type Problem =
  | ends_outside(region: Size)
  | handler_outside(region: Size)
  | handler_dead(region: Size, block: Size)

// The regions are in old addresses.
pub type Code { pub readonly layout: Layout, pub readonly nesting: Nesting }
  claim every region in @nesting.regions { region.landing.handler < @layout.old_size() }
  claim @layout.blocks.handlers == handlers_of(@nesting.regions)
  // No handler is dropped, and none that's needed is dead.
  claim every region in @nesting.regions { not @layout.is_dropped_jump(region.landing.handler) }
  claim every index in 0..@nesting.regions.size {
    not needs_dead_handler(@layout, @nesting.regions, index)
  }

// True if the region's handler is dead, though it's the innermost at an instruction that's kept.
pub spec fn needs_dead_handler(layout: Layout, regions: [Region], index: Int) -> Bool {
  region = regions.get(index) else return false
  layout.is_dead_code(region.landing.handler) and any from in region.start..region.end {
    layout.keeps(from) and is_innermost(regions, from, index)
  }
}

pub spec fn handlers_of(regions: [Region]) -> [u32] {
  regions.map(region => region.landing.handler)
}

pub fn Code.new(take layout: Layout, regions: [Region]) -> Code {
  proved require layout.blocks.handlers == handlers_of(regions)
  claim if succeeds {
    result.layout == old layout and result.nesting.regions == regions
  }

  // It's only refused for a fault that it has, and the refusal names the region that has it.
  claim if fails Problem.ends_outside(index) {
    index < regions.size and regions[index].end > old layout.old_size()
  }

  claim if fails Problem.handler_outside(index) {
    index < regions.size and regions[index].landing.handler >= old layout.old_size()
  }

  claim if fails Problem.handler_dead(index, block) {
    needs_dead_handler(old layout, regions, index) and block < old layout.blocks.sizes.size
  }

  claim if fails Crossing { first, second } {
    first < regions.size and second < regions.size and crosses(regions[first], regions[second])
  }

  for index, region in regions {
    if region.end > layout.old_size() { fail Problem.ends_outside(index) }
    if region.landing.handler >= layout.old_size() { fail Problem.handler_outside(index) }
  }

  proof handlers_are_kept(layout)
  nested = Nesting(regions)
  refuse_dead_handlers(layout, nested)
  Code { layout, nesting: nested }
}

// Final code that moved together and has one innermost region, or none. It used to begin at
// `old_start`, and `end` is a new address.
data Piece { old_start: Address, end: Address, region: Size? }

// One step of every walk through the final code, from a new address to the next edge of a block or
// a region.
fn piece_at(layout: Layout, nested: Nesting, start: Address) -> Piece {
  proved require start < layout.new_size()
  claim start < result.end <= layout.new_size()
  claim layout.keeps(result.old_start)
  claim is_innermost(nested.regions, result.old_start, result.region)
  claim every to in start..result.end {
    from = result.old_start + (to - start)
    layout.stands_for(from, to) and is_innermost(nested.regions, from, result.region)
  }

  origin = layout.origin(start)
  proof only_kept_code_is_placed(layout, origin.old_start, start)
  stretch = nested.stretch_at(origin.old_start)
  end = start + min(origin.length, stretch.end - origin.old_start)
  Piece { old_start: origin.old_start, end, region: stretch.region }
}

// Walks the final code, since a region that gets no entry there doesn't need its handler.
fn refuse_dead_handlers(layout: Layout, nested: Nesting) {
  proved require every region in nested.regions { region.landing.handler < layout.old_size() }
  claim if succeeds {
    every index in 0..nested.regions.size { not needs_dead_handler(layout, nested.regions, index) }
  }

  claim if fails {
    fails Problem.handler_dead(index, block)
      and needs_dead_handler(layout, nested.regions, index)
      and block < layout.blocks.sizes.size
  }

  if layout.blocks.dead.is_empty() { return }  // Such a function doesn't pay for the walk.

  var start: Address = 0
  while start < layout.new_size() {
    // No error in the final code before `start` goes to a dead handler.
    invariant every to in 0..start { has_live_handler(layout, nested.regions, to) }

    piece = piece_at(layout, nested, start)
    if piece.region is some(index)
        and layout.dead_block_at(nested.regions[index].landing.handler) is some(block) {
      fail Problem.handler_dead(index, block)
    }

    prove every to in start..piece.end { has_live_handler(layout, nested.regions, to) } by {
      prove layout.stands_for(piece.old_start + (to - start), to)
      prove is_innermost(nested.regions, piece.old_start + (to - start), piece.region)
    }

    start = piece.end
  }

  proof needs_no_dead_handler(layout, nested.regions)
}

// `to` is a new address.
spec fn has_live_handler(layout: Layout, regions: [Region], to: Int) -> Bool {
  opaque
  every from in 0..layout.old_size() {
    every index, region in regions {
      if layout.stands_for(from, to) and is_innermost(regions, from, index) {
        not layout.is_dead_code(region.landing.handler)
      }
    }
  }
}

proof fn needs_no_dead_handler(layout: Layout, regions: [Region]) {
  require every to in 0..layout.new_size() { has_live_handler(layout, regions, to) }
  claim every index in 0..regions.size { not needs_dead_handler(layout, regions, index) }

  prove every from in 0..layout.old_size() {
    if layout.keeps(from) {
      any to in 0..layout.new_size() { layout.stands_for(from, to) }
    }
  } by {
    if layout.keeps(from) { nothing_is_lost(layout, from) }
  }
}

// How many instructions the final code has.
pub fn Code.size(self) -> Address {
  claim result == @layout.blocks.right_code_size()

  @layout.new_size()
}

// The rule that every table has to keep. `found` is right for the instruction that's now at
// `address` if it has the depth of the innermost region that enclosed that instruction before the
// move, and the new address of that region's handler. If no region enclosed it, only none is right.
// An added jump has the same answer as the instruction before it.
pub spec fn Code.is_right(self, address: Int, found: Landing?) -> Bool {
  regions = @nesting.regions
  any from in 0..@layout.old_size() {
    @layout.stands_for(from, address) and match found {
      none => is_innermost(regions, from, none)
      some(landing) => any index, region in regions {
        is_innermost(regions, from, index)
          and landing.depth == region.landing.depth
          and @layout.moves(region.landing.handler, landing.handler)
      }
    }
  }
}

// The rule leaves no choice, so a table that keeps it can't have a wrong answer.
pub proof fn one_answer_is_right(code: Code, address: Int, found: Landing?, other: Landing?) {
  require code.is_right(address, found), code.is_right(address, other)
  claim found == other
}

// The harm that the rule has to prevent, for an instruction that has moved from `from` to `to`, or
// for a jump at `to` that was added after it.
pub proof fn errors_land_safely(code: Code, from: Int, to: Int, found: Landing?) {
  require code.layout.stands_for(from, to), code.is_right(to, found)

  // An error never escapes from protected code, and is never caught in unprotected code.
  claim (found is none) == every region in code.nesting.regions { not encloses(region, from) }

  // It never jumps out of the function.
  claim if found is some(landing) { landing.handler < code.size() }

  // It never skips a tighter region, or gets one region's handler with another's depth.
  claim if found is some(landing) {
    any taken in code.nesting.regions {
      encloses(taken, from)
        and code.layout.moves(taken.landing.handler, landing.handler)
        and landing.depth == taken.landing.depth
        and every other in code.nesting.regions {
          if encloses(other, from) { taken.end - taken.start <= other.end - other.start }
        }
    }
  }
}

// Instructions whose errors all go to `landing`, up to `end`. Both are in new addresses.
pub data Run { end: Address, landing: Landing? }

// Returns the piece that starts at a new address, with where its errors now go.
pub fn Code.run_from(self, start: Address) -> Run {
  proved require start < @size()
  claim start < result.end <= @size()
  claim every address in start..result.end { @is_right(address, result.landing) }

  Piece { end, region, .. } = piece_at(@layout, @nesting, start)
  innermost = region else return Run { end, landing: none }
  Landing { handler, depth } = @nesting.regions[innermost].landing
  prove not needs_dead_handler(@layout, @nesting.regions, innermost)
  Run { end, landing: Landing { handler: u32(@layout.new_address(handler)), depth } }
}
