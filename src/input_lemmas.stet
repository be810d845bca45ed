// Steps in the proofs of input.stet. They tie the rules for a Function to those for its Layout.
part of input

proof fn follows_the_same_rule(function: Function, blocks: Blocks) {
  require blocks.sizes == function.blocks.map(block => block.size)
  require identical(blocks.dead, function.dead_blocks())
  require blocks.order == function.order.map(name => index_of(function, name) else 0)
  require blocks.handlers == function.regions.map(region => region.handler)
  require every index: Size { blocks.exits.get(index) == listed_exit(function, index) }
  claim every index: Size { blocks.right_jump(index) == jump_of(function, index) }
  claim blocks.right_code_size() == final_size_of(function)
}

proof fn loses_the_same_handlers(function: Function, layout: Layout, regions: [Region]) {
  require has_blocks_of(layout, function), has_jumps_of(layout, function)
  require regions == regions_of(function)
  claim every index: Int {
    needs_dead_handler(layout, regions, index) == loses_handler(function, index)
  }

  prove layout.blocks.sizes == function.blocks.map(block => block.size)
  prove layout.old_size() == size_of(function)
  prove every index, start in layout.old_starts { start == old_start_of(function, index) }
  prove every address: Int {
    layout.is_dead_code(address) == is_dead_code(function, address)
  }

  prove every address: Int {
    layout.is_dropped_jump(address) == is_dropped_jump(function, address)
  }
}
