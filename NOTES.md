# Notes

## Open questions about the spec
- **What is the engine's table format?** The spec calls it private and gives no widths. We chose
  32-bit addresses, a 16-bit length and a 16-bit stack depth.
- **Which is the inner of two regions with the same range?** We take the one that's listed first,
  as a first-match table would, and as the old writer does. If the engine lists the outer one first,
  errors there skip the inner handler, and no check can tell. The alternatives are to take the last
  or the one with the greater depth, or to refuse such a pair.
- **Does a block change size when it moves?** We assume not. If the engine adds a jump to a block
  that used to fall through, that jump has to be counted in the block's size, and in the regions.
- **Does every lookup in the check have to search the whole table?** We assume so, since that's what
  the engine will do. But 2 million instructions with 100,000 entries then take about a minute, and
  so do 100 million in one region. Giving the lookup only the nearby entries would be far quicker,
  but it would no longer be run on the table as it's saved.
- **May a handler be inside its own region?** We allow it, so an error in that handler goes back to
  its start, and could loop forever. The alternative is to refuse it.

## Rules that must always hold
1. An error at any instruction reaches the innermost handler that enclosed it before the blocks
   moved, at that handler's new address and with its saved stack depth.
2. An error at an unprotected instruction reaches no handler.
3. Two ranges are merged only when both their handler and their saved stack depth agree.
4. A range that's too long for its field is split, and no instruction falls between the pieces.
5. No table is output until the old Rust lookup has given the right answer at every instruction.
6. The saved table has the writer's entries and no other byte, and the listing shows just those
   entries.
7. The table is for just the blocks, regions and order that the input lists. Every valid input is
   accepted, and a refusal names a fault that the input has.

## Other rules
- An empty block or an empty region is allowed, and gets no entry.
- A handler may be any instruction, even one in the middle of a block.
- A long range is split into entries of 65,535 instructions, and then one for what's left.
- A function with nothing protected has an empty table, which is saved as an empty file.
- A JSON field that's unknown, repeated or missing is refused.
- `--out` replaces its file whole or not at all, except that a path in /dev is written directly. The
  table is saved before it's listed, so it stays saved if the listing can't be written.
