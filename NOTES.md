# Notes

## Rules that must always hold
1. An error at any instruction that's kept reaches the innermost handler that enclosed it before the
   blocks moved, at that handler's final address and with its saved stack depth. An added jump is
   protected exactly as the instruction before it.
2. An error at an unprotected instruction reaches no handler.
3. Two ranges are merged only when both their handler and their saved stack depth agree.
4. A range that's too long for its field is split, and no instruction falls between the pieces.
5. No table or layout is output until the old Rust lookup has given the right answer at every final
   instruction, added jumps included. Each lookup searches the whole table, as it's saved.
6. The saved table has the writer's entries and no other byte, and the listing shows just those
   entries. With `--layout`, it first shows just the code that the table was checked for.
7. The table is for just the blocks, regions and order that the input lists. Every valid input is
   accepted, and a refusal names a fault that the input has.
8. Every live block that falls or jumps still goes on to its own target, by running into it or by a jump.
9. A live falling block gains a jump just when its follower isn't its target. A live jumping block
   loses its jump just when its follower is its target and the jump isn't the handler of any listed
   region, even one that's empty or covers only dead code.
10. No instruction of a dead block is in the final code, and it gains no jump. Apart from that and
    rule 9, no instruction is added or lost.
11. The table never replaces the input, or shares a place other than /dev/null with the listing or
    the messages, within the limits in README.md. Every refusal of `--out` applies at the start, and
    again after the checks.
12. Only the checked bytes reach `--out`. An ordinary file is replaced whole or not at all, unless
    it's given by a path in /dev, such as /dev/fd/3.

## Other rules
- The table's format stands: 32-bit addresses, a 16-bit length and a 16-bit stack depth.
- Of two regions with the same range, the one that's listed first is the inner.
- A handler may be any instruction, even one in the middle of a block or inside its own region.
- An empty block or an empty region is allowed, and gets no entry. But an empty block can't fall,
  jump or be a target.
- A block's follower is the next live one in the new order whose size in the input isn't 0. A block
  that loses its only instruction, a jump, still counts, and a jump to it goes to where it now sits. A
  jump that's added over it stays, even if that goes to the very next instruction.
- A dead block may be empty, and is still listed once in `order`. Its own `falls` or `jumps_to` has
  to be valid, but its target may be dead. `--layout` shows it as an empty range, "left out".
- A live block that falls or jumps to a dead one is refused. A fall isn't passed on to the next live
  block, since that was never its target.
- A region's handler may be dead only if the region gets no entry: all that it covers is dead code,
  dropped jumps or inner regions. Otherwise it's refused, and errors aren't passed to an outer region.
- The input's sizes, with the dead blocks, and the final code, without them, each have to fit in
  4,294,967,295 instructions.
- A long range is split into entries of 65,535 instructions, and then one for what's left.
- A function with nothing protected has an empty table, which is saved as an empty file.
- A JSON field that's unknown, repeated or null is refused. So is a missing one, except for `falls`,
  `jumps_to` and `dead`.
- After the checks, "the input" is both what its name now leads to and the file that was read, under
  any name, so long as that file's size and time haven't changed.
- A pipe, or a path in /dev, is written directly. A named pipe is waited for with no time limit, even
  if it's given as /dev/fd/3 and an earlier reader has gone. `--out` is looked at once more when its
  reader comes.
- The table is saved before it's listed, so it stays saved if the listing can't be written.
