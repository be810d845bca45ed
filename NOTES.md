# Notes

## Rules that must always hold
1. An error at any instruction that's kept reaches the innermost handler that enclosed it before the
   blocks moved, at that handler's final address and with its saved stack depth. If none enclosed
   it, it reaches none. An added jump is protected exactly as the instruction before it.
2. Two ranges are merged only when both their handler and their saved stack depth agree.
3. A range that's too long for its field is split, and no instruction falls between the pieces.
4. The table is for just the blocks, regions and order that the input lists. Every valid input is
   accepted, and a refusal names a fault that the input has.
5. Every live block that falls or jumps still goes on to its own target, by running into it or by a
   jump.
6. The final code has the live blocks' instructions and no others, apart from two changes. A live
   falling block gains a jump just when its follower isn't its target. A live jumping block loses
   its jump just when its follower is its target and the jump isn't the handler of any listed
   region, even one that's empty or covers only dead code.
7. No table or layout is output until the old Rust lookup has given the right answer at every final
   instruction, added jumps included. Each lookup searches the whole table, as it's saved.
8. Only what was checked is output. `--out` gets the writer's entries and no other byte, the listing
   shows just those entries, and `--layout` shows just the code that they were checked for. An
   ordinary file is replaced whole or not at all, unless it's given by a path in /dev, such as
   /dev/fd/3.
9. The table never replaces the input, or shares a place other than /dev/null with the listing or
   the messages, within the limits in README.md. Every refusal of `--out` applies at the start, and
   again after the checks.

## Other rules
- A JSON field that's unknown, repeated or null is refused. So is a missing one, except for `falls`,
  `jumps_to` and `dead`.
- A handler may be any instruction, even one in the middle of a block or inside its own region.
- An empty block or an empty region is allowed, and gets no entry.
- A jump to a block that has lost its only instruction goes to where that block now sits. A jump
  that's added over such a block stays, even if it goes to the very next instruction.
- A dead block's own target may be dead.
- A long range is split into entries of 65,535 instructions, and then one for what's left.
- A function with nothing protected has an empty table, which is saved as an empty file.
- After the checks, "the input" is both what its name now leads to and the file that was read, under
  any name, so long as that file's size and time haven't changed.
- A pipe, or a path in /dev, is written directly. A named pipe is waited for with no time limit,
  even if it's given as /dev/fd/3 and an earlier reader has gone. When its reader comes, `--out` is
  compared once more with the input's name, the listing and the messages.
- The table is saved before it's listed, so it stays saved if the listing can't be written.
