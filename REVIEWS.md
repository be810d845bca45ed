# Reviews

## 2027-01-09, at commit 33ec2dc
No bug was found.

### What was tried
All of it was run on the built program.
- 10,000 random functions, against a separate model that works one instruction at a time. They mixed
  dead, empty, falling and jumping blocks, regions with the same range, handlers on jumps and in dead
  code, and sizes around 65,535. The layout, the entries and the saved bytes agreed for the 7,768
  valid ones. The rest were refused, and left the earlier table alone.
- About 60 odd inputs: other values for `dead`, repeated and escaped fields, numbers at and past
  their limits, odd names, a file cut short, the same JSON twice, and a saved table as the input.
- Large inputs: 500,000 dropped jumps in a row, and as many dead blocks, empty blocks or nested
  regions, each under a second. Also 4,294,967,295 instructions, nearly all dead or all live, and a
  table of 600,000 entries.
- Files: links, pipes, a terminal, closed streams, a full disk, an input that's replaced during a
  run, two runs with one `--out`, and killing the command or its Rust process during the check.

### For the owner to decide
None of these breaks the spec, and each was seen.
1. **Marking a block dead isn't always the only change.** If `test` falls into `then`, and `then` is
   marked dead, it exits with 1: `block "test" falls into "then", which is dead`. That's the shape
   that a folded test is likely to have, and the user has to give `test` a `jumps_to` by hand. A live
   region with a dead handler is refused too. This is the open question in NOTES.md.
2. **The input can't list a conditional branch.** So if a live block still branches to a dead one in
   that way, the dead one is left out with exit 0. Only the engine can notice that.
3. **The check is slow on a large table,** and prints nothing meanwhile. One region of 100 million
   instructions took 27 s. A million instructions with 100,000 entries took 33 s, and 665,536 with
   600,000 entries took 71 s. The jumps ticket chose to keep searching the whole table.
4. **`--out` is compared with the input only when the run starts.** When it was made a link to the
   input during the check, the table replaced the input, with exit 0.
5. **`--out` can't be a pipe.** `--out >(wc -c)` exits with 2, though NOTES.md says that a path in
   /dev is written directly. `--out /dev/tty` is accepted even when the listing goes to that
   terminal, which then gets both.
6. **A small limit on file sizes stops every run.** Under bash's `ulimit -f 100`, even a table of
   12 bytes ends in exit 101 and "too many open files". With 10,000 it works. Nothing is lost.

### What's called proved
Eight slips were tried in a copy. The compiler or the prover caught a stray print and a wrong "left
out" in the layout. These six left the claims of their file proved, which README.md has to allow for:
- Giving the encoder only the first 1,000 entries, so that a check fails though Rust did no wrong.
- Also reading the input's first 1,000 bytes as a function, so that a valid file exits with 1.
- Refusing every run that has `--layout`, with exit 2.
- Using /dev/stderr as the path of standard output, in the test for a shared `--out`.
- Printing a block's index in place of the region's, in a refusal.
- Taking a missing `dead` as true.

## 2027-01-09, second review, at commit 16ae2af
No bug was found. This review looked where the first didn't, and left out what's called proved.

### What was tried
All of it was run on built programs.
- **Running the final code.** 27,000 small functions: three blocks of 15 kinds in every mix and
  order, and every three ranges over four instructions. For the 11,937 valid ones, the code was
  emitted from `--layout`. Each instruction went on to the same one as before the move, and the saved
  table sent its error to the same handler and depth. Each refusal named a fault that the input had.
- **"As before, and no slower".** 3,000 random functions gave the same output, messages and exit
  codes as the builds from before dead blocks (2124adb) or before jumps (921cc22). On five large
  inputs the tables were the same too. Times were within about 5%, after 31 more runs of the three
  that looked slower at first.
- **The JSON reader.** About 11,900 copies of one input, with a byte or a value changed at every
  place, against Python's reader. Every malformed one exited with 1 and a message of one line.
- **A faulty engine,** in a scratch copy. A stray byte, a lost or doubled entry, and one wrong answer
  at a batch's edge or at an added jump each exited with 3. A panic, an abort and an early exit each
  gave 101. None printed a listing or touched the earlier table. A stray print stayed out of both.
- **About 60 command lines:** mistyped options, `..` through a linked folder, the input reached by
  /dev/stdin or /dev/fd, names that aren't UTF-8, an empty environment and a missing main.foreign.
- **Interruptions:** SIGINT, SIGTERM, SIGHUP and a pause of 12 s during the check, and a reader that
  waits 12 s, on a blocking and a nonblocking pipe.
- **Input meant to be slow:** a name of 30 million characters, 200,000 names that differ only in the
  middle, handlers 65,536 apart, and 500,000 regions in orders that are bad for a sort. Each took
  under 2 s.

### For the owner to decide
Neither breaks the spec, and each was seen. The first review's six points still await an answer.
1. **The function's first block can be marked dead.** With the blocks `entry` and `catch`, marking
   `entry` dead exits with 0 and puts `catch` at address 0. The input doesn't say where the function
   starts, so only the engine can notice that its entry is gone. Should that be refused?
2. **An added jump can go to the very next instruction.** Let `a` fall into `b`, and let `c` be just
   a jump to `b`. The order `a`, `c`, `b` gives `"a" 0..3, jump added to 3`, since `c` shrinks to
   nothing but still counts as a follower. The jumps ticket asks for that, and it only wastes an
   instruction.
