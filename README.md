# range-table

range-table writes a scripting engine's table of error handlers for a function whose blocks of code
have been moved. The engine's old Rust writer gives each protected region one entry, which goes
wrong once a move tears a region apart. This command splits, merges and orders the entries, so that
an error still reaches the handler that it did before the move. It also works out which jumps the
move adds and drops.

It's proved that the entries are right for every function that the command accepts. The engine's own
Rust code encodes them, and isn't proved, so each run tries the engine's lookup at every instruction
before it outputs anything. How the command copes with failing disks, pipes and terminals is only
tested. [What's proved](#whats-proved) and the two sections after it have the details.

## An example
This function has five blocks, and one protected region inside another. Its new order moves the
block `rare` from the middle of both regions to the end.

    $ cat examples/cold_block.json
    {
      "blocks": [
        {"name": "entry", "size": 4},
        {"name": "rare", "size": 3},
        {"name": "rest", "size": 5},
        {"name": "inner_catch", "size": 2},
        {"name": "outer_catch", "size": 2}
      ],
      "regions": [
        {"start": 1, "end": 14, "handler": 14, "depth": 0},
        {"start": 3, "end": 9, "handler": 12, "depth": 2}
      ],
      "order": ["entry", "rest", "outer_catch", "inner_catch", "rare"]
    }

Build the command and run it from the top of this project. Building needs `stet`, `cargo` and a C
compiler. If you move the program, keep the folder main.foreign beside it.

    $ stet build
    $ tmp/main examples/cold_block.json --out tmp/table.bin
    1..3 -> handler 9, depth 0
    3..6 -> handler 11, depth 2
    6..9 -> handler 9, depth 0
    11..13 -> handler 9, depth 0
    13..16 -> handler 11, depth 2

Each line is an entry of the table, in new addresses. The last one says that an error in `rare`,
which is now at 13..16, still goes to `inner_catch`, which is now at 11, and cuts the stack back to
a depth of 2.

`--out` saves the encoded table, whose format is in engine/src/lib.rs. Without it, the table is only
checked and listed.

## The input
The input is a JSON object with three fields. An address counts instructions from 0, and a range
leaves out its end.

| Field | What it lists |
|-|-|
| `blocks` | It lists each block's `name` and `size`, in the old order. No two blocks may have the same name. A block may also have `dead`, and `falls` or `jumps_to`. |
| `regions` | It lists each region's `start`, `end` and `handler`, in old addresses, and its saved stack `depth`, from 0 to 65,535. Each region and its handler have to be inside the old code. Regions may nest, but not cross. Of two with the same range, the first is the inner one. |
| `order` | It lists every block's name, once, in the new order. |

The sizes may add up to at most 4,294,967,295 instructions, and so may the final code.

### Jumps
`"falls": true` says that a block runs on into the next nonempty block of the old order.
`"jumps_to": NAME` says that its last instruction is a jump to the start of that block, which may be
itself. A block can't do both, its target has to exist, and neither of them may be empty. Sizes,
regions and handlers are given as they were before the move, so only `order` has to change.

A block's follower is the next live one in `order` whose size in the input isn't 0.
- A falling block whose follower isn't its target gains a jump, which is protected as the
  instruction before it.
- A jumping block whose follower is its target loses its jump, unless that's a region's handler.

`--layout` lists the code that the engine has to emit, before the entries. The number after `to` is
where the target now starts. Here it is for [branches.json](examples/branches.json).

    $ tmp/main examples/branches.json --layout
    block "test" 0..2
    block "then" 2..4, jump dropped
    block "join" 4..6
    block "catch" 6..8, jump kept to 4
    block "else" 8..11, jump added to 4
    2..4 -> handler 6, depth 1
    8..11 -> handler 6, depth 1

### Dead blocks
`"dead": true` leaves a block out of the final code, so it takes no room and gains no jump. `false`
is the same as no mark, and any other value is refused. Nothing else in the input changes: the block
is still in `order`, and still counts in the old addresses and in the limit on the input's sizes. It
may be empty, and may keep its `falls` or `jumps_to`, which still has to be valid. A region that
covers only dead code gets no entry. In [dead_branch.json](examples/dead_branch.json), `then` is
dead.

    $ tmp/main examples/dead_branch.json --layout
    block "test" 0..1, jump dropped
    block "then" 1..1, left out
    block "else" 1..3
    block "join" 3..5
    block "catch" 5..7, jump kept to 3
    1..3 -> handler 5, depth 1

The input is refused if the code that's left still needs a dead block. That's when a live block
falls or jumps to one, or when an instruction that's kept has its innermost region's handler in one.

## Exit codes
The command exits with 1 if the input is invalid, 2 for a wrong argument or a file that can't be
read or written, and 3 if the table fails a check. If the Rust code crashes, it exits with 101 and
outputs no table.

## Limits
### What the engine has to look after
- The input doesn't say where the function starts, so its first block may be moved or dead like any
  other. The engine has to keep track of its entry.
- The input doesn't list conditional branches. If one still goes to a dead block, nothing here
  notices.

### Time and file sizes
The engine's lookup scans the table from the top, so the check's time grows with instructions times
entries. A million instructions with 14,000 entries take about 4 seconds, and ten times both would
take a hundred times as long. The largest function takes half a minute with two entries, and would
take many hours if all of it were protected.

A limit on file sizes has to allow 520 KiB, which is bash's `ulimit -f 520`, or the saved table if
that's larger. Under `ulimit -f 512`, even a small function exits with 101 and "too many open
files".

### Where the table can be saved
The table needs a file to itself, so `--out` may not be the input, or where the listing or the
messages go, unless that's /dev/null.
- The command looks at this when the run starts, and again after the checks, just before saving. A
  change after that last look isn't noticed.
- /dev/tty, by that name or a link, is refused whenever the listing or the messages go to a
  terminal. The reverse isn't noticed: sending those to /dev/tty, with the terminal's own name as
  `--out`.

`--out` may be a pipe, as in `--out >(packer)`, or a named pipe, which waits for its reader. It gets
just the table's bytes, once both checks have passed. If the write fails, as when the reader has
gone, the command exits with 2 and lists nothing.
- A named pipe is closed before the listing starts. One that the shell opened ends when the command
  exits, so the listing has to be read meanwhile.
- A run that fails before it saves never opens a named pipe, so its reader goes on waiting. To the
  reader of `>(packer)`, that run looks like an empty table, so check the exit code.

## What's proved
Stet's compiler proves these for every input.

### From the input to the function
- The command works on just the blocks, order and regions that the JSON lists, with the same names,
  numbers and dead marks. Each live block has the target that's listed.
- The reader accepts a function if it keeps the rules under "The input", and refuses any other.
- Reading a function and working out its entries always end, and never crash while memory lasts.

### From the function to the final code
- A dead block takes no room, gains no jump, and has no instruction in the final code.
- A jump is added or dropped just where the rules above say, and no other live block changes its
  size.
- Every live block that falls or jumps either ends in a jump to its own target, or ends just where
  that target starts. The target is never dead. Even if it has shrunk to nothing, there's an
  instruction where it starts.
- The move keeps each block together, loses no live instruction but a dropped jump, and gives no two
  the same address. No handler is a dropped jump, and none that the final code needs is dead.

### From the final code to the entries
- At every protected instruction, the first matching entry has the depth of the innermost region
  that enclosed it, and the new address of that region's handler. No entry matches an unprotected
  instruction, and an added jump gets the same answer as the instruction before it. So splitting
  leaves no gap, and merging never mixes handlers or depths.
- An error never escapes from protected code, skips a tighter region or jumps out of the function.
- The entries are in order of address, and none is empty, overlaps another or passes the end of the
  code. Neighbors with the same handler and depth are merged, unless the first is full.

### From the entries to the output
- Nothing is saved or listed until the encoded table has passed both of the checks below, for the
  function in the file that was named.
- The bytes that are saved, or sent to a pipe, are the ones that were checked, and a pipe gets them
  only once. The listing has a line for each entry in those bytes, in order, and nothing else. With
  `--layout`, it first has a line for each block of the code that the table was checked for.
- The command only saves to `--out`, and only once the system has said that this isn't the file that
  the input's name leads to. It asks before it reads the input, and again after both checks.
- Apart from `--help`, it exits with 0 only if it has listed the table, and saved it if it was asked
  to. It exits with 1 just when the reader refuses, and with 3 just when a check fails.
- Neither check turns down a right table, as long as the Rust lookup answers rightly.

### Where the proofs stop
- They show that any table that's output is right. That a valid input always gets its table, and not
  an error from the command, is only tested.
- They only know of the jumps that `falls` and `jumps_to` list.
- They rely on Stet's library, including its JSON reader, to do what it claims. They don't cover the
  Rust code or the system.

## What's checked on every run
Nothing is proved about the Rust code, so its work is checked each time.
- Its lookup has to give the right answer from the encoded table at every final instruction,
  added jumps included.
- The encoded table has to be exactly the entries, 12 bytes for each, with no byte to spare. This
  check reads the format by itself, so a change to the format has to be made in src/encoding.stet
  too.

## What's only tested
- The proofs take the form of the JSON as given. Tests cover its fields' names, which may be left
  out and what that means, the range of each number, and that a region can't end before it starts.
- Each refusal has the right message, and names the right block or region.
- A wrong argument, or a file that can't be read or written, gives exit code 2.
- `--out` is replaced whole or not at all when the program is killed, the power or the disk fails,
  or two runs overlap.
- `--out` is refused if it's where the listing or the messages go, so that no text ends up in the
  table. That includes /dev/tty.
- The file that was read isn't replaced when it has been moved to `--out` during the check, or when
  its name has been linked elsewhere.
- A pipe is waited for, gets its end and stays a pipe, and nothing is listed if its reader has gone.
- The Rust code passes the checks, and its lookup takes the first of several matches.
- The saved bytes, the entries and the layout agree with two plain models, on generated functions,
  on a table of over 65,536 entries and on 80,000 blocks with jumps and dead blocks.
- When no block moves, the lookup gives the same answers as it does from the old writer's table.

## Working on it
A change has to pass `stet prove --thorough` and `stet test --thorough --scripts`. NOTES.md has the
rules that it has to keep.

src/main.stet runs the steps in order. input.stet reads the function, jumps.stet and layout.stet
place its blocks, and nesting.stet and code.stet find each instruction's handler. writer.stet makes
the entries, check.stet and encoding.stet check them, and saving.stet and listing.stet output them.
The .tests files run on a simulated machine, and the scripts in test/ run the built program.
