# range-table

Writes a scripting engine's table of error handlers for a function whose blocks have been moved.
The engine's old Rust writer gives each protected region one entry, which goes wrong once a move
tears a region apart. This command splits, merges and orders the entries, has the engine's Rust code
encode them, and runs the engine's own lookup at every instruction before it outputs anything.

## Running it
Building needs `cargo` and a C compiler. The program needs the folder main.foreign beside it.

    $ stet build
    $ tmp/main examples/cold_block.json --out tmp/table.bin
    1..3 -> handler 9, depth 0
    3..6 -> handler 11, depth 2
    6..9 -> handler 9, depth 0
    11..13 -> handler 9, depth 0
    13..16 -> handler 11, depth 2

Each line is an entry, in new addresses. `--out` saves the encoded table, whose format is in
engine/src/lib.rs. Without it, the table is only checked and listed.

The input is a JSON object with three fields, as in [that example](examples/cold_block.json). An
address counts instructions from 0, and a range leaves out its end.

| Field | What it lists |
|-|-|
| `blocks` | Each block's `name` and `size`, in the old order. The sizes add up to at most 4,294,967,295. |
| `regions` | Each region's `start`, `end` and `handler`, in old addresses, and its saved stack `depth`, from 0 to 65,535. Regions may nest, but not cross. Of two with the same range, the first is the inner one. |
| `order` | Every block's name, once, in the new order. |

It exits with 1 if the input is invalid, 2 for a wrong argument or a file that can't be read or
written, and 3 if the table fails its check.

The engine's lookup scans the table from the top, so the check's time grows with instructions times
entries. A million instructions with 14,000 entries take about 4 seconds, and ten times both would
take a hundred times as long. The largest function takes half a minute with two entries, and would
take many hours if all of it were protected.

## What's proved
These hold for any blocks, regions and order that the command accepts, whenever it finishes.
- At every protected instruction, the first matching entry has the depth of the innermost region
  that enclosed it, and the new address of that region's handler. No entry matches an unprotected
  instruction. So splitting leaves no gap, and merging never mixes handlers or depths.
- The entries are in order of address, and none is empty, overlaps another or passes the end of the
  code. Neighbors with the same handler and depth are merged, unless the first is full.
- The move keeps each block whole, and no two instructions get the same address.
- Regions that cross are never accepted, and regions are only refused as crossing if two of them do.
- The bytes that are saved are ones for which the Rust lookup gave the right answer at every
  instruction, and nothing is listed until that check has passed.

## What's checked at run time, or only tested
- Nothing is proved about the Rust code. Its encoding and its lookup are checked together on every
  run, as above, and the byte format is tested.
- Reading the JSON, matching names to blocks, the other refusals, the listing and the exit codes
  are only tested.
- The tests also compare the tables with two plain models, and with the old writer's when no block
  moves.
