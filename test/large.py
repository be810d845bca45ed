#!/usr/bin/env python3
"""Gives the built program, $PROGRAM, a function of about a million instructions in 10,000 shuffled
blocks, and compares the saved bytes with a table that's worked out an instruction at a time."""
import itertools
import json
import os
import random
import struct
import subprocess

MAX_LENGTH = 65_535
rng = random.Random(1)

# Compile the function, noting each instruction's innermost (handler, depth) in `landings`.
landings, regions, blocks, open_tries = [], [], [], []


def begin_try():
    open_tries.append((len(landings), (rng.randrange(4), rng.randrange(2))))


def end_try():
    start, (handler, depth) = open_tries.pop()
    regions.append({"start": start, "end": len(landings), "handler": handler, "depth": depth})


def emit(count):
    landings.extend([open_tries[-1][1] if open_tries else None] * count)


for index in range(10_000):
    block_start = len(landings)
    for _ in range(2):
        emit(rng.randrange(60))
        if rng.random() < 0.45:
            begin_try()
        elif open_tries:
            end_try()
    if index % 2_500 == 0:
        begin_try()
        emit(2 * MAX_LENGTH + 1)
    blocks.append(range(block_start, len(landings)))
while open_tries:
    end_try()

# Move the instructions, and make entries of each run that has one landing.
order = rng.sample(range(len(blocks)), len(blocks))
moved = [address for index in order for address in blocks[index]]
new_address = {old: new for new, old in enumerate(moved)}
expected = bytearray()
for landing, run in itertools.groupby(moved, key=lambda old: landings[old]):
    if landing is not None:
        addresses = [new_address[old] for old in run]
        handler, depth = landing
        for at in range(0, len(addresses), MAX_LENGTH):
            piece = addresses[at : at + MAX_LENGTH]
            expected += struct.pack("<IHHI", piece[0], len(piece), depth, new_address[handler])

with open("function.json", "w") as file:
    listed = [{"name": f"b{index}", "size": len(block)} for index, block in enumerate(blocks)]
    json.dump({"blocks": listed, "regions": regions, "order": [f"b{i}" for i in order]}, file)

command = [os.environ["PROGRAM"], "function.json", "--out", "table"]
listing = subprocess.run(command, check=True, stdout=subprocess.PIPE).stdout
with open("table", "rb") as file:
    assert file.read() == expected, "the saved table isn't the expected one"
assert len(listing.splitlines()) == len(expected) // 12
print(f"{len(moved)} instructions, {len(regions)} regions, {len(expected) // 12} entries")
