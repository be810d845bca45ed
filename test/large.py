#!/usr/bin/env python3
"""Gives the built program, $PROGRAM, large functions with shuffled blocks, and compares the saved
bytes and the listing with a table that's worked out an instruction at a time."""
import itertools
import json
import os
import random
import struct
import subprocess

MAX_LENGTH = 65_535
rng = random.Random(1)


def compile_function(block_count, gap, long_every, depths):
    """Returns each instruction's innermost (handler, depth), the regions and the blocks."""
    landings, regions, blocks, open_tries = [], [], [], []

    def begin_try():
        open_tries.append((len(landings), (rng.randrange(4), rng.choice(depths))))

    def end_try():
        start, (handler, depth) = open_tries.pop()
        regions.append({"start": start, "end": len(landings), "handler": handler, "depth": depth})

    def emit(count):
        landings.extend([open_tries[-1][1] if open_tries else None] * count)

    for index in range(block_count):
        block_start = len(landings)
        for _ in range(2):
            emit(rng.randrange(gap))
            if rng.random() < 0.45:
                begin_try()
            elif open_tries:
                end_try()
        if index % long_every == 0:
            begin_try()
            emit(2 * MAX_LENGTH + 1)
        blocks.append(range(block_start, len(landings)))
    while open_tries:
        end_try()
    return landings, regions, blocks


def entries_of(landings, moved):
    """Makes entries of each run of moved instructions that has one landing."""
    new_address = {old: new for new, old in enumerate(moved)}
    for landing, run in itertools.groupby(moved, key=lambda old: landings[old]):
        if landing is not None:
            addresses = [new_address[old] for old in run]
            handler, depth = landing
            for at in range(0, len(addresses), MAX_LENGTH):
                piece = addresses[at : at + MAX_LENGTH]
                yield piece[0], len(piece), depth, new_address[handler]


def check(landings, regions, blocks):
    """Runs the program, and returns the entries that it agreed with."""
    order = rng.sample(range(len(blocks)), len(blocks))
    entries = list(entries_of(landings, [old for index in order for old in blocks[index]]))

    with open("function.json", "w") as file:
        listed = [{"name": f"b{index}", "size": len(block)} for index, block in enumerate(blocks)]
        json.dump({"blocks": listed, "regions": regions, "order": [f"b{i}" for i in order]}, file)

    command = [os.environ["PROGRAM"], "function.json", "--out", "table"]
    listing = subprocess.run(command, check=True, stdout=subprocess.PIPE).stdout
    with open("table", "rb") as file:
        expected = b"".join(struct.pack("<IHHI", *entry) for entry in entries)
        assert file.read() == expected, "the saved table isn't the expected one"
    assert listing.decode() == "".join(
        f"{start}..{start + length} -> handler {handler}, depth {depth}\n"
        for start, length, depth, handler in entries
    ), "the listing isn't the expected one"
    print(f"{len(landings)} instructions, {len(regions)} regions, {len(entries)} entries")
    return entries


# About a million instructions, with so few depths that many neighbors merge.
check(*compile_function(10_000, gap=60, long_every=2_500, depths=[0, 1]))

# More blocks, regions and entries than 16 bits can count, and full entries with large depths.
landings, regions, blocks = compile_function(80_000, 3, 80_000, depths=range(2, 65_536))
entries = check(landings, regions, blocks)
assert min(len(blocks), len(regions), len(entries)) > 65_536
assert any(length == MAX_LENGTH for _, length, _, _ in entries)
