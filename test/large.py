#!/usr/bin/env python3
"""Gives the built program, $PROGRAM, large functions with shuffled blocks, and compares the saved
bytes and the listing with a table that's worked out an instruction at a time."""
import itertools
import json
import random
import struct
import subprocess

from helpers import FUNCTION, command

MAX_LENGTH = 65_535
rng = random.Random(1)


def compile_function(block_count, gap, long_every, depths):
    """Returns each instruction's innermost (handler, depth), the regions and the blocks."""
    landings, regions, blocks, open_tries = [], [], [], []

    def begin_try():
        open_tries.append((len(landings), (rng.randrange(4), rng.choice(depths))))

    def end_try():
        start, (handler, depth) = open_tries.pop()
        regions.append({"start": start, "end": len(landings), "handler": handler, "depth": depth})

    def emit(count):
        landings.extend([open_tries[-1][1] if open_tries else None] * count)

    for index in range(block_count):
        block_start = len(landings)
        for _ in range(2):
            emit(rng.randrange(gap))
            if rng.random() < 0.45:
                begin_try()
            elif open_tries:
                end_try()
        if index % long_every == 0:
            begin_try()
            emit(2 * MAX_LENGTH + 1)
        blocks.append(range(block_start, len(landings)))
    while open_tries:
        end_try()
    return landings, regions, blocks


def entries_of(landings, moved):
    """Makes entries of each run of moved instructions that has one landing."""
    new_address = {old: new for new, old in enumerate(moved)}
    for landing, run in itertools.groupby(moved, key=lambda old: landings[old]):
        if landing is not None:
            addresses = [new_address[old] for old in run]
            handler, depth = landing
            for at in range(0, len(addresses), MAX_LENGTH):
                piece = addresses[at : at + MAX_LENGTH]
                yield piece[0], len(piece), depth, new_address[handler]


def add_exits(listed, landings, regions, blocks, order, dead):
    """Makes most of the listed blocks fall or jump. Returns each block's final instructions and the
    layout. An added jump is a new instruction, whose landing is added to the others."""
    with_code = [index for index, block in enumerate(blocks) if block]
    old_next = dict(zip(with_code, with_code[1:]))
    live = [index for index in with_code if index not in dead]
    placed = [index for index in order if blocks[index] and index not in dead]
    followers = dict(zip(placed, placed[1:]))
    handlers = {region["handler"] for region in regions}

    final, jumps = [list(block) for block in blocks], {}
    for index in sorted(dead):
        listed[index]["dead"], final[index] = True, []
        if blocks[index]:
            listed[index]["jumps_to"] = f"b{rng.choice(with_code)}"
    for index in live:
        last, follower, choice = blocks[index][-1], followers.get(index), rng.random()
        if choice < 0.4 and index in old_next and old_next[index] not in dead:
            listed[index]["falls"] = True
            if follower != old_next[index]:
                final[index].append(len(landings))
                landings.append(landings[last])
                jumps[index] = "added", old_next[index]
        elif choice < 0.9:
            target = rng.choice([index, rng.choice(live), followers.get(index, index)])
            listed[index]["jumps_to"] = f"b{target}"
            if target == follower and last not in handlers:
                final[index].pop()
                jumps[index] = "dropped", None
            else:
                jumps[index] = "kept", target

    starts = dict(zip(order, itertools.accumulate((len(final[i]) for i in order), initial=0)))
    lines = []
    for index in order:
        lines.append(f'block "b{index}" {starts[index]}..{starts[index] + len(final[index])}')
        if index in jumps:
            fate, target = jumps[index]
            lines.append(f", jump {fate}" + ("" if target is None else f" to {starts[target]}"))
        lines.append(", left out\n" if index in dead else "\n")
    return final, "".join(lines)


def check(landings, regions, blocks, has_exits=False, dead=frozenset()):
    """Runs the program, and returns the entries that it agreed with."""
    order = rng.sample(range(len(blocks)), len(blocks))
    listed = [{"name": f"b{index}", "size": len(block)} for index, block in enumerate(blocks)]
    layout = ""
    if has_exits:
        # Half of the blocks stay in the old order, so that some still run into their targets.
        order[: len(order) // 2] = sorted(order[: len(order) // 2])
        blocks, layout = add_exits(listed, landings, regions, blocks, order, dead)
    entries = list(entries_of(landings, [old for index in order for old in blocks[index]]))

    with open(FUNCTION, "w") as file:
        json.dump({"blocks": listed, "regions": regions, "order": [f"b{i}" for i in order]}, file)

    arguments = command("table") + ["--layout"] * has_exits
    listing = subprocess.run(arguments, check=True, stdout=subprocess.PIPE).stdout
    with open("table", "rb") as file:
        expected = b"".join(struct.pack("<IHHI", *entry) for entry in entries)
        assert file.read() == expected, "the saved table isn't the expected one"
    assert listing.decode() == layout + "".join(
        f"{start}..{start + length} -> handler {handler}, depth {depth}\n"
        for start, length, depth, handler in entries
    ), "the listing isn't the expected one"
    print(f"{len(landings)} instructions, {len(regions)} regions, {len(entries)} entries")
    return entries


# About a million instructions, with so few depths that many neighbors merge.
check(*compile_function(10_000, gap=60, long_every=2_500, depths=[0, 1]))

# More blocks, regions and entries than 16 bits can count, and full entries with large depths.
landings, regions, blocks = compile_function(80_000, 3, 80_000, depths=range(2, 65_536))
entries = check(landings, regions, blocks)
assert min(len(blocks), len(regions), len(entries)) > 65_536
assert any(length == MAX_LENGTH for _, length, _, _ in entries)

# More blocks than 16 bits can count, which gain and lose jumps. Many are empty or shrink to nothing.
check(*compile_function(80_000, 2, 80_000, depths=[0, 1]), has_exits=True)

# A third of the blocks are dead, but none that has a handler, which is among the first four addresses.
landings, regions, blocks = compile_function(80_000, 2, 80_000, depths=[0, 1])
dead = {index for index, block in enumerate(blocks) if block.start >= 4 and rng.random() < 1 / 3}
check(landings, regions, blocks, has_exits=True, dead=dead)
