#!/usr/bin/env python3
"""Runs the built program, $PROGRAM, with its table, its listing and its messages sent to every mix
of a few places. Each has to arrive whole and by itself, or else the run has to be refused."""
import itertools
import json
import os
import pathlib
import struct
import subprocess

FUNCTION = {
    "blocks": [{"name": "body", "size": 2}],
    "regions": [{"start": 0, "end": 1, "handler": 1, "depth": 7}],
    "order": ["body"],
}
TABLE = struct.pack("<IHHI", 0, 1, 7, 1)
LISTING = b"0..1 -> handler 1, depth 7\n"
REFUSAL = b"range-table: --out is where the listing or the messages go\n"

FILES = ["first", "second", "third"]
KEPT = FILES + ["pipe"]
NOWHERE = "/dev/null"


def run(out, stdout, stderr):
    """Returns the exit code, and what each place then holds."""
    for name in FILES:
        pathlib.Path(name).write_bytes(b"")

    reader, writer = os.pipe()
    streams = {name: open(name, "ab") for name in FILES + [NOWHERE]} | {"pipe": open(writer, "wb")}
    command = [os.environ["PROGRAM"], "function.json", "--out", out]
    code = subprocess.run(command, stdout=streams[stdout], stderr=streams[stderr]).returncode
    for stream in streams.values():
        stream.close()

    with open(reader, "rb") as pipe:
        held = {name: pathlib.Path(name).read_bytes() for name in FILES} | {"pipe": pipe.read()}
    return code, held


pathlib.Path("function.json").write_text(json.dumps(FUNCTION))
os.symlink("first", "link")

failures = []
for stdout, stderr in itertools.product(KEPT + [NOWHERE], repeat=2):
    places = {
        "first": "first",
        "link": "first",
        "second": "second",
        "/dev/stdout": stdout,
        "/dev/fd/1": stdout,
        "/dev/stderr": stderr,
        "/dev/fd/2": stderr,
        NOWHERE: NOWHERE,
    }
    for out, place in places.items():
        code, held = run(out, stdout, stderr)
        expected = dict.fromkeys(KEPT, b"")
        if place in KEPT and place in (stdout, stderr):
            # They can't share it, so all that's output is a line that says so.
            expected_code = 2
            expected[stderr] = REFUSAL
        else:
            expected_code = 0
            expected[place] = TABLE
            expected[stdout] = LISTING

        expected.pop(NOWHERE, None)
        if (code, held) != (expected_code, expected):
            failures.append(f"--out {out} > {stdout} 2> {stderr}: exit code {code}, {held}")

assert not failures, f"{len(failures)} runs went wrong:\n" + "\n".join(failures)
