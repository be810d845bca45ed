#!/usr/bin/env python3
"""Runs the built program, $PROGRAM, with its table, its listing and its messages sent to every mix
of a few places. Each has to arrive whole and by itself, or else the run has to be refused."""
import itertools
import json
import os
import pathlib
import struct
import subprocess

FUNCTION = {
    "blocks": [{"name": "body", "size": 2}],
    "regions": [{"start": 0, "end": 1, "handler": 1, "depth": 7}],
    "order": ["body"],
}
TABLE = struct.pack("<IHHI", 0, 1, 7, 1)
LISTING = b"0..1 -> handler 1, depth 7\n"
REFUSAL = b"range-table: --out is where the listing or the messages go\n"

FILES = ["first", "second", "third"]
KEPT = FILES + ["pipe", "fifo"]
NOWHERE = "/dev/null"


def open_place(name):
    """Returns a descriptor that reads the place, and one that writes it. It starts empty."""
    if name == "pipe":
        return os.pipe()
    if name in FILES:
        pathlib.Path(name).write_bytes(b"")
    return os.open(name, os.O_RDONLY | os.O_NONBLOCK), os.open(name, os.O_WRONLY | os.O_APPEND)


def contents(name, reader):
    with open(reader, "rb") as stream:
        return pathlib.Path(name).read_bytes() if name in FILES else stream.read()


def run(out, stdout, stderr):
    """Returns the exit code, and what each place then holds. In `out`, {NAME} is a descriptor."""
    ends = {name: open_place(name) for name in KEPT + [NOWHERE]}
    writers = {name: writer for name, (_, writer) in ends.items()}
    code = subprocess.run(
        [os.environ["PROGRAM"], "function.json", "--out", out.format_map(writers)],
        stdout=writers[stdout],
        stderr=writers[stderr],
        pass_fds=writers.values(),
        timeout=60,
    ).returncode
    for writer in writers.values():
        os.close(writer)

    held = {name: contents(name, reader) for name, (reader, _) in ends.items()}
    del held[NOWHERE]
    return code, held


pathlib.Path("function.json").write_text(json.dumps(FUNCTION))
os.mkfifo("fifo")
os.symlink("first", "link")
os.symlink("fifo", "fifo_link")
os.symlink(NOWHERE, "null_link")

failures = []
for stdout, stderr in itertools.product(KEPT + [NOWHERE], repeat=2):
    places = {
        "first": "first",
        "link": "first",
        "/dev/fd/{first}": "first",
        "second": "second",
        "/dev/fd/{pipe}": "pipe",
        "fifo": "fifo",
        "fifo_link": "fifo",
        "/dev/fd/{fifo}": "fifo",
        "/dev/stdout": stdout,
        "/dev/fd/1": stdout,
        "/dev/stderr": stderr,
        "/dev/fd/2": stderr,
        NOWHERE: NOWHERE,
        "null_link": NOWHERE,
    }
    for out, place in places.items():
        code, held = run(out, stdout, stderr)
        expected = dict.fromkeys(KEPT, b"")
        if place in KEPT and place in (stdout, stderr):
            # They can't share it, so all that's output is a line that says so.
            expected_code = 2
            expected[stderr] = REFUSAL
        else:
            expected_code = 0
            expected[place] = TABLE
            expected[stdout] = LISTING

        expected.pop(NOWHERE, None)
        if (code, held) != (expected_code, expected):
            failures.append(f"--out {out} > {stdout} 2> {stderr}: exit code {code}, {held}")

assert not failures, f"{len(failures)} runs went wrong:\n" + "\n".join(failures)
