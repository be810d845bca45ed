#!/usr/bin/env python3
"""Runs the built program, $PROGRAM, and makes --out a link to the input, the listing or the
messages during the check."""
import json
import os
import pathlib
import subprocess
import time

# Its check takes several seconds, so the link comes well before the save.
SIZE = 400_000
source = json.dumps({
    "blocks": [{"name": "body", "size": SIZE}],
    "regions": [{"start": at, "end": at + 5, "handler": 1, "depth": 7} for at in range(0, SIZE, 10)],
    "order": ["body"],
}).encode()

REFUSALS = {
    "f.json": b"range-table: the table would overwrite the input\n",
    "/dev/stdout": b"range-table: --out is where the listing or the messages go\n",
    "/dev/stderr": b"range-table: --out is where the listing or the messages go\n",
}

function = pathlib.Path("f.json")
function.write_bytes(source)
command = [os.environ["PROGRAM"], "f.json", "--out", "table.bin"]
for target, refusal in REFUSALS.items():
    with subprocess.Popen(command, stdout=subprocess.PIPE, stderr=subprocess.PIPE) as run:
        time.sleep(0.5)
        os.symlink(target, "table.bin")
        listing, messages = run.communicate()

    assert function.read_bytes() == source, f"the input was replaced, with exit code {run.returncode}"
    assert (run.returncode, listing, messages) == (2, b"", refusal), (target, messages)
    os.remove("table.bin")
