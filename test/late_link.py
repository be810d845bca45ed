#!/usr/bin/env python3
"""Runs the built program, $PROGRAM, and makes --out a link to the input, the listing or the
messages during the check."""
import os
import subprocess
import time

from helpers import FUNCTION, INPUT_REFUSAL, STREAM_REFUSAL, command, write_striped_function

REFUSALS = {FUNCTION: INPUT_REFUSAL, "/dev/stdout": STREAM_REFUSAL, "/dev/stderr": STREAM_REFUSAL}

# Its check takes several seconds, so the link comes well before the save.
write_striped_function(40_000, length=5)
source = FUNCTION.read_bytes()
for target, refusal in REFUSALS.items():
    with subprocess.Popen(command("table"), stdout=subprocess.PIPE, stderr=subprocess.PIPE) as run:
        time.sleep(0.5)
        os.symlink(target, "table")
        listing, messages = run.communicate()

    assert FUNCTION.read_bytes() == source, f"the input was replaced, with exit code {run.returncode}"
    assert (run.returncode, listing, messages) == (2, b"", refusal), (target, messages)
    os.remove("table")
