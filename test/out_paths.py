#!/usr/bin/env python3
"""Runs the built program, $PROGRAM, with a link to the input or a path in /dev as its --out."""
import os
import subprocess

from helpers import (
    FUNCTION, INPUT_REFUSAL, STREAM_REFUSAL, TABLE, command, run_to_files, write_striped_function,
)

table, listing = write_striped_function(1)

os.symlink(FUNCTION, "link")
assert run_to_files("link") == (2, b"", INPUT_REFUSAL)

# The listing would follow the table, and the engine would read its text as more entries.
assert run_to_files("/dev/stdout") == (2, b"", STREAM_REFUSAL)

# A path in /dev is written directly, even if it's a descriptor whose file isn't empty.
assert run_to_files("/dev/zero") == (0, listing, b"")
TABLE.write_bytes(b"an earlier table, which is longer")
with TABLE.open("ab") as file:
    subprocess.run(command(f"/dev/fd/{file.fileno()}"), pass_fds=[file.fileno()], check=True)
assert TABLE.read_bytes() == table
