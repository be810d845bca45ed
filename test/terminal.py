#!/usr/bin/env python3
"""Runs the built program, $PROGRAM, at a terminal, with its table, its listing and its messages sent
to every mix of that terminal, another one and other places. The table has to arrive by itself, or
else the run has to be refused."""
import contextlib
import fcntl
import itertools
import json
import os
import pathlib
import struct
import subprocess
import termios
import tty

FUNCTION = {
    "blocks": [{"name": "body", "size": 2}],
    "regions": [{"start": 0, "end": 1, "handler": 1, "depth": 7}],
    "order": ["body"],
}
TABLE = struct.pack("<IHHI", 0, 1, 7, 1)
LISTING = b"0..1 -> handler 1, depth 7\n"
REFUSAL = b"range-table: --out is where the listing or the messages go\n"

TERMINALS = ["terminal", "other_terminal"]
FILES = ["first", "second"]
NOWHERE = "/dev/null"


def shown_on(screen):
    shown = b""
    with contextlib.suppress(OSError):  # That's how Linux says that the terminal has been closed.
        while chunk := os.read(screen, 4096):
            shown += chunk
    os.close(screen)
    return shown


def run(out, stdout, stderr):
    """Returns the exit code, and what each place then holds. In `out`, {NAME} is a terminal's path."""
    terminals = {name: os.openpty() for name in TERMINALS}
    writers = {name: device for name, (_, device) in terminals.items()}
    paths = {name: os.ttyname(device) for name, device in writers.items()}
    for device in writers.values():
        tty.setraw(device)
    for name in FILES + [NOWHERE]:
        writers[name] = os.open(name, os.O_WRONLY | os.O_CREAT | os.O_TRUNC | os.O_APPEND, 0o666)

    code = subprocess.run(
        [os.environ["PROGRAM"], "function.json", "--out", out.format_map(paths)],
        stdout=writers[stdout],
        stderr=writers[stderr],
        # This makes "terminal" the one that /dev/tty stands for.
        start_new_session=True,
        preexec_fn=lambda: fcntl.ioctl(writers["terminal"], termios.TIOCSCTTY, 0),
        timeout=60,
    ).returncode
    for writer in writers.values():
        os.close(writer)

    held = {name: shown_on(screen) for name, (screen, _) in terminals.items()}
    return code, held | {name: pathlib.Path(name).read_bytes() for name in FILES}


pathlib.Path("function.json").write_text(json.dumps(FUNCTION))
os.symlink("/dev/tty", "link")
os.symlink("link", "link_to_link")
TTY_NAMES = ["/dev/tty", "link", "link_to_link"]

failures = []
for stdout, stderr in itertools.product(TERMINALS + FILES + [NOWHERE], repeat=2):
    places = dict.fromkeys(TTY_NAMES, "terminal") | {
        "{terminal}": "terminal",
        "{other_terminal}": "other_terminal",
        "first": "first",
        "/dev/stdout": stdout,
        "/dev/stderr": stderr,
        NOWHERE: NOWHERE,
    }
    for out, place in places.items():
        code, held = run(out, stdout, stderr)
        expected = dict.fromkeys(TERMINALS + FILES, b"")
        is_shared = place != NOWHERE and place in (stdout, stderr)
        # The rule for /dev/tty doesn't ask which terminal that stands for.
        if is_shared or (out in TTY_NAMES and (stdout in TERMINALS or stderr in TERMINALS)):
            expected_code = 2
            expected[stderr] = REFUSAL
        else:
            expected_code = 0
            expected[place] = TABLE
            expected[stdout] = LISTING

        expected.pop(NOWHERE, None)
        if (code, held) != (expected_code, expected):
            failures.append(f"--out {out} > {stdout} 2> {stderr}: exit code {code}, {held}")

assert not failures, f"{len(failures)} runs went wrong:\n" + "\n".join(failures)
