#!/usr/bin/env python3
"""Runs the built program, $PROGRAM, at a terminal."""
import contextlib
import fcntl
import json
import os
import pathlib
import subprocess
import termios
import tty

FUNCTION = {
    "blocks": [{"name": "body", "size": 2}],
    "regions": [{"start": 0, "end": 1, "handler": 1, "depth": 7}],
    "order": ["body"],
}
REFUSAL = b"range-table: --out is where the listing or the messages go\n"


def shown_on(screen):
    shown = b""
    with contextlib.suppress(OSError):  # That's how Linux says that the terminal has been closed.
        while chunk := os.read(screen, 4096):
            shown += chunk
    os.close(screen)
    return shown


def run(out, stdout, stderr):
    """Returns the exit code, and what each place then holds. /dev/tty stands for "terminal"."""
    terminals = {name: os.openpty() for name in ["terminal"]}
    writers = {name: device for name, (_, device) in terminals.items()}
    for device in writers.values():
        tty.setraw(device)

    code = subprocess.run(
        [os.environ["PROGRAM"], "function.json", "--out", out],
        stdout=writers[stdout],
        stderr=writers[stderr],
        start_new_session=True,
        preexec_fn=lambda: fcntl.ioctl(writers["terminal"], termios.TIOCSCTTY, 0),
        timeout=60,
    ).returncode
    for writer in writers.values():
        os.close(writer)

    return code, {name: shown_on(screen) for name, (screen, _) in terminals.items()}


pathlib.Path("function.json").write_text(json.dumps(FUNCTION))
result = run("/dev/tty", "terminal", "terminal")
assert result == (2, {"terminal": REFUSAL}), result
