#!/usr/bin/env python3
"""Runs the built program, $PROGRAM, at a terminal, with its table, its listing and its messages sent
to every mix of that terminal, another one and other places. The table has to arrive by itself, or
else the run has to be refused."""
import contextlib
import fcntl
import os
import pathlib
import subprocess
import termios
import tty

from helpers import NOWHERE, check_every_mix, command

TERMINALS = ["terminal", "other_terminal"]
FILES = ["first", "second"]
TTY_NAMES = ["/dev/tty", "link", "link_to_link"]


def shown_on(screen):
    shown = b""
    with contextlib.suppress(OSError):  # That's how Linux says that the terminal has been closed.
        while chunk := os.read(screen, 4096):
            shown += chunk
    os.close(screen)
    return shown


def run(out, stdout, stderr):
    """Returns the exit code, and what each place then holds. In `out`, {NAME} is a terminal's path."""
    terminals = {name: os.openpty() for name in TERMINALS}
    writers = {name: device for name, (_, device) in terminals.items()}
    paths = {name: os.ttyname(device) for name, device in writers.items()}
    for device in writers.values():
        tty.setraw(device)
    for name in FILES + [NOWHERE]:
        writers[name] = os.open(name, os.O_WRONLY | os.O_CREAT | os.O_TRUNC | os.O_APPEND, 0o666)

    code = subprocess.run(
        command(out.format_map(paths)),
        stdout=writers[stdout],
        stderr=writers[stderr],
        # This makes "terminal" the one that /dev/tty stands for.
        start_new_session=True,
        preexec_fn=lambda: fcntl.ioctl(writers["terminal"], termios.TIOCSCTTY, 0),
        timeout=60,
    ).returncode
    for writer in writers.values():
        os.close(writer)

    held = {name: shown_on(screen) for name, (screen, _) in terminals.items()}
    return code, held | {name: pathlib.Path(name).read_bytes() for name in FILES}


def outs_for(stdout, stderr):
    return dict.fromkeys(TTY_NAMES, "terminal") | {
        "{terminal}": "terminal",
        "{other_terminal}": "other_terminal",
        "first": "first",
        "/dev/stdout": stdout,
        "/dev/stderr": stderr,
        NOWHERE: NOWHERE,
    }


def is_tty_beside_a_terminal(out, stdout, stderr):
    """The rule for /dev/tty doesn't ask which terminal that stands for."""
    return out in TTY_NAMES and (stdout in TERMINALS or stderr in TERMINALS)


os.symlink("/dev/tty", "link")
os.symlink("link", "link_to_link")
check_every_mix(TERMINALS + FILES, outs_for, run, is_also_refused=is_tty_beside_a_terminal)
