#!/usr/bin/env python3
"""Runs the built program, $PROGRAM, with its table, its listing and its messages sent to every mix
of a few places. Each has to arrive whole and by itself, or else the run has to be refused."""
import os
import pathlib
import subprocess

from helpers import NOWHERE, check_every_mix, command

FILES = ["first", "second", "third"]
KEPT = FILES + ["pipe", "fifo"]


def open_place(name):
    """Returns a descriptor that reads the place, and one that writes it. It starts empty."""
    if name == "pipe":
        return os.pipe()
    if name in FILES:
        pathlib.Path(name).write_bytes(b"")
    return os.open(name, os.O_RDONLY | os.O_NONBLOCK), os.open(name, os.O_WRONLY | os.O_APPEND)


def contents(name, reader):
    with open(reader, "rb") as stream:
        return pathlib.Path(name).read_bytes() if name in FILES else stream.read()


def run(out, stdout, stderr):
    """Returns the exit code, and what each place then holds. In `out`, {NAME} is a descriptor."""
    ends = {name: open_place(name) for name in KEPT + [NOWHERE]}
    writers = {name: writer for name, (_, writer) in ends.items()}
    code = subprocess.run(
        command(out.format_map(writers)),
        stdout=writers[stdout],
        stderr=writers[stderr],
        pass_fds=writers.values(),
        timeout=60,
    ).returncode
    for writer in writers.values():
        os.close(writer)

    held = {name: contents(name, reader) for name, (reader, _) in ends.items()}
    del held[NOWHERE]
    return code, held


def outs_for(stdout, stderr):
    return {
        "first": "first",
        "link": "first",
        "/dev/fd/{first}": "first",
        "second": "second",
        "/dev/fd/{pipe}": "pipe",
        "fifo": "fifo",
        "fifo_link": "fifo",
        "/dev/fd/{fifo}": "fifo",
        "/dev/stdout": stdout,
        "/dev/fd/1": stdout,
        "/dev/stderr": stderr,
        "/dev/fd/2": stderr,
        NOWHERE: NOWHERE,
        "null_link": NOWHERE,
    }


os.mkfifo("fifo")
os.symlink("first", "link")
os.symlink("fifo", "fifo_link")
os.symlink(NOWHERE, "null_link")
check_every_mix(KEPT, outs_for, run)
