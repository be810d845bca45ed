#!/usr/bin/env python3
"""Runs the built program, $PROGRAM, with a pipe as its --out."""
import contextlib
import os
import pathlib
import subprocess

from helpers import FUNCTION, command, write_striped_function


@contextlib.contextmanager
def running(out, **options):
    streams = {"stdout": subprocess.PIPE, "stderr": subprocess.PIPE}
    with subprocess.Popen(command(out), **streams, **options) as run:
        try:
            yield run
        finally:
            run.kill()


def outcome(run):
    listing, messages = run.communicate(timeout=60)
    return run.returncode, listing, messages.decode()


def expect_to_wait(run):
    with contextlib.suppress(subprocess.TimeoutExpired):
        run.wait(timeout=1)
    assert run.returncode is None, f"it didn't wait for a reader: {outcome(run)}"


def through_shell(reader):
    """Runs `FUNCTION --out >(READER)`, and waits for both."""
    script = f'"$PROGRAM" {FUNCTION} --out >({reader}); code=$?; wait $!; exit $code'
    run = subprocess.run(["bash", "-c", script], capture_output=True, timeout=60)
    return run.returncode, run.stdout, run.stderr.decode()


os.mkfifo("fifo")

# The last has more bytes than a pipe holds, in its table and in its listing.
for entries in [1, 0, 20_000]:
    table, listing = write_striped_function(entries)
    result = through_shell("cat > received")
    assert result == (0, listing, ""), result
    assert pathlib.Path("received").read_bytes() == table

    # The named pipe is read to its end before any of the listing is.
    with running("fifo") as run:
        expect_to_wait(run)
        assert subprocess.check_output(["cat", "fifo"], timeout=60) == table
        assert outcome(run) == (0, listing, "")
    assert pathlib.Path("fifo").is_fifo()

# The reader goes away partway through the table.
write_striped_function(20_000)
with running("fifo") as run:
    subprocess.check_output(["head", "-c", "12", "fifo"], timeout=60)
    assert outcome(run) == (2, b"", "range-table: \"fifo\": it's closed\n")

# The reader had gone before the run began.
write_striped_function(1)
reader, writer = os.pipe()
os.close(reader)
with running(f"/dev/fd/{writer}", pass_fds=[writer]) as run:
    assert outcome(run) == (2, b"", f"range-table: \"/dev/fd/{writer}\": it's closed\n")

# A function that's refused sends nothing, and doesn't wait for a reader.
FUNCTION.write_text("{}")
assert through_shell("cat > received")[:2] == (1, b"")
assert pathlib.Path("received").read_bytes() == b""
with running("fifo") as run:
    assert outcome(run)[:2] == (1, b"")

# While it waits for a reader, the pipe's name is taken by a link to the input or to the listing.
write_striped_function(1)
source = FUNCTION.read_bytes()
for target in [FUNCTION, "/dev/stdout"]:
    os.mkfifo("replaced")
    os.symlink(target, "link")
    with running("replaced") as run:
        expect_to_wait(run)
        os.rename("link", "replaced")
        assert outcome(run)[:2] == (2, b""), target
    assert FUNCTION.read_bytes() == source
    os.remove("replaced")
