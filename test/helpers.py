"""What the scripts share. Each runs the built program, $PROGRAM, and starts in an empty folder."""
import json
import os
import pathlib
import struct
import subprocess

PROGRAM = os.environ["PROGRAM"]
FUNCTION = pathlib.Path("function.json")
TABLE = pathlib.Path("table")
NOWHERE = "/dev/null"

INPUT_REFUSAL = b"range-table: the table would overwrite the input\n"
STREAM_REFUSAL = b"range-table: --out is where the listing or the messages go\n"


def command(out):
    return [PROGRAM, FUNCTION, "--out", out]


def run_to_files(out, *options):
    """Returns the exit code, the listing and the messages, which go to ordinary files."""
    listing, messages = pathlib.Path("listing"), pathlib.Path("messages")
    with listing.open("wb") as stdout, messages.open("wb") as stderr:
        code = subprocess.run([*command(out), *options], stdout=stdout, stderr=stderr).returncode
    return code, listing.read_bytes(), messages.read_bytes()


def expect_output(source, *options, lines, table):
    """The source has to be listed as these lines, and saved as this table, which is in hex."""
    FUNCTION.write_text(source)
    result = run_to_files(TABLE, *options)
    assert result == (0, "".join(f"{line}\n" for line in lines).encode(), b""), result
    assert TABLE.read_bytes() == bytes.fromhex(table), TABLE.read_bytes().hex()


def expect_refusal(source, *options, reason):
    """The source has to be refused for that reason, with no listing and the earlier table intact."""
    FUNCTION.write_text(source)
    earlier = TABLE.read_bytes()
    code, listing, messages = result = run_to_files(TABLE, *options)
    assert (code, listing) == (1, b"") and reason.encode() in messages, result
    assert TABLE.read_bytes() == earlier, "the earlier table was changed"


def write_striped_function(entries, length=1):
    """Writes a function with that many regions, each followed by as much unprotected code. Returns
    its table and its listing."""
    size = 2 * length * entries
    starts = range(0, size, 2 * length)
    FUNCTION.write_text(json.dumps({
        "blocks": [{"name": "body", "size": size}],
        "regions": [{"start": at, "end": at + length, "handler": 1, "depth": 7} for at in starts],
        "order": ["body"],
    }))
    table = b"".join(struct.pack("<IHHI", at, length, 7, 1) for at in starts)
    listing = "".join(f"{at}..{at + length} -> handler 1, depth 7\n" for at in starts)
    return table, listing.encode()


def check_every_mix(places, outs_for, run, is_also_refused=lambda out, stdout, stderr: False):
    """Sends the listing and the messages to each pair of the places or to /dev/null, with each --out.
    Each output has to arrive whole and by itself, or else the run has to be refused.

    `outs_for(stdout, stderr)` gives the place that each --out leads to. `run(out, stdout, stderr)`
    returns the exit code, and what each place then holds."""
    table, listing = write_striped_function(1)
    failures = []
    for stdout in places + [NOWHERE]:
        for stderr in places + [NOWHERE]:
            for out, place in outs_for(stdout, stderr).items():
                expected = dict.fromkeys(places, b"")
                is_shared = place != NOWHERE and place in (stdout, stderr)
                if is_shared or is_also_refused(out, stdout, stderr):
                    expected_code = 2
                    expected[stderr] = STREAM_REFUSAL
                else:
                    expected_code = 0
                    expected[place] = table
                    expected[stdout] = listing

                expected.pop(NOWHERE, None)
                code, held = run(out, stdout, stderr)
                if (code, held) != (expected_code, expected):
                    failures.append(f"--out {out} > {stdout} 2> {stderr}: exit code {code}, {held}")

    assert not failures, f"{len(failures)} runs went wrong:\n" + "\n".join(failures)
