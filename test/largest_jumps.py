#!/usr/bin/env python3
"""Runs the built program, $PROGRAM, on the largest final code that addresses allow. One jump is
dropped and one is added, and the added one is the very last instruction."""
from helpers import expect_output, expect_refusal

SOURCE = """{
  "blocks": [
    {"name": "body", "size": 4294967290, "falls": true},
    {"name": "hop", "size": 1, "jumps_to": "tail"},
    {"name": "tail", "size": 4}
  ],
  "regions": [{"start": 4294967288, "end": 4294967291, "handler": 4294967289, "depth": 1}],
  "order": ["hop", "tail", "body"]
}"""

expect_output(
    SOURCE,
    "--layout",
    lines=[
        'block "hop" 0..0, jump dropped',
        'block "tail" 0..4',
        'block "body" 4..4294967295, jump added to 0',
        "4294967292..4294967295 -> handler 4294967293, depth 1",
    ],
    table="fcffffff 0300 0100 fdffffff",
)

# If the dropped jump is a handler, it's kept, and that's one instruction too many.
expect_refusal(
    SOURCE.replace('"handler": 4294967289', '"handler": 4294967290'),
    "--layout",
    reason="more than 4,294,967,295 instructions",
)
