#!/usr/bin/env python3
"""Runs the built program, $PROGRAM, on the largest function that addresses allow, whose last block
moves to the front."""
from helpers import expect_output, expect_refusal

SOURCE = """{
  "blocks": [{"name": "body", "size": 4294967290}, {"name": "tail", "size": 5}],
  "regions": [{"start": 4294967288, "end": 4294967295, "handler": 4294967289, "depth": 65535}],
  "order": ["tail", "body"]
}"""

expect_output(
    SOURCE,
    lines=[
        "0..5 -> handler 4294967294, depth 65535",
        "4294967293..4294967295 -> handler 4294967294, depth 65535",
    ],
    table="00000000 0500 ffff feffffff  fdffffff 0200 ffff feffffff",
)

# One more instruction is too many.
expect_refusal(
    SOURCE.replace('"size": 5', '"size": 6'),
    reason="more than 4,294,967,295 instructions",
)
