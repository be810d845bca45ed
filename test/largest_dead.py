#!/usr/bin/env python3
"""Runs the built program, $PROGRAM, on the largest input that addresses allow, nearly all of which
is dead. If the dead code counted, the added jump would be one instruction too many."""
from helpers import expect_output, expect_refusal

SOURCE = """{
  "blocks": [
    {"name": "debug", "size": 4294967290, "falls": true, "dead": true},
    {"name": "body", "size": 3, "falls": true},
    {"name": "tail", "size": 2}
  ],
  "regions": [
    {"start": 0, "end": 4294967290, "handler": 4294967289, "depth": 2},
    {"start": 0, "end": 4294967293, "handler": 4294967294, "depth": 1}
  ],
  "order": ["tail", "debug", "body"]
}"""

expect_output(
    SOURCE,
    "--layout",
    lines=[
        'block "tail" 0..2',
        'block "debug" 2..2, left out',
        'block "body" 2..6, jump added to 0',
        "2..6 -> handler 1, depth 1",
    ],
    table="02000000 0400 0100 01000000",
)

expect_refusal(
    SOURCE.replace('"size": 4294967290', '"size": 4294967291'),
    "--layout",
    reason="more than 4,294,967,295 instructions",
)

expect_refusal(
    SOURCE.replace('"end": 4294967290', '"end": 4294967291'),
    "--layout",
    reason='its handler is in "debug", which is dead',
)
