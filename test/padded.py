#!/usr/bin/env python3
"""Checks that the built program, $PROGRAM, takes seconds and not minutes over a long program
that's mostly padding. It takes two inputs, which makes a full check expensive."""
from smug import beat, winner_in

TIME_LIMIT = 60  # seconds

# This is add y and halt, and then bytes that are never run.
reply = beat(bytes.fromhex("1ef0") + bytes(65_534), "--budget", "100000", timeout=TIME_LIMIT)
winner = winner_in(reply)
assert winner is not None and len(winner) == 1, reply[-300:]
