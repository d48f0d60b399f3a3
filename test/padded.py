#!/usr/bin/env python3
"""Checks that the built program, $PROGRAM, takes seconds and not minutes over a long program
that's mostly padding. All of these take two inputs, which makes a full check expensive."""
import os
import subprocess

TIME_LIMIT = 60  # seconds


def expect_quick_win(program, budget):
    command = [os.environ["PROGRAM"], "beat", "--file", "-", "--budget", str(budget)]
    output = subprocess.check_output(command, input=program, timeout=TIME_LIMIT).decode()
    assert "\nMine, 1 byte: " in output, output[-300:]


# This is add y and halt, and then bytes that are never run.
expect_quick_win(bytes.fromhex("1ef0") + bytes(65_534), 100_000)
