#!/usr/bin/env python3
"""Plays matches against the built program, $PROGRAM, and checks each winner on every
input with a second interpreter, which follows README.md."""
import os
import random

from smug import beat, winner_in


def run(program, x, y):
    a, carry, registers, at, laps = x, 0, [x, y, 0], 0, 0
    while 0 <= at < len(program) and program[at] != 0xF0:
        high, low = divmod(program[at], 16)
        step = 1
        v = (list(range(12)) + [a] + registers)[low]
        if 1 <= high <= 4:
            exact = [a + v, a + v + carry, a - v, a - v - carry][high - 1]
            a, carry = exact, int(exact not in range(256))
        elif high <= 0xA:
            a = {0: v, 5: a * v, 6: a & v, 7: a | v, 8: a ^ v, 9: a << v, 0xA: a >> v}[high]
        elif high <= 0xE:
            if [True, a == 0, a != 0, carry][high - 0xB]:
                step = low + 1 if low < 8 else low - 16
        elif low <= 3:
            a = [~a, -a, a << 4 | a >> 4][low - 1]
        elif low in (6, 8):
            a, carry = a << 1 | (a >> 7 if low == 6 else carry), a >> 7
        elif low <= 9:
            a, carry = a >> 1 | {4: 0, 5: a >> 7, 7: a & 1, 9: carry}[low] << 7, a & 1
        elif low <= 0xC:
            registers[low - 0xA] = a
        else:
            a, registers[low - 0xD] = registers[low - 0xD], a
        a %= 256
        at += step
        laps += step < 0 and at >= 0
        if laps > 255:
            return None
    return a


def expect_win(program, inputs, max_size, rule, *options):
    output = beat(program, "--inputs", str(inputs), *options)
    winner = winner_in(output)
    assert winner and len(winner) <= max_size, output
    for number in range(256**inputs):
        y, x = divmod(number, 256)
        assert run(winner, x, y) == rule(x, y), (x, y, output)


# The first takes the default budget. The rest take less, to suit a development build too.
expect_win(bytes.fromhex("6efc0d8ea11f"), 2, 2, lambda x, y: (x + y) // 2)
expect_win(bytes.fromhex("0ec631fb0f1dfcb90f"), 2, 1, lambda x, y: x * y % 256, "-b", "400000")
expect_win(bytes.fromhex("f4ff20ff" * 8 + "0f"), 1, 6, lambda x, y: bin(x).count("1"), "-b", "4000000")

# A long program, made of instructions that mix the registers.
rng = random.Random(1)
long = bytes(rng.choices(bytes.fromhex("1e8df6fe2ffd5bff13"), k=2000))
expect_win(long, 1, 1999, lambda x, y: run(long, x, y), "-b", "100000")

# Several rounds give the same result on one core as on all of them.
reverse = bytes.fromhex("f4fff8ff" * 8 + "0f")
options = ["--inputs", "1", "--seed", "5", "--budget", "1200001"]
one_core = lambda: os.sched_setaffinity(0, [min(os.sched_getaffinity(0))])
can_pin = hasattr(os, "sched_setaffinity")
assert beat(reverse, *options) == beat(reverse, *options, preexec_fn=one_core if can_pin else None)

# A seed still finds the winner that it found before the search was tuned. Nine rounds include a
# patient one.
for program, inputs, seed, winner in [
    ("a48dfaa28dfaa18d611010", 1, 2, "a28dfaf38df44061"),
    ("c6f6e201f000f1", 1, 3, "c92d4c71"),
    ("0dc6f4fa0f20fcb90f", 1, 4, "ff2eff2cdc2f"),
    ("0ed1f00d3ee5fa0f11fcb90f", 2, 5, "fffd3efde211db"),
]:
    output = beat(bytes.fromhex(program), "-i", str(inputs), "-s", str(seed), "-b", "3300000")
    assert winner_in(output) == bytes.fromhex(winner), output
