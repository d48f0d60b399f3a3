#!/usr/bin/env python3
"""Times builds of smug on a golfer's round, and checks that they all print the same.

    bench/round.py tmp/old tmp/main
    bench/round.py --share 0.1 tmp/main    # a tenth of each budget
"""
import argparse
import subprocess
import time

DEFAULT, RAISED = 20_000_000, 200_000_000

# The budget is raised where the first release took under two seconds.
ROUND = [
    ("parity", 1, RAISED, "a48dfaa28dfaa18d61"),
    ("gray decoding", 1, RAISED, "a18dfaa28dfaa48d"),
    ("bit reversal", 1, RAISED, "f4fff8ff" * 8 + "0f"),
    ("decimal digits", 1, RAISED, "a45afc0d94a41f"),
    ("average", 2, RAISED, "6efc0d8ea11f"),
    ("maximum", 2, DEFAULT, "3ee20df00e"),
    ("difference", 2, RAISED, "3ee1f00e3d"),
    ("saturating add", 2, RAISED, "1ee1f000f1"),
    ("saturating sub", 2, RAISED, "3ee1f000"),
    ("sign", 1, RAISED, "c6f6e201f000f1"),
    ("bit count", 1, RAISED, "0dc6f4fa0f20fcb90f"),
    ("last digit", 1, DEFAULT, "3ae1be1a"),
    ("remainder", 2, DEFAULT, "0ec50d3ee1be1e"),
    ("division", 2, DEFAULT, "0ed1f00d3ee5fa0f11fcb90f"),
    ("common divisor", 2, DEFAULT, "0ed20df00dc13ec6e1bd1efe3eb90e"),
]

parser = argparse.ArgumentParser()
parser.add_argument("--share", type=float, default=1)
parser.add_argument("builds", nargs="+")
options = parser.parse_args()

totals = [0] * len(options.builds)
for name, inputs, budget, program in ROUND:
    arguments = ["beat", program, "-i", str(inputs), "-b", str(int(budget * options.share))]
    outputs, times = set(), []
    for build in options.builds:
        start = time.monotonic()
        outputs.add(subprocess.check_output([build, *arguments]))
        times.append(time.monotonic() - start)
    assert len(outputs) == 1, outputs
    totals = [total + taken for total, taken in zip(totals, times)]
    print(f"{name:16}", *(f"{taken:8.3f}" for taken in times), flush=True)
print(f"{'seconds in all':16}", *(f"{total:8.3f}" for total in totals))
