#!/usr/bin/env python3
"""Checks --from in the built program, $PROGRAM, at the default budget and on long programs, and
compares it with a plain match: against the earlier winner if that's shorter, or else the golfer."""
import random
import re

from smug import beat, winner_in


# Returns the winner, or None after a concession, and the number of candidates.
def outcome(reply):
    return winner_in(reply), re.search(r"^I tried (\S+)", reply, re.M)[1]


def expect_same_hunt(program, earlier, *options):
    reply = beat(program, "--from", earlier.hex(), *options)
    if len(earlier) < len(program):
        found, tried = outcome(beat(earlier, *options))
        assert outcome(reply) == (earlier if found is None else found, tried), reply[-300:]
    else:
        assert reply == beat(program, *options), reply[-300:]


parity = bytes.fromhex("a48dfaa28dfaa18d61")
assert beat(parity, "-i", "1", "--from", "a28dfaf38d3bf461") == """\
Yours, 9 bytes: a48dfaa28dfaa18d61
  a4  shr 4
  8d  xor x
  fa  st x
  a2  shr 2
  8d  xor x
  fa  st x
  a1  shr 1
  8d  xor x
  61  and 1

Mine, 6 bytes: f38df5265ba7
  f3  swap
  8d  xor x
  f5  asr
  26  adc 6
  5b  mul 11
  a7  shr 7

I tried 20,000,000 candidates with seed 1.
Mine matches yours on 256 of 256 inputs.
A lovely first draft. Do send me the real one.
"""

# An earlier winner that's longer than the golfer's program, or as long, doesn't cost a win.
for program, earlier, winner in [
    ("ff32fff9ff2cec0c", "fca1f5ff2cfff5ff2c1cf6fff7f4f4ff2cfff4fff81c8f", "ff32fff7fff8ec"),
    ("a28dfaf38d3bf461", "a48dfaa28df44261", "f38df5265ba7"),
]:
    reply = beat(bytes.fromhex(program), "-i", "1", "--from", earlier)
    assert outcome(reply) == (bytes.fromhex(winner), "20,000,000"), reply
    assert reply == beat(bytes.fromhex(program), "-i", "1"), reply

# Each pair is one program of instructions that mix the registers, padded with `ld a`. The earlier
# winner may be shorter than the golfer's program, as long, or longer.
rng = random.Random(1)
for seed in range(60):
    core = bytes(rng.choices(bytes.fromhex("1e8df6fe2ffd5bff13"), k=rng.choice([0, 1, 3, 15, 127])))
    program, earlier = (core + b"\x0c" * rng.randrange(4) for _ in range(2))
    options = ["-i", str(seed % 3), "-s", str(seed), "-b", str(rng.choice([0, 10, 5000]))]
    expect_same_hunt(program, earlier, *options)

# The hex of this earlier winner is near the most that Linux allows in one argument.
padded = bytes.fromhex("1ef0") + bytes(64_000)
expect_same_hunt(padded + bytes(1000), padded, "-b", "1000")
expect_same_hunt(padded[:1000], padded, "-b", "1000")
