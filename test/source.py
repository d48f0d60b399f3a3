#!/usr/bin/env python3
"""Checks how the built program, $PROGRAM, reads and prints source: against a second assembler,
which follows README.md, and on very long and garbled input."""
import random
import re

import smug

TIME_LIMIT = 20  # seconds, which leaves room for a development build on a busy machine

JUMPS = "jmp jz jnz jc".split()
SPELLINGS = (
    [f"{name} {value}" for name in "ld add adc sub sbc mul and or xor shl shr".split()
     for value in [*range(12), *"axyz"]]
    + [f"{name} {distance:+}" for name in JUMPS for distance in [*range(1, 9), *range(-8, 0)]]
    + "halt not neg swap lsr asr rol ror rcl rcr".split()
    + [f"{name} {register}" for name in ["st", "xch"] for register in "xyz"]
)
BYTES = {spelling: byte for byte, spelling in enumerate(SPELLINGS)}
LONE_CR = b"this has a lone CR, and a line ends with LF or CRLF"


def lines_with_lone_cr(source):
    return [number for number, line in enumerate(re.split(b"\r?\n", source), 1) if b"\r" in line]


def assemble(source):
    """Returns the program, and the numbers of the faulty lines."""
    labels, statements, faulty = {}, [], set(lines_with_lone_cr(source))
    for number, line in enumerate(re.split("\r?\n", source.lower().decode("latin-1")), 1):
        label, rest = re.match(r"[ \t]*(?:([a-z_][a-z0-9_]*):)?([^;]*)", line).groups()
        if label in labels:
            faulty.add(number)
        elif label:
            labels[label] = len(statements)
        if words := re.findall("[^ \t]+", rest):
            statements.append((number, " ".join(words)))

    program = bytearray()
    for place, (number, text) in enumerate(statements):
        digits, text = re.fullmatch("(?:([0-9a-f]{2}) )?(.*)", text).groups()
        name, _, operand = text.partition(" ")
        if name in JUMPS and operand in labels:
            text = f"{name} {labels[operand] - place:+}"
        if text in BYTES and digits in (None, f"{BYTES[text]:02x}"):
            program.append(BYTES[text])
        else:
            faulty.add(number)
    return bytes(program), sorted(faulty)


def as_source(option, given):
    return smug.launch("source", option, "-", given=given, timeout=TIME_LIMIT)


def expect_agreement(source):
    """Returns whether the source was accepted."""
    program, faulty = assemble(source)
    reply = as_source("--asm", source)
    if faulty:
        form = re.compile(rb"smug: line (\d+): ([ -~]+)")
        messages = list(map(form.fullmatch, reply.stderr.splitlines()))
        assert (reply.returncode, reply.stdout) == (2, b""), source[:500]
        assert [int(message[1]) for message in messages] == faulty, source[:500]
        told_of_cr = [int(message[1]) for message in messages if message[2] == LONE_CR]
        assert told_of_cr == lines_with_lone_cr(source), source[:500]
    else:
        assert (reply.returncode, reply.stderr) == (0, b""), source[:500]
        assert assemble(reply.stdout) == (program, []), source[:500]
    return not faulty


def random_source(rng):
    names = ["top", "X", "add", "_1", "fc"]
    lines = [rng.choice([rng.choice(SPELLINGS), f"{rng.choice(JUMPS)}\t{rng.choice(names)}", ""])
             for _ in range(rng.randrange(5, 16))]
    for name, index in zip(names, rng.sample(range(len(lines)), len(names))):
        lines[index] = name.swapcase() + rng.choice([":", ": "]) + lines[index]
    text = "".join(line + rng.choice(["\n", "\r\n", " ; a: b\n"]) for line in lines)
    source = bytearray(text.encode())
    slips = [b"", b"\nc0 ", b"\ntop:", *(bytes([byte]) for byte in b" :;\n\r\f\0\xff0+")]
    for _ in range(rng.choice([0, 0, 1, 4])):
        at = rng.randrange(len(source))
        source[at : at + rng.randrange(2)] = rng.choice(slips)
    return bytes(source)


rng = random.Random(1)
accepted = sum(expect_agreement(random_source(rng)) for _ in range(1500))
assert accepted > 200, accepted

# A CR is put at every place in one source, including its very end.
countdown = b"; count down\r\ntop: c2 jz end ; done\n\nsub 1\r\njmp top\nend: ;"
for at in range(len(countdown) + 1):
    expect_agreement(countdown[:at] + b"\r" + countdown[at:])

# These have 100,000 instructions. In the first, each has a label.
for program in [b"\xc0" * 99_999 + b"\xb8", b"\xc0\xcf" * 50_000, rng.randbytes(100_000)]:
    source = as_source("--file", program).stdout
    assert assemble(source) == (program, [])
    assert as_source("--asm", source).stdout == source

assert expect_agreement(b"".join(b"label_%d:\n" % number for number in range(100_000)))
assert not expect_agreement(b"not ; a\rb\n" * 100_000)
assert expect_agreement(b"q" * 1_000_000 + b":" + b" " * 1_000_000 + b"not;" + bytes(1_000_000))
for source in [b"top: jz gone\n" * 100_000, b"q " * 1_000_000, rng.randbytes(1_000_000)]:
    assert not expect_agreement(source)

# A whole match is the same from source as from hex.
average = (b"; average, partly pasted\r\n  6e  and y\r\n  FC  ST Z\r\nLd X\r\n"
           b"xor y ; the bits that differ\r\nshr 1\r\nadd z")
match = smug.reply("beat", "-a", "-", given=average, timeout=TIME_LIMIT)
assert match == smug.reply("beat", "6efc0d8ea11f", timeout=TIME_LIMIT)
assert smug.winner_in(match) == bytes.fromhex("2ef9")
