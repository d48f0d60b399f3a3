"""Launches the built program, $PROGRAM, and reads its replies, for the scripts in this folder."""
import os
import re
import subprocess


def launch(*arguments, given=b"", **how):
    """`given` is the standard input, and `how` goes to subprocess.run."""
    command = [os.environ["PROGRAM"], *arguments]
    return subprocess.run(command, input=given, capture_output=True, **how)


def reply(*arguments, **how):
    """Returns what a command prints. It has to succeed, with nothing on standard error."""
    ended = launch(*arguments, **how)
    assert (ended.returncode, ended.stderr) == (0, b""), ended.stderr
    return ended.stdout.decode()


def beat(program, *options, **how):
    return reply("beat", "--file", "-", *options, given=program, **how)


def winner_in(verdict):
    """Returns the program that's shown as "Mine", or None after a concession."""
    mine = re.search(r"^Mine, ([\d,]+ bytes?)(?:: (\w+))?$", verdict, re.M)
    if not mine:
        return None
    winner = bytes.fromhex(mine[2] or "")
    assert mine[1] == ("1 byte" if len(winner) == 1 else f"{len(winner):,} bytes"), mine[1]
    return winner
