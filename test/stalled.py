#!/usr/bin/env python3
"""Stalls one decoder while others have long texts to write. Checks the lines, and how much text the
others were allowed to write ahead of the output."""
import os
import shlex
import subprocess
import sys
import tempfile

sys.path.insert(0, os.path.join(os.path.dirname(os.path.abspath(__file__)), "..", "demo"))
from make_trace import SOURCES, record

MOST_HELD = 64 << 20
LONGEST = 0xFFFF

# An event's id is the length of its answer's line. The decoders note how much they write. At the
# payload "slow", one takes half a second, and then notes how much they have all written so far.
DECODER = r"""
import os, sys, time
output, written = open(1, "wb"), open("written", "ab", buffering=0)
input()
os.write(1, b"ready\n")
for line in sys.stdin:
    offset, _, id, payload = line.split()
    word = bytes.fromhex(payload).decode()
    if word == "slow":
        time.sleep(0.5)
        with open("stalls", "a") as stalls:
            print(offset, sum(map(int, open("written"))), file=stalls)
    length = 1 << 20 if id == "65535" else int(id)
    answer = f"{offset} ok ".encode().ljust(length - 1, b"x") + b"\n"
    output.write(answer)
    output.flush()
    written.write(b"%d\n" % len(answer))
"""


def events(count, source, length=40, word="v"):
    return [(source, length, word)] * count


def check(steps):
    folder = tempfile.mkdtemp(dir=".")
    with open(os.path.join(folder, "trace"), "wb") as trace:
        trace.writelines(record(source, "event", id, word.encode()) for source, id, word in steps)
    command = [os.environ["PROGRAM"], "--timeout", "2s", "trace"]
    for source in SOURCES:
        command += [f"--{source}", shlex.join([sys.executable, "-c", DECODER])]

    offset, total, written_before = 0, 0, {}
    with open(os.path.join(folder, "errors"), "w+b") as errors:
        with subprocess.Popen(command, stdout=subprocess.PIPE, stderr=errors, cwd=folder) as program:
            for source, id, word in steps:
                length = 1 << 20 if id == LONGEST else id
                heading = f"{offset}+{24 + len(word)} 0.000000 {source} event {id}".encode()
                text = b"x" * (length - len(f"{offset} ok \n")) + b"\n"
                words = program.stdout.readline().split(None, 5)
                assert words == heading.split() + [text], (heading, [each[:80] for each in words])
                written_before[offset] = total
                offset, total = offset + 24 + len(word), total + length
            assert program.stdout.read() == b""
        errors.seek(0)
        assert (program.returncode, errors.read()) == (0, b"")

    stalls = [map(int, line.split()) for line in open(os.path.join(folder, "stalls"))]
    held = max(written - written_before[offset] for offset, written in stalls)
    assert held <= MOST_HELD, held


def test_a_megabyte_of_short_events_with_long_texts():
    check(events(6, "radio", word="slow") + events(43_000, "scheduler", 20_000))


def test_a_wait_that_outlasts_the_timeout():
    stall = events(6, "radio", word="slow")
    check(stall + events(150, "scheduler", LONGEST) + events(1, "radio"))


for name, test in list(globals().items()):
    if name.startswith("test_"):
        test()
