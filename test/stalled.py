#!/usr/bin/env python3
"""Stalls one decoder while others have long texts to write. Checks the lines, and how much text the
others were allowed to write ahead of the output."""
import os
import random
import subprocess
import tempfile
from collections import namedtuple
from subprocess import PIPE

from harness import PROGRAM, SOURCES, python, record, run_tests

MOST_HELD = 2 * (10 << 20)  # Two decoders may be ahead, each by as much as README.md allows.
LONGEST = 0xFFFF

# An event's id is the length of its answer's line. The decoders note how much they write. At the
# payload "slow", one takes half a second, and then notes how much they have all written so far. The
# arguments are its answers' status, whether it holds them, and how many it gives before it dies.
DECODER = r"""
import os, sys, time
status, holds, lifetime = sys.argv[1], sys.argv[2] == "True", int(sys.argv[3])
output, written, held = open(1, "wb"), open("written", "ab", buffering=0), []

def flush():
    for answer in held:
        output.write(answer)
        output.flush()
        written.write(b"%d\n" % len(answer))
    held.clear()

os.read(0, len("hello\n"))
os.write(1, b"ready\n")
rest = b""
while chunk := os.read(0, 1024):
    *lines, rest = (rest + chunk).split(b"\n")
    for line in lines:
        offset, _, id, payload = line.decode().split()
        is_slow = payload == b"slow".hex()
        if is_slow:
            time.sleep(0.5)
            with open("stalls", "a") as stalls:
                print(offset, sum(map(int, open("written"))), file=stalls)
        length = 1 << 20 if id == "65535" else int(id)
        held.append(f"{offset} {status} ".encode().ljust(length - 1, b"x") + b"\n")
        lifetime -= 1
        if is_slow or not holds or lifetime == 0:
            flush()
        if lifetime == 0:
            os._exit(9)
    flush()
"""


def events(count, source, length=40, word="v"):
    return [(source, length, word)] * count


Habits = namedtuple("Habits", "status holds lifetime", defaults=["ok", False, 10**9])


def check(steps, habits=dict.fromkeys(SOURCES, Habits())):
    folder = tempfile.mkdtemp(dir=".")
    with open(os.path.join(folder, "trace"), "wb") as trace:
        trace.writelines(record(source, "event", id, word.encode()) for source, id, word in steps)
    command = [PROGRAM, "--timeout", "2s", "trace"]
    for source in SOURCES:
        command += [f"--{source}", python("-c", DECODER, *habits[source])]

    offset, total, written_before = 0, 0, {}
    with open(os.path.join(folder, "errors"), "w+b") as errors:
        with subprocess.Popen(command, stdout=PIPE, stderr=errors, cwd=folder) as program:
            for source, id, word in steps:
                length = 1 << 20 if id == LONGEST else id
                status = habits[source].status
                heading = f"{offset}+{24 + len(word)} 0.000000 {source} event {id}"
                heading = (heading if status == "ok" else f"! {heading} FAILED:").encode().split()
                text = b"x" * (length - len(f"{offset} {status} \n")) + b"\n"
                words = program.stdout.readline().split(None, len(heading))
                assert words == heading + [text], (heading, [each[:80] for each in words])
                written_before[offset] = total
                offset, total = offset + 24 + len(word), total + length
            assert program.stdout.read() == b""
        errors.seek(0)
        mortal = [source for source in SOURCES if habits[source].lifetime <= len(steps)]
        deaths = {f"traceweave: the {source} decoder exited with code 9" for source in mortal}
        assert set(errors.read().decode().splitlines()) <= deaths
    assert program.returncode == any(habits[source].status == "error" for source, _, _ in steps)

    stalls = [map(int, line.split()) for line in open(os.path.join(folder, "stalls"))]
    held = max(written - written_before[offset] for offset, written in stalls)
    assert held <= MOST_HELD, held


def test_a_megabyte_of_short_events_with_long_texts():
    check(events(6, "radio", word="slow") + events(43_000, "scheduler", 20_000))


def test_a_wait_that_outlasts_the_timeout():
    stall = events(6, "radio", word="slow")
    check(stall + events(150, "scheduler", LONGEST) + events(1, "radio"))


def test_drawn_stalls():
    """Each source stalls in turn, so one that was ahead is then the one that's waited for."""
    for seed in range(4):
        rng = random.Random(seed)
        steps, habits = [], {}
        for stalled in rng.sample(list(SOURCES), 3):
            steps += events(3, stalled, word="slow")
            ahead = rng.sample([each for each in SOURCES if each != stalled], rng.choice([1, 2]))
            lengths = rng.choice([[LONGEST], [40, 60_000, LONGEST]])
            for _ in range(90 * len(lengths)):
                steps += events(1, rng.choice(ahead), rng.choice(lengths))
                steps += events(rng.random() < 0.1, stalled)
            status, holds = rng.choice(["ok", "error"]), rng.random() < 0.5
            habits[stalled] = Habits(status, holds, rng.choice([5, 10**9]))
        check(steps, habits)


run_tests(globals())
