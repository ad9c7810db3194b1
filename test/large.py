#!/usr/bin/env python3
"""Runs a long, damaged trace through decoders that keep dying, and compares every line with a
plain model's, for the whole trace and for parts of it. The argument is how many records to write."""
import math
import random
import struct
import subprocess
import sys
import zlib

from harness import KINDS, PROGRAM, SOURCES, python, record

# Answers with the offset of the definition that it has, and with how many it has. It dies at the
# payload "die", and also once it has decoded as many events as its first argument says. The second
# says whether it writes each answer at once, or holds them until it reads again.
DECODER = """
import io, os, sys
output = open(1, "wb", buffering=4096 if sys.argv[2] == "holds" else 0)

class Input(io.FileIO):
    def readinto(self, buffer):
        output.flush()
        return super().readinto(buffer)

requests = io.BufferedReader(Input(0), 65536)
requests.readline()
output.write(b"ready\\n")
known, lifetime = {}, int(sys.argv[1])
for line in map(bytes.decode, requests):
    offset, kind, id, payload = line.split()
    lifetime -= kind == "event"
    if payload == b"die".hex() or lifetime < 0:
        os._exit(1)
    if kind == "define":
        known[id] = offset
    if kind == "undefine":
        known.pop(id, None)
    output.write(f"{offset} ok {known.get(id)}/{len(known)}/{len(payload)}\\n".encode())
"""


def make_trace(count, has_repeats=False):
    rng = random.Random(1)
    trace, last_given = bytearray(), {}
    for number in range(count):
        size = 65_535 if rng.random() < 0.0002 else rng.randrange(1, 40)
        payload = b"die" if rng.random() < 0.0001 else rng.randbytes(size)
        kind = rng.choices(list(KINDS), [90, 8, 2])[0]
        if 0 < number % 100_000 < 150 and kind == "event":  # A burst, for every source.
            payload = b"die"
        source = rng.choice(list(SOURCES))
        seconds = (number % 70_000 + 500 * SOURCES[source]) / 1000  # The clocks differ and restart.
        definition_id = rng.randrange(300)
        if has_repeats and kind == "define":
            if rng.random() < 0.8:
                payload = last_given.get((source, definition_id), payload)
            elif rng.random() < 0.002:
                payload = b"die"
            last_given[source, definition_id] = payload
        written = bytearray(record(source, kind, definition_id, payload, seconds))
        if rng.random() < 0.01:
            at = rng.randrange(len(written))
            written[at:at + rng.randrange(8)] = rng.randbytes(rng.randrange(8))
        trace += written
    return bytes(trace)


def record_at(trace, at):
    header = trace[at:at + 20]
    if len(header) < 20 or header[:2] != b"\xb5\x7c":
        return None
    source, kind, definition_id, size, micros, checksum = struct.unpack("<BBHHQI", header[2:])
    payload, trailer = trace[at + 20:at + 20 + size], trace[at + 20 + size:at + 24 + size]
    if checksum != zlib.crc32(header[:16]) or trailer != struct.pack("<I", zlib.crc32(payload)):
        return None
    return list(SOURCES)[source - 1], list(KINDS)[kind - 1], definition_id, payload, micros


def expected_pieces(trace, sources, earliest, latest, no_repeats):
    """Yields each piece's offset, what it is, and the first words of its line if it has one."""
    in_force = {source: {} for source in SOURCES}
    fatal_in_row, untried_left = dict.fromkeys(SOURCES, 0), dict.fromkeys(SOURCES, 0)
    at, micros = 0, 0
    while at < len(trace):
        start = at
        while at < len(trace) and not record_at(trace, at):
            at += 1
        if at > start:
            sides = [micros, record_at(trace, at)[4] if at < len(trace) else math.inf]
            is_left_out = all(t < earliest for t in sides) or all(t > latest for t in sides)
            words = ["!", f"{start}+{at - start}", "SKIPPED"]
            yield start, "skipped range", None if is_left_out else words
            continue

        source, kind, definition_id, payload, micros = record_at(trace, at)
        known = in_force[source]
        if no_repeats and kind == "define" and definition_id in known:
            if record_at(trace, known[definition_id])[3] == payload:
                yield at, "record", None
                at += 24 + len(payload)
                continue

        if kind != "event":
            known.pop(definition_id, None)
        heading = [f"{at}+{24 + len(payload)}", f"{micros / 1e6:f}", source, kind, str(definition_id)]
        is_in_window = earliest <= micros <= latest
        if source not in sources or (kind == "event" and not is_in_window):
            words = None
        elif kind == "event" and untried_left[source] > 0:
            untried_left[source] -= 1
            words = ["!", *heading, "FAILED:", "not", "tried,"]
        elif payload == b"die":
            if kind == "event":
                fatal_in_row[source] += 1
                if fatal_in_row[source] >= 8:
                    untried_left[source] = 8 << (fatal_in_row[source] - 8)
            words = ["!", *heading, "FAILED:", "the", "decoder"]
        else:
            if kind == "event":
                fatal_in_row[source] = 0
            if kind == "define":
                known[definition_id] = at
            text = f"{known.get(definition_id)}/{len(known)}/{2 * len(payload)}"
            words = [*heading, text] if is_in_window else None
        yield at, "record", words
        at += 24 + len(payload)


def tally(pieces):
    counts = {noun: pieces.count(noun) for noun in ["record", "skipped range"]}
    return " and ".join(f"{count:,} {noun}{'s' * (count != 1)}" for noun, count in counts.items())


def check(trace, habit, options="", sources=SOURCES, earliest=0, latest=math.inf):
    expected, left_out, gap = [], [], {}
    no_repeats = "--no-repeats" in options
    for offset, noun, words in expected_pieces(trace, sources, earliest, latest, no_repeats):
        if words is None:
            left_out.append(noun)
            gap[offset] = noun
            continue
        if "skipped range" in gap.values():
            marker = f"! {min(gap)}+{offset - min(gap)} LEFT OUT {tally(list(gap.values()))}"
            expected.append(marker.split())
        expected.append(words)
        gap = {}

    command = [PROGRAM, *options.split()]
    for source, lifetime in zip(SOURCES, [5_000, 17_000, 10**9]):
        command += [f"--{source}", python("-c", DECODER, lifetime, habit)]
    result = subprocess.run(command, input=trace, capture_output=True)
    assert result.returncode == 1, result.stderr[-500:]
    count = f"traceweave: left out {tally(left_out)}\n".encode()
    assert result.stderr.endswith(count) == bool(options), result.stderr[-500:]

    lines = result.stdout.decode().splitlines()
    for line, words in zip(lines, expected):
        assert line.split()[:len(words)] == words, (habit, options, line, words)
    assert len(lines) == len(expected)
    for marker in ["FAILED: the decoder", "FAILED: not tried", "SKIPPED"]:
        assert any(marker in line for line in lines), marker
    assert any("LEFT OUT" in line for line in lines) == ("--from" in options or "--to" in options)


records = int(sys.argv[1]) if sys.argv[1:] else 300_000
trace = make_trace(records)
check(trace, "writes")
check(trace, "holds")

# These windows begin or end partway through a burst.
check(trace, "writes", "--from 30.55 --to 41.1", earliest=30_550_000, latest=41_100_000)
check(trace, "holds", "--only radio,control --to 31.56", ["radio", "control"], latest=31_560_000)

trace = make_trace(records, has_repeats=True)
check(trace, "holds", "--no-repeats")
check(trace, "writes", "--no-repeats --only radio,control --from 30.55", ["radio", "control"], 30_550_000)
