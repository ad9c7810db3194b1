#!/usr/bin/env python3
"""Runs a long, damaged trace through decoders that keep dying, and compares every line with a
plain model's. The argument is how many records to write."""
import os
import random
import shlex
import struct
import subprocess
import sys
import zlib

sys.path.insert(0, os.path.join(os.path.dirname(os.path.abspath(__file__)), "..", "demo"))
from make_trace import KINDS, SOURCES, record

# Answers with the offset of the definition that it has, and with how many it has. It dies at the
# payload "die", and also once it has decoded as many events as its first argument says. The second
# says whether it writes each answer at once, or holds them until it reads again.
DECODER = """
import io, os, sys
output = open(1, "wb", buffering=4096 if sys.argv[2] == "holds" else 0)

class Input(io.FileIO):
    def readinto(self, buffer):
        output.flush()
        return super().readinto(buffer)

requests = io.BufferedReader(Input(0), 65536)
requests.readline()
output.write(b"ready\\n")
known, lifetime = {}, int(sys.argv[1])
for line in map(bytes.decode, requests):
    offset, kind, id, payload = line.split()
    lifetime -= kind == "event"
    if payload == b"die".hex() or lifetime < 0:
        os._exit(1)
    if kind == "define":
        known[id] = offset
    if kind == "undefine":
        known.pop(id, None)
    output.write(f"{offset} ok {known.get(id)}/{len(known)}/{len(payload)}\\n".encode())
"""


def make_trace(count):
    rng = random.Random(1)
    trace = bytearray()
    for number in range(count):
        size = 65_535 if rng.random() < 0.0002 else rng.randrange(1, 40)
        payload = b"die" if rng.random() < 0.0001 else rng.randbytes(size)
        kind = rng.choices(list(KINDS), [90, 8, 2])[0]
        if 0 < number % 100_000 < 150 and kind == "event":  # A burst, for every source.
            payload = b"die"
        written = bytearray(record(rng.choice(list(SOURCES)), kind, rng.randrange(300), payload))
        if rng.random() < 0.01:
            at = rng.randrange(len(written))
            written[at:at + rng.randrange(8)] = rng.randbytes(rng.randrange(8))
        trace += written
    return bytes(trace)


def record_at(trace, at):
    header = trace[at:at + 20]
    if len(header) < 20 or header[:2] != b"\xb5\x7c":
        return None
    source, kind, definition_id, size, _, checksum = struct.unpack("<BBHHQI", header[2:])
    payload, trailer = trace[at + 20:at + 20 + size], trace[at + 20 + size:at + 24 + size]
    if checksum != zlib.crc32(header[:16]) or trailer != struct.pack("<I", zlib.crc32(payload)):
        return None
    return list(SOURCES)[source - 1], list(KINDS)[kind - 1], definition_id, payload


def expected_lines(trace):
    """Yields the first words of each line."""
    in_force = {source: {} for source in SOURCES}
    fatal_in_row, untried_left = dict.fromkeys(SOURCES, 0), dict.fromkeys(SOURCES, 0)
    at = 0
    while at < len(trace):
        start = at
        while at < len(trace) and not record_at(trace, at):
            at += 1
        if at > start:
            yield ["!", f"{start}+{at - start}", "SKIPPED"]
            continue

        source, kind, definition_id, payload = record_at(trace, at)
        known = in_force[source]
        if kind != "event":
            known.pop(definition_id, None)
        heading = [f"{at}+{24 + len(payload)}", "0.000000", source, kind, str(definition_id)]
        if kind == "event" and untried_left[source] > 0:
            untried_left[source] -= 1
            yield ["!", *heading, "FAILED:", "not", "tried,"]
        elif payload == b"die":
            if kind == "event":
                fatal_in_row[source] += 1
                if fatal_in_row[source] >= 8:
                    untried_left[source] = 8 << (fatal_in_row[source] - 8)
            yield ["!", *heading, "FAILED:", "the", "decoder"]
        else:
            if kind == "event":
                fatal_in_row[source] = 0
            if kind == "define":
                known[definition_id] = at
            yield [*heading, f"{known.get(definition_id)}/{len(known)}/{2 * len(payload)}"]
        at += 24 + len(payload)


trace = make_trace(int(sys.argv[1]) if sys.argv[1:] else 300_000)
expected = list(expected_lines(trace))
for habit in ["writes", "holds"]:
    command = [os.environ["PROGRAM"]]
    for source, lifetime in zip(SOURCES, [5_000, 17_000, 10**9]):
        command += [f"--{source}", shlex.join([sys.executable, "-c", DECODER, str(lifetime), habit])]
    result = subprocess.run(command, input=trace, capture_output=True)
    assert result.returncode == 1, result.stderr[-500:]

    lines = result.stdout.decode().splitlines()
    for line, words in zip(lines, expected):
        assert line.split()[:len(words)] == words, (habit, line, words)
    assert len(lines) == len(expected)
    for marker in ["FAILED: the decoder", "FAILED: not tried", "SKIPPED"]:
        assert any(marker in line for line in lines), marker
