#!/usr/bin/env python3
"""Checks the lines and counts the restarts of real decoders, both ones that write each answer at
once and ones that hold their answers until they have to wait for input."""
import os
import subprocess
import tempfile

from harness import PROGRAM, SOURCES, python, record, run_tests

# Answers with the payload of the definition that it has. Some payloads make it misbehave. It notes
# each start and each read in a file.
DECODER = r"""
import os, sys, time
source, holds = sys.argv[1], sys.argv[2] == "True"
notes = open(source, "ab", buffering=0)
notes.write(b"s")

def is_first(name):
    was_there = os.path.exists(name)
    open(name, "w").close()
    return not was_there

known, rest = {}, b""
while chunk := os.read(0, 65536):
    notes.write(b"r")
    *lines, rest = (rest + chunk).split(b"\n")
    held = ""
    for line in lines:
        if line == b"hello":
            held += "ready\n"
            continue
        offset, kind, id, payload = line.decode().split()
        word = bytes.fromhex(payload).decode()
        if word == "die" or word == "once" and is_first("once"):
            os._exit(9)
        if word == "frail" and os.path.exists("broken"):
            os._exit(9)
        if word == "break" and is_first("broken"):
            os.write(1, held.encode())
            os._exit(9)
        if word == "hang":
            time.sleep(60)
        if word == "babble":
            os.write(1, b"debug\n")
        if kind == "define":
            known[id] = word
        if kind == "undefine":
            known.pop(id, None)
        answer = "error refused" if word == "refuse" else f"ok {known.get(id)}"
        held += f"{offset} {answer}\n"
        if not holds:
            os.write(1, held.encode())
            held = ""
    os.write(1, held.encode())
"""

CRASHED = "FAILED: the decoder exited with code 9"
UNTRIED = "FAILED: not tried, since the decoder keeps failing"


def define(word, text=None, id=1, source="radio"):
    return [(record(source, "define", id, word.encode()), text or word)]


def undefine(id):
    return [(record("radio", "undefine", id, b"gone"), "None")]


def event(text, word="v", id=1, source="radio"):
    return [(record(source, "event", id, word.encode()), text)]


def check(steps, deaths, deaths_if_holding, timeout="10s"):
    """`steps` has each record and its line's text. Returns the most reads that a run needed."""
    reads = 0
    for holds, most_deaths in [(False, deaths), (True, deaths_if_holding)]:
        folder = tempfile.mkdtemp(dir=".")
        command = [PROGRAM, "--timeout", timeout]
        for source in SOURCES:
            command += [f"--{source}", python("-c", DECODER, source, holds)]
        trace = b"?" + b"".join(written for written, _ in steps)
        result = subprocess.run(command, input=trace, capture_output=True, cwd=folder)

        skipped, *lines = result.stdout.decode().splitlines()
        assert result.returncode == 1 and "SKIPPED 1 byte" in skipped
        texts = [line.lstrip("!").split(None, 5)[5] for line in lines]
        assert texts == [text for _, text in steps], (holds, texts[:50])
        notes = open(os.path.join(folder, "radio")).read()
        assert notes.count("s") - 1 <= most_deaths, (holds, notes.count("s") - 1)
        reads = max(reads, notes.count("r"))
    return reads


def test_a_crash():
    for before in [5, 20, 1000]:
        steps = define("old") + event("old") * before + event(CRASHED, "die") + event("old") * 1000
        reads = check(steps + define("new") + event("new") * 2, 2, 3)

        # The records after the bad one aren't sent one by one.
        assert reads < before + 100, reads


def test_a_hang():
    hung = event("FAILED: the decoder gave no answer in 2s", "hang")
    check(define("old") + event("old") * 15 + hung + event("old") * 2, 2, 3, timeout="2s")


def test_a_stray_line():
    stray = event('FAILED: the decoder wrote an unexpected line, "debug"', "babble")
    check(define("old") + event("old") * 15 + stray + event("old") * 2, 2, 3)


def test_a_fatal_definition_and_then_a_fatal_event():
    slot = event("slot", source="scheduler")
    steps = define("old") + define("slot", source="scheduler") + event("old") * 8 + slot * 2
    steps += define("die", f"{CRASHED}, so this id is now undefined") + event("None") * 2
    steps += define("new") + event("new") * 8 + event(CRASHED, "die") + slot + event("new")
    check(steps, 4, 6)


def test_a_crash_that_does_not_come_again():
    check(define("old") + event("old") * 10 + event("old", "once") + event("old") * 3, 1, 1)


def test_a_definition_that_cannot_be_replayed():
    failed = "FAILED: the decoder couldn't be restored: given definition 2, it exited with code 9"
    steps = define("old") + define("frail", id=2) + event(failed, "break") + event(failed)
    check(steps + define("new", failed, id=2) + event("old") + event("new", id=2), 4, 4)


def test_a_definition_whose_answer_has_two_lines():
    fault = 'wrote an unexpected line, "two"'
    failed = f"FAILED: the decoder couldn't be restored: given definition 2, it {fault}"
    steps = define("old") + define("one\ntwo", "one", id=2) + event(failed) * 50
    check(steps + define("new", failed, id=2) + event("old") + event("new", id=2), 4, 4)


def test_a_decoder_that_fails_on_every_event():
    radio = define("power") + event(CRASHED, "die") * 7
    for stretch in [8, 16, 32, 64, 128, 256, 512]:
        radio += event(CRASHED, "die") + event(UNTRIED, "die") * stretch
    steps = define("grant", source="scheduler") + define("link", source="control")
    for step in radio[:1001]:
        steps += [step] + event("grant", source="scheduler") + event("link", source="control")
    check(steps, 28, 29)


def test_an_error_answer_breaks_the_row():
    row = event(CRASHED, "die") * 7
    steps = define("power") + row + event("FAILED: refused", "refuse") + row + event("power") * 2
    check(steps, 28, 30)


def test_an_answer_puts_the_stretch_back_to_8():
    row = event(CRASHED, "die") * 8
    steps = define("power") + row + event(UNTRIED, "die") * 8 + event(CRASHED, "die")
    steps += event(UNTRIED) * 16 + event("power") + row + event(UNTRIED) * 8 + event("power")
    check(steps, 34, 36)


def test_definitions_in_a_row_and_in_a_stretch():
    fatal, undefined = event(CRASHED, "die"), f"{CRASHED}, so this id is now undefined"
    steps = define("power") + fatal * 4 + define("noise", id=2) + define("die", undefined, id=3)
    steps += fatal * 3 + event("power") + fatal * 4 + define("gain", id=4) + fatal * 4
    steps += event(UNTRIED) * 3 + define("heat") + undefine(2) + define("die", undefined, id=4)
    steps += event(UNTRIED) * 5 + event("heat") + event("None", id=2) + event("None", id=4)
    check(steps, 34, 39)


def test_each_source_has_its_own_row():
    steps = define("power") + define("grant", source="scheduler")
    steps += (event(CRASHED, "die") + event(CRASHED, "die", source="scheduler")) * 5
    steps += event(CRASHED, "die") * 3 + (event("grant", source="scheduler") + event(UNTRIED)) * 8
    check(steps + event("power"), 16, 17)


run_tests(globals())
