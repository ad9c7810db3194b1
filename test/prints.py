#!/usr/bin/env python3
"""Runs decoders that print on standard error, with readers that are slow."""
import os
import shlex
import subprocess
import sys
import tempfile
import time
from concurrent.futures import ThreadPoolExecutor
from subprocess import PIPE, STDOUT

sys.path.insert(0, os.path.join(os.path.dirname(os.path.abspath(__file__)), "..", "demo"))
from make_trace import record


def python(program, *arguments):
    return shlex.join([sys.executable, "-ES", "-c", program, *map(str, arguments)])


def start(trace, decoder, options="", stderr=PIPE):
    folder = tempfile.mkdtemp(dir=".")
    with open(f"{folder}/trace", "wb") as file:
        file.writelines(trace)
    command = [os.environ["PROGRAM"], "--only", "radio", "--radio", decoder, "trace"]
    return subprocess.Popen(command + options.split(), stdout=PIPE, stderr=stderr, bufsize=0, cwd=folder)


def count(records):
    return f"traceweave: left out {records:,} records and 0 skipped ranges\n"


def together(function, cases):
    """These tests mostly sleep."""
    with ThreadPoolExecutor(len(cases)) as threads:
        list(threads.map(function, cases))


def test_both_outputs_through_a_pager():
    decoder = python("""
import sys
input(); print("ready", flush=True)
for line in sys.stdin:
    print("debug: handling", line.strip(), "and some more words about it", file=sys.stderr)
    print(line.split()[0], "ok fine", flush=True)
""")
    trace = [record("radio", "define", id, b"abc") for id in range(1500)]
    trace += [record("radio", "event", 1, micros=1_000_000)] * 1000
    program = start(trace, decoder, "--from 1 --timeout 2s", stderr=STDOUT)
    output = b""
    for _ in range(5):
        time.sleep(2.4)
        output += program.stdout.read(4096)
    *lines, last = (output + program.stdout.read()).decode().splitlines(keepends=True)
    assert (program.wait(), last) == (0, count(1500)), lines[-1]
    assert sum(line.startswith("  ") and line.endswith(" fine\n") for line in lines) == 1000
    assert sum(line.startswith("debug") and line.endswith("about it\n") for line in lines) == 2500


# Answers with the id's definition and its offset, after as many prints as its argument says.
EXAMPLE = """
import os, sys, time
known = {}
sys.stdin.readline()
print("ready", flush=True)
for line in sys.stdin:
    offset, kind, id, payload = line.split()
    word = bytes.fromhex(payload).decode().split(".")[0]
    if kind == "define":
        known[id] = f"{word} from {offset}"
    sys.stderr.write("debug: still working\\n" * int(sys.argv[1]))
    while word == "spin":
        print("debug: still working", file=sys.stderr, flush=True)
        time.sleep(0.01)
    if word == "die":
        sys.stderr.write("last words")
        sys.stderr.flush()
        os._exit(9)
    print(offset, "ok", known.get(id), flush=True)
"""


def test_the_last_words_before_a_crash():
    program = start([
        b"\xc2",
        record("radio", "define", 1, b"power.aad", 1_000_004),
        record("radio", "event", 1, b"die.aaa", 2_031_712),
        record("radio", "event", 1, b"good.aba", 3_014_693),
    ], python(EXAMPLE, 5000))
    output, errors = program.communicate()
    assert output.decode() == """\
! 0+1             SKIPPED 1 byte: no record starts here
  1+33                1.000004 radio     define 1   power from 1
! 34+31               2.031712 radio     event 1    FAILED: the decoder exited with code 9
  65+32               3.014693 radio     event 1    power from 1
""", output
    prints = "debug: still working\n" * 5000
    death = prints + "last wordstraceweave: the radio decoder exited with code 9\n"
    assert errors.decode() == (prints + death) * 2 + prints * 2 + count(0)
    assert program.returncode == 1


def test_a_decoder_that_only_prints_is_timed_out():
    program = start([
        b"\xc2",
        record("radio", "define", 1, b"power.aad", 1_000_004),
        record("radio", "event", 1, b"spin.abm", 2_031_716),
        record("radio", "event", 1, b"good.aba", 3_014_693),
    ], python(EXAMPLE, 0), "--timeout 1s")
    output, errors = program.communicate()
    assert output.decode() == """\
! 0+1             SKIPPED 1 byte: no record starts here
  1+33                1.000004 radio     define 1   power from 1
! 34+32               2.031716 radio     event 1    FAILED: the decoder gave no answer in 1s
  66+32               3.014693 radio     event 1    power from 1
""", output
    assert errors.count(b"gave no answer in 1s") == 2 and program.returncode == 1


together(lambda test: test(), [test for name, test in globals().items() if name.startswith("test_")])
