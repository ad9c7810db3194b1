#!/usr/bin/env python3
"""Runs decoders that print on standard error, with readers that are slow."""
import itertools
import os
import random
import select
import subprocess
import tempfile
import time
from subprocess import PIPE, STDOUT

from harness import PROGRAM, fake_decoder, python, record, run_tests, together


def start(trace, decoder, options="", stderr=PIPE, folder=None):
    folder = folder or tempfile.mkdtemp(dir=".")
    with open(f"{folder}/trace", "wb") as file:
        file.writelines(trace)
    command = [PROGRAM, "--only", "radio,control", *options.split(), "trace"]
    command += ["--radio", decoder, "--control", decoder]
    return subprocess.Popen(command, stdout=PIPE, stderr=stderr, bufsize=0, cwd=folder)


def count(records):
    return f"traceweave: left out {records:,} records and 0 skipped ranges\n"


def test_both_outputs_through_a_pager():
    decoder = python("-c", """
import sys
input(); print("ready", flush=True)
for line in sys.stdin:
    print("debug: handling", line.strip(), "and some more words about it", file=sys.stderr)
    print(line.split()[0], "ok fine", flush=True)
""")
    trace = [record("radio", "define", id, b"abc") for id in range(1500)]
    trace += [record("radio", "event", 1, seconds=1)] * 1000
    program = start(trace, decoder, "--from 1 --timeout 2s", stderr=STDOUT)
    output = b""
    for _ in range(5):
        time.sleep(2.4)
        output += program.stdout.read(4096)
    *lines, last = (output + program.stdout.read()).decode().splitlines(keepends=True)
    assert (program.wait(), last) == (0, count(1500)), lines[-1]
    assert sum(line.startswith("  ") and line.endswith(" fine\n") for line in lines) == 1000
    assert sum(line.startswith("debug") and line.endswith("about it\n") for line in lines) == 2500


def test_the_last_words_before_a_crash():
    program = start([
        record("radio", "define", 1, b"power", 1),
        record("radio", "event", 1, b"gasp", 2),
        record("radio", "event", 1, b"good", 3),
    ], fake_decoder("--prints 5000"))
    output, errors = program.communicate()
    assert output.decode() == """\
  0+29                1.000000 radio     define 1   power from 0
! 29+28               2.000000 radio     event 1    FAILED: the decoder exited with code 9
  57+28               3.000000 radio     event 1    power from 0
""", output
    prints = "debug: still working\n" * 5000
    death = prints + "last wordstraceweave: the radio decoder exited with code 9\n"
    assert errors.decode() == (prints + death) * 2 + prints * 2 + count(0)
    assert program.returncode == 1


def test_a_decoder_that_only_prints_is_timed_out():
    program = start([
        record("radio", "define", 1, b"power", 1),
        record("radio", "event", 1, b"spin", 2),
        record("radio", "event", 1, b"good", 3),
    ], fake_decoder(), "--timeout 1s")
    output, errors = program.communicate()
    assert output.decode() == """\
  0+29                1.000000 radio     define 1   power from 0
! 29+28               2.000000 radio     event 1    FAILED: the decoder gave no answer in 1s
  57+28               3.000000 radio     event 1    power from 0
""", output
    assert errors.count(b"gave no answer in 1s") == 2 and program.returncode == 1


# Prints 3 MB at the moment that its argument names. The first process dies at its first event.
TALKER = """
import os, sys
def talk(moment):
    if moment == sys.argv[1] and not os.path.exists("talked"):
        open("talked", "w").close()
        for number in range(3000):
            os.write(2, b"%998d\\xff\\n" % number)

input(); talk("start"); print("ready", flush=True)
for line in sys.stdin:
    offset, kind, _, _ = line.split()
    if os.path.exists("died"):
        talk("replay" if kind == "define" else "event")
    elif kind == "event":
        open("died", "w").close()
        talk("crash")
        os._exit(9)
    print(offset, "ok fine", flush=True)
talk("end")
"""


def test_no_reader_changes_what_is_written_whenever_the_prints_come():
    trace = [record("radio", "define", 1)] + [record("radio", "event", 1)] * 3000
    prints = [b"%998d\xff" % number for number in range(3000)]
    death = [b"traceweave: the radio decoder exited with code 9"]

    def check(case):
        moment, stderr = case
        rng = random.Random(str(case))
        program = start(trace, python("-c", TALKER, moment), "--timeout 2s", stderr)

        def read_slowly(stream):
            taken = b""
            for _ in range(3):
                time.sleep(rng.uniform(2.5, 3))
                goal = len(taken) + rng.choice([1, 200_000, 900_000])
                while len(taken) < goal and (more := stream.read(4096)):
                    taken += more
            return taken + stream.read()

        streams = [stream for stream in [program.stdout, program.stderr] if stream]
        lines = b"".join(together(read_slowly, streams)).splitlines()
        assert program.wait() == 0, case
        entries = [line.split()[0] for line in lines if line.endswith(b" fine")]
        assert entries == [b"%d+24" % (24 * at) for at in range(len(trace))], case
        *others, last = [line for line in lines if not line.endswith(b" fine")]
        assert others == (prints + death if moment in ["start", "crash"] else death + prints), case
        assert last.decode() + "\n" == count(0)

    moments = ["start", "crash", "replay", "event", "end"]
    together(check, list(itertools.product(moments, [PIPE, STDOUT])))


def shell(on_request):
    return f"read hello; echo ready; while read offset kind id payload; do {on_request}; done"


def test_a_decoder_that_outprints_its_reader_is_timed_out_by_the_time_that_it_runs():
    decoder = shell("while :; do head -c 8192 /dev/zero >&2; sleep 0.01; done")
    program = start([record("radio", "event", 1)], decoder, "--timeout 1s")
    printed = 0
    while more := program.stderr.read(4096):
        time.sleep(0.02)
        printed += len(more)
        assert printed < 3_000_000  # Two processes can print 1.6 MB in a second each.
    assert program.stdout.read().endswith(b"FAILED: the decoder gave no answer in 1s\n")


def test_a_held_decoder_gets_little_ahead_and_stops_no_other_clock():
    folder = tempfile.mkdtemp(dir=".")
    decoder = shell("""
        test $id = 1 && echo $$ > hung && exec sleep 300
        while :; do head -c 4096 /dev/zero >&2; echo >> prints; done""")
    trace = [record("radio", "event", 1), record("control", "event", 2)]
    program = start(trace, decoder, "--timeout 2s", folder=folder)
    time.sleep(8)
    is_hung = os.path.exists("/proc/" + open(f"{folder}/hung").read().strip())
    printed = 4096 * os.path.getsize(f"{folder}/prints")
    program.kill()
    assert not is_hung and printed <= 512 << 10, (is_hung, printed)


def test_prints_arrive_while_the_output_is_stalled():
    decoder = shell("""
        test $offset = 0 && { sleep 2; printf 'no newline' >&2; } &
        printf '%s ok %99999s\\n' $offset fine""")
    program = start([record("radio", "event", 1)] * 10, decoder)
    assert select.select([program.stderr], [], [], 20)[0]
    assert program.stderr.read(100) == b"no newline"
    assert program.communicate()[1].decode() == count(0)


def test_prints_outlive_the_reader_of_the_output():
    decoder = shell("head -c 200000 /dev/zero >&2; echo $offset ok")
    program = start([record("radio", "event", 1)], "sleep 1; " + decoder)
    program.stdout.close()
    time.sleep(3)
    assert (program.stderr.read(), program.wait()) == (bytes(200_000), 3)


def test_prints_that_cannot_be_written_cost_no_text():
    decoder = shell("head -c 2000000 /dev/zero >&2; echo $offset ok fine")
    for stderr in [PIPE, open("/dev/full", "w")]:
        program = start([record("radio", "event", 1)], decoder, stderr=stderr)
        (program.stderr or stderr).close()
        assert program.stdout.read().endswith(b" fine\n") and program.wait() == 0


run_tests(globals(), side_by_side=True)  # These tests mostly sleep.
