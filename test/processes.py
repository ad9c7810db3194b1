#!/usr/bin/env python3
"""Tries the built program with real processes, pipes and signals."""
import os
import random
import select
import signal
import subprocess
import time
from subprocess import PIPE

from harness import PROGRAM, record, run_tests

# The id says what to do: 1 segfaults, 2 hangs with a helper in a session of its own, 3 closes its
# output and 4 closes its input. Any other is answered.
DECODER = """
read hello; echo ready
while read offset kind id payload; do
  case $id in
    1) ulimit -c 0; kill -SEGV $$ ;;
    2) setsid sh -c 'echo $$ >> helpers; exec sleep 300' & wait ;;
    3) exec sleep 300 >&- ;;
    4) exec sleep 300 <&- ;;
  esac
  echo "$offset ok fine"
done
"""


def start(*arguments, radio=DECODER, trace=PIPE):
    command = [PROGRAM, "--radio", radio, "--scheduler", DECODER, "--control", DECODER]
    return subprocess.Popen(command + list(arguments), stdin=trace, stdout=PIPE, stderr=PIPE)


def events(*ids):
    return b"".join(record("radio", "event", each) for each in ids)


def texts(output):
    return [line.lstrip("!").split(None, 5)[5] for line in output.decode().splitlines()]


def wait_until(condition):
    deadline = time.monotonic() + 30
    while not condition():
        assert time.monotonic() < deadline
        time.sleep(0.02)


def helpers():
    return open("helpers").read().split() if os.path.exists("helpers") else []


def expect_helpers_to_end(count):
    assert len(helpers()) == count, helpers()
    wait_until(lambda: not any(os.path.exists(f"/proc/{pid}") for pid in helpers()))
    os.remove("helpers")


def test_each_way_of_failing():
    program = start("--timeout", "2s")
    output, _ = program.communicate(events(0, 1, 0, 2, 0, 3, 0, 4, 0))
    crashed = "FAILED: the decoder was killed by signal 11"
    hung = "FAILED: the decoder gave no answer in 2s"
    assert texts(output) == ["fine", crashed] + ["fine", hung] * 3 + ["fine"], output
    assert program.returncode == 1
    expect_helpers_to_end(2)


def test_commands_that_are_not_decoders():
    for command, fault in [
        ("./no-such-decoder", "exited with code 127"),
        ("cat", 'wrote an unexpected line, "hello"'),
        ("sed s/hello/ready/", "gave no answer in 2s"),  # It doesn't flush.
        ("cat /dev/zero", "wrote a line of more than 1048576 bytes"),
    ]:
        output, _ = start("--timeout", "2s", radio=command).communicate(events(0) * 1000)
        expected = f"FAILED: the decoder couldn't be started: it {fault}"
        assert texts(output) == [expected] * 1000, output[:200]


def test_no_process_outlives_the_program():
    for stop in [signal.SIGTERM, signal.SIGKILL]:
        program = start("--timeout", "1m")
        program.stdin.write(events(2))
        program.stdin.flush()
        wait_until(helpers)
        program.send_signal(stop)
        assert program.wait() == -stop
        expect_helpers_to_end(1)


def test_a_stalled_reader_is_not_a_timeout():
    with open("long", "wb") as file:
        file.write(events(0) * 20_000)
    program = start("--timeout", "2s", "long")
    time.sleep(5)
    output, errors = program.communicate()
    assert (program.returncode, errors) == (0, b""), errors
    assert texts(output) == ["fine"] * 20_000


def seconds_to_find_a_hang(load, *options):
    """The trace is a record that hangs its decoder, and then `load` over and over."""
    for name, contents in [("hang", events(4)), ("load", load * ((1 << 22) // len(load)))]:
        with open(name, "wb") as file:
            file.write(contents)
    feeder = subprocess.Popen("cat hang; while cat load; do :; done", shell=True, stdout=PIPE)
    began = time.monotonic()
    program = start("--timeout", "1s", *options, trace=feeder.stdout)
    feeder.stdout.close()
    select.select([program.stderr], [], [], 10)
    seconds = time.monotonic() - began
    program.kill()
    feeder.wait()
    report = program.stderr.readline()
    return seconds if report == b"traceweave: the radio decoder gave no answer in 1s\n" else None


def test_a_hang_is_found_on_time_whatever_follows_it():
    largest = record("control", "event", 0, bytes(65_535))
    loads = {
        "zeros": b"\0",
        "noise": random.Random(1).randbytes(1 << 16),
        "bad headers": largest[:2],
        "bad payloads": largest[:20],
        "its own records": events(0),
        "another's records": record("control", "event", 0),
        "large records": largest,
    }
    seconds = {name: seconds_to_find_a_hang(load) for name, load in loads.items()}
    seconds["left out"] = seconds_to_find_a_hang(loads["another's records"], "--only", "radio")
    assert all(each and 1 <= each < 4 for each in seconds.values()), seconds


def test_reading_pauses_for_a_stuck_decoder():
    program = start("--timeout", "1m")
    os.set_blocking(program.stdin.fileno(), False)
    trace, written = events(2) + events(0) * 200_000, 0
    deadline = time.monotonic() + 2
    while time.monotonic() < deadline:
        written += program.stdin.raw.write(trace[written:written + 65_536]) or 0
        time.sleep(0.005)
    assert written < 2 << 20, written
    wait_until(helpers)
    program.kill()
    expect_helpers_to_end(1)


def test_a_named_pipe_is_decoded_as_it_arrives():
    os.mkfifo("live")
    program = start("live")
    with open("live", "wb", buffering=0) as live:
        for _ in range(3):
            live.write(events(0))
            assert texts(program.stdout.readline()) == ["fine"]
    assert program.wait() == 0


def test_a_line_after_the_last_answer_is_reported():
    decoder = 'read h; echo ready; while read o rest; do echo "$o ok link down"; sleep 0.1; echo "cause 17"; done'
    line = "  0+28                1.000000 radio     event 1    link down\n"
    for kind, options, expected, left_out in [
        ("event", [], line, "0 records and 0 skipped ranges"),
        ("define", ["--from", "5"], "", "1 record and 0 skipped ranges"),
    ]:
        program = start("--only", "radio", *options, radio=decoder)
        output, errors = program.communicate(record("radio", kind, 1, b"good", 1))
        assert (program.returncode, output.decode()) == (0, expected), output
        assert errors.decode().splitlines() == [
            'traceweave: the radio decoder wrote an unexpected line, "cause 17"',
            f"traceweave: left out {left_out}",
        ], errors


run_tests(globals())
