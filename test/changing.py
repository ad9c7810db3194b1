#!/usr/bin/env python3
"""Changes a trace's file while the built program is reading it."""
import os
import subprocess
from subprocess import PIPE

from harness import PROGRAM, fake_decoder, record, run_tests

COMMAND = [PROGRAM, "--only", "radio", "--radio", fake_decoder()]


def long_trace(definition, event):
    """Each record has 32 bytes. So reading pauses between two, and a change there is no damage."""
    events = record("radio", "event", 1, event.ljust(8)) * 100_000
    return record("radio", "define", 1, definition.ljust(8)) + events


OLD = long_trace(b"old", b"good")
NEW = long_trace(b"new", b"die")  # Standard error shows it if one of these reaches the decoder.
WAYS = ["by name", "as input", "as input that's writable", "as input that's partly read"]


def write(path, contents, mode="wb"):
    with open(path, mode) as file:
        file.write(contents)


def run_with_change(way, change):
    """Makes the change while the output is paused. Returns the exit code, standard error and how
    many bytes have lines."""
    heading = b"heading\n" if way.endswith("partly read") else b""
    write("trace.bin", heading + OLD)
    with open("trace.bin", "r+b" if way.endswith("writable") else "rb", buffering=0) as file:
        file.seek(len(heading))
        command = COMMAND + ["trace.bin" if way == "by name" else "-"]
        program = subprocess.Popen(command, stdin=file, stdout=PIPE, stderr=PIPE, bufsize=0)
    first = program.stdout.readline()
    change(heading)
    rest, errors = program.communicate()
    lines = (first + rest).decode().splitlines()
    for at, line in enumerate(lines):
        assert line.startswith(f"  {32 * at}+32 ") and line.endswith(" old from 0"), (way, line)
    return program.returncode, errors.decode(), 32 * len(lines)


def message(way):
    name = "trace.bin" if way == "by name" else "standard input"
    return f'traceweave: "{name}": it changed while it was being read\n'


def test_a_file_that_is_overwritten():
    for way in WAYS:
        for mode in ["wb", "r+b"]:
            result = run_with_change(way, lambda heading: write("trace.bin", heading + NEW, mode))
            assert result[:2] == (2, message(way)), (way, result)


def test_a_file_that_shrinks():
    for way in WAYS:
        result = run_with_change(way, lambda _: os.truncate("trace.bin", 0))
        assert result[:2] == (2, message(way)), (way, result)

        # The bytes up to this cut haven't been read yet, and are as they were.
        size = 2_400_000
        result = run_with_change(way, lambda heading: os.truncate("trace.bin", len(heading) + size))
        assert result == (2, message(way), size), (way, result)


def test_a_long_file_that_grows_and_is_replaced_by_a_rename():
    def change(heading):
        write("trace.bin", record("control", "event", 1), "ab")
        write("new.bin", heading + NEW)
        os.rename("new.bin", "trace.bin")

    for way in WAYS:
        code, errors, size = run_with_change(way, change)
        assert (code, size) == (0, len(OLD)), (way, errors)


def test_appending_renaming_and_deleting():
    write("trace.bin", b"".join([
        record("radio", "define", 1, b"power", 1),
        record("radio", "event", 1, b"append", 2),
        record("radio", "event", 1, b"rename", 3),
        record("radio", "event", 1, b"delete", 4),
        record("radio", "event", 1, b"good", 5),
    ]))
    result = subprocess.run(COMMAND + ["trace.bin"], capture_output=True, text=True)
    assert result.stdout == """\
  0+29                1.000000 radio     define 1   power from 0
  29+30               2.000000 radio     event 1    power from 0
  59+30               3.000000 radio     event 1    power from 0
  89+30               4.000000 radio     event 1    power from 0
  119+28              5.000000 radio     event 1    power from 0
""", result
    assert result.stderr == "traceweave: left out 0 records and 0 skipped ranges\n"
    assert result.returncode == 0


run_tests(globals())
