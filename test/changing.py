#!/usr/bin/env python3
"""Changes a trace's file while the built program is reading it."""
import os
import subprocess
from subprocess import PIPE

from harness import PROGRAM, fake_decoder, record, run_tests

COMMAND = [PROGRAM, "--only", "radio", "--radio", fake_decoder()]

# Standard error shows it if one of the new trace's events reaches the decoder.
OLD = record("radio", "define", 1, b"old.....") + record("radio", "event", 1, b"one.....") * 100_000
NEW = record("radio", "define", 1, b"new.....") + record("radio", "event", 1, b"die.....") * 100_000
WAYS = ["by name", "as input", "as input that's writable", "as input that's partly read"]


def write(path, contents, mode="wb"):
    with open(path, mode) as file:
        file.write(contents)


def run_with_change(way, change):
    """Makes the change while the output is paused. Returns the exit code, standard error and how
    many bytes have lines."""
    heading = b"heading\n" if way.endswith("partly read") else b""
    write("trace.bin", heading + OLD)
    with open("trace.bin", "r+b" if way.endswith("writable") else "rb", buffering=0) as file:
        file.seek(len(heading))
        command = COMMAND + ["trace.bin" if way == "by name" else "-"]
        program = subprocess.Popen(command, stdin=file, stdout=PIPE, stderr=PIPE, bufsize=0)
    first = program.stdout.readline()
    change(heading)
    rest, errors = program.communicate()
    lines = (first + rest).decode().splitlines()
    for at, line in enumerate(lines):
        assert line.startswith(f"  {32 * at}+32 ") and line.endswith(" old from 0"), (way, line)
    return program.returncode, errors.decode(), 32 * len(lines)


def message(way):
    name = "trace.bin" if way == "by name" else "standard input"
    return f'traceweave: "{name}": it changed while it was being read\n'


def test_a_file_that_is_overwritten():
    for way in WAYS:
        for mode in ["wb", "r+b"]:
            result = run_with_change(way, lambda heading: write("trace.bin", heading + NEW, mode))
            assert result[:2] == (2, message(way)), (way, result)


def test_a_file_that_shrinks():
    for way in WAYS:
        result = run_with_change(way, lambda _: os.truncate("trace.bin", 0))
        assert result[:2] == (2, message(way)), (way, result)

        # The bytes up to this cut haven't been read yet, and are as they were.
        size = 2_400_000
        result = run_with_change(way, lambda heading: os.truncate("trace.bin", len(heading) + size))
        assert result == (2, message(way), size), (way, result)


def test_a_long_file_that_grows_and_is_replaced_by_a_rename():
    def change(heading):
        write("trace.bin", record("control", "event", 1), "ab")
        write("new.bin", heading + NEW)
        os.rename("new.bin", "trace.bin")

    for way in WAYS:
        code, errors, size = run_with_change(way, change)
        assert (code, size) == (0, len(OLD)), (way, errors)


def test_appending_renaming_and_deleting():
    write("trace.bin", b"".join([
        b"\xc2",
        record("radio", "define", 1, b"power.aad", 1.000004),
        record("radio", "event", 1, b"append.aaf", 2.031616),
        record("radio", "event", 1, b"rename.adc", 3.014721),
        record("radio", "event", 1, b"delete.aba", 4.000096),
        record("radio", "event", 1, b"good.aba", 5.000032),
    ]))
    result = subprocess.run(COMMAND + ["trace.bin"], capture_output=True, text=True)
    assert result.stdout == """\
! 0+1             SKIPPED 1 byte: no record starts here
  1+33                1.000004 radio     define 1   power from 1
  34+34               2.031616 radio     event 1    power from 1
  68+34               3.014721 radio     event 1    power from 1
  102+34              4.000096 radio     event 1    power from 1
  136+32              5.000032 radio     event 1    power from 1
""", result
    assert result.stderr == "traceweave: left out 0 records and 0 skipped ranges\n"
    assert result.returncode == 1


run_tests(globals())
