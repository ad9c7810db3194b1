#!/usr/bin/env python3
"""The owner's examples of each kind of marker and report, with real decoders."""
import struct
import zlib

from harness import NOISE, check, fake_decoder, for_each_source, record, run_tests


def with_byte(written, at, value):
    return written[:at] + bytes([value]) + written[at + 1:]


def from_unknown_source(written):
    """Both checksums are still good."""
    header = with_byte(written[:16], 2, 4)
    return header + struct.pack("<I", zlib.crc32(header)) + written[20:]


def test_each_kind_of_damage():
    check("", [
        NOISE,
        record("radio", "define", 1, b"power", 1),
        record("radio", "define", 1, b"spoiled", 2).replace(b"spoiled", b"Spoiled"),
        record("radio", "event", 1, b"good", 3),
        with_byte(record("radio", "event", 1, b"good", 4), 4, 2),
        record("radio", "event", 1, b"good", 5),
        from_unknown_source(record("radio", "event", 1, b"good", 6)),
        record("radio", "event", 1, b"good", 7),
        record("radio", "event", 1, b"cut", 8)[:-3],
    ], """
! 0+1             SKIPPED 1 byte: no record starts here
  1+29                1.000000 radio     define 1   power from 1
! 30+31           SKIPPED 31 bytes: bad payload checksum
  61+28               3.000000 radio     event 1    power from 1
! 89+28           SKIPPED 28 bytes: bad header checksum
  117+28              5.000000 radio     event 1    power from 1
! 145+28          SKIPPED 28 bytes: unknown source or kind
  173+28              7.000000 radio     event 1    power from 1
! 201+24          SKIPPED 24 bytes: the record runs past the end of the trace
""")


def test_the_next_header_is_not_taken_for_a_lost_payload_of_16_bytes():
    check("", [
        record("radio", "define", 1, b"power", 1),
        record("radio", "event", 1, bytes(16), 2)[:20],
        record("radio", "event", 1, b"good", 3),
        record("radio", "event", 1, b"good", 4),
    ], """
  0+29                1.000000 radio     define 1   power from 0
! 29+20           SKIPPED 20 bytes: bad payload checksum
  49+28               3.000000 radio     event 1    power from 0
  77+28               4.000000 radio     event 1    power from 0
""")


def test_a_decoder_that_cannot_be_started():
    check("", [
        record("radio", "define", 1, b"power", 1),
        record("control", "define", 1, b"link", 1),
        record("radio", "event", 1, b"good", 2),
        record("control", "event", 1, b"good", 2),
        record("radio", "undefine", 1, b"gone", 3),
    ], """
! 0+29                1.000000 radio     define 1   FAILED: the decoder couldn't be started: it exited with code 3
  29+28               1.000000 control   define 1   link from 29
! 57+28               2.000000 radio     event 1    FAILED: the decoder couldn't be started: it exited with code 3
  85+28               2.000000 control   event 1    link from 29
! 113+28              3.000000 radio     undefine 1 FAILED: the decoder couldn't be started: it exited with code 3
""", reports=["the radio decoder exited with code 3"] * 3,
        commands={**for_each_source(fake_decoder()), "radio": "exit 3"})


def test_each_way_of_failing_on_a_record():
    faults = [
        "was killed by signal 9",
        "exited with code 4",
        'wrote an unexpected line, "0 ok for another record"',
        "wrote a line of more than 1048576 bytes",
    ]
    check("", [
        record("radio", "define", 1, b"power", 1),
        record("radio", "event", 1, b"signal", 2),
        record("radio", "event", 1, b"half", 3),
        record("radio", "event", 1, b"other", 4),
        record("radio", "event", 1, b"long", 5),
        record("radio", "event", 1, b"good", 6),
    ], f"""
  0+29                1.000000 radio     define 1   power from 0
! 29+30               2.000000 radio     event 1    FAILED: the decoder {faults[0]}
! 59+28               3.000000 radio     event 1    FAILED: the decoder {faults[1]}
! 87+29               4.000000 radio     event 1    FAILED: the decoder {faults[2]}
! 116+28              5.000000 radio     event 1    FAILED: the decoder {faults[3]}
  144+28              6.000000 radio     event 1    power from 0
""", reports=[f"the radio decoder {fault}" for fault in faults for _ in range(2)],
        commands=for_each_source("exec " + fake_decoder()))  # A shell would hide the signal.


def test_text_that_is_unsafe_to_print_or_is_missing():
    decoder = r"""
        read hello; echo ready
        read offset rest; printf '%s ok a\tb\033[2Jc\377d\n' $offset
        read offset rest; echo $offset ok
        read end || true"""
    check("", [
        record("radio", "event", 1, b"odd", 1),
        record("radio", "event", 1, b"none", 2),
    ], """
  0+27                1.000000 radio     event 1    a b\ufffd[2Jc\ufffdd
  27+28               2.000000 radio     event 1
""", code=0, commands=for_each_source(decoder))


def test_a_decoder_that_outstays_its_input():
    check("--from 5 --timeout 1s", [
        record("radio", "define", 1, b"power", 1),
    ], "", "1 record and 0 skipped ranges", ["the radio decoder didn't exit when its input ended"],
        code=0, commands=for_each_source(fake_decoder() + "; sleep 60"))


run_tests(globals())
