#!/usr/bin/env python3
"""The owner's examples of --no-repeats, and some harder ones, with real decoders."""
import zlib

from harness import DIED, NOISE, check, fake_decoder, for_each_source, record, run_tests

# The numbers of its requests show that no repeat was sent.
NUMBERED = for_each_source(fake_decoder("--numbered"))

FAILED_REPLAY = "the radio decoder exited with code 7"


def test_each_source_and_id_has_its_own_last_definition():
    trace = [
        NOISE,
        record("radio", "define", 1, b"power", 1),
        record("radio", "define", 2, b"power", 1),
        record("scheduler", "define", 1, b"power", 1),
        record("radio", "event", 1, b"good", 1),
        record("radio", "define", 1, b"power", 2),
        record("radio", "define", 2, b"power", 2),
        record("scheduler", "define", 1, b"power", 2),
        record("scheduler", "event", 1, b"good", 2),
        record("radio", "define", 1, b"power", 3),
        record("radio", "define", 2, b"power", 3),
        record("scheduler", "define", 1, b"power", 3),
        record("radio", "event", 2, b"good", 3),
    ]
    check("--no-repeats", trace, """
! 0+1             SKIPPED 1 byte: no record starts here
  1+29                1.000000 radio     define 1   power from 1, request 1
  30+29               1.000000 radio     define 2   power from 30, request 2
  59+29               1.000000 scheduler define 1   power from 59, request 1
  88+28               1.000000 radio     event 1    power from 1, request 3
  203+28              2.000000 scheduler event 1    power from 59, request 2
  318+28              3.000000 radio     event 2    power from 30, request 4
""", "6 records and 0 skipped ranges", commands=NUMBERED)
    check("", trace, """
! 0+1             SKIPPED 1 byte: no record starts here
  1+29                1.000000 radio     define 1   power from 1, request 1
  30+29               1.000000 radio     define 2   power from 30, request 2
  59+29               1.000000 scheduler define 1   power from 59, request 1
  88+28               1.000000 radio     event 1    power from 1, request 3
  116+29              2.000000 radio     define 1   power from 116, request 4
  145+29              2.000000 radio     define 2   power from 145, request 5
  174+29              2.000000 scheduler define 1   power from 174, request 2
  203+28              2.000000 scheduler event 1    power from 174, request 3
  231+29              3.000000 radio     define 1   power from 231, request 6
  260+29              3.000000 radio     define 2   power from 260, request 7
  289+29              3.000000 scheduler define 1   power from 289, request 4
  318+28              3.000000 radio     event 2    power from 260, request 8
""", commands=NUMBERED)


def test_only_the_last_definition_counts():
    check("--no-repeats", [
        record("radio", "define", 1, b"power", 1),
        record("radio", "define", 1, b"heat", 2),
        record("radio", "define", 1, b"heat", 3),
        record("radio", "event", 1, b"good", 3),
        record("radio", "define", 1, b"power", 4),
        record("radio", "define", 1, b"power", 5),
        record("radio", "event", 1, b"good", 5),
    ], """
  0+29                1.000000 radio     define 1   power from 0, request 1
  29+28               2.000000 radio     define 1   heat from 29, request 2
  85+28               3.000000 radio     event 1    heat from 29, request 3
  113+29              4.000000 radio     define 1   power from 113, request 4
  171+28              5.000000 radio     event 1    power from 113, request 5
""", "2 records and 0 skipped ranges", code=0, commands=NUMBERED)


def test_a_refused_definition_stands_and_only_definitions_repeat():
    check("--no-repeats", [
        record("radio", "define", 1, b"refuse", 1),
        record("radio", "define", 2, b"noise", 1),
        record("radio", "define", 1, b"refuse", 2),
        record("radio", "event", 1, b"good", 2),
        record("radio", "event", 1, b"good", 2),
        record("radio", "undefine", 2, b"gone", 3),
        record("radio", "undefine", 2, b"gone", 3),
        record("radio", "event", 1, b"good", 4),
    ], """
! 0+30                1.000000 radio     define 1   FAILED: refused
  30+29               1.000000 radio     define 2   noise from 30, request 2
  89+28               2.000000 radio     event 1    refuse from 0, request 3
  117+28              2.000000 radio     event 1    refuse from 0, request 4
  145+28              3.000000 radio     undefine 2 None, request 5
  173+28              3.000000 radio     undefine 2 None, request 6
  201+28              4.000000 radio     event 1    refuse from 0, request 7
""", "1 record and 0 skipped ranges", commands=NUMBERED)


def test_the_earlier_definition_is_replayed():
    check("--no-repeats", [
        record("radio", "define", 1, b"power", 1),
        record("radio", "define", 2, b"noise", 1),
        record("radio", "define", 1, b"power", 2),
        record("radio", "event", 1, b"die", 2),
        record("radio", "define", 2, b"noise", 3),
        record("radio", "event", 1, b"good", 3),
        record("radio", "event", 2, b"good", 3),
    ], """
  0+29                1.000000 radio     define 1   power from 0, request 1
  29+29               1.000000 radio     define 2   noise from 29, request 2
! 87+27               2.000000 radio     event 1    FAILED: the decoder exited with code 9
  143+28              3.000000 radio     event 1    power from 0, request 3
  171+28              3.000000 radio     event 2    noise from 29, request 4
""", "2 records and 0 skipped ranges", [DIED] * 2, commands=NUMBERED)


def test_repeats_with_a_window_and_a_source():
    check("--no-repeats --from 4 --to 8 --only radio", [
        NOISE,
        record("radio", "define", 1, b"power", 1),
        record("scheduler", "define", 1, b"grant", 1),
        record("radio", "define", 1, b"power", 2),
        record("radio", "event", 1, b"good", 2),
        NOISE,
        record("radio", "define", 1, b"power", 3),
        record("scheduler", "define", 1, b"grant", 3),
        record("radio", "define", 1, b"power", 5),
        record("radio", "event", 1, b"good", 5),
        record("radio", "define", 1, b"heat", 6),
        record("radio", "define", 1, b"heat", 6),
        record("radio", "event", 1, b"good", 6),
        record("radio", "event", 1, b"good", 16),
    ], """
! 0+204           LEFT OUT 7 records and 2 skipped ranges
  204+28              5.000000 radio     event 1    power from 1, request 2
  232+28              6.000000 radio     define 1   heat from 232, request 3
  288+28              6.000000 radio     event 1    heat from 232, request 4
""", "9 records and 2 skipped ranges", commands={"radio": NUMBERED["radio"]})


def test_the_time_of_a_repeat_decides_whether_damage_is_printed():
    check("--no-repeats --from 4", [
        NOISE,
        record("radio", "define", 1, b"power", 1),
        record("radio", "event", 1, b"good", 2),
        NOISE,
        record("radio", "define", 1, b"power", 5),
        record("control", "event", 1, b"good", 3),
        record("radio", "event", 1, b"good", 6),
    ], """
! 0+58            LEFT OUT 2 records and 1 skipped range
! 58+1            SKIPPED 1 byte: no record starts here
  116+28              6.000000 radio     event 1    power from 1, request 2
""", "4 records and 1 skipped range", commands=NUMBERED)


def test_a_definition_that_was_withdrawn_or_fatal_is_no_repeat():
    check("--no-repeats", [
        record("radio", "define", 1, b"power", 1),
        record("radio", "undefine", 1, b"gone", 2),
        record("radio", "define", 1, b"power", 3),
        record("radio", "define", 1, b"power", 4),
        record("radio", "define", 2, b"die", 5),
        record("radio", "define", 2, b"die", 6),
        record("radio", "event", 1, b"good", 7),
    ], """
  0+29                1.000000 radio     define 1   power from 0
  29+28               2.000000 radio     undefine 1 None
  57+29               3.000000 radio     define 1   power from 57
! 115+27              5.000000 radio     define 2   FAILED: the decoder exited with code 9, so this id is now undefined
! 142+27              6.000000 radio     define 2   FAILED: the decoder exited with code 9, so this id is now undefined
  169+28              7.000000 radio     event 1    power from 57
""", "1 record and 0 skipped ranges", [DIED] * 4)


def test_a_definition_that_was_fatal_comes_into_force_when_it_is_given_again():
    check("--no-repeats", [
        record("radio", "define", 1, b"flaky", 0) * 3,
        record("radio", "event", 1, b"good", 0),
    ], """
! 0+29                0.000000 radio     define 1   FAILED: the decoder exited with code 9, so this id is now undefined
  29+29               0.000000 radio     define 1   flaky from 29, request 1
  87+28               0.000000 radio     event 1    flaky from 29, request 2
""", "1 record and 0 skipped ranges", [DIED] * 2, commands=NUMBERED)


def test_every_byte_is_compared_and_not_just_the_checksum():
    assert zlib.crc32(b"plumless") == zlib.crc32(b"buckeroo")
    largest = b"big ".ljust(65_534, b"x")
    check("--no-repeats", [
        record("radio", "define", 1, b"plumless", 0),
        record("radio", "define", 1, b"buckeroo", 0),
        record("radio", "define", 1, largest + b"a", 0) * 2,
        record("radio", "define", 1, largest + b"b", 0),
    ], """
  0+32                0.000000 radio     define 1   plumless from 0, request 1
  32+32               0.000000 radio     define 1   buckeroo from 32, request 2
  64+65559            0.000000 radio     define 1   big from 64, request 3
  131182+65559        0.000000 radio     define 1   big from 131182, request 4
""", "1 record and 0 skipped ranges", code=0, commands=NUMBERED)


def test_more_repeats_in_a_row_than_are_ever_read_ahead():
    check("--no-repeats", [
        record("radio", "define", 1, b"a", 0) * 1_000_000,
        record("radio", "event", 1, b"b", 0),
    ], """
  0+25                0.000000 radio     define 1   a from 0, request 1
  25000000+25         0.000000 radio     event 1    a from 0, request 2
""", "999,999 records and 0 skipped ranges", code=0, commands=NUMBERED)


def test_only_a_repeat_of_the_definition_that_failed_its_replays_brings_a_try():
    check("--no-repeats --only radio", [
        record("radio", "define", 1, b"shaky", 1),
        record("radio", "define", 2, b"noise", 1),
        record("radio", "event", 1, b"die", 1),
        record("radio", "define", 2, b"noise", 2),
        record("radio", "event", 2, b"good", 2),
        record("radio", "define", 1, b"shaky", 3),
        record("radio", "event", 1, b"good", 3),
        record("radio", "event", 2, b"good", 3),
    ], """
  0+29                1.000000 radio     define 1   shaky from 0
  29+29               1.000000 radio     define 2   noise from 29
! 58+27               1.000000 radio     event 1    FAILED: the decoder couldn't be restored: given definition 1, it exited with code 7
! 114+28              2.000000 radio     event 2    FAILED: the decoder couldn't be restored: given definition 1, it exited with code 7
  171+28              3.000000 radio     event 1    shaky from 0
  199+28              3.000000 radio     event 2    noise from 29
""", "2 records and 0 skipped ranges", [DIED] + [FAILED_REPLAY] * 3,
        commands={"radio": fake_decoder("--failed-replays 3")})


def test_each_such_repeat_brings_one_try():
    check("--no-repeats --only radio", [
        record("radio", "define", 1, b"shaky", 1),
        record("radio", "event", 1, b"die", 1),
        record("radio", "define", 1, b"shaky", 2),
        record("radio", "event", 1, b"good", 2),
        record("radio", "event", 1, b"good", 2),
        record("radio", "define", 1, b"shaky", 3),
        record("radio", "event", 1, b"good", 3),
        record("radio", "define", 1, b"shaky", 4),
        record("radio", "event", 1, b"good", 4),
    ], """
  0+29                1.000000 radio     define 1   shaky from 0
! 29+27               1.000000 radio     event 1    FAILED: the decoder couldn't be restored: given definition 1, it exited with code 7
! 85+28               2.000000 radio     event 1    FAILED: the decoder couldn't be restored: given definition 1, it exited with code 7
! 113+28              2.000000 radio     event 1    FAILED: the decoder couldn't be restored: given definition 1, it exited with code 7
  170+28              3.000000 radio     event 1    shaky from 0
  227+28              4.000000 radio     event 1    shaky from 0
""", "3 records and 0 skipped ranges", [DIED] + [FAILED_REPLAY] * 6,
        commands={"radio": fake_decoder("--failed-replays 6")})


run_tests(globals())
