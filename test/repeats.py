#!/usr/bin/env python3
"""The owner's examples of --no-repeats, and some harder ones, with real decoders."""
import zlib

from harness import DIED, NOISE, check, fake_decoder, for_each_source, record, run_tests

# The numbers of its requests show that no repeat was sent.
NUMBERED = for_each_source(fake_decoder("--numbered"))

FAILED_REPLAY = "the radio decoder exited with code 7"


def test_each_source_and_id_has_its_own_last_definition():
    trace = [
        NOISE,
        record("radio", "define", 1, b"power.aad", 1.000004),
        record("radio", "define", 2, b"power.aad", 1.000192),
        record("scheduler", "define", 1, b"power.aad", 1.000032),
        record("radio", "event", 1, b"good.abc", 1.000032),
        record("radio", "define", 1, b"power.aad", 2.031680),
        record("radio", "define", 2, b"power.aad", 2.031616),
        record("scheduler", "define", 1, b"power.aad", 2.031716),
        record("scheduler", "event", 1, b"good.abc", 2.031680),
        record("radio", "define", 1, b"power.aad", 3.014657),
        record("radio", "define", 2, b"power.aad", 3.014721),
        record("scheduler", "define", 1, b"power.aad", 3.014693),
        record("radio", "event", 2, b"good.aba", 3.014757),
    ]
    check("--no-repeats", trace, """
! 0+1             SKIPPED 1 byte: no record starts here
  1+33                1.000004 radio     define 1   power from 1, request 1
  34+33               1.000192 radio     define 2   power from 34, request 2
  67+33               1.000032 scheduler define 1   power from 67, request 1
  100+32              1.000032 radio     event 1    power from 1, request 3
  231+32              2.031680 scheduler event 1    power from 67, request 2
  362+32              3.014757 radio     event 2    power from 34, request 4
""", "6 records and 0 skipped ranges", commands=NUMBERED)
    check("", trace, """
! 0+1             SKIPPED 1 byte: no record starts here
  1+33                1.000004 radio     define 1   power from 1, request 1
  34+33               1.000192 radio     define 2   power from 34, request 2
  67+33               1.000032 scheduler define 1   power from 67, request 1
  100+32              1.000032 radio     event 1    power from 1, request 3
  132+33              2.031680 radio     define 1   power from 132, request 4
  165+33              2.031616 radio     define 2   power from 165, request 5
  198+33              2.031716 scheduler define 1   power from 198, request 2
  231+32              2.031680 scheduler event 1    power from 198, request 3
  263+33              3.014657 radio     define 1   power from 263, request 6
  296+33              3.014721 radio     define 2   power from 296, request 7
  329+33              3.014693 scheduler define 1   power from 329, request 4
  362+32              3.014757 radio     event 2    power from 296, request 8
""", commands=NUMBERED)


def test_only_the_last_definition_counts():
    check("--no-repeats", [
        NOISE,
        record("radio", "define", 1, b"power.aad", 1.000004),
        record("radio", "define", 1, b"heat.adn", 2.031717),
        record("radio", "define", 1, b"heat.adn", 3.014692),
        record("radio", "event", 1, b"good.abc", 3.014693),
        record("radio", "define", 1, b"power.aad", 4.000032),
        record("radio", "define", 1, b"power.aad", 5.000004),
        record("radio", "event", 1, b"good.aba", 5.000032),
    ], """
! 0+1             SKIPPED 1 byte: no record starts here
  1+33                1.000004 radio     define 1   power from 1, request 1
  34+32               2.031717 radio     define 1   heat from 34, request 2
  98+32               3.014693 radio     event 1    heat from 34, request 3
  130+33              4.000032 radio     define 1   power from 130, request 4
  196+32              5.000032 radio     event 1    power from 130, request 5
""", "2 records and 0 skipped ranges", commands=NUMBERED)


def test_a_refused_definition_stands_and_only_definitions_repeat():
    check("--no-repeats", [
        NOISE,
        record("radio", "define", 1, b"refuse.adj", 1.000193),
        record("radio", "define", 2, b"noise.abm", 1.000192),
        record("radio", "define", 1, b"refuse.adj", 2.031617),
        record("radio", "event", 1, b"good.abc", 2.031716),
        record("radio", "event", 1, b"good.abc", 2.031716),
        record("radio", "undefine", 2, b"gone.abe", 3.014660),
        record("radio", "undefine", 2, b"gone.abe", 3.014660),
        record("radio", "event", 1, b"good.aba", 4.000004),
    ], """
! 0+1             SKIPPED 1 byte: no record starts here
! 1+34                1.000193 radio     define 1   FAILED: refused
  35+33               1.000192 radio     define 2   noise from 35, request 2
  102+32              2.031716 radio     event 1    refuse from 1, request 3
  134+32              2.031716 radio     event 1    refuse from 1, request 4
  166+32              3.014660 radio     undefine 2 None, request 5
  198+32              3.014660 radio     undefine 2 None, request 6
  230+32              4.000004 radio     event 1    refuse from 1, request 7
""", "1 record and 0 skipped ranges", commands=NUMBERED)


def test_the_earlier_definition_is_replayed():
    check("--no-repeats", [
        NOISE,
        record("radio", "define", 1, b"power.aad", 1.000004),
        record("radio", "define", 2, b"noise.abm", 1.000192),
        record("radio", "define", 1, b"power.aad", 2.031680),
        record("radio", "event", 1, b"die.aaa", 2.031712),
        record("radio", "define", 2, b"noise.abm", 3.014721),
        record("radio", "event", 1, b"good.abc", 3.014693),
        record("radio", "event", 2, b"good.aba", 3.014757),
    ], """
! 0+1             SKIPPED 1 byte: no record starts here
  1+33                1.000004 radio     define 1   power from 1, request 1
  34+33               1.000192 radio     define 2   noise from 34, request 2
! 100+31              2.031712 radio     event 1    FAILED: the decoder exited with code 9
  164+32              3.014693 radio     event 1    power from 1, request 3
  196+32              3.014757 radio     event 2    noise from 34, request 4
""", "2 records and 0 skipped ranges", [DIED] * 2, commands=NUMBERED)


def test_repeats_with_a_window_and_a_source():
    check("--no-repeats --from 4 --to 8 --only radio", [
        NOISE,
        record("radio", "define", 1, b"power.aad", 1.000004),
        record("scheduler", "define", 1, b"grant.abn", 1.000032),
        record("radio", "define", 1, b"power.aad", 2.031680),
        record("radio", "event", 1, b"good.aba", 2.031716),
        NOISE,
        record("radio", "define", 1, b"power.aad", 3.014657),
        record("scheduler", "define", 1, b"grant.abn", 3.014693),
        record("radio", "define", 1, b"power.aad", 5.000004),
        record("radio", "event", 1, b"good.abc", 5.000032),
        record("radio", "define", 1, b"heat.adn", 6.029412),
        record("radio", "define", 1, b"heat.adn", 6.029412),
        record("radio", "event", 1, b"good.abc", 6.029413),
        record("radio", "event", 1, b"good.aba", 16.777220),
    ], """
! 0+232           LEFT OUT 7 records and 2 skipped ranges
  232+32              5.000032 radio     event 1    power from 1, request 2
  264+32              6.029412 radio     define 1   heat from 264, request 3
  328+32              6.029413 radio     event 1    heat from 264, request 4
""", "9 records and 2 skipped ranges", commands={"radio": NUMBERED["radio"]})


def test_the_time_of_a_repeat_decides_whether_damage_is_printed():
    check("--no-repeats --from 4", [
        NOISE,
        record("radio", "define", 1, b"power.aad", 1.000004),
        record("radio", "event", 1, b"good.aba", 2.031716),
        NOISE,
        record("radio", "define", 1, b"power.aad", 5.000004),
        record("control", "event", 1, b"good.abc", 3.014720),
        record("radio", "event", 1, b"good.aba", 6.029413),
    ], """
! 0+66            LEFT OUT 2 records and 1 skipped range
! 66+1            SKIPPED 1 byte: no record starts here
  132+32              6.029413 radio     event 1    power from 1, request 2
""", "4 records and 1 skipped range", commands=NUMBERED)


def test_a_definition_that_was_fatal_comes_into_force_when_it_is_given_again():
    check("--no-repeats", [
        record("radio", "define", 1, b"flaky", 0) * 3,
        record("radio", "event", 1, b"good", 0),
    ], """
! 0+29                0.000000 radio     define 1   FAILED: the decoder exited with code 9, so this id is now undefined
  29+29               0.000000 radio     define 1   flaky from 29, request 1
  87+28               0.000000 radio     event 1    flaky from 29, request 2
""", "1 record and 0 skipped ranges", [DIED] * 2, commands=NUMBERED)


def test_every_byte_is_compared_and_not_just_the_checksum():
    assert zlib.crc32(b"plumless") == zlib.crc32(b"buckeroo")
    largest = b"big.".ljust(65_534, b"x")
    check("--no-repeats", [
        record("radio", "define", 1, b"plumless", 0),
        record("radio", "define", 1, b"buckeroo", 0),
        record("radio", "define", 1, largest + b"a", 0) * 2,
        record("radio", "define", 1, largest + b"b", 0),
    ], """
  0+32                0.000000 radio     define 1   plumless from 0, request 1
  32+32               0.000000 radio     define 1   buckeroo from 32, request 2
  64+65559            0.000000 radio     define 1   big from 64, request 3
  131182+65559        0.000000 radio     define 1   big from 131182, request 4
""", "1 record and 0 skipped ranges", code=0, commands=NUMBERED)


def test_more_repeats_in_a_row_than_are_ever_read_ahead():
    check("--no-repeats", [
        record("radio", "define", 1, b"a", 0) * 1_000_000,
        record("radio", "event", 1, b"b", 0),
    ], """
  0+25                0.000000 radio     define 1   a from 0, request 1
  25000000+25         0.000000 radio     event 1    a from 0, request 2
""", "999,999 records and 0 skipped ranges", code=0, commands=NUMBERED)


def test_only_a_repeat_of_the_definition_that_failed_its_replays_brings_a_try():
    check("--no-repeats --only radio", [
        NOISE,
        record("radio", "define", 1, b"shaky.adh", 1.000004),
        record("radio", "define", 2, b"noise.abm", 1.000192),
        record("radio", "event", 1, b"die.aaa", 1.000036),
        record("radio", "define", 2, b"noise.abm", 2.031616),
        record("radio", "event", 2, b"good.abc", 2.031652),
        record("radio", "define", 1, b"shaky.adh", 3.014657),
        record("radio", "event", 1, b"good.abc", 3.014693),
        record("radio", "event", 2, b"good.aba", 3.014757),
    ], """
! 0+1             SKIPPED 1 byte: no record starts here
  1+33                1.000004 radio     define 1   shaky from 1
  34+33               1.000192 radio     define 2   noise from 34
! 67+31               1.000036 radio     event 1    FAILED: the decoder couldn't be restored: given definition 1, it exited with code 7
! 131+32              2.031652 radio     event 2    FAILED: the decoder couldn't be restored: given definition 1, it exited with code 7
  196+32              3.014693 radio     event 1    shaky from 1
  228+32              3.014757 radio     event 2    noise from 34
""", "2 records and 0 skipped ranges", [DIED] + [FAILED_REPLAY] * 3,
        commands={"radio": fake_decoder("--failed-replays 3")})


def test_each_such_repeat_brings_one_try():
    check("--no-repeats --only radio", [
        NOISE,
        record("radio", "define", 1, b"shaky.adh", 1.000004),
        record("radio", "event", 1, b"die.aaa", 1.000036),
        record("radio", "define", 1, b"shaky.adh", 2.031680),
        record("radio", "event", 1, b"good.abc", 2.031716),
        record("radio", "event", 1, b"good.abc", 2.031716),
        record("radio", "define", 1, b"shaky.adh", 3.014657),
        record("radio", "event", 1, b"good.abc", 3.014693),
        record("radio", "define", 1, b"shaky.adh", 4.000032),
        record("radio", "event", 1, b"good.aba", 4.000004),
    ], """
! 0+1             SKIPPED 1 byte: no record starts here
  1+33                1.000004 radio     define 1   shaky from 1
! 34+31               1.000036 radio     event 1    FAILED: the decoder couldn't be restored: given definition 1, it exited with code 7
! 98+32               2.031716 radio     event 1    FAILED: the decoder couldn't be restored: given definition 1, it exited with code 7
! 130+32              2.031716 radio     event 1    FAILED: the decoder couldn't be restored: given definition 1, it exited with code 7
  195+32              3.014693 radio     event 1    shaky from 1
  260+32              4.000004 radio     event 1    shaky from 1
""", "3 records and 0 skipped ranges", [DIED] + [FAILED_REPLAY] * 6,
        commands={"radio": fake_decoder("--failed-replays 6")})


run_tests(globals())
