#!/usr/bin/env python3
"""The owner's examples of --from, --to and --only, with real decoders. An event that says
"out" fails its test if it reaches one."""
from harness import DIED, NOISE, check, fake_decoder, record, run_tests


def test_a_window_keeps_its_definitions_across_a_restart():
    check("--from 5.000032 --to 8.000004", [
        NOISE,
        record("radio", "define", 1, b"power.aad", 1.000004),
        record("radio", "define", 2, b"noise.abm", 1.000192),
        record("scheduler", "define", 1, b"grant.abn", 1.000032),
        record("radio", "event", 1, b"out.afh", 2.031712),
        record("radio", "define", 1, b"heat.adn", 3.014692),
        record("radio", "undefine", 2, b"gone.abe", 3.014660),
        record("scheduler", "event", 1, b"out.afh", 4.000036),
        record("radio", "event", 1, b"good.abc", 5.000032),
        record("scheduler", "event", 1, b"good.abc", 6.029377),
        record("radio", "event", 1, b"die.aaa", 6.029409),
        record("radio", "event", 1, b"good.abc", 7.012453),
        record("radio", "event", 2, b"good.abc", 8.000004),
        record("radio", "define", 1, b"late.adc", 16.777221),
        record("radio", "event", 1, b"out.aao", 16.777216),
    ], """
! 0+226           LEFT OUT 7 records and 1 skipped range
  226+32              5.000032 radio     event 1    heat from 131
  258+32              6.029377 scheduler event 1    grant from 67
! 290+31              6.029409 radio     event 1    FAILED: the decoder exited with code 9
  321+32              7.012453 radio     event 1    heat from 131
  353+32              8.000004 radio     event 2    None
""", "9 records and 1 skipped range", [DIED] * 2)


def test_an_unlisted_source_is_not_started():
    check("--only scheduler", [
        NOISE,
        record("scheduler", "define", 1, b"grant.abn", 1.000032),
        record("radio", "define", 1, b"die.aaa", 1.000037),
        record("radio", "event", 1, b"out.afh", 2.031712),
        record("scheduler", "event", 1, b"good.abc", 2.031680),
        record("control", "event", 1, b"out.aao", 3.014724),
        NOISE,
        record("radio", "event", 1, b"out.afh", 4.000000),
        record("scheduler", "event", 1, b"good.aba", 5.000004),
    ], """
! 0+1             SKIPPED 1 byte: no record starts here
  1+33                1.000032 scheduler define 1   grant from 1
  96+32               2.031680 scheduler event 1    grant from 1
! 159+1           SKIPPED 1 byte: no record starts here
  191+32              5.000004 scheduler event 1    grant from 1
""", "4 records and 0 skipped ranges", commands={"scheduler": fake_decoder(), "radio": "touch spoiled"})


def test_damage_is_judged_by_records_of_any_source():
    check("--from 4 --to 8 --only scheduler,radio", [
        NOISE,
        record("radio", "define", 1, b"power.aad", 1.000004),
        record("radio", "event", 1, b"out.aao", 2.031712),
        NOISE,
        record("control", "event", 1, b"out.aao", 3.014724),
        NOISE,
        record("radio", "event", 1, b"good.aba", 5.000032),
        NOISE,
        record("radio", "event", 1, b"good.abc", 6.029413),
        record("control", "event", 1, b"out.aao", 7.012356),
        NOISE,
        record("radio", "event", 1, b"out.aao", 16.777216),
        NOISE,
        record("radio", "event", 1, b"out.aao", 16.777216),
    ], """
! 0+97            LEFT OUT 3 records and 2 skipped ranges
! 97+1            SKIPPED 1 byte: no record starts here
  98+32               5.000032 radio     event 1    power from 1
! 130+1           SKIPPED 1 byte: no record starts here
  131+32              6.029413 radio     event 1    power from 1
! 194+1           SKIPPED 1 byte: no record starts here
""", "6 records and 3 skipped ranges", commands={"scheduler": fake_decoder(), "radio": fake_decoder()})


def test_damage_across_the_whole_window():
    check("--from 4.5 --to 5.5", [
        NOISE,
        record("radio", "define", 1, b"power.aad", 1.000004),
        record("radio", "event", 1, b"out.aao", 2.031712),
        NOISE,
        record("radio", "event", 1, b"out.aao", 16.777216),
        NOISE,
        record("radio", "event", 1, b"out.aao", 16.777216),
    ], """
! 0+65            LEFT OUT 2 records and 1 skipped range
! 65+1            SKIPPED 1 byte: no record starts here
""", "4 records and 2 skipped ranges")


def test_failed_definitions_and_a_clock_that_restarts():
    check("--from 4 --to 6", [
        NOISE,
        record("radio", "define", 1, b"power.aad", 1.000004),
        record("radio", "define", 2, b"noise.abm", 1.000192),
        record("radio", "define", 2, b"die.aaa", 2.031649),
        record("radio", "event", 1, b"out.afh", 2.031712),
        record("radio", "event", 1, b"good.abc", 5.000032),
        record("radio", "event", 2, b"good.abc", 5.000225),
        record("radio", "event", 1, b"out.aao", 16.777216),
        NOISE,
        record("radio", "define", 1, b"heat.adn", 16.777221),
        record("control", "define", 1, b"refuse.adj", 16.777220),
        record("radio", "event", 1, b"out.afh", 16.777216),
        record("radio", "event", 1, b"out.afh", 1.000036),
        record("radio", "event", 1, b"good.abc", 5.000032),
        record("radio", "event", 1, b"out.aao", 16.777216),
    ], """
! 0+67            LEFT OUT 2 records and 1 skipped range
! 67+31               2.031649 radio     define 2   FAILED: the decoder exited with code 9, so this id is now undefined
  129+32              5.000032 radio     event 1    power from 1
  161+32              5.000225 radio     event 2    None
! 193+64          LEFT OUT 2 records and 1 skipped range
! 257+34             16.777220 control   define 1   FAILED: refused
  353+32              5.000032 radio     event 1    heat from 225
""", "8 records and 2 skipped ranges", [DIED] * 2)


def test_left_out_events_count_toward_no_row_or_stretch():
    check("--to 4", [
        NOISE,
        record("radio", "define", 1, b"power.aad", 16.777248),
        record("radio", "event", 1, b"die.aaa", 16.777216) * 8,
        record("radio", "event", 1, b"good.abc", 1.000032),
        record("radio", "event", 1, b"die.aaa", 1.000036) * 4,
        record("radio", "event", 1, b"out.afh", 16.777216),
        record("radio", "event", 1, b"die.aaa", 1.000036) * 4,
        record("radio", "event", 1, b"good.abc", 2.031716) * 4,
        record("radio", "event", 1, b"out.afh", 16.777216) * 3,
        record("radio", "event", 1, b"good.abc", 3.014693) * 4,
        record("radio", "event", 1, b"good.aba", 3.014693),
    ], """
! 0+1             SKIPPED 1 byte: no record starts here
  282+32              1.000032 radio     event 1    power from 1
! 314+31              1.000036 radio     event 1    FAILED: the decoder exited with code 9
! 345+31              1.000036 radio     event 1    FAILED: the decoder exited with code 9
! 376+31              1.000036 radio     event 1    FAILED: the decoder exited with code 9
! 407+31              1.000036 radio     event 1    FAILED: the decoder exited with code 9
! 469+31              1.000036 radio     event 1    FAILED: the decoder exited with code 9
! 500+31              1.000036 radio     event 1    FAILED: the decoder exited with code 9
! 531+31              1.000036 radio     event 1    FAILED: the decoder exited with code 9
! 562+31              1.000036 radio     event 1    FAILED: the decoder exited with code 9
! 593+32              2.031716 radio     event 1    FAILED: not tried, since the decoder keeps failing
! 625+32              2.031716 radio     event 1    FAILED: not tried, since the decoder keeps failing
! 657+32              2.031716 radio     event 1    FAILED: not tried, since the decoder keeps failing
! 689+32              2.031716 radio     event 1    FAILED: not tried, since the decoder keeps failing
! 814+32              3.014693 radio     event 1    FAILED: not tried, since the decoder keeps failing
! 846+32              3.014693 radio     event 1    FAILED: not tried, since the decoder keeps failing
! 878+32              3.014693 radio     event 1    FAILED: not tried, since the decoder keeps failing
! 910+32              3.014693 radio     event 1    FAILED: not tried, since the decoder keeps failing
  942+32              3.014693 radio     event 1    power from 1
""", "13 records and 0 skipped ranges", [DIED] * 16)


def test_nothing_is_chosen():
    check("--from 60", [
        NOISE,
        record("radio", "define", 1, b"power.aaf", 1.000004),
    ], "", "1 record and 1 skipped range", code=0)


run_tests(globals())
