#!/usr/bin/env python3
"""The owner's examples of --from, --to and --only, with real decoders. An event that says
"out" fails its test if it reaches one."""
from harness import DIED, NOISE, check, fake_decoder, record, run_tests


def test_a_window_keeps_its_definitions_across_a_restart():
    check("--from 5.000001 --to 8.000001", [
        NOISE,
        record("radio", "define", 1, b"power", 1),
        record("radio", "define", 2, b"noise", 1),
        record("scheduler", "define", 1, b"grant", 1),
        record("radio", "event", 1, b"out", 2),
        record("radio", "define", 1, b"heat", 3),
        record("radio", "undefine", 2, b"gone", 3),
        record("scheduler", "event", 1, b"out", 4),
        record("radio", "event", 1, b"good", 5.000001),  # The window includes both of its ends.
        record("scheduler", "event", 1, b"good", 6),
        record("radio", "event", 1, b"die", 6),
        record("radio", "event", 1, b"good", 7),
        record("radio", "event", 2, b"good", 8.000001),
        record("radio", "define", 1, b"late", 16),
        record("radio", "event", 1, b"out", 16),
    ], """
! 0+198           LEFT OUT 7 records and 1 skipped range
  198+28              5.000001 radio     event 1    heat from 115
  226+28              6.000000 scheduler event 1    grant from 59
! 254+27              6.000000 radio     event 1    FAILED: the decoder exited with code 9
  281+28              7.000000 radio     event 1    heat from 115
  309+28              8.000001 radio     event 2    None
""", "9 records and 1 skipped range", [DIED] * 2)


def test_an_unlisted_source_is_not_started():
    check("--only scheduler", [
        NOISE,
        record("scheduler", "define", 1, b"grant", 1),
        record("radio", "define", 1, b"die", 1),
        record("radio", "event", 1, b"out", 2),
        record("scheduler", "event", 1, b"good", 2),
        record("control", "event", 1, b"out", 3),
        NOISE,
        record("radio", "event", 1, b"out", 4),
        record("scheduler", "event", 1, b"good", 5),
    ], """
! 0+1             SKIPPED 1 byte: no record starts here
  1+29                1.000000 scheduler define 1   grant from 1
  84+28               2.000000 scheduler event 1    grant from 1
! 139+1           SKIPPED 1 byte: no record starts here
  167+28              5.000000 scheduler event 1    grant from 1
""", "4 records and 0 skipped ranges", commands={"scheduler": fake_decoder(), "radio": "touch spoiled"})


def test_damage_is_judged_by_records_of_any_source():
    check("--from 4 --to 8 --only scheduler,radio", [
        NOISE,
        record("radio", "define", 1, b"power", 1),
        record("radio", "event", 1, b"out", 2),
        NOISE,
        record("control", "event", 1, b"out", 3),
        NOISE,
        record("radio", "event", 1, b"good", 5),
        NOISE,
        record("radio", "event", 1, b"good", 6),
        record("control", "event", 1, b"out", 7),
        NOISE,
        record("radio", "event", 1, b"out", 16),
        NOISE,
        record("radio", "event", 1, b"out", 16),
    ], """
! 0+85            LEFT OUT 3 records and 2 skipped ranges
! 85+1            SKIPPED 1 byte: no record starts here
  86+28               5.000000 radio     event 1    power from 1
! 114+1           SKIPPED 1 byte: no record starts here
  115+28              6.000000 radio     event 1    power from 1
! 170+1           SKIPPED 1 byte: no record starts here
""", "6 records and 3 skipped ranges", commands={"scheduler": fake_decoder(), "radio": fake_decoder()})


def test_damage_across_the_whole_window():
    check("--from 4.5 --to 5.5", [
        NOISE,
        record("radio", "define", 1, b"power", 1),
        record("radio", "event", 1, b"out", 2),
        NOISE,
        record("radio", "event", 1, b"out", 16),
        NOISE,
        record("radio", "event", 1, b"out", 16),
    ], """
! 0+57            LEFT OUT 2 records and 1 skipped range
! 57+1            SKIPPED 1 byte: no record starts here
""", "4 records and 2 skipped ranges")


def test_failed_definitions_and_a_clock_that_restarts():
    check("--from 4 --to 6", [
        NOISE,
        record("radio", "define", 1, b"power", 1),
        record("radio", "define", 2, b"noise", 1),
        record("radio", "define", 2, b"die", 2),
        record("radio", "event", 1, b"out", 2),
        record("radio", "event", 1, b"good", 5),
        record("radio", "event", 2, b"good", 5),
        record("radio", "event", 1, b"out", 16),
        NOISE,
        record("radio", "define", 1, b"heat", 16),
        record("control", "define", 1, b"refuse", 16),
        record("radio", "event", 1, b"out", 16),
        record("radio", "event", 1, b"out", 1),
        record("radio", "event", 1, b"good", 5),
        record("radio", "event", 1, b"out", 16),
    ], """
! 0+59            LEFT OUT 2 records and 1 skipped range
! 59+27               2.000000 radio     define 2   FAILED: the decoder exited with code 9, so this id is now undefined
  113+28              5.000000 radio     event 1    power from 1
  141+28              5.000000 radio     event 2    None
! 169+56          LEFT OUT 2 records and 1 skipped range
! 225+30             16.000000 control   define 1   FAILED: refused
  309+28              5.000000 radio     event 1    heat from 197
""", "8 records and 2 skipped ranges", [DIED] * 2)


def test_left_out_events_count_toward_no_row_or_stretch():
    check("--to 4", [
        NOISE,
        record("radio", "define", 1, b"power", 16),
        record("radio", "event", 1, b"die", 16) * 8,
        record("radio", "event", 1, b"good", 1),
        record("radio", "event", 1, b"die", 1) * 4,
        record("radio", "event", 1, b"out", 16),
        record("radio", "event", 1, b"die", 1) * 4,
        record("radio", "event", 1, b"good", 2) * 4,
        record("radio", "event", 1, b"out", 16) * 3,
        record("radio", "event", 1, b"good", 3) * 4,
        record("radio", "event", 1, b"good", 3),
    ], """
! 0+1             SKIPPED 1 byte: no record starts here
  246+28              1.000000 radio     event 1    power from 1
! 274+27              1.000000 radio     event 1    FAILED: the decoder exited with code 9
! 301+27              1.000000 radio     event 1    FAILED: the decoder exited with code 9
! 328+27              1.000000 radio     event 1    FAILED: the decoder exited with code 9
! 355+27              1.000000 radio     event 1    FAILED: the decoder exited with code 9
! 409+27              1.000000 radio     event 1    FAILED: the decoder exited with code 9
! 436+27              1.000000 radio     event 1    FAILED: the decoder exited with code 9
! 463+27              1.000000 radio     event 1    FAILED: the decoder exited with code 9
! 490+27              1.000000 radio     event 1    FAILED: the decoder exited with code 9
! 517+28              2.000000 radio     event 1    FAILED: not tried, since the decoder keeps failing
! 545+28              2.000000 radio     event 1    FAILED: not tried, since the decoder keeps failing
! 573+28              2.000000 radio     event 1    FAILED: not tried, since the decoder keeps failing
! 601+28              2.000000 radio     event 1    FAILED: not tried, since the decoder keeps failing
! 710+28              3.000000 radio     event 1    FAILED: not tried, since the decoder keeps failing
! 738+28              3.000000 radio     event 1    FAILED: not tried, since the decoder keeps failing
! 766+28              3.000000 radio     event 1    FAILED: not tried, since the decoder keeps failing
! 794+28              3.000000 radio     event 1    FAILED: not tried, since the decoder keeps failing
  822+28              3.000000 radio     event 1    power from 1
""", "13 records and 0 skipped ranges", [DIED] * 16)


def test_nothing_is_chosen():
    check("--from 60", [
        NOISE,
        record("radio", "define", 1, b"power", 1),
    ], "", "1 record and 1 skipped range", code=0)


run_tests(globals())
