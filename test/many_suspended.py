#!/usr/bin/env python3
"""Runs the built desk with 50,000 suspended returns at the old end of its queue."""
import statistics
import time

from harness import Client, in_parallel, server, submission, submit_all, suspension

PILE, SENDERS, TIMED = 50_000, 50, 200


def suspend_share(_):
    examiner = Client("ann")
    for _ in range(PILE // SENDERS):
        assert examiner.send(suspension(examiner.ask("NEXT")["case"], 3600, "n" * 500)) == "OK"


def usual_seconds_for_a_return(prefix):
    submit_all([submission(f"{prefix}{n}", f"{prefix}{n}") for n in range(TIMED)])
    examiner, times = Client("ann"), []
    for _ in range(TIMED):
        start = time.monotonic()
        handout = examiner.ask("NEXT 0")
        assert handout["reference"].startswith(prefix)
        assert examiner.send(f"RESOLVE {handout['case']}") == "OK"
        times.append(time.monotonic() - start)
    return statistics.median(times)


def handouts_pass_over_neither_the_suspended_nor_their_amendments():
    with_none = usual_seconds_for_a_return("before")
    submit_all([submission(f"r{n}", f"{n}") for n in range(PILE)])
    in_parallel(SENDERS, suspend_share)
    submit_all([submission(f"a{n}", f"{n}", amends=f"r{n}") for n in range(PILE)])
    counts = Client("office").ask("BACKLOG")["all"]
    assert counts == {"unresolved": 2 * PILE, "held": 0, "escalated": 0, "suspended": PILE}

    # Passing over them takes more than 100 ms. The rest is for a busy machine.
    with_pile = usual_seconds_for_a_return("after")
    assert with_pile < 2 * with_none + 0.01, (with_none, with_pile)


def a_return_with_very_many_amendments_can_be_resolved():
    office, examiner = Client("office"), Client("ann")
    office.ask(submission("o" * 64, ""))
    submit_all([submission(f"{n:064}", "", amends="o" * 64) for n in range(10_000)])
    for case in range(1, 1_001):
        assert examiner.ask("NEXT 0")["case"] == case
        assert examiner.send(f"RESOLVE {case}") == "OK"


def so_can_one_whose_amendments_each_start_a_pile():
    office, examiner = Client("office"), Client("ann")
    office.ask(submission("o" * 64, ""))
    submit_all([submission(f"{n:064}", f"{n}", amends=None if n % 100 else "o" * 64)
                for n in range(PILE)])
    for case in [1, 2]:
        assert examiner.ask("NEXT 0")["case"] == case
        assert examiner.send(f"RESOLVE {case}") == "OK"


for check in [handouts_pass_over_neither_the_suspended_nor_their_amendments,
              a_return_with_very_many_amendments_can_be_resolved,
              so_can_one_whose_amendments_each_start_a_pile]:
    with server():
        check()
