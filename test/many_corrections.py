#!/usr/bin/env python3
"""Runs the built desk with many blank returns to correct, and with more corrections than fit."""
import itertools
import json

from harness import STAFF, WORKERS, Client, correction, every_worker_can_work, fill_the_desk
from harness import in_parallel, server, submission, submit_all

MAX_LINE = 64 << 10


def valid_number(n):
    digits = f"{n:08}"
    total = sum(sum(divmod(int(digit) * (1 + at % 2), 10)) for at, digit in enumerate(digits))
    return f"{digits}{-total % 10}"


def each_correction_frees_the_next_blank_return():
    with server():
        submit_all([submission(f"blank {n}", "") for n in range(20_000)])
        first, line = Client("ann"), [Client("ann") for _ in range(100)]
        assert first.ask("NEXT")["case"] == 1
        for examiner in line:
            examiner.start_waiting()

        for case, (holder, examiner) in enumerate(zip([first] + line, line), 1):
            longest = correction(case, valid_number(case).ljust(64, "-")).ljust(MAX_LINE)
            assert holder.send(longest) == "OK"
            assert json.loads(examiner.receive()[3:])["case"] == case + 1
        assert line[-1].send(correction(101, valid_number(1))) == "ERR taxpayer_held"
        assert Client("office").ask("BACKLOG")["all"]["held"] == 101


def corrections_never_lock_the_examiners_out():
    numbers = itertools.count()

    # The desk remembers every number that it's given.
    def correct_until_refused(_):
        examiner = Client("ann")
        case = examiner.ask("NEXT")["case"]
        for accepted in range(20_000):
            reply = examiner.send(correction(case, valid_number(next(numbers))))
            if reply != "OK":
                assert reply == "ERR down", reply
                return accepted
        raise AssertionError("the desk never filled up")

    with server({**STAFF, **WORKERS}, STET_MEMORY="64M"):
        fill_the_desk()
        assert sum(in_parallel(16, correct_until_refused)) > 1_500
        every_worker_can_work()


each_correction_frees_the_next_blank_return()
corrections_never_lock_the_examiners_out()
