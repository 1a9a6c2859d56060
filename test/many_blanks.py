#!/usr/bin/env python3
"""Runs the built desk with very many returns waiting behind a held one with the same number."""
import contextlib
import itertools
import math
import threading
import time
from concurrent.futures import ThreadPoolExecutor

from harness import Client, in_parallel, server, submission, submit_all, suspension

EXAMINERS = 200


@contextlib.contextmanager
def no_submit_waits(seconds):
    is_over = threading.Event()

    def longest_wait():
        office, longest = Client("office"), 0
        for n in itertools.count():
            start = time.monotonic()
            office.ask(submission(f"clean {n}", "046454286", total=0))
            longest = max(longest, time.monotonic() - start)
            if is_over.wait(0.02):
                return longest

    with ThreadPoolExecutor(1) as pool:
        waited = pool.submit(longest_wait)
        try:
            yield
        finally:
            is_over.set()
    assert waited.result() < seconds, f"a SUBMIT waited {waited.result():.1f} s"


def a_later_return_goes_out_at_once(waiting):
    office, examiner = Client("office"), Client("ann")
    case = office.ask(submission("later", "046454286"))["case"]
    assert examiner.ask("NEXT 0")["case"] == case
    assert office.ask("BACKLOG")["all"]["unresolved"] == waiting + 1
    assert examiner.send(f"RESOLVE {case}") == "OK"


def suspensions_end_on_time(examiners):
    cases = [examiner.ask("NEXT")["case"] for examiner in examiners]
    first_due = time.monotonic() + 2

    def seconds_late(at):
        examiner, sent = examiners[at], time.monotonic()
        seconds = max(math.ceil(first_due - sent), 1)
        due[cases[at]] = sent + seconds
        assert examiner.send(suspension(cases[at], seconds, "Asked")) == "OK"
        cases[at] = examiner.ask("NEXT")["case"]
        return time.monotonic() - due[cases[at]]

    due = {}
    latest = max(in_parallel(len(examiners), seconds_late))
    assert latest < 1, f"a return came back {latest:.1f} s after its time"
    assert sorted(cases) == sorted(due)
    for examiner, case in zip(examiners, cases):
        assert examiner.send(f"RESOLVE {case}") == "OK"


def the_shift_ends(examiners):
    for examiner in examiners:
        examiner.start_waiting()
    for examiner in examiners:
        examiner.close()
    time.sleep(1)


def a_bad_batch_stops_nobody(size, number, longest_submit):
    # Half of the batch arrives before its first return is held, and half after.
    batch = [submission(f"bad {n}", number) for n in range(size)]
    submit_all(batch[:size // 2])
    holder = Client("ann")
    assert holder.ask("NEXT")["case"] == 1
    submit_all(batch[size // 2:])
    a_later_return_goes_out_at_once(size)

    submit_all([submission(f"other {n}", f"{n}") for n in range(EXAMINERS)])
    examiners = [Client("ann") for _ in range(EXAMINERS)]
    with no_submit_waits(longest_submit):
        suspensions_end_on_time(examiners)
        the_shift_ends(examiners)


for run in [(20_000, "", 0.5), (20_000, "046454287", 0.5), (200_000, "", 1)]:
    with server():
        a_bad_batch_stops_nobody(*run)
