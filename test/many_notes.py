#!/usr/bin/env python3
"""Runs the built desk with more notes than a connection, or the whole desk, has memory for."""
from harness import STAFF, WORKERS, Client, every_worker_can_work, fill_the_desk, in_parallel
from harness import reply_to, server, submission, suspension

SENDERS, EACH = 50, 600
LONGEST_NOTE = "\x01" * 500  # Each byte takes six in JSON.


def send_replies(reference):
    office = Client("office")
    line = reply_to(reference, LONGEST_NOTE)
    for _ in range(EACH):
        assert office.send(line) == "OK"


def any_number_of_notes_is_shown_and_dropped():
    # There's memory for only one return's notes at a time, so each one's have to be dropped.
    with server(STET_MEMORY="64M"):
        office, examiner = Client("office"), Client("ann")
        for case in [1, 2, 3]:
            office.ask(submission(f"r{case}", "046454286"))
            in_parallel(SENDERS, lambda _: send_replies(f"r{case}"))
            notes = examiner.ask("NEXT")["notes"]
            assert [note["text"] for note in notes] == [LONGEST_NOTE] * (SENDERS * EACH)
            assert examiner.send(f"RESOLVE {case}") == "OK"


def notes_never_lock_the_examiners_out():
    note = "n" * 500
    with server({**STAFF, **WORKERS}, STET_MEMORY="64M"):
        office, examiner = Client("office"), Client("ann")
        office.ask(submission("first", ""))
        fill_the_desk()

        def suspend_next():
            return examiner.send(suspension(examiner.ask("NEXT")["case"], 3600, note))

        for _ in range(1_500):
            assert suspend_next() == "OK"
        assert office.send(reply_to("first", note)) == "OK"
        assert office.send(reply_to("first", note)) == "ERR down"  # This one ends no suspension.

        replies = (suspend_next() for _ in range(20_000))
        assert next(reply for reply in replies if reply != "OK") == "ERR down"
        every_worker_can_work()


any_number_of_notes_is_shown_and_dropped()
notes_never_lock_the_examiners_out()
