#!/usr/bin/env python3
"""Runs the built desk with far more notes on one return than a connection has memory for."""
import json

from harness import Client, in_parallel, server, submission

SENDERS, EACH = 50, 600
LONGEST_NOTE = "\x01" * 500  # Each byte takes six in JSON.


def send_replies(reference):
    office = Client("office")
    line = "REPLY " + json.dumps({"reference": reference, "note": LONGEST_NOTE})
    for _ in range(EACH):
        assert office.send(line) == "OK"


# There's memory for only one return's notes at a time, so each one's have to be dropped.
with server(STET_MEMORY="64M"):
    office, examiner = Client("office"), Client("ann")
    for case in [1, 2, 3]:
        office.ask(submission(f"r{case}", "046454286"))
        in_parallel(SENDERS, lambda _: send_replies(f"r{case}"))
        notes = examiner.ask("NEXT")["notes"]
        assert [note["text"] for note in notes] == [LONGEST_NOTE] * (SENDERS * EACH)
        assert examiner.send(f"RESOLVE {case}") == "OK"
