#!/usr/bin/env python3
"""Runs the built desk until its memory is full, which a simulation can't do."""
import resource

from harness import STAFF, Client, fill_the_desk, server, submission, suspension

MAX_FILES = resource.getrlimit(resource.RLIMIT_NOFILE)[1]


def a_full_desk_can_still_be_worked():
    fill_the_desk()
    examiner = Client("ann")
    for case in range(1, 201):
        assert examiner.ask("NEXT")["case"] == case
        assert examiner.send(f"{'RESOLVE' if case % 2 else 'ESCALATE'} {case}") == "OK"
    assert Client("office").ask("BACKLOG")["all"]["escalated"] == 100


def examiners_who_arrive_after_the_desk_has_filled_can_work(working, waiting):
    workers = {f"worker{n}": STAFF["ann"] for n in range(working)}
    waiters = {f"waiter{n}": STAFF["eli"] for n in range(waiting)}  # No return is for them.
    with server({**STAFF, **workers, **waiters}, STET_MEMORY="64M"):
        office = Client("office")
        office.ask(submission("first", ""))
        fill_the_desk()
        assert office.send(submission("first", "")) == "ERR duplicate"

        line = [Client(name) for name in waiters]
        for client in line:
            client.start_waiting()

        clients = [Client(name) for name in workers]
        for outcome in ["HANDBACK", "ESCALATE", "RESOLVE"]:
            cases = [client.ask("NEXT")["case"] for client in clients]
            first = 1 + working if outcome == "RESOLVE" else 1
            assert cases == list(range(first, first + working))
            for client, case in zip(clients, cases):
                assert client.send(f"{outcome} {case}") == "OK"
        assert office.ask("BACKLOG")["all"]["escalated"] == working

        for client in clients:
            assert client.send(suspension(client.ask("NEXT")["case"], 3600, "n" * 500)) == "OK"


resource.setrlimit(resource.RLIMIT_NOFILE, (MAX_FILES, MAX_FILES))
with server(STET_MEMORY="64M"):
    a_full_desk_can_still_be_worked()
for working, waiting in [(400, 0), (300, 600)]:
    examiners_who_arrive_after_the_desk_has_filled_can_work(working, waiting)
