#!/usr/bin/env python3
"""Runs the built desk, for what a simulation can't show: real sockets and large inputs."""
import json
import os
import socket
import subprocess
import tempfile
import threading

from harness import Client, command, in_parallel, server, submission, token_of

MAX_LINE = 64 << 10


def the_longest_lines_are_answered():
    office = Client("office")
    amounts = submission("r" * 64, "1" * 64, total=32_000, lines=[1] * 32_000)
    assert office.ask(amounts.ljust(MAX_LINE))["reasons"] == ["bad_number"]
    for field in ["required", "attached"]:
        office.ask(submission(f"blank {field}", "", **{field: [""] * 21_800}))
        office.ask(submission(f"short {field}", "", **{field: ["a"] * 16_300}))
        office.ask(submission(f"distinct {field}", "", **{field: [f"{n:x}" for n in range(9_900)]}))
    assert Client("ann").ask("NEXT")["number"] == "1" * 64
    assert office.send(amounts.ljust(MAX_LINE + 1)) == "ERR too_long"


def many_examiners_resolve_each_return_once():
    office, held, lock = Client("office"), set(), threading.Lock()
    for n in range(2_000):
        office.ask(submission(f"r{n}", f"{n % 30}"))

    def work(_):
        examiner, cases = Client("ann"), []
        while (reply := examiner.send("NEXT 2")) != "NONE":
            handout = json.loads(reply[3:])
            with lock:
                assert handout["number"] not in held
                held.add(handout["number"])
            assert examiner.send("NEXT") == "ERR holding"  # Others act during this round trip.
            with lock:
                held.remove(handout["number"])
            assert examiner.send(f"RESOLVE {handout['case']}") == "OK"
            cases.append(handout["case"])
        return cases

    assert sorted(sum(in_parallel(100, work), [])) == list(range(1, 2_001))


def a_long_line_is_served_in_order():
    office, holder, line = Client("office"), Client("ann"), []
    faults = {"cy": {}, "eli": {"total": 0, "required": ["C"]}}
    office.ask(submission("first", "046454286"))
    case = holder.ask("NEXT")["case"]

    # Each return is for the next examiner in line, though many behind them are cleared for it too.
    for n, name in enumerate(["eli", "ann", "cy", "ann", "cy"] * 60):
        office.ask(submission(f"r{n}", "046454286", **faults.get(name, {})))
        line.append(Client(name))
        line[-1].start_waiting()

    for examiner in line:
        assert holder.send(f"RESOLVE {case}\nNEXT 0") == "OK" and holder.receive() == "NONE"
        holder, case = examiner, case + 1
        assert json.loads(examiner.receive()[3:])["case"] == case


def closing_the_sending_side_ends_a_wait():
    longest, other = Client("ann"), Client("ann")
    longest.start_waiting()
    other.start_waiting()
    longest.socket.shutdown(socket.SHUT_WR)
    assert longest.stream.read() == b""
    Client("office").ask(submission("A", "046454287", total=0))
    assert other.receive() == 'OK {"case":1,"reference":"A","number":"046454287","reasons":["bad_number"]}'


# src/signing_in.tests has this refusal only for a pair that's the wrong way round, and simulated.
def a_token_needs_an_entry_in_the_staff_file():
    with tempfile.TemporaryDirectory(dir=".") as folder:
        run = subprocess.run(command(folder), env={**os.environ, "TOKENS": f"eve:{token_of('eve')}"},
                             capture_output=True, timeout=30)
    assert run.returncode == 2 and b"isn't in the staff file" in run.stderr, run


for check in [the_longest_lines_are_answered, many_examiners_resolve_each_return_once,
              a_long_line_is_served_in_order, closing_the_sending_side_ends_a_wait]:
    with server():
        check()
a_token_needs_an_entry_in_the_staff_file()
