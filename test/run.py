#!/usr/bin/env python3
"""Runs the built desk, for what a simulation can't show: real sockets, large inputs and memory."""
import contextlib
import json
import os
import resource
import socket
import subprocess
import tempfile
import threading
from concurrent.futures import ThreadPoolExecutor

PORT = int(os.environ["PORT"])
MAX_LINE = 64 << 10
MAX_FILES = resource.getrlimit(resource.RLIMIT_NOFILE)[1]
STAFF = {
    "office": {"submits": True, "supervises": True},
    "ann": {"examines": ["bad_number", "mismatched_totals", "missing_schedule"]},
    "cy": {"examines": ["mismatched_totals"]},
    "eli": {"examines": ["missing_schedule"]},
}


def token_of(name):
    return f"token-for-the-tests-{name}"


def command(folder, staff=STAFF):
    with open(f"{folder}/staff.json", "w") as file:
        json.dump(staff, file)
    return [os.environ["PROGRAM"], "--listen", f"127.0.0.1:{PORT}",
            "--staff", f"{folder}/staff.json", "--data", f"{folder}/data"]


@contextlib.contextmanager
def server(staff=STAFF, **settings):
    tokens = ",".join(f"{name}:{token_of(name)}" for name in staff)
    with tempfile.TemporaryDirectory(dir=".") as folder, open("desk.log", "a") as log:
        process = subprocess.Popen(command(folder, staff),
                                   env={**os.environ, "TOKENS": tokens, **settings},
                                   stdout=subprocess.PIPE, stderr=log)
        try:
            assert process.stdout.readline().startswith(b"listening on ")
            yield
            process.terminate()
            assert process.wait(30) == 0
        finally:
            process.kill()
            process.wait()


class Client:
    def __init__(self, name):
        self.stream = socket.create_connection(("127.0.0.1", PORT), timeout=60).makefile("rwb")
        assert self.send(f"LOGIN {token_of(name)}") == "OK"

    def send(self, line):
        self.stream.write(f"{line}\n".encode())
        self.stream.flush()
        return self.receive()

    def receive(self):
        return self.stream.readline().decode().strip()

    def ask(self, line):
        reply = self.send(line)
        assert reply.startswith("OK {"), reply
        return json.loads(reply[3:])


def submission(reference, number, **fields):
    fields = {"reference": reference, "number": number, "total": 1, "lines": [], **fields}
    return "SUBMIT " + json.dumps(fields, separators=(",", ":"))


def in_parallel(count, work):
    with ThreadPoolExecutor(count) as pool:
        return list(pool.map(work, range(count)))


def the_longest_lines_are_answered():
    office = Client("office")
    amounts = submission("r" * 64, "1" * 64, total=32_000, lines=[1] * 32_000)
    assert office.ask(amounts.ljust(MAX_LINE))["reasons"] == ["bad_number"]
    for field in ["required", "attached"]:
        office.ask(submission(f"blank {field}", "", **{field: [""] * 21_800}))
        office.ask(submission(f"short {field}", "", **{field: ["a"] * 16_300}))
        office.ask(submission(f"distinct {field}", "", **{field: [f"{n:x}" for n in range(9_900)]}))
    assert Client("ann").ask("NEXT")["number"] == "1" * 64
    assert office.send(amounts.ljust(MAX_LINE + 1)) == "ERR too_long"


def many_examiners_resolve_each_return_once():
    office, held, lock = Client("office"), set(), threading.Lock()
    for n in range(2_000):
        office.ask(submission(f"r{n}", f"{n % 30}"))

    def work(_):
        examiner, cases = Client("ann"), []
        while (reply := examiner.send("NEXT 2")) != "NONE":
            handout = json.loads(reply[3:])
            with lock:
                assert handout["number"] not in held
                held.add(handout["number"])
            assert examiner.send("NEXT") == "ERR holding"  # Others act during this round trip.
            with lock:
                held.remove(handout["number"])
            assert examiner.send(f"RESOLVE {handout['case']}") == "OK"
            cases.append(handout["case"])
        return cases

    assert sorted(sum(in_parallel(100, work), [])) == list(range(1, 2_001))


def a_long_blocked_queue_holds_nobody_up():
    office, holder = Client("office"), Client("ann")
    office.ask(submission("first", ""))
    holder.ask("NEXT")

    def submit_blanks(batch):
        sender = Client("office")
        for n in range(1_000):
            sender.ask(submission(f"{batch}-{n}", ""))

    in_parallel(20, submit_blanks)
    case = office.ask(submission("last", "046454286"))["case"]
    assert Client("ann").ask("NEXT 0")["case"] == case
    assert office.ask("BACKLOG")["all"]["unresolved"] == 20_002


def a_long_line_is_served_in_order():
    office, holder, line = Client("office"), Client("ann"), []
    faults = {"cy": {}, "eli": {"total": 0, "required": ["C"]}}
    office.ask(submission("first", "046454286"))
    case = holder.ask("NEXT")["case"]

    # Each return is for the next examiner in line, though many behind them are cleared for it too.
    for n, name in enumerate(["eli", "ann", "cy", "ann", "cy"] * 60):
        office.ask(submission(f"r{n}", "046454286", **faults.get(name, {})))
        line.append(Client(name))
        assert line[-1].send("RESOLVE 0\nNEXT") == "ERR not_held"  # This is sent as the wait begins.

    for examiner in line:
        assert holder.send(f"RESOLVE {case}\nNEXT 0") == "OK" and holder.receive() == "NONE"
        holder, case = examiner, case + 1
        assert json.loads(examiner.receive()[3:])["case"] == case


def fill_the_desk():
    def fill(batch):
        sender = Client("office")
        for n in range(100_000):
            reply = sender.send(submission(os.urandom(32).hex(), os.urandom(32).hex()))
            if reply == "ERR down":
                return
            assert reply.startswith("OK "), reply
        raise AssertionError("the desk never filled up")

    in_parallel(16, fill)


def a_full_desk_can_still_be_worked():
    fill_the_desk()
    examiner = Client("ann")
    for case in range(1, 201):
        assert examiner.ask("NEXT")["case"] == case
        assert examiner.send(f"{'RESOLVE' if case % 2 else 'ESCALATE'} {case}") == "OK"
    assert Client("office").ask("BACKLOG")["all"]["escalated"] == 100


def examiners_who_arrive_after_the_desk_has_filled_can_work(working, waiting):
    workers = {f"worker{n}": STAFF["ann"] for n in range(working)}
    waiters = {f"waiter{n}": STAFF["eli"] for n in range(waiting)}  # No return is for them.
    with server({**STAFF, **workers, **waiters}, STET_MEMORY="64M"):
        office = Client("office")
        office.ask(submission("first", ""))
        fill_the_desk()
        assert office.send(submission("first", "")) == "ERR duplicate"

        line = [Client(name) for name in waiters]
        for client in line:
            assert client.send("RESOLVE 0\nNEXT") == "ERR not_held"  # Sent as the wait begins.

        clients = [Client(name) for name in workers]
        for outcome in ["HANDBACK", "ESCALATE", "RESOLVE"]:
            cases = [client.ask("NEXT")["case"] for client in clients]
            first = 1 + working if outcome == "RESOLVE" else 1
            assert cases == list(range(first, first + working))
            for client, case in zip(clients, cases):
                assert client.send(f"{outcome} {case}") == "OK"
        assert office.ask("BACKLOG")["all"]["escalated"] == working


def a_token_needs_an_entry_in_the_staff_file():
    with tempfile.TemporaryDirectory(dir=".") as folder:
        run = subprocess.run(command(folder), env={**os.environ, "TOKENS": f"eve:{token_of('eve')}"},
                             capture_output=True, timeout=30)
    assert run.returncode == 2 and b"isn't in the staff file" in run.stderr, run


resource.setrlimit(resource.RLIMIT_NOFILE, (MAX_FILES, MAX_FILES))
for check in [the_longest_lines_are_answered, many_examiners_resolve_each_return_once,
              a_long_blocked_queue_holds_nobody_up, a_long_line_is_served_in_order]:
    with server():
        check()
with server(STET_MEMORY="64M"):
    a_full_desk_can_still_be_worked()
for working, waiting in [(400, 0), (300, 600)]:
    examiners_who_arrive_after_the_desk_has_filled_can_work(working, waiting)
a_token_needs_an_entry_in_the_staff_file()
