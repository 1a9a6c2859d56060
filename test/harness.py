"""Starts the built desk and talks to it, for the scripts beside this file."""
import contextlib
import json
import os
import socket
import subprocess
import tempfile
from concurrent.futures import ThreadPoolExecutor

PORT = int(os.environ["PORT"])
STAFF = {
    "office": {"submits": True, "supervises": True},
    "ann": {"examines": ["bad_number", "mismatched_totals", "missing_schedule"]},
    "cy": {"examines": ["mismatched_totals"]},
    "eli": {"examines": ["missing_schedule"]},
}
WORKERS = {f"worker{n}": STAFF["ann"] for n in range(400)}


def token_of(name):
    return f"token-for-the-tests-{name}"


def command(folder, staff=STAFF):
    with open(f"{folder}/staff.json", "w") as file:
        json.dump(staff, file)
    return [os.environ["PROGRAM"], "--listen", f"127.0.0.1:{PORT}",
            "--staff", f"{folder}/staff.json", "--data", f"{folder}/data"]


@contextlib.contextmanager
def server(staff=STAFF, folder=None, **settings):
    tokens = ",".join(f"{name}:{token_of(name)}" for name in staff)
    with tempfile.TemporaryDirectory(dir=".") as new_folder, open("desk.log", "a") as log:
        process = subprocess.Popen(command(folder or new_folder, staff),
                                   env={**os.environ, "TOKENS": tokens, **settings},
                                   stdout=subprocess.PIPE, stderr=log)
        try:
            assert process.stdout.readline().startswith(b"listening on ")
            yield process
            process.terminate()
            assert process.wait(30) == 0
        finally:
            process.kill()
            process.wait()


class Client:
    def __init__(self, name=None):
        self.socket = socket.create_connection(("127.0.0.1", PORT), timeout=60)
        self.stream = self.socket.makefile("rwb")
        if name:
            assert self.send(f"LOGIN {token_of(name)}") == "OK"

    def send(self, line):
        self.stream.write(f"{line}\n".encode())
        self.stream.flush()
        return self.receive()

    def receive(self):
        return self.stream.readline().decode().strip()

    def ask(self, line):
        reply = self.send(line)
        assert reply.startswith("OK {"), reply
        return json.loads(reply[3:])

    def start_waiting(self):
        assert self.send("RESOLVE 0\nNEXT") == "ERR not_held"  # This is sent as the wait begins.

    def close(self):
        self.stream.close()
        self.socket.close()


def submission(reference, number, **fields):
    fields = {"reference": reference, "number": number, "total": 1, "lines": [], **fields}
    return "SUBMIT " + json.dumps(fields, separators=(",", ":"))


def suspension(case, seconds, note):
    return "SUSPEND " + json.dumps({"case": case, "seconds": seconds, "note": note})


def reply_to(reference, note):
    return "REPLY " + json.dumps({"reference": reference, "note": note})


def correction(case, number):
    return "CORRECT " + json.dumps({"case": case, "number": number})


def in_parallel(count, work):
    with ThreadPoolExecutor(count) as pool:
        return list(pool.map(work, range(count)))


def submit_all(lines, senders=50):
    def submit_share(sender):
        office, share = Client("office"), lines[sender::senders]
        for at in range(0, len(share), 100):
            batch = share[at:at + 100]
            replies = [office.send("\n".join(batch))] + [office.receive() for _ in batch[1:]]
            assert all(reply.startswith("OK {") for reply in replies), replies

    in_parallel(senders, submit_share)


def fill_the_desk():
    def fill(batch):
        sender = Client("office")
        for n in range(100_000):
            reply = sender.send(submission(os.urandom(32).hex(), os.urandom(32).hex()))
            if reply == "ERR down":
                return
            assert reply.startswith("OK "), reply
        raise AssertionError("the desk never filled up")

    in_parallel(16, fill)


def every_worker_can_work():
    """All of WORKERS connect and hold a return at the same time, and then resolve it."""
    clients = [Client(name) for name in WORKERS]
    for client, case in [(client, client.ask("NEXT")["case"]) for client in clients]:
        assert client.send(f"RESOLVE {case}") == "OK"
