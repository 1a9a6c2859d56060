#!/usr/bin/env python3
"""Follows README.md's example on an empty desk, so that it goes on running as shown."""
import json
import pathlib
import re

from harness import Client, server

README = (pathlib.Path(__file__).parent.parent / "README.md").read_text()


def without_times(reply):
    return re.sub(r'"at":"[^"]+"', "", reply)


staff = json.loads(re.search(r"<<'EOF'(.*?)EOF", README, re.DOTALL)[1])
tokens = re.search(r"export TOKENS=(.*)", README)[1]
steps = re.findall(r"^    (\w+)> (.*)\n    (.*)", README, re.MULTILINE)
assert {name for name, _, _ in steps} == set(staff)

with server(staff, TOKENS=tokens):
    clients = {name: Client() for name in staff}
    for name, request, shown in steps:
        reply = clients[name].send(request)
        assert without_times(reply) == without_times(shown), (request, reply)
