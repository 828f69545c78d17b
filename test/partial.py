#!/usr/bin/env python3
"""Spoils each of the demo's calls in turn, on real sockets, and expects the built program to clear nothing."""
import json
import os
import pathlib
import subprocess
import sys

DEMO = pathlib.Path(__file__).parent.parent / "demo"
sys.path.insert(0, str(DEMO))
import servers

DATA = json.loads((DEMO / "data.json").read_bytes())
COMMAND = [
    os.environ["PROGRAM"], DEMO / "songs.csv",
    "--date", "2027-02-14", "--countries", "KR,JP,US", "--keep-until", "2027-12-31",
]


def reply(body, status=200, length=None):
    """With no length, only the closing of the connection marks the body's end."""
    length_line = "" if length is None else f"Content-Length: {length}\r\n"
    return f"HTTP/1.1 {status} Status\r\n{length_line}Connection: close\r\n\r\n".encode() + body


def run(answer):
    """Runs the demo. `answer` is given each call's path and its usual body, and returns the whole reply."""

    def send(handler, status, value):
        assert status == 200
        handler.wfile.write(answer(handler.path, json.dumps(value).encode()))
        handler.close_connection = True

    servers.Handler.send = send
    with servers.serving(DATA["works"], DATA["licenses"], page_size=1) as environment:
        done = subprocess.run(COMMAND, env=environment, capture_output=True, encoding="utf-8")
    return done.returncode, done.stdout


paths = set()
assert run(lambda path, body: paths.add(path) or reply(body)) == (1, (DEMO / "report.txt").read_text("utf-8"))
for kind in ["/works?", "/licenses?"]:
    assert any(path.startswith(kind) and "&after=" in path for path in paths), f"{kind} has no second page"

FAULTS = {
    "partial content": lambda body: reply(body, 206, len(body)),
    "no content": lambda body: reply(b"", 204),
    "an empty body": lambda body: reply(b"", length=0),
    "cut short, with no length": lambda body: reply(body[:-1]),
    "shorter than its length": lambda body: reply(body, length=len(body) + 1),
}

for spoiled in sorted(paths):
    for name, fault in FAULTS.items():
        result = run(lambda path, body: fault(body) if path == spoiled else reply(body))
        assert result == (3, ""), f"{spoiled}, {name}: {result}"
