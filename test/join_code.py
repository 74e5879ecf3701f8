#!/usr/bin/env python3
"""Starts the built server with codes on each side of the shortest allowed. A scenario can't do this,
since there an empty setting is an unset one."""
import os
import subprocess


def start(code):
    settings = {**os.environb, b"JOIN_CODE": code}
    return subprocess.Popen([os.environ["PROGRAM"]], env=settings, stdout=subprocess.PIPE, stderr=subprocess.PIPE)


for code in [b"", b"short", b"x" * 15, b"\xff" * 15]:
    server = start(code)
    try:
        output, errors = server.communicate(timeout=60)
    finally:
        server.kill()
    assert server.returncode == 2 and b"JOIN_CODE" in errors, (code, server.returncode, errors)
    assert not code or code not in output + errors
    assert not os.path.exists("data"), "the data was opened, which may upgrade it"

for code in [b"x" * 16, "é".encode() * 8]:
    server = start(code)
    try:
        assert server.stdout.readline(), f"the server didn't start with {code}"
    finally:
        server.kill()
        server.wait()
