#!/usr/bin/env python3
"""Starts the built server with codes on each side of the shortest allowed. A scenario can't do this,
since there an empty setting is an unset one."""
import os
import subprocess

from harness import launched, running

for code in [b"", b"short", b"x" * 15, b"\xff" * 15]:
    with launched({b"JOIN_CODE": code}, stderr=subprocess.PIPE) as server:
        output, errors = server.communicate(timeout=60)
    assert server.returncode == 2 and b"JOIN_CODE" in errors, (code, server.returncode, errors)
    assert not code or code not in output + errors
    assert not os.path.exists("data"), "the data was opened, which may upgrade it"

for code in [b"x" * 16, "é".encode() * 8]:
    with running({b"JOIN_CODE": code}, ends_in_crash=True):
        pass
