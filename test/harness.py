"""What the scripts in this folder share: starting the built server, and calling it. This file has no #!
line, so it isn't run as a test."""
import contextlib
import json
import os
import subprocess
import time
import urllib.error
import urllib.request
from fractions import Fraction

PASSWORD = "a long password"

# The longest that a call has taken, in seconds, for each label.
slowest = {}


class Refused(Exception):
    """The server answered with an error. Its text is the status, the code and any field."""


@contextlib.contextmanager
def launched(settings={}, stderr=None):
    """Starts the server, which may refuse to run, and kills it at the end if it's still running."""
    command, env = [os.environ["PROGRAM"]], {**os.environb, **settings}
    server = subprocess.Popen(command, env=env, stdout=subprocess.PIPE, stderr=stderr)
    try:
        yield server
    finally:
        server.kill()
        server.wait()


@contextlib.contextmanager
def running(settings={}, ends_in_crash=False):
    """Waits until the server listens. At the end it has to stop cleanly, unless it's to be killed."""
    with launched(settings) as server:
        assert server.stdout.readline(), f"the server didn't start with {settings}"
        yield
        if not ends_in_crash:
            server.terminate()
            assert server.wait(10) == 0, "the server didn't stop cleanly"


def call_for_text(method, path, token=None, body=None, label=None):
    headers = {"Content-Type": "application/json"}
    if token:
        headers["Authorization"] = f"Bearer {token}"
    data = None if body is None else json.dumps(body).encode()
    request = urllib.request.Request(os.environ["URL"] + path, data, headers, method=method)
    began = time.monotonic()
    try:
        with urllib.request.urlopen(request, timeout=60) as reply:
            text = reply.read().decode()
    except urllib.error.HTTPError as error:
        refusal = json.load(error)
        raise Refused(f"{error.code} {refusal['error']} {refusal.get('field', '')}".strip()) from None
    if label:
        slowest[label] = max(slowest.get(label, 0), time.monotonic() - began)
    return text


def call(method, path, token=None, body=None, label=None):
    """Returns the reply's JSON, with its decimals as exact fractions, or None if it has no body."""
    text = call_for_text(method, path, token, body, label)
    return json.loads(text, parse_float=Fraction) if text else None


def get(path, token, label=None):
    return call("GET", path, token, label=label)


def save_scenario(path, token, terms={}, title="What if"):
    """Returns the new scenario's path."""
    saved = call("POST", f"{path}/scenarios", token, {"title": title, **terms}, "save a scenario")
    return f"{path}/scenarios/{saved['id']}"
