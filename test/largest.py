#!/usr/bin/env python3
"""Runs the largest allowed study through the built server, kills it, and checks what it then
reports against exact fractions worked out here."""
import json
import os
import random
import subprocess
import time
import urllib.request
from fractions import Fraction

ACTIONS, SPECIES, EXPERTS, LEVEL = 16, 500, 99, 70
slowest = {}


def start():
    server = subprocess.Popen([os.environ["PROGRAM"]], stdout=subprocess.PIPE)
    assert server.stdout.readline(), "the server didn't start"
    return server


def call(label, method, path, token=None, body=None):
    headers = {"Content-Type": "application/json"}
    if token:
        headers["Authorization"] = f"Bearer {token}"
    data = None if body is None else json.dumps(body).encode()
    began = time.monotonic()
    request = urllib.request.Request(os.environ["URL"] + path, data, headers, method=method)
    with urllib.request.urlopen(request, timeout=60) as reply:
        text = reply.read()
    slowest[label] = max(slowest.get(label, 0), time.monotonic() - began)
    return json.loads(text, parse_float=Fraction) if text else None


def join(name):
    return call("join", "POST", "/join", body={"name": name, "password": "a long password"})["token"]


def longest_name(number):
    """120 bytes, which JSON's escapes make nearly three times as long."""
    return f"{number:04}" + "é" * 58


rng = random.Random(1)
actions = [{"name": longest_name(at), "cost": rng.randrange(10**13, 10**14)} for at in range(ACTIONS)]
species = [longest_name(at) for at in range(SPECIES)]


def make_sheet(skip_rate):
    """Each species has one action that takes it to about the level, so there are many close calls."""
    sheet = {}
    for at in range(SPECIES):
        if rng.random() >= skip_rate:
            chances = {
                action: rng.randint(62, 82) if action == at % ACTIONS else rng.randint(0, 100)
                for action in range(ACTIONS)
                if rng.random() >= skip_rate
            }
            sheet[at] = (rng.randint(0, 100), chances)
    return sheet


def mean(numbers):
    return Fraction(sum(numbers), len(numbers))


def expected_steps(sheets):
    """Returns the (cost, species secured) of each package that no other beats."""
    secured_by = [0] * ACTIONS
    for at in range(SPECIES):
        views = [sheet[at] for sheet in sheets if at in sheet]
        baseline = mean([own for own, _ in views])
        assert baseline < LEVEL, "this check assumes that every species needs help"
        for action in range(ACTIONS):
            gains = [chances[action] - own for own, chances in views if action in chances]
            if baseline + mean(gains) >= LEVEL:
                secured_by[action] |= 1 << at

    packages = [(0, 0)]
    for action, helped in zip(actions, secured_by):
        packages += [(cost + action["cost"], secured | helped) for cost, secured in packages]

    steps = []
    for cost, count in sorted((cost, -bin(secured).count("1")) for cost, secured in packages):
        if not steps or -count > steps[-1][1]:
            steps.append((cost, -count))
    return steps


def send_sheet(path, token, sheet):
    entries = [
        {
            "species": species[at],
            "baseline": own,
            "actions": {actions[action]["name"]: chance for action, chance in chances.items()},
        }
        for at, (own, chances) in sheet.items()
    ]
    call("send estimates", "PUT", f"{path}/estimates", token, {"estimates": entries})
    assert call("reread estimates", "GET", f"{path}/estimates", token)["estimates"] == entries


server = start()
try:
    owner = join("owner")
    study = {"title": longest_name(0), "secure_at": LEVEL, "actions": actions, "species": species}
    path = "/studies/" + call("create", "POST", "/studies", owner, study)["id"]
    sheets = [make_sheet(0.05 if number % 2 else 0) for number in range(EXPERTS)]
    for number, sheet in enumerate(sheets):
        token = join(f"expert{number}")
        call("add a person", "PUT", f"{path}/people/expert{number}", owner, {"role": "expert"})
        send_sheet(path, token, sheet)
    call("close", "POST", f"{path}/close", owner)

    server.kill()
    server.wait()
    server = start()

    assert call("show", "GET", path, owner)["species"] == species
    assert len(call("list people", "GET", f"{path}/people", owner)["people"]) == EXPERTS + 1
    assert len(call("pooled", "GET", f"{path}/results/pooled", owner)["species"]) == SPECIES
    steps = expected_steps(sheets)
    results = call("results", "GET", f"{path}/results", owner)
    assert [(step["cost"], step["species_secured"]) for step in results["packages"]] == steps
    assert len(results["cannot_be_secured"]) == SPECIES - steps[-1][1]
    for (cost, count), (next_cost, _) in zip(steps, steps[1:]):
        plan = call("best", "GET", f"{path}/results/best?budget={next_cost - 1}", owner)
        assert (plan["cost"], len(plan["secured"])) == (cost, count)
        assert all(outcome["chance"] >= LEVEL for outcome in plan["secured"])
        assert all(outcome["chance"] < LEVEL for outcome in plan["not_secured"])
    call("delete", "DELETE", path, owner)

    server.terminate()
    assert server.wait(10) == 0, "the server didn't stop cleanly"
finally:
    server.kill()

print(f"{len(steps)} packages;", ", ".join(f"{name} {took * 1000:.0f} ms" for name, took in slowest.items()))
