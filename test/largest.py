#!/usr/bin/env python3
"""Runs the largest allowed study through the built server, kills it, and checks what it then
reports against exact fractions worked out here. With so many experts nothing goes unestimated, so a
second study of the same size has only three, who skip half of it."""
import json
import math
import os
import random
import subprocess
import time
import urllib.request
from fractions import Fraction

ACTIONS, SPECIES, EXPERTS, LEVEL = 16, 500, 99, 70
ALL_PACKAGES = (1 << 2**ACTIONS) - 1
HAVING = [sum(1 << package for package in range(2**ACTIONS) if package >> at & 1) for at in range(ACTIONS)]
slowest = {}


def start():
    server = subprocess.Popen([os.environ["PROGRAM"]], stdout=subprocess.PIPE)
    assert server.stdout.readline(), "the server didn't start"
    return server


def call(label, method, path, token=None, body=None):
    headers = {"Content-Type": "application/json"}
    if token:
        headers["Authorization"] = f"Bearer {token}"
    data = None if body is None else json.dumps(body).encode()
    began = time.monotonic()
    request = urllib.request.Request(os.environ["URL"] + path, data, headers, method=method)
    with urllib.request.urlopen(request, timeout=60) as reply:
        text = reply.read()
    slowest[label] = max(slowest.get(label, 0), time.monotonic() - began)
    return json.loads(text, parse_float=Fraction) if text else None


def join(name):
    return call("join", "POST", "/join", body={"name": name, "password": "a long password"})["token"]


def longest_name(number):
    """120 bytes, which JSON's escapes make nearly three times as long."""
    return f"{number:04}" + "é" * 58


rng = random.Random(1)
actions = [{"name": longest_name(at), "cost": rng.randrange(10**13, 10**14)} for at in range(ACTIONS)]
species = [longest_name(at) for at in range(SPECIES)]


def make_sheet(skip_rate):
    """Each species has one action that takes it to about the level, so there are many close calls."""
    sheet = {}
    for at in range(SPECIES):
        if rng.random() >= skip_rate:
            chances = {
                action: rng.randint(62, 82) if action == at % ACTIONS else rng.randint(0, 100)
                for action in range(ACTIONS)
                if rng.random() >= skip_rate
            }
            sheet[at] = (rng.randint(0, 100), chances)
    return sheet


def mean(numbers):
    return Fraction(sum(numbers), len(numbers))


def pool(sheets):
    """Maps each estimated species to its experts' baselines, and their own gains by action."""
    pooled = {}
    for at in range(SPECIES):
        views = [sheet[at] for sheet in sheets if at in sheet]
        gains = {}
        for own, chances in views:
            for action, chance in chances.items():
                gains.setdefault(action, []).append(chance - own)
        if views:
            pooled[at] = ([own for own, _ in views], dict(sorted(gains.items())))
    return pooled


def exact_chances(pooled):
    """Maps each estimated species to its chance with no help, and its chance by action."""
    return {
        at: (mean(baselines), {action: mean(baselines) + mean(own) for action, own in gains.items()})
        for at, (baselines, gains) in pooled.items()
    }


def points(exact):
    return Fraction(math.floor(exact * 100), 100)


def shown_chance(exact):
    return min(max(points(exact), 0), 100)


def expected_figures(pooled):
    return [
        {
            "name": species[at],
            "experts": len(baselines),
            "baseline": points(mean(baselines)),
            "actions": [
                {
                    "name": actions[action]["name"],
                    "experts": len(own),
                    "improvement": points(mean(own)),
                    "chance": shown_chance(mean(baselines) + mean(own)),
                }
                for action, own in gains.items()
            ],
        }
        for at, (baselines, gains) in pooled.items()
    ]


def expected_out_of_reach(chances):
    return [
        {
            "species": species[at],
            "best_chance": shown_chance(best),
            "actions_not_estimated": [actions[action]["name"] for action in range(ACTIONS) if action not in helped],
        }
        for at, (baseline, helped) in chances.items()
        if (best := max([baseline, *helped.values()])) < LEVEL
    ]


def expected_outcomes(chances, package):
    """Returns what's shown of the species that the package secures, and of those that it doesn't."""
    secured, not_secured = [], []
    for at, (baseline, helped) in chances.items():
        best = max((one for one in package if helped.get(one, baseline) > baseline), key=helped.get, default=None)
        worst = min((one for one in package if helped.get(one, baseline) < baseline), key=helped.get, default=None)
        chance = helped.get(best, baseline) - (baseline - helped.get(worst, baseline))
        name = None if best is None else actions[best]["name"]
        outcome = {"species": species[at], "best_action": name, "chance": shown_chance(chance)}
        if worst is not None:
            outcome["harmed_by"] = actions[worst]["name"]
        (secured if chance >= LEVEL else not_secured).append(outcome)
    return secured, not_secured


def securing_packages(baseline, helped):
    """Returns the set of packages that secure a species, as a number with a bit for each package. It
    sorts them by their largest loss, and keeps those that have enough of a gain for it."""
    changes = sorted((chance - baseline, action) for action, chance in helped.items())
    losses = [(change, HAVING[action]) for change, action in changes if change < 0]
    secured, unsorted = 0, ALL_PACKAGES
    for loss, harmed in losses + [(0, ALL_PACKAGES)]:
        enough = ALL_PACKAGES if baseline + loss >= LEVEL else 0
        for change, action in changes:
            if change > 0 and baseline + change + loss >= LEVEL:
                enough |= HAVING[action]
        secured |= unsorted & harmed & enough
        unsorted &= ~harmed
    return secured


def expected_steps(chances):
    """Returns the (cost, species secured) of each package that no other beats."""
    costs = [0]
    for action in actions:
        costs += [cost + action["cost"] for cost in costs]
    rows = [f"{securing_packages(*each):0{len(costs)}b}"[::-1] for each in chances.values()]
    counts = [column.count("1") for column in zip(*rows)]

    steps = []
    for cost, count in sorted((cost, -count) for cost, count in zip(costs, counts)):
        if not steps or -count > steps[-1][1]:
            steps.append((cost, -count))
    return steps


def send_sheet(path, token, sheet):
    entries = [
        {
            "species": species[at],
            "baseline": own,
            "actions": {actions[action]["name"]: chance for action, chance in chances.items()},
        }
        for at, (own, chances) in sheet.items()
    ]
    call("send estimates", "PUT", f"{path}/estimates", token, {"estimates": entries})
    assert call("reread estimates", "GET", f"{path}/estimates", token)["estimates"] == entries


def check_reports(path, owner, sheets):
    """Returns the number of packages."""
    pooled = pool(sheets)
    assert call("pooled", "GET", f"{path}/results/pooled", owner)["species"] == expected_figures(pooled)

    chances = exact_chances(pooled)
    steps = expected_steps(chances)
    not_estimated = [name for at, name in enumerate(species) if at not in pooled]
    results = call("results", "GET", f"{path}/results", owner)
    assert [(step["cost"], step["species_secured"]) for step in results["packages"]] == steps
    assert results["cannot_be_secured"] == expected_out_of_reach(chances)
    assert (results["experts"], results["not_estimated"]) == (len(sheets), not_estimated)

    # Each package is asked for with the largest budget that should get it.
    budgets = [cost - 1 for cost, _ in steps[1:]] + [2**63 - 1]
    for step, budget in zip(results["packages"], budgets):
        plan = call("best", "GET", f"{path}/results/best?budget={budget}", owner)
        package = [at for at, action in enumerate(actions) if action["name"] in plan["actions"]]
        assert plan["actions"] == step["actions"]
        assert plan["cost"] == step["cost"] == sum(actions[at]["cost"] for at in package)
        assert len(plan["secured"]) == step["species_secured"]
        assert (plan["secured"], plan["not_secured"]) == expected_outcomes(chances, package)
        assert plan["not_estimated"] == not_estimated
    return len(steps)


def run_study(owner, experts, sheets):
    """Has one expert send each sheet, and closes the study. Returns its path."""
    study = {"title": longest_name(0), "secure_at": LEVEL, "actions": actions, "species": species}
    path = "/studies/" + call("create", "POST", "/studies", owner, study)["id"]
    for (name, token), sheet in zip(experts.items(), sheets):
        call("add a person", "PUT", f"{path}/people/{name}", owner, {"role": "expert"})
        send_sheet(path, token, sheet)
    call("close", "POST", f"{path}/close", owner)
    return path


server = start()
try:
    owner = join("owner")
    experts = {f"expert{number}": join(f"expert{number}") for number in range(EXPERTS)}
    sheets = [make_sheet(0.05 if number % 2 else 0) for number in range(EXPERTS)]
    path = run_study(owner, experts, sheets)
    patchy_sheets = [make_sheet(0.5) for _ in range(3)]
    patchy_path = run_study(owner, experts, patchy_sheets)

    server.kill()
    server.wait()
    server = start()

    assert call("show", "GET", path, owner)["species"] == species
    assert len(call("list people", "GET", f"{path}/people", owner)["people"]) == EXPERTS + 1
    package_count = check_reports(path, owner, sheets) + check_reports(patchy_path, owner, patchy_sheets)
    call("delete", "DELETE", path, owner)

    server.terminate()
    assert server.wait(10) == 0, "the server didn't stop cleanly"
finally:
    server.kill()

print(f"{package_count} packages;", ", ".join(f"{name} {took * 1000:.0f} ms" for name, took in slowest.items()))
