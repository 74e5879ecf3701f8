#!/usr/bin/env python3
"""Runs the largest allowed study through the built server, kills it, and checks what it then
reports against exact fractions worked out here. With so many experts nothing goes unestimated, so a
second study of the same size has only three, who skip half of it. Each study's scenarios are checked
in the same way. In a third study, every package ties on its cost and count."""
import math
import random
from fractions import Fraction

from harness import PASSWORD, Refused, call, get, running, save_scenario, slowest

ACTIONS, SPECIES, EXPERTS, LEVEL = 16, 500, 99, 70
ALL_PACKAGES = (1 << 2**ACTIONS) - 1
HAVING = [sum(1 << package for package in range(2**ACTIONS) if package >> at & 1) for at in range(ACTIONS)]


def join(name):
    return call("POST", "/join", body={"name": name, "password": PASSWORD}, label="join")["token"]


def longest_name(number):
    """120 bytes, which JSON's escapes make nearly three times as long."""
    return f"{number:04}" + "é" * 58


rng = random.Random(1)
actions = [{"name": longest_name(at), "cost": rng.randrange(10**13, 10**14)} for at in range(ACTIONS)]
species = [longest_name(at) for at in range(SPECIES)]


def make_sheet(skip_rate):
    """Each species has one action that takes it to about the level, so there are many close calls."""
    sheet = {}
    for at in range(SPECIES):
        if rng.random() >= skip_rate:
            chances = {
                action: rng.randint(62, 82) if action == at % ACTIONS else rng.randint(0, 100)
                for action in range(ACTIONS)
                if rng.random() >= skip_rate
            }
            sheet[at] = (rng.randint(0, 100), chances)
    return sheet


def mean(numbers):
    return Fraction(sum(numbers), len(numbers))


def pool(sheets):
    """Maps each estimated species to its experts' baselines, and their own gains by action."""
    pooled = {}
    for at in range(SPECIES):
        views = [sheet[at] for sheet in sheets if at in sheet]
        gains = {}
        for own, chances in views:
            for action, chance in chances.items():
                gains.setdefault(action, []).append(chance - own)
        if views:
            pooled[at] = ([own for own, _ in views], dict(sorted(gains.items())))
    return pooled


def exact_chances(pooled):
    """Maps each estimated species to its chance with no help, and its chance by action."""
    return {
        at: (mean(baselines), {action: mean(baselines) + mean(own) for action, own in gains.items()})
        for at, (baselines, gains) in pooled.items()
    }


def points(exact):
    return Fraction(math.floor(exact * 100), 100)


def shown_chance(exact):
    return min(max(points(exact), 0), 100)


def expected_figures(pooled):
    return [
        {
            "name": species[at],
            "experts": len(baselines),
            "baseline": points(mean(baselines)),
            "actions": [
                {
                    "name": actions[action]["name"],
                    "experts": len(own),
                    "improvement": points(mean(own)),
                    "chance": shown_chance(mean(baselines) + mean(own)),
                }
                for action, own in gains.items()
            ],
        }
        for at, (baselines, gains) in pooled.items()
    ]


def expected_out_of_reach(chances):
    return [
        {
            "species": species[at],
            "best_chance": shown_chance(best),
            "actions_not_estimated": [actions[action]["name"] for action in range(ACTIONS) if action not in helped],
        }
        for at, (baseline, helped) in chances.items()
        if (best := max([baseline, *helped.values()])) < LEVEL
    ]


def expected_outcomes(chances, package, level=LEVEL):
    """Returns what's shown of the species that the package secures, and of those that it doesn't."""
    secured, not_secured = [], []
    for at, (baseline, helped) in chances.items():
        best = max((one for one in package if helped.get(one, baseline) > baseline), key=helped.get, default=None)
        worst = min((one for one in package if helped.get(one, baseline) < baseline), key=helped.get, default=None)
        chance = helped.get(best, baseline) - (baseline - helped.get(worst, baseline))
        name = None if best is None else actions[best]["name"]
        outcome = {"species": species[at], "best_action": name, "chance": shown_chance(chance)}
        if worst is not None:
            outcome["harmed_by"] = actions[worst]["name"]
        if skipped := [actions[one]["name"] for one in package if one not in helped]:
            outcome["actions_not_estimated"] = skipped
        (secured if chance >= level else not_secured).append(outcome)
    return secured, not_secured


def securing_packages(baseline, helped, level):
    """Returns the set of packages that secure a species, as a number with a bit for each package. It
    sorts them by their largest loss, and keeps those that have enough of a gain for it."""
    changes = sorted((chance - baseline, action) for action, chance in helped.items())
    losses = [(change, HAVING[action]) for change, action in changes if change < 0]
    secured, unsorted = 0, ALL_PACKAGES
    for loss, harmed in losses + [(0, ALL_PACKAGES)]:
        needed = level - baseline - loss
        enough = ALL_PACKAGES if needed <= 0 else 0
        for change, action in changes:
            if change >= needed and change > 0:
                enough |= HAVING[action]
        secured |= unsorted & harmed & enough
        unsorted &= ~harmed
    return secured


def flags(packages):
    """Spells out a set of packages, with a "1" or a "0" at each one's number."""
    return f"{packages:0{2**ACTIONS}b}"[::-1]


def added_up(numbers):
    """Adds up numbers that differ by package. Each is in binary, with a set of packages for each digit."""
    digits = [0] * (SPECIES * 10_000).bit_length()
    for number in numbers:
        for first, carry in enumerate(number):
            for place in range(first, len(digits)):
                digits[place], carry = digits[place] ^ carry, digits[place] & carry
    return [int("".join(column), 2) for column in zip(*map(flags, reversed(digits)))]


def expected_steps(chances, level=LEVEL, new_costs={}, allowed=ALL_PACKAGES):
    """Returns the (cost, species secured) of each allowed package that no other beats."""
    costs = [0]
    for action in actions:
        costs += [cost + new_costs.get(action["name"], action["cost"]) for cost in costs]
    counts = added_up([securing_packages(*each, level)] for each in chances.values())

    steps = []
    for cost, count in sorted((cost, -count) for cost, count, flag in zip(costs, counts, flags(allowed)) if flag == "1"):
        if not steps or -count > steps[-1][1]:
            steps.append((cost, -count))
    return steps


def shortened(entry):
    """Leaves out the figures that equal the baseline, and has the server fill them in."""
    typed = {name: chance for name, chance in entry["actions"].items() if chance != entry["baseline"]}
    skipped = {action["name"]: None for action in actions if action["name"] not in entry["actions"]}
    return {**entry, "actions": typed | skipped, "others_no_effect": True}


def send_sheet(path, token, sheet, shorten=False):
    entries = [
        {
            "species": species[at],
            "baseline": own,
            "actions": {actions[action]["name"]: chance for action, chance in chances.items()},
        }
        for at, (own, chances) in sheet.items()
    ]
    sent = [shortened(entry) for entry in entries] if shorten else entries
    call("PUT", f"{path}/estimates", token, {"estimates": sent}, label="send estimates")
    assert get(f"{path}/estimates", token, label="reread estimates")["estimates"] == entries


def check_reports(path, owner, sheets):
    """Returns the number of packages."""
    pooled = pool(sheets)
    assert get(f"{path}/results/pooled", owner, label="pooled")["species"] == expected_figures(pooled)

    chances = exact_chances(pooled)
    steps = expected_steps(chances)
    not_estimated = [name for at, name in enumerate(species) if at not in pooled]
    results = get(f"{path}/results", owner, label="results")
    assert [(step["cost"], step["species_secured"]) for step in results["packages"]] == steps
    assert results["cannot_be_secured"] == expected_out_of_reach(chances)
    assert (results["experts"], results["not_estimated"]) == (len(sheets), not_estimated)

    # Each package is asked for with the largest budget that should get it.
    budgets = [cost - 1 for cost, _ in steps[1:]] + [2**63 - 1]
    for step, budget in zip(results["packages"], budgets):
        plan = get(f"{path}/results/best?budget={budget}", owner, label="best")
        package = [at for at, action in enumerate(actions) if action["name"] in plan["actions"]]
        assert plan["actions"] == step["actions"]
        assert plan["cost"] == step["cost"] == sum(actions[at]["cost"] for at in package)
        assert len(plan["secured"]) == step["species_secured"]
        assert (plan["secured"], plan["not_secured"]) == expected_outcomes(chances, package)
        assert plan["not_estimated"] == not_estimated
    return len(steps)


def allowed_packages(terms, chances):
    having = {action["name"]: HAVING[at] for at, action in enumerate(actions)}
    allowed = ALL_PACKAGES
    for name in terms.get("committed", []):
        allowed &= having[name]
    for name in terms.get("ruled_out", []):
        allowed &= ~having[name]
    for one, other in terms.get("not_together", []):
        allowed &= ~(having[one] & having[other])
    for name in terms.get("must_secure", []):
        at = species.index(name)
        allowed &= securing_packages(*chances[at], terms.get("secure_at", LEVEL)) if at in chances else 0
    return allowed


def split_by_first(changes, packages):
    """Yields each change with the packages in which it's the first to appear, and 0 with the rest."""
    for change, action in changes:
        yield change, packages & HAVING[action]
        packages &= ~HAVING[action]
    yield 0, packages


def losses_and_gains(baseline, helped):
    """Each list has changes with their actions, largest first."""
    changes = sorted((chance - baseline, action) for action, chance in helped.items())
    return [each for each in changes if each[0] < 0], [each for each in changes[::-1] if each[0] > 0]


def highest_chance(baseline, helped, allowed):
    losses, gains = losses_and_gains(baseline, helped)
    return baseline + max(
        loss + next(gain for gain, packages in split_by_first(gains, harmed) if packages)
        for loss, harmed in split_by_first(losses, allowed)
        if harmed
    )


def shown_hundredths(baseline, helped):
    """Returns a species' chance in every package, in the form that added_up takes."""
    losses, gains = losses_and_gains(baseline, helped)
    digits = [0] * (10_000).bit_length()
    for loss, harmed in split_by_first(losses, ALL_PACKAGES):
        for gain, packages in split_by_first(gains, harmed):
            shown = int(shown_chance(baseline + gain + loss) * 100)
            digits = [digit | packages if shown >> place & 1 else digit for place, digit in enumerate(digits)]
    return digits


def check_scenario(path, owner, chances, terms):
    """Returns whether the terms allow any package."""
    level, allowed = terms.get("secure_at", LEVEL), allowed_packages(terms, chances)
    try:
        saved = save_scenario(path, owner, terms, title=longest_name(0))
    except Refused as refusal:
        assert (str(refusal), allowed) == ("409 impossible", 0)
        return False
    assert allowed != 0

    shown = get(saved, owner, label="scenario")
    steps = expected_steps(chances, level, terms.get("costs", {}), allowed)
    assert (shown["terms"], shown["secure_at"]) == (terms, level)
    assert [(step["cost"], step["species_secured"]) for step in shown["packages"]] == steps
    assert [(lost["species"], lost["best_chance"]) for lost in shown["cannot_be_secured"]] == [
        (species[at], shown_chance(best))
        for at, each in chances.items()
        if (best := highest_chance(*each, allowed)) < level
    ]

    for step in shown["packages"]:
        package = [at for at, action in enumerate(actions) if action["name"] in step["actions"]]
        assert allowed >> sum(1 << at for at in package) & 1
        if step in (shown["packages"][0], shown["packages"][-1]):
            plan = get(f"{saved}/best?budget={step['cost']}", owner, label="a scenario's best")
            own = get(f"{path}/results/best?budget={step['cost']}", owner, label="best")
            assert (plan["actions"], plan["cost"]) == (step["actions"], step["cost"])
            assert (plan["secured"], plan["not_secured"]) == expected_outcomes(chances, package, level)
            now, before = ({outcome["species"] for outcome in each["secured"]} for each in (plan, own))
            assert (plan["gained"], plan["given_up"]) == (sorted(now - before), sorted(before - now))
    return True


def check_scenarios(path, owner, sheets):
    """Returns whether each of its scenarios was possible."""
    chances = exact_chances(pool(sheets))
    names = [action["name"] for action in actions]
    costs = {name: rng.randrange(10**14 + 1) for name in names}
    needy = next(at for at, (baseline, helped) in chances.items() if baseline < 60 <= max(helped.values()))
    scenarios = [
        {
            "secure_at": 60,
            "costs": costs,
            "committed": names[15:],
            "ruled_out": names[3:5],
            "not_together": [rng.sample(names, 2) for _ in range(6)],
            "must_secure": [species[needy]],
        },
        # Every best chance is shown, and every pair of actions is kept apart.
        {"secure_at": 100, "not_together": [[one, other] for one in names for other in names if one < other]},
        # The most work: nearly every package passes each of the most terms that there can be.
        {"secure_at": 1, "costs": costs, "not_together": [names[:2]] * 120, "must_secure": species},
        {"secure_at": 1, "must_secure": species},
    ]
    return [check_scenario(path, owner, chances, terms) for terms in scenarios]


def make_gloomy_sheet():
    """No package secures anything, but the actions differ in how much they help and harm."""
    return {
        at: (rng.randint(25, 35), {action: rng.randint(0, 56) + action % 5 for action in range(ACTIONS)})
        for at in range(SPECIES)
    }


def check_ties(path, owner, sheets):
    """Every action is free, so the one package that's shown is the first with the highest total."""
    totals = added_up(shown_hundredths(*each) for each in exact_chances(pool(sheets)).values())
    best = totals.index(max(totals))
    assert 0 < best < len(totals) - 1
    names = [action["name"] for at, action in enumerate(actions) if best >> at & 1]
    for report in (f"{path}/results", save_scenario(path, owner, title=longest_name(0))):
        assert get(report, owner, label="results")["packages"] == [{"cost": 0, "actions": names, "species_secured": 0}]


def run_study(owner, experts, sheets, actions=actions):
    """Has one expert send each sheet, every third with others_no_effect, and closes the study. Returns its path."""
    study = {"title": longest_name(0), "secure_at": LEVEL, "actions": actions, "species": species}
    path = "/studies/" + call("POST", "/studies", owner, study, label="create")["id"]
    for number, ((name, token), sheet) in enumerate(zip(experts.items(), sheets)):
        call("PUT", f"{path}/people/{name}", owner, {"role": "expert"}, label="add a person")
        send_sheet(path, token, sheet, shorten=number % 3 == 0)
    call("POST", f"{path}/close", owner, label="close")
    return path


with running(ends_in_crash=True):
    owner = join("owner")
    experts = {f"expert{number}": join(f"expert{number}") for number in range(EXPERTS)}
    sheets = [make_sheet(0.05 if number % 2 else 0) for number in range(EXPERTS)]
    path = run_study(owner, experts, sheets)
    patchy_sheets = [make_sheet(0.5) for _ in range(3)]
    patchy_path = run_study(owner, experts, patchy_sheets)
    gloomy_sheets = [make_gloomy_sheet() for _ in range(EXPERTS)]
    free_path = run_study(owner, experts, gloomy_sheets, [{**action, "cost": 0} for action in actions])

with running():
    assert get(path, owner, label="show")["species"] == species
    assert len(get(f"{path}/people", owner, label="list people")["people"]) == EXPERTS + 1
    package_count = check_reports(path, owner, sheets) + check_reports(patchy_path, owner, patchy_sheets)
    assert check_scenarios(path, owner, sheets) == [True, True, True, True]
    assert check_scenarios(patchy_path, owner, patchy_sheets) == [True, True, False, False]
    check_ties(free_path, owner, gloomy_sheets)
    call("DELETE", path, owner, label="delete")

print(f"{package_count} packages;", ", ".join(f"{name} {took * 1000:.0f} ms" for name, took in slowest.items()))
