#!/usr/bin/env python3
"""Starts the built server on data that earlier builds saved.

Each folder in old_store/ was written by the build of the commit that it's named for, so never make it
again with a later one. It has that server's data, and its replies to GETs about its closed studies.
Ann owns every study, and Eve is an expert in each."""
import os
import pathlib
import re
import shutil
import tarfile

from harness import PASSWORD, Refused, call, call_for_text, get, running, save_scenario

OLD_STORE = pathlib.Path(__file__).parent / "old_store"


def restore(build):
    shutil.rmtree("data", ignore_errors=True)
    os.mkdir("data", 0o700)
    with tarfile.open(OLD_STORE / build / "data.tar.xz") as archive:
        for file in archive:
            pathlib.Path(file.name).write_bytes(archive.extractfile(file).read())


def refusal(method, path, token, body):
    try:
        call(method, path, token, body)
    except Refused as refused:
        return str(refused)
    return "accepted"


def log_in(name):
    return call("POST", "/login", body={"name": name, "password": PASSWORD})["token"]


def study_paths(ann):
    return {study["title"]: f"/studies/{study['id']}" for study in get("/studies", ann)["studies"]}


def check_old_replies(build, ann, warned=None):
    """The plans under the path `warned` have gained warnings of skips, which are checked apart."""
    for line in (OLD_STORE / build / "replies.txt").read_text().splitlines():
        path, reply = line.split(" ", 1)
        shown = call_for_text("GET", path, ann)
        if warned and path.startswith(warned) and "/best" in path:
            shown = re.sub(r',"actions_not_estimated":\[.*?\]', "", shown)
        assert shown == reply, path


def check_harm_is_counted(path, ann):
    results = get(f"{path}/results", ann)
    assert results["packages"] == [{"cost": 0, "actions": [], "species_secured": 1}]
    assert results["cannot_be_secured"] == []
    assert get(f"{path}/results/best?budget=200", ann) == {
        "cost": 0,
        "actions": [],
        "secured": [{"species": "Quoll", "best_action": None, "chance": 80}],
        "not_secured": [{"species": "Bilby", "best_action": None, "chance": 20}],
        "not_estimated": [],
    }


def check_scenario_counts_harm(path, ann):
    shown = get(path, ann)
    assert shown["packages"] == [{"cost": 0, "actions": [], "species_secured": 1}]
    assert shown["cannot_be_secured"] == []
    plan = get(f"{path}/best?budget=200", ann)
    assert (plan["gained"], plan["given_up"]) == ([], ["Bilby"])


def warnings(path, ann):
    plan = get(path, ann)
    warned = [each for each in plan["secured"] + plan["not_secured"] if "actions_not_estimated" in each]
    return {each["species"]: each["actions_not_estimated"] for each in warned}


def read_back(path, eve, entries):
    call("PUT", f"{path}/estimates", eve, {"estimates": entries})
    return get(f"{path}/estimates", eve)["estimates"]


# These studies were saved before harm was counted.
restore("781c54b")
with running():
    ann = log_in("ann")
    paths = study_paths(ann)
    check_old_replies("781c54b", ann)

    # Here Signs hid what Bait does to the Quoll, and money may have been spent on that.
    packages = get(f"{paths['Closed']}/results", ann)["packages"]
    assert packages[1] == {"cost": 101, "actions": ["Bait", "Signs"], "species_secured": 2}
    plan = get(f"{paths['Closed']}/results/best?budget=200", ann)
    assert plan["secured"][1] == {"species": "Quoll", "best_action": "Signs", "chance": 80}

    # Its scenarios count that harm all the same.
    untermed = save_scenario(paths["Closed"], ann)
    check_scenario_counts_harm(untermed, ann)
    promised = save_scenario(paths["Closed"], ann, {"committed": ["Bait", "Signs"]})
    plan = get(f"{promised}/best?budget=200", ann)
    assert plan["not_secured"] == [{"species": "Quoll", "best_action": None, "harmed_by": "Bait", "chance": 10}]

    # Such a study's own plans don't warn of skips, but its scenarios' do.
    assert warnings(f"{paths['Patchy']}/results/best?budget=5", ann) == {}
    weeded = f"{save_scenario(paths['Patchy'], ann)}/best?budget=5"
    assert warnings(weeded, ann) == {"Parrot": ["Weed"], "Wren": ["Weed"], "Skink": ["Weed"]}

    # The same study was left open, so it gets the new rule.
    call("POST", f"{paths['Open']}/close", ann)
    check_harm_is_counted(paths["Open"], ann)

    # Names that show nothing were once accepted, and a study that has them still works.
    unseen, eve = paths["\a"], log_in("eve")
    assert get(unseen, eve)["species"] == ["\u200b"]
    sent = {"estimates": [{"species": "\u200b", "baseline": 10, "actions": {"\ufeff \u00ad": 90}}]}
    call("PUT", f"{unseen}/estimates", eve, sent)
    assert get(f"{unseen}/estimates", eve) == sent
    call("POST", f"{unseen}/close", ann)
    plan = get(f"{unseen}/results/best?budget=1", ann)
    assert plan["secured"] == [{"species": "\u200b", "best_action": "\ufeff \u00ad", "chance": 90}]
    terms = {"committed": ["\ufeff \u00ad"], "must_secure": ["\u200b"]}
    assert get(save_scenario(unseen, ann, terms), ann)["terms"] == terms

with running():
    check_old_replies("781c54b", ann)
    check_harm_is_counted(paths["Open"], ann)
    check_scenario_counts_harm(untermed, ann)

# These were saved before extra spaces were ignored, and each has both "Fox bait" and "Fox  bait".
restore("19d08b4")
with running():
    ann, eve = log_in("ann"), log_in("eve")
    paths = study_paths(ann)
    check_old_replies("19d08b4", ann)

    # A veto goes to the action that's spelled that way, and is refused if it could mean either.
    for vetoed in (["Fox bait"], ["Fox bait", "Fox  bait"]):
        saved = save_scenario(paths["Closed"], ann, {"ruled_out": vetoed})
        assert get(saved, ann)["terms"] == {"ruled_out": vetoed}
        assert get(f"{saved}/best?budget=20", ann)["actions"] == []
    vague = {"title": "What if", "ruled_out": ["fox bait"]}
    assert refusal("POST", f"{paths['Closed']}/scenarios", ann, vague) == "400 ambiguous_name ruled_out[0]"

    # So does a figure.
    typed = {"species": "Bilby", "baseline": 20, "actions": {"Fox bait": 90}}
    filled = {**typed, "actions": {"Fox bait": 90, "Fox  bait": 20}}
    assert get(f"{paths['Open']}/estimates", eve)["estimates"] == [typed]
    assert read_back(paths["Open"], eve, [typed]) == [typed]
    assert read_back(paths["Open"], eve, [{**typed, "others_no_effect": True}]) == [filled]
    assert read_back(paths["Open"], eve, [filled]) == [filled]

# These were saved before chances broke ties, and while a blank braille cell or the dot on an i could
# tell two names apart. Each closed one has a scenario.
restore("1e1527d")
with running():
    ann, eve = log_in("ann"), log_in("eve")
    paths = study_paths(ann)
    check_old_replies("1e1527d", ann, warned=paths["Skips"])

    # This study and its scenario still buy Bait, but a new scenario breaks the tie by the chances.
    assert get(f"{paths['Tie']}/results/best?budget=1000", ann)["actions"] == ["Bait"]
    assert get(f"{save_scenario(paths['Tie'], ann)}/best?budget=1000", ann)["actions"] == ["Fence"]
    check_old_replies("1e1527d", ann, warned=paths["Skips"])

    # A study that was already closed warns of skips, and so does a scenario that was already saved.
    skips = paths["Skips"]
    assert warnings(f"{skips}/results/best?budget=20", ann) == {
        "Wren": ["Bait"],
        "Quoll": ["Bait", "Burn"],
        "Skink": ["Burn"],
    }
    [saved] = get(f"{skips}/scenarios", ann)["scenarios"]
    assert warnings(f"{skips}/scenarios/{saved['id']}/best?budget=20", ann) == {"Wren": ["Bait"], "Quoll": ["Bait"]}

    # These two species now match, so each has to be spelled exactly.
    both = [{"species": name, "baseline": own, "actions": {}} for name, own in [("Bilby", 20), ("Bilby\u2800", 30)]]
    assert read_back(paths["Braille"], eve, both) == both
    vague = {"estimates": [{"species": "bilby", "baseline": 40}]}
    assert refusal("PUT", f"{paths['Braille']}/estimates", eve, vague) == "400 ambiguous_name estimates[0].species"
    assert get(f"{paths['Braille']}/estimates", eve)["estimates"] == both

    # So do these, and the two actions. The study goes on counting both species.
    terms = {"ruled_out": ["İzleme"], "must_secure": ["Kızıl geyik", "KIZIL GEYİK"]}
    shown = get(save_scenario(paths["Deer"], ann, terms), ann)
    assert shown["terms"] == terms
    assert shown["packages"] == [{"cost": 20, "actions": ["izleme"], "species_secured": 2}]
    vague = {"title": "What if", "must_secure": ["kızıl geyik"]}
    assert refusal("POST", f"{paths['Deer']}/scenarios", ann, vague) == "400 ambiguous_name must_secure[0]"
