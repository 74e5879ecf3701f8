#!/usr/bin/env python3
"""Starts the built server on data that earlier builds saved. Each test gets a fresh copy of it.

Each folder in old_store/ was written by the build of the commit that it's named for, so never make it
again with a later one. It has that server's data, and its replies to GETs about its closed studies.
Ann owns every study, and Eve is an expert in each."""
import contextlib
import os
import pathlib
import re
import shutil
import tarfile
import unittest

from harness import PASSWORD, Refused, call, call_for_text, get, running, save_scenario

OLD_STORE = pathlib.Path(__file__).parent / "old_store"


def restore(build):
    shutil.rmtree("data", ignore_errors=True)
    os.mkdir("data", 0o700)
    with tarfile.open(OLD_STORE / build / "data.tar.xz") as archive:
        for file in archive:
            pathlib.Path(file.name).write_bytes(archive.extractfile(file).read())


def log_in(name):
    return call("POST", "/login", body={"name": name, "password": PASSWORD})["token"]


def refusal(method, path, token, body):
    try:
        call(method, path, token, body)
    except Refused as refused:
        return str(refused)
    return "accepted"


def warnings(path, ann):
    plan = get(path, ann)
    warned = [each for each in plan["secured"] + plan["not_secured"] if "actions_not_estimated" in each]
    return {each["species"]: each["actions_not_estimated"] for each in warned}


def read_back(path, eve, entries):
    call("PUT", f"{path}/estimates", eve, {"estimates": entries})
    return get(f"{path}/estimates", eve)["estimates"]


class OnOldData(unittest.TestCase):
    """Each subclass names its build. `paths` has the studies by title, and `old_replies` is by path."""

    def setUp(self):
        restore(self.build)
        self.server = contextlib.ExitStack()
        self.addCleanup(self.server.close)
        self.server.enter_context(running())
        self.ann, self.eve = log_in("ann"), log_in("eve")
        self.paths = {study["title"]: f"/studies/{study['id']}" for study in get("/studies", self.ann)["studies"]}
        lines = (OLD_STORE / self.build / "replies.txt").read_text().splitlines()
        self.old_replies = dict(line.split(" ", 1) for line in lines)

    def restart(self):
        self.server.close()
        self.server.enter_context(running())

    def check_unchanged(self, paths):
        for path in paths:
            assert call_for_text("GET", path, self.ann) == self.old_replies[path], path


class BeforeHarmWasCounted(OnOldData):
    """The studies "Closed" and "Open" are alike. In each, Signs hid what Bait does to the Quoll."""

    build = "781c54b"

    def before_and_after_a_restart(self):
        """Runs a loop's body twice, and then checks that the old replies haven't changed."""
        yield
        self.restart()
        yield
        self.check_unchanged(self.old_replies)

    def test_a_closed_study_keeps_its_replies(self):
        self.check_unchanged(self.old_replies)
        packages = get(f"{self.paths['Closed']}/results", self.ann)["packages"]
        assert packages[1] == {"cost": 101, "actions": ["Bait", "Signs"], "species_secured": 2}
        plan = get(f"{self.paths['Closed']}/results/best?budget=200", self.ann)
        assert plan["secured"][1] == {"species": "Quoll", "best_action": "Signs", "chance": 80}

    def test_its_scenarios_count_harm(self):
        untermed = save_scenario(self.paths["Closed"], self.ann)
        promised = save_scenario(self.paths["Closed"], self.ann, {"committed": ["Bait", "Signs"]})
        for _ in self.before_and_after_a_restart():
            shown = get(untermed, self.ann)
            assert shown["packages"] == [{"cost": 0, "actions": [], "species_secured": 1}]
            assert shown["cannot_be_secured"] == []
            plan = get(f"{untermed}/best?budget=200", self.ann)
            assert (plan["gained"], plan["given_up"]) == ([], ["Bilby"])
            plan = get(f"{promised}/best?budget=200", self.ann)
            assert plan["not_secured"] == [{"species": "Quoll", "best_action": None, "harmed_by": "Bait", "chance": 10}]

    def test_only_its_scenarios_warn_of_skips(self):
        patchy = self.paths["Patchy"]
        assert warnings(f"{patchy}/results/best?budget=5", self.ann) == {}
        weeded = f"{save_scenario(patchy, self.ann)}/best?budget=5"
        for _ in self.before_and_after_a_restart():
            assert warnings(weeded, self.ann) == {"Parrot": ["Weed"], "Wren": ["Weed"], "Skink": ["Weed"]}

    def test_an_open_study_closes_under_the_new_rule(self):
        path = self.paths["Open"]
        call("POST", f"{path}/close", self.ann)
        for _ in self.before_and_after_a_restart():
            results = get(f"{path}/results", self.ann)
            assert results["packages"] == [{"cost": 0, "actions": [], "species_secured": 1}]
            assert results["cannot_be_secured"] == []
            assert get(f"{path}/results/best?budget=200", self.ann) == {
                "cost": 0,
                "actions": [],
                "secured": [{"species": "Quoll", "best_action": None, "chance": 80}],
                "not_secured": [{"species": "Bilby", "best_action": None, "chance": 20}],
                "not_estimated": [],
            }

    def test_a_study_whose_names_show_nothing_still_works(self):
        path = self.paths["\a"]
        assert get(path, self.eve)["species"] == ["\u200b"]
        sent = {"estimates": [{"species": "\u200b", "baseline": 10, "actions": {"\ufeff \u00ad": 90}}]}
        call("PUT", f"{path}/estimates", self.eve, sent)
        assert get(f"{path}/estimates", self.eve) == sent
        call("POST", f"{path}/close", self.ann)
        terms = {"committed": ["\ufeff \u00ad"], "must_secure": ["\u200b"]}
        saved = save_scenario(path, self.ann, terms)
        for _ in self.before_and_after_a_restart():
            plan = get(f"{path}/results/best?budget=1", self.ann)
            assert plan["secured"] == [{"species": "\u200b", "best_action": "\ufeff \u00ad", "chance": 90}]
            assert get(saved, self.ann)["terms"] == terms


class BeforeExtraSpacesWereIgnored(OnOldData):
    """Each study has both "Fox bait" and "Fox  bait"."""

    build = "19d08b4"

    def test_a_closed_study_keeps_its_replies(self):
        self.check_unchanged(self.old_replies)

    def test_a_veto_goes_to_the_action_that_it_spells_or_is_refused(self):
        path = self.paths["Closed"]
        for vetoed in (["Fox bait"], ["Fox bait", "Fox  bait"]):
            saved = save_scenario(path, self.ann, {"ruled_out": vetoed})
            assert get(saved, self.ann)["terms"] == {"ruled_out": vetoed}
            assert get(f"{saved}/best?budget=20", self.ann)["actions"] == []
        vague = {"title": "What if", "ruled_out": ["fox bait"]}
        assert refusal("POST", f"{path}/scenarios", self.ann, vague) == "400 ambiguous_name ruled_out[0]"

    def test_a_figure_goes_to_the_action_that_it_spells(self):
        path = self.paths["Open"]
        typed = {"species": "Bilby", "baseline": 20, "actions": {"Fox bait": 90}}
        filled = {**typed, "actions": {"Fox bait": 90, "Fox  bait": 20}}
        assert get(f"{path}/estimates", self.eve)["estimates"] == [typed]
        assert read_back(path, self.eve, [typed]) == [typed]
        assert read_back(path, self.eve, [{**typed, "others_no_effect": True}]) == [filled]
        assert read_back(path, self.eve, [filled]) == [filled]


class BeforeChancesBrokeTies(OnOldData):
    """Plans didn't yet warn of skips, and a blank braille cell or the dot on an i could tell two names
    apart. Each closed study has a scenario."""

    build = "1e1527d"

    def check_only_warnings_are_new(self):
        """Only the plans of the study "Skips" have anything to warn of."""
        plans = [path for path in self.old_replies if path.startswith(self.paths["Skips"]) and "/best" in path]
        self.check_unchanged(path for path in self.old_replies if path not in plans)
        for path in plans:
            shown = call_for_text("GET", path, self.ann)
            assert re.sub(r',"actions_not_estimated":\[.*?\]', "", shown) == self.old_replies[path], path

    def test_closed_studies_and_saved_scenarios_keep_their_figures(self):
        self.check_only_warnings_are_new()

    def test_only_a_new_scenario_breaks_a_tie_by_chances(self):
        path = self.paths["Tie"]
        assert get(f"{path}/results/best?budget=1000", self.ann)["actions"] == ["Bait"]
        assert get(f"{save_scenario(path, self.ann)}/best?budget=1000", self.ann)["actions"] == ["Fence"]
        self.check_only_warnings_are_new()

    def test_a_closed_study_and_its_saved_scenario_warn_of_skips(self):
        path = self.paths["Skips"]
        shown = warnings(f"{path}/results/best?budget=20", self.ann)
        assert shown == {"Wren": ["Bait"], "Quoll": ["Bait", "Burn"], "Skink": ["Burn"]}
        [saved] = get(f"{path}/scenarios", self.ann)["scenarios"]
        shown = warnings(f"{path}/scenarios/{saved['id']}/best?budget=20", self.ann)
        assert shown == {"Wren": ["Bait"], "Quoll": ["Bait"]}

    def test_species_that_now_match_have_to_be_spelled_exactly(self):
        path = self.paths["Braille"]
        both = [{"species": name, "baseline": own, "actions": {}} for name, own in [("Bilby", 20), ("Bilby\u2800", 30)]]
        assert read_back(path, self.eve, both) == both
        vague = {"estimates": [{"species": "bilby", "baseline": 40}]}
        assert refusal("PUT", f"{path}/estimates", self.eve, vague) == "400 ambiguous_name estimates[0].species"
        assert get(f"{path}/estimates", self.eve)["estimates"] == both

    def test_species_that_now_match_both_count_in_a_scenario(self):
        path = self.paths["Deer"]
        terms = {"ruled_out": ["İzleme"], "must_secure": ["Kızıl geyik", "KIZIL GEYİK"]}
        shown = get(save_scenario(path, self.ann, terms), self.ann)
        assert shown["terms"] == terms
        assert shown["packages"] == [{"cost": 20, "actions": ["izleme"], "species_secured": 2}]
        vague = {"title": "What if", "must_secure": ["kızıl geyik"]}
        assert refusal("POST", f"{path}/scenarios", self.ann, vague) == "400 ambiguous_name must_secure[0]"


unittest.main()
