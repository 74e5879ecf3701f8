// These tests break each rule in `State.rules` on purpose. The routes never do, so nothing else
// would notice if a rule were weakened or removed.
import ./names { Name }
import ./sheet { Estimate }
import ./study { Action }
import ./terms { Terms }

fn study_row(id: Str, title: Name) -> Private<Study> {
  actions: List<Action> = [Action { name: "Fencing", cost: 1 }]
  Private(id, Study { title, secure_at: 70, actions, species: ["Bilby"] })
}

fn sheet_row(owner: Str, baseline: sheet.Percent) -> Private<Sheet> {
  Private(owner, Sheet { estimates: [Estimate { baseline, with_action: [none] }] })
}

// Ann owns it, Max manages it too, and Eve and Fay are its experts. Only Eve has estimated.
fn open_study() -> State {
  var state = State {}
  state.studies.insert("s", study_row("s", "Desert"))
  state.seats.insert(("s", "ann"), :owner)
  state.seats.insert(("s", "max"), :manager)
  for expert in ["eve", "fay"] { state.seats.insert(("s", expert), :expert) }
  state.sheets.insert(("s", "eve"), sheet_row("eve", 10))
  state
}

// Returns whether the rules let `user_id` make this edit.
fn is_allowed(before: State, user_id: Str, make_edit: fn(edit State)) -> Bool {
  var after = copy before, tx = saved_state.fake_tx(user_id, Moment.epoch())
  make_edit(edit after)
  saved_state.run_rules(before, after, edit tx)
  tx.broken_rule is none
}

test "a study is never edited" {
  expect is_allowed(open_study(), "ann", state => state.studies.put("t", study_row("t", "Coast")))
  expect not is_allowed(
    open_study(),
    "ann",
    state => state.studies.put("s", study_row("s", "Coast")),
  )
}

test "only a study's managers choose who takes part" {
  user = each("ann", "max", "eve", "stranger")
  is_manager = user == "ann" or user == "max"
  expect is_allowed(open_study(), user, state => state.seats.put(("s", "bo"), :expert))
    == is_manager
  expect is_allowed(open_study(), user, state => state.seats.remove(("s", "fay"))) == is_manager
}

test "a study keeps its owner, and a seat keeps its role" {
  before = open_study()
  user = each("ann", "max")
  expect not is_allowed(before, user, state => state.seats.remove(("s", "ann")))
  expect not is_allowed(before, user, state => state.seats.put(("s", "bo"), :owner))
  for (member, held) in [("ann", Role.owner), ("max", Role.manager), ("fay", Role.expert)] {
    for role in Role.all {
      expect is_allowed(before, user, state => state.seats.put(("s", member), role))
        == (role == held)
    }
  }
}

fn add_experts(edit state: State, count: Int) {
  for number in 0..count { state.seats.insert(("s", "{number}"), :expert) }
}

test "a study has at most 100 people" {
  expect is_allowed(open_study(), "ann", state => add_experts(edit state, 96))
  expect not is_allowed(open_study(), "ann", state => add_experts(edit state, 97))
}

test "only an expert changes their estimates" {
  user = each("ann", "max", "eve", "fay", "stranger")
  before = open_study()
  key = ("s", "eve")
  is_eve = user == "eve"
  expect is_allowed(before, user, state => state.sheets.put(key, sheet_row("eve", 20))) == is_eve
  expect is_allowed(before, user, state => state.sheets.remove(key)) == is_eve
}

test "estimates are owned by their expert, who has a seat" {
  before = open_study()
  expect not is_allowed(
    before,
    "eve",
    state => state.sheets.put(("s", "eve"), sheet_row("ann", 20)),
  )
  expect not is_allowed(
    before,
    "ann",
    state => state.sheets.put(("s", "ann"), sheet_row("ann", 20)),
  )
}

test "an expert's estimates go with their seat" {
  expect not is_allowed(open_study(), "ann", state => state.seats.remove(("s", "eve")))
  expect is_allowed(open_study(), "ann", state => {
    state.seats.remove(("s", "eve"))
    state.sheets.remove(("s", "eve"))
  })
}

fn close(edit state: State, experts: Int = 1) {
  results = Results { closed_at: Moment.epoch(), experts, species: [], choices: [] }
  state.results.put("s", Private("s", results))
}

test "only a study's managers close it" {
  user = each("ann", "max", "eve", "stranger")
  expect is_allowed(open_study(), user, state => close(edit state))
    == (user == "ann" or user == "max")
}

test "a closed study's estimates and results never change" {
  var closed = open_study()
  close(edit closed)
  expect not is_allowed(closed, "ann", state => close(edit state, experts: 2))
  expect not is_allowed(closed, "ann", state => state.results.remove("s"))
  expect not is_allowed(
    closed,
    "eve",
    state => state.sheets.put(("s", "eve"), sheet_row("eve", 20)),
  )
  expect not is_allowed(closed, "eve", state => state.sheets.remove(("s", "eve")))
  expect not is_allowed(
    closed,
    "fay",
    state => state.sheets.put(("s", "fay"), sheet_row("fay", 20)),
  )
}

test "only its owner deletes a study, and all of it goes" {
  var before = open_study()
  if each(true, false) { close(edit before) }
  user = each("ann", "max", "eve", "stranger")
  expect is_allowed(before, user, state => state.remove_study("s")) == (user == "ann")
  expect not is_allowed(before, user, state => state.studies.remove("s"))
}

fn put_scenario(edit state: State, id: Str, title: Name = "What if") {
  saved = Scenario { title, terms: Terms {}, choices: [], best_chances: [] }
  state.scenarios.put(("s", id), Private("s", saved))
}

fn closed_with_scenario() -> State {
  var state = open_study()
  close(edit state)
  put_scenario(edit state, "first")
  state
}

test "only a study's managers save or delete its scenarios, and only once it's closed" {
  user = each("ann", "max", "eve", "stranger")
  is_manager = user == "ann" or user == "max"
  before = closed_with_scenario()
  expect is_allowed(before, user, state => put_scenario(edit state, "second")) == is_manager
  expect is_allowed(before, user, state => state.scenarios.remove(("s", "first"))) == is_manager
  expect not is_allowed(open_study(), user, state => put_scenario(edit state, "first"))
}

test "a scenario is never edited, and goes with its study" {
  before = closed_with_scenario()
  expect not is_allowed(before, "ann", state => put_scenario(edit state, "first", title: "Edited"))
  expect is_allowed(before, "ann", state => state.remove_study("s"))
  expect not is_allowed(before, "ann", state => {
    state.remove_study("s")
    state.scenarios = copy before.scenarios
  })
}

test "a study has at most 20 scenarios" {
  more = each(19, 20)
  expect is_allowed(closed_with_scenario(), "ann", state => {
    for number in 0..more { put_scenario(edit state, "{number}") }
  }) == (more == 19)
}
