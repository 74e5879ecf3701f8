// The routes by which managers save scenarios on a closed study, and read them.
import error
import format { Flat }
import json { Json }
import server/http { Created, Reply, Request, Response, SignedIn }
import server/private_rows { Private }
import server/saved_state { Tx }
import server/verbs { Verbs }
import ./access
import ./closing { Spending, closed_study, may_see_results }
import ./names { Name, NewName }
import ./reports { ScenarioPlan, ScenarioSummary }
import ./scenario { Draft, work_out }
import ./state { State, database, inside }
import ./study { Budget }
import ./terms { Terms }

pub fn add_routes(edit router: http.Router<Text>) {
  // The longest terms are 100 KB, or six times that if their names are sent as JSON escapes. On the
  // largest study, they take up to twice as long as closing it.
  router.with(http.Options { max_body: 1 << 20, cpu: 2s }, group => {
    group.write("POST /studies/:id/scenarios", create)
  })

  router.read("GET /studies/:id/scenarios", list)
  router.read("GET /studies/:id/scenarios/:scenario", show_summary)
  router.read("GET /studies/:id/scenarios/:scenario/best", show_plan)
  router.write("DELETE /studies/:id/scenarios/:scenario", delete)
}

data NewScenario is Json { title: NewName, terms: Flat<Terms> }
data CreatedScenario is Json { id: Text }

type Attempt = drafted(Draft) | refused(error.Error)

// The search comes before the change, so that other writers don't wait for it. Its refusal is held
// back until then, so that a retry gets its first reply whatever has happened since.
fn create(caller: SignedIn<Text>, request: Request, id: Str, new: NewScenario) -> Response {
  attempt = database.read(
    request,
    state => Attempt.drafted(draft_for(state, caller, id, new)),
  ) catch refusal {
    Attempt.refused(refusal)
  }

  database.write(request, caller, (state, tx) => match attempt {
    :drafted(draft) =>
      Created(CreatedScenario { id: save(edit state, edit tx, id, draft) }).respond()
    :refused(refusal) => fail refusal
  })
}

fn draft_for(state: State, caller: SignedIn<Text>, id: Str, new: NewScenario) -> Draft {
  claim if succeeds {
    may_see_results(state, caller.id, id)
      and closed_study(state, id) is some((study, saved))
      and identical(result, work_out(Name(new.title), new.terms.value, study, saved.species))
  }

  viewer = access.viewer_for(state, caller, id)
  species = access.read_results(state, viewer).species
  work_out(Name(new.title), new.terms.value, access.read_study(state, viewer), species)
}

// Whether nothing has changed but one scenario.
spec fn has_the_same_except(after: State, before: State, key: (Text, Text)) -> Bool {
  identical(after, State { ..before, scenarios: after.scenarios })
    and after.scenarios.differs_only_at(before.scenarios, key)
}

// Returns the new scenario's id. Its study, or its author's seat, may have gone during the search.
fn save(edit state: State, edit tx: Tx, id: Str, draft: Draft) -> Text {
  claim succeeds == may_see_results(old state, old tx.user_id, id)
  claim if succeeds {
    (old state).scenarios.row((id, result)) is none
      and inside(state.scenarios.row((id, result))) is some(kept)
      and identical(kept, draft.scenario)
      and has_the_same_except(state, old state, (id, result))
  }

  viewer = access.writer_for(state, tx, id)
  species = access.read_results(state, viewer).species
  if draft.species != species or draft.study != access.read_study(state, viewer) {
    panic("a closed study never changes")
  }

  scenario_id = tx.new_id()
  state.scenarios.insert((id, scenario_id), Private(id, draft.scenario))
  scenario_id
}

pub data Listed is Json { id: Text, title: Text }
pub data Listing is Json { scenarios: List<Listed> }

fn list(caller: SignedIn<Text>, request: Request, id: Str) -> Listing {
  database.read(request, state => list_reply(state, caller, id))
}

pub fn list_reply(state: State, caller: SignedIn<Text>, id: Str) -> Listing {
  spec keys = state.scenarios.keys_in(:under(id))
  claim succeeds == may_see_results(state, caller.id, id)
  claim if succeeds {
    result.scenarios.size == keys.size and every at, listed in result.scenarios {
      listed.id == keys[at].1 and inside(state.scenarios.row(keys[at]))?.title == listed.title
    }
  }

  saved = access.read_scenarios(state, access.viewer_for(state, caller, id))
  Listing { scenarios: saved.map(((key, scenario)) => Listed { id: key, title: scenario.title }) }
}

spec fn may_see_scenario(state: State, member_id: Str, id: Str, scenario_id: Str) -> Bool {
  may_see_results(state, member_id, id) and state.scenarios.row((id, scenario_id)) is not none
}

fn show_summary(
  caller: SignedIn<Text>,
  request: Request,
  id: Str,
  scenario: Str,
) -> ScenarioSummary {
  database.read(request, state => summary_reply(state, caller, id, scenario))
}

pub fn summary_reply(
  state: State,
  caller: SignedIn<Text>,
  id: Str,
  scenario_id: Str,
) -> ScenarioSummary {
  claim succeeds == may_see_scenario(state, caller.id, id, scenario_id)
  claim if succeeds {
    closed_study(state, id) is some((study, saved))
      and inside(state.scenarios.row((id, scenario_id))) is some(scenario)
      and identical(result, reports.scenario_summary(study, saved, scenario))
  }

  viewer = access.viewer_for(state, caller, id)
  reports.scenario_summary(
    access.read_study(state, viewer),
    access.read_results(state, viewer),
    access.read_scenario(state, viewer, scenario_id),
  )
}

fn show_plan(
  caller: SignedIn<Text>,
  request: Request,
  id: Str,
  scenario: Str,
  spending: Spending,
) -> ScenarioPlan {
  database.read(request, state => plan_reply(state, caller, id, scenario, spending.budget))
}

pub fn plan_reply(
  state: State,
  caller: SignedIn<Text>,
  id: Str,
  scenario_id: Str,
  budget: Budget,
) -> ScenarioPlan {
  claim if succeeds {
    may_see_scenario(state, caller.id, id, scenario_id)
      and closed_study(state, id) is some((study, saved))
      and inside(state.scenarios.row((id, scenario_id))) is some(scenario)
      and result == reports.scenario_plan(study, saved, scenario, budget)
  }

  viewer = access.viewer_for(state, caller, id)
  reports.scenario_plan(
    access.read_study(state, viewer),
    access.read_results(state, viewer),
    access.read_scenario(state, viewer, scenario_id),
    budget,
  )
}

fn delete(caller: SignedIn<Text>, request: Request, id: Str, scenario: Str) -> Response {
  database.write(request, caller, (state, tx) => {
    remove(edit state, tx, id, scenario)
    http.empty(204)
  })
}

fn remove(edit state: State, tx: Tx, id: Str, scenario_id: Str) {
  claim succeeds == may_see_scenario(old state, tx.user_id, id, scenario_id)
  claim if succeeds {
    state.scenarios.row((id, scenario_id)) is none
      and has_the_same_except(state, old state, (id, scenario_id))
  }

  _ = access.read_scenario(state, access.writer_for(state, tx, id), scenario_id)
  state.scenarios.remove((id, scenario_id))
}
