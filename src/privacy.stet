// Proves that no GET gives away anything of someone else's estimates. Nothing calls this code.
import error
import server/http { SignedIn }
import server/members { Members }
import server/private_rows { Private }
import ./closing
import ./estimates
import ./people
import ./planning
import ./reports
import ./results { Results, work_out }
import ./scenario { Scenario }
import ./sheet { Sheet }
import ./state { State }
import ./studies
import ./study { Budget, Study }

// Every GET route that reads the stored data, with its inputs. Add a case for each new one.
pub type Get =
  | studies(studies.Wanted)
  | study(id: Text)
  | people(id: Text)
  | estimates(id: Text)
  | summary(id: Text)
  | plan(id: Text, budget: Budget)
  | evidence(id: Text)
  | scenarios(id: Text)
  | scenario_summary(id: Text, scenario_id: Text)
  | scenario_plan(id: Text, scenario_id: Text, budget: Budget)

type Answer =
  | studies(studies.Listing)
  | study(studies.StudyReply)
  | people(people.People)
  | estimates(estimates.Estimates)
  | summary(reports.Summary)
  | plan(reports.Plan)
  | evidence(reports.Evidence)
  | scenarios(planning.Listing)
  | scenario_summary(reports.ScenarioSummary)
  | scenario_plan(reports.ScenarioPlan)
  | refused(error.Error)

fn answer(state: State, everyone: Members, caller: SignedIn<Text>, get: Get) -> Answer {
  match get {
    :studies(wanted) => :studies(studies.list_reply(state, caller, wanted))
    :study(id) => :study(studies.show_reply(state, everyone, caller, id))
    :people(id) => :people(people.list_reply(state, everyone, caller, id))
    :estimates(id) => :estimates(estimates.show_reply(state, caller, id))
    :summary(id) => :summary(closing.summary_reply(state, caller, id))
    :plan(id, budget) => :plan(closing.plan_reply(state, caller, id, budget))
    :evidence(id) => :evidence(closing.evidence_reply(state, caller, id))
    :scenarios(id) => :scenarios(planning.list_reply(state, caller, id))
    :scenario_summary(id, scenario_id) =>
      :scenario_summary(planning.summary_reply(state, caller, id, scenario_id))
    :scenario_plan(id, scenario_id, budget) =>
      :scenario_plan(planning.plan_reply(state, caller, id, scenario_id, budget))
  }
}

// Replacing what's in an expert's sheet makes no difference to anyone else's reply or refusal,
// whether the study is open or closed. Managers may know who has sent one, so that stays as it is.
pub fn a_sheet_changes_no_one_elses_reply(
  edit state: State,
  everyone: Members,
  caller: SignedIn<Text>,
  get: Get,
  study_id: Str,
  expert_id: Str,
  other_sheet: Sheet,
) -> ProofOnly<Bool> fails nothing {
  claim result

  if caller.id == expert_id or not state.sheets.has((study_id, expert_id)) {
    return proof_only(true)
  }

  before = answer(state, everyone, caller, get) catch refusal { Answer.refused(refusal) }
  state.sheets.put((study_id, expert_id), Private(expert_id, other_sheet))
  after = answer(state, everyone, caller, get) catch refusal { Answer.refused(refusal) }
  proof_only(identical(before, after))
}

// Nor does replacing a closed study's results, for anyone but its managers. An expert who learned a
// pooled figure could take their own away from it.
pub fn results_change_only_managers_replies(
  edit state: State,
  everyone: Members,
  caller: SignedIn<Text>,
  get: Get,
  study_id: Str,
  other_results: Results,
) -> ProofOnly<Bool> fails nothing {
  claim result

  is_manager = state.seats.get((study_id, caller.id)) is some(:owner | :manager)
  if is_manager or not state.results.has(study_id) { return proof_only(true) }
  before = answer(state, everyone, caller, get) catch refusal { Answer.refused(refusal) }
  state.results.put(study_id, Private(study_id, other_results))
  after = answer(state, everyone, caller, get) catch refusal { Answer.refused(refusal) }

  // There are too many routes to prove all at once.
  prove if get is :studies(_) | :study(_) | :people(_) | :estimates(_) { identical(before, after) }
  prove if get is :summary(_) | :plan(_, _) | :evidence(_) { identical(before, after) }
  prove if get is :scenarios(_) { identical(before, after) }
  prove if get is :scenario_summary(_, _) { identical(before, after) }
  prove if get is :scenario_plan(_, _, _) { identical(before, after) }
  proof_only(identical(before, after))
}

// Nor does adding or replacing one of its scenarios, which are made from those results.
pub fn a_scenario_changes_only_managers_replies(
  edit state: State,
  everyone: Members,
  caller: SignedIn<Text>,
  get: Get,
  study_id: Str,
  scenario_id: Str,
  other_scenario: Scenario,
) -> ProofOnly<Bool> fails nothing {
  claim result

  if state.seats.get((study_id, caller.id)) is some(:owner | :manager) { return proof_only(true) }
  before = answer(state, everyone, caller, get) catch refusal { Answer.refused(refusal) }
  spec earlier = state.scenarios
  state.scenarios.put((study_id, scenario_id), Private(study_id, other_scenario))
  prove every id: Text {
    if id != study_id {
      identical(earlier.keys_in(:under(id)), state.scenarios.keys_in(:under(id)))
    }
  } by {
    same_members_sorted(
      earlier.keys_in(:under(id)),
      state.scenarios.keys_in(:under(id)),
      (a, b) => a < b,
    )
  }

  after = answer(state, everyone, caller, get) catch refusal { Answer.refused(refusal) }

  // There are too many routes to prove all at once.
  prove if get is :studies(_) | :study(_) | :people(_) | :estimates(_) { identical(before, after) }
  prove if get is :summary(_) | :plan(_, _) | :evidence(_) { identical(before, after) }
  prove if get is :scenarios(_) { identical(before, after) }
  prove if get is :scenario_summary(_, _) { identical(before, after) }
  prove if get is :scenario_plan(_, _, _) { identical(before, after) }
  proof_only(identical(before, after))
}

// Two panels of one size, whose estimates pool to the same figures, leave just the same results. So
// there's nothing else in them for a manager to learn.
pub fn results_keep_only_pooled_figures(
  study: Study,
  panel: [Sheet],
  other_panel: [Sheet],
  now: Moment,
) -> ProofOnly<Bool> {
  claim result

  (saved, other) = (work_out(study, panel, now), work_out(study, other_panel, now))
  prove if saved.is_pooled_from(study, other_panel) { saved.species == other.species }
  proof_only(not saved.is_pooled_from(study, other_panel) or identical(saved, other))
}
