// A scenario's reports. They have the shapes of the study's own, with a few more fields.
part of reports

pub data ScenarioSummary is Json { title: Text, terms: Terms, results: Flat<Summary> }

pub fn scenario_summary(study: Study, results: Results, scenario: Scenario) -> ScenarioSummary {
  revised = scenario.terms.applied_to(study)
  shown = Summary {
    closed_at: results.closed_at,
    experts: results.experts,
    secure_at: revised.secure_at,
    packages: steps_of(revised, scenario.choices),
    cannot_be_secured: out_of_scenarios_reach(revised, results, scenario.best_chances),
    not_estimated: not_estimated(revised, results),
  }

  ScenarioSummary { title: scenario.title, terms: scenario.terms, results: Flat(shown) }
}

fn out_of_scenarios_reach(
  study: Study,
  results: Results,
  best_chances: [Points?],
) -> List<OutOfReach> {
  var listed = List<OutOfReach>()
  for at, species in study.species {
    pooled = results.species[at] else continue
    best_chance = best_chances[at] else panic("an estimated species has a best chance")
    if best_chance.units < study.secure_at * 100 {
      actions_not_estimated = action_names(study, securing.skipped_actions(pooled))
      listed.push(OutOfReach { species, best_chance, actions_not_estimated })
    }
  }

  listed
}

// `gained` and `given_up` compare it with the study's own plan for the same budget.
pub data ScenarioPlan is Json { plan: Flat<Plan>, gained: List<Text>, given_up: List<Text> }

// Fails if no allowed package fits the budget.
pub fn scenario_plan(
  study: Study,
  results: Results,
  scenario: Scenario,
  budget: Budget,
) -> ScenarioPlan {
  cheapest = scenario.choices[0].cost
  if budget < cheapest {
    fail error.conflict("The cheapest allowed package costs {cheapest}.", code: "over_budget")
  }

  // A scenario counts harm, whichever rule its study was closed under.
  revised = Results { ..results, choices: scenario.choices, rule: :gain_less_loss }
  shown = plan(scenario.terms.applied_to(study), revised, budget)
  own = plan(study, results, budget)
  gained = secured_only_by(shown, own)
  given_up = secured_only_by(own, shown)
  ScenarioPlan { plan: Flat(shown), gained, given_up }
}

// The species that one plan secures and the other doesn't, in the study's order.
fn secured_only_by(one: Plan, other: Plan) -> List<Text> {
  one.secured
    .filter(outcome => not other.secured.any(rival => rival.species == outcome.species))
    .map(outcome => copy outcome.species)
}
