// A scenario's reports. They have the shapes of the study's own, with a few more fields.
// `revised` is the study with the scenario's level and costs.
part of reports

pub data ScenarioSummary is Json { title: Text, terms: Terms, results: Flat<Summary> }

pub fn scenario_summary(study: Study, results: Results, scenario: Scenario) -> ScenarioSummary {
  spec revised = scenario.terms.applied_to(study)
  spec listed = result.results.value
  claim result.title == scenario.title and identical(result.terms, scenario.terms)
  claim listed.closed_at == results.closed_at and listed.experts == results.experts
  claim listed.secure_at == revised.secure_at
  claim are_steps(listed.packages, revised, scenario.choices)
  claim if scenario.fits(revised, results.species) {
    are_beyond(listed.cannot_be_secured, scenario, revised, results, end: study.species.size)
  }

  claim listed.not_estimated == unknown_species(study, results.species)

  // Nobody is shown a package that breaks a promise, or has a vetoed action or both of a pair.
  claim if scenario.fits(revised, results.species) and study.has_distinct_names() {
    every step in listed.packages { meets_terms(step.actions, scenario.terms) }
  } by {
    prove every choice in scenario.choices {
      meets_terms(names_in(revised, choice.package), scenario.terms)
    } by {
      allowed_names_meet_the_terms(scenario.terms, revised, results.species, choice.package)
    }
  }

  shown = summary_under(scenario, scenario.terms.applied_to(study), results)
  ScenarioSummary { title: scenario.title, terms: scenario.terms, results: Flat(shown) }
}

fn summary_under(scenario: Scenario, revised: Study, results: Results) -> Summary {
  Summary {
    closed_at: results.closed_at,
    experts: results.experts,
    secure_at: revised.secure_at,
    packages: steps_of(revised, scenario.choices),
    cannot_be_secured: out_of_scenarios_reach(scenario, revised, results),
    not_estimated: not_estimated(revised, results.species),
  }
}

fn out_of_scenarios_reach(
  scenario: Scenario,
  revised: Study,
  results: Results,
) -> List<OutOfReach> {
  claim if scenario.fits(revised, results.species) {
    are_beyond(result, scenario, revised, results, end: revised.species.size)
  }

  var listed = List<OutOfReach>()
  for at, species in revised.species {
    invariant if scenario.fits(revised, results.species) {
      are_beyond(listed, scenario, revised, results, end: at)
    }

    pooled = results.species[at] else continue
    best_chance = scenario.best_chances[at] else panic("an estimated species has a best chance")
    proof the_best_chance_decides(scenario, best_chance, pooled, revised, results.species)
    if best_chance.units < revised.secure_at * 100 {
      actions_not_estimated = actions_in(revised, effects.skipped_actions(pooled))
      listed.push(OutOfReach { species, best_chance, actions_not_estimated })
    }
  }

  listed
}

// `gained` and `given_up` compare it with the study's own plan for the same budget.
pub data ScenarioPlan is Json { plan: Flat<Plan>, gained: List<Text>, given_up: List<Text> }

// Fails if no allowed package fits the budget.
pub fn scenario_plan(
  study: Study,
  results: Results,
  scenario: Scenario,
  budget: Budget,
) -> ScenarioPlan {
  spec revised = scenario.terms.applied_to(study)
  spec is_sound =
    scenario.fits(revised, results.species) and results.species.size == study.species.size
  claim if is_sound {
    succeeds == any package: Package {
      scenario.terms.allow(package, revised, results.species)
        and search.exact_cost(revised.actions, package) <= budget
    }
  }

  claim if is_sound and succeeds {
    any choice in scenario.choices {
      scenario.is_best_within(choice.package, budget, revised, results.species)
        and result.plan.value.describes(revised, results.species, :gain_less_loss, choice.package)
        and result.plan.value.cost == search.exact_cost(revised.actions, choice.package)
    }
  }

  claim if succeeds {
    own_plan = plan(study, results, budget)
    result.gained == names_only_in(result.plan.value, own_plan)
      and result.given_up == names_only_in(own_plan, result.plan.value)
  }

  // Whoever pays for the actions that are named stays within the budget and keeps every term.
  claim if is_sound and succeeds and study.has_distinct_names() {
    price_of(revised, result.plan.value.actions) <= budget
      and result.plan.value.keeps(scenario.terms)
  }

  claim if succeeds {
    result.plan.value.cost <= budget
      and result.plan.value.lists_each_species_once(study)
      and result.plan.value.is_split_at(revised.secure_at)
  }

  best = search.best_within(scenario.choices, budget) else {
    cheapest = scenario.choices[0].cost
    fail error.conflict("The cheapest allowed package costs {cheapest}.", code: "over_budget")
  }

  // A scenario counts harm, whichever rule its study was closed under.
  shown = plan_of(best, scenario.terms.applied_to(study), results.species, :gain_less_loss)
  prove if is_sound {
    scenario.is_best_within(best.package, budget, revised, results.species)
  }

  prove if is_sound and study.has_distinct_names() {
    shown.keeps(scenario.terms) and price_of(revised, shown.actions) <= budget
  } by {
    an_allowed_plan_keeps_the_terms(shown, scenario.terms, revised, results.species, best.package)
  }

  own = plan(study, results, budget)
  gained = secured_only_by(shown, own)
  given_up = secured_only_by(own, shown)
  ScenarioPlan { plan: Flat(shown), gained, given_up }
}

// The species that one plan secures and the other doesn't, in the study's order.
fn secured_only_by(one: Plan, other: Plan) -> List<Text> {
  claim result == names_only_in(one, other)

  one.secured
    .filter(outcome => not other.secured.any(rival => rival.species == outcome.species))
    .map(outcome => copy outcome.species)
}
