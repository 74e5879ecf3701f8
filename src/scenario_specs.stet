// What a scenario's reports should say, for the claims in scenario_reports.stet. None of this runs.
// `revised` is the study with the scenario's terms applied.
part of reports

// ## The terms, as a manager would check them

spec fn meets_terms(actions: [Text], terms: Terms) -> Bool {
  (every name in terms.committed else [] { actions.has(name) })
    and (every name in terms.ruled_out else [] { not actions.has(name) })
    and every pair in terms.not_together else [] {
      not (actions.has(pair[0]) and actions.has(pair[1]))
    }
}

spec fn Plan.keeps(self, terms: Terms) -> Bool {
  meets_terms(@actions, terms) and every name in terms.must_secure else [] {
    any outcome in @secured { outcome.species == name }
  }
}

proof fn names_tell_the_package(study: Study, package: Package) {
  require study.has_distinct_names()

  spec names = names_in(study, package)
  claim every at, action in study.actions { names.has(action.name) == includes(package, at) }
  claim every name in names {
    any action in study.actions { action.name == name }
  }

  claim price_of(study, names) == search.exact_cost(study.actions, package)
}

proof fn allowed_names_meet_the_terms(
  terms: Terms,
  revised: Study,
  species: [Pooled?],
  package: Package,
) {
  require revised.has_distinct_names(), terms.require_only_known_names(revised)
  require terms.allow(package, revised, species)
  claim meets_terms(names_in(revised, package), terms)

  names_tell_the_package(revised, package)
}

proof fn an_allowed_plan_keeps_the_terms(
  shown: Plan,
  terms: Terms,
  revised: Study,
  species: [Pooled?],
  package: Package,
) {
  require shown.describes(revised, species, :gain_less_loss, package)
  require terms.require_only_known_names(revised), terms.allow(package, revised, species)
  require revised.has_distinct_names()
  claim shown.keeps(terms)
  claim price_of(revised, shown.actions) == search.exact_cost(revised.actions, package)

  names_tell_the_package(revised, package)
  prove every at, name in revised.species {
    if (terms.must_secure else []).has(name) {
      any outcome in shown.secured {
        outcome.describes(revised, species, :gain_less_loss, at, package)
      }
    }
  }
}

// ## The summary

spec fn can_secure(scenario: Scenario, pooled: Pooled, revised: Study, species: [Pooled?]) -> Bool {
  any package: Package {
    scenario.terms.allow(package, revised, species)
      and is_secured(pooled, revised.secure_at, package, :gain_less_loss)
  }
}

proof fn the_best_chance_decides(
  scenario: Scenario,
  best: Points,
  pooled: Pooled,
  revised: Study,
  species: [Pooled?],
) {
  claim if scenario.is_best_chance(best, pooled, revised, species) {
    can_secure(scenario, pooled, revised, species) == (best.units >= revised.secure_at * 100)
  }

  prove every package: Package {
    (securing.shown_chance(pooled, package) >= revised.secure_at * 100)
      == is_secured(pooled, revised.secure_at, package, :gain_less_loss)
  } by {
    securing.shown_chance_decides(pooled, package, revised.secure_at)
  }
}

// Whether there's one item, in order, for each estimated species that no allowed package secures.
spec fn are_beyond(
  listed: [OutOfReach],
  scenario: Scenario,
  revised: Study,
  results: Results,
  end: Int,
) -> Bool {
  species = range_list(0, end).filter(at => {
    pooled_at(results.species, at) is some(pooled)
      and not can_secure(scenario, pooled, revised, results.species)
  })

  listed.size == species.size and every at, lost in listed {
    revised.species.get(species[at]) == lost.species
      and pooled_at(results.species, species[at]) is some(pooled)
      and scenario.is_best_chance(lost.best_chance, pooled, revised, results.species)
      and lost.actions_not_estimated == skipped_names(revised, pooled)
  }
}

// ## One budget's plan

spec fn names_only_in(one: Plan, other: Plan) -> [Text] {
  one.secured
    .filter(outcome => times_named(other.secured, outcome.species) == 0)
    .map(outcome => outcome.species)
}
