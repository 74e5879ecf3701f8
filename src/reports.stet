// Puts names to a closed study's results, in the shapes that managers are sent.
part report_specs, scenario_reports, scenario_specs

import error
import format { Flat }
import json { Json }
import ./action_sets { Package, includes, is_possible }
import ./effects
import ./means { Mean, Points, is_rounded_down, is_sum, shows_chance }
import ./pooling { Pooled }
import ./reach { is_attainable }
import ./results { Results }
import ./scenario { Scenario }
import ./search { Choice }
import ./securing { Credit, Rule, is_credit, is_secured }
import ./study { Budget, Level, Study, max_actions }
import ./terms { Terms }

pub data Summary is Json {
  closed_at: Moment,
  experts: Int,
  secure_at: Int,
  packages: List<Step>,
  cannot_be_secured: List<OutOfReach>,
  not_estimated: List<Text>,  // Nothing is known about these, so they aren't called lost.
}

// The best package for any budget from its cost up to, but not including, the next one's.
pub data Step { cost: Int, actions: List<Text>, species_secured: Int }

pub data OutOfReach { species: Text, best_chance: Points, actions_not_estimated: List<Text> }

pub fn summary(study: Study, results: Results) -> Summary {
  claim result.closed_at == results.closed_at and result.experts == results.experts
  claim result.secure_at == study.secure_at
  claim are_steps(result.packages, study, results.choices)
  claim if results.fits(study) {
    are_out_of_reach(result.cannot_be_secured, study, results, end: study.species.size)
  }

  claim result.not_estimated == unknown_species(study, results.species)

  // No species is given up on beside a chance that would be enough.
  claim every lost in result.cannot_be_secured { lost.best_chance.units < study.secure_at * 100 }

  var cannot_be_secured = List<OutOfReach>()
  for at, species in study.species {
    invariant if results.fits(study) {
      are_out_of_reach(cannot_be_secured, study, results, end: at)
    }

    pooled = results.species[at] else continue
    if out_of_reach(study, species, pooled) is some(lost) { cannot_be_secured.push(lost) }
  }

  Summary {
    closed_at: results.closed_at,
    experts: results.experts,
    secure_at: study.secure_at,
    packages: steps_of(study, results.choices),
    cannot_be_secured,
    not_estimated: not_estimated(study, results.species),
  }
}

fn steps_of(study: Study, choices: [Choice]) -> List<Step> {
  claim are_steps(result, study, choices)

  choices.map(choice => Step {
    cost: choice.cost,
    actions: actions_in(study, choice.package),
    species_secured: choice.secured,
  })
}

// Returns none if some package secures the species.
fn out_of_reach(study: Study, species: Str, pooled: Pooled) -> OutOfReach? {
  claim if pooled.improvements.size == study.actions.size {
    every rule: Rule { (result is none) == can_be_secured(study, pooled, rule) }
  }

  claim if result is some(lost) { lost.species == species and lost.describes(study, pooled) }

  prove every rule: Rule {
    if pooled.improvements.size == study.actions.size {
      can_be_secured(study, pooled, rule) == reach.is_in_reach(pooled, study.secure_at)
    }
  } by {
    reach_is_the_same_under_each_rule(study, pooled, rule)
  }

  highest = reach.highest_chance(pooled)
  if highest.reaches(study.secure_at) { return none }
  best_chance = highest.as_chance()
  skipped = effects.skipped_actions(pooled)
  OutOfReach { species, best_chance, actions_not_estimated: actions_in(study, skipped) }
}

// The best package at one budget, and what it does for each species.
pub data Plan is Json {
  cost: Int,
  actions: List<Text>,
  secured: List<Outcome>,
  not_secured: List<Outcome>,
  not_estimated: List<Text>,
}

pub data Outcome {
  species: Text,
  best_action: Text?,  // It's null if no action helps.

  // It's left out if no action harms. A `Text?` would be null here, as `best_action` is, but a
  // `Text??` is left out when it's none. So it's either none or `some(some(name))`.
  harmed_by: Text??,

  chance: Points,
  actions_not_estimated: List<Text> = [],  // Of the package's. It's left out if it's empty.
}

pub Outcome is Json {
  writes_null = true
  omits_defaults = true
}

pub fn plan(study: Study, results: Results, budget: Budget) -> Plan {
  spec species = results.species
  spec rule = results.rule
  claim result.cost <= budget
  claim if results.fits(study) {
    any choice in results.choices {
      search.is_best_within(choice.package, budget, study.actions, species, study.secure_at, rule)
        and result.describes(study, species, rule, choice.package)
        and result.cost == choice.cost
        and result.secured.size == choice.secured
    }
  }

  // A manager who pays for the actions that are named spends just what's reported.
  claim if results.fits(study) and study.has_distinct_names() {
    result.cost == price_of(study, result.actions)
  }

  claim result.lists_each_species_once(study) and result.is_split_at(study.secure_at)

  // This shows that true results never reach the panic.
  prove if results.fits(study) {
    any choice in results.choices { choice.cost <= budget }
  }

  best = search.best_within(results.choices, budget) else panic("a study has a free package")
  plan_of(best, study, results.species, results.rule)
}

// What one package does for each species, whether it was chosen for a study or for a scenario.
fn plan_of(choice: Choice, study: Study, species: [Pooled?], rule: Rule) -> Plan {
  spec level = study.secure_at
  claim result.cost == choice.cost and result.describes(study, species, rule, choice.package)
  claim if species.size == study.species.size {
    result.secured.size == search.exact_count(species, level, choice.package, rule)
  }

  claim if study.has_distinct_names() {
    price_of(study, result.actions) == search.exact_cost(study.actions, choice.package)
  }

  claim result.lists_each_species_once(study) and result.is_split_at(level)

  package = choice.package
  var secured = List<Outcome>(), not_secured = List<Outcome>()
  for at, name in study.species {
    invariant are_outcomes(secured, study, species, rule, package, are_secured: true, end: at)
    invariant are_outcomes(not_secured, study, species, rule, package, are_secured: false, end: at)
    invariant at <= species.size
      and secured.size == search.exact_count(species[..at], level, package, rule)
    invariant every listed: Text {
      times_named(secured, listed)
          + times_named(not_secured, listed)
          + times_unknown(study, species, listed, end: at)
        == study.species[..at].count(each => each == listed)
    }

    pooled = species[at] else continue
    credit = securing.credit(pooled, package, rule)
    outcome = Outcome {
      species: name,
      best_action: credit.action.map(action => copy study.actions[action].name),
      harmed_by: credit.harmed_by.map(action => some(copy study.actions[action].name)),
      chance: credit.chance.as_chance(),
      actions_not_estimated: warning_of_skips(study, pooled, package, rule),
    }

    prove outcome.describes(study, species, rule, at, package)
    if credit.chance.reaches(study.secure_at) {
      secured.push(outcome)
    } else {
      not_secured.push(outcome)
    }
  }

  Plan {
    cost: choice.cost,
    actions: actions_in(study, package),
    secured,
    not_secured,
    not_estimated: not_estimated(study, species),
  }
}

// A study that was closed under the old rule keeps its own plans exactly as they were.
fn warning_of_skips(study: Study, pooled: Pooled, package: Package, rule: Rule) -> List<Text> {
  claim is_warning(result, study, pooled, package, rule)

  if rule == :best_action_only { return [] }
  actions_in(study, action_sets.intersection(package, effects.skipped_actions(pooled)))
}

// The pooled figures that the packages rest on. What nobody estimated is left out.
pub data Evidence is Json { species: List<SpeciesFigures> }
pub data SpeciesFigures { name: Text, experts: Int, baseline: Points, actions: List<ActionFigures> }
pub data ActionFigures { name: Text, experts: Int, improvement: Points, chance: Points }

pub fn evidence(study: Study, results: Results) -> Evidence {
  claim are_species_figures(result.species, study, results, end: study.species.size)

  var species = List<SpeciesFigures>()
  for at, name in study.species {
    pooled = results.species[at] else continue
    species.push(SpeciesFigures {
      name,
      experts: pooled.baseline.count,
      baseline: pooled.baseline.points(),
      actions: action_figures(study, pooled),
    })
  }

  Evidence { species }
}

fn action_figures(study: Study, pooled: Pooled) -> List<ActionFigures> {
  claim are_action_figures(result, study, pooled, end: study.actions.size)

  var figures = List<ActionFigures>()
  for at, action in study.actions {
    invariant are_action_figures(figures, study, pooled, end: at)

    improvement = pooled.improvements[at] else continue
    figures.push(ActionFigures {
      name: action.name,
      experts: improvement.count,
      improvement: improvement.points(),
      chance: pooled.baseline.plus(improvement).as_chance(),
    })
  }

  figures
}

fn not_estimated(study: Study, species: [Pooled?]) -> List<Text> {
  claim result == unknown_species(study, species)
  claim every name: Text {
    result.count_of(name) == times_unknown(study, species, name, end: study.species.size)
  }

  var names = List<Text>()
  for at, name in study.species {
    if species[at] is none { names.push(name) }
  }

  names
}

fn actions_in(study: Study, package: Package) -> List<Text> {
  claim result == names_in(study, package)
  claim if study.has_distinct_names() {
    price_of(study, result) == search.exact_cost(study.actions, package)
  }

  var names = List<Text>()
  for at, action in study.actions {
    invariant if study.has_distinct_names() {
      every other, each in study.actions {
        names.has(each.name) == (other < at and includes(package, other))
      }
    }

    if includes(package, at) { names.push(action.name) }
  }

  names
}
