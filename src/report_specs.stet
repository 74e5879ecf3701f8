// What a correct report says, for the claims in reports.stet. None of this runs. Where a function
// takes an `end`, it's about the species or actions before that position, so a loop can use it too.
part of reports

// ## Names

spec fn names_in(study: Study, package: Package) -> [Text] {
  range_list(0, study.actions.size)
    .filter(at => includes(package, at))
    .map(at => study.actions[at].name)
}

// What a manager would pay, who looked these names up in the study.
spec fn price_of(study: Study, names: [Text]) -> Int {
  study.actions.sum(action => if names.has(action.name) { action.cost } else { 0 })
}

spec fn pooled_at(species: [Pooled?], at: Int) -> Pooled? { try species.get(at) }

spec fn unknown_species(study: Study, species: [Pooled?]) -> [Text] {
  range_list(0, study.species.size)
    .filter(at => pooled_at(species, at) is none)
    .map(at => study.species[at])
}

spec fn times_unknown(study: Study, species: [Pooled?], name: Text, end: Int) -> Int {
  range_list(0, end).count(at => pooled_at(species, at) is none and study.species.get(at) == name)
}

// ## The summary

spec fn are_steps(steps: [Step], study: Study, choices: [Choice]) -> Bool {
  steps.size == choices.size and every at, step in steps {
    step.cost == choices[at].cost
      and step.actions == names_in(study, choices[at].package)
      and step.species_secured == choices[at].secured
  }
}

spec fn can_be_secured(study: Study, pooled: Pooled, rule: Rule) -> Bool {
  any package: Package {
    is_possible(study.actions, package) and is_secured(pooled, study.secure_at, package, rule)
  }
}

proof fn reach_is_the_same_under_each_rule(study: Study, pooled: Pooled, rule: Rule) {
  require pooled.improvements.size == study.actions.size
  claim can_be_secured(study, pooled, rule) == reach.is_in_reach(pooled, study.secure_at)

  level = study.secure_at
  prove every package: Package {
    if is_secured(pooled, level, package, rule) { reach.is_in_reach(pooled, level) }
  } by {
    reach.no_package_goes_further(pooled, level, package, rule)
  }

  prove every action in 0..max_actions {
    if effects.is_enough(pooled, action, level) { can_be_secured(study, pooled, rule) }
  } by {
    reach.one_action_can_do(pooled, level, action, rule)
  }
}

// Whether there's one item, in order, for each estimated species that no package secures.
spec fn are_out_of_reach(listed: [OutOfReach], study: Study, results: Results, end: Int) -> Bool {
  species = range_list(0, end).filter(at => {
    pooled_at(results.species, at) is some(pooled)
      and not can_be_secured(study, pooled, results.rule)
  })

  listed.size == species.size and every at, lost in listed {
    study.species.get(species[at]) == lost.species
      and pooled_at(results.species, species[at]) is some(pooled)
      and lost.describes(study, pooled)
  }
}

spec fn OutOfReach.describes(self, study: Study, pooled: Pooled) -> Bool {
  is_best_chance(@best_chance, pooled) and @actions_not_estimated == skipped_names(study, pooled)
}

spec fn skipped_names(study: Study, pooled: Pooled) -> [Text] {
  range_list(0, study.actions.size)
    .filter(at => not effects.is_estimated(pooled, at))
    .map(at => study.actions[at].name)
}

spec fn is_best_chance(best: Points, pooled: Pooled) -> Bool {
  (any chance: Mean { is_attainable(chance, pooled) and shows_chance(best, chance) })
    and every chance: Mean {
      every shown: Points {
        if is_attainable(chance, pooled) and shows_chance(shown, chance) { shown <= best }
      }
    }
}

// ## One budget's plan

spec fn Plan.describes(
  self,
  study: Study,
  species: [Pooled?],
  rule: Rule,
  package: Package,
) -> Bool {
  end = study.species.size
  @actions == names_in(study, package)
    and are_outcomes(@secured, study, species, rule, package, are_secured: true, end)
    and are_outcomes(@not_secured, study, species, rule, package, are_secured: false, end)
    and @not_estimated == unknown_species(study, species)
}

// Whether there's one outcome, in order, for each estimated species that the package secures, or
// else for each that it doesn't.
spec fn are_outcomes(
  outcomes: [Outcome],
  study: Study,
  species: [Pooled?],
  rule: Rule,
  package: Package,
  are_secured: Bool,
  end: Int,
) -> Bool {
  positions = range_list(0, end).filter(at => {
    pooled = pooled_at(species, at)
    pooled is not none and is_secured(pooled, study.secure_at, package, rule) == are_secured
  })

  outcomes.size == positions.size and every at, outcome in outcomes {
    outcome.describes(study, species, rule, positions[at], package)
  }
}

spec fn Outcome.describes(
  self,
  study: Study,
  species: [Pooled?],
  rule: Rule,
  at: Int,
  package: Package,
) -> Bool {
  opaque
  study.species.get(at) == @species
    and pooled_at(species, at) is some(pooled)
    and is_warning(@actions_not_estimated, study, pooled, package, rule)
    and any credit: Credit {
      is_credit(credit, pooled, package, rule)
        and shows_chance(@chance, credit.chance)
        and if credit.action is some(action) {
          action < study.actions.size and @best_action == study.actions[action].name
        } else {
          @best_action is none
        }
        and if credit.harmed_by is some(action) {
          action < study.actions.size and @harmed_by == some(some(study.actions[action].name))
        } else {
          @harmed_by is none
        }
    }
}

// Whether this names just those of the package's actions that nobody estimated for the species. A
// plan under the old rule names none.
spec fn is_warning(
  warning: [Text],
  study: Study,
  pooled: Pooled,
  package: Package,
  rule: Rule,
) -> Bool {
  skipped = range_list(0, study.actions.size)
    .filter(at => includes(package, at) and not effects.is_estimated(pooled, at))
    .map(at => study.actions[at].name)
  if rule == :best_action_only { warning.is_empty() } else { warning == skipped }
}

spec fn times_named(outcomes: [Outcome], name: Text) -> Int {
  outcomes.count(outcome => outcome.species == name)
}

// No species is left out, listed twice or made up.
spec fn Plan.lists_each_species_once(self, study: Study) -> Bool {
  every name: Text {
    times_named(@secured, name) + times_named(@not_secured, name) + @not_estimated.count_of(name)
      == study.species.count(each => each == name)
  }
}

// No species is called secure beside a chance that's below the level, or the reverse.
spec fn Plan.is_split_at(self, level: Level) -> Bool {
  (every outcome in @secured { outcome.chance.units >= level * 100 })
    and every outcome in @not_secured { outcome.chance.units < level * 100 }
}

// ## The pooled figures

// Whether there's one item, in order, for each species that anyone estimated.
spec fn are_species_figures(
  listed: [SpeciesFigures],
  study: Study,
  results: Results,
  end: Int,
) -> Bool {
  species = range_list(0, end).filter(at => pooled_at(results.species, at) is not none)
  listed.size == species.size and every at, figures in listed {
    study.species.get(species[at]) == figures.name
      and pooled_at(results.species, species[at]) is some(pooled)
      and figures.experts == pooled.baseline.count
      and is_rounded_down(figures.baseline, pooled.baseline)
      and are_action_figures(figures.actions, study, pooled, end: study.actions.size)
  }
}

// Whether there's one item, in order, for each action that anyone estimated for the species.
spec fn are_action_figures(
  listed: [ActionFigures],
  study: Study,
  pooled: Pooled,
  end: Int,
) -> Bool {
  actions = range_list(0, end).filter(at => effects.is_estimated(pooled, at))
  listed.size == actions.size and every at, figures in listed {
    study.actions.get(actions[at])?.name == figures.name
      and pooled.improvements.get(actions[at]) is some(some(gain))
      and figures.experts == gain.count
      and is_rounded_down(figures.improvement, gain)
      and any chance: Mean {
        is_sum(chance, pooled.baseline, gain) and shows_chance(figures.chance, chance)
      }
  }
}
