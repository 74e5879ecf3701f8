// Tries packages of actions, and keeps those that are the best at some budget.
import ./action_sets { Package, all_packages, includes, is_possible }
import ./pooling { Pooled }
import ./securing { Rule, is_secured, shown_chance }
import ./species_tables { ChanceTable }
import ./study { Actions, Level }

// A package, with its total cost and the number of species that it secures.
pub data Choice { package: Package, cost: Int, secured: Int }

pub spec fn exact_cost(actions: Actions, package: Package) -> Int {
  range_list(0, actions.size).sum(at => if includes(package, at) { actions[at].cost } else { 0 })
}

// This counts species, so one that several actions help still counts once.
pub spec fn exact_count(species: [Pooled?], level: Level, package: Package, rule: Rule) -> Int {
  species.count(each => is_secured(each, level, package, rule))
}

// The total of the estimated species' chances, as a plan shows them, in hundredths of a point.
pub spec fn exact_total(species: [Pooled?], package: Package) -> Int {
  species.sum(each => if each is some(pooled) { shown_chance(pooled, package) } else { 0 })
}

// Whether the rival has the same cost and count as the choice, and a higher total of chances.
pub spec fn wins_tie(
  rival: Package,
  choice: Choice,
  actions: Actions,
  species: [Pooled?],
  level: Level,
) -> Bool {
  exact_cost(actions, rival) == choice.cost
    and exact_count(species, level, rival, :gain_less_loss) == choice.secured
    and exact_total(species, rival) > exact_total(species, choice.package)
}

pub spec fn is_accurate(
  choice: Choice,
  actions: Actions,
  species: [Pooled?],
  level: Level,
  rule: Rule,
) -> Bool {
  is_possible(actions, choice.package)
    and choice.cost == exact_cost(actions, choice.package)
    and choice.secured == exact_count(species, level, choice.package, rule)
}

// Whether one of the choices does as well as this package, for no more.
pub spec fn is_matched(
  package: Package,
  choices: [Choice],
  actions: Actions,
  species: [Pooled?],
  level: Level,
  rule: Rule,
) -> Bool {
  any choice in choices {
    choice.cost <= exact_cost(actions, package)
      and choice.secured >= exact_count(species, level, package, rule)
  }
}

// Whether each one costs more and secures more than the one before it.
pub spec fn are_rising(choices: [Choice]) -> Bool {
  every later in 0..choices.size {
    every earlier in 0..later {
      choices[earlier].cost < choices[later].cost
        and choices[earlier].secured < choices[later].secured
    }
  }
}

// Whether each choice has its true cost and count, no package beats them all, and each one costs
// more and secures more than the one before it.
pub spec fn is_frontier(
  choices: [Choice],
  actions: Actions,
  species: [Pooled?],
  level: Level,
  rule: Rule,
) -> Bool {
  (every choice in choices { is_accurate(choice, actions, species, level, rule) })
    and (every package: Package {
      if is_possible(actions, package) {
        is_matched(package, choices, actions, species, level, rule)
      }
    })
    and are_rising(choices)
}

// Whether the package fits the budget, and no rival that fits secures more species, or as many for
// less.
pub spec fn is_best_within(
  package: Package,
  budget: Int,
  actions: Actions,
  species: [Pooled?],
  level: Level,
  rule: Rule,
) -> Bool {
  (cost, count) = (exact_cost(actions, package), exact_count(species, level, package, rule))
  is_possible(actions, package) and cost <= budget and every rival: Package {
    if is_possible(actions, rival) and exact_cost(actions, rival) <= budget {
      exact_count(species, level, rival, rule) < count
        or (exact_count(species, level, rival, rule) == count
          and exact_cost(actions, rival) >= cost)
    }
  }
}

fn Choice.is_as_good_as(self, other: Choice) -> Bool {
  @cost <= other.cost and @secured >= other.secured
}

// Returns the packages that no other beats, cheapest first. Of two with the same cost and count, it
// keeps the one with the higher total of chances, or else the one that does without the last action
// that they differ in. So a package only has a free action if it raises the count or the total.
pub fn frontier(actions: Actions, species: [Pooled?], level: Level) -> List<Choice> {
  claim is_frontier(result, actions, species, level, :gain_less_loss)
  claim every choice in result {
    every rival: Package {
      if is_possible(actions, rival) { not wins_tie(rival, choice, actions, species, level) }
    }
  }

  frontier_among(all_packages(actions), actions, species, level)
}

// Returns those of the packages that none of the others beats, cheapest first. Of two with the same
// cost and count, it keeps the one with the higher total of chances, or else the earlier.
pub fn frontier_among(
  packages: [Package],
  actions: Actions,
  species: [Pooled?],
  level: Level,
) -> List<Choice> {
  proved require every package in packages { is_possible(actions, package) }
  claim every choice in result {
    packages.has(choice.package) and is_accurate(choice, actions, species, level, :gain_less_loss)
  }

  claim every package in packages {
    is_matched(package, result, actions, species, level, :gain_less_loss)
  }

  claim are_rising(result)
  claim every choice in result {
    every rival in packages { not wins_tie(rival, choice, actions, species, level) }
  }

  tried = try_each(packages, actions, species, level)
  kept = unbeaten(tried)
  tables = chance_tables(species)
  kept.map(choice => break_tie(choice, tried, tables))
}

fn try_each(
  packages: [Package],
  actions: Actions,
  species: [Pooled?],
  level: Level,
) -> List<Choice> {
  claim result.size == packages.size and every at, package in packages {
    result[at].package == package
      and result[at].cost == exact_cost(actions, package)
      and result[at].secured == exact_count(species, level, package, :gain_less_loss)
  }

  outlooks = species.map(each => species_tables.outlook(each, level))
  packages.map(package => {
    secured = outlooks.count(outlook => outlook.is_secured_by(package))
    prove secured == exact_count(species, level, package, :gain_less_loss)
    Choice { package, cost: cost_of(actions, package), secured }
  })
}

// Returns one choice for each cost and count that no other beats, cheapest first.
fn unbeaten(tried: [Choice]) -> List<Choice> {
  claim every choice in tried {
    any best in result { best.is_as_good_as(choice) }
  }

  claim every best in result { tried.has(best) }
  claim are_rising(result)

  var kept = List<Choice>()
  for at, choice in tried {
    invariant every earlier in tried[..at] {
      any best in kept { best.is_as_good_as(earlier) }
    }

    offer(edit kept, choice)
  }

  kept.sorted_by(choice => choice.cost)
}

// One for each species that anyone estimated. The search measures 4% slower if this is a call.
inline fn chance_tables(species: [Pooled?]) -> List<ChanceTable> {
  claim every package: Package {
    result.sum(table => table.chance_in(package)) == exact_total(species, package)
  }

  var tables = List<ChanceTable>()
  for at, each in species {
    invariant every package: Package {
      tables.sum(table => table.chance_in(package)) == exact_total(species[..at], package)
    }

    if each is some(pooled) { tables.push(species_tables.chance_table(pooled)) }
  }

  tables
}

// Of those that have this choice's cost and count, returns the first with the highest total.
fn break_tie(choice: Choice, tried: [Choice], tables: [ChanceTable]) -> Choice {
  claim tried.has(result) and result.cost == choice.cost and result.secured == choice.secured
  claim every rival in tried {
    if rival.cost == choice.cost and rival.secured == choice.secured {
      tables.sum(table => table.chance_in(rival.package))
        <= tables.sum(table => table.chance_in(result.package))
    }
  }

  tied = tried.filter(rival => rival.cost == choice.cost and rival.secured == choice.secured)
  tied.max_by(rival => tables.sum(table => table.chance_in(rival.package)))
    else panic("the choice ties with itself")
}

fn cost_of(actions: Actions, package: Package) -> Int {
  claim result == exact_cost(actions, package)

  var total = 0
  for at, action in actions {
    if includes(package, at) { total += action.cost }
  }

  total
}

// Whether none is as good as another. Sorted by cost, such choices are rising.
spec fn are_all_needed(choices: [Choice]) -> Bool {
  every i, a in choices {
    every j, b in choices { i == j or not a.is_as_good_as(b) }
  }
}

fn offer(edit kept: List<Choice>, new: Choice) {
  claim every choice in kept { choice == new or (old kept).has(choice) }
  claim if are_all_needed(old kept) { are_all_needed(kept) }
  claim any choice in kept { choice.is_as_good_as(new) }
  claim every earlier in old kept {
    any choice in kept { choice.is_as_good_as(earlier) }
  }

  if kept.any(choice => choice.is_as_good_as(new)) { return }
  kept.retain(choice => not new.is_as_good_as(choice))
  kept.push(new)
}

// Returns the choice that secures the most species within the budget, and the cheapest such.
pub fn best_within(choices: [Choice], budget: Int) -> Choice? {
  claim (result is none) == every choice in choices { choice.cost > budget }
  claim if result is some(best) {
    choices.has(best) and best.cost <= budget and every choice in choices {
      if choice.cost <= budget {
        choice.secured < best.secured
          or (choice.secured == best.secured and choice.cost >= best.cost)
      }
    }
  }

  choices.filter(choice => choice.cost <= budget).min_by(choice => (-choice.secured, choice.cost))
}

// Every budget has a package, and it's the best that fits.
pub proof fn no_affordable_package_is_better(
  actions: Actions,
  species: [Pooled?],
  level: Level,
  budget: Int,
) {
  require budget >= 0
  claim if frontier(actions, species, level) returns choices {
    best_within(choices, budget) is some(best)
      and is_best_within(best.package, budget, actions, species, level, :gain_less_loss)
  }

  // Doing nothing is always affordable.
  prove is_possible(actions, 0) and exact_cost(actions, 0) == 0
}

// Nobody is shown a package when another with the same cost and count is better for one species,
// and no worse for any.
pub proof fn a_needless_loss_loses_the_tie(
  rival: Package,
  choice: Choice,
  actions: Actions,
  species: [Pooled?],
  level: Level,
) {
  require exact_cost(actions, rival) == choice.cost
  require exact_count(species, level, rival, :gain_less_loss) == choice.secured
  require every each in species {
    if each is some(pooled) {
      shown_chance(pooled, rival) >= shown_chance(pooled, choice.package)
    }
  }

  require any each in species {
    each is some(pooled) and shown_chance(pooled, rival) > shown_chance(pooled, choice.package)
  }

  claim wins_tie(rival, choice, actions, species, level)
}
