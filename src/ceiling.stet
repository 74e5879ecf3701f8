// Finds the highest chance that any of a list of packages gives each species. Working out its
// chance in each one would be too slow, since there can be 65,536 packages and 500 species.
part ceiling_lemmas

import ./action_sets {
  ActionPosition, Package, adding, includes, is_possible, is_within, removing, union,
}
import ./effects { effect_of, effect_size, gain_in, loss_in }
import ./means { Mean, Points, is_less, no_change, shown_net }
import ./pooling { Pooled }
import ./securing { shown_chance }
import ./study { Actions, max_actions }

// Whether one of the packages gives the species this chance, and none gives it more.
pub spec fn is_highest(best: Points, pooled: Pooled, packages: [Package]) -> Bool {
  (any package in packages { shown_chance(pooled, package) == best.units })
    and every package in packages { shown_chance(pooled, package) <= best.units }
}

// Returns each species' highest chance, as it's shown, or none if nobody estimated it.
pub fn best_chances(packages: [Package], actions: Actions, species: [Pooled?]) -> List<Points?> {
  require not packages.is_empty()
  proved require every package in packages { is_possible(actions, package) }
  claim result.size == species.size
  claim every at, each in species {
    if each is some(pooled) {
      result[at] is some(best) and is_highest(best, pooled, packages)
    }
  }

  unions = unions_within(packages, actions)
  listed: ProofOnly<[Package]> = proof_only(packages)
  species.map(each => each.map(pooled => best_chance(pooled, unions, actions, listed)))
}

// Tries each loss that the species could bear, with the largest gain in any package that does it no
// more harm than that. If that package does less harm, a smaller loss gives its true chance.
fn best_chance(
  pooled: Pooled,
  unions: [Package?],
  actions: Actions,
  packages: ProofOnly<[Package]>,
) -> Points {
  proved require packages.size > 0 and every package in packages { is_possible(actions, package) }
  proved require unions.size == 1 << actions.size and are_unions(unions, packages)
  claim is_highest(result, pooled, packages)

  var losses = List.filled_by(actions.size, action => effect_size(pooled, action, :loss))
  losses.push(no_change)

  prove every package in packages { losses.has(loss_in(pooled, package)) }

  var best = Points.units(0)
  for at, loss in losses {
    invariant any package in packages { shown_chance(pooled, package) >= best.units }
    invariant every package in packages {
      if losses[..at].has(loss_in(pooled, package)) { shown_chance(pooled, package) <= best.units }
    }

    mild = no_worse_than(loss, pooled, actions)
    proof the_union_has_the_best_gain(pooled, loss, mild, unions[mild], packages, actions)
    usable = unions[mild] else continue
    (_, gain) = effects.largest(:gain, pooled, usable)
    chance = pooled.baseline.net(gain, loss)
    shown = chance.as_chance()
    proof means.net_is_shown(pooled.baseline, gain, loss, chance, shown)
    best = max(best, shown)
  }

  best
}

// Whether these are just the actions before `end` that do the species no more harm than `loss`.
spec fn are_no_worse(mild: Package, loss: Mean, pooled: Pooled, end: Int) -> Bool {
  every action in 0..max_actions {
    includes(mild, action) == (action < end and not is_less(effect_of(pooled, action, :loss), loss))
  }
}

fn no_worse_than(loss: Mean, pooled: Pooled, actions: Actions) -> Package {
  claim are_no_worse(result, loss, pooled, end: actions.size)

  var mild: Package = 0
  for action in 0..actions.size {
    if not effects.outdoes(effect_size(pooled, action, :loss), loss, :loss) {
      mild = adding(mild, action)
    }
  }

  mild
}

// Whether this is the union of the packages that lie within the set, or none if no package does.
spec fn is_union(entry: Package?, set: Package, packages: [Package]) -> Bool {
  match entry {
    none => every package in packages { not is_within(package, set) }
    some(all) => (any package in packages { is_within(package, set) })
      and (every package in packages {
        if is_within(package, set) { is_within(package, all) }
      })
      and every action in 0..max_actions {
        if includes(all, action) {
          any package in packages { is_within(package, set) and includes(package, action) }
        }
      }
  }
}

spec fn are_unions(unions: [Package?], packages: [Package]) -> Bool {
  every set: Package {
    if set < unions.size { is_union(unions[set], set, packages) }
  }
}

// Returns a table with the union for each set of actions.
fn unions_within(packages: [Package], actions: Actions) -> List<Package?> {
  claim result.size == 1 << actions.size and are_unions(result, packages)

  var is_listed = List.filled(1 << actions.size, false)
  for at, package in packages {
    invariant every set: Package {
      if set < is_listed.size { is_listed[set] == packages[..at].has(set) }
    }

    is_listed[package] = true
  }

  var unions = List<Package?>()
  for bits, is_whole in is_listed {
    // Every smaller set already has its entry.
    invariant unions.size == bits and are_unions(unions, packages)

    set = u16(bits)
    entry: Package? = if is_whole { set } else { union_of_parts(set, unions, actions) }
    prove is_union(entry, set, packages) by {
      if not is_whole {
        the_parts_make_the_union(entry, set, unions, packages, actions)
      }
    }

    unions.push(entry)
  }

  unions
}

// Whether this joins the entries for the set less each one of its actions before `end`.
spec fn joins_parts(entry: Package?, set: Package, unions: [Package?], end: Int) -> Bool {
  (entry is not none)
      == (any less in 0..min(end, max_actions) { part_of(set, less, unions) is not none })
    and every action in 0..max_actions {
      includes(entry else 0, action) == any less in 0..min(end, max_actions) {
        part_of(set, less, unions) is some(part) and includes(part, action)
      }
    }
}

spec fn part_of(set: Package, less: ActionPosition, unions: [Package?]) -> Package? {
  if includes(set, less) { try unions.get(removing(set, less)) } else { none }
}

// A package that's within a set, and isn't all of it, is within that set less one of its actions.
// Those sets are smaller numbers, so `unions` already has their entries.
fn union_of_parts(set: Package, unions: [Package?], actions: Actions) -> Package? {
  claim joins_parts(result, set, unions, end: actions.size)

  var all: Package? = none
  for action in 0..actions.size {
    invariant joins_parts(all, set, unions, end: action)

    if includes(set, action) and unions[removing(set, action)] is some(part) {
      all = union(all else 0, part)
    }
  }

  all
}
