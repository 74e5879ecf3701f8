// Steps that the proofs in ceiling.stet rely on. None of this runs.
part of ceiling

proof fn possible_means_no_later_action(package: Package, actions: Actions) {
  claim is_possible(actions, package)
    == every action in 0..max_actions { action < actions.size or not includes(package, action) }
}

proof fn a_part_lacks_an_action(package: Package, set: Package) {
  require is_within(package, set), package != set
  claim any action in 0..max_actions { includes(set, action) and not includes(package, action) }
}

proof fn the_parts_make_the_union(
  entry: Package?,
  set: Package,
  unions: [Package?],
  packages: [Package],
  actions: Actions,
) {
  require is_possible(actions, set), not packages.has(set)
  require unions.size == set, are_unions(unions, packages)
  require joins_parts(entry, set, unions, end: actions.size)
  claim is_union(entry, set, packages)

  possible_means_no_later_action(set, actions)
  prove every less in 0..max_actions {
    if includes(set, less) {
      is_union(part_of(set, less, unions), removing(set, less), packages)
    }
  }

  prove every package in packages {
    if is_within(package, set) { entry is some(all) and is_within(package, all) }
  } by {
    a_part_lacks_an_action(package, set)
    prove every less in 0..max_actions {
      if includes(set, less) and not includes(package, less) {
        entry is some(all) and is_within(package, all)
      }
    } by {
      prove is_within(package, removing(set, less))
      prove part_of(set, less, unions) is some(part) and is_within(package, part)
    }
  }

  prove every less in 0..max_actions {
    every package in packages {
      if is_within(package, removing(set, less)) { is_within(package, set) }
    }
  }
}

// A package is made of mild actions just if its own loss is no worse.
proof fn mild_actions_make_a_mild_package(
  pooled: Pooled,
  loss: Mean,
  mild: Package,
  package: Package,
  actions: Actions,
) {
  require loss.total <= 0, are_no_worse(mild, loss, pooled, end: actions.size)
  require is_possible(actions, package)
  claim is_within(package, mild) == not is_less(loss_in(pooled, package), loss)

  possible_means_no_later_action(package, actions)
  prove every action in 0..max_actions {
    if includes(package, action) {
      not is_less(effect_of(pooled, action, :loss), loss_in(pooled, package))
    }
  }
}

proof fn no_action_outgains_its_package(pooled: Pooled, package: Package) {
  claim gain_in(pooled, package).total >= 0
  claim every action in 0..max_actions {
    if includes(package, action) {
      not is_less(gain_in(pooled, package), effect_of(pooled, action, :gain))
    }
  }
}

// No package with just this loss gives more than the union's gain does with it, and some package
// gives at least that much.
proof fn the_union_has_the_best_gain(
  pooled: Pooled,
  loss: Mean,
  mild: Package,
  entry: Package?,
  packages: [Package],
  actions: Actions,
) {
  require loss.total <= 0, are_no_worse(mild, loss, pooled, end: actions.size)
  require is_union(entry, mild, packages)
  require every package in packages { is_possible(actions, package) }

  spec gain = gain_in(pooled, entry else 0)
  spec tried = shown_net(pooled.baseline, gain, loss)
  claim every package in packages {
    if loss_in(pooled, package) == loss {
      entry is not none and shown_chance(pooled, package) <= tried
    }
  } by {
    mild_actions_make_a_mild_package(pooled, loss, mild, package, actions)
    no_action_outgains_its_package(pooled, entry else 0)
    prove entry is some(all) and is_within(package, all)
    means.more_shows_no_less(pooled.baseline, gain_in(pooled, package), loss, gain, loss)
  }

  claim if entry is not none {
    any package in packages { shown_chance(pooled, package) >= tried }
  } by {
    helper = effects.largest_of(:gain, pooled, entry else 0, max_actions).0
    prove every package in packages {
      if is_within(package, mild) and (if helper is some(action) { includes(package, action) }) {
        shown_chance(pooled, package) >= tried
      }
    } by {
      (own_gain, own_loss) = (gain_in(pooled, package), loss_in(pooled, package))
      means.more_shows_no_less(pooled.baseline, gain, loss, own_gain, own_loss)
    }
  }
}
