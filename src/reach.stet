// Finds the highest chance that any of a study's packages gives a species. That's simple, since one
// action alone can do it. A scenario may not allow that action alone, so it uses ceiling.stet.
import ./action_sets { ActionPosition, Package }
import ./effects { effect_of, is_enough, largest }
import ./means { Mean, is_at_least, is_less, is_sum }
import ./pooling { Pooled }
import ./securing { Rule, is_secured, withstands }
import ./study { Level, max_actions }

// The most that any package can give a species, under either rule. Its best action alone gives
// that, or else doing nothing does.
pub fn highest_chance(pooled: Pooled) -> Mean {
  claim every level: Level { is_at_least(result, level) == is_in_reach(pooled, level) }
  claim is_attainable(result, pooled)
  claim every chance: Mean {
    if is_attainable(chance, pooled) { not is_less(result, chance) }
  }

  (action, gain) = largest(:gain, pooled, Package.max_value())
  prove every other in 0..max_actions {
    if pooled.improvements.get(other) is some(some(change)) { not is_less(gain, change) }
  }

  if action is none { pooled.baseline } else { pooled.baseline.plus(gain) }
}

// Whether this is the species' chance with no help, or under one of the actions.
pub spec fn is_attainable(chance: Mean, pooled: Pooled) -> Bool {
  chance == pooled.baseline or any action in 0..max_actions {
    pooled.improvements.get(action) is some(some(gain)) and is_sum(chance, pooled.baseline, gain)
  }
}

// Whether doing nothing, or one of the actions by itself, takes the species to the level.
pub spec fn is_in_reach(pooled: Pooled, level: Level) -> Bool {
  is_at_least(pooled.baseline, level)
    or any action in 0..max_actions { is_enough(pooled, action, level) }
}

// No package secures a species that neither doing nothing nor any one action would.
pub proof fn no_package_goes_further(pooled: Pooled, level: Level, package: Package, rule: Rule) {
  claim if is_secured(pooled, level, package, rule) { is_in_reach(pooled, level) }

  if rule == :gain_less_loss and package != 0 {
    prove every helper in 0..max_actions {
      every harmer in 0..max_actions {
        if withstands(pooled, helper, harmer, level) { is_in_reach(pooled, level) }
      }
    } by {
      (gain, loss) = (effect_of(pooled, helper, :gain), effect_of(pooled, harmer, :loss))
      means.more_shows_no_less(pooled.baseline, gain, loss, gain, means.no_change)
    }
  }
}

// Under either rule, an action that's enough secures a species when it's bought alone.
pub proof fn one_action_can_do(pooled: Pooled, level: Level, action: ActionPosition, rule: Rule) {
  require is_enough(pooled, action, level)
  claim is_secured(pooled, level, u16(1) << action, rule)

  prove withstands(pooled, action, action, level)
}
