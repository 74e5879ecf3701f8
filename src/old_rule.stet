// The rule that studies were closed under before harm was counted. Their plans are still made by
// it, and money may have been spent on those, so don't change what it gives.
import ./action_sets { ActionPosition, Package, includes }
import ./effects { is_enough, is_estimated }
import ./means { Mean, is_at_least, is_less, is_sum }
import ./pooling { Pooled }
import ./study { Level, max_actions }

// A species is credited with the best of the package's actions that were estimated for it, and with
// its baseline if there are none.
pub spec fn is_secured(pooled: Pooled, level: Level, package: Package) -> Bool {
  if any action in 0..max_actions { includes(package, action) and is_estimated(pooled, action) } {
    any action in 0..max_actions {
      includes(package, action) and is_enough(pooled, action, level)
    }
  } else {
    pooled.baseline.total >= level * pooled.baseline.count
  }
}

// Whether this is the first of the package's actions to have the largest improvement, out of those
// that come before `end`.
spec fn is_best(pooled: Pooled, package: Package, action: Int, end: Int) -> Bool {
  0 <= action < end <= max_actions
    and includes(package, action)
    and pooled.improvements.get(action) is some(some(gain))
    and every other in 0..end {
      if includes(package, other) and pooled.improvements.get(other) is some(some(rival)) {
        if other < action { is_less(rival, gain) } else { not is_less(gain, rival) }
      }
    }
}

// The action that a species is credited with, and the chance that it gives.
pub data Best { action: ActionPosition?, chance: Mean }

// Whether this is the baseline plus the best action's improvement, or else just the baseline.
pub spec fn is_credit(best: Best, pooled: Pooled, package: Package, end: Int) -> Bool {
  match best.action {
    some(action) => is_best(pooled, package, action, end)
      and pooled.improvements.get(action) is some(some(gain))
      and is_sum(best.chance, pooled.baseline, gain)
    none => best.chance == pooled.baseline and every action in 0..min(end, max_actions) {
      not (includes(package, action) and is_estimated(pooled, action))
    }
  }
}

// Of several actions that are equally good, this names the first.
pub fn credit(pooled: Pooled, package: Package) -> Best {
  claim is_credit(result, pooled, package, max_actions)

  // A species is never counted as secure while it's credited with too low a chance, or the reverse.
  claim every level: Level {
    is_at_least(result.chance, level) == is_secured(pooled, level, package)
  }

  var best = Best { action: none, chance: pooled.baseline }
  for action in 0..max_actions {
    invariant is_credit(best, pooled, package, action)

    if not includes(package, action) { continue }
    some(some(improvement)) = pooled.improvements.get(action) else continue
    chance = pooled.baseline.plus(improvement)
    if best.action is none or chance.exceeds(best.chance) { best = Best { action, chance } }
  }

  best
}
