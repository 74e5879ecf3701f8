// Decides whether a package of actions secures a species.
import ./pooling { Mean, Pooled, is_at_least, is_less, is_sum }
import ./study { Level, max_actions }

// A set of actions, with a bit for each one's position.
pub type Package = u16
pub type ActionPosition = Int where 0 <= it < max_actions

pub fn includes(package: Package, action: ActionPosition) -> Bool {
  // The code and its claims both call this, so only this claim would notice a mistake in it.
  claim result == ((Int(package) / (1 << action)) % 2 == 1)

  ((package >> action) & 1) == 1
}

// The rule. A species is credited with the best of the package's actions that were estimated for
// it, and with its baseline if there are none. One that nobody estimated is never counted.
pub spec fn is_secured(species: Pooled?, level: Level, package: Package) -> Bool {
  pooled = species else return false
  if any action in 0..max_actions { includes(package, action) and is_estimated(pooled, action) } {
    any action in 0..max_actions {
      includes(package, action) and is_enough(pooled, action, level)
    }
  } else {
    pooled.baseline.total >= level * pooled.baseline.count
  }
}

pub spec fn is_estimated(pooled: Pooled, action: Int) -> Bool {
  pooled.improvements.get(action) is some(some(_))
}

// Whether baseline + improvement >= level, multiplied through by both counts.
pub spec fn is_enough(pooled: Pooled, action: Int, level: Level) -> Bool {
  Mean { total, count } = pooled.baseline
  pooled.improvements.get(action) is some(some(gain))
    and total * gain.count + gain.total * count >= level * (count * gain.count)
}

// All that the search needs to know about a species, in a form that's quick to test.
pub data Outlook { is_secure_unaided: Bool, estimated: Package, enough: Package }

pub fn Outlook.is_secured_by(self, package: Package) -> Bool {
  overlap(package, @enough) or (@is_secure_unaided and not overlap(package, @estimated))
}

pub fn Outlook.can_be_secured(self) -> Bool {
  claim if result { @is_secured_by(0) or @is_secured_by(@enough) }
  claim every package: Package { result or not @is_secured_by(package) }

  @is_secure_unaided or @enough != 0
}

fn overlap(a: Package, b: Package) -> Bool {
  claim result == any action in 0..max_actions { includes(a, action) and includes(b, action) }

  (a & b) != 0
}

pub fn outlook(species: Pooled?, level: Level) -> Outlook {
  claim every package: Package {
    result.is_secured_by(package) == is_secured(species, level, package)
  }

  claim if species is some(pooled) {
    every action in 0..max_actions {
      includes(result.estimated, action) == is_estimated(pooled, action)
        and includes(result.enough, action) == is_enough(pooled, action, level)
    }
  }

  pooled = species else return Outlook { is_secure_unaided: false, estimated: 0, enough: 0 }
  var estimated: Package = 0, enough: Package = 0
  for action in 0..max_actions {
    invariant every other in 0..max_actions {
      includes(estimated, other) == (other < action and is_estimated(pooled, other))
        and includes(enough, other) == (other < action and is_enough(pooled, other, level))
    }

    chance = pooled.chance_with(action) else continue
    estimated = adding(estimated, action)
    if chance.reaches(level) { enough = adding(enough, action) }
  }

  Outlook { is_secure_unaided: pooled.baseline.reaches(level), estimated, enough }
}

fn adding(package: Package, action: ActionPosition) -> Package {
  claim every other in 0..max_actions {
    includes(result, other) == (other == action or includes(package, other))
  }

  package | (u16(1) << action)
}

// What a package does for a species. `action` is none if the chance is the baseline.
pub data Credit { action: ActionPosition?, chance: Mean }

// Whether this is the first of the package's actions to have the largest improvement, out of those
// that come before `end`.
pub spec fn is_best(pooled: Pooled, package: Package, action: Int, end: Int) -> Bool {
  0 <= action < end <= max_actions
    and includes(package, action)
    and pooled.improvements.get(action) is some(some(gain))
    and every other in 0..end {
      if includes(package, other) and pooled.improvements.get(other) is some(some(rival)) {
        if other < action { is_less(rival, gain) } else { not is_less(gain, rival) }
      }
    }
}

// Whether this is the baseline plus the best action's improvement, or else just the baseline.
pub spec fn is_credit(credit: Credit, pooled: Pooled, package: Package, end: Int) -> Bool {
  match credit.action {
    some(action) => is_best(pooled, package, action, end)
      and pooled.improvements.get(action) is some(some(gain))
      and is_sum(credit.chance, pooled.baseline, gain)
    none => credit.chance == pooled.baseline and every action in 0..min(end, max_actions) {
      not (includes(package, action) and is_estimated(pooled, action))
    }
  }
}

// Of several actions that are equally good, this names the first.
pub fn credit(pooled: Pooled, package: Package) -> Credit {
  claim is_credit(result, pooled, package, max_actions)

  // A species is never counted as secure while it's credited with too low a chance, or the reverse.
  claim every level: Level {
    is_at_least(result.chance, level) == is_secured(pooled, level, package)
  }

  var best = Credit { action: none, chance: pooled.baseline }
  for action in 0..max_actions {
    invariant is_credit(best, pooled, package, action)

    if not includes(package, action) { continue }
    chance = pooled.chance_with(action) else continue
    if best.action is none or chance.exceeds(best.chance) { best = Credit { action, chance } }
  }

  best
}

// Nobody is told that an action did a species good, unless the experts said that it would.
pub proof fn only_help_raises_a_chance(pooled: Pooled, package: Package, action: ActionPosition) {
  require if pooled.improvements.get(action) is some(some(change)) { change.total <= 0 }

  spec larger = adding(package, action)
  claim not is_less(credit(pooled, package).chance, credit(pooled, larger).chance)
  claim every level: Level {
    if is_secured(pooled, level, larger) { is_secured(pooled, level, package) }
  }
}
