// Works out a species' chance in a package of actions, and whether that secures it.
part securing_lemmas

import ./action_sets { ActionPosition, Package, adding, includes }
import ./effects { effect_of, gain_in, is_largest, largest, largest_of, loss_in }
import ./means { Mean, is_at_least, is_less, is_net, net_gives }
import ./old_rule
import ./pooling { Pooled }
import ./study { Level, max_actions }

// How a species' chance is worked out. A study keeps the rule that it was closed under, which for
// an old one may be `best_action_only`, in old_rule.stet.
pub type Rule = best_action_only | gain_less_loss

// ## A species' chance

// What a package does for a species. `action` has the gain, and `harmed_by` has the loss.
pub data Credit { action: ActionPosition?, harmed_by: ActionPosition? = none, chance: Mean }

// The rule: the baseline, plus the largest gain among the package's actions, less the largest loss.
pub spec fn is_credit(credit: Credit, pooled: Pooled, package: Package, rule: Rule) -> Bool {
  match rule {
    :best_action_only => {
      best = old_rule.Best { action: credit.action, chance: credit.chance }
      credit.harmed_by is none and old_rule.is_credit(best, pooled, package, max_actions)
    }
    :gain_less_loss => any gain: Mean {
      any loss: Mean {
        is_largest(credit.action, gain, :gain, pooled, package, max_actions)
          and is_largest(credit.harmed_by, loss, :loss, pooled, package, max_actions)
          and is_net(credit.chance, pooled.baseline, gain, loss)
      }
    }
  }
}

pub fn credit(pooled: Pooled, package: Package, rule: Rule) -> Credit {
  claim is_credit(result, pooled, package, rule)
  claim if rule == :gain_less_loss {
    is_net(result.chance, pooled.baseline, gain_in(pooled, package), loss_in(pooled, package))
  }

  // A species is never counted as secure while it's credited with too low a chance, or the reverse.
  claim every level: Level {
    is_at_least(result.chance, level) == is_secured(pooled, level, package, rule)
  }

  match rule {
    :best_action_only => {
      best = old_rule.credit(pooled, package)
      Credit { action: best.action, chance: best.chance }
    }
    :gain_less_loss => {
      (action, gain) = largest(:gain, pooled, package)
      (harmed_by, loss) = largest(:loss, pooled, package)
      prove every level: Level {
        net_gives(pooled.baseline, gain, loss, level * 100)
          == is_secured(pooled, level, package, rule)
      } by {
        the_largest_decide(pooled, package, action, gain, harmed_by, loss, level)
      }

      Credit { action, harmed_by, chance: pooled.baseline.net(gain, loss) }
    }
  }
}

// The species' chance in the package with harm counted, as it's shown, in hundredths of a point.
pub spec fn shown_chance(pooled: Pooled, package: Package) -> Int {
  means.shown_net(pooled.baseline, gain_in(pooled, package), loss_in(pooled, package))
}

// ## Whether it's secure

// Whether the species reaches the level with one action's gain and another's loss, if they have
// any.
pub spec fn withstands(pooled: Pooled, helper: Int, harmer: Int, level: Level) -> Bool {
  (gain, loss) = (effect_of(pooled, helper, :gain), effect_of(pooled, harmer, :loss))
  net_gives(pooled.baseline, gain, loss, level * 100)
}

// The largest gain makes up for the largest loss just if some gain makes up for each loss, as
// `credit` proves. A species that nobody estimated is never counted.
pub spec fn is_secured(species: Pooled?, level: Level, package: Package, rule: Rule) -> Bool {
  pooled = species else return false
  if rule == :best_action_only { return old_rule.is_secured(pooled, level, package) }
  if package == 0 { return is_at_least(pooled.baseline, level) }
  every harmer in 0..max_actions {
    if includes(package, harmer) {
      any helper in 0..max_actions {
        includes(package, helper) and withstands(pooled, helper, harmer, level)
      }
    }
  }
}

// ## What follows from the rule
// No other proof uses these. They back what README.md calls proved.

// Nobody is told that an action did a species good, unless the experts said that it would.
pub proof fn only_help_raises_a_chance(pooled: Pooled, package: Package, action: ActionPosition) {
  require if pooled.improvements.get(action) is some(some(change)) { change.total <= 0 }

  spec larger = adding(package, action)
  spec rule = Rule.gain_less_loss
  claim not is_less(credit(pooled, package, rule).chance, credit(pooled, larger, rule).chance)
  claim every level: Level {
    if is_secured(pooled, level, larger, rule) { is_secured(pooled, level, package, rule) }
  } by {
    (base, zero) = (pooled.baseline, means.no_change)
    prove effect_of(pooled, action, :gain) == zero and includes(larger, action) and larger != 0
    if package == 0 {
      means.more_shows_no_less(base, zero, effect_of(pooled, action, :loss), zero, zero)
    } else {
      prove every other in 0..max_actions {
        if withstands(pooled, action, other, level) { withstands(pooled, other, other, level) }
      }
    }
  }
}

// Ties and scenarios' best chances go by `shown_chance`, which is the very figure that a plan
// shows.
pub proof fn a_plan_shows_the_same_chance(pooled: Pooled, package: Package) {
  claim credit(pooled, package, :gain_less_loss).chance.as_chance().units
    == shown_chance(pooled, package)

  chance = credit(pooled, package, :gain_less_loss).chance
  (gain, loss) = (gain_in(pooled, package), loss_in(pooled, package))
  means.net_is_shown(pooled.baseline, gain, loss, chance, chance.as_chance())
}
