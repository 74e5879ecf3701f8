// Steps that the proofs in securing.stet and reports.stet rely on. None of this runs.
part of securing

// Some gain makes up for each loss just if the largest gain makes up for the largest loss.
proof fn the_largest_decide(
  pooled: Pooled,
  package: Package,
  action: ActionPosition?,
  gain: Mean,
  harmed_by: ActionPosition?,
  loss: Mean,
  level: Level,
) {
  require is_largest(action, gain, :gain, pooled, package, max_actions)
  require is_largest(harmed_by, loss, :loss, pooled, package, max_actions)
  claim net_reaches(pooled.baseline, gain, loss, level)
    == is_secured(pooled, level, package, :gain_less_loss)

  base = pooled.baseline
  if package == 0 { return }

  // If none has a gain, or none has a loss, any of the package's actions stands for that.
  prove any other in 0..max_actions { includes(package, other) }

  prove every other in 0..max_actions {
    if includes(package, other) {
      (if net_reaches(base, gain, loss, level) {
        net_reaches(base, gain, effect_of(pooled, other, :loss), level)
      })
        and if net_reaches(base, effect_of(pooled, other, :gain), loss, level) {
          net_reaches(base, gain, loss, level)
        }
    }
  } by {
    pooling.more_still_reaches(base, gain, loss, gain, effect_of(pooled, other, :loss), level)
    pooling.more_still_reaches(base, effect_of(pooled, other, :gain), loss, gain, loss, level)
  }
}

// No package secures a species that neither doing nothing nor any one action would.
pub proof fn no_package_goes_further(pooled: Pooled, level: Level, package: Package, rule: Rule) {
  claim if is_secured(pooled, level, package, rule) { is_in_reach(pooled, level) }

  if rule == :gain_less_loss and package != 0 {
    prove every helper in 0..max_actions {
      every harmer in 0..max_actions {
        if withstands(pooled, helper, harmer, level) { is_in_reach(pooled, level) }
      }
    } by {
      (gain, loss) = (effect_of(pooled, helper, :gain), effect_of(pooled, harmer, :loss))
      pooling.more_still_reaches(pooled.baseline, gain, loss, gain, pooling.no_change, level)
    }
  }
}

// Under either rule, an action that's enough secures a species when it's bought alone.
pub proof fn one_action_can_do(pooled: Pooled, level: Level, action: ActionPosition, rule: Rule) {
  require is_enough(pooled, action, level)
  claim is_secured(pooled, level, u16(1) << action, rule)

  prove withstands(pooled, action, action, level)
}

// The chance that's shown reaches a level just if the package secures the species.
pub proof fn shown_chance_decides(pooled: Pooled, package: Package, level: Level) {
  claim (shown_chance(pooled, package) >= level * 100)
    == is_secured(pooled, level, package, :gain_less_loss)

  (action, gain) = largest_of(:gain, pooled, package, max_actions)
  (harmed_by, loss) = largest_of(:loss, pooled, package, max_actions)
  the_largest_decide(pooled, package, action, gain, harmed_by, loss, level)
  pooling.shown_net_reaches(pooled.baseline, gain, loss, level)
}

pub proof fn a_plan_shows_the_same_chance(pooled: Pooled, package: Package) {
  claim credit(pooled, package, :gain_less_loss).chance.as_chance().units
    == shown_chance(pooled, package)

  chance = credit(pooled, package, :gain_less_loss).chance
  (gain, loss) = (gain_in(pooled, package), loss_in(pooled, package))
  pooling.net_is_shown(pooled.baseline, gain, loss, chance, chance.as_chance())
}
