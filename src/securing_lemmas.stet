// Steps that the proofs in securing.stet and scenario_specs.stet rely on. None of this runs.
part of securing

// Some gain makes up for each loss just if the largest gain makes up for the largest loss.
proof fn the_largest_decide(
  pooled: Pooled,
  package: Package,
  action: ActionPosition?,
  gain: Mean,
  harmed_by: ActionPosition?,
  loss: Mean,
  level: Level,
) {
  require is_largest(action, gain, :gain, pooled, package, max_actions)
  require is_largest(harmed_by, loss, :loss, pooled, package, max_actions)
  claim net_gives(pooled.baseline, gain, loss, level * 100)
    == is_secured(pooled, level, package, :gain_less_loss)

  base = pooled.baseline
  if package == 0 { return }

  // If none has a gain, or none has a loss, any of the package's actions stands for that.
  prove any other in 0..max_actions { includes(package, other) }

  prove every other in 0..max_actions {
    if includes(package, other) {
      (if net_gives(base, gain, loss, level * 100) {
        net_gives(base, gain, effect_of(pooled, other, :loss), level * 100)
      })
        and if net_gives(base, effect_of(pooled, other, :gain), loss, level * 100) {
          net_gives(base, gain, loss, level * 100)
        }
    }
  } by {
    // Another action's loss is no larger than the largest.
    means.more_shows_no_less(base, gain, loss, gain, effect_of(pooled, other, :loss))

    // Nor is its gain.
    means.more_shows_no_less(base, effect_of(pooled, other, :gain), loss, gain, loss)
  }
}

// The chance that's shown reaches a level just if the package secures the species.
pub proof fn shown_chance_decides(pooled: Pooled, package: Package, level: Level) {
  claim (shown_chance(pooled, package) >= level * 100)
    == is_secured(pooled, level, package, :gain_less_loss)

  (action, gain) = largest_of(:gain, pooled, package, max_actions)
  (harmed_by, loss) = largest_of(:loss, pooled, package, max_actions)
  the_largest_decide(pooled, package, action, gain, harmed_by, loss, level)
}
