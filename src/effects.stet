// What each action does for a species: it has a gain, or a loss, or neither, or wasn't estimated.
// This also finds the largest gain and the largest loss in a package.
import ./action_sets { ActionPosition, Package, adding, includes }
import ./means { Mean, is_less, no_change }
import ./pooling { Pooled }
import ./study { Level, max_actions }

// ## One action

// A gain is an improvement above zero, and a loss is one below zero.
pub type Effect = gain | loss

// Whether `a` is more of a gain than `b`, or more of a loss.
pub spec fn is_stronger(a: Mean, b: Mean, effect: Effect) -> Bool {
  if effect == :gain { is_less(b, a) } else { is_less(a, b) }
}

pub fn outdoes(a: Mean, b: Mean, effect: Effect) -> Bool {
  claim result == is_stronger(a, b, effect)

  if effect == :gain { a.exceeds(b) } else { b.exceeds(a) }
}

pub spec fn effect_of(pooled: Pooled, action: Int, effect: Effect) -> Mean {
  match (effect, pooled.improvements.get(action)) {
    (:gain, some(some(change))) if change.total > 0 => change
    (:loss, some(some(change))) if change.total < 0 => change
    else => no_change
  }
}

// The action's improvement if it's of this kind, and otherwise zero.
pub fn effect_size(pooled: Pooled, action: Int, effect: Effect) -> Mean {
  claim result == effect_of(pooled, action, effect)

  some(some(change)) = pooled.improvements.get(action) else return no_change
  if outdoes(change, no_change, effect) { change } else { no_change }
}

// Whether baseline + improvement >= level, multiplied through by both counts.
pub spec fn is_enough(pooled: Pooled, action: Int, level: Level) -> Bool {
  Mean { total, count } = pooled.baseline
  pooled.improvements.get(action) is some(some(gain))
    and total * gain.count + gain.total * count >= level * (count * gain.count)
}

pub spec fn is_estimated(pooled: Pooled, action: Int) -> Bool {
  pooled.improvements.get(action) is some(some(_))
}

pub fn skipped_actions(pooled: Pooled) -> Package {
  claim every action in 0..max_actions { includes(result, action) != is_estimated(pooled, action) }

  var skipped: Package = 0
  for action in 0..max_actions {
    invariant every other in 0..max_actions {
      includes(skipped, other) == (other < action and not is_estimated(pooled, other))
    }

    if pooled.improvements.get(action) is not some(some(_)) { skipped = adding(skipped, action) }
  }

  skipped
}

// ## The largest in a package

// Whether `found` is the first of the package's actions to have the largest gain, or the largest
// loss, out of those that come before `end`, and `size` is that. If none has any, `size` is zero.
pub spec fn is_largest(
  found: ActionPosition?,
  size: Mean,
  effect: Effect,
  pooled: Pooled,
  package: Package,
  end: Int,
) -> Bool {
  match found {
    some(action) => action < end
      and includes(package, action)
      and size == effect_of(pooled, action, effect)
      and size.total != 0
      and every other in 0..min(end, max_actions) {
        rival = effect_of(pooled, other, effect)
        if includes(package, other) {
          if other < action {
            is_stronger(size, rival, effect)
          } else {
            not is_stronger(rival, size, effect)
          }
        }
      }
    none => size == no_change and every other in 0..min(end, max_actions) {
      if includes(package, other) { effect_of(pooled, other, effect) == no_change }
    }
  }
}

// The one action and size that `is_largest` describes.
pub spec fn largest_of(
  effect: Effect,
  pooled: Pooled,
  package: Package,
  end: Int,
) -> (ActionPosition?, Mean) {
  require 0 <= end <= max_actions
  claim is_largest(result.0, result.1, effect, pooled, package, end)

  if end == 0 { return (none, no_change) }
  earlier = largest_of(effect, pooled, package, end - 1)
  own = effect_of(pooled, end - 1, effect)
  if includes(package, end - 1) and is_stronger(own, earlier.1, effect) {
    (end - 1, own)
  } else {
    earlier
  }
}

pub spec fn gain_in(pooled: Pooled, package: Package) -> Mean {
  largest_of(:gain, pooled, package, max_actions).1
}

pub spec fn loss_in(pooled: Pooled, package: Package) -> Mean {
  largest_of(:loss, pooled, package, max_actions).1
}

// Returns the first action that has the largest gain, or the largest loss, and its improvement.
pub fn largest(effect: Effect, pooled: Pooled, package: Package) -> (ActionPosition?, Mean) {
  claim is_largest(result.0, result.1, effect, pooled, package, max_actions)
  claim result == largest_of(effect, pooled, package, max_actions)

  var found: ActionPosition? = none, size = no_change
  for action in 0..max_actions {
    invariant (found, size) == largest_of(effect, pooled, package, action)

    own = effect_size(pooled, action, effect)
    if includes(package, action) and outdoes(own, size, effect) {
      found = action
      size = own
    }
  }

  (found, size)
}
