// Pools the experts' estimates for one species.
import ./means { Mean }
import ./sheet { Estimate }

pub data Pooled {
  baseline: Mean,             // Over everyone who estimated the species.
  improvements: List<Mean?>,  // By the action's position. It's none if everyone skipped it.
}

// `estimates` has one item for each expert who knows the species. Returns none if nobody does.
pub fn pool(estimates: [Estimate], action_count: Size) -> Pooled? {
  claim (result is none) == estimates.is_empty()
  claim if result is some(pooled) {
    pooled.baseline.count == estimates.size
      and pooled.baseline.total == estimates.sum(estimate => estimate.baseline)
      and pooled.improvements.size == action_count
      and every action in 0..action_count {
        pooled.improvements[action] == mean_improvement(estimates, action)
      }
  }

  if estimates.is_empty() { return none }
  Pooled {
    baseline: Mean { total: estimates.sum(estimate => estimate.baseline), count: estimates.size },
    improvements: List.filled_by(action_count, action => mean_improvement(estimates, action)),
  }
}

pub spec fn answered(estimate: Estimate, action: Int) -> Bool {
  0 <= action < estimate.with_action.size and estimate.with_action[action] is not none
}

// What an expert adds to an action's total. One who skipped it isn't counted either.
pub spec fn own_gain(estimate: Estimate, action: Int) -> Int {
  if estimate.with_action.get(action) is some(some(chance)) {
    chance - estimate.baseline
  } else {
    0
  }
}

pub fn mean_improvement(estimates: [Estimate], action: Int) -> Mean? {
  claim (result is none) == (estimates.count(estimate => answered(estimate, action)) == 0)
  claim if result is some(mean) {
    mean.count == estimates.count(estimate => answered(estimate, action))
      and mean.total == estimates.sum(estimate => own_gain(estimate, action))
  }

  var total = 0, count = 0
  for estimate in estimates {
    if estimate.with_action.get(action) is some(some(chance)) {
      total += chance - estimate.baseline
      count += 1
    }
  }

  if count == 0 { none } else { Mean { total, count } }
}

// An expert who skips an action doesn't move its improvement, however gloomy their baseline is.
pub proof fn a_skip_changes_nothing(
  others: [Estimate],
  everyone: [Estimate],
  at: Int,
  action: Int,
) {
  require 0 <= at < everyone.size, others == everyone.without(at)
  require not answered(everyone[at], action)
  claim mean_improvement(everyone, action) == mean_improvement(others, action)
}

// An action that no expert thinks would help is never credited with helping, as it could be if one
// expert's figure were set against another's baseline.
pub proof fn no_gain_is_invented(estimates: [Estimate], action: Int) {
  require every estimate in estimates {
    if estimate.with_action.get(action) is some(some(chance)) { chance <= estimate.baseline }
  }

  claim if mean_improvement(estimates, action) is some(mean) { mean.total <= 0 }
}
