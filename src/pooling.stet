// Pools the experts' estimates for one species. Nothing is rounded until it's shown.
import ./sheet { Estimate }
import ./study { Level }

// The fraction total / count, in percentage points.
pub data Mean { total: Int, count: Int } where count >= 1

pub data Pooled {
  baseline: Mean,             // Over everyone who estimated the species.
  improvements: List<Mean?>,  // By the action's position. It's none if everyone skipped it.
}

// `estimates` has one item for each expert who knows the species. Returns none if nobody does.
pub fn pool(estimates: [Estimate], action_count: Size) -> Pooled? {
  claim (result is none) == estimates.is_empty()
  claim if result is some(pooled) {
    pooled.baseline.count == estimates.size
      and pooled.baseline.total == estimates.sum(estimate => estimate.baseline)
      and pooled.improvements.size == action_count
      and every action in 0..action_count {
        pooled.improvements[action] == mean_improvement(estimates, action)
      }
  }

  if estimates.is_empty() { return none }
  Pooled {
    baseline: Mean { total: estimates.sum(estimate => estimate.baseline), count: estimates.size },
    improvements: List.filled_by(action_count, action => mean_improvement(estimates, action)),
  }
}

pub spec fn answered(estimate: Estimate, action: Int) -> Bool {
  0 <= action < estimate.with_action.size and estimate.with_action[action] is not none
}

// What an expert adds to an action's total. One who skipped it isn't counted either.
pub spec fn own_gain(estimate: Estimate, action: Int) -> Int {
  if estimate.with_action.get(action) is some(some(chance)) {
    chance - estimate.baseline
  } else {
    0
  }
}

pub fn mean_improvement(estimates: [Estimate], action: Int) -> Mean? {
  claim (result is none) == (estimates.count(estimate => answered(estimate, action)) == 0)
  claim if result is some(mean) {
    mean.count == estimates.count(estimate => answered(estimate, action))
      and mean.total == estimates.sum(estimate => own_gain(estimate, action))
  }

  var total = 0, count = 0
  for estimate in estimates {
    if estimate.with_action.get(action) is some(some(chance)) {
      total += chance - estimate.baseline
      count += 1
    }
  }

  if count == 0 { none } else { Mean { total, count } }
}

// An expert who skips an action doesn't move its improvement, however gloomy their baseline is.
pub proof fn a_skip_changes_nothing(
  others: [Estimate],
  everyone: [Estimate],
  at: Int,
  action: Int,
) {
  require 0 <= at < everyone.size, others == everyone.without(at)
  require not answered(everyone[at], action)
  claim mean_improvement(everyone, action) == mean_improvement(others, action)
}

// An action that no expert thinks would help is never credited with helping, as it could be if one
// expert's figure were set against another's baseline.
pub proof fn no_gain_is_invented(estimates: [Estimate], action: Int) {
  require every estimate in estimates {
    if estimate.with_action.get(action) is some(some(chance)) { chance <= estimate.baseline }
  }

  claim if mean_improvement(estimates, action) is some(mean) { mean.total <= 0 }
}

pub spec fn is_sum(sum: Mean, a: Mean, b: Mean) -> Bool {
  sum.count == a.count * b.count and sum.total == a.total * b.count + b.total * a.count
}

pub fn Mean.plus(self, other: Mean) -> Mean {
  claim is_sum(result, self, other)

  Mean { total: @total * other.count + other.total * @count, count: @count * other.count }
}

pub spec fn is_at_least(mean: Mean, level: Level) -> Bool { mean.total >= level * mean.count }

pub fn Mean.reaches(self, level: Level) -> Bool { @total >= level * @count }

pub spec fn is_less(a: Mean, b: Mean) -> Bool { a.total * b.count < b.total * a.count }

pub fn Mean.exceeds(self, other: Mean) -> Bool {
  claim result == is_less(other, self)

  // Whichever is called the lesser never reaches a level that the other misses.
  claim every level: Level {
    if is_at_least(self, level) != is_at_least(other, level) { result == is_at_least(self, level) }
  }

  @total * other.count > other.total * @count
}

pub proof fn order_is_transitive(a: Mean, b: Mean, c: Mean) {
  about is_less(b, a), is_less(b, c)
  claim if not is_less(b, a) and is_less(b, c) { is_less(a, c) }
}

// Two actions' chances are in the same order as their improvements.
pub proof fn adding_keeps_order(base: Mean, a: Mean, b: Mean, with_a: Mean, with_b: Mean) {
  about is_sum(with_a, base, a), is_sum(with_b, base, b)

  require is_sum(with_a, base, a), is_sum(with_b, base, b)

  claim is_less(with_a, with_b) == is_less(a, b)
}

// The species' chance under one action, or none if everyone skipped that action.
pub fn Pooled.chance_with(self, action: Int) -> Mean? {
  improvement = try (try @improvements.get(action))
  @baseline.plus(improvement)
}

pub const no_change = Mean { total: 0, count: 1 }

// The numerator of base + gain + loss, over the product of their counts.
spec fn net_total(base: Mean, gain: Mean, loss: Mean) -> Int {
  (base.total * gain.count + gain.total * base.count) * loss.count
    + loss.total * (base.count * gain.count)
}

pub spec fn is_net(net: Mean, base: Mean, gain: Mean, loss: Mean) -> Bool {
  net.count == base.count * gain.count * loss.count and net.total == net_total(base, gain, loss)
}

pub spec fn net_reaches(base: Mean, gain: Mean, loss: Mean, level: Level) -> Bool {
  net_total(base, gain, loss) >= level * (base.count * gain.count * loss.count)
}

// A loss is below zero, so it's added too.
pub fn Mean.net(self, gain: Mean, loss: Mean) -> Mean {
  claim is_net(result, self, gain, loss)
  claim every level: Level {
    is_at_least(result, level) == net_reaches(self, gain, loss, level)
  }

  @plus(gain).plus(loss)
}

// A larger gain or a smaller loss never takes a species below a level.
pub proof fn more_still_reaches(
  base: Mean,
  gain: Mean,
  loss: Mean,
  larger_gain: Mean,
  smaller_loss: Mean,
  level: Level,
) {
  require not is_less(larger_gain, gain), not is_less(smaller_loss, loss)

  claim if net_reaches(base, gain, loss, level) {
    net_reaches(base, larger_gain, smaller_loss, level)
  }

  more_of_one_reaches(base, gain, larger_gain, loss, level)
  more_of_one_reaches(base, loss, smaller_loss, larger_gain, level)
}

proof fn more_of_one_reaches(base: Mean, term: Mean, larger: Mean, other: Mean, level: Level) {
  require not is_less(larger, term)
  claim if net_reaches(base, term, other, level) { net_reaches(base, larger, other, level) }

  count = base.count * other.count
  spare = base.total * other.count + other.total * base.count - level * count
  prove net_reaches(base, term, other, level) == covers(term, spare, count)
}

// Whether term + spare / count >= 0.
spec fn covers(term: Mean, spare: Int, count: Int) -> Bool {
  spare * term.count + term.total * count >= 0
}

pub type Points = Decimal(2)

pub spec fn is_rounded_down(shown: Points, mean: Mean) -> Bool {
  shown.units * mean.count <= mean.total * 100 < (shown.units + 1) * mean.count
}

pub spec fn shows_chance(shown: Points, chance: Mean) -> Bool {
  if chance.total < 0 {
    shown == 0
  } else if chance.total > 100 * chance.count {
    shown == 100
  } else {
    is_rounded_down(shown, chance)
  }
}

// Rounds down, so that a chance is shown as reaching a level only if it does.
pub fn Mean.points(self) -> Points {
  claim is_rounded_down(result, self)
  claim every level: Level { (result.units >= level * 100) == (@total >= level * @count) }

  Points.units((@total * 100).floor_div(@count))
}

// A baseline and an improvement can come from different experts, so their sum can fall outside 0 to
// 100. A level is at least 1 and at most 100, so limiting the sum never changes what's secure.
pub fn Mean.as_chance(self) -> Points {
  claim shows_chance(result, self)
  claim every level: Level { (result.units >= level * 100) == is_at_least(self, level) }

  @points().clamp(0, 100)
}

// Base + gain + loss as it's shown, in hundredths of a point.
pub spec fn shown_net(base: Mean, gain: Mean, loss: Mean) -> Int {
  opaque

  claim 0 <= result <= 10_000
  claim every hundredths in 1..=10_000 {
    (result >= hundredths) == net_gives(base, gain, loss, hundredths)
  }

  (total, count) = (net_total(base, gain, loss), base.count * gain.count * loss.count)
  if total < 0 { 0 } else { min(total * 100 / count, 10_000) }
}

spec fn net_gives(base: Mean, gain: Mean, loss: Mean, hundredths: Int) -> Bool {
  net_total(base, gain, loss) * 100 >= hundredths * (base.count * gain.count * loss.count)
}

pub proof fn net_is_shown(base: Mean, gain: Mean, loss: Mean, net: Mean, shown: Points) {
  require is_net(net, base, gain, loss), shows_chance(shown, net)
  claim shown.units == shown_net(base, gain, loss)
}

pub proof fn shown_net_reaches(base: Mean, gain: Mean, loss: Mean, level: Level) {
  claim (shown_net(base, gain, loss) >= level * 100) == net_reaches(base, gain, loss, level)
}

// A larger gain or a smaller loss never lowers the chance that's shown.
pub proof fn more_shows_no_less(
  base: Mean,
  gain: Mean,
  loss: Mean,
  larger_gain: Mean,
  smaller_loss: Mean,
) {
  require not is_less(larger_gain, gain), not is_less(smaller_loss, loss)
  claim shown_net(base, gain, loss) <= shown_net(base, larger_gain, smaller_loss)

  shown = shown_net(base, gain, loss)
  more_of_one_gives(base, gain, larger_gain, loss, shown)
  more_of_one_gives(base, loss, smaller_loss, larger_gain, shown)
  prove shown == 0 or net_gives(base, larger_gain, smaller_loss, shown)
}

proof fn more_of_one_gives(base: Mean, term: Mean, larger: Mean, other: Mean, hundredths: Int) {
  require not is_less(larger, term)
  claim if net_gives(base, term, other, hundredths) { net_gives(base, larger, other, hundredths) }

  count = base.count * other.count
  spare = (base.total * other.count + other.total * base.count) * 100 - hundredths * count
  prove net_gives(base, term, other, hundredths) == covers(term, spare, count * 100)
}

pub proof fn rounding_keeps_order(a: Mean, b: Mean, shown_a: Points, shown_b: Points) {
  about shows_chance(shown_a, a), shows_chance(shown_b, b)

  require shows_chance(shown_a, a), shows_chance(shown_b, b)

  claim is_less(b, a) or shown_a <= shown_b
}
