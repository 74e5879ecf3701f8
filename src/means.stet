// Exact fractions, and how they're rounded to be shown. Nothing is rounded before that.
part means_lemmas

import ./study { Level }

// The fraction total / count, in percentage points.
pub data Mean { total: Int, count: Int } where count >= 1

pub const no_change = Mean { total: 0, count: 1 }

pub spec fn is_sum(sum: Mean, a: Mean, b: Mean) -> Bool {
  sum.count == a.count * b.count and sum.total == a.total * b.count + b.total * a.count
}

pub fn Mean.plus(self, other: Mean) -> Mean {
  claim is_sum(result, self, other)

  Mean { total: @total * other.count + other.total * @count, count: @count * other.count }
}

pub spec fn is_at_least(mean: Mean, level: Level) -> Bool { mean.total >= level * mean.count }

pub fn Mean.reaches(self, level: Level) -> Bool { @total >= level * @count }

pub spec fn is_less(a: Mean, b: Mean) -> Bool { a.total * b.count < b.total * a.count }

pub fn Mean.exceeds(self, other: Mean) -> Bool {
  claim result == is_less(other, self)

  // Whichever is called the lesser never reaches a level that the other misses.
  claim every level: Level {
    if is_at_least(self, level) != is_at_least(other, level) { result == is_at_least(self, level) }
  }

  @total * other.count > other.total * @count
}

// ## A baseline with a gain and a loss

// The numerator of base + gain + loss, over the product of their counts.
spec fn net_total(base: Mean, gain: Mean, loss: Mean) -> Int {
  (base.total * gain.count + gain.total * base.count) * loss.count
    + loss.total * (base.count * gain.count)
}

pub spec fn is_net(net: Mean, base: Mean, gain: Mean, loss: Mean) -> Bool {
  net.count == base.count * gain.count * loss.count and net.total == net_total(base, gain, loss)
}

// Whether base + gain + loss is at least this many hundredths of a point.
pub spec fn net_gives(base: Mean, gain: Mean, loss: Mean, hundredths: Int) -> Bool {
  net_total(base, gain, loss) * 100 >= hundredths * (base.count * gain.count * loss.count)
}

// A loss is below zero, so it's added too.
pub fn Mean.net(self, gain: Mean, loss: Mean) -> Mean {
  claim is_net(result, self, gain, loss)
  claim every level: Level {
    is_at_least(result, level) == net_gives(self, gain, loss, level * 100)
  }

  @plus(gain).plus(loss)
}

// ## Showing them

pub type Points = Decimal(2)

pub spec fn is_rounded_down(shown: Points, mean: Mean) -> Bool {
  shown.units * mean.count <= mean.total * 100 < (shown.units + 1) * mean.count
}

pub spec fn shows_chance(shown: Points, chance: Mean) -> Bool {
  if chance.total < 0 {
    shown == 0
  } else if chance.total > 100 * chance.count {
    shown == 100
  } else {
    is_rounded_down(shown, chance)
  }
}

// Rounds down, so that a chance is shown as reaching a level only if it does.
pub fn Mean.points(self) -> Points {
  claim is_rounded_down(result, self)
  claim every level: Level { (result.units >= level * 100) == (@total >= level * @count) }

  Points.units((@total * 100).floor_div(@count))
}

// A baseline and an improvement can come from different experts, so their sum can fall outside 0 to
// 100. A level is at least 1 and at most 100, so limiting the sum never changes what's secure.
pub fn Mean.as_chance(self) -> Points {
  claim shows_chance(result, self)
  claim every level: Level { (result.units >= level * 100) == is_at_least(self, level) }

  @points().clamp(0, 100)
}

// Base + gain + loss as it's shown, in hundredths of a point.
pub spec fn shown_net(base: Mean, gain: Mean, loss: Mean) -> Int {
  opaque

  claim 0 <= result <= 10_000
  claim every hundredths in 1..=10_000 {
    (result >= hundredths) == net_gives(base, gain, loss, hundredths)
  }

  (total, count) = (net_total(base, gain, loss), base.count * gain.count * loss.count)
  if total < 0 { 0 } else { min(total * 100 / count, 10_000) }
}
