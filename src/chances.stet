// Looks up a species' chance in any package, for breaking ties. Working each one out would be too
// slow, since all 65,536 packages can tie, and there can be 500 species.
import ./action_sets { Package, includes }
import ./effects { Effect, effect_of, effect_size, gain_in, is_stronger, largest_of, loss_in }
import ./pooling { Pooled, shown_net }
import ./securing { shown_chance }
import ./study { max_actions }

// An action's position plus one, or 0 for no action.
type Slot = u8 where it <= max_actions

// The actions that have a package's largest gain and its largest loss.
data Largest { helper: Slot, harmer: Slot }

// A chance as it's shown, in hundredths of a point.
type Hundredths = u16

// One species' chance in every package.
pub type ChanceTable {
  by_low_byte: List<Largest>,
  by_high_byte: List<Largest>,
  by_helper_and_harmer: List<List<Hundredths>>,
}

// Returns hundredths of a point. The largest gain is in one byte of the package or the other, and
// it's the one that gives the higher chance. The largest loss is the one that gives the lower.
pub inline fn ChanceTable.chance_in(self, package: Package) -> Int {
  (low, high) = (@by_low_byte[package & 0xff], @by_high_byte[package >> 8])
  (one, other) = (@by_helper_and_harmer[low.helper], @by_helper_and_harmer[high.helper])
  max(min(one[low.harmer], one[high.harmer]), min(other[low.harmer], other[high.harmer]))
}

pub fn table_for(pooled: Pooled) -> ChanceTable {
  claim every package: Package { result.chance_in(package) == shown_chance(pooled, package) } by {
    the_bytes_decide(pooled, package)
  }

  ChanceTable {
    by_low_byte: List.filled_by(256, byte => largest_in(pooled, u16(byte))),
    by_high_byte: List.filled_by(256, byte => largest_in(pooled, u16(byte) << 8)),
    by_helper_and_harmer: List.filled_by(max_actions + 1, helper => {
      List.filled_by(max_actions + 1, harmer => chance_with(pooled, helper, harmer))
    }),
  }
}

fn largest_in(pooled: Pooled, package: Package) -> Largest {
  claim effect_of(pooled, result.helper - 1, :gain) == gain_in(pooled, package)
  claim effect_of(pooled, result.harmer - 1, :loss) == loss_in(pooled, package)

  Largest { helper: slot_of(:gain, pooled, package), harmer: slot_of(:loss, pooled, package) }
}

fn slot_of(effect: Effect, pooled: Pooled, package: Package) -> Slot {
  if effects.largest(effect, pooled, package).0 is some(action) { u8(action + 1) } else { 0 }
}

fn chance_with(pooled: Pooled, helper: Int, harmer: Int) -> Hundredths {
  claim result == shown_net(
    pooled.baseline,
    effect_of(pooled, helper - 1, :gain),
    effect_of(pooled, harmer - 1, :loss),
  )

  (gain, loss) = (effect_size(pooled, helper - 1, :gain), effect_size(pooled, harmer - 1, :loss))
  u16(pooled.baseline.net(gain, loss).as_chance().units)
}

// ## Steps for the proof of `table_for`. None of this runs.

proof fn the_bytes_decide(pooled: Pooled, package: Package) {
  spec (low, high) = (package & 0xff, (package >> 8) << 8)
  claim shown_chance(pooled, package) == max(
    min(mixed(pooled, low, low), mixed(pooled, low, high)),
    min(mixed(pooled, high, low), mixed(pooled, high, high)),
  )

  one_part_has_the_largest(:gain, pooled, package, low, high)
  one_part_has_the_largest(:loss, pooled, package, low, high)
  (base, gain, loss) = (pooled.baseline, gain_in(pooled, package), loss_in(pooled, package))
  pooling.more_shows_no_less(base, gain, loss, gain, loss_in(pooled, low))
  pooling.more_shows_no_less(base, gain, loss, gain, loss_in(pooled, high))
  pooling.more_shows_no_less(base, gain_in(pooled, low), loss, gain, loss)
  pooling.more_shows_no_less(base, gain_in(pooled, high), loss, gain, loss)
}

// The chance with one package's largest gain and another's largest loss.
spec fn mixed(pooled: Pooled, helping: Package, harming: Package) -> Int {
  shown_net(pooled.baseline, gain_in(pooled, helping), loss_in(pooled, harming))
}

proof fn one_part_has_the_largest(
  effect: Effect,
  pooled: Pooled,
  package: Package,
  one: Package,
  other: Package,
) {
  require every action in 0..max_actions {
    includes(package, action) == (includes(one, action) or includes(other, action))
  }

  spec whole = largest_of(effect, pooled, package, max_actions).1
  spec first = largest_of(effect, pooled, one, max_actions).1
  spec second = largest_of(effect, pooled, other, max_actions).1
  claim whole == first or whole == second
  claim not is_stronger(first, whole, effect) and not is_stronger(second, whole, effect)
}
