// Two tables that the search makes for each species, since working out every one of 500 species'
// chances in every one of 65,536 packages would be too slow.
//
// An Outlook says only whether a package secures the species, and is asked about every package. A
// ChanceTable gives the chance itself, which breaking a tie needs. It could answer both questions,
// but it's slower, so it's only asked about the packages that tie.
import ./action_sets { ActionPosition, Package, adding, includes, is_within, union }
import ./effects { Effect, effect_of, effect_size, gain_in, is_stronger, largest_of, loss_in }
import ./means { shown_net }
import ./pooling { Pooled }
import ./securing { is_secured, shown_chance, withstands }
import ./study { Level, max_actions }

// What one function gives for each byte of a package, with the other byte's actions left out. That
// takes 512 entries and not 65,536, and is enough wherever the two answers can be combined.
type ByByte<T> { low: List<T>, high: List<T> }

fn by_byte<T>(answer: fn(Package) -> T) -> ByByte<T> {
  ByByte {
    low: List.filled_by(256, byte => answer(u16(byte))),
    high: List.filled_by(256, byte => answer(u16(byte) << 8)),
  }
}

inline fn ByByte.answers_for<T: Plain>(self, package: Package) -> (T, T) {
  (@low[package & 0xff], @high[package >> 8])
}

// ## Whether a package secures it

// `withstood` has the actions whose loss is made up for by the gain of some action in that byte.
pub type Outlook { is_secure_unaided: Bool, withstood: ByByte<Package> }

pub inline fn Outlook.is_secured_by(self, package: Package) -> Bool {
  if package == 0 { return @is_secure_unaided }
  (low, high) = @withstood.answers_for(package)
  is_within(package, union(low, high))
}

pub fn outlook(species: Pooled?, level: Level) -> Outlook {
  claim every package: Package {
    result.is_secured_by(package) == is_secured(species, level, package, :gain_less_loss)
  }

  by_helper = List.filled_by<Package>(max_actions, helper => {
    if species is some(pooled) { withstood_with(pooled, helper, level) } else { 0 }
  })

  withstood = by_byte(part => union_over(part, by_helper))
  prove every package: Package {
    every harmer in 0..max_actions {
      (includes(withstood.low[package & 0xff], harmer)
          or includes(withstood.high[package >> 8], harmer))
        == is_in_union(harmer, package, by_helper, max_actions)
    }
  } by {
    prove every helper in 0..max_actions {
      includes(package, helper)
        == (includes(package & 0xff, helper) or includes((package >> 8) << 8, helper))
    }
  }

  prove every package: Package {
    every harmer in 0..max_actions {
      is_in_union(harmer, package, by_helper, max_actions)
        == (species is some(pooled) and any helper in 0..max_actions {
          includes(package, helper) and withstands(pooled, helper, harmer, level)
        })
    }
  }

  prove every package: Package {
    package == 0 or any action in 0..max_actions { includes(package, action) }
  }

  is_secure_unaided = species is some(pooled) and pooled.baseline.reaches(level)
  Outlook { is_secure_unaided, withstood }
}

spec fn is_in_union(action: ActionPosition, package: Package, sets: [Package], end: Int) -> Bool {
  any at in 0..min(end, max_actions) {
    includes(package, at) and sets.get(at) is some(set) and includes(set, action)
  }
}

// The union of the sets at the package's positions.
fn union_over(package: Package, sets: [Package]) -> Package {
  claim every action in 0..max_actions {
    includes(result, action) == is_in_union(action, package, sets, max_actions)
  }

  var all: Package = 0
  for at in 0..max_actions {
    invariant every action in 0..max_actions {
      includes(all, action) == is_in_union(action, package, sets, at)
    }

    if includes(package, at) { all = union(all, sets[at]) }
  }

  all
}

// The actions whose loss the species withstands, given the helper's gain.
fn withstood_with(pooled: Pooled, helper: ActionPosition, level: Level) -> Package {
  claim every harmer in 0..max_actions {
    includes(result, harmer) == withstands(pooled, helper, harmer, level)
  }

  gain = effect_size(pooled, helper, :gain)
  var harmers: Package = 0
  for harmer in 0..max_actions {
    invariant every other in 0..max_actions {
      includes(harmers, other) == (other < harmer and withstands(pooled, helper, other, level))
    }

    chance = pooled.baseline.net(gain, effect_size(pooled, harmer, :loss))
    if chance.reaches(level) { harmers = adding(harmers, harmer) }
  }

  harmers
}

// ## Its chance in a package

// An action's position plus one, or 0 for no action.
type Slot = u8 where it <= max_actions

// The actions that have a package's largest gain and its largest loss.
data Largest { helper: Slot, harmer: Slot }

// A chance as it's shown, in hundredths of a point.
type Hundredths = u16

// One species' chance in every package.
pub type ChanceTable { largest: ByByte<Largest>, by_helper_and_harmer: List<List<Hundredths>> }

// Returns hundredths of a point. The largest gain is in one byte of the package or the other, and
// it's the one that gives the higher chance. The largest loss is the one that gives the lower.
pub inline fn ChanceTable.chance_in(self, package: Package) -> Int {
  (low, high) = @largest.answers_for(package)
  (one, other) = (@by_helper_and_harmer[low.helper], @by_helper_and_harmer[high.helper])
  max(min(one[low.harmer], one[high.harmer]), min(other[low.harmer], other[high.harmer]))
}

pub fn chance_table(pooled: Pooled) -> ChanceTable {
  claim every package: Package { result.chance_in(package) == shown_chance(pooled, package) } by {
    the_bytes_decide(pooled, package)
  }

  ChanceTable {
    largest: by_byte(part => largest_in(pooled, part)),
    by_helper_and_harmer: List.filled_by(max_actions + 1, helper => {
      List.filled_by(max_actions + 1, harmer => shown_for_slots(pooled, helper, harmer))
    }),
  }
}

fn largest_in(pooled: Pooled, package: Package) -> Largest {
  claim effect_of(pooled, result.helper - 1, :gain) == gain_in(pooled, package)
  claim effect_of(pooled, result.harmer - 1, :loss) == loss_in(pooled, package)

  Largest { helper: slot_of(:gain, pooled, package), harmer: slot_of(:loss, pooled, package) }
}

fn slot_of(effect: Effect, pooled: Pooled, package: Package) -> Slot {
  if effects.largest(effect, pooled, package).0 is some(action) { u8(action + 1) } else { 0 }
}

fn shown_for_slots(pooled: Pooled, helper: Int, harmer: Int) -> Hundredths {
  claim result == shown_net(
    pooled.baseline,
    effect_of(pooled, helper - 1, :gain),
    effect_of(pooled, harmer - 1, :loss),
  )

  (gain, loss) = (effect_size(pooled, helper - 1, :gain), effect_size(pooled, harmer - 1, :loss))
  u16(pooled.baseline.net(gain, loss).as_chance().units)
}

// ## Steps for the proof of `chance_table`. None of this runs.

proof fn the_bytes_decide(pooled: Pooled, package: Package) {
  spec (low, high) = (package & 0xff, (package >> 8) << 8)
  claim shown_chance(pooled, package) == max(
    min(mixed(pooled, low, low), mixed(pooled, low, high)),
    min(mixed(pooled, high, low), mixed(pooled, high, high)),
  )

  one_part_has_the_largest(:gain, pooled, package, low, high)
  one_part_has_the_largest(:loss, pooled, package, low, high)
  (base, gain, loss) = (pooled.baseline, gain_in(pooled, package), loss_in(pooled, package))
  means.more_shows_no_less(base, gain, loss, gain, loss_in(pooled, low))
  means.more_shows_no_less(base, gain, loss, gain, loss_in(pooled, high))
  means.more_shows_no_less(base, gain_in(pooled, low), loss, gain, loss)
  means.more_shows_no_less(base, gain_in(pooled, high), loss, gain, loss)
}

// The chance with one package's largest gain and another's largest loss.
spec fn mixed(pooled: Pooled, helping: Package, harming: Package) -> Int {
  shown_net(pooled.baseline, gain_in(pooled, helping), loss_in(pooled, harming))
}

proof fn one_part_has_the_largest(
  effect: Effect,
  pooled: Pooled,
  package: Package,
  one: Package,
  other: Package,
) {
  require every action in 0..max_actions {
    includes(package, action) == (includes(one, action) or includes(other, action))
  }

  spec whole = largest_of(effect, pooled, package, max_actions).1
  spec first = largest_of(effect, pooled, one, max_actions).1
  spec second = largest_of(effect, pooled, other, max_actions).1
  claim whole == first or whole == second
  claim not is_stronger(first, whole, effect) and not is_stronger(second, whole, effect)
}
