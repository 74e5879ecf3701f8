// Finds the highest chance that any of a list of packages gives each species. Working out its
// chance in each one would be too slow, since there can be 65,536 packages and 500 species.
import ./pooling { Mean, Points, Pooled, no_change }
import ./securing { ActionPosition, Package, adding, includes, union }
import ./study { Actions }

// Returns each species' highest chance, as it's shown, or none if nobody estimated it.
pub fn best_chances(packages: [Package], actions: Actions, species: [Pooled?]) -> List<Points?> {
  require not packages.is_empty()

  unions = unions_within(packages, actions)
  species.map(each => each.map(pooled => best_chance(pooled, unions, actions)))
}

// Tries each loss that the species could bear, with the largest gain in any package that does it no
// more harm than that. If that package does less harm, a smaller loss gives its true chance.
fn best_chance(pooled: Pooled, unions: [Package?], actions: Actions) -> Points {
  var losses = List.filled_by(actions.size, action => pooled.effect(action, :loss))
  losses.push(no_change)

  var best = Points.units(0)
  for loss in losses {
    usable = unions[no_worse_than(loss, pooled, actions)] else continue
    (_, gain) = securing.largest(:gain, pooled, usable)
    best = max(best, pooled.baseline.net(gain, loss).as_chance())
  }

  best
}

// The actions that do the species no more harm than this.
fn no_worse_than(loss: Mean, pooled: Pooled, actions: Actions) -> Package {
  var mild: Package = 0
  for action in 0..actions.size {
    if not pooled.effect(action, :loss).outdoes(loss, :loss) { mild = adding(mild, action) }
  }

  mild
}

// Returns a table with an entry for each set of actions. That's the union of the packages which lie
// within the set, or none if no package does.
fn unions_within(packages: [Package], actions: Actions) -> List<Package?> {
  var is_listed = List.filled(1 << actions.size, false)
  for package in packages { is_listed[package] = true }

  var unions = List<Package?>()
  for bits, is_whole in is_listed {
    set = u16(bits)
    unions.push(if is_whole { set } else { union_of_parts(set, unions, actions) })
  }

  unions
}

// A package that's within a set, and isn't all of it, is within that set less one of its actions.
// Those sets are smaller numbers, so `unions` already has their entries.
fn union_of_parts(set: Package, unions: [Package?], actions: Actions) -> Package? {
  var all: Package? = none
  for action in 0..actions.size {
    if includes(set, action) and unions[removing(set, action)] is some(part) {
      all = union(all else 0, part)
    }
  }

  all
}

fn removing(package: Package, action: ActionPosition) -> Package { package & ~(u16(1) << action) }
