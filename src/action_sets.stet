// A package is a set of actions, which is kept as bits so that the search can test it quickly.
import ./study { Actions, max_actions }

// It has a bit for each action's position in the study.
pub type Package = u16
pub type ActionPosition = Int where 0 <= it < max_actions

pub fn includes(package: Package, action: ActionPosition) -> Bool {
  // The code and its claims both call this, so only this claim would notice a mistake in it.
  claim result == ((Int(package) / (1 << action)) % 2 == 1)

  ((package >> action) & 1) == 1
}

pub fn adding(package: Package, action: ActionPosition) -> Package {
  claim every other in 0..max_actions {
    includes(result, other) == (other == action or includes(package, other))
  }

  package | (u16(1) << action)
}

pub fn removing(package: Package, action: ActionPosition) -> Package {
  claim every other in 0..max_actions {
    includes(result, other) == (other != action and includes(package, other))
  }

  claim if includes(package, action) { result < package }

  package & ~(u16(1) << action)
}

pub inline fn union(a: Package, b: Package) -> Package {
  claim every action in 0..max_actions {
    includes(result, action) == (includes(a, action) or includes(b, action))
  }

  a | b
}

pub inline fn intersection(a: Package, b: Package) -> Package {
  claim every action in 0..max_actions {
    includes(result, action) == (includes(a, action) and includes(b, action))
  }

  a & b
}

pub inline fn is_within(a: Package, b: Package) -> Bool {
  claim result == every action in 0..max_actions { includes(b, action) or not includes(a, action) }

  (a & ~b) == 0
}

pub inline fn are_apart(a: Package, b: Package) -> Bool {
  claim result
    == every action in 0..max_actions { not (includes(a, action) and includes(b, action)) }

  (a & b) == 0
}

// Whether the package is made of the study's own actions.
pub spec fn is_possible(actions: Actions, package: Package) -> Bool { package < 1 << actions.size }

// In the order that breaks ties between equal totals.
pub fn all_packages(actions: Actions) -> List<Package> {
  claim every package: Package { result.has(package) == is_possible(actions, package) }

  List.filled_by(1 << actions.size, bits => u16(bits))
}
