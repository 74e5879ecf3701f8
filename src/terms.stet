// A scenario's terms, which change a study's level and costs, and say which packages are allowed.
import json { Json }
import ./lookup { positions, repeated, spell_all, unknown }
import ./pooling { Pooled }
import ./search
import ./securing { Package, adding, is_within }
import ./study { Action, Cost, Level, Name, Study, key_of }

pub type Pair = List<Name> where it.size == 2, "must be a pair of actions"
pub type Pairs = List<Pair> where it.size <= 120, "must have at most 120 pairs"

// A term that wasn't sent is none, so that it isn't shown either.
pub data Terms is Json {
  secure_at: Level? = none,
  costs: Map<Name, Cost>? = none,
  committed: List<Name>? = none,
  ruled_out: List<Name>? = none,
  not_together: Pairs? = none,
  must_secure: List<Name>? = none,
}

// ## Reading them

// Returns the same terms in the study's spelling, which is how the rest of the code expects them.
// Fails if a name is unknown, or is repeated within one list, one pair or the costs.
pub fn Terms.spelled_as(self, study: Study) -> Terms {
  actions = study.actions.map(action => action.name)
  Terms {
    secure_at: @secure_at,
    costs: @costs.map(costs => spell_costs(costs, actions)),
    committed: @committed.map(names => spell_all(names, actions, "committed")),
    ruled_out: @ruled_out.map(names => spell_all(names, actions, "ruled_out")),
    not_together: @not_together.map(pairs => spell_pairs(pairs, actions)),
    must_secure: @must_secure.map(names => spell_all(names, study.species, "must_secure")),
  }
}

fn spell_costs(sent: Map<Name, Cost>, actions: [Name]) -> Map<Name, Cost> {
  action_positions = positions(actions)
  var spelled = Map<Name, Cost>()
  for name, cost in sent {
    at = action_positions.get(key_of(name)) else fail unknown("costs.{name}")
    if spelled.has(actions[at]) { fail repeated("costs.{name}") }
    spelled[actions[at]] = cost
  }

  spelled
}

fn spell_pairs(sent: Pairs, actions: [Name]) -> Pairs {
  var spelled = List<Pair>()
  for index, pair in sent {
    spelled.push(spell_all(pair, actions, "not_together[{index}]"))
  }

  spelled
}

// ## Applying them

// The study as it would be with this level and these costs.
pub fn Terms.applied_to(self, study: Study) -> Study {
  actions = study.actions.map(action => {
    Action { name: action.name, cost: @costs?.get(action.name) else action.cost }
  })

  Study { ..study, secure_at: @secure_at else study.secure_at, actions }
}

// Returns the packages that meet all the terms, in the order that breaks ties. The terms have
// already been applied to `study`, and `species` has its pooled figures.
pub fn Terms.allowed_packages(self, study: Study, species: [Pooled?]) -> List<Package> {
  committed = package_of(@committed else [], study)
  ruled_out = package_of(@ruled_out else [], study)
  pairs = (@not_together else []).map(pair => package_of(pair, study))
  var allowed = search.all_packages(study.actions).filter(package => {
    is_within(committed, package)
      and is_within(package, ~ruled_out)
      and not pairs.any(pair => is_within(pair, package))
  })

  for at, name in study.species {
    if (@must_secure else []).has(name) {
      outlook = securing.outlook(species[at], study.secure_at)
      allowed.retain(package => outlook.is_secured_by(package))
    }
  }

  allowed
}

fn package_of(names: [Name], study: Study) -> Package {
  var package: Package = 0
  for at, action in study.actions {
    if names.has(action.name) { package = adding(package, at) }
  }

  package
}
