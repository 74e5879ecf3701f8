// A scenario's terms, which change a study's level and costs, and say which packages are allowed.
import json { Json }
import ./action_sets { Package, adding, are_apart, includes, is_possible, is_within }
import ./names { Name, Roster, are_spellings, is_spelling, repeated, spell_all }
import ./pooling { Pooled }
import ./securing { is_secured }
import ./species_tables
import ./study { Action, Cost, Level, Study, max_actions }

pub type Pair = List<Name> where it.size == 2, "must be a pair of actions"
pub type Pairs = List<Pair> where it.size <= 120, "must have at most 120 pairs"

// A term that wasn't sent is none, so that it isn't shown either.
pub data Terms is Json {
  secure_at: Level? = none,
  costs: Map<Name, Cost>? = none,
  committed: List<Name>? = none,
  ruled_out: List<Name>? = none,
  not_together: Pairs? = none,
  must_secure: List<Name>? = none,
}

// ## Reading them

spec fn is_spelled_list(spelled: List<Name>?, sent: List<Name>?, known: [Name]) -> Bool {
  (spelled is none) == (sent is none) and are_spellings(spelled else [], sent else [], known)
}

spec fn are_spelled_pairs(spelled: [Pair], sent: [Pair], known: [Name]) -> Bool {
  spelled.size == sent.size and every at, pair in spelled { are_spellings(pair, sent[at], known) }
}

spec fn are_spelled_costs(spelled: Map<Name, Cost>, sent: Map<Name, Cost>, known: [Name]) -> Bool {
  (every name, cost in sent {
    any kept, same in spelled { is_spelling(kept, name, known) and same == cost }
  })
    and every kept, same in spelled {
      any name, cost in sent { is_spelling(kept, name, known) and same == cost }
    }
}

// Whether these are the terms that were sent, and no others, with the study's own names.
pub spec fn Terms.are_as_sent(self, sent: Terms, study: Study) -> Bool {
  actions = study.action_names()
  @secure_at == sent.secure_at
    and (@costs is none) == (sent.costs is none)
    and (if @costs is some(costs) and sent.costs is some(given) {
      are_spelled_costs(costs, given, actions)
    })
    and is_spelled_list(@committed, sent.committed, actions)
    and is_spelled_list(@ruled_out, sent.ruled_out, actions)
    and (@not_together is none) == (sent.not_together is none)
    and are_spelled_pairs(@not_together else [], sent.not_together else [], actions)
    and is_spelled_list(@must_secure, sent.must_secure, study.species)
}

// Whether each action that has to be bought, and each species that has to be secured, is the
// study's.
pub spec fn Terms.require_only_known_names(self, study: Study) -> Bool {
  (every name in @committed else [] {
    any action in study.actions { action.name == name }
  }) and every name in @must_secure else [] { study.species.has(name) }
}

// Returns the same terms in the study's spelling, which is how the rest of the code expects them.
// Fails if a name is unknown or ambiguous, or is repeated within one list, one pair or the costs.
pub fn Terms.spelled_as(self, study: Study) -> Terms {
  claim if succeeds {
    result.are_as_sent(self, study) and result.require_only_known_names(study)
  }

  actions = Roster(study.action_names())
  Terms {
    secure_at: @secure_at,
    costs: @costs.map(costs => spell_costs(costs, actions)),
    committed: @committed.map(names => spell_all(names, actions, "committed")),
    ruled_out: @ruled_out.map(names => spell_all(names, actions, "ruled_out")),
    not_together: @not_together.map(pairs => spell_pairs(pairs, actions)),
    must_secure: @must_secure.map(names => spell_all(names, Roster(study.species), "must_secure")),
  }
}

fn spell_costs(sent: Map<Name, Cost>, actions: Roster) -> Map<Name, Cost> {
  claim if succeeds { are_spelled_costs(result, sent, actions.names) }

  var spelled = Map<Name, Cost>()
  for name, cost in sent {
    invariant every kept, same in spelled {
      any done, given in sent { is_spelling(kept, done, actions.names) and same == given }
    }

    action = actions.names[actions.find(name, "costs.{name}")]
    if spelled.has(action) { fail repeated("costs.{name}") }
    spelled[action] = cost
  }

  spelled
}

fn spell_pairs(sent: Pairs, actions: Roster) -> Pairs {
  claim if succeeds { are_spelled_pairs(result, sent, actions.names) }

  var spelled = List<Pair>()
  for index, pair in sent {
    spelled.push(spell_all(pair, actions, "not_together[{index}]"))
  }

  spelled
}

// ## Applying them

// The study as it would be with this level and these costs.
pub fn Terms.applied_to(self, study: Study) -> Study {
  claim never panics
  claim result.secure_at == if @secure_at is some(level) { level } else { study.secure_at }
  claim result.species == study.species and result.actions.size == study.actions.size
  claim every at, action in study.actions {
    result.actions[at].name == action.name
      and result.actions[at].cost
        == if @costs is some(costs) and costs.get(action.name) is some(new) {
          new
        } else {
          action.cost
        }
  }

  actions = study.actions.map(action => {
    Action { name: action.name, cost: @costs?.get(action.name) else action.cost }
  })

  Study { ..study, secure_at: @secure_at else study.secure_at, actions }
}

spec fn Terms.allow_actions(self, package: Package, study: Study) -> Bool {
  is_possible(study.actions, package)
    and (every at, action in study.actions {
      (if (@committed else []).has(action.name) { includes(package, at) })
        and if (@ruled_out else []).has(action.name) { not includes(package, at) }
    })
    and every pair in @not_together else [] {
      any at, action in study.actions { pair.has(action.name) and not includes(package, at) }
    }
}

// Whether the package secures each species that it must, of those before `end`.
spec fn Terms.allow_outcome(
  self,
  package: Package,
  study: Study,
  species: [Pooled?],
  end: Int,
) -> Bool {
  every at, name in study.species {
    if at < end and (@must_secure else []).has(name) {
      species.get(at) is some(each) and is_secured(each, study.secure_at, package, :gain_less_loss)
    }
  }
}

// Whether the package meets all the terms, which have already been applied to `study`.
pub spec fn Terms.allow(self, package: Package, study: Study, species: [Pooled?]) -> Bool {
  @allow_actions(package, study) and @allow_outcome(package, study, species, study.species.size)
}

// Returns the packages that meet all the terms, in the order of `all_packages`. The terms have
// already been applied to `study`, and `species` has its pooled figures.
pub fn Terms.allowed_packages(self, study: Study, species: [Pooled?]) -> List<Package> {
  claim every package: Package { result.has(package) == @allow(package, study, species) }

  var allowed = @allowed_by_actions(study)
  for at, name in study.species {
    invariant every package: Package {
      allowed.has(package)
        == (@allow_actions(package, study) and @allow_outcome(package, study, species, end: at))
    }

    if (@must_secure else []).has(name) {
      outlook = species_tables.outlook(species[at], study.secure_at)
      allowed.retain(package => outlook.is_secured_by(package))
    }
  }

  allowed
}

// The packages that meet the terms about actions.
fn Terms.allowed_by_actions(self, study: Study) -> List<Package> {
  claim every package: Package { result.has(package) == @allow_actions(package, study) }

  committed = package_of(@committed else [], study)
  ruled_out = package_of(@ruled_out else [], study)
  pairs = (@not_together else []).map(pair => package_of(pair, study))
  prove every package: Package {
    pairs.any(pair => is_within(pair, package)) == any pair in @not_together else [] {
      every at, action in study.actions {
        if pair.has(action.name) { includes(package, at) }
      }
    }
  }

  action_sets.all_packages(study.actions).filter(package => {
    is_within(committed, package)
      and are_apart(package, ruled_out)
      and not pairs.any(pair => is_within(pair, package))
  })
}

fn package_of(names: [Name], study: Study) -> Package {
  claim every at in 0..max_actions {
    includes(result, at) == (at < study.actions.size and names.has(study.actions[at].name))
  }

  var package: Package = 0
  for at, action in study.actions {
    if names.has(action.name) { package = adding(package, at) }
  }

  package
}
