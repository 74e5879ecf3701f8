// One expert's estimates for one study, as they're sent and as they're stored.
import json { Json }
import ./lookup { are_positions, is_at, positions, repeated, unknown }
import ./study { Name, Study, key_of }

// A chance of survival.
pub type Percent = Int where 0 <= it <= 100

// One expert's view of one species. The estimate for doing nothing is required, so a figure for an
// action can't be stored without the one that it's measured against.
pub data Estimate {
  baseline: Percent,
  with_action: List<Percent?>,  // By the action's position. A skipped action is none.
}

// By the species' position. A skipped species is none.
pub data Sheet { estimates: List<Estimate?> }

// An Estimate as a client writes it. An action that's null is skipped. So is one that's left out,
// unless `others_no_effect` is true, which gives it the baseline as its figure.
pub data Entry {
  species: Name,
  baseline: Percent,
  actions: Map<Name, Percent?> = Map(),
  others_no_effect: Bool? = none,  // It's optional so that a reply can leave it out.
}

pub Entry is Json { null_is_none = false }

// Whether this has each of the entry's figures under the action that it names, and no others.
spec fn Estimate.is_as_sent(self, entry: Entry, actions: [Name]) -> Bool {
  @baseline == entry.baseline
    and (every name, chance in entry.actions {
      any at, kept in @with_action { is_at(name, actions, at) and kept == chance }
    })
    and every at, kept in @with_action {
      kept is none
        or any name, chance in entry.actions { is_at(name, actions, at) and kept == chance }
    }
}

// Whether `at` is the position of the entry's species, and the estimate there is the entry's.
spec fn holds(
  estimates: [Estimate?],
  at: Int,
  entry: Entry,
  species: [Name],
  actions: [Name],
) -> Bool {
  is_at(entry.species, species, at)
    and estimates.get(at) is some(some(estimate))
    and estimate.is_as_sent(entry, actions)
}

pub fn from_entries(study: Study, entries: [Entry]) -> Sheet {
  spec actions = study.actions.map(action => action.name)
  claim if succeeds { result.estimates.size == study.species.size }

  // Everything that was sent is kept, under the species that it names.
  claim if succeeds {
    every entry in entries {
      any at in 0..study.species.size { holds(result.estimates, at, entry, study.species, actions) }
    }
  }

  // Nothing is filled in for a species that was skipped.
  claim if succeeds {
    every at, kept in result.estimates {
      kept is none
        or any entry in entries { holds(result.estimates, at, entry, study.species, actions) }
    }
  }

  species_positions = positions(study.species)
  action_positions = positions(study.actions.map(action => action.name))
  var estimates = List.filled<Estimate?>(study.species.size, none)
  for index, entry in entries {
    field = "estimates[{index}].species"
    at = species_positions.get(key_of(entry.species)) else fail unknown(field)
    if estimates[at] is not none { fail repeated(field) }
    estimates[at] =
      entry.to_estimate(action_positions, study.actions.size, "estimates[{index}].actions")
  }

  Sheet { estimates }
}

fn Entry.to_estimate(
  self,
  action_positions: Map<Text, Int>,
  action_count: Size,
  field: Str,
) -> Estimate {
  claim every actions: List<Name> {
    if succeeds and are_positions(action_positions, actions) { result.is_as_sent(self, actions) }
  }

  if_left_out: Percent? = if @others_no_effect == true { @baseline } else { none }
  var with_action = List.filled(action_count, if_left_out), seen = Set<Int>()
  for name, chance in @actions {
    invariant every done, sent in @actions {
      _rest.has(done)
        or (action_positions.get(key_of(done)) is some(at)
          and seen.has(at)
          and with_action.get(at) == some(sent))
    }

    invariant every at, kept in with_action {
      kept is none
        or any done, sent in @actions { action_positions.get(key_of(done)) == at and kept == sent }
    }

    at = action_positions.get(key_of(name)) else fail unknown("{field}.{name}")
    if not seen.add(at) { fail repeated("{field}.{name}") }
    with_action[at] = chance
  }

  Estimate { baseline: @baseline, with_action }
}

pub fn Sheet.to_entries(self, study: Study) -> List<Entry> {
  var entries = List<Entry>()
  for species_at, given in @estimates {
    estimate = given else continue
    var actions = Map<Name, Percent?>()
    for at, chance in estimate.with_action {
      if chance is not none { actions[study.actions[at].name] = chance }
    }

    entries.push(Entry { species: study.species[species_at], baseline: estimate.baseline, actions })
  }

  entries
}
