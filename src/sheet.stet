// One expert's estimates for one study, as they're sent and as they're stored.
import json { Json }
import ./names { Name, Roster, are_distinct, is_at, repeated }
import ./study { Study }

// A chance of survival.
pub type Percent = Int where 0 <= it <= 100

// One expert's view of one species. The estimate for doing nothing is required, so a figure for an
// action can't be stored without the one that it's measured against.
pub data Estimate {
  baseline: Percent,
  with_action: List<Percent?>,  // By the action's position. A skipped action is none.
}

// By the species' position. A skipped species is none.
pub data Sheet { estimates: List<Estimate?> }

// An Estimate as a client writes it. An action that's null is skipped. So is one that's left out,
// unless `others_no_effect` is true, which gives it the baseline as its figure.
pub data Entry {
  species: Name,
  baseline: Percent,
  actions: Map<Name, Percent?> = Map(),
  others_no_effect: Bool? = none,  // It's optional so that a reply can leave it out.
}

pub Entry is Json { null_is_none = false }

// What the entry says of an action that it doesn't name.
spec fn Entry.for_others(self) -> Percent? {
  if @others_no_effect is some(true) { @baseline } else { none }
}

// Whether this has each of the entry's figures and nulls under the action that it names, and what
// it says of the others under the rest.
spec fn Estimate.is_as_sent(self, entry: Entry, actions: [Name]) -> Bool {
  @baseline == entry.baseline
    and @with_action.size == actions.size
    and (every name, chance in entry.actions {
      any at, kept in @with_action { is_at(name, actions, at) and kept == chance }
    })
    and every at, kept in @with_action {
      kept == entry.for_others()
        or any name, chance in entry.actions { is_at(name, actions, at) and kept == chance }
    }
}

// Whether `at` is the position of the entry's species, and the estimate there is the entry's.
spec fn holds(
  estimates: [Estimate?],
  at: Int,
  entry: Entry,
  species: [Name],
  actions: [Name],
) -> Bool {
  is_at(entry.species, species, at)
    and estimates.get(at) is some(some(estimate))
    and estimate.is_as_sent(entry, actions)
}

pub fn from_entries(study: Study, entries: [Entry]) -> Sheet {
  spec actions = study.action_names()
  claim if succeeds { result.estimates.size == study.species.size }

  // Everything that was sent is kept, under the species that it names.
  claim if succeeds {
    every entry in entries {
      any at in 0..study.species.size { holds(result.estimates, at, entry, study.species, actions) }
    }
  }

  // A figure that was typed is never replaced, and a null never becomes a figure.
  claim if succeeds and are_distinct(study.species) and are_distinct(actions) {
    every entry in entries {
      every name, chance in entry.actions {
        every species_at, kept in result.estimates {
          every at in 0..actions.size {
            if is_at(entry.species, study.species, species_at) and is_at(name, actions, at) {
              kept is some(estimate) and estimate.with_action.get(at) == some(chance)
            }
          }
        }
      }
    }
  }

  // Nothing is filled in for a species that was skipped.
  claim if succeeds {
    every at, kept in result.estimates {
      kept is none
        or any entry in entries { holds(result.estimates, at, entry, study.species, actions) }
    }
  }

  known_species = Roster(study.species)
  known_actions = Roster(study.action_names())
  var estimates = List.filled<Estimate?>(study.species.size, none)
  for index, entry in entries {
    field = "estimates[{index}].species"
    at = known_species.find(entry.species, field)
    if estimates[at] is not none { fail repeated(field) }
    estimates[at] = entry.to_estimate(known_actions, "estimates[{index}].actions")
  }

  Sheet { estimates }
}

fn Entry.to_estimate(self, known: Roster, field: Str) -> Estimate {
  claim if succeeds { result.is_as_sent(self, known.names) }

  if_left_out: Percent? = if @others_no_effect == true { @baseline } else { none }
  var with_action = List.filled(known.names.size, if_left_out), seen = Set<Int>()
  for name, chance in @actions {
    invariant every done, sent in @actions {
      _rest.has(done) or any at, kept in with_action {
        is_at(done, known.names, at) and seen.has(at) and kept == sent
      }
    }

    invariant every at, kept in with_action {
      kept == if_left_out
        or any done, sent in @actions { is_at(done, known.names, at) and kept == sent }
    }

    at = known.find(name, "{field}.{name}")
    if not seen.add(at) { fail repeated("{field}.{name}") }
    with_action[at] = chance
  }

  Estimate { baseline: @baseline, with_action }
}

pub fn Sheet.to_entries(self, study: Study) -> List<Entry> {
  claim every entry in result { entry.others_no_effect is none }

  var entries = List<Entry>()
  for species_at, given in @estimates {
    estimate = given else continue
    var actions = Map<Name, Percent?>()
    for at, chance in estimate.with_action {
      if chance is not none { actions[study.actions[at].name] = chance }
    }

    entries.push(Entry { species: study.species[species_at], baseline: estimate.baseline, actions })
  }

  entries
}

// Whether this has all that `short` has, and types out the figures that `short` leaves to be filled
// in.
spec fn Entry.types_out(self, short: Entry, actions: [Name]) -> Bool {
  fills = short.others_no_effect == true
  @species == short.species
    and @baseline == short.baseline
    and @others_no_effect is none
    and (every name, chance in short.actions { @actions.get(name) == some(chance) })
    and (every name, chance in @actions {
      short.actions.has(name) or (fills and chance == @baseline)
    })
    and if fills {
      every at in 0..actions.size {
        any name, _ in @actions { is_at(name, actions, at) }
      }
    }
}

// Using others_no_effect makes the same sheet as typing out the figures that it fills in. Only the
// sheet is stored, so all that's worked out from it is the same too.
pub fn filling_in_is_typing_out(study: Study, short: [Entry], typed: [Entry]) -> Bool {
  spec actions = study.action_names()
  proved require are_distinct(study.species), are_distinct(actions)
  proved require typed.size == short.size,
    every at, entry in typed { entry.types_out(short[at], actions) }
  claim if succeeds { result }

  filled = from_entries(study, short).estimates
  written = from_entries(study, typed).estimates
  prove every index in 0..short.size {
    every at in 0..study.species.size {
      if is_at(short[index].species, study.species, at) {
        holds(filled, at, short[index], study.species, actions)
          and holds(written, at, typed[index], study.species, actions)
      }
    }
  }

  prove every index in 0..short.size {
    every at in 0..study.species.size {
      if is_at(short[index].species, study.species, at) { filled[at] == written[at] }
    }
  } by {
    if is_at(short[index].species, study.species, at)
        and filled[at] is some(one)
        and written[at] is some(other) {
      same_figures(one, other, short[index], typed[index], actions)
    }
  }

  filled == written
}

proof fn same_figures(
  filled: Estimate,
  written: Estimate,
  short: Entry,
  typed: Entry,
  actions: [Name],
) {
  require are_distinct(actions), typed.types_out(short, actions)
  require filled.is_as_sent(short, actions), written.is_as_sent(typed, actions)
  claim filled == written

  prove every name, chance in typed.actions {
    every at in 0..actions.size {
      if is_at(name, actions, at) { written.with_action[at] == chance }
    }
  }

  prove every name, chance in short.actions {
    every at in 0..actions.size {
      if is_at(name, actions, at) {
        filled.with_action[at] == chance and written.with_action[at] == chance
      }
    }
  }
}
