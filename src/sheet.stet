// One expert's estimates for one study, as they're sent and as they're stored.
import error
import json { Json }
import unicode
import ./study { Name, Study }

// A chance of survival.
pub type Percent = u8 where it <= 100

// One expert's view of one species. The estimate for doing nothing is required, so a figure for an
// action can't be stored without the one that it's measured against.
pub data Estimate {
  baseline: Percent,
  with_action: List<Percent?>,  // By the action's position. A skipped action is none.
}

// By the species' position. A skipped species is none.
pub data Sheet { estimates: List<Estimate?> }

// An Estimate as a client writes it. An action that's null or left out is skipped.
pub data Entry is Json { species: Name, baseline: Percent, actions: Map<Name, Percent?> = Map() }

pub fn from_entries(study: Study, entries: [Entry]) -> Sheet {
  species_positions = positions(study.species)
  action_positions = positions(study.actions.map(action => action.name))
  var estimates = List.filled<Estimate?>(study.species.size, none)
  for index, entry in entries {
    field = "estimates[{index}].species"
    at = species_positions.get(unicode.name_key(entry.species)) else fail unknown(field)
    if estimates[at] is not none { fail repeated(field) }
    estimates[at] = entry.to_estimate(action_positions, "estimates[{index}].actions")
  }

  Sheet { estimates }
}

fn Entry.to_estimate(self, action_positions: Map<Text, Int>, field: Str) -> Estimate {
  var with_action = List.filled<Percent?>(action_positions.size, none), seen = Set<Int>()
  for name, chance in @actions {
    at = action_positions.get(unicode.name_key(name)) else fail unknown("{field}.{name}")
    if not seen.add(at) { fail repeated("{field}.{name}") }
    with_action[at] = chance
  }

  Estimate { baseline: @baseline, with_action }
}

pub fn Sheet.to_entries(self, study: Study) -> List<Entry> {
  var entries = List<Entry>()
  for species_at, given in @estimates {
    estimate = given else continue
    var actions = Map<Name, Percent?>()
    for at, chance in estimate.with_action {
      if chance is not none { actions[study.actions[at].name] = chance }
    }

    entries.push(Entry { species: study.species[species_at], baseline: estimate.baseline, actions })
  }

  entries
}

fn positions(names: [Name]) -> Map<Text, Int> {
  var found = Map<Text, Int>()
  for at, name in names { found[unicode.name_key(name)] = at }
  found
}

fn unknown(field: Str) -> error.Error {
  error.with_field(error.bad_request("isn't in this study", code: "unknown_name"), field)
}

fn repeated(field: Str) -> error.Error {
  error.with_field(error.bad_request("is listed twice", code: "repeated"), field)
}
