// The studies and estimates that the tests send. These types share nothing with the server's, so
// they pin the names of its fields, and can hold values that it should refuse.
import json { Json }

pub data SentAction { name: Text, cost: Int }

pub data SentStudy is Json {
  title: Text,
  secure_at: Int,
  species: List<Text>,
  actions: List<SentAction>,
}

// Each action is a name and a cost.
pub fn study_of(
  species: [Str],
  actions: [(Str, Int)],
  secure_at: Int = 70,
  title: Str = "A study",
) -> SentStudy {
  SentStudy {
    title,
    secure_at,
    species: species.map(name => "{name}"),
    actions: actions.map(((name, cost)) => SentAction { name, cost }),
  }
}

// Replaces one name, whether it's the title, a species or an action.
pub fn SentStudy.renaming(self, from: Str, to: Str) -> SentStudy {
  SentStudy {
    title: if @title == from { to } else { @title },
    secure_at: @secure_at,
    species: @species.map(name => if name == from { "{to}" } else { copy name }),
    actions: @actions.map(action => if action.name == from {
      SentAction { name: to, cost: action.cost }
    } else {
      copy action
    }),
  }
}

pub data SentEntry {
  species: Text,
  baseline: Int,
  actions: Map<Text, Int?> = Map(),
  others_no_effect: Bool? = none,
}

pub SentEntry is Json { omits_defaults = true }

// Each figure is an action's name and its chance. A none is sent as null.
pub fn entry(species: Str, baseline: Int, figures: [(Str, Int?)] = []) -> SentEntry {
  var sent = SentEntry { species, baseline }
  for (action, chance) in figures { sent.actions[action] = chance }
  sent
}

test "an entry is sent with its nulls and its false, and without what it wasn't given" {
  expect json.encode(entry("Moth", 0)) == `{"species":"Moth","baseline":0}`
  sent = SentEntry { ..entry("Moth", 0, [("Fence", 0), ("Bait", none)]), others_no_effect: false }
  expect json.encode(sent)
    == `{"species":"Moth","baseline":0,"actions":{"Fence":0,"Bait":null},"others_no_effect":false}`
}

// ## Examples that several files use

pub const desert = study_of(
  ["Bilby", "Quoll", "Parrot", "Skink", "Moth"],
  [("Fencing", 500), ("Baiting", 200), ("Weeding", 100)],
  title: "Desert",
)

pub const bilby = entry("Bilby", 20, [("Fencing", 80)])

// Two experts' estimates for the desert, which pool to these chances. Nobody knows the Moth.
//
//            nothing  Fencing (500)  Baiting (200)  Weeding (100)
//   Bilby    30       85             70             -
//   Quoll    50       90             60             -
//   Parrot   60       -              -              75
//   Skink    10       40             -              15
pub const desert_sheets: List<List<SentEntry>> = [
  [
    entry("Bilby", 20, [("Fencing", 80), ("Baiting", 60)]),
    entry("Quoll", 50, [("Fencing", 90), ("Baiting", 60)]),
    entry("Skink", 10, [("Fencing", 40), ("Weeding", 15)]),
  ],
  [entry("Bilby", 40, [("Fencing", 90)]), entry("Parrot", 60, [("Weeding", 75)])],
]

// One of each kind of term, for a scenario on the desert.
pub const every_term = `"secure_at":20,"costs":{"Fencing":5,"Baiting":0},"committed":["Baiting"],`
  + `"ruled_out":["Weeding"],"not_together":[["Fencing","Weeding"]],"must_secure":["Bilby"]`
