// The studies and estimates that the tests send. These types share nothing with the server's, so
// they pin the names of its fields, and can hold values that it should refuse.
import json { Json }

pub data SentAction { name: Text, cost: Int }

pub data SentStudy is Json {
  title: Text,
  secure_at: Int,
  species: List<Text>,
  actions: List<SentAction>,
}

// Each action is a name and a cost.
pub fn study_of(
  species: [Str],
  actions: [(Str, Int)],
  secure_at: Int = 70,
  title: Str = "A study",
) -> SentStudy {
  SentStudy {
    title,
    secure_at,
    species: species.map(name => "{name}"),
    actions: actions.map(((name, cost)) => SentAction { name, cost }),
  }
}

// ## Examples that several files use

pub const desert = study_of(
  ["Bilby", "Quoll", "Parrot", "Skink", "Moth"],
  [("Fencing", 500), ("Baiting", 200), ("Weeding", 100)],
  title: "Desert",
)
