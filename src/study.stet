// What a study asks: which actions are proposed, for which species, and what counts as secure.
import json { Json }
import ./names { Name, NewName, are_distinct, is_visible }

// Every combination of actions is tried, so each one more doubles the work of closing.
pub const max_actions = 16
pub const max_species = 500

// Whole units of any one currency. The limit keeps a package's total exact in JavaScript.
pub type Cost = Int where 0 <= it <= 100_000_000_000_000

pub type Budget = Int where it >= 0

// The chance of survival, in percent, at which a species counts as secure.
pub type Level = Int where 1 <= it <= 100

pub data Action is Json { name: Name, cost: Cost }

pub type Actions = List<Action> where 1 <= it.size <= max_actions, "must have 1 to 16 actions"

pub type SpeciesNames = List<Name> where 1 <= it.size <= max_species, "must have 1 to 500 species"

// A study is never edited, so other data refers to its actions and species by their positions.
pub data Study { title: Name, secure_at: Level, actions: Actions, species: SpeciesNames }

pub fn Study.action_names(self) -> List<Name> {
  // The code and its claims both call this, so only this claim would notice a mistake in it.
  claim result.size == @actions.size and every at, action in @actions { result[at] == action.name }

  @actions.map(action => action.name)
}

pub spec fn Study.has_distinct_names(self) -> Bool {
  are_distinct(@action_names()) and are_distinct(@species)
}

// ## A new study

pub data NewAction is Json { name: NewName, cost: Cost }

pub type NewActions = List<NewAction> where 1 <= it.size <= max_actions, "must have 1 to 16 actions"

pub type NewSpecies = List<NewName> where 1 <= it.size <= max_species, "must have 1 to 500 species"

// A Study as a client writes it.
pub data NewStudy is Json {
  title: NewName,
  secure_at: Level,
  actions: NewActions,
  species: NewSpecies,
}

pub fn NewStudy.to_study(self) -> Study {
  claim result.has_visible_names()

  Study {
    title: @title,
    secure_at: @secure_at,
    actions: @actions.map(action => Action { name: action.name, cost: action.cost }),
    species: @species.map(name => Name(name)),
  }
}

pub spec fn Study.has_visible_names(self) -> Bool {
  is_visible(@title)
    and (every action in @actions { is_visible(action.name) })
    and every name in @species { is_visible(name) }
}
