// What a study asks: which actions are proposed, for which species, and what counts as secure.
import json { Json }
import unicode

// Every combination of actions is tried, so each one more doubles the work of closing.
pub const max_actions = 16
pub const max_species = 500

pub type Name = Text
  where it.size <= 120 and not unicode.trim(it).is_empty(), "must be 1 to 120 bytes, and not blank"

// Whole units of any one currency. The limit keeps a package's total exact in JavaScript.
pub type Cost = Int where 0 <= it <= 100_000_000_000_000

pub type Budget = Int where it >= 0

// The chance of survival, in percent, at which a species counts as secure.
pub type Level = Int where 1 <= it <= 100

pub data Action is Json { name: Name, cost: Cost }

pub type Actions = List<Action> where 1 <= it.size <= max_actions, "must have 1 to 16 actions"

pub type SpeciesNames = List<Name> where 1 <= it.size <= max_species, "must have 1 to 500 species"

// A study is never edited, so other data refers to its actions and species by their positions.
pub data Study { title: Name, secure_at: Level, actions: Actions, species: SpeciesNames }

// A new study's names have to show something. Saved ones needn't, so Name can't require it.
pub type NewName = Text
  where it.size <= 120 and is_visible(it), "must be 1 to 120 bytes, and not blank"

pub data NewAction is Json { name: NewName, cost: Cost }

pub type NewActions = List<NewAction> where 1 <= it.size <= max_actions, "must have 1 to 16 actions"

pub type NewSpecies = List<NewName> where 1 <= it.size <= max_species, "must have 1 to 500 species"

// A Study as a client writes it.
pub data NewStudy is Json {
  title: NewName,
  secure_at: Level,
  actions: NewActions,
  species: NewSpecies,
}

pub fn NewStudy.to_study(self) -> Study {
  claim result.has_visible_names()

  Study {
    title: @title,
    secure_at: @secure_at,
    actions: @actions.map(action => Action { name: action.name, cost: action.cost }),
    species: @species.map(name => Name(name)),
  }
}

// Two names match if their keys are the same. A key ignores case, and every blank character except
// as the gap between two words.
pub fn key_of(name: Str) -> Text {
  var visible = ""
  for char in name.chars {
    if is_gap(char) { visible.push(' ') } else if not is_blank(char) { visible.push_char(char) }
  }

  with_plain_i(unicode.name_key(unicode.words(visible).join(" ")))
}

const dot_above = '\u{307}'

// Which i is the capital of which depends on the language, so i, I, ı and İ are one letter. In
// `key`, I has already become i, and İ has become i with a dot above.
fn with_plain_i(key: Str) -> Text {
  if not key.chars.any(char => char == 'ı' or char == dot_above) { return key }
  var plain = "", is_after_i = false
  for char in unicode.nfd(key).chars {
    if is_after_i and char == dot_above { continue }
    plain.push_char(if char == 'ı' { 'i' } else { char })
    is_after_i = char is 'i' | 'ı' or (is_after_i and is_clear_of_the_dot(char))
  }

  unicode.name_key(plain)
}

// Whether this is an accent, such as one below the letter, that can be written on either side of
// the dot. Normalizing may have put it between an İ's two parts.
fn is_clear_of_the_dot(char: Char) -> Bool {
  unicode.nfd("{char}{dot_above}") == unicode.nfd("{dot_above}{char}")
}

// Whether the name has anything but spaces, control characters and invisible ones.
pub fn is_visible(name: Str) -> Bool {
  for char in name.chars {
    if not is_blank(char) { return true }
  }

  false
}

// Unicode doesn't call the blank braille cell a space, but it looks like one.
fn is_gap(char: Char) -> Bool { char.is_space() or char == '\u{2800}' }

fn is_blank(char: Char) -> Bool {
  is_gap(char)
    or unicode.category(char) == :control
    or unicode.is_default_ignorable(char)
    // Unicode doesn't call these ignorable, but they show nothing either. They're the controls that
    // lay out annotations and hieroglyphs.
    or char is '\u{fff9}'..='\u{fffb}' | '\u{13430}'..='\u{1343f}'
}

pub spec fn Study.has_visible_names(self) -> Bool {
  is_visible(@title)
    and (every action in @actions { is_visible(action.name) })
    and every name in @species { is_visible(name) }
}

pub spec fn are_distinct(names: [Name]) -> Bool {
  every later in 0..names.size {
    every earlier in 0..later { names[earlier] != names[later] }
  }
}

// Whether no two have the same key, so that an expert's name for something can mean only one.
pub spec fn are_told_apart(names: [Name]) -> Bool {
  every later in 0..names.size {
    every earlier in 0..later { key_of(names[earlier]) != key_of(names[later]) }
  }
}

pub spec fn Study.has_distinct_names(self) -> Bool {
  are_distinct(@actions.map(action => action.name)) and are_distinct(@species)
}

// Returns the position of the first name that repeats an earlier one.
pub fn first_repeat(names: [Name]) -> Int? {
  claim if result is none { are_distinct(names) }
  claim (result is none) == are_told_apart(names)

  var seen = Set<Text>()
  for at, name in names {
    if not seen.add(key_of(name)) { return at }
  }

  none
}

expect first_repeat(["Bilby", "Quoll"]) is none
expect first_repeat(["Bilby", "Quoll", " bilby"]) == 2
