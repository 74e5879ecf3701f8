// The names of species and actions: which are allowed, which match, and which one a client means.
import error
import unicode

pub type Name = Text
  where it.size <= 120 and not unicode.trim(it).is_empty(), "must be 1 to 120 bytes, and not blank"

// A new study's names have to show something. Saved ones needn't, so Name can't require it.
pub type NewName = Text
  where it.size <= 120 and is_visible(it), "must be 1 to 120 bytes, and not blank"

// ## Which names match

// Two names match if their keys are the same. A key ignores case, and every blank character except
// as the gap between two words.
pub fn key_of(name: Str) -> Text {
  var visible = ""
  for char in name.chars {
    if is_gap(char) { visible.push(' ') } else if not is_blank(char) { visible.push_char(char) }
  }

  with_plain_i(unicode.name_key(unicode.words(visible).join(" ")))
}

const dot_above = '\u{307}'

// Which i is the capital of which depends on the language, so i, I, ı and İ are one letter. In
// `key`, I has already become i, and İ has become i with a dot above.
fn with_plain_i(key: Str) -> Text {
  if not key.chars.any(char => char == 'ı' or char == dot_above) { return key }
  var plain = "", is_after_i = false
  for char in unicode.nfd(key).chars {
    if is_after_i and char == dot_above { continue }
    plain.push_char(if char == 'ı' { 'i' } else { char })
    is_after_i = char is 'i' | 'ı' or (is_after_i and is_clear_of_the_dot(char))
  }

  unicode.name_key(plain)
}

// Whether this is an accent, such as one below the letter, that can be written on either side of
// the dot. Normalizing may have put it between an İ's two parts.
fn is_clear_of_the_dot(char: Char) -> Bool {
  unicode.nfd("{char}{dot_above}") == unicode.nfd("{dot_above}{char}")
}

// Whether the name has anything but spaces, control characters and invisible ones.
pub fn is_visible(name: Str) -> Bool {
  for char in name.chars {
    if not is_blank(char) { return true }
  }

  false
}

// Unicode doesn't call the blank braille cell a space, but it looks like one.
fn is_gap(char: Char) -> Bool { char.is_space() or char == '\u{2800}' }

fn is_blank(char: Char) -> Bool {
  is_gap(char)
    or unicode.category(char) == :control
    or unicode.is_default_ignorable(char)
    // Unicode doesn't call these ignorable, but they show nothing either. They're the controls that
    // lay out annotations and hieroglyphs.
    or char is '\u{fff9}'..='\u{fffb}' | '\u{13430}'..='\u{1343f}'
}

// ## Repeats in a new study

pub spec fn are_distinct(names: [Name]) -> Bool {
  every later in 0..names.size {
    every earlier in 0..later { names[earlier] != names[later] }
  }
}

// Whether no two have the same key, so that an expert's name for something can mean only one.
pub spec fn are_told_apart(names: [Name]) -> Bool {
  every later in 0..names.size {
    every earlier in 0..later { key_of(names[earlier]) != key_of(names[later]) }
  }
}

// Returns the position of the first name that repeats an earlier one.
fn first_repeat(names: [Name]) -> Int? {
  claim (result is none) == are_told_apart(names)

  var seen = Set<Text>()
  for at, name in names {
    if not seen.add(key_of(name)) { return at }
  }

  none
}

expect first_repeat(["Bilby", "Quoll"]) is none
expect first_repeat(["Bilby", "Quoll", " bilby"]) == 2

// A species that was listed twice would count twice in a package.
pub fn refuse_repeats(names: [Name], field: Str) {
  claim succeeds == are_told_apart(names)

  if first_repeat(names) is some(at) { fail repeated("{field}[{at}]") }
}

// ## Finding the one that a client means

// Whether `spelled` is the known name that `sent` means. It's spelled just that way, or else it's
// the only one that matches. A study that was saved under earlier rules can have several that
// match.
pub spec fn is_spelling(spelled: Name, sent: Name, known: [Name]) -> Bool {
  known.has(spelled)
    and (spelled == sent
      or every other in known { (key_of(other) == key_of(sent)) == (other == spelled) })
}

pub spec fn is_at(name: Name, names: [Name], at: Int) -> Bool {
  0 <= at < names.size and is_spelling(names[at], name, names)
}

// A study's species' names, or its actions'.
pub type Roster { pub readonly names: List<Name>, keys: List<Text> }
  claim @keys.size == @names.size and every at, name in @names { @keys[at] == key_of(name) }

pub fn Roster.new(names: [Name]) -> Roster {
  claim result.names == names

  Roster { names: copy names, keys: names.map(name => key_of(name)) }
}

// Returns the position of the one that the name means. Fails if there's none, or there are several.
pub fn Roster.find(self, name: Name, field: Str) -> Int {
  claim if succeeds { is_at(name, @names, result) }
  claim if are_distinct(@names) and any at in 0..@names.size { is_at(name, @names, at) } {
    succeeds
  }

  if @names.find(name) is some(exact) { return exact }
  key = key_of(name)
  at = @keys.find(key) else fail unknown(field)
  if @keys[at + 1..].has(key) { fail ambiguous(field) }
  at
}

pub spec fn are_spellings(spelled: [Name], sent: [Name], known: [Name]) -> Bool {
  spelled.size == sent.size and every at, name in spelled { is_spelling(name, sent[at], known) }
}

// Returns a list of names as the study spells them.
pub fn spell_all(sent: [Name], known: Roster, field: Str) -> List<Name> {
  claim if succeeds { are_spellings(result, sent, known.names) }

  var spelled = List<Name>(), seen = Set<Int>()
  for index, name in sent {
    at = known.find(name, "{field}[{index}]")
    if not seen.add(at) { fail repeated("{field}[{index}]") }
    spelled.push(known.names[at])
  }

  spelled
}

// ## Refusals

pub fn repeated(field: Str) -> error.Error {
  error.with_field(error.bad_request("is listed twice", code: "repeated"), field)
}

fn unknown(field: Str) -> error.Error {
  error.with_field(error.bad_request("isn't in this study", code: "unknown_name"), field)
}

fn ambiguous(field: Str) -> error.Error {
  refusal = error.bad_request("matches several names, so spell it exactly", code: "ambiguous_name")
  error.with_field(refusal, field)
}
