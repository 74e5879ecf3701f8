// Finds the species and actions that a client names, and words the refusal if it can't.
import error
import ./study { Name, key_of }

// Whether `spelled` is the known name that `sent` means. It's spelled just that way, or else it's
// the only one that matches. A study that was saved under earlier rules can have several that
// match.
pub spec fn is_spelling(spelled: Name, sent: Name, known: [Name]) -> Bool {
  known.has(spelled)
    and (spelled == sent
      or every other in known { (key_of(other) == key_of(sent)) == (other == spelled) })
}

pub spec fn is_at(name: Name, names: [Name], at: Int) -> Bool {
  0 <= at < names.size and is_spelling(names[at], name, names)
}

pub spec fn are_positions(found: Map<Text, Int>, names: [Name]) -> Bool {
  every key, at in found { 0 <= at < names.size and key_of(names[at]) == key }
}

pub fn positions(names: [Name]) -> Map<Text, Int> {
  claim are_positions(result, names)

  var found = Map<Text, Int>()
  for at, name in names { found[key_of(name)] = at }
  found
}

pub fn unknown(field: Str) -> error.Error {
  error.with_field(error.bad_request("isn't in this study", code: "unknown_name"), field)
}

pub fn repeated(field: Str) -> error.Error {
  error.with_field(error.bad_request("is listed twice", code: "repeated"), field)
}

pub spec fn are_spellings(spelled: [Name], sent: [Name], known: [Name]) -> Bool {
  spelled.size == sent.size and every at, name in spelled { is_spelling(name, sent[at], known) }
}

// Returns a list of names as the study spells them. `known` is its actions' names, or its species'.
pub fn spell_all(sent: [Name], known: [Name], field: Str) -> List<Name> {
  claim if succeeds { are_spellings(result, sent, known) }

  known_positions = positions(known)
  var spelled = List<Name>(), seen = Set<Int>()
  for index, name in sent {
    at = known_positions.get(key_of(name)) else fail unknown("{field}[{index}]")
    if not seen.add(at) { fail repeated("{field}[{index}]") }
    spelled.push(known[at])
  }

  spelled
}
