// Finds the species and actions that a client names, and words the refusal if it can't.
import error
import ./study { Name, are_distinct, key_of }

// Whether `spelled` is the known name that `sent` means. It's spelled just that way, or else it's
// the only one that matches. A study that was saved under earlier rules can have several that
// match.
pub spec fn is_spelling(spelled: Name, sent: Name, known: [Name]) -> Bool {
  known.has(spelled)
    and (spelled == sent
      or every other in known { (key_of(other) == key_of(sent)) == (other == spelled) })
}

pub spec fn is_at(name: Name, names: [Name], at: Int) -> Bool {
  0 <= at < names.size and is_spelling(names[at], name, names)
}

// A study's species' names, or its actions'.
pub type Roster { pub readonly names: List<Name>, keys: List<Text> }
  claim @keys.size == @names.size and every at, name in @names { @keys[at] == key_of(name) }

pub fn Roster.new(names: [Name]) -> Roster {
  claim result.names == names

  Roster { names: copy names, keys: names.map(name => key_of(name)) }
}

// Returns the position of the one that the name means. Fails if there's none, or there are several.
pub fn Roster.find(self, name: Name, field: Str) -> Int {
  claim if succeeds { is_at(name, @names, result) }
  claim if are_distinct(@names) and any at in 0..@names.size { is_at(name, @names, at) } {
    succeeds
  }

  if @names.find(name) is some(exact) { return exact }
  key = key_of(name)
  at = @keys.find(key) else fail unknown(field)
  if @keys[at + 1..].has(key) { fail ambiguous(field) }
  at
}

fn ambiguous(field: Str) -> error.Error {
  refusal = error.bad_request("matches several names, so spell it exactly", code: "ambiguous_name")
  error.with_field(refusal, field)
}

fn unknown(field: Str) -> error.Error {
  error.with_field(error.bad_request("isn't in this study", code: "unknown_name"), field)
}

pub fn repeated(field: Str) -> error.Error {
  error.with_field(error.bad_request("is listed twice", code: "repeated"), field)
}

pub spec fn are_spellings(spelled: [Name], sent: [Name], known: [Name]) -> Bool {
  spelled.size == sent.size and every at, name in spelled { is_spelling(name, sent[at], known) }
}

// Returns a list of names as the study spells them.
pub fn spell_all(sent: [Name], known: Roster, field: Str) -> List<Name> {
  claim if succeeds { are_spellings(result, sent, known.names) }

  var spelled = List<Name>(), seen = Set<Int>()
  for index, name in sent {
    at = known.find(name, "{field}[{index}]")
    if not seen.add(at) { fail repeated("{field}[{index}]") }
    spelled.push(known.names[at])
  }

  spelled
}
