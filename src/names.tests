// Names that read the same are the same name, however they were typed or pasted, and no others are.
import unicode
import ./sheet { Entry, from_entries }
import ./study { Action, Study }

// One character as it reads, with three ways to write it.
table Letter | plain: Str | capital: Str | other: Str {
  a          | "a"        | "A"          | "a"
  e          | "e"        | "E"          | "e"
  accented_e | "é"        | "É"          | "e\u{301}"
  i          | "i"        | "İ"          | "ı"
  accented_i | "í"        | "Í"          | "ı\u{301}"
  sigma      | "σ"        | "Σ"          | "ς"
  one        | "1"        | "1"          | "1"
  hyphen     | "-"        | "-"          | "-"
}

table Space         | written: Str {
  plain             | " "
  double            | "  "
  tab               | "\t"
  line_end          | "\r\n"
  no_break          | "\u{a0}"
  narrow            | "\u{202f}"
  ideographic       | "\u{3000}"
  braille           | "\u{2800}"
  around_zero_width | " \u{200b} "
}

table Unseen         | written: Str {
  nothing            | ""
  control            | "\u{1}"
  annotation_anchor  | "\u{fff9}"
  soft_hyphen        | "\u{ad}"
  zero_width_space   | "\u{200b}"
  left_to_right_mark | "\u{200e}"
  word_joiner        | "\u{2060}"
  variation_selector | "\u{fe0f}"
  byte_order_mark    | "\u{feff}"
}

data Reading { letters: [Letter; 3], has_space_after: [Bool; 2] }

type Form = plain | capital | other
data Writing { forms: [Form; 3], unseen: [Unseen; 4], between: [Space; 2], around: [Space?; 2] }

fn write(reading: Reading, writing: Writing) -> Name {
  var name = "{writing.unseen[3].written}{writing.around[0]?.written else ""}"
  for at, letter in reading.letters {
    name.add(match writing.forms[at] {
      :plain => letter.plain
      :capital => letter.capital
      :other => letter.other
    })

    name.add(writing.unseen[at].written)
    if reading.has_space_after.get(at) == true { name.add(writing.between[at].written) }
  }

  name + (writing.around[1]?.written else "")
}

fn is_accepted(listed: Name, species: Name, action: Name) -> Bool {
  actions: List<Action> = [Action { name: listed, cost: 1 }]
  var entry = Entry { species, baseline: 10 }
  entry.actions[action] = 90
  _ = from_entries(Study { title: "Names", secure_at: 70, actions, species: [listed] }, [
    entry,
  ]) catch _ {
    return false
  }

  true
}

test "two names repeat, and match in estimates, just if they read the same" (
  reading: Reading,
  another: Reading,
  writings: [Writing; 2],
) {
  respaced = Reading { ..reading, has_space_after: another.has_space_after }
  relettered = Reading { ..reading, letters: another.letters }
  for second in [reading, respaced, relettered] {
    (listed, typed) = (write(reading, writings[0]), write(second, writings[1]))
    is_same = second == reading
    expect (first_repeat([listed, typed]) == 1) == is_same
    expect is_accepted(listed, species: typed, action: listed) == is_same
    expect is_accepted(listed, species: listed, action: typed) == is_same
  }
}

// Characters that show nothing, besides those above.
const blanks: List<Text> = [
  "\u{0}",
  "\u{7}",
  "\u{1b}",
  "\u{7f}",
  "\u{9f}",
  "\u{2028}",
  "\u{202e}",
  "\u{2800}",
  "\u{3164}",
  "\u{fffa}",
  "\u{13430}",
  "\u{e0041}",
]

test "a new name is accepted just if something in it shows" (writing: Writing, letter: Letter) {
  before = writing.unseen[0].written + writing.between[0].written
  after = writing.unseen[1].written + writing.between[1].written
  for blank in blanks {
    expect NewName.of(blank) is none and NewName.of("{before}{blank}{after}") is none
    for shown in [letter.other, "鳥", "🦜", "⠁"] {
      expect NewName.of("{before}{blank}{shown}{after}") is not none
    }
  }
}

test "every character that's refused as blank is either a gap or ignored" {
  var blank_count = 0
  for code in u32(0)..=0x10ffff {
    char = Char.of(code) else continue
    if NewName.of("{char}") is not none { continue }
    blank_count += 1
    is_gap = char.is_space() or char == '\u{2800}'
    for (plain, odd) in [
      ("Red fox", "{char}Red {char} fox{char}"),
      (if is_gap { "Red fox" } else { "Redfox" }, "Red{char}fox"),
      (if is_gap { "e \u{301}" } else { "é" }, "e{char}\u{301}"),
    ] {
      expect first_repeat([Name(plain), Name(odd)]) == 1
    }
  }

  expect blank_count > 4000
}

fn are_same(one: Str, other: Str) -> Bool { first_repeat([Name(one), Name(other)]) == 1 }

test "every letter matches itself in each of its cases" {
  for code in u32(0)..=0x10ffff {
    char = Char.of(code) else continue
    if not unicode.is_letter(char) { continue }
    for other in [unicode.lower_char(char), unicode.upper_char(char), unicode.title_char(char)] {
      if other != char { expect key_of("{char}") == key_of("{other}") }
    }
  }
}

// Accents that go above a letter, below it and through it.
table Accent | written: Str {
  acute      | "\u{301}"
  diaeresis  | "\u{308}"
  dot_below  | "\u{323}"
  ogonek     | "\u{328}"
  stroke     | "\u{335}"
}

test "the four forms of i are one letter under any accents, and the accents still count" (
  accents: [Accent?; 3],
  another: Accent,
) {
  marks = accents.filter_map(accent => accent).map(accent => accent.written).join("")
  plain = "ki{marks}z"
  for form in ["i", "I", "ı", "İ", "I\u{307}"] {
    name = "k{form}{marks}z"
    for written in [name, unicode.nfc(name), unicode.nfd(name), unicode.name_key(name)] {
      expect are_same(written, plain)
    }

    expect not are_same("k{form}{marks}{another.written}z", plain)
    expect not are_same("k{form}{marks}ż", plain)
    expect not are_same("k{form}{marks}\u{301}\u{307}z", "ki{marks}\u{301}z")
  }
}

// ## Saved studies whose names match

// The first four match each other, and so do the last two.
pub table Alike | name: Str        | is_fox_bait: Bool {
  one_space     | "Fox bait"       | true
  two_spaces    | "Fox  bait"      | true
  lower_case    | "fox bait"       | true
  soft_hyphen   | "Fox ba\u{ad}it" | true
  fence         | "Fence"          | false
  capitals      | "FENCE"          | false
}

pub fn study_of(names: [Alike]) -> Study {
  actions = names.map(each => Action { name: each.name, cost: 1 })
  Study { title: "Alike", secure_at: 70, actions, species: names.map(each => Name(each.name)) }
}

pub fn distinct(first: Alike, others: [Alike]) -> List<Alike> {
  var names: List<Alike> = [first]
  for other in others { names.push_unique(other) }
  names
}

// Returns the species and action that the figure is read back under, or the refusal's code and
// field.
fn landing(study: Study, species: Alike, action: Alike) -> Text {
  var entry = Entry { species: species.name, baseline: 10 }
  entry.actions[action.name] = 90
  sheet = from_entries(study, [entry]) catch e {
    return "{e.client_code()} {e.problems()[0].field}"
  }

  kept = sheet.to_entries(study)[0]
  "{kept.species}, {kept.actions.keys()[0]}"
}

test "a figure goes to the exact name, or else to the only one that matches, or is refused" (
  first: Alike,
  others: [Alike],
) {
  listed = distinct(first, others)
  study = study_of(listed)
  for typed in Alike.all {
    matches = listed.filter(each => each.is_fox_bait == typed.is_fox_bait)
    (as_species, as_action) = (landing(study, typed, first), landing(study, first, typed))
    if listed.has(typed) or matches.size == 1 {
      meant = if listed.has(typed) { typed } else { matches[0] }
      expect as_species == "{meant.name}, {first.name}"
        and as_action == "{first.name}, {meant.name}"
    } else {
      code = if matches.is_empty() { "unknown_name" } else { "ambiguous_name" }
      expect as_species == "{code} estimates[0].species"
      expect as_action == "{code} estimates[0].actions.{typed.name}"
    }
  }
}
