// Names that read the same are the same name, however they were typed or pasted, and no others are.
import ./study { Action, NewName, first_repeat }

// One character as it reads, with three ways to write it.
table Letter | plain: Str | capital: Str | other: Str {
  a          | "a"        | "A"          | "a"
  e          | "e"        | "E"          | "e"
  accented_e | "é"        | "É"          | "e\u{301}"
  sigma      | "σ"        | "Σ"          | "ς"
  one        | "1"        | "1"          | "1"
  hyphen     | "-"        | "-"          | "-"
}

table Space         | written: Str {
  plain             | " "
  double            | "  "
  tab               | "\t"
  line_end          | "\r\n"
  no_break          | "\u{a0}"
  narrow            | "\u{202f}"
  ideographic       | "\u{3000}"
  around_zero_width | " \u{200b} "
}

table Unseen         | written: Str {
  nothing            | ""
  soft_hyphen        | "\u{ad}"
  zero_width_space   | "\u{200b}"
  left_to_right_mark | "\u{200e}"
  word_joiner        | "\u{2060}"
  variation_selector | "\u{fe0f}"
  byte_order_mark    | "\u{feff}"
}

data Reading { letters: [Letter; 3], has_space_after: [Bool; 2] }

type Form = plain | capital | other
data Writing { forms: [Form; 3], unseen: [Unseen; 4], between: [Space; 2], around: [Space?; 2] }

fn write(reading: Reading, writing: Writing) -> Name {
  var name = "{writing.unseen[3].written}{writing.around[0]?.written else ""}"
  for at, letter in reading.letters {
    name.add(match writing.forms[at] {
      :plain => letter.plain
      :capital => letter.capital
      :other => letter.other
    })

    name.add(writing.unseen[at].written)
    if reading.has_space_after.get(at) == true { name.add(writing.between[at].written) }
  }

  name + (writing.around[1]?.written else "")
}

fn is_accepted(listed: Name, species: Name, action: Name) -> Bool {
  actions: List<Action> = [Action { name: listed, cost: 1 }]
  var entry = Entry { species, baseline: 10 }
  entry.actions[action] = 90
  _ = from_entries(Study { title: "Names", secure_at: 70, actions, species: [listed] }, [
    entry,
  ]) catch _ {
    return false
  }

  true
}

test "two names repeat, and match in estimates, just if they read the same" (
  reading: Reading,
  another: Reading,
  writings: [Writing; 2],
) {
  respaced = Reading { ..reading, has_space_after: another.has_space_after }
  relettered = Reading { ..reading, letters: another.letters }
  for second in [reading, respaced, relettered] {
    (listed, typed) = (write(reading, writings[0]), write(second, writings[1]))
    is_same = second == reading
    expect (first_repeat([listed, typed]) == 1) == is_same
    expect is_accepted(listed, species: typed, action: listed) == is_same
    expect is_accepted(listed, species: listed, action: typed) == is_same
  }
}

// Characters that show nothing, besides those above.
const blanks: List<Text> = [
  "\u{0}",
  "\u{7}",
  "\u{1b}",
  "\u{7f}",
  "\u{9f}",
  "\u{2028}",
  "\u{202e}",
  "\u{2800}",
  "\u{3164}",
  "\u{fffa}",
  "\u{13430}",
  "\u{e0041}",
]

test "a new name is accepted just if something in it shows" (writing: Writing, letter: Letter) {
  before = writing.unseen[0].written + writing.between[0].written
  after = writing.unseen[1].written + writing.between[1].written
  for blank in blanks {
    expect NewName.of(blank) is none and NewName.of("{before}{blank}{after}") is none
    for shown in [letter.other, "鳥", "🦜", "⠁"] {
      expect NewName.of("{before}{blank}{shown}{after}") is not none
    }
  }
}
