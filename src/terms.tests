import ./pooling { one_expert }

const desert = Study {
  title: "Desert",
  secure_at: 70,
  actions: [
    Action { name: "Fence", cost: 50 },
    Action { name: "Bait", cost: 20 },
    Action { name: "Burn", cost: 10 },
  ],
  species: ["Bilby", "Night parrot", "Moth"],
}

// Returns the terms as they'd be shown, or else the refusal's code and field.
fn spelled(sent: Str, asked: Study = desert) -> Text {
  terms = json.decode<Terms>(sent)
  json.encode(terms.spelled_as(asked) catch e {
    return "{e.client_code()} {e.problems()[0].field}"
  })
}

test "terms are kept as they were sent, in the study's spelling" {
  expect spelled(`{"secure_at":65,"costs":{"burn":0,"FENCE":5},"committed":["bait ","fence"]}`)
    == `{"secure_at":65,"costs":{"Burn":0,"Fence":5},"committed":["Bait","Fence"]}`
  expect spelled(`{"ruled_out":[" burn"],"must_secure":["moth","night\u00a0par\u00adrot"]}`)
    == `{"ruled_out":["Burn"],"must_secure":["Moth","Night parrot"]}`
  expect spelled(`{"not_together":[["burn","bait"],["BAIT","BURN"],["Bait","Burn"]]}`)
    == `{"not_together":[["Burn","Bait"],["Bait","Burn"],["Bait","Burn"]]}`
}

test "an empty term is kept, and a null one counts as not sent" {
  empty = `{"costs":{},"committed":[],"ruled_out":[],"not_together":[],"must_secure":[]}`
  expect spelled(empty) == empty
  expect spelled(each(`{}`, `{"secure_at":null,"costs":null,"committed":null}`)) == `{}`
}

test "a name that's unknown or repeated is refused, with its field" {
  for (sent, expected) in [
    (`{"costs":{"Dam":1}}`, "unknown_name costs.Dam"),
    (`{"costs":{"Burn":1,"BURN":1}}`, "repeated costs.BURN"),
    (`{"committed":["Bilby"]}`, "unknown_name committed[0]"),
    (`{"committed":["Bait","Burn","bait"]}`, "repeated committed[2]"),
    (`{"ruled_out":["Burn","Dam"]}`, "unknown_name ruled_out[1]"),
    (`{"ruled_out":["Burn","BURN"]}`, "repeated ruled_out[1]"),
    (`{"not_together":[["Burn","Bait"],["Dam","Bait"]]}`, "unknown_name not_together[1][0]"),
    (`{"not_together":[["Fence","fence"]]}`, "repeated not_together[0][1]"),
    (`{"must_secure":["Fence"]}`, "unknown_name must_secure[0]"),
    (`{"must_secure":["Moth","moth"]}`, "repeated must_secure[1]"),
  ] {
    expect spelled(sent) == expected
  }
}

// Such a study can only have been saved under earlier rules.
const alike = Study {
  ..desert,
  actions: [Action { name: "Fox bait", cost: 20 }, Action { name: "Fox  bait", cost: 90 }],
  species: ["Red fox", "Red  fox"],
}

test "of two names that match, a term means the one that it spells, and can have both" {
  for sent in [
    `{"costs":{"Fox bait":1},"committed":["Fox bait"],"ruled_out":["Fox bait"],"must_secure":["Red fox"]}`,
    `{"costs":{"Fox  bait":1,"Fox bait":2},"not_together":[["Fox bait","Fox  bait"]]}`,
    `{"committed":["Fox  bait","Fox bait"],"must_secure":["Red fox","Red  fox"]}`,
  ] {
    expect spelled(sent, alike) == sent
  }
}

test "a name that could mean either is refused in every term, with its field" {
  for (sent, expected) in [
    (`{"costs":{"fox bait":1}}`, "ambiguous_name costs.fox bait"),
    (`{"committed":["Fox bait","Fox bait "]}`, "ambiguous_name committed[1]"),
    (`{"ruled_out":["FOX BAIT"]}`, "ambiguous_name ruled_out[0]"),
    (`{"not_together":[["Fox bait","Fox   bait"]]}`, "ambiguous_name not_together[0][1]"),
    (`{"must_secure":["red fox"]}`, "ambiguous_name must_secure[0]"),
    (`{"ruled_out":["Fox bait","Fox bait"]}`, "repeated ruled_out[1]"),
  ] {
    expect spelled(sent, alike) == expected
  }
}

test "a new level and new costs replace the study's, and the other actions keep theirs" {
  revised = json.decode<Terms>(`{"secure_at":65,"costs":{"Bait":0}}`).applied_to(desert)
  expect revised.secure_at == 65 and revised.actions.map(action => action.cost) == [50, 0, 10]
  expect Terms {}.applied_to(desert) == desert
}

// Fence saves the Bilby unless there's Burn, only Bait harms the parrot, and nobody knows the Moth.
fn allowed(sent: Str) -> List<Package> {
  terms = json.decode<Terms>(sent)
  species: List<Pooled?> = [one_expert(60, [85, none, 40]), one_expert(80, [none, 50, none]), none]
  terms.allowed_packages(terms.applied_to(desert), species)
}

test "a package is allowed just if it meets every term" {
  expect allowed(`{}`) == [0, 1, 2, 3, 4, 5, 6, 7]
  expect allowed(`{"committed":["Burn","Fence"]}`) == [0b101, 0b111]
  expect allowed(`{"ruled_out":["Burn","Fence"]}`) == [0b000, 0b010]
  expect allowed(`{"not_together":[["Fence","Bait"],["Burn","Bait"]]}`) == [0, 1, 2, 0b100, 0b101]
  expect allowed(`{"must_secure":["Bilby"]}`) == [0b001, 0b011]
  expect allowed(`{"must_secure":["Bilby","Night parrot"]}`) == [0b001]
  expect allowed(`{"must_secure":["Bilby"],"secure_at":65,"committed":["Burn"]}`) == [0b101, 0b111]
}

test "terms can allow no package" {
  expect allowed(`{"committed":["Bait"],"ruled_out":["Bait"]}`).is_empty()
  expect allowed(`{"committed":["Bait","Burn"],"not_together":[["Burn","Bait"]]}`).is_empty()
  expect allowed(`{"must_secure":["Moth"],"secure_at":1}`).is_empty()
}
