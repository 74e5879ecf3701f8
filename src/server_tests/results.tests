// What managers are shown of a closed study.
import server/scenarios { power_loss, start }
import ../main { with_server }
import ./bodies { SentEntry, desert, desert_sheets, entry, study_of }
import ./steps { close, closed_study, open_study, packages_of, save_scenario, sign_up }

with scenarios

// ## The reports

test "closing finds the best package at each budget, and the species that none secures" {
  with_server(() => {
    ann = sign_up("ann")
    (path, _) = open_study(ann, desert, desert_sheets)
    expect close(ann, path).status() == 204
    power_loss()
    start([])

    results = ann.get("{path}/results")
    expect results.int_at("experts") == 2
    expect results.json_at("packages")
      == `[{"cost":0,"actions":[],"species_secured":0},`
        + `{"cost":100,"actions":["Weeding"],"species_secured":1},`
        + `{"cost":300,"actions":["Baiting","Weeding"],"species_secured":2},`
        + `{"cost":600,"actions":["Fencing","Weeding"],"species_secured":3}]`
    expect results.json_at("cannot_be_secured")
      == `[{"species":"Skink","best_chance":40.00,"actions_not_estimated":["Baiting"]}]`
    expect results.json_at("not_estimated") == `["Moth"]`
  })
}

test "a budget gets its best package, with the one action that each species is credited with" {
  with_server(() => {
    ann = sign_up("ann")
    (path, _) = closed_study(ann, desert, desert_sheets)
    for (budget, cost) in [
      (0, 0),
      (99, 0),
      (100, 100),
      (599, 300),
      (600, 600),
      (Int.max_value(), 600),
    ] {
      expect ann.get("{path}/results/best?budget={budget}").int_at("cost") == cost
    }

    plan = ann.get("{path}/results/best?budget=599")
    expect plan.json_at("actions") == `["Baiting","Weeding"]`
    expect plan.json_at("secured")
      == `[{"species":"Bilby","best_action":"Baiting","chance":70.00,"actions_not_estimated":["Weeding"]},`
        + `{"species":"Parrot","best_action":"Weeding","chance":75.00,"actions_not_estimated":["Baiting"]}]`
    expect plan.json_at("not_secured")
      == `[{"species":"Quoll","best_action":"Baiting","chance":60.00,"actions_not_estimated":["Weeding"]},`
        + `{"species":"Skink","best_action":"Weeding","chance":15.00,"actions_not_estimated":["Baiting"]}]`
    expect plan.json_at("not_estimated") == `["Moth"]`
    expect ann.get("{path}/results/best?budget=0").json_at("not_secured.0")
      == `{"species":"Bilby","best_action":null,"chance":30.00}`
    expect ann.get("{path}/results/best{each("", "?budget=-1", "?budget=1.5")}").status() == 400
  })
}

test "each pooled figure says how many experts are behind it" {
  with_server(() => {
    ann = sign_up("ann")
    (path, _) = closed_study(ann, desert, desert_sheets)
    pooled = ann.get("{path}/results/pooled")
    expect pooled.int_at("species.size") == 4
    expect pooled.json_at("species.0")
      == `{"name":"Bilby","experts":2,"baseline":30.00,"actions":[`
        + `{"name":"Fencing","experts":2,"improvement":55.00,"chance":85.00},`
        + `{"name":"Baiting","experts":1,"improvement":40.00,"chance":70.00}]}`
  })
}

// ## Skips

test "an improvement is added to the baselines of those who skipped the action too" {
  with_server(() => {
    ann = sign_up("ann")
    study = study_of(["Bilby", "Quoll"], [("Fence", 10)])
    (path, _) = closed_study(ann, study, [
      [entry("Bilby", 60), entry("Quoll", 10)],
      [entry("Bilby", 0, [("Fence", 50)]), entry("Quoll", 60, [("Fence", 90)])],
    ])

    plan = ann.get("{path}/results/best?budget=10")
    expect plan.json_at("actions") == `["Fence"]`
    expect plan.json_at("secured") == `[{"species":"Bilby","best_action":"Fence","chance":80.00}]`
    expect ann.get("{path}/results").json_at("cannot_be_secured")
      == `[{"species":"Quoll","best_chance":65.00,"actions_not_estimated":[]}]`
  })
}

test "a plan names the actions in its package that nobody estimated for each species" {
  with_server(() => {
    ann = sign_up("ann")
    study = study_of(
      ["Bilby", "Wren", "Quoll", "Skink", "Moth"],
      [("Bait", 10), ("Burn", 10), ("Fence", 99)],
    )
    sheet = [
      entry("Bilby", 20, [("Bait", 90), ("Burn", 20)]),
      entry("Wren", 20, [("Burn", 90)]),
      entry("Quoll", 80),
      entry("Skink", 30, [("Bait", 10)]),
    ]
    (path, _) = closed_study(ann, study, [sheet])
    expect ann.get("{path}/results/best?budget=20").body
      == `{"cost":20,"actions":["Bait","Burn"],"secured":[`
        + `{"species":"Bilby","best_action":"Bait","chance":90.00},`
        + `{"species":"Wren","best_action":"Burn","chance":90.00,"actions_not_estimated":["Bait"]},`
        + `{"species":"Quoll","best_action":null,"chance":80.00,"actions_not_estimated":["Bait","Burn"]}`
        + `],"not_secured":[{"species":"Skink","best_action":null,"harmed_by":"Bait","chance":10.00,`
        + `"actions_not_estimated":["Burn"]}],"not_estimated":["Moth"]}`

    plan = ann.get("{save_scenario(ann, path, `"ruled_out":["Burn"]`)}/best?budget=20")
    expect plan.json_at("actions") == `["Bait"]`
    expect plan.json_at("secured")
      == `[{"species":"Bilby","best_action":"Bait","chance":90.00},`
        + `{"species":"Quoll","best_action":null,"chance":80.00,"actions_not_estimated":["Bait"]}]`
    expect plan.json_at("not_secured")
      == `[{"species":"Wren","best_action":null,"chance":20.00,"actions_not_estimated":["Bait"]},`
        + `{"species":"Skink","best_action":null,"harmed_by":"Bait","chance":10.00}]`
  })
}

// ## Harm

test "a useless action doesn't hide a harmful one" {
  with_server(() => {
    ann = sign_up("ann")
    study = study_of(["Bilby", "Quoll"], [("Bait", 100), ("Signs", 1)])
    sheet = [
      entry("Bilby", 20, [("Bait", 90), ("Signs", 20)]),
      entry("Quoll", 80, [("Bait", 10), ("Signs", 80)]),
    ]
    (path, _) = closed_study(ann, study, [sheet])

    results = ann.get("{path}/results")
    expect results.json_at("packages") == `[{"cost":0,"actions":[],"species_secured":1}]`
    expect results.json_at("cannot_be_secured") == "[]"
    plan = ann.get("{path}/results/best?budget=200")
    expect plan.int_at("cost") == 0
    expect plan.json_at("secured") == `[{"species":"Quoll","best_action":null,"chance":80.00}]`
    expect plan.json_at("not_secured") == `[{"species":"Bilby","best_action":null,"chance":20.00}]`
  })
}

test "one action's loss is taken from another's gain" {
  with_server(() => {
    ann = sign_up("ann")
    study = study_of(["Parrot", "Wren", "Skink", "Quoll"], [("Burn", 10), ("Fence", 20)])
    sheet = [
      entry("Parrot", 30, [("Burn", 80), ("Fence", 30)]),
      entry("Wren", 30, [("Burn", 75)]),
      entry("Skink", 40, [("Burn", 25), ("Fence", 90)]),
      entry("Quoll", 40, [("Burn", 15), ("Fence", 90)]),
    ]
    (path, _) = closed_study(ann, study, [sheet])

    expect ann.get("{path}/results").json_at("packages")
      == `[{"cost":0,"actions":[],"species_secured":0},`
        + `{"cost":10,"actions":["Burn"],"species_secured":2},`
        + `{"cost":30,"actions":["Burn","Fence"],"species_secured":3}]`
    plan = ann.get("{path}/results/best?budget=30")
    expect plan.json_at("secured")
      == `[{"species":"Parrot","best_action":"Burn","chance":80.00},`
        + `{"species":"Wren","best_action":"Burn","chance":75.00,"actions_not_estimated":["Fence"]},`
        + `{"species":"Skink","best_action":"Fence","harmed_by":"Burn","chance":75.00}]`
    expect plan.json_at("not_secured")
      == `[{"species":"Quoll","best_action":"Fence","harmed_by":"Burn","chance":65.00}]`
  })
}

test "a gain can outweigh an action that alone takes a species to 0" {
  with_server(() => {
    ann = sign_up("ann")
    study = study_of(["Bilby", "Quoll"], [("Bait", 10), ("Fence", 20)])
    sheet = [
      entry("Bilby", 20, [("Bait", 90), ("Fence", 20)]),
      entry("Quoll", 20, [("Bait", 0), ("Fence", 90)]),
    ]
    (path, _) = closed_study(ann, study, [sheet])
    expect packages_of(ann.get("{path}/results")) == "none 0/0, Bait 10/1, Bait and Fence 30/2"
    expect ann.get("{path}/results/best?budget=30").json_at("secured.1")
      == `{"species":"Quoll","best_action":"Fence","harmed_by":"Bait","chance":70.00}`
  })
}

test "losses don't add up, and the first of the largest is named" {
  with_server(() => {
    ann = sign_up("ann")
    study = study_of(["X", "Y", "Z", "Moth"], [("A", 1), ("B", 1), ("C", 1)], secure_at: 50)
    sheet = [
      entry("X", 0, [("A", 50)]),
      entry("Y", 0, [("B", 50)]),
      entry("Z", 0, [("C", 50)]),
      entry("Moth", 80, [("A", 60), ("B", 50), ("C", 50)]),
    ]
    plan = ann.get("{closed_study(ann, study, [sheet]).0}/results/best?budget=3")
    expect plan.json_at("actions") == `["A","B","C"]` and plan.int_at("secured.size") == 4
    expect plan.json_at("secured.3")
      == `{"species":"Moth","best_action":null,"harmed_by":"B","chance":50.00}`
  })
}

test "a baseline, a gain and a loss are added exactly" {
  with_server(() => {
    ann = sign_up("ann")
    study = study_of(["Parrot", "Skink"], [("Burn", 1), ("Fence", 1)])
    skink = entry("Skink", 50, [("Burn", 40), ("Fence", 80)])
    (path, _) = closed_study(ann, study, [
      [entry("Parrot", 0, [("Burn", 70)]), skink],
      [skink],
      [entry("Skink", 49, [("Fence", 79)])],
    ])

    expect ann.get("{path}/results").json_at("packages")
      == `[{"cost":0,"actions":[],"species_secured":0},`
        + `{"cost":1,"actions":["Burn"],"species_secured":1}]`
    plan = ann.get("{path}/results/best?budget=2")
    expect plan.json_at("actions") == `["Burn"]`
    expect plan.json_at("not_secured")
      == `[{"species":"Skink","best_action":null,"harmed_by":"Burn","chance":39.66}]`
  })
}

// ## Ties

const bait_or_fence = study_of(["Bilby", "Quoll"], [("Bait", 20), ("Fence", 20)])

// Either action secures the Bilby, and neither secures the Quoll.
const bait_kills_quolls: List<SentEntry> = [
  entry("Bilby", 20, [("Bait", 70), ("Fence", 95)]),
  entry("Quoll", 65, [("Bait", 0), ("Fence", 65)]),
]

test "of two packages with the same cost and count, the one with the higher chances is bought" {
  with_server(() => {
    ann = sign_up("ann")
    (path, _) = closed_study(ann, bait_or_fence, [bait_kills_quolls])
    expect packages_of(ann.get("{path}/results")) == "none 0/0, Fence 20/1"
    plan = ann.get("{path}/results/best?budget=1000")
    expect plan.json_at("secured") == `[{"species":"Bilby","best_action":"Fence","chance":95.00}]`
    expect plan.json_at("not_secured") == `[{"species":"Quoll","best_action":null,"chance":65.00}]`
  })
}

test "a tie can go to a package that takes one species to 0, if another gains more" {
  with_server(() => {
    ann = sign_up("ann")
    study = study_of(["Bilby", "Quoll"], [("Fence", 20), ("Bait", 20)])
    sheet = [
      entry("Bilby", 20, [("Fence", 70), ("Bait", 100)]),
      entry("Quoll", 10, [("Fence", 10), ("Bait", 0)]),
    ]
    plan = ann.get("{closed_study(ann, study, [sheet]).0}/results/best?budget=20")
    expect plan.json_at("actions") == `["Bait"]`
    expect plan.json_at("not_secured")
      == `[{"species":"Quoll","best_action":null,"harmed_by":"Bait","chance":0.00}]`
  })
}

test "if their totals are equal too, the first-listed action is bought" {
  with_server(() => {
    ann = sign_up("ann")
    sheet = [bait_kills_quolls[0], entry("Quoll", 65, [("Bait", 65), ("Fence", 40)])]
    (path, _) = closed_study(ann, bait_or_fence, [sheet])
    expect packages_of(ann.get("{path}/results")) == "none 0/0, Bait 20/1"
  })
}

test "a lower cost outranks higher chances, and a scenario's costs can make a tie" {
  with_server(() => {
    ann = sign_up("ann")
    study = study_of(["Bilby", "Quoll"], [("Bait", 20), ("Fence", 21)])
    (path, _) = closed_study(ann, study, [bait_kills_quolls])
    expect ann.get("{path}/results/best?budget=1000").json_at("actions") == `["Bait"]`
    saved = save_scenario(ann, path, `"costs":{"Fence":20}`)
    expect ann.get("{saved}/best?budget=20").json_at("actions") == `["Fence"]`
  })
}

test "a free action is included just if it raises the total" {
  with_server(() => {
    ann = sign_up("ann")
    study = study_of(["Bilby"], [("Signs", 0), ("Patrol", 0)])
    sheet = [entry("Bilby", 20, [("Signs", 20), ("Patrol", 30)])]
    expect packages_of(ann.get("{closed_study(ann, study, [sheet]).0}/results")) == "Patrol 0/0"
  })
}
