// Saving scenarios on a closed study, and reading them.
import tasks
import server/scenarios { TestClient, power_loss, start }
import ../main { with_server }
import ./bodies { SentEntry, bilby, desert, entry, study_of }
import ./steps {
  close, closed_study, create_study, estimate, packages_of, propose, refusal, save_scenario, seat,
  sign_up,
}

with scenarios

const workshop = study_of(
  ["Bilby", "Quoll", "Parrot", "Skink", "Wren", "Moth"],
  [("Fence", 50), ("Bait", 20), ("Burn", 10), ("Weed", 15)],
)

// The workshop's own packages are then none, Burn, and Fence and Burn.
const workshop_sheet: List<SentEntry> = [
  entry("Bilby", 20, [("Fence", 90), ("Bait", 75)]),
  entry("Quoll", 80, [("Fence", 95), ("Bait", 50)]),
  entry("Parrot", 30, [("Burn", 80), ("Weed", 70)]),
  entry("Skink", 60, [("Fence", 85), ("Burn", 40)]),
  entry("Wren", 40, [("Burn", 72), ("Weed", 65)]),
]

const new_quote = `"secure_at":65,"costs":{"Fence":5}`

fn scenario_titles(manager: TestClient, path: Str) -> List<Text> {
  listing = manager.get("{path}/scenarios")
  List.filled_by(listing.int_at("scenarios.size"), at => listing.text_at("scenarios.{at}.title"))
}

// ## Saving, listing and deleting them

test "scenarios are listed oldest first, and deleting one leaves the others" {
  with_server(() => {
    ann = sign_up("ann")
    (path, _) = closed_study(ann, workshop, [workshop_sheet])
    expect ann.get("{path}/scenarios").body == `{"scenarios":[]}`
    saved = ["C", "A", "B", "A"].map(title => save_scenario(ann, path, title: title))
    expect "{path}/scenarios/{ann.get("{path}/scenarios").text_at("scenarios.1.id")}" == saved[1]
    expect ann.delete(saved[1]).status() == 204 and ann.delete(saved[1]).status() == 404
    power_loss()
    start([])

    expect scenario_titles(ann, path) == ["C", "B", "A"]
    expect ann.delete(path).status() == 204 and ann.get("{path}/scenarios").status() == 404
  })
}

fn pairs_of_fence_and_burn(count: Size) -> Text {
  `"not_together":[` + List.filled<Text>(count, `["Fence","Burn"]`).join(",") + "]"
}

test "bad or impossible terms are refused, and nothing is saved" {
  with_server(() => {
    ann = sign_up("ann")
    (path, _) = closed_study(ann, workshop, [workshop_sheet])
    _ = save_scenario(ann, path, pairs_of_fence_and_burn(120))
    listed = ann.get("{path}/scenarios").body
    for (terms, expected) in [
      (`"must_secure":["Skink","Wren"]`, "409 impossible"),
      (`"must_secure":["Moth"]`, "409 impossible"),
      (`"committed":["Bait"],"ruled_out":["Bait"]`, "409 impossible"),
      (`"committed":["Bait"],"must_secure":["Quoll"]`, "409 impossible"),
      (`"committed":["Dam"]`, "400 unknown_name committed[0]"),
      (`"committed":"Bait"`, "400 bad_request committed"),
      (`"ruled_out":["Burn","BURN"]`, "400 repeated ruled_out[1]"),
      (`"costs":{"Fence":-1}`, "400 bad_request costs.Fence"),
      (`"costs":{"Fence":100000000000001}`, "400 bad_request costs.Fence"),
      (`"costs":{"Fence":null}`, "400 bad_request costs.Fence"),
      (`"costs":{"Fence":1,"Fence":1}`, "400 bad_request costs.Fence"),
      (`"secure_at":0`, "400 bad_request secure_at"),
      (`"secure_at":101`, "400 bad_request secure_at"),
      (`"not_together":[["Fence","Fence"]]`, "400 repeated not_together[0][1]"),
      (`"not_together":[["Fence","Bait","Burn"]]`, "400 bad_request not_together[0]"),
      (`"not_together":[["Fence"]]`, "400 bad_request not_together[0]"),
      (`"must_secure":["Moth","Dodo"]`, "400 unknown_name must_secure[1]"),
      (`"vetoed":["Burn"]`, "400 unknown_name vetoed"),
    ] {
      expect refusal(propose(ann, path, terms)) == expected
    }

    expect refusal(propose(ann, path, pairs_of_fence_and_burn(121)))
      == "400 bad_request not_together"
    for title in ["", "\u{200b}", "x".repeat(121)] {
      expect refusal(propose(ann, path, "", title)) == "400 bad_request title"
    }

    expect refusal(ann.post("{path}/scenarios", `{}`)) == "400 bad_request title"
    expect ann.get("{path}/scenarios").body == listed
  })
}

test "a study holds 20 scenarios at a time, even if managers race for the last place" {
  with_server(() => {
    ann = sign_up("ann")
    (path, _) = closed_study(ann, workshop, [workshop_sheet])
    managers = [ann, seat(ann, path, "max", "manager")]
    saved = List.filled_by(19, _ => save_scenario(ann, path))
    statuses = simulate(
      only: [],
      () => tasks.map_index(2, turn => propose(managers[turn], path, "").status()),
    )
    expect statuses.sorted() == [201, 409] and scenario_titles(ann, path).size == 20

    expect propose(ann, path, "").text_at("message").contains("20 scenarios")
    expect refusal(propose(ann, path, `"must_secure":["Moth"]`)) == "409 impossible"
    expect ann.delete(saved[0]).status() == 204 and propose(ann, path, "").status() == 201
  })
}

// Returns the refusals of the five routes.
fn scenario_refusals(caller: TestClient, path: Str, id: Str) -> List<Text> {
  [
    propose(caller, path, ""),
    caller.get("{path}/scenarios"),
    caller.get("{path}/scenarios/{id}"),
    caller.get("{path}/scenarios/{id}/best?budget=1"),
    caller.delete("{path}/scenarios/{id}"),
  ].map(reply => refusal(reply))
}

test "scenarios are only for a closed study's managers, and only under that study" {
  with_server(() => {
    (ann, bo) = (sign_up("ann"), sign_up("bo"))
    (path, experts) = closed_study(ann, workshop, [workshop_sheet])
    id = propose(ann, path, "").text_at("id")
    for (caller, asked, expected) in [
      (experts[0], path, "403 wrong_role"),
      (bo, path, "404 not_found"),
      (ann, create_study(ann), "409 still_open"),
    ] {
      expect refusal(caller.get("{asked}/results")) == expected
      expect scenario_refusals(caller, asked, id) == List.filled<Text>(5, expected)
    }

    other = create_study(ann)
    expect estimate(seat(ann, other, "fay", "expert"), other, [bilby]).status() == 204
    expect close(ann, other).status() == 204
    for missing in ["{other}/scenarios/{id}", "{path}/scenarios/{id}0"] {
      expect ann.get(missing).status() == 404 and ann.delete(missing).status() == 404
      expect ann.get("{missing}/best?budget=1").status() == 404
    }

    expect scenario_titles(ann, path) == ["What if"] and scenario_titles(ann, other).is_empty()
  })
}

test "a scenario outlasts its author, and changes neither the results nor another scenario" {
  with_server(() => {
    ann = sign_up("ann")
    (path, _) = closed_study(ann, workshop, [workshop_sheet])
    first = save_scenario(ann, path, `"ruled_out":["Burn"]`)
    others = ["/results", "/results/best?budget=60", "/results/pooled", ""].map(end => path + end)
      + [first, "{first}/best?budget=60"]
    before = others.map(other => ann.get(other).body)

    max = seat(ann, path, "max", "manager")
    saved = save_scenario(max, path, new_quote)
    shown = max.get(saved).body
    expect ann.delete("{path}/people/max").status() == 204
    power_loss()
    start([])

    expect ann.get(saved).body == shown and max.get(saved).status() == 404
    expect others.map(other => ann.get(other).body) == before
    expect ann.delete(saved).status() == 204 and ann.get(saved).status() == 404
    expect others.map(other => ann.get(other).body) == before
  })
}

// ## What the terms do

// Runs a scene with the workshop's owner, and the path of a scenario that has these terms.
fn with_scenario(terms: Str, scene: fn(TestClient, Str)) {
  with_server(() => {
    ann = sign_up("ann")
    saved = save_scenario(ann, closed_study(ann, workshop, [workshop_sheet]).0, terms)
    expect ann.get(saved).json_at("not_estimated") == `["Moth"]`
    scene(ann, saved)
  })
}

test "a scenario with just a title has the study's own packages and plans" {
  with_server(() => {
    ann = sign_up("ann")
    (path, _) = closed_study(ann, workshop, [workshop_sheet])
    saved = save_scenario(ann, path)
    results = ann.get("{path}/results")
    expect packages_of(results) == "none 0/1, Burn 10/3, Fence and Burn 60/4"
    expect ann.get(saved).body == `{"title":"What if","terms":{},` + results.body[1..]
    expect ann.get("{saved}/best?budget=60").body
      == ann.get("{path}/results/best?budget=60").body.trim_suffix("}")
        + `,"gained":[],"given_up":[]}`
    expect ann.get("{saved}/best{each("", "?budget=-1", "?budget=1.5")}").status() == 400
  })
}

test "ruling an action out finds packages that the study didn't list" {
  with_scenario(`"ruled_out":[" burn"]`, (ann, saved) => {
    shown = ann.get(saved)
    expect shown.json_at("terms") == `{"ruled_out":["Burn"]}`
    expect packages_of(shown) == "none 0/1, Weed 15/2, Fence 50/3, Fence and Weed 65/4"
    expect shown.json_at("cannot_be_secured")
      == `[{"species":"Wren","best_chance":65.00,"actions_not_estimated":["Fence","Bait"]}]`
    plan = ann.get("{saved}/best?budget=65")
    expect plan.json_at("gained") == `["Skink"]` and plan.json_at("given_up") == `["Wren"]`
  })
}

test "a committed action's cost and harm always count" {
  with_scenario(`"committed":["Bait"]`, (ann, saved) => {
    shown = ann.get(saved)
    expect packages_of(shown) == "Bait 20/1, Bait and Burn 30/3"
    expect shown.json_at("cannot_be_secured")
      == `[{"species":"Quoll","best_chance":65.00,"actions_not_estimated":["Burn","Weed"]}]`
    too_little = ann.get("{saved}/best?budget=19")
    expect refusal(too_little) == "409 over_budget"
    expect too_little.text_at("message") == "The cheapest allowed package costs 20."
    plan = ann.get("{saved}/best?budget=20")
    expect plan.json_at("not_secured.0")
      == `{"species":"Quoll","best_action":null,"harmed_by":"Bait","chance":50.00}`
    expect plan.json_at("gained") == `["Bilby"]`
    expect plan.json_at("given_up") == `["Quoll","Parrot","Wren"]`
  })
}

test "a scenario has its own level and costs, and keeps a pair apart" {
  terms = new_quote + `,"not_together":[["Fence","Burn"]]`
  with_scenario(terms, (ann, saved) => {
    shown = ann.get(saved)
    expect shown.json_at("terms") == "\{" + terms + "}" and shown.int_at("secure_at") == 65
    expect packages_of(shown) == "none 0/1, Fence 5/3, Fence and Weed 20/5"
    plan = ann.get("{saved}/best?budget=19")
    expect plan.json_at("actions") == `["Fence"]` and plan.int_at("cost") == 5
    expect plan.json_at("gained") == `["Bilby","Skink"]`
    expect plan.json_at("given_up") == `["Parrot","Wren"]`
  })
}

test "without the pair, its two actions are bought together" {
  with_scenario(new_quote, (ann, saved) => {
    expect packages_of(ann.get(saved)) == "none 0/1, Fence 5/3, Fence and Burn 15/5"
  })
}

test "a species that must be secured outranks securing more" {
  with_scenario(`"must_secure":["Skink"]`, (ann, saved) => {
    shown = ann.get(saved)
    expect packages_of(shown) == "Fence 50/3, Fence and Weed 65/4"
    expect shown.json_at("cannot_be_secured")
      == `[{"species":"Wren","best_chance":65.00,"actions_not_estimated":["Fence","Bait"]}]`
    expect ann.get("{saved}/best?budget=60").json_at("actions") == `["Fence"]`
    expect refusal(ann.get("{saved}/best?budget=49")) == "409 over_budget"
  })
}

test "a scenario's terms can force a useless free action, and shut out a useful one" {
  with_server(() => {
    ann = sign_up("ann")
    study = study_of(["Bilby"], [("Signs", 0), ("Patrol", 0), ("Fence", 10)])
    sheet = [entry("Bilby", 20, [("Signs", 20), ("Patrol", 30), ("Fence", 90)])]
    (path, _) = closed_study(ann, study, [sheet])
    expect packages_of(ann.get("{path}/results")) == "Patrol 0/0, Fence 10/1"
    saved = save_scenario(ann, path, `"committed":["Signs"],"not_together":[["Signs","Patrol"]]`)
    expect packages_of(ann.get(saved)) == "Signs 0/0, Signs and Fence 10/1"
  })
}

// ## Retries, races and failures

test "whatever fails, a scenario that's retried is saved once and deleted once" {
  with_server(() => {
    ann = sign_up("ann")
    (path, _) = closed_study(ann, workshop, [workshop_sheet])
    doomed = save_scenario(ann, path, title: "Doomed")
    (saver, deleter) =
      (ann.with_header("idempotency-key", "saving"), ann.with_header("idempotency-key", "deleting"))
    (sent, _) = simulate(() => (propose(saver, path, new_quote), deleter.delete(doomed)))

    again = propose(saver, path, new_quote)
    expect again.status() == 201 and deleter.delete(doomed).status() == 204
    if sent.end is :status(201) { expect again.body == sent.body }
    expect scenario_titles(ann, path) == ["What if"]
  })
}

test "a retry gets its first reply, though its author or its study has gone" {
  with_server(() => {
    ann = sign_up("ann")
    (path, _) = closed_study(ann, workshop, [workshop_sheet])
    max = seat(ann, path, "max", "manager").with_header("idempotency-key", "saving")
    first = propose(max, path, "")
    expect refusal(propose(max, path, `"must_secure":["Moth"]`)) == "409 key_reused"
    expect ann.delete(path + each("", "/people/max")).status() == 204
    again = propose(max, path, "")
    expect again.status() == 201 and again.body == first.body
  })
}

test "a scenario that races with its study's deletion or its author's removal is saved or refused" {
  with_server(() => {
    ann = sign_up("ann")
    (path, _) = closed_study(ann, workshop, [workshop_sheet])
    max = seat(ann, path, "max", "manager")
    doomed = path + each("", "/people/max")
    statuses = simulate(only: [], () => tasks.map_index(2, turn => {
      if turn == 0 { propose(max, path, "").status() } else { ann.delete(doomed).status() }
    }))

    // The store's rules would refuse a deletion that left a scenario behind.
    expect statuses[0] is 201 | 404 and statuses[1] == 204
    if doomed != path {
      expect scenario_titles(ann, path).is_empty() == (statuses[0] == 404)
    }
  })
}
