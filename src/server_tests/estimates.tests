// An expert's own estimates: sending them, reading them back, and having some filled in.
import json
import server/scenarios { Reply, TestClient }
import ../main { with_server }
import ./bodies { SentEntry, SentStudy, bilby, desert, entry, study_of }
import ./steps {
  closed_study, create_study, estimate, packages_of, post_study, read_back, refusal, save_scenario,
  seat, sign_up,
}

with scenarios

// For entries that a SentEntry can't hold. Each is a whole JSON object.
fn estimate_in_json(expert: TestClient, path: Str, entries: [Text]) -> Reply {
  expert.put("{path}/estimates", json.object().raw_list("estimates", entries).finish())
}

// ## Sending and rereading them

test "an expert rereads just what they sent, and a zero isn't a skip" {
  with_server(() => {
    ann = sign_up("ann")
    path = create_study(ann)
    (eve, fay) = (seat(ann, path, "eve", "expert"), seat(ann, path, "fay", "expert"))
    sent = [entry("quoll", 0, [("weeding", 0), ("Fencing", none)])]
    expect estimate(eve, path, sent).status() == 204
    expect eve.get("{path}/estimates").json_at("estimates")
      == `[{"species":"Quoll","baseline":0,"actions":{"Weeding":0}}]`
    expect fay.get("{path}/estimates").json_at("estimates") == "[]"
    expect refusal(ann.get("{path}/estimates")) == "403 wrong_role"
    expect refusal(estimate(ann, path, [bilby])) == "403 wrong_role"
  })
}

test "new estimates replace the old ones, and an empty list withdraws them" {
  with_server(() => {
    ann = sign_up("ann")
    path = create_study(ann)
    eve = seat(ann, path, "eve", "expert")
    _ = estimate(eve, path, [entry("Quoll", 5)])
    _ = estimate(eve, path, [bilby])
    expect eve.get("{path}/estimates").json_at("estimates") == json.encode([bilby])
    expect ann.get("{path}/people").json_at("people.1.has_estimated") == "true"

    expect estimate(eve, path, []).status() == 204
    expect ann.get("{path}/people").json_at("people.1.has_estimated") == "false"
  })
}

test "a prompt retry of earlier estimates, under their key, doesn't undo a correction" {
  with_server(() => {
    ann = sign_up("ann")
    path = create_study(ann)
    eve = seat(ann, path, "eve", "expert")
    for (key, baseline) in [("first", 20), ("second", 55), ("first", 20)] {
      sent = [SentEntry { ..bilby, baseline }]
      expect estimate(eve.with_header("idempotency-key", key), path, sent).status() == 204
    }

    expect eve.get("{path}/estimates").int_at("estimates.0.baseline") == 55
  })
}

// ## Refusals

test "bad estimates are refused whole, and the earlier ones stay" {
  with_server(() => {
    ann = sign_up("ann")
    path = create_study(ann)
    eve = seat(ann, path, "eve", "expert")
    _ = estimate(eve, path, [bilby])
    for (bad, code, field) in [
      (`{"species":"Moth","actions":{"Fencing":80}}`, "bad_request", "baseline"),
      (`{"species":"Moth","baseline":null}`, "bad_request", "baseline"),
      (`{"species":"Moth","baseline":101}`, "bad_request", "baseline"),
      (`{"species":"Moth","baseline":0.7}`, "bad_request", "baseline"),
      (
        `{"species":"Moth","baseline":1,"actions":{"Fencing":-1}}`,
        "bad_request",
        "actions.Fencing",
      ),
      (`{"species":"Moth","baseline":1,"actions":{"Fire":2}}`, "unknown_name", "actions.Fire"),
      (
        `{"species":"Moth","baseline":1,"actions":{"Fencing":2,"fencing":3}}`,
        "repeated",
        "actions.fencing",
      ),
      (
        `{"species":"Moth","baseline":1,"actions":{"Fencing":2,"Fencing":3}}`,
        "bad_request",
        "actions.Fencing",
      ),
      (`{"species":"Dodo","baseline":1}`, "unknown_name", "species"),
      (`{"species":"QUOLL","baseline":1}`, "repeated", "species"),
    ] {
      reply = estimate_in_json(eve, path, [`{"species":"Quoll","baseline":5}`, bad])
      expect refusal(reply) == "400 {code} estimates[1].{field}"
    }

    long_name = estimate(eve, path, [entry("Bilby", 20, [("x".repeat(121), 80)])])
    expect long_name.status() == 400 and long_name.text_at("error") == "bad_request"
    expect eve.get("{path}/estimates").json_at("estimates") == json.encode([bilby])
  })
}

test "an expert whose chance is out of range is told the true range" {
  with_server(() => {
    ann = sign_up("ann")
    path = create_study(ann)
    eve = seat(ann, path, "eve", "expert")
    expect estimate(eve, path, [entry("Bilby", 20, [("Fencing", 800)])]).text_at("message")
      == "estimates[0].actions.Fencing: must be 0 to 100"
  })
}

test "a number is accepted at each end of its range, and is refused with that range beyond them" {
  with_server(() => {
    ann = sign_up("ann")
    path = create_study(ann)
    eve = seat(ann, path, "eve", "expert")
    for (field, low, high) in [
      ("secure_at", 1, 100),
      ("cost", 0, 100_000_000_000_000),
      ("baseline", 0, 100),
      ("Fencing", 0, 100),
      ("limit", 1, 200),
    ] {
      for number in [Int.min_value(), low - 1, low, high, high + 1, high * 10, Int.max_value()] {
        reply = match field {
          "secure_at" => post_study(ann, SentStudy { ..desert, secure_at: number })
          "cost" => post_study(ann, study_of(["Bilby"], [("Fencing", number)]))
          "baseline" => estimate(eve, path, [SentEntry { ..bilby, baseline: number }])
          "Fencing" => estimate(eve, path, [entry("Bilby", 20, [("Fencing", number)])])
          else => ann.get("/studies?limit={number}")
        }

        if low <= number <= high {
          expect reply.status() < 300
        } else {
          expect reply.status() == 400 and reply.text_at("field").ends_with(field)
          expect reply.text_at("message").cut_text("must be ").1 == "{low} to {high}"
        }
      }
    }
  })
}

// ## Saying that the other actions make no difference

const plains = study_of(["Bilby", "Quoll"], [("Fence", 50), ("Bait", 20), ("Burn", 10)])
const fenced_bilby = entry("Bilby", 20, [("Fence", 90)])

fn with_no_effect(sent: SentEntry) -> SentEntry { SentEntry { ..sent, others_no_effect: true } }

test "filled-in figures are read back written out, and sending that reply changes nothing" {
  with_server(() => {
    ann = sign_up("ann")
    path = create_study(ann, plains)
    eve = seat(ann, path, "eve", "expert")
    expect estimate(eve, path, [with_no_effect(fenced_bilby)]).status() == 204
    shown = eve.get("{path}/estimates").body
    expect shown
      == `{"estimates":[{"species":"Bilby","baseline":20,"actions":{"Fence":90,"Bait":20,"Burn":20}}]}`
    expect eve.put("{path}/estimates", shown).status() == 204
    expect eve.get("{path}/estimates").body == shown
  })
}

test "others_no_effect needs no actions, and applies to its own entry alone" {
  with_server(() => {
    ann = sign_up("ann")
    path = create_study(ann, plains)
    eve = seat(ann, path, "eve", "expert")
    quoll = with_no_effect(entry("Quoll", 80))
    for other in [SentEntry { ..fenced_bilby, others_no_effect: false }, fenced_bilby] {
      expect read_back(eve, path, [quoll, other]) == json.encode([
        fenced_bilby,
        entry("Quoll", 80, [("Fence", 80), ("Bait", 80), ("Burn", 80)]),
      ])
    }
  })
}

test "a typed figure isn't filled in over, even if it's zero or its name is spelled another way" {
  with_server(() => {
    ann = sign_up("ann")
    path = create_study(ann, plains)
    eve = seat(ann, path, "eve", "expert")
    sent = with_no_effect(entry("Bilby", 20, [(" fence", 90), ("BAIT", 0)]))
    expect read_back(eve, path, [sent])
      == `[{"species":"Bilby","baseline":20,"actions":{"Fence":90,"Bait":0,"Burn":20}}]`
  })
}

test "an action that's sent as null is still a skip, and isn't filled in" {
  with_server(() => {
    ann = sign_up("ann")
    path = create_study(ann, plains)
    eve = seat(ann, path, "eve", "expert")
    sent = with_no_effect(entry("Bilby", 20, [("Fence", 90), ("bait", none)]))
    expect read_back(eve, path, [sent])
      == `[{"species":"Bilby","baseline":20,"actions":{"Fence":90,"Burn":20}}]`
  })
}

test "a bad entry with others_no_effect is refused, and the earlier estimates stay" {
  with_server(() => {
    ann = sign_up("ann")
    path = create_study(ann, plains)
    eve = seat(ann, path, "eve", "expert")
    _ = estimate(eve, path, [fenced_bilby])
    for value in [`"yes"`, `"true"`, "null", "1", "0", "[]", `{}`] {
      bad = json.object()
        .put("species", "Bilby")
        .put("baseline", 20)
        .put("actions", fenced_bilby.actions)
        .raw("others_no_effect", value)
      expect refusal(estimate_in_json(eve, path, [bad.finish()]))
        == "400 bad_request estimates[0].others_no_effect"
    }

    expect refusal(estimate_in_json(eve, path, [`{"species":"Bilby","others_no_effect":true}`]))
      == "400 bad_request estimates[0].baseline"
    for (bad, code, field) in [
      (entry("Bilby", 20, [("Dam", 90)]), "unknown_name", "actions.Dam"),
      (entry("Bilby", 20, [("Fence", 90), ("fence", 20)]), "repeated", "actions.fence"),
    ] {
      expect refusal(estimate(eve, path, [with_no_effect(bad)]))
        == "400 {code} estimates[0].{field}"
    }

    expect eve.get("{path}/estimates").json_at("estimates") == json.encode([fenced_bilby])
  })
}

const optimist = entry("Bilby", 40, [("Fence", 80)])
const doubter = entry("Bilby", 50)

test "filled-in figures are pooled, so one optimist doesn't carry a species" {
  with_server(() => {
    ann = sign_up("ann")
    (path, _) = closed_study(ann, plains, [[optimist], [with_no_effect(doubter)]])
    expect ann.get("{path}/results/pooled").json_at("species")
      == `[{"name":"Bilby","experts":2,"baseline":45.00,"actions":[`
        + `{"name":"Fence","experts":2,"improvement":20.00,"chance":65.00},`
        + `{"name":"Bait","experts":1,"improvement":0.00,"chance":45.00},`
        + `{"name":"Burn","experts":1,"improvement":0.00,"chance":45.00}]}]`
    results = ann.get("{path}/results")
    expect packages_of(results) == "none 0/0"
    expect results.json_at("cannot_be_secured")
      == `[{"species":"Bilby","best_chance":65.00,"actions_not_estimated":[]}]`
  })
}

test "without others_no_effect, an expert has no say in the actions that they leave out" {
  with_server(() => {
    ann = sign_up("ann")
    (path, _) = closed_study(ann, plains, [[optimist], [doubter]])
    expect ann.get("{path}/results/pooled").json_at("species.0.actions")
      == `[{"name":"Fence","experts":1,"improvement":40.00,"chance":85.00}]`
    expect ann.get("{path}/results/best?budget=50").json_at("secured")
      == `[{"species":"Bilby","best_action":"Fence","chance":85.00}]`
  })
}

test "filled-in figures count in a scenario's harm" {
  with_server(() => {
    ann = sign_up("ann")
    (path, _) = closed_study(ann, plains, [
      [entry("Quoll", 80, [("Bait", 50)])],
      [with_no_effect(entry("Quoll", 70))],
    ])

    expect ann.get("{path}/results/pooled").json_at("species.0.actions.1")
      == `{"name":"Bait","experts":2,"improvement":-15.00,"chance":60.00}`
    saved = save_scenario(ann, path, `"committed":["Bait"]`)
    expect ann.get("{saved}/best?budget=20").json_at("not_secured")
      == `[{"species":"Quoll","best_action":null,"harmed_by":"Bait","chance":60.00}]`
  })
}
