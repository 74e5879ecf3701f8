// These tests run the real server on a simulated network, disk and clock.
import json
import server/access_test { Customer }
import server/request_search
import server/scenarios { Reply, TestClient, anonymous, as_user, power_loss, start }
import server/two_worlds

with scenarios

fn with_server(scenario: fn()) { scenarios.run(main, scenario) }

fn sign_up(name: Str) -> TestClient {
  as_user(name).with_login(anonymous().post("/join", "name={name}&password={name}+password", :form))
}

const desert =
  `{"title":"Desert","secure_at":70,"species":["Bilby","Quoll","Parrot","Skink","Moth"],`
    + `"actions":[{"name":"Fencing","cost":500},{"name":"Baiting","cost":200},{"name":"Weeding","cost":100}]}`

// Returns the new study's path.
fn create_study(owner: TestClient, body: Str = desert) -> Text {
  "/studies/{owner.post("/studies", body).text_at("id")}"
}

// Signs someone up, and has `manager` give them a seat in the study.
fn seat(manager: TestClient, path: Str, name: Str, role: Str) -> TestClient {
  person = sign_up(name)
  expect manager.put("{path}/people/{name}", json.object().put("role", role).finish()).status()
    == 204
  person
}

// `entries` is the inside of the JSON list.
fn estimate(expert: TestClient, path: Str, entries: Str) -> Reply {
  expert.put("{path}/estimates", `{"estimates":[` + entries + "]}")
}

const bilby = `{"species":"Bilby","baseline":20,"actions":{"Fencing":80}}`

// A refusal's status, code and field, to compare in one line.
fn refusal(reply: Reply) -> Text {
  field = if reply.body.contains(`"field"`) { " {reply.text_at("field")}" } else { "" }
  "{reply.status()} {reply.text_at("error")}{field}"
}

// ## Studies

test "a member can create a study, and a stranger can't" {
  with_server(() => {
    expect sign_up("ann").post("/studies", desert).status() == 201
    expect anonymous().post("/studies", desert).status() == 401
  })
}

test "a study with a repeated name or a number out of range is refused" {
  with_server(() => {
    ann = sign_up("ann")
    for (good, bad, expected) in [
      (`"Moth"`, `"bilby "`, "400 repeated species[4]"),
      (`"Weeding"`, `"FENCING"`, "400 repeated actions[2]"),
      (`"Moth"`, `" "`, "400 bad_request species[4]"),
      ("500", "-1", "400 bad_request actions[0].cost"),
      ("70", "0", "400 bad_request secure_at"),
      ("70", "0.7", "400 bad_request secure_at"),
      ("70", "101", "400 bad_request secure_at"),
    ] {
      expect refusal(ann.post("/studies", desert.replace(good, bad))) == expected
    }
  })
}

test "a study is shown only to its people, and survives a power loss" {
  with_server(() => {
    (ann, bo) = (sign_up("ann"), sign_up("bo"))
    path = create_study(ann)
    power_loss()
    start([])

    shown = ann.get(path)
    expect shown.text_at("your_role") == "owner" and shown.int_at("secure_at") == 70
    expect shown.json_at("actions.1") == `{"name":"Baiting","cost":200}`
    expect shown.text_at("species.4") == "Moth"
    expect bo.get(path).status() == 404 and bo.get("/studies").int_at("studies.size") == 0
  })
}

test "a member's studies are listed in pages" {
  with_server(() => {
    ann = sign_up("ann")
    for title in ["A", "B", "C"] { _ = create_study(ann, desert.replace("Desert", title)) }
    first = ann.get("/studies?limit=2")
    second = ann.get("/studies?limit=2&from={first.text_at("next")}")
    expect first.int_at("studies.size") == 2 and first.text_at("studies.0.title") == "A"
    expect second.text_at("studies.0.title") == "C" and second.json_at("next") == "null"
  })
}

test "a member owns at most 100 studies" {
  with_server(() => {
    ann = sign_up("ann")
    for _ in 0..100 { expect ann.post("/studies", desert).status() == 201 }
    expect ann.post("/studies", desert).status() == 409
  })
}

// ## People

test "managers add and remove people, and experts can't" {
  with_server(() => {
    ann = sign_up("ann")
    path = create_study(ann)
    max = seat(ann, path, "max", "manager")
    eve = seat(max, path, "eve", "expert")
    expect eve.get(path).text_at("your_role") == "expert"
    expect eve.get("/studies").text_at("studies.0.title") == "Desert"
    expect max.get("{path}/people").int_at("people.size") == 3
    expect refusal(eve.get("{path}/people")) == "403 wrong_role"
    expect refusal(eve.put("{path}/people/eve", `{"role":"manager"}`)) == "403 wrong_role"
    expect refusal(eve.delete("{path}/people/max")) == "403 wrong_role"

    expect max.delete("{path}/people/eve").status() == 204
    expect eve.get(path).status() == 404
    expect max.delete("{path}/people/eve").status() == 404
  })
}

test "a person has one role, and the owner keeps theirs" {
  with_server(() => {
    ann = sign_up("ann")
    path = create_study(ann)
    max = seat(ann, path, "max", "manager")
    expect ann.put("{path}/people/MAX", `{"role":"manager"}`).status() == 204
    expect refusal(max.put("{path}/people/ann", `{"role":"expert"}`)) == "409 has_other_role"
    expect refusal(max.put("{path}/people/max", `{"role":"owner"}`)) == "400 bad_request role"
    expect refusal(max.delete("{path}/people/ann")) == "409 is_owner"
    expect refusal(ann.put("{path}/people/nobody", `{"role":"expert"}`)) == "404 unknown_member"
  })
}

test "a name can't be an email address, since nothing would confirm it" {
  with_server(() => {
    reply = anonymous().post("/join", `{"name":"eve@example.org","password":"eve password"}`)
    expect refusal(reply) == "400 bad_name"
  })
}

// ## Estimates

test "an expert rereads just what they sent, and a zero isn't a skip" {
  with_server(() => {
    ann = sign_up("ann")
    path = create_study(ann)
    (eve, fay) = (seat(ann, path, "eve", "expert"), seat(ann, path, "fay", "expert"))
    sent = `{"species":"quoll","baseline":0,"actions":{"weeding":0,"Fencing":null}}`
    expect estimate(eve, path, sent).status() == 204
    expect eve.get("{path}/estimates").json_at("estimates")
      == `[{"species":"Quoll","baseline":0,"actions":{"Weeding":0}}]`
    expect fay.get("{path}/estimates").json_at("estimates") == "[]"
    expect refusal(ann.get("{path}/estimates")) == "403 wrong_role"
    expect refusal(estimate(ann, path, bilby)) == "403 wrong_role"
  })
}

test "new estimates replace the old ones, and an empty list withdraws them" {
  with_server(() => {
    ann = sign_up("ann")
    path = create_study(ann)
    eve = seat(ann, path, "eve", "expert")
    _ = estimate(eve, path, `{"species":"Quoll","baseline":5}`)
    _ = estimate(eve, path, bilby)
    expect eve.get("{path}/estimates").json_at("estimates") == "[{bilby}]"
    expect ann.get("{path}/people").json_at("people.1.has_estimated") == "true"

    expect estimate(eve, path, "").status() == 204
    expect ann.get("{path}/people").json_at("people.1.has_estimated") == "false"
  })
}

test "bad estimates are refused whole, and the earlier ones stay" {
  with_server(() => {
    ann = sign_up("ann")
    path = create_study(ann)
    eve = seat(ann, path, "eve", "expert")
    _ = estimate(eve, path, bilby)
    for (bad, code, field) in [
      (`{"species":"Moth","actions":{"Fencing":80}}`, "bad_request", "baseline"),
      (`{"species":"Moth","baseline":null}`, "bad_request", "baseline"),
      (`{"species":"Moth","baseline":101}`, "bad_request", "baseline"),
      (`{"species":"Moth","baseline":0.7}`, "bad_request", "baseline"),
      (
        `{"species":"Moth","baseline":1,"actions":{"Fencing":-1}}`,
        "bad_request",
        "actions.Fencing",
      ),
      (`{"species":"Moth","baseline":1,"actions":{"Fire":2}}`, "unknown_name", "actions.Fire"),
      (
        `{"species":"Moth","baseline":1,"actions":{"Fencing":2,"fencing":3}}`,
        "repeated",
        "actions.fencing",
      ),
      (
        `{"species":"Moth","baseline":1,"actions":{"Fencing":2,"Fencing":3}}`,
        "bad_request",
        "actions.Fencing",
      ),
      (`{"species":"Dodo","baseline":1}`, "unknown_name", "species"),
      (`{"species":"QUOLL","baseline":1}`, "repeated", "species"),
    ] {
      reply = estimate(eve, path, `{"species":"Quoll","baseline":5},` + bad)
      expect refusal(reply) == "400 {code} estimates[1].{field}"
    }

    expect eve.get("{path}/estimates").json_at("estimates") == "[{bilby}]"
  })
}

test "nobody else can tell what an expert estimated" {
  two_worlds.run(with_server, worlds => {
    ann = sign_up("ann")
    path = create_study(ann)
    (eve, fay) = (seat(ann, path, "eve", "expert"), seat(ann, path, "fay", "expert"))
    _ = estimate(fay, path, bilby)
    _ = worlds.secretly_either(
      owner: eve,
      outsiders: [ann, fay, anonymous()],
      () => estimate(eve, path, bilby),
      () => estimate(eve, path, `{"species":"Quoll","baseline":5,"actions":{"Baiting":90}}`),
    )
  })
}

// ## Every route

fn set_up_customer(name: Str) -> Customer {
  owner = sign_up(name)
  path = create_study(owner, desert.replace("Desert", "{name} desert"))
  expert = seat(owner, path, "{name}-expert", "expert")
  _ = estimate(expert, path, bilby.replace("80", `80,"Baiting":60`))
  spare = seat(owner, path, "{name}-spare", "manager")
  Customer {
    people: [owner, expert],
    leavers: [(spare, owner.new_request("DELETE", "{path}/people/{name}-spare", ""))],
  }
}

test "each route keeps one study's people out of another's" {
  set_time_limit(5m)

  // A manager may add any member to their own study, since ecologists work for several agencies.
  access_test.run(with_server, set_up_customer, [
    :shared_input("PUT /studies/:id/people/:name", "name"),
  ])
}

test "no sequence of requests breaks a rule" (seed: request_search.Seed) {
  request_search.run(with_server, seed, set_up_customer)
}
