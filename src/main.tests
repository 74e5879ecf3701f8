// These tests run the real server on a simulated network, disk and clock.
import json
import tasks
import server/access_test { Customer }
import server/request_search
import server/scenarios { Reply, TestClient, anonymous, as_user, power_loss, start }
import server/two_worlds
import ./server_tests/steps { close, packages_of, propose, refusal, save_scenario, seat, sign_up }

with scenarios

// These two are here because only this file can name `main`.
pub fn with_server(scene: fn()) { scenarios.run(main, scene) }

pub fn run_server(settings: [Str] = [], autostart: Bool = true, scene: fn()) {
  scenarios.run(main, autostart, settings, scene)
}

const desert =
  `{"title":"Desert","secure_at":70,"species":["Bilby","Quoll","Parrot","Skink","Moth"],`
    + `"actions":[{"name":"Fencing","cost":500},{"name":"Baiting","cost":200},{"name":"Weeding","cost":100}]}`

// Returns the new study's path.
fn create_study(owner: TestClient, body: Str = desert) -> Text {
  "/studies/{owner.post("/studies", body).text_at("id")}"
}

// `entries` is the inside of the JSON list.
fn estimate(expert: TestClient, path: Str, entries: Str) -> Reply {
  expert.put("{path}/estimates", `{"estimates":[` + entries + "]}")
}

const bilby = `{"species":"Bilby","baseline":20,"actions":{"Fencing":80}}`

// ## Estimates

test "until closing, nobody else can tell what an expert estimated" {
  set_time_limit(5m)
  two_worlds.run(with_server, except: ["POST /studies/:id/close"], worlds => {
    ann = sign_up("ann")
    path = create_study(ann)
    (eve, fay) = (seat(ann, path, "eve", "expert"), seat(ann, path, "fay", "expert"))
    _ = estimate(fay, path, bilby)
    _ = worlds.secretly_either(
      owner: eve,
      outsiders: [ann, fay, anonymous()],
      () => estimate(eve, path, bilby),
      () => estimate(eve, path, `{"species":"Quoll","baseline":5,"actions":{"Baiting":90}}`),
    )

    for (outsider, status) in [(ann, 409), (fay, 403), (anonymous(), 401)] {
      expect propose(outsider, path, `"must_secure":["Quoll"]`).status() == status
      expect outsider.delete("{path}/scenarios/1").status() == status
    }
  })
}

// ## Closing

// Two experts' estimates, which pool to these chances. Nobody knows the Moth.
//
//            nothing  Fencing (500)  Baiting (200)  Weeding (100)
//   Bilby    30       85             70             -
//   Quoll    50       90             60             -
//   Parrot   60       -              -              75
//   Skink    10       40             -              15
fn estimated_study(ann: TestClient) -> (Text, TestClient) {
  path = create_study(ann)
  (eve, fay) = (seat(ann, path, "eve", "expert"), seat(ann, path, "fay", "expert"))
  eves = [
    `{"species":"Bilby","baseline":20,"actions":{"Fencing":80,"Baiting":60}}`,
    `{"species":"Quoll","baseline":50,"actions":{"Fencing":90,"Baiting":60}}`,
    `{"species":"Skink","baseline":10,"actions":{"Fencing":40,"Weeding":15}}`,
  ]
  fays = [
    `{"species":"Bilby","baseline":40,"actions":{"Fencing":90}}`,
    `{"species":"Parrot","baseline":60,"actions":{"Weeding":75}}`,
  ]
  expect estimate(eve, path, eves.join(",")).status() == 204
  expect estimate(fay, path, fays.join(",")).status() == 204
  (path, eve)
}

// ## Harm

// Closes a study in which each of `sheets` is one expert's entries, and returns its path.
fn closed_study(ann: TestClient, body: Str, sheets: [Str]) -> Text {
  path = create_study(ann, body)
  for at, entries in sheets {
    expect estimate(seat(ann, path, "expert{at}", "expert"), path, entries).status() == 204
  }

  expect close(ann, path).status() == 204
  path
}

// ## Estimates stay sealed after closing

test "closing tells an expert nothing of another's estimates, or that they sent any" {
  set_time_limit(5m)
  others = each(`{"species":"Quoll","baseline":5,"actions":{"Baiting":90}}`, "")
  two_worlds.run(with_server, worlds => {
    ann = sign_up("ann")
    path = create_study(ann)
    (eve, fay) = (seat(ann, path, "eve", "expert"), seat(ann, path, "fay", "expert"))
    _ = estimate(fay, path, bilby)
    _ = worlds.secretly_either(
      owner: eve,
      outsiders: [fay, anonymous()],
      () => estimate(eve, path, bilby),
      () => estimate(eve, path, others),
    )

    expect close(ann, path).status() == 204
    expect refusal(fay.delete("{path}/people/eve")) == "403 wrong_role"
    expect refusal(propose(fay, path, `"must_secure":["Quoll"]`)) == "403 wrong_role"
    expect refusal(fay.delete(save_scenario(ann, path))) == "403 wrong_role"
    worlds.also_get(["{path}/results/best?budget=800"])
  })
}

// Two panels' estimates that pool to the same figures, though no expert's are the same in both, and
// the species and actions that each one skips differ too.
const one_panel = [
  `{"species":"Bilby","baseline":20,"actions":{"Fencing":80,"Baiting":60}},`
    + `{"species":"Quoll","baseline":50,"actions":{"Weeding":60}}`,
  `{"species":"Bilby","baseline":40,"actions":{"Fencing":90}}`,
]

const another_panel = [
  `{"species":"Bilby","baseline":55,"actions":{"Fencing":70}}`,
  `{"species":"Bilby","baseline":5,"actions":{"Fencing":100,"Baiting":45}},`
    + `{"species":"Quoll","baseline":50,"actions":{"Weeding":60}}`,
]

fn estimate_both(first: TestClient, second: TestClient, path: Str, panel: [Str]) -> Reply {
  expect estimate(first, path, panel[0]).status() == 204
  estimate(second, path, panel[1])
}

test "closing tells a manager nothing beyond the pooled figures" {
  set_time_limit(5m)
  two_worlds.run(with_server, worlds => {
    ann = sign_up("ann")
    path = create_study(ann)
    (eve, fay) = (seat(ann, path, "eve", "expert"), seat(ann, path, "fay", "expert"))
    _ = worlds.secretly_either(
      owner: eve,
      outsiders: [ann],
      () => estimate_both(eve, fay, path, one_panel),
      () => estimate_both(eve, fay, path, another_panel),
    )

    expect close(ann, path).status() == 204
    expect ann.get("{path}/results/pooled").int_at("species.0.experts") == 2
    expect refusal(ann.delete("{path}/people/eve")) == "409 closed"
    expect refusal(propose(ann, path, `"must_secure":["Quoll"]`)) == "409 impossible"
    saved = save_scenario(ann, path, every_term)
    worlds.also_get([0, 200, 800].map(budget => "{path}/results/best?budget={budget}"))
    worlds.also_get([saved, "{saved}/best?budget=800"])
  })
}

// ## Every route

const every_term = `"secure_at":20,"costs":{"Fencing":5,"Baiting":0},"committed":["Baiting"],`
  + `"ruled_out":["Weeding"],"not_together":[["Fencing","Weeding"]],"must_secure":["Bilby"]`

fn set_up_customer(name: Str) -> Customer {
  owner = sign_up(name)
  path = create_study(owner, desert.replace("Desert", "{name} desert"))
  expert = seat(owner, path, "{name}-expert", "expert")
  _ = estimate(expert, path, bilby.replace("80", `80,"Baiting":60`))
  quoll = json.quote("{name} quoll")
  closed = create_study(owner, desert.replace("Desert", "{name} closed").replace(`"Quoll"`, quoll))
  _ = owner.put("{closed}/people/{name}-expert", `{"role":"expert"}`)
  _ = estimate(expert, closed, bilby + `,{"baseline":80,"species":` + quoll + "}")
  _ = close(owner, closed)
  two_of_each = `"committed":["Fencing","Baiting"],"must_secure":["Bilby",`
    + quoll
    + "],"
    + `"not_together":[["Fencing","Weeding"],["Baiting","Weeding"]]`
  for terms in [every_term, two_of_each, `"ruled_out":["Fencing","Baiting"]`] {
    _ = save_scenario(owner, closed, terms, title: "{name} scenario")
  }

  spare = seat(owner, path, "{name}-spare", "manager")
  Customer {
    people: [owner, expert],
    leavers: [(spare, owner.new_request("DELETE", "{path}/people/{name}-spare", ""))],
  }
}

test "each route keeps one study's people out of another's" {
  set_time_limit(5m)

  // A manager may add any member to their own study, since ecologists work for several agencies.
  access_test.run(with_server, set_up_customer, [
    :shared_input("PUT /studies/:id/people/:name", "name"),
  ])
}

test "no sequence of requests breaks a rule" (seed: request_search.Seed) {
  set_time_limit(120s)
  request_search.run(with_server, seed, set_up_customer)
}
