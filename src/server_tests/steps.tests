// The steps that the tests in this folder share: making requests, and reading their replies.
import json
import server/scenarios { Reply, TestClient, anonymous, as_user }
import ./bodies { SentEntry, SentStudy, desert }

// ## Reading replies

// A refusal's status, code and field, to compare in one line.
pub fn refusal(reply: Reply) -> Text {
  field = if reply.body.contains(`"field"`) { " {reply.text_at("field")}" } else { "" }
  "{reply.status()} {reply.text_at("error")}{field}"
}

// Each package's actions, cost and count of species, as in "none 0/1, Fence and Burn 60/4".
pub fn packages_of(summary: Reply) -> Text {
  List
    .filled_by(summary.int_at("packages.size"), at => {
      step = "packages.{at}"
      actions = List.filled_by(summary.int_at("{step}.actions.size"), action => {
        summary.text_at("{step}.actions.{action}")
      })

      named = if actions.is_empty() { "none" } else { actions.join(" and ") }
      "{named} {summary.int_at("{step}.cost")}/{summary.int_at("{step}.species_secured")}"
    })
    .join(", ")
}

// ## Members and studies

pub fn sign_up(name: Str) -> TestClient {
  as_user(name).with_login(anonymous().post("/join", "name={name}&password={name}+password", :form))
}

pub fn post_study(owner: TestClient, study: SentStudy) -> Reply {
  owner.post("/studies", json.encode(study))
}

// Returns the new study's path.
pub fn create_study(owner: TestClient, study: SentStudy = desert) -> Text {
  "/studies/{post_study(owner, study).text_at("id")}"
}

// Signs someone up, and has `manager` give them a seat in the study.
pub fn seat(manager: TestClient, path: Str, name: Str, role: Str) -> TestClient {
  person = sign_up(name)
  expect manager.put("{path}/people/{name}", json.object().put("role", role).finish()).status()
    == 204
  person
}

// ## Estimating and closing

pub fn estimate(expert: TestClient, path: Str, entries: [SentEntry]) -> Reply {
  expert.put("{path}/estimates", json.object().put("estimates", copy entries).finish())
}

// Sends the entries, and returns the JSON of those that are then read back.
pub fn read_back(expert: TestClient, path: Str, entries: [SentEntry]) -> Text {
  expect estimate(expert, path, entries).status() == 204
  expert.get("{path}/estimates").json_at("estimates")
}

pub fn close(manager: TestClient, path: Str) -> Reply { manager.post("{path}/close", "") }

// Creates a study with one expert for each sheet, who sends it unless it's empty. Returns the
// study's path, and its experts, who are Eve, Fay and Gus in that order.
pub fn open_study(
  owner: TestClient,
  study: SentStudy,
  sheets: [List<SentEntry>],
) -> (Text, List<TestClient>) {
  path = create_study(owner, study)
  experts = ["eve", "fay", "gus"][..sheets.size].map(name => seat(owner, path, name, "expert"))
  for at, sheet in sheets {
    if not sheet.is_empty() { expect estimate(experts[at], path, sheet).status() == 204 }
  }

  (path, experts)
}

// The same, and then closes it.
pub fn closed_study(
  owner: TestClient,
  study: SentStudy,
  sheets: [List<SentEntry>],
) -> (Text, List<TestClient>) {
  (path, experts) = open_study(owner, study, sheets)
  expect close(owner, path).status() == 204
  (path, experts)
}

// ## Scenarios

// `terms` is the inside of a JSON object.
pub fn propose(manager: TestClient, path: Str, terms: Str, title: Str = "What if") -> Reply {
  comma = if terms.is_empty() { "" } else { "," }
  manager.post("{path}/scenarios", `{"title":` + json.quote(title) + comma + terms + "}")
}

// Returns the new scenario's path.
pub fn save_scenario(
  manager: TestClient,
  path: Str,
  terms: Str = "",
  title: Str = "What if",
) -> Text {
  reply = propose(manager, path, terms, title)
  expect reply.status() == 201
  "{path}/scenarios/{reply.text_at("id")}"
}
