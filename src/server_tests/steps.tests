// The steps that the tests in this folder share: making requests, and reading their replies.
import json
import server/scenarios { Reply, TestClient, anonymous, as_user }
import ./bodies { SentEntry, SentStudy, desert }

// ## Reading replies

// A refusal's status, code and field, to compare in one line.
pub fn refusal(reply: Reply) -> Text {
  field = if reply.body.contains(`"field"`) { " {reply.text_at("field")}" } else { "" }
  "{reply.status()} {reply.text_at("error")}{field}"
}

// ## Members and studies

pub fn sign_up(name: Str) -> TestClient {
  as_user(name).with_login(anonymous().post("/join", "name={name}&password={name}+password", :form))
}

pub fn post_study(owner: TestClient, study: SentStudy) -> Reply {
  owner.post("/studies", json.encode(study))
}

// Returns the new study's path.
pub fn create_study(owner: TestClient, study: SentStudy = desert) -> Text {
  "/studies/{post_study(owner, study).text_at("id")}"
}

// Signs someone up, and has `manager` give them a seat in the study.
pub fn seat(manager: TestClient, path: Str, name: Str, role: Str) -> TestClient {
  person = sign_up(name)
  expect manager.put("{path}/people/{name}", json.object().put("role", role).finish()).status()
    == 204
  person
}

// ## Estimating and closing

pub fn estimate(expert: TestClient, path: Str, entries: [SentEntry]) -> Reply {
  expert.put("{path}/estimates", json.object().put("estimates", copy entries).finish())
}

pub fn close(manager: TestClient, path: Str) -> Reply { manager.post("{path}/close", "") }

// Creates a study with one expert for each sheet, who sends it unless it's empty. Returns the
// study's path, and its experts, who are Eve, Fay and Gus in that order.
pub fn open_study(
  owner: TestClient,
  study: SentStudy,
  sheets: [List<SentEntry>],
) -> (Text, List<TestClient>) {
  path = create_study(owner, study)
  experts = ["eve", "fay", "gus"][..sheets.size].map(name => seat(owner, path, name, "expert"))
  for at, sheet in sheets {
    if not sheet.is_empty() { expect estimate(experts[at], path, sheet).status() == 204 }
  }

  (path, experts)
}
