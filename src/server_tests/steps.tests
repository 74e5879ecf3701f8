// The steps that the tests in this folder share: making requests, and reading their replies.
import json
import server/scenarios { Reply, TestClient, anonymous, as_user }
import ./bodies { SentStudy, desert }

// ## Reading replies

// A refusal's status, code and field, to compare in one line.
pub fn refusal(reply: Reply) -> Text {
  field = if reply.body.contains(`"field"`) { " {reply.text_at("field")}" } else { "" }
  "{reply.status()} {reply.text_at("error")}{field}"
}

// ## Members and studies

pub fn sign_up(name: Str) -> TestClient {
  as_user(name).with_login(anonymous().post("/join", "name={name}&password={name}+password", :form))
}

pub fn post_study(owner: TestClient, study: SentStudy) -> Reply {
  owner.post("/studies", json.encode(study))
}

// Returns the new study's path.
pub fn create_study(owner: TestClient, study: SentStudy = desert) -> Text {
  "/studies/{post_study(owner, study).text_at("id")}"
}
