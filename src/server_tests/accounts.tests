// Joining, and logging in and out.
import json
import tasks
import server/scenarios { Reply, anonymous, as_user, power_loss, start }
import ../main { run_server, with_server }
import ./steps { create_study, refusal, sign_up }

with scenarios

fn log_in(name: Str, password: Str) -> Reply {
  anonymous().post("/login", json.object().put("name", name).put("password", password).finish())
}

test "only a member's own password logs them in" {
  with_server(() => {
    path = create_study(sign_up("ann"))
    _ = sign_up("bo")
    for (name, password) in [
      ("ann", "wrong password"),
      ("ann", "bo password"),
      ("ann", "ANN PASSWORD"),
      ("ann", ""),
      ("nobody", "ann password"),
    ] {
      reply = log_in(name, password)
      expect refusal(reply) == "401 bad_password"
      expect not reply.contains("token")
    }

    ann = as_user("ann").with_login(log_in("ann", "ann password"))
    bo = as_user("bo").with_login(log_in("bo", "bo password"))
    expect ann.get(path).text_at("your_role") == "owner" and bo.get(path).status() == 404
  })
}

test "joining under a member's name doesn't take over their account" {
  with_server(() => {
    _ = sign_up("ann")
    reply = anonymous().post("/join", "name={each("ann", "ANN")}&password=other+words", :form)
    expect refusal(reply) == "409 taken"
    expect log_in("ann", "other words").status() == 401
    expect log_in("ann", "ann password").status() == 200
  })
}

test "a name can't be an email address, since nothing would confirm it" {
  with_server(() => {
    reply = anonymous().post("/join", `{"name":"eve@example.org","password":"eve password"}`)
    expect refusal(reply) == "400 bad_name"
  })
}

test "logging out ends that session for good, and no other" {
  with_server(() => {
    laptop = sign_up("ann")
    phone = as_user("ann").with_login(log_in("ann", "ann password"))
    path = create_study(laptop)
    expect laptop.post("/logout", "").status() == 204
    if each(false, true) {
      power_loss()
      start([])
    }

    expect laptop.get(path).status() == 401 and laptop.delete(path).status() == 401
    expect laptop.post("/logout", "").status() == 401
    expect anonymous().post("/logout", "").status() == 401
    expect phone.get(path).status() == 200
  })
}

// ## The join code

const join_code = "night-parrot-2027"

fn with_join_code(scene: fn()) { run_server(settings: ["JOIN_CODE={join_code}"], scene) }

// `code` is written as JSON, and none leaves it out.
fn join(name: Str, code: Str?) -> Reply {
  var body = `{"name":"` + name + `","password":"a long password"`
  if code is some(sent) { body.add(`,"code":` + sent) }
  anonymous().post("/join", body + "}")
}

test "joining needs just the code, and a refusal is the same whatever the name" {
  with_join_code(() => {
    ann = as_user("ann").with_login(join("ann", json.quote(join_code)))
    expect ann.get("/studies").status() == 200

    usual = join("bob", none)
    expect refusal(usual) == "403 wrong_code"
    near_misses = [
      "Night-parrot-2027",
      "",
      "night-parrot-202",
      "{join_code}7",
      " {join_code}",
      "{join_code}\n",
      "{join_code}\u{0}",
      "{join_code}\u{200b}",
    ]
    not_texts: List<Text> = ["null", "true", "2027", "[{json.quote(join_code)}]"]
    for code in near_misses.map(text => json.quote(text)) + not_texts {
      for name in ["bob", "ann", "bob@example.org", ""] {
        reply = join(name, code)
        expect reply.status() == 403 and reply.body == usual.body
      }
    }

    expect refusal(anonymous().post("/join", "not JSON")) == "403 wrong_code"
    form = "name=bob&password=a+long+password"
    expect refusal(anonymous().post("/join", form, :form)) == "403 wrong_code"
    expect log_in("bob", "a long password").status() == 401

    expect refusal(join("ann", json.quote(join_code))) == "409 taken"
    expect anonymous().post("/join", "{form}&code={join_code}", :form).contains("token")
  })
}

test "a new code replaces the old one, and members log in without either" {
  with_join_code(() => {
    expect join("ann", json.quote(join_code)).contains("token")
    start(["JOIN_CODE=greater-bilby-2028"])
    expect log_in("ann", "a long password").status() == 200
    expect refusal(join("bob", json.quote(join_code))) == "403 wrong_code"
    expect join("bob", `"greater-bilby-2028"`).contains("token")
  })
}

test "with no code set, anyone can join, whatever code they send" {
  with_server(() => {
    expect join("ann", each(none, `"anything"`, "2027")).contains("token")
  })
}

test "of several who race for a name, it goes to one who has the code" {
  with_join_code(() => {
    codes = [json.quote("Night-parrot-2027"), json.quote(join_code)]
    statuses =
      simulate(only: [], () => tasks.map_index(4, turn => join("ann", codes[turn % 2]).status()))
    expect statuses[0] == 403 and statuses[2] == 403
    expect [statuses[1], statuses[3]].sorted() == [200, 409]
  })
}

test "the code is never stored, logged or sent back" {
  run_server(autostart: false, () => {
    since = scenarios.checkpoint()
    start(["JOIN_CODE={join_code}"])
    code = json.quote(join_code)
    for reply in [
      join("ann", code),
      join("ann", code),
      join("", code),
      join("bob", json.quote("{join_code}7")),
      join("bob", "[{code}]"),
      join("bob", "{code},"),
      anonymous().post("/join", `{"name":"bob","password":"","code":` + code + "}"),
      anonymous().post("/join?code={join_code}", ""),
    ] {
      expect not reply.contains(join_code)
    }

    start([])
    expect since.places_reached(join_code).is_empty() and not since.output().contains(join_code)
    expect scenarios.count_writes_containing(join_code) == 0
  })
}
