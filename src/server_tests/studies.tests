// Creating, showing and deleting studies.
import server/scenarios { anonymous, power_loss, start }
import ../main { with_server }
import ./bodies { SentAction, SentStudy, bilby, desert, desert_sheets, study_of }
import ./steps { close, create_study, open_study, post_study, refusal, seat, sign_up }

with scenarios

test "a member can create a study, and a stranger can't" {
  with_server(() => {
    expect post_study(sign_up("ann"), desert).status() == 201
    expect post_study(anonymous(), desert).status() == 401
  })
}

test "a study with a repeated name or a number out of range is refused" {
  with_server(() => {
    ann = sign_up("ann")
    for (study, expected) in [
      (desert.renaming("Moth", "bilby "), "400 repeated species[4]"),
      (desert.renaming("Weeding", "FENCING"), "400 repeated actions[2]"),
      (desert.renaming("Moth", " "), "400 bad_request species[4]"),
      (study_of(["Bilby"], [("Fencing", -1)]), "400 bad_request actions[0].cost"),
      (SentStudy { ..desert, secure_at: 0 }, "400 bad_request secure_at"),
      (SentStudy { ..desert, secure_at: 101 }, "400 bad_request secure_at"),
    ] {
      expect refusal(post_study(ann, study)) == expected
    }

    fraction = `{"title":"T","secure_at":0.7,"species":["Bilby"],"actions":[{"name":"A","cost":1}]}`
    expect refusal(ann.post("/studies", fraction)) == "400 bad_request secure_at"
  })
}

fn numbered_study(action_count: Size, species_count: Size) -> SentStudy {
  SentStudy {
    ..desert,
    actions: List.filled_by(action_count, at => SentAction { name: "{at}", cost: 1 }),
    species: List.filled_by(species_count, at => "{at}"),
  }
}

test "a study has 1 to 16 actions, and 1 to 500 species" {
  with_server(() => {
    ann = sign_up("ann")
    for count in [0, 17] {
      expect refusal(post_study(ann, numbered_study(count, 1))) == "400 bad_request actions"
    }

    for count in [0, 501] {
      expect refusal(post_study(ann, numbered_study(1, count))) == "400 bad_request species"
    }

    expect post_study(ann, numbered_study(16, 500)).status() == 201
  })
}

test "a study is shown only to its people, and survives a power loss" {
  with_server(() => {
    (ann, bo) = (sign_up("ann"), sign_up("bo"))
    path = create_study(ann)
    power_loss()
    start([])

    shown = ann.get(path)
    expect shown.text_at("your_role") == "owner" and shown.int_at("secure_at") == 70
    expect shown.json_at("actions.1") == `{"name":"Baiting","cost":200}`
    expect shown.text_at("species.4") == "Moth"
    expect bo.get(path).status() == 404 and bo.get("/studies").int_at("studies.size") == 0
  })
}

test "a member's studies are listed in pages" {
  with_server(() => {
    ann = sign_up("ann")
    for title in ["A", "B", "C"] { _ = create_study(ann, SentStudy { ..desert, title }) }
    first = ann.get("/studies?limit=2")
    second = ann.get("/studies?limit=2&from={first.text_at("next")}")
    expect first.int_at("studies.size") == 2 and first.text_at("studies.0.title") == "A"
    expect second.text_at("studies.0.title") == "C" and second.json_at("next") == "null"
  })
}

test "a member owns at most 100 studies" {
  with_server(() => {
    ann = sign_up("ann")
    for _ in 0..100 { expect post_study(ann, desert).status() == 201 }
    expect post_study(ann, desert).status() == 409
    expect ann.delete("/studies/{ann.get("/studies").text_at("studies.0.id")}").status() == 204
    expect post_study(ann, desert).status() == 201
  })
}

test "only its owner deletes a study, open or closed, and others are left alone" {
  with_server(() => {
    ann = sign_up("ann")
    other = create_study(ann)
    (path, experts) = open_study(ann, desert, desert_sheets)
    max = seat(ann, path, "max", "manager")
    if each(true, false) { _ = close(ann, path) }
    expect refusal(max.delete(path)) == "403 wrong_role"
    expect ann.delete(path).status() == 204
    expect ann.get(path).status() == 404 and experts[0].get("/studies").int_at("studies.size") == 0
    expect ann.get(other).status() == 200
  })
}
