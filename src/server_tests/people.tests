// Choosing who takes part in a study.
import server/scenarios
import ../main { with_server }
import ./bodies { desert, desert_sheets, entry }
import ./steps { close, create_study, estimate, open_study, refusal, seat, sign_up }

with scenarios

test "managers add and remove people, and experts can't" {
  with_server(() => {
    ann = sign_up("ann")
    path = create_study(ann)
    max = seat(ann, path, "max", "manager")
    eve = seat(max, path, "eve", "expert")
    expect eve.get(path).text_at("your_role") == "expert"
      and eve.get(path).text_at("owner") == "ann"
    expect eve.get("/studies").text_at("studies.0.title") == "Desert"
    expect max.get("{path}/people").int_at("people.size") == 3
    expect refusal(eve.get("{path}/people")) == "403 wrong_role"
    expect refusal(eve.put("{path}/people/eve", `{"role":"manager"}`)) == "403 wrong_role"
    expect refusal(eve.delete("{path}/people/max")) == "403 wrong_role"

    expect max.delete("{path}/people/eve").status() == 204
    expect eve.get(path).status() == 404
    expect max.delete("{path}/people/eve").status() == 404
  })
}

test "a person has one role, and the owner keeps theirs" {
  with_server(() => {
    ann = sign_up("ann")
    path = create_study(ann)
    max = seat(ann, path, "max", "manager")
    expect ann.put("{path}/people/MAX", `{"role":"manager"}`).status() == 204
    expect refusal(max.put("{path}/people/ann", `{"role":"expert"}`)) == "409 has_other_role"
    expect refusal(max.put("{path}/people/max", `{"role":"owner"}`)) == "400 bad_request role"
    expect refusal(max.delete("{path}/people/ann")) == "409 is_owner"
    expect refusal(ann.put("{path}/people/nobody", `{"role":"expert"}`)) == "404 unknown_member"
  })
}

test "a manager who isn't the owner can remove themself" {
  with_server(() => {
    ann = sign_up("ann")
    path = create_study(ann)
    max = seat(ann, path, "max", "manager")
    expect max.delete("{path}/people/max").status() == 204
    expect max.get(path).status() == 404
  })
}

test "an expert who is removed and added again has no estimates" {
  with_server(() => {
    ann = sign_up("ann")
    (path, experts) = open_study(ann, desert, [[entry("Bilby", 20)]])
    expect ann.delete("{path}/people/eve").status() == 204
    expect ann.put("{path}/people/eve", `{"role":"expert"}`).status() == 204
    expect experts[0].get("{path}/estimates").json_at("estimates") == "[]"
    expect refusal(close(ann, path)) == "409 no_estimates"
  })
}

test "a removed expert's estimates aren't pooled" {
  with_server(() => {
    ann = sign_up("ann")
    (path, _) = open_study(ann, desert, desert_sheets)
    expect ann.delete("{path}/people/fay").status() == 204
    _ = close(ann, path)
    expect ann.get("{path}/results").json_at("not_estimated") == `["Parrot","Moth"]`
  })
}
