// Starts the real server on a simulated network, disk and clock, and tries all of its routes at
// once. server_tests/ has the tests of each subject.
import json
import server/access_test { Customer }
import server/request_search
import server/scenarios
import ./server_tests/bodies { bilby, desert, entry, every_term }
import ./server_tests/steps { close, create_study, estimate, save_scenario, seat, sign_up }

with scenarios

// These two are here because only this file can name `main`.
pub fn with_server(scene: fn()) { scenarios.run(main, scene) }

pub fn run_server(settings: [Str] = [], autostart: Bool = true, scene: fn()) {
  scenarios.run(main, autostart, settings, scene)
}

// ## Every route

fn set_up_customer(name: Str) -> Customer {
  owner = sign_up(name)
  path = create_study(owner, desert.renaming("Desert", "{name} desert"))
  expert = seat(owner, path, "{name}-expert", "expert")
  _ = estimate(expert, path, [entry("Bilby", 20, [("Fencing", 80), ("Baiting", 60)])])
  quoll = "{name} quoll"
  closed = create_study(owner, desert.renaming("Desert", "{name} closed").renaming("Quoll", quoll))
  _ = owner.put("{closed}/people/{name}-expert", `{"role":"expert"}`)
  _ = estimate(expert, closed, [bilby, entry(quoll, 80)])
  _ = close(owner, closed)
  two_of_each = `"committed":["Fencing","Baiting"],"must_secure":["Bilby",`
    + json.quote(quoll)
    + "],"
    + `"not_together":[["Fencing","Weeding"],["Baiting","Weeding"]]`
  for terms in [every_term, two_of_each, `"ruled_out":["Fencing","Baiting"]`] {
    _ = save_scenario(owner, closed, terms, title: "{name} scenario")
  }

  spare = seat(owner, path, "{name}-spare", "manager")
  Customer {
    people: [owner, expert],
    leavers: [(spare, owner.new_request("DELETE", "{path}/people/{name}-spare", ""))],
  }
}

test "each route keeps one study's people out of another's" {
  set_time_limit(5m)

  // A manager may add any member to their own study, since ecologists work for several agencies.
  access_test.run(with_server, set_up_customer, [
    :shared_input("PUT /studies/:id/people/:name", "name"),
  ])
}

test "no sequence of requests breaks a rule" (seed: request_search.Seed) {
  set_time_limit(120s)
  request_search.run(with_server, seed, set_up_customer)
}
