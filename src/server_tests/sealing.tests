// Estimates stay sealed. Each test runs in two worlds that differ only in what experts sent, and
// expects that nobody else can tell them apart.
import server/scenarios { Reply, TestClient, anonymous }
import server/two_worlds
import ../main { with_server }
import ./bodies { SentEntry, bilby, desert, entry, every_term }
import ./steps { close, estimate, open_study, propose, refusal, save_scenario, sign_up }

with scenarios

test "until closing, nobody else can tell what an expert estimated" {
  set_time_limit(5m)
  two_worlds.run(with_server, except: ["POST /studies/:id/close"], worlds => {
    ann = sign_up("ann")
    (path, experts) = open_study(ann, desert, [[], [bilby]])
    (eve, fay) = (experts[0], experts[1])
    _ = worlds.secretly_either(
      owner: eve,
      outsiders: [ann, fay, anonymous()],
      () => estimate(eve, path, [bilby]),
      () => estimate(eve, path, [entry("Quoll", 5, [("Baiting", 90)])]),
    )

    for (outsider, status) in [(ann, 409), (fay, 403), (anonymous(), 401)] {
      expect propose(outsider, path, `"must_secure":["Quoll"]`).status() == status
      expect outsider.delete("{path}/scenarios/1").status() == status
    }
  })
}

test "closing tells an expert nothing of another's estimates, or that they sent any" {
  set_time_limit(5m)
  others = each([entry("Quoll", 5, [("Baiting", 90)])], List<SentEntry>())
  two_worlds.run(with_server, worlds => {
    ann = sign_up("ann")
    (path, experts) = open_study(ann, desert, [[], [bilby]])
    (eve, fay) = (experts[0], experts[1])
    _ = worlds.secretly_either(
      owner: eve,
      outsiders: [fay, anonymous()],
      () => estimate(eve, path, [bilby]),
      () => estimate(eve, path, others),
    )

    expect close(ann, path).status() == 204
    expect refusal(fay.delete("{path}/people/eve")) == "403 wrong_role"
    expect refusal(propose(fay, path, `"must_secure":["Quoll"]`)) == "403 wrong_role"
    expect refusal(fay.delete(save_scenario(ann, path))) == "403 wrong_role"
    worlds.also_get(["{path}/results/best?budget=800"])
  })
}

// Two panels' estimates that pool to the same figures, though no expert's are the same in both, and
// the species and actions that each one skips differ too.
const one_panel: List<List<SentEntry>> = [
  [entry("Bilby", 20, [("Fencing", 80), ("Baiting", 60)]), entry("Quoll", 50, [("Weeding", 60)])],
  [entry("Bilby", 40, [("Fencing", 90)])],
]

const another_panel: List<List<SentEntry>> = [
  [entry("Bilby", 55, [("Fencing", 70)])],
  [entry("Bilby", 5, [("Fencing", 100), ("Baiting", 45)]), entry("Quoll", 50, [("Weeding", 60)])],
]

fn estimate_both(
  first: TestClient,
  second: TestClient,
  path: Str,
  panel: [List<SentEntry>],
) -> Reply {
  expect estimate(first, path, panel[0]).status() == 204
  estimate(second, path, panel[1])
}

test "closing tells a manager nothing beyond the pooled figures" {
  set_time_limit(5m)
  two_worlds.run(with_server, worlds => {
    ann = sign_up("ann")
    (path, experts) = open_study(ann, desert, [[], []])
    (eve, fay) = (experts[0], experts[1])
    _ = worlds.secretly_either(
      owner: eve,
      outsiders: [ann],
      () => estimate_both(eve, fay, path, one_panel),
      () => estimate_both(eve, fay, path, another_panel),
    )

    expect close(ann, path).status() == 204
    expect ann.get("{path}/results/pooled").int_at("species.0.experts") == 2
    expect refusal(ann.delete("{path}/people/eve")) == "409 closed"
    expect refusal(propose(ann, path, `"must_secure":["Quoll"]`)) == "409 impossible"
    saved = save_scenario(ann, path, every_term)
    worlds.also_get([0, 200, 800].map(budget => "{path}/results/best?budget={budget}"))
    worlds.also_get([saved, "{saved}/best?budget=800"])
  })
}
