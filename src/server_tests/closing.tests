// Who may close a study and when, and what happens if that races with estimates or fails.
import tasks
import server/scenarios
import ../main { with_server }
import ./bodies { SentEntry, bilby, desert, desert_sheets, entry }
import ./steps { close, create_study, estimate, open_study, refusal, seat, sign_up }

with scenarios

test "only managers close a study or see its results, and closing is final" {
  with_server(() => {
    ann = sign_up("ann")
    expect refusal(close(ann, create_study(ann))) == "409 no_estimates"
    (path, experts) = open_study(ann, desert, desert_sheets)
    eve = experts[0]
    results = "{path}/results{each("", "/best?budget=1", "/pooled")}"
    expect refusal(ann.get(results)) == "409 still_open"
    expect refusal(close(eve, path)) == "403 wrong_role"
    expect close(ann, path).status() == 204

    expect eve.get(path).json_at("is_closed") == "true"
    expect refusal(eve.get(results)) == "403 wrong_role"
    expect refusal(close(ann, path)) == "409 closed"
    expect refusal(estimate(eve, path, each([bilby], List<SentEntry>()))) == "409 closed"
    expect refusal(ann.delete("{path}/people/eve")) == "409 closed"

    // The panel is fixed, but a new manager can still be let in to read the results.
    expect seat(ann, path, "max", "manager").get(results).status() == 200
    expect ann.delete("{path}/people/max").status() == 204
    expect refusal(ann.put("{path}/people/max", `{"role":"expert"}`)) == "409 closed"
  })
}

const moth = entry("Moth", 10, [("Weeding", 90)])

test "estimates that race with closing are either counted or refused, and only one close wins" {
  with_server(() => {
    ann = sign_up("ann")
    (path, _) = open_study(ann, desert, desert_sheets)
    (max, gus, hal) = (
      seat(ann, path, "max", "manager"),
      seat(ann, path, "gus", "expert"),
      seat(ann, path, "hal", "expert"),
    )
    statuses = simulate(only: [], () => tasks.map_index(4, turn => match turn {
      0 => estimate(gus, path, [moth]).status()
      1 => close(ann, path).status()
      2 => estimate(hal, path, [moth]).status()
      else => close(max, path).status()
    }))

    expect [statuses[1], statuses[3]].sorted() == [204, 409]
    expect statuses.all(status => status == 204 or status == 409)
    accepted = [statuses[0], statuses[2]].count(status => status == 204)
    results = ann.get("{path}/results")
    expect results.int_at("experts") == 2 + accepted
    expect results.int_at("not_estimated.size") == if accepted == 0 { 1 } else { 0 }
  })
}

test "whatever fails, accepted estimates are counted and a closed study stays closed" {
  with_server(() => {
    ann = sign_up("ann")
    (path, _) = open_study(ann, desert, desert_sheets)
    gus = seat(ann, path, "gus", "expert")
    closer = ann.with_header("idempotency-key", "closing")
    (sent, closed) = simulate(() => (estimate(gus, path, [moth]), close(closer, path)))

    if closed.end is :status(204) { expect ann.get(path).json_at("is_closed") == "true" }
    expect close(closer, path).status() == 204

    // A call that was cut off may or may not have been saved, but it's counted just if it was.
    kept = gus.get("{path}/estimates").int_at("estimates.size")
    if sent.end is :status(204) { expect kept == 1 }
    expect ann.get("{path}/results").int_at("experts") == 2 + kept
  })
}
