// The routes by which managers close a study and read its results.
import error
import server/http { Request, Response, SignedIn }
import server/verbs { Verbs }
import ./access
import ./reports { Evidence, Plan, Summary }
import ./results { Results }
import ./state { State, database, inside }
import ./study { Budget, Study }

pub fn add_routes(edit router: http.Router<Text>) {
  // Closing the largest study takes long enough to come near the default limit on a slow machine.
  router.with(http.Options { cpu: 1s }, group => group.write("POST /studies/:id/close", close))
  router.read("GET /studies/:id/results", show_summary)
  router.read("GET /studies/:id/results/best", show_plan)
  router.read("GET /studies/:id/results/pooled", show_evidence)
}

// The pooling is done inside the change, so every estimate is either counted or refused.
fn close(caller: SignedIn<Text>, request: Request, id: Str) -> Response {
  database.write(request, caller, (state, tx) => {
    viewer = access.writer_for(state, tx, id)
    viewer.permit(:manage)
    state.require_open(id)
    if state.sheets.count_under(id) == 0 {
      fail error.conflict("No expert has sent estimates yet.", code: "no_estimates")
    }

    access.unseal_into_results(edit state, viewer, tx.now)
    http.empty(204)
  })
}

pub spec fn may_see_results(state: State, member_id: Str, id: Str) -> Bool {
  state.seats.row((id, member_id)) is some(:owner | :manager) and state.results.row(id) is not none
}

pub spec fn closed_study(state: State, id: Str) -> (Study, Results)? {
  (try inside(state.studies.row(id)), try inside(state.results.row(id)))
}

fn show_summary(caller: SignedIn<Text>, request: Request, id: Str) -> Summary {
  database.read(request, state => summary_reply(state, caller, id))
}

pub fn summary_reply(state: State, caller: SignedIn<Text>, id: Str) -> Summary {
  claim succeeds == may_see_results(state, caller.id, id)
  claim if succeeds {
    closed_study(state, id) is some((study, saved)) and result == reports.summary(study, saved)
  }

  viewer = access.viewer_for(state, caller, id)
  reports.summary(access.read_study(state, viewer), access.read_results(state, viewer))
}

pub data Spending is http.Query { budget: Budget }

fn show_plan(caller: SignedIn<Text>, request: Request, id: Str, spending: Spending) -> Plan {
  database.read(request, state => plan_reply(state, caller, id, spending.budget))
}

pub fn plan_reply(state: State, caller: SignedIn<Text>, id: Str, budget: Budget) -> Plan {
  claim succeeds == may_see_results(state, caller.id, id)
  claim if succeeds {
    closed_study(state, id) is some((study, saved)) and result == reports.plan(study, saved, budget)
  }

  viewer = access.viewer_for(state, caller, id)
  reports.plan(access.read_study(state, viewer), access.read_results(state, viewer), budget)
}

fn show_evidence(caller: SignedIn<Text>, request: Request, id: Str) -> Evidence {
  database.read(request, state => evidence_reply(state, caller, id))
}

pub fn evidence_reply(state: State, caller: SignedIn<Text>, id: Str) -> Evidence {
  claim succeeds == may_see_results(state, caller.id, id)
  claim if succeeds {
    closed_study(state, id) is some((study, saved)) and result == reports.evidence(study, saved)
  }

  viewer = access.viewer_for(state, caller, id)
  reports.evidence(access.read_study(state, viewer), access.read_results(state, viewer))
}
