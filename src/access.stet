// Who may do what. Handlers look inside rows only through these functions, and don't test the
// caller themselves.
import error
import server/http
import server/private_rows { Private, Reader }
import server/saved_state { Tx }
import ./results { Results }
import ./scenario { Scenario }
import ./sheet { Sheet }
import ./state { Role, State }
import ./study { Study }

// Someone who has a seat in a study. Only this module can make one.
pub check Viewer {
  pub readonly study_id: Text,
  pub readonly role: Role,
  study_reader: Reader,
  own_reader: Reader,
}

pub fn viewer_for(state: State, caller: http.SignedIn<Text>, study_id: Str) -> Viewer {
  claim succeeds == state.seats.has((study_id, caller.id))

  seated(state, caller.id, study_id)
}

// Whoever a change is for, which a handler can't set.
pub fn writer_for(state: State, tx: Tx, study_id: Str) -> Viewer {
  claim succeeds == state.seats.has((study_id, tx.user_id))

  seated(state, tx.user_id, study_id)
}

// To someone without a seat, a study looks as if it didn't exist.
fn seated(state: State, member_id: Str, study_id: Str) -> Viewer {
  claim succeeds == state.seats.has((study_id, member_id))
  claim if succeeds {
    state.seats.get((study_id, member_id)) == result.role
      and result.study_id == study_id
      and result.study_reader.owner == study_id
      and result.own_reader.owner == member_id
  }

  role = error.found(state.seats.get((study_id, member_id)))
  Viewer {
    study_id,
    role,
    study_reader: private_rows.read_as(study_id),
    own_reader: private_rows.read_as(member_id),
  }
}

pub type Task = manage | estimate | delete

table may(role: Role, task: Task) -> Bool {
  :owner or :manager | :manage   => true
  :owner             | :delete   => true
  :expert            | :estimate => true
  _                  | _         => false
}

pub fn Viewer.permit(self, task: Task) {
  if not may(@role, task) {
    fail error.forbidden("Your role in this study doesn't allow that.", code: "wrong_role")
  }
}

pub fn read_study(state: State, viewer: Viewer) -> Study {
  stored = state.studies.get(viewer.study_id) else panic("every seat has a study")
  stored.read(viewer.study_reader) else panic("a study's row is owned by that study")
}

// Returns none if the viewer hasn't sent any estimates.
pub fn read_own_sheet(state: State, viewer: Viewer) -> Sheet? {
  stored = try state.sheets.get((viewer.study_id, viewer.own_reader.owner))
  stored.read(viewer.own_reader) else panic("a sheet is owned by the expert in its key")
}

// Pools every expert's estimates and saves the results, which is what closes a study.
pub fn unseal_into_results(edit state: State, viewer: Viewer, now: Moment) {
  claim state.has_true_results(viewer.study_id)

  id = viewer.study_id
  keys = state.sheets.keys_in(:under(id))
  sheets = keys.map(key => {
    stored = state.sheets.get(key) else panic("the key was just listed")
    copy (stored.read(private_rows.read_as(stored.owner))
      else panic("a row opens for its own owner"))
  })

  state.results.insert(id, Private(id, results.work_out(read_study(state, viewer), sheets, now)))
  prove state.are_all_sheets(id, keys, sheets)
}

// A study's results and its scenarios are for its managers, once it's closed.
fn permit_results(state: State, viewer: Viewer) {
  claim succeeds == (viewer.role != :expert and state.results.has(viewer.study_id))

  viewer.permit(:manage)
  if not state.is_closed(viewer.study_id) {
    fail error.conflict("There are no results until the study is closed.", code: "still_open")
  }
}

pub fn read_results(state: State, viewer: Viewer) -> Results {
  claim succeeds == (viewer.role != :expert and state.results.has(viewer.study_id))

  permit_results(state, viewer)
  stored = state.results.get(viewer.study_id) else panic("a closed study has results")
  stored.read(viewer.study_reader) else panic("results are owned by their study")
}

pub fn read_scenario(state: State, viewer: Viewer, scenario_id: Str) -> Scenario {
  claim succeeds
    == (viewer.role != :expert
      and state.results.has(viewer.study_id)
      and state.scenarios.has((viewer.study_id, scenario_id)))

  permit_results(state, viewer)
  stored = error.found(state.scenarios.get((viewer.study_id, scenario_id)))
  stored.read(viewer.study_reader) else panic("a scenario is owned by its study")
}

// Returns each one with its id. Later ids sort after earlier ones, so the oldest comes first.
pub fn read_scenarios(state: State, viewer: Viewer) -> List<(Text, Scenario)> {
  permit_results(state, viewer)
  state.scenarios.keys_in(:under(viewer.study_id)).map(key => {
    stored = state.scenarios.get(key) else panic("the key was just listed")
    (
      copy key.1,
      copy (stored.read(viewer.study_reader) else panic("a scenario is owned by its study")),
    )
  })
}
