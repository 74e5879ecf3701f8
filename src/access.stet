// Who may do what. Handlers look inside rows only through these functions, and don't test the
// caller themselves.
import error
import server/http
import server/private_rows { Reader }
import ./state { Role, State }
import ./study { Study }

// Someone who has a seat in a study. Only this module can make one.
pub check Viewer { pub readonly study_id: Text, pub readonly role: Role, study_reader: Reader }

pub fn viewer_for(state: State, caller: http.SignedIn<Text>, study_id: Str) -> Viewer {
  claim succeeds == state.seats.has((study_id, caller.id))

  seated(state, caller.id, study_id)
}

// To someone without a seat, a study looks as if it didn't exist.
fn seated(state: State, member_id: Str, study_id: Str) -> Viewer {
  claim succeeds == state.seats.has((study_id, member_id))
  claim if succeeds {
    state.seats.get((study_id, member_id)) == result.role
      and result.study_id == study_id
      and result.study_reader.owner == study_id
  }

  role = error.found(state.seats.get((study_id, member_id)))
  Viewer { study_id, role, study_reader: private_rows.read_as(study_id) }
}

pub fn read_study(state: State, viewer: Viewer) -> Study {
  stored = state.studies.get(viewer.study_id) else panic("every seat has a study")
  stored.read(viewer.study_reader) else panic("a study's row is owned by that study")
}
