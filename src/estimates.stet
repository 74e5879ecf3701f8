// The routes by which an expert sends and rereads their own estimates.
import json { Json }
import server/http { Request, Response, SignedIn }
import server/private_rows { Private }
import server/verbs { Verbs }
import ./access
import ./sheet { Entry }
import ./state { State, database }

pub fn add_routes(edit router: http.Router<Text>) {
  router.read("GET /studies/:id/estimates", show)

  // The largest sheet is 1.2 MB, or three times that if its names are sent as JSON escapes.
  // Reading it takes long enough to come near the default CPU limit on a slow machine.
  router.with(http.Options { max_body: 4 << 20, cpu: 1s }, group => {
    group.write("PUT /studies/:id/estimates", replace_all)
  })
}

pub data Estimates is Json { estimates: List<Entry> }

fn show(caller: SignedIn<Text>, request: Request, id: Str) -> Estimates {
  database.read(request, state => show_reply(state, caller, id))
}

pub fn show_reply(state: State, caller: SignedIn<Text>, id: Str) -> Estimates {
  viewer = access.viewer_for(state, caller, id)
  viewer.permit(:estimate)
  own = access.read_own_sheet(state, viewer) else return Estimates { estimates: [] }
  Estimates { estimates: own.to_entries(access.read_study(state, viewer)) }
}

fn replace_all(caller: SignedIn<Text>, request: Request, id: Str, sent: Estimates) -> Response {
  database.write(request, caller, (state, tx) => {
    viewer = access.writer_for(state, tx, id)
    viewer.permit(:estimate)
    state.require_open(id)
    if sent.estimates.is_empty() {
      state.sheets.remove((id, tx.user_id))
    } else {
      own = sheet.from_entries(access.read_study(state, viewer), sent.estimates)
      state.sheets.put((id, tx.user_id), Private(tx.user_id, own))
    }

    http.empty(204)
  })
}
