// Pools ecologists' sealed survival estimates, and finds the set of conservation actions that
// secures the most species at each budget. NOTES.md lists the rules that must always hold.

import cores
import settings
import system
import server/account
import server/auth
import server/config
import server/http
import server/members
import server/private_rows
import server/saved_state
import ./access
import ./accounts
import ./closing
import ./door
import ./estimates
import ./people
import ./planning
import ./privacy
import ./state { database }
import ./studies

// Two functions can open stored rows. The first gives someone who has a seat their study and their
// own estimates. The second reads everyone's estimates, returns nothing, and closes the study.
claim never uses private_rows.read_as except [access.seated, access.unseal_into_results]

// Nobody signs up unless the door has admitted that same request.
claim never uses account.sign_up_with_rules except [members.sign_up_by_name]
claim before members.sign_up_by_name(joining, _) { door.Door.admit(request: joining) returned _ }

fn add_routes(edit router: http.Router<Text>) {
  accounts.add_routes(edit router)
  studies.add_routes(edit router)
  people.add_routes(edit router)
  estimates.add_routes(edit router)
  closing.add_routes(edit router)
  planning.add_routes(edit router)
  router.health("/healthz", () => true)
}

fn sign_in(request: http.SignInRequest) -> auth.SignIn<Text> {
  members.identify_caller(request, database.members())
}

// HOSTS lists the names that the server answers to, DATA is the folder for its data, and JOIN_CODE
// is what people need to join.
fn main() {
  system.private_file_modes()  // so that this machine's other users can't read what it saves
  host = settings.host("HOST") else "127.0.0.1"
  port = settings.port("PORT") else 8080

  http_config = http.Config {
    max_body: 65_536,
    logged_params: ["id"],  // The log shows each write's :id, so it mustn't be a secret.
  }

  // Check the settings first, since opening the data may upgrade it, and that can't be undone.
  http_config.validate(host)
  entrance = door.from_settings()
  with settings.Given = settings.give(entrance), saved_state.Store = database.open() {
    cores.each(config.core_count(port), _ => {
      http.serve(
        host,
        port,
        http_config,
        sign_in,
        http.coded_errors,
        add_routes,
        store: database.upkeep(),
      )
    })
  }
}
