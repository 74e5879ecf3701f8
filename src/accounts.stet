// Signing up, and logging in and out.
import error
import settings
import server/account
import server/http { Anyone, NoLimit, Request, Response, SignedIn }
import server/members { Members }
import server/verbs { Verbs }
import ./door { Door }
import ./state { database }

pub fn add_routes(edit router: http.Router<Text>) {
  router.write("POST /logout", log_out)

  // These hash a password, so they get a longer time limit.
  router.with(members.slow, group => {
    group.write("POST /join", join)
    group.write("POST /login", log_in)
  })
}

// server/members limits the rate of these two itself, once a join has got past the door.
fn join(_: Anyone<NoLimit>, request: Request) -> Response {
  // This comes first, so that a stranger can't learn which names are taken.
  settings.Given<Door>.get().admit(request)

  // Managers add people by name, and would trust an address that anyone could have typed.
  is_address = account.text_in(request, "name").contains("@")
  error.check(not is_address, "A name can't contain @.", code: "bad_name")

  members.sign_up_by_name(request, database)
}

fn log_in(_: Anyone<NoLimit>, request: Request) -> Response {
  members.log_in_by_name(request, database)
}

fn log_out(caller: SignedIn<Text>, request: Request) -> Response {
  members.log_out(request, caller, database)
}

// Read `everyone` after the State that the id comes from, or someone who just joined may be
// missing.
pub fn name_of(everyone: Members, member_id: Str) -> Text {
  everyone.get(member_id)?.name else panic("accounts are never removed")
}
