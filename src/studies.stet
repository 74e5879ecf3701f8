// The routes that create and show studies.
import error
import json { Json }
import server/http { Created, Reply, Request, Response, SignedIn }
import server/private_rows { Private }
import server/verbs { Verbs }
import ./state { database }
import ./study { Actions, Level, Name, SpeciesNames, Study, first_repeat }

pub fn add_routes(edit router: http.Router<Text>) {
  router.with(http.Options { max_body: 512 << 10 }, group => group.write("POST /studies", create))
}

data NewStudy is Json { title: Name, secure_at: Level, actions: Actions, species: SpeciesNames }
data CreatedStudy is Json { id: Text }

fn create(caller: SignedIn<Text>, request: Request, new: NewStudy) -> Response {
  NewStudy { title, secure_at, actions, species } = new
  refuse_repeats("actions", actions.map(action => action.name))
  refuse_repeats("species", species)

  database.write(request, caller, (state, tx) => {
    id = tx.new_id()
    state.studies.insert(id, Private(id, Study { title, secure_at, actions, species }))
    Created(CreatedStudy { id }).respond()
  })
}

// A species that was listed twice would count twice in a package.
fn refuse_repeats(field: Str, names: [Name]) {
  if first_repeat(names) is some(at) {
    fail error.with_field(error.bad_request("is listed twice", code: "repeated"), "{field}[{at}]")
  }
}
