// The routes that create, show and delete studies.
import json { Json }
import server/http { Created, Reply, Request, Response, SignedIn }
import server/members { Members }
import server/private_rows { Private }
import server/verbs { Verbs }
import ./access
import ./accounts
import ./names { refuse_repeats }
import ./state { Role, State, database }
import ./study { Actions, Level, NewStudy, SpeciesNames, Study }

pub fn add_routes(edit router: http.Router<Text>) {
  router.with(http.Options { max_body: 512 << 10 }, group => group.write("POST /studies", create))
  router.read("GET /studies", list)
  router.read("GET /studies/:id", show)
  router.write("DELETE /studies/:id", delete)
}

data CreatedStudy is Json { id: Text }

fn create(caller: SignedIn<Text>, request: Request, new: NewStudy) -> Response {
  database.write(request, caller, (state, tx) => {
    study = new.to_study()

    // These are inside the change so that the proof of `State.rules` can see them.
    refuse_repeats(study.action_names(), "actions")
    refuse_repeats(study.species, "species")

    id = tx.new_id()
    state.studies.insert(id, Private(id, study))
    state.seats.insert((id, tx.user_id), :owner)
    Created(CreatedStudy { id }).respond()
  })
}

pub type PageSize = Int where 1 <= it <= 200
pub data Wanted is http.Query { from: Text = "", limit: PageSize = 50 }

pub data Listed is Json { id: Text, title: Text, is_closed: Bool, your_role: Role }
pub data Listing { studies: List<Listed>, next: Text? }
pub Listing is Json { writes_null = true }

fn list(caller: SignedIn<Text>, request: Request, wanted: Wanted) -> Listing {
  database.read(request, state => list_reply(state, caller, wanted))
}

pub fn list_reply(state: State, caller: SignedIn<Text>, wanted: Wanted) -> Listing {
  seats = state.seats.all_with_key(it => it.member, caller.id)
  page = seats.page(wanted.from, wanted.limit, ((id, _), _) => id)
  studies = page.items.map(id => {
    viewer = access.viewer_for(state, caller, id)
    title = access.read_study(state, viewer).title
    Listed { id, title, is_closed: state.is_closed(id), your_role: viewer.role }
  })

  Listing { studies, next: page.next }
}

pub data StudyReply is Json {
  id: Text,
  title: Text,
  owner: Text,  // Anyone can add an expert to a study, so this tells them who is asking.
  is_closed: Bool,
  your_role: Role,
  secure_at: Level,
  actions: Actions,
  species: SpeciesNames,
}

fn show(caller: SignedIn<Text>, id: Str) -> StudyReply {
  show_reply(database.state(), database.members(), caller, id)
}

pub fn show_reply(state: State, everyone: Members, caller: SignedIn<Text>, id: Str) -> StudyReply {
  viewer = access.viewer_for(state, caller, id)
  Study { title, secure_at, actions, species } = access.read_study(state, viewer)
  StudyReply {
    id,
    title,
    owner: accounts.name_of(everyone, state.owner_of(id)),
    is_closed: state.is_closed(id),
    your_role: viewer.role,
    secure_at,
    actions,
    species,
  }
}

fn delete(caller: SignedIn<Text>, request: Request, id: Str) -> Response {
  database.write(request, caller, (state, tx) => {
    access.writer_for(state, tx, id).permit(:delete)
    state.remove_study(id)
    http.empty(204)
  })
}
