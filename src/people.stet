// The routes by which managers choose who takes part in a study.
import error
import json { Json }
import server/http { Request, Response, SignedIn }
import server/members { Members }
import server/saved_state { Tx }
import server/verbs { Verbs }
import ./access
import ./accounts
import ./state { Role, State, database }

pub fn add_routes(edit router: http.Router<Text>) {
  router.read("GET /studies/:id/people", list)
  router.write("PUT /studies/:id/people/:name", add)
  router.write("DELETE /studies/:id/people/:name", remove)
}

pub data Person is Json { name: Text, role: Role, has_estimated: Bool }
pub data People is Json { people: List<Person> }

fn list(caller: SignedIn<Text>, id: Str) -> People {
  list_reply(database.state(), database.members(), caller, id)
}

pub fn list_reply(state: State, everyone: Members, caller: SignedIn<Text>, id: Str) -> People {
  access.viewer_for(state, caller, id).permit(:manage)
  people = state.seats.all().under(id).to_list().map(((key, role)) => {
    Person { name: accounts.name_of(everyone, key.1), role, has_estimated: state.sheets.has(key) }
  })

  People { people: people.sorted_by(person => person.name) }
}

type GivenRole = manager | expert
data NewSeat is Json { role: GivenRole }

fn add(caller: SignedIn<Text>, request: Request, id: Str, name: Str, new: NewSeat) -> Response {
  role: Role = match new.role {
    :manager => :manager
    :expert => :expert
  }

  database.write(request, caller, (state, tx) => {
    access.writer_for(state, tx, id).permit(:manage)
    member_id = member_named(tx, name)
    if state.seats.get((id, member_id)) is some(held) and held != role {
      fail error.conflict("They already have another role in this study.", code: "has_other_role")
    }

    if role == :expert { state.require_open(id) }
    state.seats.put((id, member_id), role)
    http.empty(204)
  })
}

fn remove(caller: SignedIn<Text>, request: Request, id: Str, name: Str) -> Response {
  database.write(request, caller, (state, tx) => {
    access.writer_for(state, tx, id).permit(:manage)
    member_id = member_named(tx, name)
    role = error.found(state.seats.get((id, member_id)))
    if role == :owner {
      fail error.conflict("A study's owner can't be removed.", code: "is_owner")
    }

    if role == :expert {
      state.require_open(id)
      state.sheets.remove((id, member_id))
    }

    state.seats.remove((id, member_id))
    http.empty(204)
  })
}

fn member_named(tx: Tx, name: Str) -> Text {
  tx.members.by_name(name)?.id
    else fail error.new(404, "Nobody has joined with that name.", code: "unknown_member")
}
