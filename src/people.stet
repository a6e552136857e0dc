// Who belongs to the cooperative. Anyone may sign up, but has no role until they're admitted.
import error
import json { Json }
import server/http { Request, Response, SignedIn, Staff }
import server/members { Member }
import server/verbs { Verbs }
import ./queries { PageQuery }
import ./state { database, Roles, State }

pub fn add_routes(edit router: http.Router<Text>) {
  router.read("GET /me", show_me)
  router.read("GET /people", list)
  router.write("PUT /people/:id/roles", set_roles)
}

data PersonView is Json { id: Text, name: Text, is_member: Bool, is_inspector: Bool }

fn person_view(state: State, account: Member) -> PersonView {
  Roles { is_member, is_inspector } = state.roles_of(account.id)
  PersonView { id: account.id, name: account.name, is_member, is_inspector }
}

fn show_me(caller: SignedIn<Text>) -> PersonView {
  person_view(database.state(), error.found(database.members().get(caller.id)))
}

data PersonList { people: List<PersonView>, next: Text? }
PersonList is Json { writes_null = true }

fn list(_: Staff<Text>, query: PageQuery) -> PersonList {
  (state, page) = (database.state(), database.members().list(query.from, query.limit))
  PersonList { people: page.items.map(account => person_view(state, account)), next: page.next }
}

data NewRoles is Json { is_member: Bool, is_inspector: Bool }

fn set_roles(coordinator: Staff<Text>, request: Request, id: Str, new: NewRoles) -> Response {
  database.write(request, coordinator, (state, tx) => {
    account = error.found(tx.members.get(id))

    // Otherwise a repeated idempotency key would show them what they may no longer see.
    if state.roles_of(id).is_inspector and not new.is_inspector { tx.withhold_stored_responses(id) }
    state.roles.put(id, Roles { is_member: new.is_member, is_inspector: new.is_inspector })
    http.json_of(200, person_view(state, account))
  })
}
