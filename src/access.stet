// Who may do what. Handlers look inside a knitter's rows only through a Dossier from here.
import error
import server/http
import server/private_rows { Private, Reader }
import server/saved_state { Tx }
import ./batch { Batch }
import ./state { Roles, State }

// Who is asking, with the roles that they have now.
pub check Viewer { pub readonly id: Text, pub readonly roles: Roles }

pub fn viewer_for(state: State, caller: http.SignedIn<Text>) -> Viewer {
  claim result.id == caller.id and result.roles == state.roles_of(caller.id)

  Viewer { id: caller.id, roles: state.roles_of(caller.id) }
}

// Who a change is for, which a handler can't set.
pub fn writer_for(state: State, tx: Tx) -> Viewer {
  claim result.id == tx.user_id and result.roles == state.roles_of(tx.user_id)

  Viewer { id: tx.user_id, roles: state.roles_of(tx.user_id) }
}

pub fn Viewer.must_be_member(self) {
  if not @roles.is_member {
    fail error.forbidden("only members may do this", code: "not_a_member")
  }
}

pub fn Viewer.must_be_inspector(self) {
  if not @roles.is_inspector {
    fail error.forbidden("only inspectors may do this", code: "not_an_inspector")
  }
}

// Nobody judges their own work.
pub fn Viewer.must_not_be(self, party: Str) {
  if @id == party {
    fail error.forbidden("another inspector has to do this", code: "own_work")
  }
}

// The right to read one knitter's rows. `is_own` means that it's the knitter who is reading.
pub check Dossier { reader: Reader, pub readonly is_own: Bool }

// Anyone else gets 404, as if there were nothing to see.
pub fn Viewer.open(self, knitter: Str) -> Dossier {
  claim succeeds == (knitter == @id or @roles.is_inspector)
  claim if succeeds {
    result.reader.owner == knitter and result.is_own == (knitter == @id)
  }

  if knitter != @id and not @roles.is_inspector { fail error.not_found() }
  Dossier { reader: private_rows.read_as(knitter), is_own: knitter == @id }
}

// Opens the viewer's own dossier if nobody is named. Someone who was never admitted has none to
// name.
pub fn Viewer.open_named(self, state: State, named: Text?) -> Dossier {
  knitter = named else return @open(@id)
  if not state.roles.has(knitter) { fail error.not_found() }
  @open(knitter)
}

pub fn Dossier.knitter(self) -> Str { @reader.owner }

pub fn Dossier.must_be_own(self) {
  if not @is_own {
    fail error.forbidden("only its knitter may do this", code: "not_yours")
  }
}

pub fn Dossier.read<T>(self, stored: Private<T>) -> read T {
  stored.read(@reader) else panic("a row was looked up in another knitter's dossier")
}

pub fn Viewer.find_batch(self, state: State, id: Str) -> (Dossier, Batch) {
  stored = error.found(state.batches.get(id))
  dossier = @open(stored.owner)
  (dossier, dossier.read(stored))
}

// Finds a batch for its knitter to work on, which only a member may do.
pub fn Viewer.own_batch(self, state: State, id: Str) -> (Dossier, Batch) {
  (dossier, batch) = @find_batch(state, id)
  dossier.must_be_own()
  @must_be_member()
  (dossier, batch)
}
