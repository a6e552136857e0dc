// The stored data, and the rules that every change to it follows.
import server/saved_state { Tx }
import server/store

// The role, in server/members, of those who admit people and list the techniques.
pub const coordinator_role = 1

// A member declares batches and votes. An inspector may be a member too, or come from outside.
pub data Roles { is_member: Bool, is_inspector: Bool }

// A code has one spelling, so that "Lace" and "lace" can't have separate histories.
pub type TechniqueCode = Text
  where 1 <= it.size <= 40 and it.bytes.all(c => c is 'a'..='z' | '0'..='9' | '-')

pub type TechniqueName = Text where 1 <= it.size <= 200
pub data Technique { name: TechniqueName }

pub type State {
  pub roles: store.Table<Text, Roles> = store.Table(),  // by account, for those who were admitted
  pub techniques: store.Table<Text, Technique> = store.Table(),  // by code
}

pub State is store.Tables

pub const database = saved_state.Database<State>.new()

pub fn State.roles_of(self, person: Str) -> Roles {
  @roles.get(person) else Roles { is_member: false, is_inspector: false }
}

pub State is saved_state.Stored {
  keeps_members = true

  // This runs after every change, whichever route made it. If a rule is broken, nothing is saved.
  fn rules(before: State, after: State, edit tx: Tx) {
    // A new table won't compile until it's listed here.
    State { roles, techniques } = after

    is_coordinator = tx.role >= coordinator_role
    tx.guard_rule(
      "only a coordinator gives roles",
      roles.all_changes(before.roles, (_, _, _) => is_coordinator),
    )

    tx.guard_rule(
      "only a coordinator lists a technique, and none is removed",
      techniques.all_changes(before.techniques, (_, _, now) => is_coordinator and now is not none),
    )
  }
}
