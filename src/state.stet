// The stored data, and the rules that every change to it follows.
import server/private_rows { Private }
import server/saved_state { Tx }
import server/store
import ./batch { Batch }

// The role, in server/members, of those who admit people and list the techniques.
pub const coordinator_role = 1

// A member declares batches and votes. An inspector may be a member too, or come from outside.
pub data Roles { is_member: Bool, is_inspector: Bool }

// A code has one spelling, so that "Lace" and "lace" can't have separate histories.
pub type TechniqueCode = Text
  where 1 <= it.size <= 40 and it.bytes.all(c => c is 'a'..='z' | '0'..='9' | '-')

pub type TechniqueName = Text where 1 <= it.size <= 200
pub data Technique { name: TechniqueName }

pub data BatchIndexes {
  knitter: store.Index<Text>,
  garments: store.Index<Text>,         // how many each knitter has declared
  tag: store.Index<(Text, Text)>,      // by knitter, so that no garment is in two batches
  waiting: store.Index<(Text, Text)>,  // for an inspector, by knitter and technique
}

pub BatchIndexes is store.Indexes<Text, Private<Batch>> {
  fn add_keys(edit self, _id: Text, stored: Private<Batch>) {
    batch = stored.read_for_index(@tag)
    @knitter.add(stored.owner)
    @garments.add_amount(stored.owner, batch.garments.size)
    for tag in batch.garments { @tag.add_unique((stored.owner, tag)) }
    if batch.is_waiting() { @waiting.add((stored.owner, batch.technique)) }
  }
}

// A `Private` row belongs to its knitter, and can only be read through access.stet.
pub type State {
  pub roles: store.Table<Text, Roles> = store.Table(),  // by account, for those who were admitted
  pub techniques: store.Table<Text, Technique> = store.Table(),  // by code
  pub batches: store.Table<Text, Private<Batch>, store.InMemory, BatchIndexes> = store.Table(),
}

pub State is store.Tables

pub const database = saved_state.Database<State>.new()

pub fn State.roles_of(self, person: Str) -> Roles {
  @roles.get(person) else Roles { is_member: false, is_inspector: false }
}

pub fn State.batches_waiting(self, knitter: Str, technique: Str) -> Int {
  @batches.count_by(it => it.waiting, (knitter, technique))
}

pub State is saved_state.Stored {
  keeps_members = true

  // This runs after every change, whichever route made it. If a rule is broken, nothing is saved.
  fn rules(before: State, after: State, edit tx: Tx) {
    // A new table won't compile until it's listed here.
    State { roles, techniques, batches } = after

    is_coordinator = tx.role >= coordinator_role
    tx.guard_rule(
      "only a coordinator gives roles",
      roles.all_changes(before.roles, (_, _, _) => is_coordinator),
    )

    tx.guard_rule(
      "only a coordinator lists a technique, and none is removed",
      techniques.all_changes(before.techniques, (_, _, now) => is_coordinator and now is not none),
    )

    is_own = batches.all_old_rows(before.batches, stored => stored.owner == tx.user_id)
      and batches.all_new_values(before.batches, stored => stored.owner, id => id == tx.user_id)
    tx.guard_rule("only its knitter declares or changes a batch", is_own)

    stays_fixed = batches.all_old_rows(before.batches, stored => {
      stored.read(private_rows.read_as(stored.owner)) is some(batch) and batch.draw is none
    })

    tx.guard_rule("a fixed batch keeps its garments and its sample", stays_fixed)

    // A request may break this rule, and then gets 409 with the message.
    within_quota = batches.count_by(it => it.knitter, tx.user_id) <= 10_000
      and batches.sum_by(it => it.garments, tx.user_id) <= 100_000
    tx.guard_rule(
      "a knitter has at most 10,000 batches and 100,000 garments",
      within_quota,
      message: "You have declared too many batches or garments.",
    )
  }
}
