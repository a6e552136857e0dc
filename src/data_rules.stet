// The rules on every change to the stored data, whichever route made it. If one is broken, nothing
// is saved.
import server/private_rows { Private }
import server/saved_state { Tx }
import ./state { coordinator_role, State }

pub fn guard_all(before: State, after: State, edit tx: Tx) {
  // A new table won't compile until it's listed here. Give it a rule too.
  State { roles: _, techniques: _, batches: _ } = after

  guard_coordination(before, after, edit tx)
  guard_batches(before, after, edit tx)
}

// A rule has to see every knitter's rows.
fn opened<T>(stored: Private<T>) -> read T {
  stored.read(private_rows.read_as(stored.owner)) else panic("an owner can read their own row")
}

fn guard_coordination(before: State, after: State, edit tx: Tx) {
  is_coordinator = tx.role >= coordinator_role
  tx.guard_rule(
    "only a coordinator gives roles",
    after.roles.all_changes(before.roles, (_, _, _) => is_coordinator),
  )

  tx.guard_rule(
    "only a coordinator lists a technique, and none is removed",
    after.techniques.all_changes(
      before.techniques,
      (_, _, now) => is_coordinator and now is not none,
    ),
  )
}

fn guard_batches(before: State, after: State, edit tx: Tx) {
  batches = after.batches
  is_own = batches.all_old_rows(before.batches, stored => stored.owner == tx.user_id)
    and batches.all_new_values(before.batches, stored => stored.owner, id => id == tx.user_id)
  tx.guard_rule("only its knitter declares or changes a batch", is_own)

  stays_fixed = batches.all_old_rows(before.batches, stored => opened(stored).draw is none)
  tx.guard_rule("a fixed batch keeps its garments and its sample", stays_fixed)

  // A request may break this rule, and then gets 409 with the message.
  within_quota = batches.count_by(it => it.knitter, tx.user_id) <= 10_000
    and batches.sum_by(it => it.garments, tx.user_id) <= 100_000
  tx.guard_rule(
    "a knitter has at most 10,000 batches and 100,000 garments",
    within_quota,
    message: "You have declared too many batches or garments.",
  )
}
