// The tests that `State.rules` makes of a change to a batch's reworks.
part of data_rules

fn reworks_in(row: Private<Batch>?) -> List<Rework> { opened(row else return []).reworks }

pub fn keeps_reworks(before: State, after: State) -> Bool {
  after.batches.all_changes(before.batches, (_, was, now) => {
    (earlier, later) = (reworks_in(was), reworks_in(now))
    earlier.size <= later.size and every i, rework in earlier {
      later[i] == rework or Rework { ..later[i], progress: :waiting } == rework
    }
  })
}

pub fn presents_in_order(before: State, after: State, user: Str) -> Bool {
  after.batches.all_changes(before.batches, (_, was, now) => {
    (earlier, later) = (reworks_in(was), reworks_in(now))
    if later.size <= earlier.size { return true }
    stored = was else return false
    (batch, added) = (opened(stored), later[earlier.size])
    stored.owner == user
      and before.roles_of(user).is_member
      and batch.history_entry is not none
      and batch.waiting_rework() is none
      and earlier.count(rework => rework.progress is not :cancelled) < 3
      and later.size == earlier.size + 1
      and added.progress is :waiting
      and added.garments.all(tag => batch.garments.has(tag))
      and before.last_turn < added.turn <= after.last_turn
  })
}

fn labels_any(state: State, stored: Private<Batch>, garments: [Tag]) -> Bool {
  batch = opened(stored)
  number = batch.history_entry else return false
  entry = state.inspections.get((stored.owner, batch.technique, number)) else return false
  not rework.labelled(garments, opened(entry), batch.reworks).is_empty()
}

fn waits_with_label(state: State, id: Str) -> Bool {
  stored = state.batches.get(id) else return false
  opened(stored).waiting_rework() is some(waiting) and labels_any(state, stored, waiting.garments)
}

pub fn reworks_only_unlabelled(before: State, after: State) -> Bool {
  after.batches.all_changes(before.batches, (id, _, _) => not waits_with_label(after, id))
    and after.inspections.all_changes(before.inspections, (_, _, now) => {
      not waits_with_label(after, opened(now else return true).batch)
    })
}

pub fn cancels_only_labelled(before: State, after: State) -> Bool {
  after.batches.all_changes(before.batches, (_, was, now) => {
    stored = now else return true
    (earlier, later) = (reworks_in(was), reworks_in(now))
    every i, rework in later {
      rework.progress is not :cancelled
        or earlier.get(i) == rework
        or labels_any(after, stored, rework.garments)
    }
  })
}
