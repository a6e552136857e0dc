// The tests that `State.rules` makes of a change to a batch's reworks.
part of data_rules

fn reworks_in(row: Private<Batch>?) -> List<Rework> { opened(row else return []).reworks }

pub fn keeps_reworks(before: State, after: State) -> Bool {
  after.batches.all_changes(before.batches, (_, was, now) => {
    (earlier, later) = (reworks_in(was), reworks_in(now))
    earlier.size <= later.size and every i, rework in earlier {
      later[i] == rework or Rework { ..later[i], progress: :waiting } == rework
    }
  })
}

pub fn presents_in_order(before: State, after: State, user: Str) -> Bool {
  after.batches.all_changes(before.batches, (_, was, now) => {
    (earlier, later) = (reworks_in(was), reworks_in(now))
    if later.size <= earlier.size { return true }
    stored = was else return false
    (batch, added) = (opened(stored), later[earlier.size])
    stored.owner == user
      and before.roles_of(user).is_member
      and batch.history_entry is not none
      and batch.waiting_rework() is none
      and earlier.count(rework => rework.progress is not :cancelled) < 3
      and later.size == earlier.size + 1
      and added.progress is :waiting
      and added.garments.all(tag => batch.garments.has(tag))
      and before.last_turn < added.turn <= after.last_turn
  })
}

fn labels_any(state: State, stored: Private<Batch>, garments: [Tag]) -> Bool {
  batch = opened(stored)
  number = batch.history_entry else return false
  entry = state.inspections.get((stored.owner, batch.technique, number)) else return false
  not rework.labelled(garments, opened(entry), batch.reworks).is_empty()
}

fn waits_with_label(state: State, id: Str) -> Bool {
  stored = state.batches.get(id) else return false
  opened(stored).waiting_rework() is some(waiting) and labels_any(state, stored, waiting.garments)
}

pub fn reworks_only_unlabelled(before: State, after: State) -> Bool {
  after.batches.all_changes(before.batches, (id, _, _) => not waits_with_label(after, id))
    and after.inspections.all_changes(before.inspections, (_, _, now) => {
      not waits_with_label(after, opened(now else return true).batch)
    })
}

pub fn cancels_only_labelled(before: State, after: State) -> Bool {
  after.batches.all_changes(before.batches, (_, was, now) => {
    stored = now else return true
    (earlier, later) = (reworks_in(was), reworks_in(now))
    every i, rework in later {
      rework.progress is not :cancelled
        or earlier.get(i) == rework
        or labels_any(after, stored, rework.garments)
    }
  })
}

pub fn rechecks_fairly(before: State, after: State, user: Str) -> Bool {
  after.batches.all_changes(before.batches, (_, was, now) => {
    stored = now else return true
    (earlier, batch) = (reworks_in(was), opened(stored))
    every i, rework in batch.reworks {
      rework.progress is not :rechecked(_)
        or earlier.get(i) == rework
        or (rework.progress is :rechecked(recheck)
          and recheck.inspector == user
          and user != stored.owner
          and before.roles_of(user).is_inspector
          and batch.draw is some(draw)
          and clears_as_due(
            rework.garments, recheck.faults, recheck.cleared, draw.pass_mark.faults_per_100,
          ))
    }
  })
}

// This works out what's cleared again, and not by rework.stet, so that one slip can't be in both.
pub fn clears_as_due(
  presented: Garments,
  faults: Faults,
  cleared: [Tag],
  faults_per_100: FaultRate,
) -> Bool {
  is_within = faults.size * 100 <= faults_per_100 * presented.size
  faults.all(fault => presented.has(fault.garment))
    and cleared.all(tag => presented.has(tag))
    and presented.all(tag => {
      cleared.has(tag)
        == faults.all(fault => fault.garment != tag or (fault.severity is :minor and is_within))
    })
}
