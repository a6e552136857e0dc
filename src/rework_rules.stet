// The tests that `State.rules` makes of a change to a batch's reworks.
part of data_rules

// Reworks stay as they were, except that one is added or the waiting one ends.
pub fn keeps_reworks(before: State, after: State) -> Bool {
  after.batches.all_changes(before.batches, (_, was, now) => {
    stored = was else return true
    earlier = opened(stored).reworks
    if earlier.is_empty() { return true }
    later = opened(now else return false).reworks
    last = earlier.size - 1
    later.size > last
      and later[..last] == earlier[..last]
      and (later[last] == earlier[last]
        or Rework { ..later[last], progress: :waiting } == earlier[last])
  })
}

pub fn presents_in_order(before: State, after: State, user: Str) -> Bool {
  after.batches.all_changes(before.batches, (_, was, now) => {
    later = opened(now else return true).reworks
    stored = was else return later.is_empty()
    batch = opened(stored)
    if later.size <= batch.reworks.size { return true }
    added = later[batch.reworks.size]
    stored.owner == user
      and before.roles_of(user).is_member
      and batch.history_entry is not none
      and batch.waiting_rework() is none
      and batch.reworks.count(earlier => earlier.progress is not :cancelled) < 3
      and later.size == batch.reworks.size + 1
      and added.progress is :waiting
      and added.garments.all(tag => batch.garments.has(tag))
      and before.last_turn < added.turn <= after.last_turn
  })
}

// Returns the rework that was waiting, as it is now.
fn awaited_rework(was: Batch, now: Batch) -> read Rework? {
  if was.waiting_rework() is none { none } else { now.reworks.get(was.reworks.size - 1) }
}

pub fn rechecks_fairly(before: State, after: State, user: Str) -> Bool {
  after.batches.all_changes(before.batches, (_, was, now) => {
    (some(stored), some(edited)) = (was, now) else return true
    ended = awaited_rework(opened(stored), opened(edited)) else return true
    :rechecked(recheck) = ended.progress else return true
    draw = opened(stored).draw else return false
    recheck.inspector == user
      and user != stored.owner
      and before.roles_of(user).is_inspector
      and recheck.faults.all(fault => ended.garments.has(fault.garment))
      and clears_as_due(ended.garments, recheck.faults, recheck.cleared, draw)
  })
}

// This works out what's cleared again, and not by rework.stet, so that one slip can't be in both.
pub fn clears_as_due(presented: Garments, faults: Faults, cleared: [Tag], draw: Draw) -> Bool {
  faults_per_100 = draw.pass_mark.faults_per_100
  is_within = faults.size * 100 <= faults_per_100 * presented.size
  cleared.all(tag => presented.has(tag)) and presented.all(tag => {
    has_few = faults.count(fault => fault.garment == tag) * 100 <= faults_per_100 * draw.sample.size
    is_fit = faults.all(fault => fault.garment != tag or (fault.severity is :minor and is_within))
    cleared.has(tag) == (has_few and is_fit)
  })
}

// No garment is cleared with more faults than its batch's whole sample was allowed.
pub spec fn clears_none_worse_than_sample(before: State, after: State) -> Bool {
  every id: Text {
    if before.batches.row(id) is some(stored) and after.batches.row(id) is some(edited) {
      identical(edited, stored) or clears_within_sample_allowance(opened(stored), opened(edited))
    }
  }
}

spec fn clears_within_sample_allowance(was: Batch, now: Batch) -> Bool {
  ended = awaited_rework(was, now) else return true
  :rechecked(recheck) = ended.progress else return true
  was.draw is some(draw) and are_within_sample_allowance(recheck.cleared, recheck.faults, draw)
}

pub spec fn are_within_sample_allowance(garments: [Tag], faults: Faults, draw: Draw) -> Bool {
  opaque
  every tag in garments {
    faults.count(fault => fault.garment == tag) * 100
      <= draw.pass_mark.faults_per_100 * draw.sample.size
  }
}

fn labels_any(state: State, stored: Private<Batch>, garments: [Tag]) -> Bool {
  batch = opened(stored)
  number = batch.history_entry else return false
  entry = state.inspections.get((stored.owner, batch.technique, number)) else return false
  rework.labels_any(garments, opened(entry), batch.reworks)
}

pub fn waits_with_label(state: State, id: Str) -> Bool {
  stored = state.batches.get(id) else return false
  opened(stored).waiting_rework() is some(waiting) and labels_any(state, stored, waiting.garments)
}

pub fn reworks_only_unlabelled(before: State, after: State) -> Bool {
  after.batches.all_changes(before.batches, (id, _, _) => not waits_with_label(after, id))
    and after.inspections.all_changes(before.inspections, (_, _, now) => {
      not waits_with_label(after, opened(now else return true).batch)
    })
}

pub fn cancels_only_labelled(before: State, after: State) -> Bool {
  after.batches.all_changes(before.batches, (_, was, now) => {
    (some(stored), some(edited)) = (was, now) else return true
    ended = awaited_rework(opened(stored), opened(edited)) else return true
    ended.progress is not :cancelled or labels_any(after, stored, ended.garments)
  })
}
