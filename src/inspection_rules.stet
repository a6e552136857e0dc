// The tests that `State.rules` makes of inspections.
part of data_rules

pub fn inspects_impartially(before: State, after: State, user: Str) -> Bool {
  after.inspections.all_changes(before.inspections, ((knitter, _, _), was, now) => {
    (none, some(added)) = (was, now) else return true
    opened(added).inspector == user and user != knitter and before.roles_of(user).is_inspector
  })
}

pub fn files_with_its_batch(before: State, after: State) -> Bool {
  after.inspections.all_changes(before.inspections, ((knitter, technique, number), was, now) => {
    (none, some(added)) = (was, now) else return true
    stored = before.batches.get(opened(added).batch) else return false
    inspected = after.batches.get(opened(added).batch) else return false
    opened(stored).awaited_draw() is not none
      and opened(inspected).history_entry == number
      and stored.owner == knitter
      and added.owner == knitter
      and opened(stored).technique == technique
      and number == before.inspections.count_under((knitter, technique)) + 1
  })
}

// Otherwise a batch could leave the queue uninspected, or borrow another's verdict.
pub fn points_at_own_inspection(before: State, after: State) -> Bool {
  after.batches.all_changes(before.batches, (id, was, now) => {
    stored = now else return true
    number = opened(stored).history_entry else return true
    if was is some(earlier) and opened(earlier).history_entry == number { return true }
    after.inspections.get((stored.owner, opened(stored).technique, number)) is some(entry)
      and opened(entry).batch == id
  })
}

pub fn inspects_as_drawn(before: State, after: State) -> Bool {
  after.inspections.all_changes(before.inspections, (_, was, now) => {
    (none, some(added)) = (was, now) else return true
    found = opened(added)
    stored = before.batches.get(found.batch) else return false
    draw = opened(stored).draw else return false
    found.sampled == draw.sample.size
      and found.pass_mark == draw.pass_mark
      and found.runs == before.charter.thresholds.runs
      and found.faults.all(fault => draw.sample.has(fault.garment) and fault.correction is none)
      and found.appeal is none
  })
}

pub fn inspects_in_turn(before: State, after: State) -> Bool {
  after.inspections.all_changes(before.inspections, ((knitter, technique, _), was, now) => {
    (none, some(added)) = (was, now) else return true
    before.next_in_turn(knitter, technique) == opened(added).batch
  })
}

pub fn keeps_findings(before: State, after: State) -> Bool {
  after.inspections.all_changes(before.inspections, (_, was, now) => {
    stored = was else return true
    now is some(edited)
      and edited.owner == stored.owner
      and has_same_findings(opened(stored), opened(edited))
  })
}

// Everything but the appeal and its corrections is the same.
pub fn has_same_findings(was: Inspection, now: Inspection) -> Bool {
  Inspection { ..now, faults: was.faults, appeal: was.appeal } == was
    and now.faults.size == was.faults.size
    and every i in 0..was.faults.size {
      Fault { ..now.faults[i], correction: was.faults[i].correction } == was.faults[i]
    }
}
