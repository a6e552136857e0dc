// The tests that `State.rules` makes of declaring, fixing and taking out.
part of data_rules

pub fn touches_own_drafts(before: State, after: State, user: Str) -> Bool {
  after.batches.all_changes(before.batches, (_, was, now) => {
    if was is some(stored) and opened(stored).draw is not none { return true }
    (was is none or was?.owner == user) and (now is none or now?.owner == user)
  })
}

pub fn keeps_fixed_batches(before: State, after: State) -> Bool {
  after.batches.all_changes(before.batches, (_, was, now) => {
    stored = was else return true
    batch = opened(stored)
    batch.draw is none
      or (now is some(edited)
        and edited.owner == stored.owner
        and (batch.history_entry is none or opened(edited).history_entry == batch.history_entry)
        and Batch {
          ..opened(edited),
          history_entry: batch.history_entry,
          reworks: batch.reworks,
          garments: batch.garments,
          taken_out: batch.taken_out,
        } == batch)
  })
}

// A fixed batch's garments change only by one of them moving to the end of `taken_out`, which
// leaves as many as the members ask for.
pub fn takes_out_fairly(before: State, after: State, user: Str) -> Bool {
  after.batches.all_changes(before.batches, (_, was, now) => {
    edited = opened(now else return true)
    stored = was else return edited.taken_out.is_empty()
    batch = opened(stored)
    if batch.draw is none { return edited.taken_out.is_empty() }
    if edited.taken_out == batch.taken_out { return edited.garments == batch.garments }

    tag = edited.taken_out.last() else return false
    stored.owner == user
      and before.roles_of(user).is_member
      and batch.awaited_draw() is some(draw)
      and batch.garments.has(tag)
      and not draw.sample.has(tag)
      and edited.taken_out == batch.taken_out + [tag]
      and edited.garments == batch.garments.filter(listed => listed != tag)
      and edited.garments.size >= before.charter.thresholds.sampling.smallest_batch
  })
}

// Nothing that someone else does changes which garments are in a knitter's batch.
pub spec fn leaves_others_garments(before: State, after: State, user: Str) -> Bool {
  every id: Text {
    if before.batches.row(id) is some(stored) and stored.owner != user {
      after.batches.row(id) is some(kept)
        and (identical(kept, stored) or opened(kept).garments == opened(stored).garments)
    }
  }
}

pub fn draws_as_due(before: State, after: State) -> Bool {
  after.batches.all_changes(before.batches, (_, was, now) => {
    if was is some(earlier) and opened(earlier).draw is not none { return true }
    stored = now else return true
    batch = opened(stored)
    draw = batch.draw else return true
    is_due(before, stored.owner, batch.technique, batch.garments, draw)
  })
}

// This works out what's due again, and not by sampling.stet, so that one slip can't be in both.
pub fn is_due(state: State, knitter: Str, technique: Str, garments: Garments, draw: Draw) -> Bool {
  in_force = state.charter.thresholds
  sampling = in_force.sampling
  size = if draw.level is :tightened { sampling.tightened_sample } else { sampling.normal_sample }
  is_excused = draw.sample.is_empty()
    and draw.level is :self_labelling
    and sampling.check_one_in > 1
    and state.batches_waiting(knitter, technique) == 0

  (is_excused or draw.sample.size == min(size, garments.size))
    and draw.sample.all(tag => garments.has(tag))
    and Set.of(draw.sample).size == draw.sample.size
    and draw.pass_mark == in_force.pass_mark
    and garments.size >= sampling.smallest_batch
}

pub spec fn draws_at_earned_level(before: State, after: State) -> Bool {
  every id: Text {
    if after.batches.row(id) is some(stored) and opened(stored).draw is some(draw) {
      (before.batches.row(id) is some(earlier) and opened(earlier).draw is not none)
        or draw.level
          == ladder.replayed(
            history.on_record(before, stored.owner, opened(stored).technique)
          ).level
    }
  }
}

pub fn fixes_with_new_turn(before: State, after: State) -> Bool {
  after.last_turn >= before.last_turn
    and after.batches.all_changes(before.batches, (_, was, now) => {
      if was is some(earlier) and opened(earlier).draw is not none { return true }
      batch = opened(now else return true)
      batch.draw is none or before.last_turn < batch.turn <= after.last_turn
    })
}
