// The tests that `State.rules` makes of every change. Each compares the data before and after it,
// and `user` is who the change was made for.
part rework_rules

import server/private_rows { Private }
import server/store
import ./batch { Batch, Draw, Garments, Tag }
import ./history
import ./inspection { Appeal, Fault, Faults, Inspection }
import ./ladder
import ./rework { Rework }
import ./state { Roles, State }
import ./voting { Proposal }

type RoleTable = store.Table<Text, Roles>
type VoteTable = store.Table<(Text, Text), Bool>

// A rule has to see every knitter's rows.
pub fn opened<T>(stored: Private<T>) -> read T {
  stored.read(private_rows.read_as(stored.owner)) else panic("an owner can read their own row")
}

pub fn touches_own_drafts(before: State, after: State, user: Str) -> Bool {
  after.batches.all_changes(before.batches, (_, was, now) => {
    if was is some(stored) and opened(stored).draw is not none { return true }
    (was is none or was?.owner == user) and (now is none or now?.owner == user)
  })
}

pub fn keeps_fixed_batches(before: State, after: State) -> Bool {
  after.batches.all_changes(before.batches, (_, was, now) => {
    stored = was else return true
    batch = opened(stored)
    batch.draw is none
      or (now is some(edited)
        and edited.owner == stored.owner
        and (batch.history_entry is none or opened(edited).history_entry == batch.history_entry)
        and Batch {
          ..opened(edited),
          history_entry: batch.history_entry,
          reworks: batch.reworks,
          garments: batch.garments,
          taken_out: batch.taken_out,
        } == batch)
  })
}

// A fixed batch's garments change only by one of them moving to the end of `taken_out`, which
// leaves as many as the members ask for.
pub fn takes_out_fairly(before: State, after: State, user: Str) -> Bool {
  after.batches.all_changes(before.batches, (_, was, now) => {
    edited = opened(now else return true)
    stored = was else return edited.taken_out.is_empty()
    batch = opened(stored)
    if batch.draw is none { return edited.taken_out.is_empty() }
    if edited.taken_out == batch.taken_out { return edited.garments == batch.garments }

    tag = edited.taken_out.last() else return false
    stored.owner == user
      and before.roles_of(user).is_member
      and batch.awaited_draw() is some(draw)
      and batch.garments.has(tag)
      and not draw.sample.has(tag)
      and edited.taken_out == batch.taken_out + [tag]
      and edited.garments == batch.garments.filter(listed => listed != tag)
      and edited.garments.size >= before.charter.thresholds.sampling.smallest_batch
  })
}

// Nothing that someone else does changes which garments are in a knitter's batch.
pub spec fn leaves_others_garments(before: State, after: State, user: Str) -> Bool {
  every id: Text {
    if before.batches.row(id) is some(stored) and stored.owner != user {
      after.batches.row(id) is some(kept)
        and (identical(kept, stored) or opened(kept).garments == opened(stored).garments)
    }
  }
}

pub fn draws_as_due(before: State, after: State) -> Bool {
  after.batches.all_changes(before.batches, (_, was, now) => {
    if was is some(earlier) and opened(earlier).draw is not none { return true }
    stored = now else return true
    batch = opened(stored)
    draw = batch.draw else return true
    is_due(before, stored.owner, batch.technique, batch.garments, draw)
  })
}

// This works out what's due again, and not by sampling.stet, so that one slip can't be in both.
pub fn is_due(state: State, knitter: Str, technique: Str, garments: Garments, draw: Draw) -> Bool {
  in_force = state.charter.thresholds
  sampling = in_force.sampling
  size = if draw.level is :tightened { sampling.tightened_sample } else { sampling.normal_sample }
  is_excused = draw.sample.is_empty()
    and draw.level is :self_labelling
    and sampling.check_one_in > 1
    and state.batches_waiting(knitter, technique) == 0

  (is_excused or draw.sample.size == min(size, garments.size))
    and draw.sample.all(tag => garments.has(tag))
    and Set.of(draw.sample).size == draw.sample.size
    and draw.pass_mark == in_force.pass_mark
    and garments.size >= sampling.smallest_batch
}

pub spec fn draws_at_earned_level(before: State, after: State) -> Bool {
  every id: Text {
    if after.batches.row(id) is some(stored) and opened(stored).draw is some(draw) {
      (before.batches.row(id) is some(earlier) and opened(earlier).draw is not none)
        or draw.level
          == ladder.replayed(
            history.on_record(before, stored.owner, opened(stored).technique)
          ).level
    }
  }
}

pub fn fixes_with_new_turn(before: State, after: State) -> Bool {
  after.last_turn >= before.last_turn
    and after.batches.all_changes(before.batches, (_, was, now) => {
      if was is some(earlier) and opened(earlier).draw is not none { return true }
      batch = opened(now else return true)
      batch.draw is none or before.last_turn < batch.turn <= after.last_turn
    })
}

pub fn inspects_impartially(before: State, after: State, user: Str) -> Bool {
  after.inspections.all_changes(before.inspections, ((knitter, _, _), was, now) => {
    (none, some(added)) = (was, now) else return true
    opened(added).inspector == user and user != knitter and before.roles_of(user).is_inspector
  })
}

pub fn files_with_its_batch(before: State, after: State) -> Bool {
  after.inspections.all_changes(before.inspections, ((knitter, technique, number), was, now) => {
    (none, some(added)) = (was, now) else return true
    stored = before.batches.get(opened(added).batch) else return false
    inspected = after.batches.get(opened(added).batch) else return false
    opened(stored).awaited_draw() is not none
      and opened(inspected).history_entry == number
      and stored.owner == knitter
      and added.owner == knitter
      and opened(stored).technique == technique
      and number == before.inspections.count_under((knitter, technique)) + 1
  })
}

// Otherwise a batch could leave the queue uninspected, or borrow another's verdict.
pub fn points_at_own_inspection(before: State, after: State) -> Bool {
  after.batches.all_changes(before.batches, (id, was, now) => {
    stored = now else return true
    number = opened(stored).history_entry else return true
    if was is some(earlier) and opened(earlier).history_entry == number { return true }
    after.inspections.get((stored.owner, opened(stored).technique, number)) is some(entry)
      and opened(entry).batch == id
  })
}

pub fn inspects_as_drawn(before: State, after: State) -> Bool {
  after.inspections.all_changes(before.inspections, (_, was, now) => {
    (none, some(added)) = (was, now) else return true
    found = opened(added)
    stored = before.batches.get(found.batch) else return false
    draw = opened(stored).draw else return false
    found.sampled == draw.sample.size
      and found.pass_mark == draw.pass_mark
      and found.runs == before.charter.thresholds.runs
      and found.faults.all(fault => draw.sample.has(fault.garment) and fault.correction is none)
      and found.appeal is none
  })
}

pub fn inspects_in_turn(before: State, after: State) -> Bool {
  after.inspections.all_changes(before.inspections, ((knitter, technique, _), was, now) => {
    (none, some(added)) = (was, now) else return true
    before.next_in_turn(knitter, technique) == opened(added).batch
  })
}

pub fn keeps_findings(before: State, after: State) -> Bool {
  after.inspections.all_changes(before.inspections, (_, was, now) => {
    stored = was else return true
    now is some(edited)
      and edited.owner == stored.owner
      and has_same_findings(opened(stored), opened(edited))
  })
}

// Everything but the appeal and its corrections is the same.
pub fn has_same_findings(was: Inspection, now: Inspection) -> Bool {
  Inspection { ..now, faults: was.faults, appeal: was.appeal } == was
    and now.faults.size == was.faults.size
    and every i in 0..was.faults.size {
      Fault { ..now.faults[i], correction: was.faults[i].correction } == was.faults[i]
    }
}

pub fn follows_appeal_procedure(before: State, after: State, user: Str) -> Bool {
  after.inspections.all_changes(before.inspections, ((knitter, _, _), was, now) => {
    (some(stored), some(edited)) = (was, now) else return true
    (found, revised) = (opened(stored), opened(edited))
    appeal = revised.appeal else return false
    ruling = appeal.ruling
      else return found.appeal is none and user == knitter and revised.faults == found.faults

    found.appeal == Appeal { ..appeal, ruling: none }
      and ruling.inspector == user
      and before.roles_of(user).is_inspector
      and user != knitter
      and user != found.inspector
  })
}

pub fn corrects_as_ruled(before: State, after: State) -> Bool {
  after.inspections.all_changes(before.inspections, (_, was, now) => {
    (some(stored), some(edited)) = (was, now) else return true
    is_corrected_as_ruled(opened(stored), opened(edited))
  })
}

pub fn is_corrected_as_ruled(found: Inspection, revised: Inspection) -> Bool {
  if revised.appeal?.ruling?.is_upheld != true { return revised.faults == found.faults }

  revised.faults.any(fault => fault.correction is not none)
    and revised.faults.size == found.faults.size
    and (every i in 0..found.faults.size { is_fair_correction(found.faults[i], revised.faults[i]) })
    and revised.verdict().merit >= found.verdict().merit
}

// Any fault can be dismissed, but a minor one can't be downgraded.
fn is_fair_correction(was: Fault, now: Fault) -> Bool {
  now.correction == was.correction
    or now.correction == :dismissed
    or (now.correction == :downgraded and was.severity is not :minor and was.correction is none)
}

pub fn casts_own_votes(before: State, after: State, user: Str) -> Bool {
  after.votes.all_changes(before.votes, ((id, voter), _, _) => {
    before.roles_of(user).is_member
      and voter == user
      and before.proposals.get(id) is some(proposal)
      and proposal.is_open(before.charter)
  })
}

pub fn keeps_proposals(before: State, after: State, user: Str) -> Bool {
  after.proposals.all_changes(before.proposals, (_, was, now) => {
    proposal = now else return false
    if was is none {
      before.roles_of(user).is_member and proposal.proposer == user
    } else {
      was == Proposal { ..proposal, decision: none }
    }
  })
}

pub fn has_mandate(before: State, after: State) -> Bool {
  id = after.charter.proposal else return false
  proposal = before.proposals.get(id) else return false
  has_majority(before.roles, after.votes, id)
    and proposal.is_open(before.charter)
    and proposal.thresholds == after.charter.thresholds
}

// This counts the votes again, and not by the route's code, so that one slip can't be in both.
fn has_majority(roles: RoleTable, votes: VoteTable, id: Str) -> Bool {
  claim result == (lead(roles, votes, id) > 0)

  margin = roles.all().to_list().sum(((person, held)) => {
    if not held.is_member { 0 } else if votes.get((id, person)) == true { 1 } else { -1 }
  })

  margin > 0
}

// The members who are for a proposal, less all the other members.
pub spec fn lead(roles: RoleTable, votes: VoteTable, id: Str) -> Int {
  opaque
  roles.entries().sum(((person, held)) => {
    if not held.is_member { 0 } else if votes.row((id, person)) == true { 1 } else { -1 }
  })
}
