// The rules on every change to the stored data, whichever route made it. If one is broken, nothing
// is saved.
import server/private_rows { Private }
import server/saved_state { Tx }
import ./batch { Batch }
import ./inspection { Appeal, Fault, Inspection }
import ./state { coordinator_role, State }
import ./voting { Proposal }

pub fn guard_all(before: State, after: State, edit tx: Tx) {
  // A new table won't compile until it's listed here. Give it a rule too.
  State {
    roles: _,
    techniques: _,
    batches: _,
    inspections: _,
    charter: _,
    proposals: _,
    votes: _,
  } = after

  guard_coordination(before, after, edit tx)
  guard_batches(before, after, edit tx)
  guard_inspections(before, after, edit tx)
  guard_appeals(before, after, edit tx)
  guard_voting(before, after, edit tx)
}

// A rule has to see every knitter's rows.
fn opened<T>(stored: Private<T>) -> read T {
  stored.read(private_rows.read_as(stored.owner)) else panic("an owner can read their own row")
}

fn guard_coordination(before: State, after: State, edit tx: Tx) {
  is_coordinator = tx.role >= coordinator_role
  tx.guard_rule(
    "only a coordinator gives roles",
    after.roles.all_changes(before.roles, (_, _, _) => is_coordinator),
  )

  tx.guard_rule(
    "only a coordinator lists a technique, and none is removed",
    after.techniques.all_changes(
      before.techniques,
      (_, _, now) => is_coordinator and now is not none,
    ),
  )
}

fn guard_batches(before: State, after: State, edit tx: Tx) {
  batches = after.batches
  own_drafts = batches.all_changes(before.batches, (_, was, now) => {
    if was is some(stored) and opened(stored).draw is not none { return true }
    (was is none or was?.owner == tx.user_id) and (now is none or now?.owner == tx.user_id)
  })

  tx.guard_rule("only its knitter declares, changes or fixes a draft", own_drafts)

  stays_fixed = batches.all_changes(before.batches, (_, was, now) => {
    stored = was else return true
    batch = opened(stored)
    batch.draw is none
      or (now is some(edited)
        and edited.owner == stored.owner
        and batch.history_entry is none
        and Batch { ..opened(edited), history_entry: none } == batch)
  })

  tx.guard_rule("a fixed batch keeps its garments and its sample", stays_fixed)

  // A request may break this rule, and then gets 409 with the message.
  within_quota = batches.count_by(it => it.knitter, tx.user_id) <= 10_000
    and batches.sum_by(it => it.garments, tx.user_id) <= 100_000
  tx.guard_rule(
    "a knitter has at most 10,000 batches and 100,000 garments",
    within_quota,
    message: "You have declared too many batches or garments.",
  )
}

fn guard_inspections(before: State, after: State, edit tx: Tx) {
  inspections = after.inspections
  is_impartial = inspections.all_changes(before.inspections, ((knitter, _, _), was, now) => {
    (none, some(added)) = (was, now) else return true
    opened(added).inspector == tx.user_id
      and tx.user_id != knitter
      and before.roles_of(tx.user_id).is_inspector
  })

  tx.guard_rule("a batch is inspected by an inspector who isn't its knitter", is_impartial)

  is_filed = inspections.all_changes(
    before.inspections,
    ((knitter, technique, number), was, now) => {
      (none, some(added)) = (was, now) else return true
      stored = before.batches.get(opened(added).batch) else return false
      inspected = after.batches.get(opened(added).batch) else return false
      opened(stored).awaited_draw() is not none
        and opened(inspected).history_entry == number
        and stored.owner == knitter
        and added.owner == knitter
        and opened(stored).technique == technique
        and number == before.inspections.count_under((knitter, technique)) + 1
    },
  )

  tx.guard_rule(
    "an inspection is of a waiting batch, and extends its technique's history",
    is_filed,
  )
  keeps_findings = inspections.all_changes(before.inspections, (_, was, now) => {
    stored = was else return true
    now is some(edited)
      and edited.owner == stored.owner
      and has_same_findings(opened(stored), opened(edited))
  })

  tx.guard_rule("findings are never rewritten", keeps_findings)
}

// Everything but the appeal and its corrections is the same.
fn has_same_findings(was: Inspection, now: Inspection) -> Bool {
  Inspection { ..now, faults: was.faults, appeal: was.appeal } == was
    and now.faults.size == was.faults.size
    and every i in 0..was.faults.size {
      Fault { ..now.faults[i], correction: was.faults[i].correction } == was.faults[i]
    }
}

fn guard_appeals(before: State, after: State, edit tx: Tx) {
  follows_procedure = after.inspections.all_changes(
    before.inspections,
    ((knitter, _, _), was, now) => {
      (some(stored), some(edited)) = (was, now) else return true
      (found, revised) = (opened(stored), opened(edited))
      appeal = revised.appeal else return false
      ruling = appeal.ruling
        else return found.appeal is none
          and tx.user_id == knitter
          and revised.faults == found.faults

      found.appeal == Appeal { ..appeal, ruling: none }
        and ruling.inspector == tx.user_id
        and before.roles_of(tx.user_id).is_inspector
        and tx.user_id != knitter
        and tx.user_id != found.inspector
    },
  )

  tx.guard_rule(
    "its knitter appeals once, and a third person who is an inspector rules once",
    follows_procedure,
  )
}

fn guard_voting(before: State, after: State, edit tx: Tx) {
  is_member = before.roles_of(tx.user_id).is_member
  own_votes = after.votes.all_changes(before.votes, ((id, voter), _, _) => {
    is_member
      and voter == tx.user_id
      and before.proposals.get(id) is some(proposal)
      and proposal.is_open(before.charter)
  })

  tx.guard_rule("a member casts only their own vote, on an open proposal", own_votes)

  keeps_wording = after.proposals.all_changes(before.proposals, (_, was, now) => {
    proposal = now else return false
    if was is none {
      is_member and proposal.proposer == tx.user_id
    } else {
      was == Proposal { ..proposal, decision: none }
    }
  })

  tx.guard_rule("a member makes a proposal, which then only gains its decision", keeps_wording)
  tx.guard_rule(
    "thresholds change only to an open proposal's, with most members in favour",
    after.charter == before.charter or has_mandate(before, after),
  )

  // A request may break this rule, and then gets 409 with the message.
  tx.guard_rule(
    "a member makes at most 1,000 proposals",
    after.proposals.count_by(it => it.proposer, tx.user_id) <= 1_000,
    message: "You have made too many proposals.",
  )
}

// This counts the votes again, and not by the route's code, so that one slip can't be in both.
fn has_mandate(before: State, after: State) -> Bool {
  id = after.charter.proposal else return false
  proposal = before.proposals.get(id) else return false
  var lead = 0
  for row in before.roles.all() {
    if row.value().is_member {
      lead += if after.votes.get((id, row.key())) == true { 1 } else { -1 }
    }
  }

  lead > 0 and proposal.is_open(before.charter) and proposal.thresholds == after.charter.thresholds
}
