// The tests that `State.rules` makes of votes, proposals and thresholds.
part of data_rules

type RoleTable = store.Table<Text, Roles>
type VoteTable = store.Table<(Text, Text), Bool>

pub fn casts_own_votes(before: State, after: State, user: Str) -> Bool {
  after.votes.all_changes(before.votes, ((id, voter), _, _) => {
    before.roles_of(user).is_member
      and voter == user
      and before.proposals.get(id) is some(proposal)
      and proposal.is_open(before.charter)
  })
}

pub fn keeps_proposals(before: State, after: State, user: Str) -> Bool {
  after.proposals.all_changes(before.proposals, (_, was, now) => {
    proposal = now else return false
    if was is none {
      before.roles_of(user).is_member and proposal.proposer == user
    } else {
      was == Proposal { ..proposal, decision: none }
    }
  })
}

pub fn has_mandate(before: State, after: State) -> Bool {
  id = after.charter.proposal else return false
  proposal = before.proposals.get(id) else return false
  has_majority(before.roles, after.votes, id)
    and proposal.is_open(before.charter)
    and proposal.thresholds == after.charter.thresholds
}

// This counts the votes again, and not by the route's code, so that one slip can't be in both.
fn has_majority(roles: RoleTable, votes: VoteTable, id: Str) -> Bool {
  claim result == (lead(roles, votes, id) > 0)

  margin = roles.all().to_list().sum(((person, held)) => {
    if not held.is_member { 0 } else if votes.get((id, person)) == true { 1 } else { -1 }
  })

  margin > 0
}

// The members who are for a proposal, less all the other members.
pub spec fn lead(roles: RoleTable, votes: VoteTable, id: Str) -> Int {
  opaque
  roles.entries().sum(((person, held)) => {
    if not held.is_member { 0 } else if votes.row((id, person)) == true { 1 } else { -1 }
  })
}
