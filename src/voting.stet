// How the members choose the thresholds.
import ./inspection { Reason }
import ./thresholds { starting_thresholds, Thresholds }

// The thresholds in force, and the proposal that brought them in.
pub data Charter { thresholds: Thresholds = starting_thresholds, proposal: Text? = none }

// Only current members are counted, so those who were few can't later outvote those who joined.
pub data Count { members: Size, in_favour: Size, against: Size }

pub type Outcome = adopted | rejected
pub data Decision { at: Moment, outcome: Outcome, count: Count }

// `replaces` is the charter's proposal at the time that this one was made.
pub data Proposal {
  proposer: Text,
  at: Moment,
  thresholds: Thresholds,
  reason: Reason,
  replaces: Text?,
  decision: Decision? = none,
}

// A proposal lapses once another is adopted, since it would undo that one unasked.
pub fn Proposal.is_open(self, charter: Charter) -> Bool {
  @decision is none and @replaces == charter.proposal
}

// No proposal stays open through its own decision or another's adoption. The routes and the rules
// both call `is_open`, so only this would notice.
pub proof fn voting_ends(proposal: Proposal, before: Charter, after: Charter) {
  claim if proposal.is_open(before) and proposal.is_open(after) {
    proposal.decision is none and after.proposal == before.proposal
  }
}

// Takes each member's vote, or none if they haven't voted.
pub fn count_of(votes: [Bool?]) -> Count {
  Count {
    members: votes.size,
    in_favour: votes.count(vote => vote == true),
    against: votes.count(vote => vote == false),
  }
}

// Returns none while those who haven't voted could still settle it either way. A tie rejects.
pub fn Count.outcome(self) -> Outcome? {
  claim (result == :adopted) == (@in_favour > @members - @in_favour)
  claim if result == :rejected { @members - @against <= @against }

  if 2 * @in_favour > @members {
    :adopted
  } else if 2 * @against >= @members {
    :rejected
  } else {
    none
  }
}
