// The routes by which members propose thresholds and vote on them.
import error
import json { Json }
import server/http { Created, Reply, Request, Response, SignedIn }
import server/verbs { Verbs }
import ./access { Viewer }
import ./data_rules
import ./inspection { Reason }
import ./queries { PageQuery }
import ./state { database, State }
import ./thresholds { Thresholds }
import ./voting { Charter, Count, Decision, Proposal }

pub fn add_routes(edit router: http.Router<Text>) {
  router.read("GET /thresholds", show_charter)
  router.read("GET /proposals", list)
  router.read("GET /proposals/:id", show)
  router.write("POST /proposals", propose)
  router.write("PUT /proposals/:id/vote", vote)
}

data CharterView { thresholds: Thresholds, proposal: Text? }
CharterView is Json { writes_null = true }

fn show_charter(_: SignedIn<Text>) -> CharterView {
  charter = database.state().charter
  CharterView { thresholds: charter.thresholds, proposal: charter.proposal }
}

fn current_count(state: State, proposal: Str) -> Count {
  claim 2 * result.in_favour - result.members == data_rules.lead(state.roles, state.votes, proposal)

  members = state.roles.all().to_list().filter(((_, roles)) => roles.is_member)
  voting.count_of(members.map(((member, _)) => state.votes.get((proposal, member))))
}

type Status = open | adopted | rejected | lapsed

data ProposalView {
  id: Text,
  proposer: Text,
  at: Moment,
  thresholds: Thresholds,
  reason: Text,
  status: Status,
  count: Count?,
  my_vote: Bool?,
}

ProposalView is Json { writes_null = true }

fn proposal_view(state: State, viewer: Viewer, id: Str, proposal: Proposal) -> ProposalView {
  status: Status = match proposal.decision?.outcome {
    some(:adopted) => :adopted
    some(:rejected) => :rejected
    none => if proposal.is_open(state.charter) { :open } else { :lapsed }
  }

  ProposalView {
    id,
    proposer: proposal.proposer,
    at: proposal.at,
    thresholds: proposal.thresholds,
    reason: proposal.reason,
    status,
    count: if status is :open { current_count(state, id) } else { proposal.decision?.count },
    my_vote: state.votes.get((id, viewer.id)),
  }
}

data ProposalList { proposals: List<ProposalView>, next: Text? }
ProposalList is Json { writes_null = true }

// The newest proposal comes first.
fn list(caller: SignedIn<Text>, request: Request, query: PageQuery) -> ProposalList {
  database.read(request, state => {
    viewer = access.viewer_for(state, caller)
    viewer.must_be_member()
    page = state.proposals.all()
      .reversed()
      .page(query.from, query.limit, (id, proposal) => proposal_view(state, viewer, id, proposal))
    ProposalList { proposals: page.items, next: page.next }
  })
}

fn show(caller: SignedIn<Text>, request: Request, id: Str) -> ProposalView {
  database.read(request, state => {
    viewer = access.viewer_for(state, caller)
    viewer.must_be_member()
    proposal_view(state, viewer, id, error.found(state.proposals.get(id)))
  })
}

data NewProposal is Json { thresholds: Thresholds, reason: Reason }

fn propose(caller: SignedIn<Text>, request: Request, new: NewProposal) -> Response {
  database.write(request, caller, (state, tx) => {
    viewer = access.writer_for(state, tx)
    viewer.must_be_member()
    id = tx.new_id()
    proposal = Proposal {
      proposer: viewer.id,
      at: tx.now,
      thresholds: new.thresholds,
      reason: new.reason,
      replaces: state.charter.proposal,
    }

    state.proposals.insert(id, proposal)
    Created(proposal_view(state, viewer, id, proposal)).respond()
  })
}

data Ballot is Json { in_favour: Bool }

// Voting again replaces the member's earlier vote.
fn vote(caller: SignedIn<Text>, request: Request, id: Str, ballot: Ballot) -> Response {
  database.write(request, caller, (state, tx) => {
    viewer = access.writer_for(state, tx)
    viewer.must_be_member()
    var proposal = error.found(state.proposals.get(id))
    if not proposal.is_open(state.charter) {
      fail error.conflict("voting has ended", code: "closed")
    }

    state.votes.put((id, viewer.id), ballot.in_favour)
    count = current_count(state, id)
    if count.outcome() is some(outcome) {
      proposal.decision = Decision { at: tx.now, outcome, count }
      state.proposals.put(id, proposal)
      if outcome is :adopted {
        state.charter = Charter { thresholds: proposal.thresholds, proposal: id }
      }
    }

    http.json_of(200, proposal_view(state, viewer, id, proposal))
  })
}
