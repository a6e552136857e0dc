// The stored data, and the rules that every change to it follows.
import server/private_rows { Private }
import server/saved_state { Tx }
import server/store
import ./batch { Batch, QueuePlace }
import ./data_rules
import ./history
import ./inspection { Inspection }
import ./labels
import ./voting { Charter, Proposal }

// The role, in server/members, of those who admit people and list the techniques.
pub const coordinator_role = 1

// A member declares batches and votes. An inspector may be a member too, or come from outside.
pub data Roles { is_member: Bool, is_inspector: Bool }

// A code has one spelling, so that "Lace" and "lace" can't have separate histories.
pub type TechniqueCode = Text
  where 1 <= it.size <= 40 and it.bytes.all(c => c is 'a'..='z' | '0'..='9' | '-')

pub type TechniqueName = Text where 1 <= it.size <= 200
pub data Technique { name: TechniqueName }

pub data BatchIndexes {
  knitter: store.Index<Text>,
  garments: store.Index<Text>,         // how many each knitter has declared
  tag: store.Index<(Text, Text)>,      // by knitter, so that no garment is in two batches
  waiting: store.Index<(Text, Text)>,  // for an inspector, by knitter and technique
  queue: store.Index<QueuePlace>,
  own_queue: store.Index<(Text, Text, QueuePlace)>,  // the same, by knitter and technique
  rework_queue: store.Index<Int>,                    // by the waiting rework's turn
}

pub BatchIndexes is store.Indexes<Text, Private<Batch>> {
  fn add_keys(edit self, _id: Text, stored: Private<Batch>) {
    claim every key: (Text, Text) {
      @waiting.has(key)
        == ((old @waiting).has(key) or (key.0 == stored.owner and waits_in(stored, key.1)))
    }

    batch = stored.read_for_index(@tag)
    @knitter.add(stored.owner)
    @garments.add_amount(stored.owner, batch.garments.size + batch.taken_out.size)
    for tag in batch.garments { @tag.add_unique((stored.owner, tag)) }
    for tag in batch.taken_out { @tag.add_unique((stored.owner, tag)) }
    if batch.queue_place() is some(place) {
      @waiting.add((stored.owner, batch.technique))
      @queue.add(place)
      @own_queue.add((stored.owner, batch.technique, place))
    }

    if batch.waiting_rework() is some(rework) { @rework_queue.add(rework.turn) }
  }
}

// A knitter, a technique and a number in that history.
pub type EntryKey = (Text, Text, Int)

pub data InspectionIndexes { open_appeal_since: store.Index<Moment> }

pub InspectionIndexes is store.Indexes<EntryKey, Private<Inspection>> {
  fn add_keys(edit self, _key: EntryKey, stored: Private<Inspection>) {
    if stored.read_for_index(@open_appeal_since).open_appeal() is some(appeal) {
      @open_appeal_since.add(appeal.at)
    }
  }
}

pub data ProposalIndexes { proposer: store.Index<Text> }

pub ProposalIndexes is store.Indexes<Text, Proposal> {
  fn add_keys(edit self, _id: Text, proposal: Proposal) { @proposer.add(proposal.proposer) }
}

// A `Private` row belongs to its knitter, and can only be read through access.stet.
pub type State {
  pub roles: store.Table<Text, Roles> = store.Table(),  // by account, for those who were admitted
  pub techniques: store.Table<Text, Technique> = store.Table(),  // by code
  pub charter: Charter = Charter {},
  pub proposals: store.Table<Text, Proposal, store.InMemory, ProposalIndexes> = store.Table(),
  pub votes: store.Table<(Text, Text), Bool> = store.Table(),  // by proposal and member
  pub batches: store.Table<Text, Private<Batch>, store.InMemory, BatchIndexes> = store.Table(),
  pub last_turn: Int = 0,  // that of the latest fixing or rework

  // These are all that a standing depends on.
  pub inspections: store.Table<EntryKey, Private<Inspection>, store.InMemory, InspectionIndexes> =
    store.Table(),
}

pub State is store.Tables

pub const database = saved_state.Database<State>.new()

// Rules and claims have to see every knitter's rows. The claim in main.stet keeps a route from
// running this.
pub fn opened<T>(stored: Private<T>) -> read T {
  stored.read(private_rows.read_as(stored.owner)) else panic("an owner can read their own row")
}

pub fn State.roles_of(self, person: Str) -> Roles {
  @roles.get(person) else Roles { is_member: false, is_inspector: false }
}

// The routes and the rules both call `roles_of`, so only this would notice if it made up a role.
pub proof fn roles_are_as_given(state: State, person: Text) {
  claim state.roles_of(person).is_member == (state.roles.row(person)?.is_member == true)
  claim state.roles_of(person).is_inspector == (state.roles.row(person)?.is_inspector == true)
}

pub fn State.batches_waiting(self, knitter: Str, technique: Str) -> Int {
  // The route and the rule both call this, so only this claim would notice a batch that it missed.
  claim every id: Text {
    if result == 0 and @batches.row(id) is some(stored) and stored.owner == knitter {
      not waits_in(stored, technique)
    }
  }

  @batches.count_by(it => it.waiting, (knitter, technique))
}

// Returns the id of the knitter's first waiting batch in this technique.
pub fn State.next_in_turn(self, knitter: Str, technique: Str) -> Text? {
  @batches.all_by(it => it.own_queue).under((knitter, technique)).limit(1).keys().first()
}

spec fn waits_in(stored: Private<Batch>, technique: Str) -> Bool {
  batch = opened(stored)
  batch.technique == technique
    and batch.draw is some(draw)
    and draw.sample.size > 0
    and batch.history_entry is none
}

pub State is saved_state.Stored {
  keeps_members = true

  // This runs after every change, whichever route made it, and if a rule is broken nothing is
  // saved. Those with a `proved require` are also proved of every route.
  fn rules(before: State, after: State, edit tx: Tx) {
    // A new table won't compile until it's listed here. Give it a rule too.
    State {
      roles: _,
      techniques: _,
      batches: _,
      proposals: _,
      charter: _,
      last_turn: _,
      inspections: _,
      votes: _,
    } = after

    keep_coordinator_rules(before, after, edit tx)
    keep_batch_rules(before, after, edit tx)
    keep_inspection_rules(before, after, edit tx)
    keep_appeal_rules(before, after, edit tx)
    keep_rework_rules(before, after, edit tx)
    keep_vote_rules(before, after, edit tx)

    // These are proved but never run. The second would replay a whole history again, and those from
    // history and labels are what those modules' proofs start from. The first isn't proved for a
    // recheck if it's moved further down.
    if not tx.skips_proof {
      proved require labels.fixed_batches_only_advance(before, after)
      proved require data_rules.draws_at_earned_level(before, after)
      proved require data_rules.leaves_others_garments(before, after, tx.user_id)
      proved require history.results_only_improve(before, after)
      proved require labels.rulings_only_add(before, after)
      proved require data_rules.clears_none_worse_than_sample(before, after)
    }

    keep_quotas(after, edit tx)
  }
}

fn keep_coordinator_rules(before: State, after: State, edit tx: Tx) {
  is_coordinator = tx.role >= coordinator_role
  tx.guard_rule(
    "only a coordinator gives roles",
    after.roles.all_changes(before.roles, (_, _, _) => is_coordinator),
  )
  tx.guard_rule(
    "only a coordinator lists a technique, and none is removed",
    after.techniques.all_changes(
      before.techniques,
      (_, _, now) => is_coordinator and now is not none,
    ),
  )
}

fn keep_batch_rules(before: State, after: State, edit tx: Tx) {
  drafts_are_own = tx.keeps_rule(
    "only its knitter declares, changes or fixes a draft",
    data_rules.touches_own_drafts(before, after, tx.user_id),
  )
  proved require drafts_are_own

  samples_stay = tx.keeps_rule(
    "a fixed batch keeps its technique, its turn and its sample",
    data_rules.keeps_fixed_batches(before, after),
  )
  proved require samples_stay

  garments_stay = tx.keeps_rule(
    "a fixed batch keeps its garments, unless its knitter takes out an undrawn one while it waits",
    data_rules.takes_out_fairly(before, after, tx.user_id),
  )
  proved require garments_stay

  draws_are_due = tx.keeps_rule(
    "a draw has the sample and the pass mark that are due",
    data_rules.draws_as_due(before, after),
  )
  proved require draws_are_due

  turn_is_next = tx.keeps_rule(
    "a batch takes a new turn as it's fixed",
    data_rules.fixes_with_new_turn(before, after),
  )
  proved require turn_is_next
}

fn keep_inspection_rules(before: State, after: State, edit tx: Tx) {
  inspector_is_impartial = tx.keeps_rule(
    "a batch is inspected by an inspector who isn't its knitter",
    data_rules.inspects_impartially(before, after, tx.user_id),
  )
  proved require inspector_is_impartial

  inspection_is_filed = tx.keeps_rule(
    "an inspection is of a waiting batch, and extends its technique's history",
    data_rules.files_with_its_batch(before, after),
  )
  proved require inspection_is_filed

  inspection_is_own = tx.keeps_rule(
    "a batch is marked as inspected only by an inspection of its own",
    data_rules.points_at_own_inspection(before, after),
  )
  proved require inspection_is_own

  inspection_is_as_drawn = tx.keeps_rule(
    "a new inspection is of the sample, on the terms that are due, with nothing corrected",
    data_rules.inspects_as_drawn(before, after),
  )
  proved require inspection_is_as_drawn

  // A proof can't follow the order of an index. It could follow a search of all the waiting
  // batches, but that would hold up every other write when many wait.
  tx.guard_rule(
    "a knitter's batches in one technique are inspected in turn",
    data_rules.inspects_in_turn(before, after),
  )

  findings_stay =
    tx.keeps_rule("findings are never rewritten", data_rules.keeps_findings(before, after))
  proved require findings_stay
}

fn keep_appeal_rules(before: State, after: State, edit tx: Tx) {
  appeal_is_in_order = tx.keeps_rule(
    "its knitter appeals once, and a third person who is an inspector rules once",
    data_rules.follows_appeal_procedure(before, after, tx.user_id),
  )
  proved require appeal_is_in_order

  corrections_are_ruled = tx.keeps_rule(
    "faults are corrected exactly when an appeal is upheld, and never for the worse",
    data_rules.corrects_as_ruled(before, after),
  )
  proved require corrections_are_ruled
}

fn keep_rework_rules(before: State, after: State, edit tx: Tx) {
  reworks_stay = tx.keeps_rule(
    "a rework is never rewritten, and ends only once",
    data_rules.keeps_reworks(before, after),
  )
  proved require reworks_stay

  rework_is_in_order = tx.keeps_rule(
    "a member presents garments of their own inspected batch, one rework at a time",
    data_rules.presents_in_order(before, after, tx.user_id),
  )
  proved require rework_is_in_order

  recheck_is_fair = tx.keeps_rule(
    "another inspector rechecks, and clears just the garments that its faults allow",
    data_rules.rechecks_fairly(before, after, tx.user_id),
  )
  proved require recheck_is_fair

  tx.guard_rule(
    "no garment of a waiting rework has the label",
    data_rules.reworks_only_unlabelled(before, after),
  )

  cancelled_are_labelled = tx.keeps_rule(
    "a rework is cancelled only once a garment of it has the label",
    data_rules.cancels_only_labelled(before, after),
  )
  proved require cancelled_are_labelled
}

fn keep_vote_rules(before: State, after: State, edit tx: Tx) {
  votes_are_own = tx.keeps_rule(
    "a member casts only their own vote, on an open proposal",
    data_rules.casts_own_votes(before, after, tx.user_id),
  )
  proved require votes_are_own

  proposals_stay = tx.keeps_rule(
    "a member makes a proposal, which then only gains its decision",
    data_rules.keeps_proposals(before, after, tx.user_id),
  )
  proved require proposals_stay

  charter_has_mandate = tx.keeps_rule(
    "thresholds change only to an open proposal's, with most members in favour",
    after.charter == before.charter or data_rules.has_mandate(before, after),
  )
  proved require charter_has_mandate
}

// A request may break these two, and then gets 409 with the message.
fn keep_quotas(after: State, edit tx: Tx) {
  tx.guard_rule(
    "a knitter has at most 10,000 batches and 100,000 garments",
    after.batches.count_by(it => it.knitter, tx.user_id) <= 10_000
      and after.batches.sum_by(it => it.garments, tx.user_id) <= 100_000,
    message: "You have declared too many batches or garments.",
  )

  tx.guard_rule(
    "a member makes at most 1,000 proposals",
    after.proposals.count_by(it => it.proposer, tx.user_id) <= 1_000,
    message: "You have made too many proposals.",
  )
}
