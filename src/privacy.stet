// Proves that what someone who isn't an inspector is shown of a batch or a standing doesn't depend
// on other knitters' rows, and that a waiting batch tells its knitter nothing of its sample.
// Nothing calls this code. The lists and the evidence walk tables, which a proof can't follow, so
// those are left to privacy.tests.
import error
import server/private_rows { Private }
import ./access { Viewer }
import ./batch { Batch, Draw, Tag }
import ./batch_views { batch_view, BatchView }
import ./history
import ./inspection { Inspection }
import ./standings { StandingView }
import ./state { EntryKey, State }

type Outcome<T> = replied(T) | refused(error.Error)

fn batch_outcome(state: State, viewer: Viewer, id: Str) -> Outcome<BatchView> {
  :replied(batch_views.show_batch(state, viewer, id) catch refusal { return :refused(refusal) })
}

fn standing_outcome(
  state: State,
  viewer: Viewer,
  named: Text?,
  technique: Str,
) -> Outcome<StandingView> {
  dossier = viewer.open_named(state, named) catch refusal { return :refused(refusal) }
  :replied(standings.standing_view(state, dossier, technique))
}

// Adding, changing or removing another knitter's row makes no difference.
pub type Edit = batch(Text, Private<Batch>?) | inspection(EntryKey, Private<Inspection>?)

// Returns false, and does nothing, unless the row is someone else's both before and after.
fn edit_others_row(edit state: State, viewer: Viewer, change: Edit) -> Bool {
  match change {
    :batch(id, row) => {
      if state.batches.get(id)?.owner == viewer.id or row?.owner == viewer.id { return false }
      if row is some(stored) { state.batches.put(id, stored) } else { state.batches.remove(id) }
    }
    :inspection(key, row) => {
      if key.0 == viewer.id { return false }
      if row is some(stored) {
        state.inspections.put(key, stored)
      } else {
        state.inspections.remove(key)
      }
    }
  }

  true
}

pub fn batch_reply_hides_others(
  edit state: State,
  viewer: Viewer,
  asked: Str,
  change: Edit,
) -> ProofOnly<Bool> fails nothing {
  claim result

  if viewer.roles.is_inspector { return proof_only(true) }
  before = batch_outcome(state, viewer, asked)
  if not edit_others_row(edit state, viewer, change) { return proof_only(true) }
  after = batch_outcome(state, viewer, asked)
  proof_only(identical(before, after))
}

pub fn standing_reply_hides_others(
  edit state: State,
  viewer: Viewer,
  named: Text?,
  technique: Str,
  change: Edit,
) -> ProofOnly<Bool> fails nothing {
  claim result

  if viewer.roles.is_inspector { return proof_only(true) }
  before = standing_outcome(state, viewer, named, technique)
  if not edit_others_row(edit state, viewer, change) { return proof_only(true) }
  prove history.on_record(state, viewer.id, technique)
    == history.on_record(old state, viewer.id, technique)
  prove state.batches.rows_with(it => it.waiting, (viewer.id, technique)).size()
    == (old state).batches.rows_with(it => it.waiting, (viewer.id, technique)).size()
  after = standing_outcome(state, viewer, named, technique)
  proof_only(identical(before, after))
}

// Whatever their roles, a knitter would be shown just the same if other garments had been drawn.
pub fn waiting_batch_hides_sample(
  state: State,
  knitter: Viewer,
  id: Str,
  batch: Batch,
  other_sample: List<Tag>,
) -> ProofOnly<Bool> {
  claim succeeds and result

  draw = batch.awaited_draw() else return proof_only(true)
  if other_sample.is_empty() { return proof_only(true) }
  other = Batch { ..batch, draw: Draw { ..draw, sample: other_sample } }
  own = knitter.open(knitter.id)
  (shown, otherwise) = (batch_view(state, own, id, batch), batch_view(state, own, id, other))
  proof_only(identical(shown, otherwise))
}
