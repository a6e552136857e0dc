// The proofs that a garment never loses the label, that one that's taken out never gets it, and
// that one that was missing gets it only by a recheck.
import ./batch { Batch, Tag }
import ./data_rules
import ./inspection { Fault, Inspection }
import ./rework { earns_label, keeps_clearances, Rework, was_cleared }
import ./state { EntryKey, opened, State }

spec fn has_label(state: State, id: Text, tag: Tag) -> Bool {
  stored = state.batches.row(id) else return false
  batch = opened(stored)
  draw = batch.draw else return false
  if not batch.garments.has(tag) { return false }
  if draw.sample.is_empty() { return true }
  number = batch.history_entry else return false
  entry = state.inspections.row((stored.owner, batch.technique, number)) else return false
  earns_label(tag, opened(entry), batch.reworks)
}

// A ruling takes the label from no garment that the inspection gave it to.
pub spec fn passes_no_fewer(found: Inspection, revised: Inspection) -> Bool {
  opaque
  every tag: Tag {
    if found.passes(tag) { revised.passes(tag) }
  }
}

pub spec fn fixed_batches_only_advance(before: State, after: State) -> Bool {
  every id: Text {
    if before.batches.row(id) is some(stored) and opened(stored).draw is not none {
      after.batches.row(id) is some(edited)
        and (identical(edited, stored)
          or (edited.owner == stored.owner and only_advances(opened(stored), opened(edited))))
    }
  }
}

// A batch advances by having a garment taken out while it waits, when it has no label to lose. Or
// else it keeps its garments, and is inspected or reworked.
spec fn only_advances(was: Batch, now: Batch) -> Bool {
  if was.awaited_draw() is not none and now.taken_out != was.taken_out {
    return now.taken_out.last() is some(tag) and now.taken_out == was.taken_out + [tag]
  }

  Batch { ..now, history_entry: was.history_entry, reworks: was.reworks } == was
    and (was.history_entry is none
      or (now.history_entry == was.history_entry and keeps_clearances(was.reworks, now.reworks)))
}

pub spec fn rulings_only_add(before: State, after: State) -> Bool {
  every key: EntryKey {
    if before.inspections.row(key) is some(stored) {
      after.inspections.row(key) is some(edited)
        and (identical(edited, stored) or passes_no_fewer(opened(stored), opened(edited)))
    }
  }
}

// `State.rules` proves the first two conditions of every change, and checks the last.
pub proof fn no_label_is_lost(before: State, after: State, id: Text, tag: Tag) {
  require fixed_batches_only_advance(before, after)
  require rulings_only_add(before, after)
  require not data_rules.waits_with_label(before, id)

  claim if has_label(before, id, tag) { has_label(after, id, tag) }
}

spec fn is_taken_out(state: State, id: Text, tag: Tag) -> Bool {
  state.batches.row(id) is some(stored) and opened(stored).taken_out.has(tag)
}

// `State.rules` proves this condition of every change.
pub proof fn taken_out_is_never_labelled(before: State, after: State, id: Text, tag: Tag) {
  require fixed_batches_only_advance(before, after)

  claim if is_taken_out(before, id, tag) { is_taken_out(after, id, tag) }
  claim if is_taken_out(after, id, tag) { not has_label(after, id, tag) }
}

// This holds whatever a ruling made of the fault.
pub proof fn missing_is_labelled_only_by_recheck(tag: Tag, found: Inspection, reworks: [Rework]) {
  require records_as_missing(found.faults, tag) or any rework in reworks {
    rework.progress is :rechecked(recheck) and records_as_missing(recheck.faults, tag)
  }

  claim earns_label(tag, found, reworks) == was_cleared(tag, reworks)
}

spec fn records_as_missing(faults: [Fault], tag: Tag) -> Bool {
  any fault in faults { fault.garment == tag and fault.severity is :missing }
}
