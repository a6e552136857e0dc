// A knitter's history in one technique, which is its inspections in the order they were recorded.
// Batches are inspected in turn, so the knitter can't choose that order once they're fixed.
part history_edits

import error
import server/private_rows { Private }
import ./access { Dossier }
import ./batch { Batch }
import ./data_rules
import ./inspection { Appeal, Corrections, Inspection }
import ./labels
import ./ladder { better_verdicts_never_lower, is_no_lower, replayed, Result, Standing }
import ./state { EntryKey, State }
import ./thresholds { starting_thresholds }

fn length(state: State, dossier: Dossier, technique: Str) -> Int {
  state.inspections.count_under((dossier.knitter(), technique))
}

// A history is numbered from 1, with no gaps.
pub fn entry(state: State, dossier: Dossier, technique: Str, number: Int) -> Inspection {
  stored = state.inspections.get((dossier.knitter(), technique, number))
    else panic("a history has no gaps")
  dossier.read(stored)
}

// Returns the batch's inspection, and its number in the history.
pub fn inspection_of(state: State, dossier: Dossier, batch: Batch) -> (Int, Inspection) {
  number = batch.history_entry
    else fail error.conflict("this batch hasn't been inspected", code: "not_inspected")
  (number, entry(state, dossier, batch.technique, number))
}

pub fn results(state: State, dossier: Dossier, technique: Str) -> List<Result> {
  claim result == on_record(state, dossier.knitter(), technique)

  List.filled_by(
    length(state, dossier, technique),
    at => entry(state, dossier, technique, at + 1).to_result(),
  )
}

pub fn standing(state: State, dossier: Dossier, technique: Str) -> Standing {
  claim result == replayed(on_record(state, dossier.knitter(), technique))

  ladder.earned_by(results(state, dossier, technique))
}

// Returns the new entry's number.
pub fn append(
  edit state: State,
  dossier: Dossier,
  technique: Str,
  take inspection: Inspection,
) -> Int {
  number = length(state, dossier, technique) + 1
  state.inspections.insert(
    (dossier.knitter(), technique, number),
    Private(dossier.knitter(), inspection),
  )
  number
}

// The entry keeps its place. `revised` comes from `with_appeal`.
pub fn revise(
  edit state: State,
  dossier: Dossier,
  technique: Str,
  number: Int,
  take revised: Inspection,
) {
  state.inspections.put((dossier.knitter(), technique, number), Private(dossier.knitter(), revised))
}

pub fn with_appeal(found: Inspection, appeal: Appeal, corrections: Corrections) -> Inspection {
  claim result.to_result() == found.corrected(corrections).to_result()
  claim result.faults == found.corrected(corrections).faults

  // These are what the proofs of `State.rules` need.
  claim result.appeal == appeal and data_rules.has_same_findings(found, result)
  claim labels.passes_no_fewer(found, result)
  claim if corrections.agree_with(found, appeal.ruling?.is_upheld == true) {
    data_rules.is_corrected_as_ruled(found, result)
  }

  Inspection { ..found.corrected(corrections), appeal }
}

// The results that are stored for one knitter and technique, oldest first.
pub spec fn on_record(state: State, knitter: Str, technique: Str) -> [Result] {
  if knitter.size > Size.max_items() or technique.size > Size.max_items() { return [] }
  range_list(0, state.inspections.count_in(:under((knitter, technique))))
    .map(at => result_on_record(state, knitter, technique, at + 1))
}

// A spec needs a value even at a gap, where the code panics. This doesn't call `to_result`, so that
// a slip there can't be in the claims too.
spec fn result_on_record(state: State, knitter: Str, technique: Str, number: Int) -> Result {
  gap = Result { verdict: :too_many_major_faults, runs: starting_thresholds.runs }
  if not 0 <= number <= Size.largest() { return gap }
  if knitter.size > Size.max_items() or technique.size > Size.max_items() { return gap }
  stored = state.inspections.row((knitter, technique, number)) else return gap
  found = stored.read(private_rows.read_as(knitter)) else return gap
  Result { verdict: found.verdict(), runs: found.runs }
}

// The inspection that is stored for a batch.
pub spec fn inspection_on_record(state: State, id: Str) -> Inspection? {
  stored = try state.batches.row(id)
  reader = private_rows.read_as(stored.owner)
  batch = try stored.read(reader)
  (try state.inspections.row((stored.owner, batch.technique, try batch.history_entry))).read(reader)
}
