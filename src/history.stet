// A knitter's history in one technique, which is its inspections in the order they were recorded.
part history_edits

import server/private_rows { Private }
import ./access { Dossier }
import ./inspection { Appeal, Corrections, Inspection }
import ./ladder { better_verdicts_never_lower, is_no_lower, replayed, Result, Standing }
import ./state { State }
import ./thresholds { starting_thresholds }

fn length(state: State, dossier: Dossier, technique: Str) -> Int {
  state.inspections.count_under((dossier.knitter(), technique))
}

// A history is numbered from 1, with no gaps.
pub fn entry(state: State, dossier: Dossier, technique: Str, number: Int) -> Inspection {
  stored = state.inspections.get((dossier.knitter(), technique, number))
    else panic("a history has no gaps")
  dossier.read(stored)
}

pub fn results(state: State, dossier: Dossier, technique: Str) -> List<Result> {
  claim result == on_record(state, dossier.knitter(), technique)

  List.filled_by(
    length(state, dossier, technique),
    at => entry(state, dossier, technique, at + 1).to_result(),
  )
}

pub fn standing(state: State, dossier: Dossier, technique: Str) -> Standing {
  claim result == replayed(on_record(state, dossier.knitter(), technique))

  ladder.earned_by(results(state, dossier, technique))
}

// Returns the new entry's number.
pub fn append(
  edit state: State,
  dossier: Dossier,
  technique: Str,
  take inspection: Inspection,
) -> Int {
  number = length(state, dossier, technique) + 1
  state.inspections.insert(
    (dossier.knitter(), technique, number),
    Private(dossier.knitter(), inspection),
  )
  number
}

// Saves an appeal with its entry, and makes any corrections. The entry keeps its place.
pub fn save_appeal(
  edit state: State,
  dossier: Dossier,
  technique: Str,
  number: Int,
  appeal: Appeal,
  corrections: Corrections,
) {
  require 1 <= number <= length(state, dossier, technique)

  // The history is the one that recording the corrected faults in the first place would have made.
  claim on_record(state, dossier.knitter(), technique).size
    == on_record(old state, dossier.knitter(), technique).size
  claim every at, now in on_record(state, dossier.knitter(), technique) {
    at == number - 1 or now == on_record(old state, dossier.knitter(), technique)[at]
  }

  claim on_record(state, dossier.knitter(), technique)[number - 1]
    == entry(old state, dossier, technique, number).corrected(corrections).to_result()

  claim is_no_lower(
    replayed(on_record(state, dossier.knitter(), technique)),
    replayed(on_record(old state, dossier.knitter(), technique)),
  )

  claim every other: Text {
    other == technique
      or on_record(state, dossier.knitter(), other)
        == on_record(old state, dossier.knitter(), other)
  }

  corrected = entry(state, dossier, technique, number).corrected(corrections)
  spec right = corrected.to_result()
  revised = Inspection { ..corrected, appeal }
  state.inspections.put((dossier.knitter(), technique, number), Private(dossier.knitter(), revised))
  prove result_on_record(state, dossier.knitter(), technique, number) == right
  prove on_record(state, dossier.knitter(), technique)[number - 1] == right
  proof better_verdicts_never_lower(
    on_record(state, dossier.knitter(), technique),
    on_record(old state, dossier.knitter(), technique),
  )
}

// The results that are stored for one knitter and technique, oldest first.
pub spec fn on_record(state: State, knitter: Str, technique: Str) -> [Result] {
  if knitter.size > Size.max_items() or technique.size > Size.max_items() { return [] }
  range_list(0, state.inspections.count_in(:under((knitter, technique))))
    .map(at => result_on_record(state, knitter, technique, at + 1))
}

// A spec needs a value even at a gap, where the code panics.
spec fn result_on_record(state: State, knitter: Str, technique: Str, number: Int) -> Result {
  gap = Result { verdict: :too_many_major_faults, runs: starting_thresholds.runs }
  if not 0 <= number <= Size.largest() { return gap }
  if knitter.size > Size.max_items() or technique.size > Size.max_items() { return gap }
  stored = state.inspections.row((knitter, technique, number)) else return gap
  found = stored.read(private_rows.read_as(knitter)) else return gap
  found.to_result()
}
