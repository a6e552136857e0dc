// A knitter's history in one technique, which is its inspections in the order they were recorded.
import server/private_rows { Private }
import ./access { Dossier }
import ./inspection { Inspection }
import ./ladder { Result, Standing }
import ./state { State }

pub fn length(state: State, dossier: Dossier, technique: Str) -> Int {
  state.inspections.count_under((dossier.knitter(), technique))
}

// A history is numbered from 1, with no gaps.
pub fn entry(state: State, dossier: Dossier, technique: Str, number: Int) -> Inspection {
  stored = state.inspections.get((dossier.knitter(), technique, number))
    else panic("a history has no gaps")
  dossier.read(stored)
}

pub fn results(state: State, dossier: Dossier, technique: Str) -> List<Result> {
  List.filled_by(
    length(state, dossier, technique),
    at => entry(state, dossier, technique, at + 1).to_result(),
  )
}

pub fn standing(state: State, dossier: Dossier, technique: Str) -> Standing {
  ladder.earned_by(results(state, dossier, technique))
}

// Returns the new entry's number.
pub fn append(
  edit state: State,
  dossier: Dossier,
  technique: Str,
  take inspection: Inspection,
) -> Int {
  number = length(state, dossier, technique) + 1
  state.inspections.insert(
    (dossier.knitter(), technique, number),
    Private(dossier.knitter(), inspection),
  )
  number
}

// Replaces an entry, which keeps its place.
pub fn revise(
  edit state: State,
  dossier: Dossier,
  technique: Str,
  number: Int,
  take inspection: Inspection,
) {
  require state.inspections.has((dossier.knitter(), technique, number))

  state.inspections.put(
    (dossier.knitter(), technique, number),
    Private(dossier.knitter(), inspection),
  )
}
