// What history.stet's edits do to a knitter's histories. Nothing calls these functions: each only
// makes one edit, and claims what follows. The claims aren't on the edits themselves, because the
// proofs of `State.rules` would then go by the claims, and lose track of the rows.
part of history

pub fn what_append_does(edit state: State, dossier: Dossier, technique: Str, found: Inspection) {
  spec knitter = dossier.knitter()
  claim on_record(state, knitter, technique)
    == on_record(old state, knitter, technique) + [found.to_result()]
  claim every other: Text {
    other == technique or on_record(state, knitter, other) == on_record(old state, knitter, other)
  }

  number = append(edit state, dossier, technique, found)
  prove state.inspections.count_in(:under((knitter, technique))) == number
  prove result_on_record(state, knitter, technique, number) == found.to_result()
  prove every n in 1..number {
    result_on_record(state, knitter, technique, n)
      == result_on_record(old state, knitter, technique, n)
  }
}
