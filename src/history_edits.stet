// What history.stet's edits do to a knitter's histories. Nothing calls these functions: each only
// makes one edit, and claims what follows. The claims aren't on the edits themselves, because the
// proofs of `State.rules` would then go by the claims, and lose track of the rows.
part of history

pub fn what_an_inspection_does(
  edit state: State,
  dossier: Dossier,
  technique: Str,
  found: Inspection,
) {
  spec knitter = dossier.knitter()
  claim on_record(state, knitter, technique)
    == on_record(old state, knitter, technique) + [found.to_result()]
  claim every other: Text {
    other == technique or on_record(state, knitter, other) == on_record(old state, knitter, other)
  }

  number = append(edit state, dossier, technique, found)
  prove state.inspections.count_in(:under((knitter, technique))) == number
  prove result_on_record(state, knitter, technique, number) == found.to_result()
  prove every n in 1..number {
    result_on_record(state, knitter, technique, n)
      == result_on_record(old state, knitter, technique, n)
  }
}

pub fn what_an_appeal_does(
  edit state: State,
  dossier: Dossier,
  technique: Str,
  number: Int,
  appeal: Appeal,
  corrections: Corrections,
) {
  require 1 <= number <= length(state, dossier, technique)
  spec knitter = dossier.knitter()

  // The history is the one that recording the corrected faults in the first place would have made.
  claim on_record(state, knitter, technique).size == on_record(old state, knitter, technique).size
  claim every at, now in on_record(state, knitter, technique) {
    at == number - 1 or now == on_record(old state, knitter, technique)[at]
  }

  claim on_record(state, knitter, technique)[number - 1]
    == entry(old state, dossier, technique, number).corrected(corrections).to_result()

  claim is_no_lower(
    replayed(on_record(state, knitter, technique)),
    replayed(on_record(old state, knitter, technique)),
  )

  claim every other: Text {
    other == technique or on_record(state, knitter, other) == on_record(old state, knitter, other)
  }

  found = entry(state, dossier, technique, number)
  revise(edit state, dossier, technique, number, with_appeal(found, appeal, corrections))
  spec right = found.corrected(corrections).to_result()
  prove result_on_record(state, knitter, technique, number) == right
  prove on_record(state, knitter, technique)[number - 1] == right
  proof better_verdicts_never_lower(
    on_record(state, knitter, technique),
    on_record(old state, knitter, technique),
  )
}
