// What a change does to a knitter's histories. Nothing calls these functions. The first two each
// make one edit, and claim what follows. Those claims aren't on the edits themselves, because the
// proofs of `State.rules` would then go by the claims, and lose track of the rows.
part of history

pub fn what_an_inspection_does(
  edit state: State,
  dossier: Dossier,
  technique: Str,
  found: Inspection,
) {
  spec knitter = dossier.knitter()
  claim on_record(state, knitter, technique)
    == on_record(old state, knitter, technique) + [found.to_result()]
  claim every other: Text {
    other == technique or on_record(state, knitter, other) == on_record(old state, knitter, other)
  }

  number = append(edit state, dossier, technique, found)
  prove state.inspections.count_in(:under((knitter, technique))) == number
  prove result_on_record(state, knitter, technique, number) == found.to_result()
  prove every n in 1..number {
    result_on_record(state, knitter, technique, n)
      == result_on_record(old state, knitter, technique, n)
  }
}

pub fn what_an_appeal_does(
  edit state: State,
  dossier: Dossier,
  technique: Str,
  number: Int,
  appeal: Appeal,
  corrections: Corrections,
) {
  require 1 <= number <= length(state, dossier, technique)
  spec knitter = dossier.knitter()

  // The history is the one that recording the corrected faults in the first place would have made.
  claim on_record(state, knitter, technique).size == on_record(old state, knitter, technique).size
  claim every at, now in on_record(state, knitter, technique) {
    at == number - 1 or now == on_record(old state, knitter, technique)[at]
  }

  claim on_record(state, knitter, technique)[number - 1]
    == entry(old state, dossier, technique, number).corrected(corrections).to_result()

  claim is_no_lower(
    replayed(on_record(state, knitter, technique)),
    replayed(on_record(old state, knitter, technique)),
  )

  claim every other: Text {
    other == technique or on_record(state, knitter, other) == on_record(old state, knitter, other)
  }

  found = entry(state, dossier, technique, number)
  revise(edit state, dossier, technique, number, with_appeal(found, appeal, corrections))
  spec right = found.corrected(corrections).to_result()
  prove result_on_record(state, knitter, technique, number) == right
  prove on_record(state, knitter, technique)[number - 1] == right
  proof better_verdicts_never_lower(
    on_record(state, knitter, technique),
    on_record(old state, knitter, technique),
  )
}

// Whatever the route, a knitter's standing in a technique falls only if that very history gains an
// inspection. So no appeal, vote, other knitter's batch or fault in another technique can lower it.
pub proof fn standing_falls_only_by_inspection(
  before: State,
  after: State,
  knitter: Str,
  technique: Str,
) {
  require results_only_improve(before, after)
  require on_record(after, knitter, technique).size == on_record(before, knitter, technique).size
  require every number: Int {
    after.inspections.row((knitter, technique, number)) is none
      or before.inspections.row((knitter, technique, number)) is not none
  }

  claim is_no_lower(
    replayed(on_record(after, knitter, technique)),
    replayed(on_record(before, knitter, technique)),
  )

  prove every number: Size {
    is_no_worse(
      result_on_record(after, knitter, technique, number),
      result_on_record(before, knitter, technique, number),
    )
  }

  better_verdicts_never_lower(
    on_record(after, knitter, technique),
    on_record(before, knitter, technique),
  )
}

pub spec fn results_only_improve(before: State, after: State) -> Bool {
  every key: EntryKey {
    if before.inspections.row(key) is some(stored) {
      after.inspections.row(key) is some(edited)
        and (identical(edited, stored) or is_improved(edited, stored))
    }
  }
}

spec fn is_improved(edited: Private<Inspection>, stored: Private<Inspection>) -> Bool {
  reader = private_rows.read_as(stored.owner)
  edited.read(reader) is some(now)
    and stored.read(reader) is some(was)
    and is_no_worse(now.to_result(), was.to_result())
}

spec fn is_no_worse(now: Result, was: Result) -> Bool {
  now.runs == was.runs and now.verdict.merit >= was.verdict.merit
}
