// The tests that `State.rules` makes of appeals and rulings.
part of data_rules

pub fn follows_appeal_procedure(before: State, after: State, user: Str) -> Bool {
  after.inspections.all_changes(before.inspections, ((knitter, _, _), was, now) => {
    (some(stored), some(edited)) = (was, now) else return true
    (found, revised) = (opened(stored), opened(edited))
    appeal = revised.appeal else return false
    ruling = appeal.ruling
      else return found.appeal is none and user == knitter and revised.faults == found.faults

    found.appeal == Appeal { ..appeal, ruling: none }
      and ruling.inspector == user
      and before.roles_of(user).is_inspector
      and user != knitter
      and user != found.inspector
  })
}

pub fn corrects_as_ruled(before: State, after: State) -> Bool {
  after.inspections.all_changes(before.inspections, (_, was, now) => {
    (some(stored), some(edited)) = (was, now) else return true
    is_corrected_as_ruled(opened(stored), opened(edited))
  })
}

pub fn is_corrected_as_ruled(found: Inspection, revised: Inspection) -> Bool {
  if revised.appeal?.ruling?.is_upheld != true { return revised.faults == found.faults }

  revised.faults.any(fault => fault.correction is not none)
    and revised.faults.size == found.faults.size
    and (every i in 0..found.faults.size { is_fair_correction(found.faults[i], revised.faults[i]) })
    and revised.verdict().merit >= found.verdict().merit
}

// Any fault can be dismissed, but a minor one can't be downgraded.
fn is_fair_correction(was: Fault, now: Fault) -> Bool {
  now.correction == was.correction
    or now.correction == :dismissed
    or (now.correction == :downgraded and was.severity is not :minor and was.correction is none)
}
