// Garments that missed the label, which their knitter has mended and presented again.
import ./batch { Draw, Garments, Tag }
import ./data_rules
import ./inspection { allowance, Faults, Inspection, Remark }

// For each batch, not counting one that was cancelled.
pub const max_reworks = 3

pub data Recheck { inspector: Text, at: Moment, faults: Faults, cleared: List<Tag> }
pub type Progress = waiting | rechecked(Recheck) | cancelled

// Its number is its position among its batch's reworks, from 1. `turn` is its place in the queue.
pub data Rework {
  turn: Int,
  at: Moment,
  garments: Garments,
  note: Remark,
  progress: Progress = :waiting,
}

pub fn Rework.recheck(self) -> read Recheck? {
  if @progress is :rechecked(recheck) { recheck } else { none }
}

// Returns the garments that a recheck clears if it finds these faults, in a batch that has this
// draw.
pub fn Rework.cleared_with(self, faults: Faults, draw: Draw) -> List<Tag> {
  claim data_rules.clears_as_due(@garments, faults, result, draw)
  claim data_rules.are_within_sample_allowance(result, faults, draw)

  faults_per_100 = draw.pass_mark.faults_per_100
  allowed_in_sample = allowance(faults_per_100, draw.sample.size)
  is_within = faults.size <= allowance(faults_per_100, @garments.size)
  barring = faults.filter(fault => fault.severity.counts_as_major() or not is_within)
  unfit = Set.of(barring.map(fault => fault.garment))
  @garments.filter(garment => {
    not unfit.has(garment) and faults.count(fault => fault.garment == garment) <= allowed_in_sample
  })
}

pub fn with_added(reworks: List<Rework>, take added: Rework) -> List<Rework> {
  require added.progress is :waiting

  // These are what the proofs of `State.rules` need.
  claim result == reworks + [old added] and keeps_clearances(reworks, result)

  reworks + [added]
}

pub fn with_last_ended(reworks: List<Rework>, take progress: Progress) -> List<Rework> {
  require reworks.last() is some(waiting)
    and waiting.progress is :waiting
    and if progress is :rechecked(recheck) {
      recheck.faults.all(fault => waiting.garments.has(fault.garment))
    }

  spec last = reworks.size - 1

  // These are what the proofs of `State.rules` need.
  claim result.size == reworks.size and result[..last] == reworks[..last]
  claim result[last] == Rework { ..reworks[last], progress: old progress }
  claim keeps_clearances(reworks, result)

  var ended = copy reworks
  ended[reworks.size - 1].progress = progress
  ended
}

// What was cleared stays so, and only a garment that awaited its recheck is newly found unfit.
pub spec fn keeps_clearances(was: List<Rework>, now: List<Rework>) -> Bool {
  opaque
  every tag: Tag {
    (was_cleared(tag, now) or not was_cleared(tag, was))
      and (was_found_unfit(tag, was)
        or (was.last() is some(latest) and latest.progress is :waiting and latest.garments.has(tag))
        or not was_found_unfit(tag, now))
  }
}

// Returns those of the garments that have the label, in a batch with this inspection and these
// reworks.
pub fn labelled(garments: [Tag], found: Inspection, reworks: [Rework]) -> List<Tag> {
  claim every tag: Tag {
    result.has(tag) == (garments.has(tag) and earns_label(tag, found, reworks))
  }

  passed = found.may_label(garments)
  if reworks.is_empty() { return passed }

  (cleared, unfit) = (cleared_by(reworks), found_unfit_by(reworks))
  fit = Set.of(passed)
  garments.filter(garment => cleared.has(garment) or (fit.has(garment) and not unfit.has(garment)))
}

pub fn labels_any(garments: [Tag], found: Inspection, reworks: [Rework]) -> Bool {
  claim result == any tag in garments { earns_label(tag, found, reworks) }

  not labelled(garments, found, reworks).is_empty()
}

fn cleared_by(reworks: [Rework]) -> Set<Tag> {
  claim every tag: Tag { result.has(tag) == was_cleared(tag, reworks) }

  var cleared = Set<Tag>()
  for rework in reworks {
    if rework.progress is :rechecked(recheck) { cleared.extend(recheck.cleared) }
  }

  cleared
}

fn found_unfit_by(reworks: [Rework]) -> Set<Tag> {
  claim every tag: Tag { result.has(tag) == was_found_unfit(tag, reworks) }

  var unfit = Set<Tag>()
  for rework in reworks {
    :rechecked(recheck) = rework.progress else continue
    unfit.extend(
      recheck.faults.filter(fault => fault.severity.counts_as_major()).map(fault => fault.garment)
    )
  }

  unfit
}

// A recheck cleared it, or else the inspection passes it and no recheck found it unfit. A garment
// that was cleared is never rechecked again, so the order of the rechecks doesn't matter.
pub spec fn earns_label(tag: Tag, found: Inspection, reworks: [Rework]) -> Bool {
  was_cleared(tag, reworks) or (found.passes(tag) and not was_found_unfit(tag, reworks))
}

pub spec fn was_cleared(tag: Tag, reworks: [Rework]) -> Bool {
  opaque
  any rework in reworks { rework.cleared(tag) }
}

pub spec fn was_found_unfit(tag: Tag, reworks: [Rework]) -> Bool {
  opaque
  any rework in reworks { rework.found_unfit(tag) }
}

pub spec fn Rework.cleared(self, tag: Tag) -> Bool {
  @progress is :rechecked(recheck) and recheck.cleared.has(tag)
}

// A garment is unfit if it's missing or has a major fault.
pub spec fn Rework.found_unfit(self, tag: Tag) -> Bool {
  @progress is :rechecked(recheck)
    and any fault in recheck.faults { fault.garment == tag and fault.severity is not :minor }
}
