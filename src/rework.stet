// Garments that missed the label, which their knitter has mended and presented again.
import ./batch { Garments, Tag }
import ./inspection { allowance, Fault, Faults, Inspection, Remark }
import ./thresholds { FaultRate }

// For each batch, not counting one that was cancelled.
pub const max_reworks = 3

pub data Recheck { inspector: Text, at: Moment, faults: Faults, cleared: List<Tag> }
pub type Progress = waiting | rechecked(Recheck) | cancelled

// Its number is its position among its batch's reworks, from 1. `turn` is its place in the queue.
pub data Rework {
  turn: Int,
  at: Moment,
  garments: Garments,
  note: Remark,
  progress: Progress = :waiting,
}

pub fn Rework.recheck(self) -> read Recheck? {
  if @progress is :rechecked(recheck) { recheck } else { none }
}

// Returns the garments that a recheck clears if it finds these faults.
pub fn Rework.cleared_with(self, faults: [Fault], faults_per_100: FaultRate) -> List<Tag> {
  is_within = faults.size <= allowance(faults_per_100, @garments.size)
  barring = faults.filter(fault => fault.severity is :major or not is_within)
  unfit = Set.of(barring.map(fault => fault.garment))
  @garments.filter(garment => not unfit.has(garment))
}

// Returns those of the garments that have the label, in a batch with this inspection and these
// reworks.
pub fn labelled(garments: [Tag], found: Inspection, reworks: [Rework]) -> List<Tag> {
  claim every tag: Tag {
    result.has(tag) == (garments.has(tag) and earns_label(tag, found, reworks))
  }

  passed = found.may_label(garments)
  if reworks.is_empty() { return passed }

  rechecks = reworks.filter_map(rework => rework.recheck())
  cleared = Set.of(rechecks.flat_map(recheck => recheck.cleared))
  majors = rechecks.flat_map(recheck => recheck.faults.filter(fault => fault.severity is :major))
  unfit = Set.of(majors.map(fault => fault.garment))
  fit = Set.of(passed.filter(garment => not unfit.has(garment)))
  garments.filter(garment => cleared.has(garment) or fit.has(garment))
}

// A recheck cleared it, or else the inspection does and no recheck found a major fault in it. A
// garment that was cleared is never rechecked again, so the order of the rechecks doesn't matter.
pub spec fn earns_label(tag: Tag, found: Inspection, reworks: [Rework]) -> Bool {
  (any rework in reworks {
    rework.progress is :rechecked(recheck) and recheck.cleared.has(tag)
  }) or (found.clears(tag) and every rework in reworks { not rework.found_major_in(tag) })
}

spec fn Rework.found_major_in(self, tag: Tag) -> Bool {
  @progress is :rechecked(recheck)
    and any fault in recheck.faults { fault.garment == tag and fault.severity is :major }
}
