// What an inspector found in a sample, and the verdict that follows from it.
import ./batch { Tag }
import ./ladder { Result, Verdict }
import ./thresholds { FaultRate, GarmentCount, PassMark, Runs }

pub const max_faults = 2_000

// `missing` is for a garment that wasn't presented.
pub type Severity = minor | major | missing

pub fn Severity.counts_as_major(self) -> Bool { self is :major | :missing }

pub type Remark = Text where it.size <= 2_000
pub type Correction = dismissed | downgraded

// `severity` stays as the inspector recorded it, beside any correction from an appeal.
pub data Fault {
  garment: Tag,
  severity: Severity,
  note: Remark = "",
  correction: Correction? = none,
}

pub fn Fault.counts(self) -> Bool { @correction != :dismissed }
pub fn Fault.counts_as_major(self) -> Bool { @severity.counts_as_major() and @correction is none }

pub type Faults = List<Fault> where it.size <= max_faults

pub type Reason = Text where it.size <= 2_000 and not it.is_blank()
pub data Ruling { inspector: Text, at: Moment, is_upheld: Bool, reason: Reason }
pub data Appeal { at: Moment, reason: Reason, ruling: Ruling? = none }

// It has all that its result depends on. The pass mark is the one from when the batch was fixed,
// and the runs are those from when it was inspected.
pub data Inspection {
  batch: Text,
  inspector: Text,
  at: Moment,
  sampled: GarmentCount,
  faults: Faults,
  pass_mark: PassMark,
  runs: Runs,
  appeal: Appeal? = none,
}

pub fn Inspection.open_appeal(self) -> Appeal? {
  appeal = try @appeal
  if appeal.ruling is none { appeal } else { none }
}

// What a fault counts as, once any appeal has had its say. It's none if there was no fault. This
// doesn't call `counts` or `counts_as_major`, so that a slip in those can't be in the claims too.
pub spec fn true_severity(fault: Fault) -> Severity? {
  match fault.correction {
    none => if fault.severity is :minor { :minor } else { :major }
    some(:downgraded) => :minor
    some(:dismissed) => none
  }
}

pub fn Inspection.major_faults(self) -> Size {
  claim result == @faults.count(fault => true_severity(fault) == :major)

  @faults.count(fault => fault.counts_as_major())
}

pub fn Inspection.all_faults(self) -> Size {
  claim result == @faults.count(fault => true_severity(fault) is not none)

  @faults.count(fault => fault.counts())
}

// How many whole faults a rate allows in a sample.
pub fn allowance(faults_per_100: FaultRate, sampled: GarmentCount) -> Int {
  faults_per_100 * sampled / 100
}

// The knitter's level has no part in this, so correcting one inspection can't change another's
// verdict.
pub fn Inspection.verdict(self) -> Verdict {
  claim (result is :too_many_major_faults)
    == (@major_faults() * 100 > @pass_mark.major_faults_per_100 * @sampled)
  claim (result is :good)
    == (@major_faults() * 100 <= @pass_mark.major_faults_per_100 * @sampled
      and @all_faults() * 100 <= @pass_mark.faults_per_100 * @sampled)
  claim if @faults.is_empty() { result is :good }

  if @major_faults() > allowance(@pass_mark.major_faults_per_100, @sampled) {
    :too_many_major_faults
  } else if @all_faults() > allowance(@pass_mark.faults_per_100, @sampled) {
    :too_many_faults
  } else {
    :good
  }
}

pub fn Inspection.to_result(self) -> Result { Result { verdict: @verdict(), runs: @runs } }

// Even in a good batch, a garment with a major fault doesn't get the label. Nor does a missing one,
// whatever the ruling, since no inspector has seen it.
fn Fault.bars_label(self) -> Bool { @counts_as_major() or @severity is :missing }

pub fn Inspection.may_label(self, garments: [Tag]) -> List<Tag> {
  claim every tag: Tag { result.has(tag) == (garments.has(tag) and @passes(tag)) }

  if @verdict() is not :good { return [] }
  unfit = Set.of(@faults.filter(fault => fault.bars_label()).map(fault => fault.garment))
  garments.filter(garment => not unfit.has(garment))
}

// The batch was good, and this garment wasn't missing, and no major fault stands against it.
pub spec fn Inspection.passes(self, tag: Tag) -> Bool {
  @verdict() is :good and every fault in @faults {
    fault.garment != tag or (true_severity(fault) != :major and fault.severity != :missing)
  }
}

// Positions in an inspection's faults: those to strike out, and those that were only minor.
pub data Corrections { dismiss: Set<Int> = Set(), downgrade: Set<Int> = Set() }

// An upheld appeal corrects at least one fault, and any other corrects none.
pub spec fn Corrections.agree_with(self, found: Inspection, is_upheld: Bool) -> Bool {
  opaque
  if not is_upheld { return @dismiss.is_empty() and @downgrade.is_empty() }
  any i in 0..found.faults.size {
    @dismiss.has(i) or (@downgrade.has(i) and found.faults[i].counts_as_major())
  }
}

fn Fault.corrected(self, position: Int, corrections: Corrections) -> Fault {
  if corrections.dismiss.has(position) { return Fault { ..self, correction: :dismissed } }
  if corrections.downgrade.has(position) and @counts_as_major() {
    return Fault { ..self, correction: :downgraded }
  }

  self
}

pub fn Inspection.corrected(self, corrections: Corrections) -> Inspection {
  claim result == Inspection { ..self, faults: result.faults }
    and result.faults.size == @faults.size
  claim every i in 0..@faults.size {
    result.faults[i].counts() == (@faults[i].counts() and not corrections.dismiss.has(i))
      and result.faults[i].counts_as_major()
        == (@faults[i].counts_as_major()
          and not corrections.dismiss.has(i)
          and not corrections.downgrade.has(i))
  }

  // Only the corrections that were named are made, and nothing else about a fault changes.
  claim every i in 0..@faults.size {
    Fault { ..result.faults[i], correction: @faults[i].correction } == @faults[i]
      and result.faults[i].correction
        == if corrections.dismiss.has(i) {
          some(Correction.dismissed)
        } else if corrections.downgrade.has(i) and true_severity(@faults[i]) == :major {
          some(Correction.downgraded)
        } else {
          @faults[i].correction
        }
  }

  claim if corrections.dismiss.is_empty() and corrections.downgrade.is_empty() { result == self }

  // A correction never makes a verdict worse.
  claim result.verdict().merit >= @verdict().merit

  // Nor does it take the label from a garment.
  claim every tag: Tag {
    if @passes(tag) { result.passes(tag) }
  }

  faults = List.filled_by(@faults.size, i => @faults[i].corrected(i, corrections))
  Inspection { ..self, faults }
}
