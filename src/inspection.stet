// What an inspector found in a sample, and the verdict that follows from it.
import ./batch { Tag }
import ./ladder { Result, Verdict }
import ./thresholds { FaultRate, GarmentCount, PassMark, Runs }

pub const max_faults = 2_000

pub type Severity = minor | major
pub type Remark = Text where it.size <= 2_000
pub data Fault { garment: Tag, severity: Severity, note: Remark = "" }
pub type Faults = List<Fault> where it.size <= max_faults

// It has all that its result depends on. The pass mark is the one from when the batch was fixed,
// and the runs are those from when it was inspected.
pub data Inspection {
  batch: Text,
  inspector: Text,
  at: Moment,
  sampled: GarmentCount,
  faults: Faults,
  pass_mark: PassMark,
  runs: Runs,
}

pub fn Inspection.major_faults(self) -> Size { @faults.count(fault => fault.severity is :major) }
pub fn Inspection.all_faults(self) -> Size { @faults.size }

// How many whole faults a rate allows in a sample.
pub fn allowance(faults_per_100: FaultRate, sampled: GarmentCount) -> Int {
  faults_per_100 * sampled / 100
}

// The knitter's level has no part in this, so correcting one inspection can't change another's
// verdict.
pub fn Inspection.verdict(self) -> Verdict {
  claim (result is :too_many_major_faults)
    == (@major_faults() * 100 > @pass_mark.major_faults_per_100 * @sampled)
  claim (result is :good)
    == (@major_faults() * 100 <= @pass_mark.major_faults_per_100 * @sampled
      and @all_faults() * 100 <= @pass_mark.faults_per_100 * @sampled)
  claim if @faults.is_empty() { result is :good }

  if @major_faults() > allowance(@pass_mark.major_faults_per_100, @sampled) {
    :too_many_major_faults
  } else if @all_faults() > allowance(@pass_mark.faults_per_100, @sampled) {
    :too_many_faults
  } else {
    :good
  }
}

pub fn Inspection.to_result(self) -> Result { Result { verdict: @verdict(), runs: @runs } }

// Even in a good batch, a garment with a major fault doesn't get the label.
pub fn Inspection.may_label(self, garments: [Tag]) -> List<Tag> {
  if @verdict() is not :good { return [] }
  unfit = Set.of(@faults.filter(fault => fault.severity is :major).map(fault => fault.garment))
  garments.filter(garment => not unfit.has(garment))
}
