// The numbers that the members choose. Every field is required, so a proposal says all that it
// means.
import json { Json }

pub const max_batch_size = 500

pub type GarmentCount = Int where 1 <= it <= max_batch_size
pub type Odds = Int where 1 <= it <= 100
pub type FaultRate = Int where 0 <= it <= 300
pub type RunLength = Int where 1 <= it <= 100

// How much is inspected. One in `check_one_in` of a self-labelling knitter's batches is picked for
// a check, which takes a normal sample.
pub data Sampling {
  smallest_batch: GarmentCount,
  normal_sample: GarmentCount,
  tightened_sample: GarmentCount,
  check_one_in: Odds,
} where normal_sample <= tightened_sample

// The most faults that a good batch has for each 100 garments sampled. The second limit counts
// major and minor faults together, so that calling a major fault minor can never fail a batch.
pub data PassMark { major_faults_per_100: FaultRate, faults_per_100: FaultRate }
  where major_faults_per_100 <= faults_per_100

// How many good batches in a row it takes to rise to each level from the one below.
pub data Runs { to_normal: RunLength, to_self_labelling: RunLength }

pub data Thresholds { sampling: Sampling, pass_mark: PassMark, runs: Runs }
pub Thresholds is Json

// These apply until the members first vote for others.
pub const starting_thresholds = Thresholds {
  sampling: Sampling { smallest_batch: 1, normal_sample: 5, tightened_sample: 10, check_one_in: 4 },
  pass_mark: PassMark { major_faults_per_100: 0, faults_per_100: 40 },
  runs: Runs { to_normal: 3, to_self_labelling: 5 },
}
