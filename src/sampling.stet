// Which of a batch's garments are inspected, if any.
import random { Rng }
import ./batch { Garments, Tag }
import ./ladder { Level }
import ./thresholds { Sampling }

// Whether `check_one_in` decides if a batch is inspected. A knitter who keeps back a batch that was
// picked for a check would never lose their right. So nothing is left to chance while any batch of
// theirs in that technique waits for an inspector.
fn is_left_to_chance(level: Level, batches_waiting: Int) -> Bool {
  level is :self_labelling and batches_waiting == 0
}

// Returns the garments to inspect, or none of them if the knitter may label this batch unchecked.
pub fn draw_sample(
  garments: Garments,
  level: Level,
  batches_waiting: Int,
  sampling: Sampling,
  edit rng: Rng,
) -> List<Tag> {
  claim every tag in result { garments.has(tag) }
  claim Set.of(result).size == result.size
  claim if result.is_empty() {
    level is :self_labelling and batches_waiting == 0 and sampling.check_one_in > 1
  } else if level is :tightened {
    result.size == min(sampling.tightened_sample, garments.size)
  } else {
    result.size == min(sampling.normal_sample, garments.size)
  }

  if is_left_to_chance(level, batches_waiting) and rng.below(sampling.check_one_in) != 0 {
    return []
  }

  size = if level is :tightened { sampling.tightened_sample } else { sampling.normal_sample }
  rng.sample(garments, size)
}
