// A batch of garments that one knitter made in one technique.
import ./ladder { Level }
import ./rework { Progress, Rework }
import ./thresholds { max_batch_size, PassMark }

// What's written on a garment, so that a sample names garments and the knitter can't choose them.
// A tag has one spelling.
pub type Tag = Text
  where 1 <= it.size <= 32 and it.bytes.all(c => c is 'A'..='Z' | '0'..='9' | '-'),
    "must be 1 to 32 capital letters, digits or hyphens"

pub type Garments = List<Tag>
  where 1 <= it.size <= max_batch_size and Set.of(it).size == it.size,
    "must be 1 to 500 different tags"

// What was settled when a batch was fixed. An empty sample means that its knitter may label it
// unchecked. The pass mark is kept here, so that a later vote can't change how the sample is
// judged.
pub data Draw { at: Moment, level: Level, sample: List<Tag>, pass_mark: PassMark }

// A batch is a draft until it has its draw, so no garment can join one that has a sample.
pub data Batch {
  technique: Text,
  garments: Garments,
  draw: Draw? = none,
  // This orders the fixings, since two can share a millisecond and the clock can go back. Reworks
  // take their turns from the same counter, `State.last_turn`, so the batches' turns have gaps.
  // It's 0 for a draft, and for a batch from a release that had no turns.
  turn: Int = 0,
  // its inspection's number, in the knitter's history of this technique
  history_entry: Int? = none,
  reworks: List<Rework> = [],  // oldest first
  taken_out: List<Tag> = [],   // in the order that they left `garments`
}
  where (reworks.is_empty() or (draw is not none and history_entry is not none))
    and (taken_out.is_empty() or draw is not none)
    and taken_out.all(tag => not garments.has(tag))

// Returns the draw if the batch is waiting for an inspector.
pub fn Batch.awaited_draw(self) -> Draw? {
  draw = try @draw
  if draw.sample.is_empty() or @history_entry is not none { none } else { draw }
}

// A waiting batch's turn and time of fixing. Batches that have the same place go by id.
pub type QueuePlace = (Int, Moment)

pub fn Batch.queue_place(self) -> QueuePlace? { (@turn, (try @awaited_draw()).at) }

// Only the latest rework can be waiting.
pub fn Batch.waiting_rework(self) -> read Rework? {
  latest = try @reworks.last()
  if latest.progress is :waiting { latest } else { none }
}

pub fn Batch.with_rework_ended(self, take progress: Progress) -> Batch {
  Batch { ..self, reworks: rework.with_last_ended(@reworks, progress) }
}
