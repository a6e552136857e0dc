// Garments that missed the label, which their knitter has mended and presented again.
import ./batch { Garments }
import ./inspection { Remark }

pub type Progress = waiting | cancelled

// Its number is its position among its batch's reworks, from 1. `turn` is its place in the queue.
pub data Rework {
  turn: Int,
  at: Moment,
  garments: Garments,
  note: Remark,
  progress: Progress = :waiting,
}
