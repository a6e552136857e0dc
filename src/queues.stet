// How the inspectors' queues are shown.
import format { Flat }
import json { Json }
import ./batch_views { BatchList, BatchView }
import ./state { database }

// The name tells an inspector whom to visit.
data QueueEntry { batch: Flat<BatchView>, knitter_name: Text }

pub data Queue { batches: List<QueueEntry>, next: Text? }
pub Queue is Json { writes_null = true }

// The accounts are read after the page was, so they include each of its knitters.
pub fn with_names(take page: BatchList) -> Queue {
  accounts = database.members()
  var batches = List<QueueEntry>()
  for batch in take page.batches {
    knitter = accounts.get(batch.knitter) else panic("accounts are never deleted")
    batches.push(QueueEntry { batch: Flat(batch), knitter_name: knitter.name })
  }

  Queue { batches, next: page.next }
}
