// How a batch is shown to its knitter and to inspectors.
import json { Json }
import ./access { Dossier }
import ./batch { Batch, Draw, Tag }

type Status = draft | awaiting_inspection | self_labelled

pub data BatchView {
  id: Text,
  knitter: Text,
  technique: Text,
  garments: List<Tag>,
  status: Status,
  draw: Draw?,
}

pub BatchView is Json { writes_null = true }

pub fn batch_view(dossier: Dossier, id: Str, batch: Batch) -> BatchView {
  status: Status = match batch.draw {
    none => :draft
    some(draw) => if draw.sample.is_empty() { :self_labelled } else { :awaiting_inspection }
  }

  BatchView {
    id,
    knitter: dossier.knitter(),
    technique: batch.technique,
    garments: batch.garments,
    status,
    draw: batch.draw,
  }
}
