// How a batch is shown to its knitter and to inspectors.
import json { Json }
import ./access { Dossier, Viewer }
import ./batch { Batch, Draw, Tag }
import ./history
import ./inspection { allowance, Appeal, Faults, Inspection }
import ./ladder { Level, Verdict }
import ./rework { earns_label, Recheck, Rework, was_cleared }
import ./state { State }
import ./thresholds { PassMark }

pub data DrawView { at: Moment, level: Level, sample: List<Tag>?, pass_mark: PassMark }
DrawView is Json { writes_null = true }

// A knitter who saw their sample before its inspection could mend just those garments.
fn draw_view(dossier: Dossier, batch: Batch) -> DrawView? {
  Draw { at, level, sample, pass_mark } = try batch.draw
  is_hidden = dossier.is_own and batch.awaited_draw() is not none
  DrawView { at, level, sample: if is_hidden { none } else { sample }, pass_mark }
}

// All that it shows is as it was drawn.
pub spec fn DrawView.agrees_with(self, stored: Draw?) -> Bool {
  stored is some(draw)
    and (@at, @level, @pass_mark) == (draw.at, draw.level, draw.pass_mark)
    and (@sample is none or @sample == draw.sample)
}

// The sum that gave a verdict.
pub data Tally {
  sampled: Int,
  major_faults: Int,
  major_faults_allowed: Int,
  all_faults: Int,
  all_faults_allowed: Int,
}

pub fn tally_of(found: Inspection) -> Tally {
  Tally {
    sampled: found.sampled,
    major_faults: found.major_faults(),
    major_faults_allowed: allowance(found.pass_mark.major_faults_per_100, found.sampled),
    all_faults: found.all_faults(),
    all_faults_allowed: allowance(found.pass_mark.faults_per_100, found.sampled),
  }
}

data InspectionView {
  inspector: Text,
  at: Moment,
  verdict: Verdict,
  tally: Tally,
  faults: Faults,
  appeal: Appeal?,
}

fn inspection_view(found: Inspection) -> InspectionView {
  InspectionView {
    inspector: found.inspector,
    at: found.at,
    verdict: found.verdict(),
    tally: tally_of(found),
    faults: found.faults,
    appeal: found.appeal,
  }
}

type ReworkStatus = waiting | rechecked | cancelled

data ReworkView {
  number: Int,
  at: Moment,
  garments: List<Tag>,
  note: Text,
  status: ReworkStatus,
  recheck: Recheck?,
}

ReworkView is Json { writes_null = true }

fn rework_view(number: Int, shown: Rework) -> ReworkView {
  Rework { at, garments, note, progress, .. } = shown
  status: ReworkStatus = match progress {
    :waiting => :waiting
    :rechecked(_) => :rechecked
    :cancelled => :cancelled
  }

  ReworkView { number, at, garments, note, status, recheck: shown.recheck() }
}

type Status = draft | awaiting_inspection | self_labelled | passed | failed

pub data BatchView {
  id: Text,
  knitter: Text,
  technique: Text,
  garments: List<Tag>,
  taken_out: List<Tag>,
  status: Status,
  may_label: List<Tag>,  // the garments that may carry the label
  draw: DrawView?,
  inspection: InspectionView?,
  reworks: List<ReworkView>,
}

pub BatchView is Json { writes_null = true }

pub data BatchList { batches: List<BatchView>, next: Text? }
pub BatchList is Json { writes_null = true }

fn outcome(batch: Batch, inspected: Inspection?) -> (Status, List<Tag>) {
  draw = batch.draw else return (:draft, [])
  if draw.sample.is_empty() { return (:self_labelled, batch.garments) }

  found = inspected else return (:awaiting_inspection, [])
  may_label = rework.labelled(batch.garments, found, batch.reworks)
  (if found.verdict() is :good { :passed } else { :failed }, may_label)
}

pub fn batch_view(state: State, dossier: Dossier, id: Str, batch: Batch) -> BatchView {
  // A garment is shown as one to label exactly when it's in a fixed batch that needed no
  // inspection, or has earned that by its stored inspection and reworks.
  claim every tag: Tag {
    result.may_label.has(tag)
      == (batch.garments.has(tag)
        and batch.draw is some(draw)
        and (draw.sample.is_empty()
          or (batch.history_entry is some(number)
            and earns_label(
              tag,
              history.entry(state, dossier, batch.technique, number),
              batch.reworks,
            ))))
  }

  // In a failed batch, only a recheck gives the label.
  claim if result.status is :failed {
    every tag in result.may_label { was_cleared(tag, batch.reworks) }
  }

  claim result.garments == batch.garments

  // Only the knitter is kept from the sample, and only until it's inspected.
  claim if result.draw is some(shown) {
    shown.agrees_with(batch.draw)
      and (shown.sample is none) == (dossier.is_own and result.status is :awaiting_inspection)
  } else {
    batch.draw is none
  }

  // A garment that was taken out is shown as that, and never as one to label.
  claim result.taken_out == batch.taken_out
  claim every tag in result.taken_out { not result.may_label.has(tag) }

  inspected =
    batch.history_entry.map(number => history.entry(state, dossier, batch.technique, number))
  (status, may_label) = outcome(batch, inspected)
  BatchView {
    id,
    knitter: dossier.knitter(),
    technique: batch.technique,
    garments: batch.garments,
    taken_out: batch.taken_out,
    status,
    may_label,
    draw: draw_view(dossier, batch),
    inspection: inspected.map(found => inspection_view(found)),
    reworks: List.filled_by(batch.reworks.size, at => rework_view(at + 1, batch.reworks[at])),
  }
}

pub fn show_batch(state: State, viewer: Viewer, id: Str) -> BatchView {
  (dossier, batch) = viewer.find_batch(state, id)
  batch_view(state, dossier, id, batch)
}
