import ./thresholds { starting_thresholds, Thresholds }

// An inspection that found all of its faults on garment A.
pub fn with_faults(sampled: GarmentCount, majors: Size, minors: Size) -> Inspection {
  faults = List.filled(majors, Fault { garment: "A", severity: :major })
    + List.filled(minors, Fault { garment: "A", severity: :minor })
  Thresholds { pass_mark, runs, .. } = starting_thresholds
  Inspection { batch: "1", inspector: "ines", at: Moment.epoch(), sampled, faults, pass_mark, runs }
}

fn verdict_on(sampled: GarmentCount, majors: Size, minors: Size) -> Verdict {
  with_faults(sampled, majors, minors).verdict()
}

test verdict_on {
  5, 0, 0   => :good
  5, 0, 2   => :good
  5, 0, 3   => :too_many_faults
  10, 0, 4  => :good
  10, 0, 5  => :too_many_faults
  2, 0, 1   => :too_many_faults
  500, 1, 0 => :too_many_major_faults
  5, 1, 9   => :too_many_major_faults
}

test "where the members allow a major fault, only its garment goes without the label" {
  pass_mark = PassMark { major_faults_per_100: 20, faults_per_100: 40 }
  allowed = Inspection { ..with_faults(5, 1, 1), pass_mark }
  expect allowed.may_label(["A", "B"]) == ["B"]

  // The major fault counts toward the limit on all faults too.
  expect Inspection { ..with_faults(5, 1, 2), pass_mark }.may_label(["A", "B"]).is_empty()
}

type Fate = stands | dismissed | downgraded
type Disputed = List<(Severity, Fate)> where it.size <= 12

test "a corrected inspection is judged as if it had been right all along" (
  disputed: Disputed,
  sampled: GarmentCount,
  pass_mark: PassMark,
) {
  var recorded = List<Fault>(), true_faults = List<Fault>()
  var corrections = Corrections {}
  for position, (severity, fate) in disputed {
    garment: Tag = "G{position}"
    recorded.push(Fault { garment, severity })
    match fate {
      :stands => true_faults.push(Fault { garment, severity })
      :dismissed => corrections.dismiss.add(position)
      :downgraded => {
        corrections.downgrade.add(position)
        true_faults.push(Fault { garment, severity: :minor })
      }
    }
  }

  blank = Inspection { ..with_faults(sampled, 0, 0), pass_mark }
  corrected = Inspection { ..blank, faults: recorded }.corrected(corrections)
  right = Inspection { ..blank, faults: true_faults }
  garments = recorded.map(fault => fault.garment)
  expect corrected.to_result() == right.to_result()

  // But no correction labels a missing garment.
  seen = recorded.filter(fault => fault.severity != :missing).map(fault => fault.garment)
  expect corrected.may_label(garments) == right.may_label(seen)
}
