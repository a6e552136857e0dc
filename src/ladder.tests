import ./thresholds { RunLength, starting_thresholds }

// Reads a history such as "ggfM", with g for good, f for too many faults and M for major ones.
fn history_of(letters: Str) -> List<Result> {
  letters.bytes.map(letter => {
    verdict: Verdict = match letter {
      'g' => :good
      'f' => :too_many_faults
      else => :too_many_major_faults
    }

    Result { verdict, runs: starting_thresholds.runs }
  })
}

fn standing_after(letters: Str) -> Text {
  standing = earned_by(history_of(letters))
  "{standing.level.name} {standing.good_run}"
}

test standing_after {
  ""          => "normal 0"
  "gggg"      => "normal 4"
  "ggggg"     => "self_labelling 0"
  "ggggggg"   => "self_labelling 0"
  "ggggf"     => "tightened 0"
  "gggggf"    => "normal 0"
  "gggggff"   => "tightened 0"
  "gggggM"    => "tightened 0"
  "Mgg"       => "tightened 2"
  "Mggf"      => "tightened 0"
  "Mggg"      => "normal 0"
  "Mggggggg"  => "normal 4"
  "Mgggggggg" => "self_labelling 0"
}

fn good_under(length: RunLength) -> Result {
  Result { verdict: :good, runs: Runs { to_normal: 3, to_self_labelling: length } }
}

test "a run carries on when the members change its length" {
  four = earned_by(history_of("gggg"))
  expect four.after(good_under(2)).level == :self_labelling
  expect four.after(good_under(8)) == Standing { level: :normal, good_run: 5 }
}

test "the way forward takes just as many good batches as it says" (
  history: List<Result>,
  runs: Runs,
) {
  start = earned_by(history)
  way = start.way_forward(runs) else return
  var standing = start
  for _ in 0..way.good_batches_needed {
    expect standing.level == start.level
    standing = standing.after(Result { verdict: :good, runs })
  }

  expect standing.level == way.next_level
}
