import ./thresholds { starting_thresholds }

const twenty: Garments = List.filled_by<Tag>(20, n => "G-{n}")

fn many_samples(level: Level, batches_waiting: Int) -> List<List<Tag>> {
  List.filled_by(2_000, seed => {
    var rng = random.new(seed)
    draw_sample(twenty, level, batches_waiting, starting_thresholds.sampling, edit rng)
  })
}

test "every garment is about as likely to be drawn, and none is drawn twice" {
  samples = many_samples(:normal, 0)
  expect samples.all(sample => Set.of(sample).size == 5)
  for tag in twenty {
    expect 430 <= samples.count(sample => sample.has(tag)) <= 570
  }
}

test "about one in four of a self-labelling knitter's batches is checked" {
  expect 430 <= many_samples(:self_labelling, 0).count(sample => sample.size == 5) <= 570
}

test "every batch is checked while an earlier one waits" {
  expect many_samples(:self_labelling, 1).all(sample => sample.size == 5)
}

test "tightened inspection takes the larger sample" {
  expect many_samples(:tightened, 0).all(sample => sample.size == 10)
}
