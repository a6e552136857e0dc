// How inspection results move a knitter's standing in one technique. A standing is never stored:
// it's always worked out from the history, so a corrected history leaves nothing stale behind.
import ./thresholds { Runs }

pub table Level  | rank: Int {
  tightened      | 0
  normal         | 1
  self_labelling | 2
}

pub table Verdict       | merit: Int {
  too_many_major_faults | 0
  too_many_faults       | 1
  good                  | 2
}

// One inspected batch, with the runs that were in force when it was inspected.
pub data Result { verdict: Verdict, runs: Runs }

// `good_run` counts the good batches toward the next level, so it stays 0 at the top.
pub data Standing { level: Level, good_run: GoodRun }
pub type GoodRun = Int where 0 <= it < 100

pub const newcomer = Standing { level: :normal, good_run: 0 }

pub data WayForward { next_level: Level, good_batches_needed: Int }

// Returns none at the top. A run that's already long enough, because the members have since asked
// for a shorter one, still takes one more good batch.
pub fn Standing.way_forward(self, runs: Runs) -> WayForward? {
  (next_level, run) = match @level {
    :tightened => (Level.normal, runs.to_normal)
    :normal => (Level.self_labelling, runs.to_self_labelling)
    :self_labelling => return none
  }

  WayForward { next_level, good_batches_needed: max(run - @good_run, 1) }
}

table level_below(level: Level) -> Level {
  :self_labelling       => :normal
  :normal or :tightened => :tightened
}

pub fn Standing.after(self, latest: Result) -> Standing {
  // A failed batch always ends self-labelling, and a good one never costs anything.
  claim if latest.verdict is :good {
    is_no_lower(result, self)
  } else {
    result.level is not :self_labelling
  }

  // Major faults lead to the bottom, and others cost one level. Either way the run starts again.
  claim match latest.verdict {
    :too_many_major_faults => result.level is :tightened and result.good_run == 0
    :too_many_faults => result.level.rank == max(@level.rank - 1, 0) and result.good_run == 0
    :good => true
  }

  // A good batch adds one to the run, and promotes by one level exactly when it completes the run.
  claim if latest.verdict is :good {
    if @level is :self_labelling {
      result == self
    } else if @good_run + 1 >= run_to_leave(@level, latest.runs) {
      result.level.rank == @level.rank + 1 and result.good_run == 0
    } else {
      result.level == @level and result.good_run == @good_run + 1
    }
  }

  match latest.verdict {
    :too_many_major_faults => Standing { level: :tightened, good_run: 0 }
    :too_many_faults => Standing { level: level_below(@level), good_run: 0 }
    :good => match @way_forward(latest.runs) {
      none => self
      some(way) if way.good_batches_needed == 1 => Standing { level: way.next_level, good_run: 0 }
      some(_) => Standing { level: @level, good_run: @good_run + 1 }
    }
  }
}

spec fn run_to_leave(level: Level, runs: Runs) -> Int {
  if level is :tightened { runs.to_normal } else { runs.to_self_labelling }
}

// The standing that a history earns, with its oldest result first.
pub fn earned_by(history: [Result]) -> Standing {
  claim result == replayed(history)
  claim if history.is_empty() { result.level is :normal and result.good_run == 0 }

  var standing = newcomer
  for done, past in history {
    invariant standing == replayed(history[..done])

    standing = standing.after(past)
  }

  standing
}

pub spec fn replayed(history: [Result]) -> Standing {
  latest = history.last() else return newcomer
  replayed(history[..history.size - 1]).after(latest)
}

pub spec fn is_no_lower(standing: Standing, other: Standing) -> Bool {
  standing.level.rank > other.level.rank
    or (standing.level == other.level and standing.good_run >= other.good_run)
}

// Better verdicts never earn a lower level or a shorter run, however the thresholds have changed
// along the way. So winning an appeal can't backfire.
pub proof fn better_verdicts_never_lower(corrected: [Result], original: [Result]) {
  require corrected.size == original.size
  require every i in 0..original.size {
    corrected[i].runs == original[i].runs
      and corrected[i].verdict.merit >= original[i].verdict.merit
  }

  claim is_no_lower(replayed(corrected), replayed(original))

  if original.size > 0 {
    better_verdicts_never_lower(corrected[..corrected.size - 1], original[..original.size - 1])
  }
}

// How many good batches the history ends with.
pub spec fn good_streak(history: [Result]) -> Int {
  claim 0 <= result <= history.size

  latest = history.last() else return 0
  if latest.verdict is :good { good_streak(history[..history.size - 1]) + 1 } else { 0 }
}

// Whoever may self-label has had no failed batch since completing a whole run of good ones, of the
// length that was asked for on the day it was completed.
pub proof fn self_labelling_is_earned(history: [Result]) {
  claim if replayed(history).level is :self_labelling {
    any last in 0..history.size {
      history[last].runs.to_self_labelling + (history.size - 1 - last) <= good_streak(history)
    }
  }

  claim replayed(history).good_run <= good_streak(history)

  if history.size > 0 { self_labelling_is_earned(history[..history.size - 1]) }
}

spec fn after_good_batches(start: Standing, runs: Runs, count: Int) -> Standing {
  if count <= 0 { return start }
  after_good_batches(start, runs, count - 1).after(Result { verdict: :good, runs })
}

// While the runs stay as they are, the way forward is exact: that many good batches reach the next
// level, and no fewer do. Everyone below the top has one.
pub proof fn way_forward_is_exact(start: Standing, runs: Runs, count: Size) {
  claim if start.way_forward(runs) is some(way) {
    way.next_level.rank == start.level.rank + 1 and way.good_batches_needed >= 1
  } else {
    start.level is :self_labelling
  }

  claim if start.way_forward(runs) is some(way) and count < way.good_batches_needed {
    after_good_batches(start, runs, count).level == start.level
      and after_good_batches(start, runs, count).good_run == start.good_run + count
  }

  claim if start.way_forward(runs) is some(way) and count == way.good_batches_needed {
    after_good_batches(start, runs, count).level == way.next_level
  }

  if count > 0 { way_forward_is_exact(start, runs, count - 1) }
}

// No past holds a knitter down. Whatever came before, both runs in a row earn self-labelling.
pub proof fn no_past_bars_the_way(history: [Result], runs: Runs, count: Size) {
  require count <= history.size
  require every i in history.size - count..history.size {
    history[i].verdict is :good and history[i].runs == runs
  }

  claim if count >= runs.to_normal + runs.to_self_labelling {
    replayed(history).level is :self_labelling
  }

  claim match replayed(history).level {
    :tightened => count <= replayed(history).good_run and count < runs.to_normal
    :normal => count <= runs.to_normal + replayed(history).good_run
      and count < runs.to_normal + runs.to_self_labelling
    :self_labelling => true
  }

  if count > 0 {
    no_past_bars_the_way(history[..history.size - 1], runs, count - 1)
  }
}
