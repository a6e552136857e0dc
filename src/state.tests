// These tests break each rule in `State.rules` on purpose. The routes never do, so nothing else
// would notice if a rule were weakened or removed.
import ./batch { Draw, Garments, Tag }
import ./ladder { Level }
import ./inspection { Appeal, Correction, Fault, Faults, Ruling }
import ./rework { Progress, Recheck, Rework }
import ./thresholds { PassMark, Runs, starting_thresholds, Thresholds }

// Returns the name of the rule that refuses this edit by `user_id`, or none if it's allowed.
fn rule_broken(before: State, user_id: Str, make_edit: fn(edit State), role: Int = 0) -> Text? {
  var after = copy before, tx = saved_state.fake_tx(user_id, Moment.epoch(), role)
  make_edit(edit after)
  saved_state.run_rules(before, after, edit tx)
  tx.broken_rule.map(broken => "{broken.text()}")
}

test "nobody gives themselves a role" {
  roles = Roles { is_member: true, is_inspector: true }
  expect rule_broken(State {}, "ana", state => state.roles.put("ana", roles))
    == "only a coordinator gives roles"
}

test "only a coordinator lists a technique, and none is removed" {
  rule = "only a coordinator lists a technique, and none is removed"
  var before = State {}
  before.techniques.put("lace", Technique { name: "Lace" })
  cables = Technique { name: "Cables" }
  expect rule_broken(before, "ana", state => state.techniques.put("cables", cables)) == rule
  expect rule_broken(before, "co", state => state.techniques.put("cables", cables), role: 1) is none
  expect rule_broken(before, "co", state => state.techniques.remove("lace"), role: 1) == rule
}

fn draft(knitter: Str, prefix: Str, size: Size = 1) -> Private<Batch> {
  Private(knitter, Batch {
    technique: "lace",
    garments: List.filled_by<Tag>(size, n => "{prefix}-{n}"),
  })
}

test "only its knitter declares, changes or fixes a draft" {
  rule = "only its knitter declares, changes or fixes a draft"
  var before = State {}
  before.batches.put("1", draft("ana", "A"))
  expect rule_broken(before, "ana", state => state.batches.remove("1")) is none
  expect rule_broken(before, "bo", state => state.batches.remove("1")) == rule
  expect rule_broken(before, "bo", state => state.batches.put("1", draft("bo", "A"))) == rule
  expect rule_broken(before, "bo", state => state.batches.put("2", draft("ana", "B"))) == rule
}

test "a knitter has at most 10,000 batches and 100,000 garments" {
  set_time_limit(120s)
  (count, size) = each((10_000, 1), (200, 500))
  var full = State {}
  for n in 1..count { full.batches.put("{n}", draft("ana", "T{n}", size)) }
  expect rule_broken(full, "ana", state => state.batches.put("last", draft("ana", "L", size)))
    is none
  full.batches.put("last", draft("ana", "L", size))
  expect rule_broken(full, "ana", state => state.batches.put("extra", draft("ana", "X")))
    == "You have declared too many batches or garments."
}

// A waiting lace batch of garments A and B.
fn batch_with_sample(sample: Tag) -> Batch {
  pass_mark = starting_thresholds.pass_mark
  draw = Draw { at: Moment.epoch(), level: :normal, sample: [sample], pass_mark }
  Batch { technique: "lace", garments: ["A", "B"], draw }
}

test "a fixed batch keeps its technique, its turn and its sample" {
  rule = "a fixed batch keeps its technique, its turn and its sample"
  var before = State {}
  before.batches.put("1", Private("ana", batch_with_sample("A")))
  expect rule_broken(before, "ana", state => state.batches.remove("1")) == rule
  for edited in [
    batch_with_sample("B"),
    Batch { ..batch_with_sample("A"), draw: none },
    Batch { ..batch_with_sample("A"), technique: "cables" },
    Batch { ..batch_with_sample("A"), turn: 1 },
  ] {
    expect rule_broken(before, "ana", state => state.batches.put("1", Private("ana", edited)))
      == rule
  }
}

const six_tags: Garments = ["A", "B", "C", "D", "E", "F"]

fn drawn(level: Level, take sample: List<Tag>) -> Draw {
  Draw { at: Moment.epoch(), level, sample, pass_mark: starting_thresholds.pass_mark }
}

// Ana saves a new lace batch of six garments that has this draw.
fn rule_broken_by_draw(before: State, draw: Draw, turn: Int = 1) -> Text? {
  fixed = Batch { technique: "lace", garments: six_tags, draw, turn }
  rule_broken(before, "ana", state => {
    state.last_turn += 1
    state.batches.put("9", Private("ana", fixed))
  })
}

const draw_rule = "a draw has the sample and the pass mark that are due"

test "a draw has the sample and the pass mark that are due" {
  fair = drawn(:normal, six_tags[..5])
  expect rule_broken_by_draw(State {}, fair) is none
  expect rule_broken_by_draw(State {}, drawn(:tightened, six_tags)) is none
  for unfair in [
    drawn(:normal, six_tags[..4]),
    drawn(:normal, six_tags),
    drawn(:tightened, six_tags[..5]),
    drawn(:self_labelling, six_tags[..1]),
    drawn(:normal, ["A", "B", "C", "D", "Z"]),
    drawn(:normal, ["A", "B", "C", "D", "D"]),
    Draw { ..fair, pass_mark: PassMark { major_faults_per_100: 0, faults_per_100: 41 } },
  ] {
    expect rule_broken_by_draw(State {}, unfair) == draw_rule
  }

  var larger_batches = State {}
  larger_batches.charter.thresholds.sampling.smallest_batch = 7
  expect rule_broken_by_draw(larger_batches, fair) == draw_rule
}

test "a draw is empty only for a self-labelling knitter with no batch waiting" {
  empty = drawn(:self_labelling, [])
  expect rule_broken_by_draw(State {}, empty) is none
  expect rule_broken_by_draw(State {}, drawn(each(Level.normal, :tightened), [])) == draw_rule
  expect rule_broken_by_draw(waiting_state(), empty) == draw_rule

  var always_checked = State {}
  always_checked.charter.thresholds.sampling.check_one_in = 1
  expect rule_broken_by_draw(always_checked, empty) == draw_rule
}

test "a batch takes a new turn as it's fixed" {
  rule = "a batch takes a new turn as it's fixed"
  (before, draw) = (State { last_turn: 7 }, drawn(:normal, six_tags[..5]))
  expect rule_broken_by_draw(before, draw, turn: 8) is none
  for turn in [0, 7, 9] { expect rule_broken_by_draw(before, draw, turn) == rule }
  expect rule_broken(before, "ana", state => state.last_turn = 6) == rule
}

// Ana's lace batch "1" waits, and her batch "2" is a draft. Ana, Ines and Ivo are inspectors.
fn waiting_state() -> State {
  var state = State {}
  for name in ["ana", "ines", "ivo"] {
    state.roles.put(name, Roles { is_member: true, is_inspector: true })
  }

  state.batches.put("1", Private("ana", batch_with_sample("A")))
  state.batches.put("2", draft("ana", "D"))
  state
}

const garments_rule =
  "a fixed batch keeps its garments, unless its knitter takes out an undrawn one while it waits"

// A waiting batch whose sample is A.
fn holding(take garments: Garments, take taken_out: List<Tag> = []) -> Batch {
  Batch { ..batch_with_sample("A"), garments, taken_out }
}

fn rule_broken_by_edit(user_id: Str, was: Batch, now: Batch, knitter: Str = "ana") -> Text? {
  var before = waiting_state()
  before.batches.put("1", Private(knitter, was))
  rule_broken(before, user_id, state => state.batches.put("1", Private(knitter, now)))
}

test "only its knitter takes a garment out, and only while a member" {
  (was, now) = (holding(["A", "B"]), holding(["A"], ["B"]))
  expect rule_broken_by_edit("ana", was, now) is none
  expect rule_broken_by_edit("ines", was, now) == garments_rule
  expect rule_broken_by_edit("eve", was, now, knitter: "eve") == garments_rule
}

test "a fixed batch's garments change only by an undrawn one being taken out, for good" {
  expect rule_broken_by_edit("ana", holding(["A", "B"]), holding(["A", "C"])) == garments_rule

  was = holding(["A", "B", "C"], ["D"])
  expect rule_broken_by_edit("ana", was, holding(["A", "C"], ["D", "B"])) is none
  for unfair in [
    holding(["B", "C"], ["D", "A"]),
    holding(["A", "C"], ["D"]),
    holding(["A"], ["D", "B"]),
    holding(["C", "A"], ["D", "B"]),
    holding(["A", "C"], ["B", "D"]),
    holding(["A", "C"], ["B"]),
    holding(["A", "B", "C"], ["D", "Z"]),
    holding(["A", "B", "C"]),
    holding(["A", "B", "C", "D"]),
  ] {
    expect rule_broken_by_edit("ana", was, unfair) == garments_rule
  }
}

test "a garment is taken out only of a batch that was waiting" {
  (was, now) = (holding(["A", "B"]), holding(["A"], ["B"]))
  draw = drawn(:self_labelling, [])
  expect rule_broken_by_edit("ana", Batch { ..was, draw }, Batch { ..now, draw }) == garments_rule
  expect rule_broken_by_edit(
    "ana",
    Batch { ..was, history_entry: 1 },
    Batch { ..now, history_entry: 1 },
  ) == garments_rule
  expect rule_broken_by_edit("ana", Batch { ..was, draw: none }, now) == garments_rule
  expect rule_broken(State {}, "ana", state => state.batches.put("1", Private("ana", now)))
    == garments_rule
}

test "taking a garment out leaves as many as the members ask for" {
  var before = waiting_state()
  before.batches.put("1", Private("ana", holding(["A", "B", "C"])))
  smaller = Private("ana", holding(["A", "B"], ["C"]))
  before.charter.thresholds.sampling.smallest_batch = 2
  expect rule_broken(before, "ana", state => state.batches.put("1", smaller)) is none
  before.charter.thresholds.sampling.smallest_batch = each(3, 4)
  expect rule_broken(before, "ana", state => state.batches.put("1", smaller)) == garments_rule
}

test "a garment that was taken out still counts toward the quota" {
  set_time_limit(120s)
  var full = State {}
  for n in 1..200 { full.batches.put("{n}", draft("ana", "T{n}", 500)) }
  full.batches.put("smaller", Private("ana", holding(["A"], ["B"])))
  expect rule_broken(full, "ana", state => state.batches.put("last", draft("ana", "L", 498)))
    is none
  expect rule_broken(full, "ana", state => state.batches.put("last", draft("ana", "L", 499)))
    == "You have declared too many batches or garments."
}

fn inspection_by(inspector: Str, batch: Str = "1") -> Inspection {
  Inspection {
    batch,
    inspector,
    at: Moment.epoch(),
    sampled: 1,
    faults: [Fault { garment: "A", severity: :major }],
    pass_mark: starting_thresholds.pass_mark,
    runs: starting_thresholds.runs,
  }
}

fn rule_broken_by_filing(
  before: State,
  user_id: Str,
  found: Inspection,
  key: (Text, Text, Int) = ("ana", "lace", 1),
) -> Text? {
  rule_broken(before, user_id, state => {
    state.inspections.put(key, Private(key.0, found))
    state.batches.put("1", Private("ana", Batch { ..batch_with_sample("A"), history_entry: key.2 }))
  })
}

test "a batch is inspected by an inspector who isn't its knitter" {
  (before, rule) = (waiting_state(), "a batch is inspected by an inspector who isn't its knitter")
  expect rule_broken_by_filing(before, "ines", inspection_by("ines")) is none
  expect rule_broken_by_filing(before, "ana", inspection_by("ana")) == rule
  expect rule_broken_by_filing(before, "bo", inspection_by("bo")) == rule
  expect rule_broken_by_filing(before, "ivo", inspection_by("ines")) == rule
}

test "an inspection is of a waiting batch, and extends its technique's history" {
  (before, found) = (waiting_state(), inspection_by("ines"))
  rule = "an inspection is of a waiting batch, and extends its technique's history"
  expect rule_broken_by_filing(before, "ines", found, ("ana", "cables", 1)) == rule
  expect rule_broken_by_filing(before, "ines", found, ("bo", "lace", 1)) == rule
  expect rule_broken_by_filing(before, "ines", found, ("ana", "lace", 2)) == rule
  expect rule_broken_by_filing(before, "ines", inspection_by("ines", batch: "2")) == rule

  // A batch that was left waiting could be counted twice.
  expect rule_broken(
    before,
    "ines",
    state => state.inspections.put(("ana", "lace", 1), Private("ana", found)),
  ) == rule
}

test "a batch is marked as inspected only by an inspection of its own" {
  rule = "a batch is marked as inspected only by an inspection of its own"
  var before = waiting_state()
  marked = Private("ana", Batch { ..batch_with_sample("A"), history_entry: 1 })
  expect rule_broken(before, "ana", state => state.batches.put("1", marked)) == rule

  before.inspections.put(("ana", "lace", 1), Private("ana", inspection_by("ines", batch: "0")))
  expect rule_broken(before, "ana", state => state.batches.put("1", marked)) == rule

  marked_draft = Private("ana", Batch { technique: "lace", garments: ["E"], history_entry: 1 })
  expect rule_broken(before, "ana", state => state.batches.put("3", marked_draft)) == rule
}

test "a new inspection is of the sample, on the terms that are due, with nothing corrected" {
  rule = "a new inspection is of the sample, on the terms that are due, with nothing corrected"
  var before = waiting_state()
  found = inspection_by("ines")
  lax = PassMark { major_faults_per_100: 100, faults_per_100: 100 }
  for unfair in [
    Inspection { ..found, sampled: 2 },
    Inspection { ..found, pass_mark: lax },
    Inspection { ..found, runs: lenient.runs },
    Inspection { ..found, faults: [Fault { garment: "B", severity: :minor }] },
    Inspection { ..found, faults: dismissed_by("ivo").faults },
    Inspection { ..found, appeal: Appeal { at: Moment.epoch(), reason: "Look again" } },
  ] {
    expect rule_broken_by_filing(before, "ines", unfair) == rule
  }

  // After a vote, the pass mark is still the draw's, but the runs are the new ones.
  before.charter.thresholds = Thresholds { ..lenient, pass_mark: lax }
  on_new_runs = Inspection { ..found, runs: lenient.runs }
  expect rule_broken_by_filing(before, "ines", on_new_runs) is none
  expect rule_broken_by_filing(before, "ines", found) == rule
  expect rule_broken_by_filing(before, "ines", Inspection { ..on_new_runs, pass_mark: lax }) == rule
}

test "a knitter's batches in one technique are inspected in turn" {
  rule = "a knitter's batches in one technique are inspected in turn"
  expect rule_broken_beside("0", turn: 6, fixed_after: -1s) is none
  expect rule_broken_beside("3", turn: 4, fixed_after: 1s) == rule
  expect rule_broken_beside("3", turn: 4, knitter: "bo") is none
  expect rule_broken_beside("3", turn: 4, technique: "cables") is none

  expect rule_broken_beside("0", turn: 5, fixed_after: 1ms) is none
  expect rule_broken_beside("3", turn: 5, fixed_after: -1ms) == rule
  expect rule_broken_beside("3", turn: 5) is none
  expect rule_broken_beside("0", turn: 5) == rule
}

// Ines inspects Ana's lace batch "1", whose turn is 5, while this other batch waits.
fn rule_broken_beside(
  id: Str,
  turn: Int,
  fixed_after: Duration = 0s,
  knitter: Str = "ana",
  technique: Str = "lace",
) -> Text? {
  var before = waiting_state()
  presented = Batch { ..batch_with_sample("A"), turn: 5 }
  before.batches.put("1", Private("ana", presented))
  draw = Draw { ..drawn(:normal, ["Z"]), at: Moment.epoch() + fixed_after }
  before.batches.put(id, Private(knitter, Batch { technique, garments: ["Z"], draw, turn }))
  rule_broken(before, "ines", state => {
    state.inspections.put(("ana", "lace", 1), Private("ana", inspection_by("ines")))
    state.batches.put("1", Private("ana", Batch { ..presented, history_entry: 1 }))
  })
}

test "findings are never rewritten" {
  var before = waiting_state()
  key: (Text, Text, Int) = ("ana", "lace", 1)
  (found, rule) = (inspection_by("ines"), "findings are never rewritten")
  before.inspections.put(key, Private("ana", found))
  expect rule_broken_by_filing(before, "ines", Inspection { ..found, faults: [] }) == rule
  expect rule_broken(before, "ines", state => state.inspections.remove(key)) == rule
}

fn rule_broken_by_revision(user_id: Str, was: Inspection, now: Inspection) -> Text? {
  var before = waiting_state()
  before.inspections.put(("ana", "lace", 1), Private("ana", was))
  rule_broken(
    before,
    user_id,
    state => state.inspections.put(("ana", "lace", 1), Private("ana", now)),
  )
}

fn dismissed_by(inspector: Str) -> Inspection {
  ruling = Ruling { inspector, at: Moment.epoch(), is_upheld: true, reason: "No hole" }
  faults: Faults = [Fault { garment: "A", severity: :major, correction: :dismissed }]
  Inspection {
    ..inspection_by("ines"),
    faults,
    appeal: Appeal { at: Moment.epoch(), reason: "Look again", ruling },
  }
}

test "its knitter appeals once, and a third person who is an inspector rules once" {
  rule = "its knitter appeals once, and a third person who is an inspector rules once"
  found = inspection_by("ines")
  appealed = Inspection { ..found, appeal: Appeal { at: Moment.epoch(), reason: "Look again" } }
  expect rule_broken_by_revision("ana", found, appealed) is none
  expect rule_broken_by_revision("ivo", found, appealed) == rule
  expect rule_broken_by_revision("ana", found, Inspection {
    ..appealed,
    faults: dismissed_by("ana").faults,
  }) == rule

  expect rule_broken_by_revision("ivo", appealed, dismissed_by("ivo")) is none
  for party in ["ana", "ines", "bo"] {
    expect rule_broken_by_revision(party, appealed, dismissed_by(party)) == rule
  }

  expect rule_broken_by_revision("ivo", found, dismissed_by("ivo")) == rule
  expect rule_broken_by_revision("ivo", dismissed_by("iris"), dismissed_by("ivo")) == rule
  expect rule_broken_by_revision("ana", dismissed_by("ivo"), appealed) == rule
}

test "faults are corrected exactly when an appeal is upheld, and never for the worse" {
  rule = "faults are corrected exactly when an appeal is upheld, and never for the worse"
  (major, minor) =
    (Fault { garment: "A", severity: :major }, Fault { garment: "A", severity: :minor })
  expect rule_broken_by_ruling(major, true, :dismissed) is none
  expect rule_broken_by_ruling(minor, true, :dismissed) is none
  expect rule_broken_by_ruling(major, true, :downgraded) is none
  expect rule_broken_by_ruling(Fault { ..major, severity: :missing }, true, :downgraded) is none
  expect rule_broken_by_ruling(major, false, none) is none

  expect rule_broken_by_ruling(major, false, :dismissed) == rule
  expect rule_broken_by_ruling(major, false, :downgraded) == rule
  expect rule_broken_by_ruling(major, true, none) == rule
  expect rule_broken_by_ruling(minor, true, :downgraded) == rule
  expect rule_broken_by_ruling(Fault { ..major, correction: :dismissed }, true, :downgraded) == rule
}

// Ivo rules on the appeal of an inspection that has just this fault.
fn rule_broken_by_ruling(fault: Fault, is_upheld: Bool, correction: Correction?) -> Text? {
  appeal = Appeal { at: Moment.epoch(), reason: "Look again" }
  ruling = Ruling { inspector: "ivo", at: Moment.epoch(), is_upheld, reason: "I looked" }
  appealed = Inspection { ..inspection_by("ines"), faults: [fault], appeal }
  rule_broken_by_revision("ivo", appealed, Inspection {
    ..appealed,
    faults: [Fault { ..fault, correction }],
    appeal: Appeal { ..appeal, ruling },
  })
}

// Ana's batch "1", of garments A and B, once it has been inspected.
fn reworked(take reworks: List<Rework>) -> Private<Batch> {
  Private("ana", Batch { ..batch_with_sample("A"), history_entry: 1, reworks })
}

// That batch has failed, with a major fault on A.
fn reworked_state(reworks: List<Rework>) -> State {
  var state = waiting_state()
  state.inspections.put(("ana", "lace", 1), Private("ana", inspection_by("ines")))
  state.batches.put("1", reworked(reworks))
  state
}

fn rework_of(take garments: Garments, take progress: Progress = :waiting) -> Rework {
  Rework { turn: 1, at: Moment.epoch(), garments, note: "", progress }
}

fn rule_broken_by_rework(before: State, user_id: Str, reworks: List<Rework>) -> Text? {
  rule_broken(before, user_id, state => {
    state.last_turn += 1
    state.batches.put("1", reworked(reworks))
  })
}

test "an inspected batch keeps its inspection" {
  for history_entry in [none, some(2)] {
    edited = Private("ana", Batch { ..batch_with_sample("A"), history_entry })
    expect rule_broken(reworked_state([]), "ana", state => state.batches.put("1", edited))
      == "a fixed batch keeps its technique, its turn and its sample"
  }
}

test "a rework is never rewritten, and ends only once" {
  rule = "a rework is never rewritten, and ends only once"
  (waiting, cancelled) = (rework_of(["A"]), rework_of(["A"], :cancelled))
  expect rule_broken_by_rework(reworked_state([waiting]), "ana", []) == rule
  expect rule_broken_by_rework(reworked_state([waiting]), "ana", [rework_of(["B"])]) == rule
  expect rule_broken_by_rework(reworked_state([waiting]), "ana", [Rework { ..waiting, turn: 0 }])
    == rule
  expect rule_broken_by_rework(reworked_state([cancelled]), "ana", [waiting]) == rule
}

const presenting_rule =
  "a member presents garments of their own inspected batch, one rework at a time"

test "a member presents garments of their own inspected batch, one rework at a time" {
  var before = reworked_state([])
  fair = rework_of(["A"])
  expect rule_broken_by_rework(before, "ana", [fair]) is none
  expect rule_broken_by_rework(before, "ines", [fair]) == presenting_rule
  expect rule_broken_by_rework(before, "ana", [fair, fair]) == presenting_rule
  expect rule_broken_by_rework(reworked_state([fair]), "ana", [fair, fair]) == presenting_rule
  for unfair in [
    rework_of(["A", "Z"]),
    rework_of(["A"], :cancelled),
    Rework { ..fair, turn: 0 },
    Rework { ..fair, turn: 2 },
  ] {
    expect rule_broken_by_rework(before, "ana", [unfair]) == presenting_rule
  }

  var uninspected = copy before
  uninspected.batches.put("1", Private("ana", batch_with_sample("A")))
  expect rule_broken_by_rework(uninspected, "ana", [fair]) == presenting_rule

  before.roles.put("ana", Roles { is_member: false, is_inspector: true })
  expect rule_broken_by_rework(before, "ana", [fair]) == presenting_rule
}

fn rechecked_by(inspector: Str, take faults: Faults, take cleared: List<Tag>) -> Rework {
  rework_of(["A", "B"], :rechecked(Recheck { inspector, at: Moment.epoch(), faults, cleared }))
}

test "a recheck is final, and a batch has three reworks that weren't cancelled" {
  faults: Faults = [Fault { garment: "A", severity: :major }]
  (done, cancelled, next) =
    (rechecked_by("ines", faults, ["B"]), rework_of(["A"], :cancelled), rework_of(["A"]))
  expect rule_broken_by_rework(reworked_state([done]), "ines", [
    rechecked_by("ines", [], ["A", "B"]),
  ]) == "a rework is never rewritten, and ends only once"

  expect rule_broken_by_rework(reworked_state([done, cancelled, done]), "ana", [
    done,
    cancelled,
    done,
    next,
  ]) is none
  expect rule_broken_by_rework(reworked_state([done, done, done]), "ana", [done, done, done, next])
    == presenting_rule

  expect rule_broken_by_rework(reworked_state([done]), "ana", [done, rework_of(["B"])])
    == "no garment of a waiting rework has the label"
}

const recheck_rule =
  "another inspector rechecks, and clears just the garments that its faults allow"

test "another inspector rechecks, and clears just the garments that its faults allow" {
  before = reworked_state([rework_of(["A", "B"])])
  (major, minor) =
    (Fault { garment: "A", severity: :major }, Fault { garment: "A", severity: :minor })
  expect rule_broken_by_rework(before, "ines", [rechecked_by("ines", [minor], ["B"])]) is none
  for (user, inspector) in [("ana", "ana"), ("bo", "bo"), ("ivo", "ines")] {
    expect rule_broken_by_rework(before, user, [rechecked_by(inspector, [minor], ["B"])])
      == recheck_rule
  }

  for unfair in [
    rechecked_by("ines", [major], ["A", "B"]),
    rechecked_by("ines", [minor], ["A", "B"]),
    rechecked_by("ines", [minor], []),
    rechecked_by("ines", [], ["A", "B", "Z"]),
    rechecked_by("ines", [Fault { ..minor, garment: "Z" }], ["A", "B"]),
  ] {
    expect rule_broken_by_rework(before, "ines", [unfair]) == recheck_rule
  }
}

test "a recheck clears no garment that's missing, or has more faults than the sample was allowed" {
  // The sample of three was allowed one fault, and a recheck of all six is allowed two.
  waiting = Batch {
    technique: "lace",
    garments: six_tags,
    draw: drawn(:normal, six_tags[..3]),
    history_entry: 1,
    reworks: [rework_of(six_tags)],
  }

  minor = Fault { garment: "A", severity: :minor }
  (faults, due) = each<(Faults, List<Tag>)>(
    ([minor], six_tags),
    ([minor, minor], six_tags[1..]),
    ([Fault { ..minor, severity: :missing }], six_tags[1..]),
  )
  cleared = each<List<Tag>>(six_tags, six_tags[1..])
  recheck = Recheck { inspector: "ines", at: Moment.epoch(), faults, cleared }
  expect rule_broken_by_edit("ines", waiting, waiting.with_rework_ended(:rechecked(recheck)))
    == if cleared == due { none } else { some(Text(recheck_rule)) }
}

// Ivo dismisses the fault on A, so the batch passes, and leaves it with these reworks.
fn rule_broken_by_passing(was: List<Rework>, now: List<Rework>) -> Text? {
  var before = reworked_state(was)
  appeal = Appeal { at: Moment.epoch(), reason: "Look again" }
  appealed = Inspection { ..inspection_by("ines"), appeal }
  before.inspections.put(("ana", "lace", 1), Private("ana", appealed))
  rule_broken(before, "ivo", state => {
    state.inspections.put(("ana", "lace", 1), Private("ana", dismissed_by("ivo")))
    if now != was { state.batches.put("1", reworked(now)) }
  })
}

test "no garment of a waiting rework has the label" {
  (rule, waiting) = ("no garment of a waiting rework has the label", rework_of(["A"]))
  expect rule_broken_by_passing([waiting], [waiting]) == rule

  var passed = reworked_state([])
  passed.inspections.put(("ana", "lace", 1), Private("ana", dismissed_by("ivo")))
  expect rule_broken_by_rework(passed, "ana", [waiting]) == rule
}

test "a rework is cancelled only once a garment of it has the label" {
  (waiting, cancelled) = (rework_of(["A"]), rework_of(["A"], :cancelled))
  expect rule_broken_by_passing([waiting], [cancelled]) is none
  expect rule_broken_by_rework(reworked_state([waiting]), each("ana", "ivo"), [cancelled])
    == "a rework is cancelled only once a garment of it has the label"
}

const lenient = Thresholds {
  ..starting_thresholds,
  runs: Runs { to_normal: 1, to_self_labelling: 1 },
}

fn proposal_from(proposer: Str) -> Proposal {
  Proposal { proposer, at: Moment.epoch(), thresholds: lenient, reason: "Why wait", replaces: none }
}

// Ana and Bo are the members, and Ana has voted for her proposal "p".
fn voting_state() -> State {
  var state = State {}
  for name in ["ana", "bo"] {
    state.roles.put(name, Roles { is_member: true, is_inspector: false })
  }

  state.proposals.put("p", proposal_from("ana"))
  state.votes.put(("p", "ana"), true)
  state
}

test "a member casts only their own vote, on an open proposal" {
  var before = voting_state()
  rule = "a member casts only their own vote, on an open proposal"
  expect rule_broken(before, "bo", state => state.votes.put(("p", "bo"), false)) is none
  expect rule_broken(before, "ana", state => state.votes.put(("p", "bo"), false)) == rule
  expect rule_broken(before, "eve", state => state.votes.put(("p", "eve"), false)) == rule
  before.charter.proposal = "another"
  expect rule_broken(before, "bo", state => state.votes.put(("p", "bo"), false)) == rule
}

test "a member makes a proposal, which then only gains its decision" {
  before = voting_state()
  rule = "a member makes a proposal, which then only gains its decision"
  reworded = Proposal { ..proposal_from("ana"), thresholds: starting_thresholds }
  expect rule_broken(before, "ana", state => state.proposals.put("p", reworded)) == rule
  expect rule_broken(before, "ana", state => state.proposals.remove("p")) == rule
  expect rule_broken(before, "eve", state => state.proposals.put("q", proposal_from("eve"))) == rule
}

test "thresholds change only to an open proposal's, with most members in favour" {
  var before = voting_state()
  rule = "thresholds change only to an open proposal's, with most members in favour"
  adopted = Charter { thresholds: lenient, proposal: "p" }
  expect rule_broken(before, "ana", state => state.charter = adopted) == rule

  before.votes.put(("p", "bo"), true)
  expect rule_broken(before, "ana", state => state.charter = adopted) is none
  expect rule_broken(before, "ana", state => state.charter.thresholds = lenient) == rule
  expect rule_broken(before, "ana", state => state.charter.proposal = "p") == rule
}

test "only the votes of those who are members count toward a majority" {
  var before = voting_state()
  rule = "thresholds change only to an open proposal's, with most members in favour"
  adopted = Charter { thresholds: lenient, proposal: "p" }
  before.roles.put("ines", Roles { is_member: false, is_inspector: true })
  for outsider in ["ines", "eve"] { before.votes.put(("p", outsider), true) }
  expect rule_broken(before, "ana", state => state.charter = adopted) == rule

  before.roles.put("bo", Roles { is_member: false, is_inspector: false })
  expect rule_broken(before, "ana", state => state.charter = adopted) is none

  // Even a proposal that everyone is for can't be adopted once it has lapsed.
  before.charter.proposal = "another"
  expect rule_broken(before, "ana", state => state.charter = adopted) == rule
}

test "a member makes at most 1,000 proposals" {
  var before = voting_state()
  for n in 2..1_000 { before.proposals.put("{n}", proposal_from("ana")) }
  expect rule_broken(before, "ana", state => state.proposals.put("q", proposal_from("ana"))) is none
  before.proposals.put("q", proposal_from("ana"))
  expect rule_broken(before, "ana", state => state.proposals.put("r", proposal_from("ana")))
    == "You have made too many proposals."
}
