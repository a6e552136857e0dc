// The server against a plain model of README.md's rules, which calls none of the server's code.
// When an appeal is won, the model just rewrites its history as if the faults had been right, but
// remembers which garments went missing.
import json { Json }
import random { Rng }
import server/scenarios { Reply, kill, move_clock, start }
import ./scenes {
  adopt, appeal_by, Cast, draft_by, fault_on, fixing_by, inspect_with, path_of, Person, present,
  queued_ids, ruling_by, shown_to, tags, take_out, with_cast,
}
import ./thresholds { PassMark, Runs, Sampling, Thresholds }

const techniques: List<Text> = ["lace", "cables"]
const levels: List<Text> = ["tightened", "normal", "self_labelling"]

// ## The model

data Flaw is Json { garment: Text, severity: Text }
type Stage = self_labelled | waiting | inspected | appealed | ruled

data Look { faults: List<Flaw>, cleared: List<Text> }
data Mending { number: Int, garments: List<Text>, status: Text = "waiting", recheck: Look? = none }

// A fixed batch. `runs` only matters once it has been inspected.
data Lot {
  reply: Reply,
  knitter: Size,
  technique: Text,
  garments: List<Text>,
  sample: List<Text>,
  pass_mark: PassMark,
  runs: Runs,
  stage: Stage,
  flaws: List<Flaw> = [],
  labelled: Set<Text> = Set(),      // Nothing is ever removed.
  went_missing: Set<Text> = Set(),  // Nor from this.
  reworks: List<Mending> = [],
  taken_out: List<Text> = [],
}

fn Lot.waits_in(self, knitter: Size, technique: Str) -> Bool {
  @knitter == knitter and @technique == technique and @stage is :waiting
}

fn Lot.majors(self) -> Int { @flaws.count(flaw => flaw.severity != "minor") }

fn missing_in(flaws: [Flaw]) -> List<Text> {
  flaws.filter(flaw => flaw.severity == "missing").map(flaw => flaw.garment)
}

fn Lot.verdict(self) -> Text {
  if @majors() * 100 > @pass_mark.major_faults_per_100 * @sample.size {
    return "too_many_major_faults"
  }

  if @flaws.size * 100 > @pass_mark.faults_per_100 * @sample.size {
    "too_many_faults"
  } else {
    "good"
  }
}

// An inspection or a ruling gives the label, and may cancel a rework.
fn Lot.give_labels(edit self) {
  if @verdict() != "good" { return }
  for garment in copy @garments {
    if @went_missing.has(garment) { continue }
    major = Flaw { garment, severity: "major" }
    if @flaws.has(major) or @reworks.any(rework => rework.recheck?.faults.has(major) == true) {
      continue
    }

    @labelled.add(garment)
    for edit rework in @reworks {
      if rework.status == "waiting" and rework.garments.has(garment) { rework.status = "cancelled" }
    }
  }
}

fn Lot.has_waiting_rework(self) -> Bool { @reworks.any(rework => rework.status == "waiting") }

fn Lot.refusal_to_rework(self, garments: [Text]) -> Text? {
  if @stage is :self_labelled | :waiting { return "not_inspected" }
  if @has_waiting_rework() { return "rework_waiting" }
  if @reworks.count(rework => rework.status == "rechecked") == 3 { return "too_many_reworks" }
  if garments.any(garment => not @garments.has(garment)) { return "not_in_batch" }
  if garments.any(garment => @labelled.has(garment)) { return "already_labelled" }
  none
}

fn Lot.refusal_to_take_out(self, garment: Str, smallest_batch: Int) -> Text? {
  if @stage is not :waiting { return "not_waiting" }
  if not @garments.has(garment) { return "not_found" }
  if @garments.size - 1 < smallest_batch { return "batch_too_small" }
  if @sample.has(garment) { return "in_sample" }
  none
}

data ShownBatch is Json {
  status: Text,
  garments: List<Text>,
  taken_out: List<Text>,
  may_label: List<Text>,
  reworks: List<Mending>,
}

fn Lot.status(self) -> Text {
  if @stage is :self_labelled { return "self_labelled" }
  if @stage is :waiting { return "awaiting_inspection" }
  if @verdict() == "good" { "passed" } else { "failed" }
}

fn Lot.shown(self) -> ShownBatch {
  ShownBatch {
    status: @status(),
    garments: @garments,
    taken_out: @taken_out,
    may_label: @garments.filter(garment => @stage is :self_labelled or @labelled.has(garment)),
    reworks: @reworks,
  }
}

data Rung { level: Text, good_run: Int }

data Tally {
  sampled: Int,
  major_faults: Int,
  major_faults_allowed: Int,
  all_faults: Int,
  all_faults_allowed: Int,
}

data Evidence { batch: Text, verdict: Text, tally: Tally, standing_after: Rung }
data Way { next_level: Text, good_batches_needed: Int }

data ShownStanding {
  level: Text,
  good_run: Int,
  may_self_label: Bool,
  batches_waiting: Int,
  way_forward: Way?,
}

data Report is Json { standing: ShownStanding, evidence: List<Evidence> }

fn Lot.evidence(self, standing_after: Rung) -> Evidence {
  tally = Tally {
    sampled: @sample.size,
    major_faults: @majors(),
    major_faults_allowed: @pass_mark.major_faults_per_100 * @sample.size / 100,
    all_faults: @flaws.size,
    all_faults_allowed: @pass_mark.faults_per_100 * @sample.size / 100,
  }

  Evidence { batch: @reply.text_at("id"), verdict: @verdict(), tally, standing_after }
}

// The lots are in the order of their fixing, which is the order that they count in.
data Model {
  thresholds: Thresholds,
  lots: List<Lot> = [],
  rework_queue: List<Size> = [],  // positions in `lots`
}

fn run_needed(runs: Runs, level: Int) -> Int { [runs.to_normal, runs.to_self_labelling][level] }

fn Model.report(self, knitter: Size, technique: Str) -> Report {
  var level = 1, run = 0, evidence = List<Evidence>()
  for lot in @lots {
    if lot.stage is :self_labelled | :waiting { continue }
    if lot.knitter != knitter or lot.technique != technique { continue }
    if lot.verdict() != "good" {
      level = if lot.verdict() == "too_many_faults" { max(level - 1, 0) } else { 0 }
      run = 0
    } else if level < 2 {
      run += 1
      if run >= run_needed(lot.runs, level) {
        level += 1
        run = 0
      }
    }

    evidence.insert(0, lot.evidence(Rung { level: levels[level], good_run: run }))
  }

  waiting = @lots.count(lot => lot.waits_in(knitter, technique))
  standing = ShownStanding {
    level: levels[level],
    good_run: run,
    may_self_label: level == 2 and waiting == 0 and @thresholds.sampling.check_one_in > 1,
    batches_waiting: waiting,
    way_forward: levels.get(level + 1).map(next_level => Way {
      next_level,
      good_batches_needed: max(run_needed(@thresholds.runs, level) - run, 1),
    }),
  }

  Report { standing, evidence }
}

// Picks the position of a lot that is wanted.
fn Model.any_lot(self, edit rng: Rng, is_wanted: fn(Lot) -> Bool) -> Size? {
  rng.choice(List.filled_by<Size>(@lots.size, at => at).filter(at => is_wanted(@lots[at])))
}

// ## The steps, each taken in both

// Ines inspects and rechecks their batches, and Ivo rules.
fn Cast.knitters(self) -> List<Person> { [@ana, @bea] }

fn adopt_any_thresholds(cast: Cast, edit rng: Rng) -> Thresholds {
  (normal_sample, major_faults_per_100) = (rng.between(2, 5), [0, 0, 25, 50][rng.below(4)])
  thresholds = Thresholds {
    sampling: Sampling {
      smallest_batch: [1, 2, 6][rng.below(3)],
      normal_sample,
      tightened_sample: normal_sample + rng.below(5),
      check_one_in: [1, 2, 2, 3][rng.below(4)],
    },
    pass_mark: PassMark {
      major_faults_per_100,
      faults_per_100: major_faults_per_100 + 25 * rng.below(3),
    },
    runs: Runs { to_normal: rng.between(1, 3), to_self_labelling: rng.between(1, 3) },
  }

  adopt(cast.knitters(), thresholds)
  thresholds
}

data ShownDraw is Json { level: Text, sample: List<Text> }

fn Model.fix_batch(edit self, cast: Cast, prefix: Str, edit rng: Rng) {
  // Most batches go to one history, so that it gets long.
  (knitter, technique) = (rng.below(4) / 3, techniques[rng.below(4) / 3])
  (person, garments) = (cast.knitters()[knitter], tags(prefix, rng.between(1, 12)))
  reply = fixing_by(person, draft_by(person, technique, garments))
  Thresholds { sampling, pass_mark, runs } = @thresholds
  if garments.size < sampling.smallest_batch {
    expect reply.text_at("error") == "batch_too_small"
    return
  }

  standing = @report(knitter, technique).standing
  ShownDraw { level, sample } = json.decode<ShownDraw>(shown_to(cast.ines, reply).json_at("draw"))
  expect level == standing.level
  if sample.is_empty() {
    expect standing.may_self_label
  } else {
    due = if level == "tightened" { sampling.tightened_sample } else { sampling.normal_sample }
    expect sample.size == min(due, garments.size)
    expect garments.count(garment => sample.has(garment)) == sample.size
  }

  stage: Stage = if sample.is_empty() { :self_labelled } else { :waiting }
  @lots.push(Lot { reply, knitter, technique, garments, sample, pass_mark, runs, stage })
  expect_shown(reply, @lots[@lots.size - 1])
}

// Most tries are of a waiting batch.
fn Model.take_garment_out(edit self, cast: Cast, edit rng: Rng) {
  is_careless = rng.below(5) == 0
  at = @any_lot(edit rng, lot => is_careless or lot.stage is :waiting) else return
  edit lot = @lots[at]
  declared = lot.garments + lot.taken_out
  garment = declared[rng.below(declared.size)]
  reply = take_out(cast.knitters()[lot.knitter], lot.reply, garment)
  if lot.refusal_to_take_out(garment, @thresholds.sampling.smallest_batch) is some(code) {
    expect reply.text_at("error") == code
    return
  }

  lot.garments.retain(other => other != garment)
  lot.taken_out.push(garment)
  expect_shown(reply, lot)
}

fn any_flaw(garments: [Text], edit rng: Rng) -> Flaw {
  severity = if rng.below(5) < 2 { ["major", "missing"][rng.below(2)] } else { "minor" }
  Flaw { garment: garments[rng.below(garments.size)], severity }
}

// The knitter presents any waiting batch, and if that's refused, the one whose turn it is.
fn Model.inspect(edit self, cast: Cast, edit rng: Rng) {
  presented = @any_lot(edit rng, lot => lot.stage is :waiting) else return
  Lot { knitter, technique, reply, .. } = @lots[presented]
  at = @lots.find_where(lot => lot.waits_in(knitter, technique)) else panic("one is waiting")
  if at != presented {
    refusal = scenes.inspect(cast.ines, reply)
    expect refusal.status() == 409 and refusal.contains(@lots[at].reply.text_at("id"))
  }

  edit lot = @lots[at]
  for _ in 0..[0, 0, 0, 0, 1, 1, 2, 3][rng.below(8)] {
    lot.flaws.push(any_flaw(lot.sample, edit rng))
  }

  (lot.stage, lot.runs) = (:inspected, @thresholds.runs)
  lot.went_missing.extend(missing_in(lot.flaws))
  lot.give_labels()
  faults = lot.flaws.map(flaw => fault_on(flaw.garment, flaw.severity))
  expect_shown(inspect_with(cast.ines, lot.reply, faults), lot)
}

fn Model.appeal(edit self, cast: Cast, edit rng: Rng) {
  at = @any_lot(edit rng, lot => lot.stage is :inspected and not lot.flaws.is_empty()) else return
  edit lot = @lots[at]
  lot.stage = :appealed
  expect_shown(appeal_by(cast.knitters()[lot.knitter], lot.reply), lot)
}

fn Model.rule(edit self, cast: Cast, edit rng: Rng) {
  at = @any_lot(edit rng, lot => lot.stage is :appealed) else return
  edit lot = @lots[at]
  var true_flaws = List<Flaw>(), dismiss = List<Int>(), downgrade = List<Int>()
  for position, flaw in lot.flaws {
    if flaw.severity != "minor" and rng.below(2) == 0 {
      downgrade.push(position)
      true_flaws.push(Flaw { ..flaw, severity: "minor" })
    } else if rng.below(3) != 0 {
      dismiss.push(position)
    } else {
      true_flaws.push(flaw)
    }
  }

  ruling = json.object()
    .put("reason", "r")
    .put("is_upheld", true_flaws != lot.flaws)
    .put("dismiss", dismiss)
    .put("downgrade", downgrade)
    .finish()
  (lot.stage, lot.flaws) = (:ruled, true_flaws)
  lot.give_labels()
  expect_shown(ruling_by(cast.ivo, lot.reply, ruling), lot)
  if not lot.has_waiting_rework() { @rework_queue.retain(queued => queued != at) }
}

// Most tries are of unlabelled garments of an inspected batch, so that they're accepted.
fn Model.present_rework(edit self, cast: Cast, edit rng: Rng) {
  is_careless = rng.below(5) == 0
  at = @any_lot(
    edit rng,
    lot => is_careless
      or (lot.stage is not :self_labelled | :waiting
        and lot.labelled.size < lot.garments.size
        and not lot.has_waiting_rework()),
  ) else return
  edit lot = @lots[at]
  var garments = if is_careless {
    lot.garments + lot.taken_out + ["Z"]
  } else {
    lot.garments.filter(garment => not lot.labelled.has(garment))
  }

  rng.shuffle(edit garments)
  garments.truncate(rng.between(1, garments.size))

  reply = present(cast.knitters()[lot.knitter], lot.reply, garments)
  if lot.refusal_to_rework(garments) is some(code) {
    expect reply.text_at("error") == code
    return
  }

  lot.reworks.push(Mending { number: lot.reworks.size + 1, garments })
  expect_shown(reply, lot)
  @rework_queue.push(at)
}

fn Model.recheck(edit self, cast: Cast, edit rng: Rng) {
  at = @any_lot(edit rng, lot => lot.has_waiting_rework()) else return
  edit lot = @lots[at]
  Mending { number, garments, .. } = lot.reworks[lot.reworks.size - 1]
  faults = List.filled_by(rng.below(5), _ => any_flaw(garments, edit rng))
  allowed = lot.pass_mark.faults_per_100 * garments.size / 100
  cleared = garments.filter(garment => {
    own = faults.filter(flaw => flaw.garment == garment)
    if own.size > lot.pass_mark.faults_per_100 * lot.sample.size / 100 { return false }
    own.is_empty() or (own.all(flaw => flaw.severity == "minor") and faults.size <= allowed)
  })

  lot.labelled.extend(cleared)
  lot.went_missing.extend(missing_in(faults))
  lot.reworks[number - 1] = Mending {
    number,
    garments,
    status: "rechecked",
    recheck: Look { faults, cleared },
  }

  path = "{path_of(lot.reply)}/reworks/{number}/recheck"
  expect_shown(cast.ines.client.post(path, json.object().put("faults", faults).finish()), lot)
  @rework_queue.retain(queued => queued != at)
}

// While a lot waits, `reply` is one to its knitter.
fn expect_shown(reply: Reply, lot: Lot) {
  expect json.decode<ShownBatch>(reply.body) == lot.shown()
  expect reply.json_at("draw.sample")
    == if lot.stage is :waiting { "null" } else { json.encode(lot.sample) }
  for field in ["draw.at", "draw.level", "draw.pass_mark"] {
    expect reply.json_at(field) == lot.reply.json_at(field)
  }
}

fn play(seed: Int, cast: Cast) {
  var rng = random.new(seed)
  var model = Model { thresholds: adopt_any_thresholds(cast, edit rng) }
  for step in 0..128 {
    match rng.below(40) {
      0..=7 => model.fix_batch(cast, "S{step}", edit rng)
      8..=16 => model.inspect(cast, edit rng)
      17..=19 => model.appeal(cast, edit rng)
      20..=21 => model.rule(cast, edit rng)
      22 => model.thresholds = adopt_any_thresholds(cast, edit rng)
      23 => move_clock(-1h)
      24..=29 => model.present_rework(cast, edit rng)
      30..=33 => model.recheck(cast, edit rng)
      34..=38 => model.take_garment_out(cast, edit rng)
      else => {
        kill()
        start([])
      }
    }

    for knitter, person in cast.knitters() {
      for technique in techniques {
        shown = person.client.get("/standings/{technique}?limit=200")
        expect json.decode<Report>(shown.body) == model.report(knitter, technique)
      }
    }

    expect queued_ids(cast.ines)
      == model.lots.filter(lot => lot.stage is :waiting).map(lot => lot.reply.text_at("id"))
    expect queued_ids(cast.ines, "reworks")
      == model.rework_queue.map(at => model.lots[at].reply.text_at("id"))
  }

  // Nothing that came later has changed a batch's draw or its labels.
  for lot in model.lots {
    expect_shown(shown_to(cast.knitters()[lot.knitter], lot.reply), lot)
    expect scenes.sample_of(cast.ines, lot.reply) == lot.sample
  }
}

test "standings, evidence and labels agree with a plain model through appeals, reworks, votes and crashes" (
  seed: Int,
) with scenarios {
  set_time_limit(5m)
  with_cast(cast => play(seed, cast))
}
