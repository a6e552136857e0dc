import server/scenarios
import ./scenes {
  adopt, Cast, draft_by, fixed_batch, give_roles, inspect, lace_report, listed_ids, new_inspector,
  new_member, Person, sign_up, with_cast, with_cooperative,
}
import ./ladder { GoodRun }
import ./thresholds { starting_thresholds }

fn advice_at(level: Level, good_run: GoodRun, obstacle: Obstacle?) -> Text {
  advice(Standing { level, good_run }, obstacle, starting_thresholds)
}

test advice_at {
  :tightened, 0, none                      => "After 3 more good batches in a row, you return to normal inspection."
  :normal, 4, none                         => "After 1 more good batch, you may label your own work."
  :normal, 4, :waiting_batches             => "After 1 more good batch, and once your waiting batches have passed, you may label your own work."
  :normal, 4, :every_batch_checked         => "After 1 more good batch, you reach the top level, but the members have chosen to check every batch."
  :self_labelling, 0, none                 => "You may label your own work. About 1 batch in 4 is picked for a check."
  :self_labelling, 0, :waiting_batches     => "Have your waiting batches inspected, and you may label your own work again."
  :self_labelling, 0, :every_batch_checked => "You're at the top level, but the members have chosen to check every batch."
  :self_labelling, 0, :not_a_member        => "Only members' work gets the label. Ask a coordinator to admit you."
}

test "a knitter sees their standing, its evidence and the way forward" with scenarios {
  with_cooperative(coordinator => {
    (ana, ines) = (new_member(coordinator, "ana"), new_inspector(coordinator, "ines"))
    failed = inspect(ines, fixed_batch(ana, "lace", "A"), minors: 3)
    _ = inspect(ines, fixed_batch(ana, "lace", "B"))

    latest = ana.client.get("/standings/lace?limit=1")
    expect latest.text_at("standing.level") == "tightened"
    expect latest.json_at("standing.way_forward")
      == `{"next_level":"normal","good_batches_needed":2}`
    expect latest.json_at("evidence.0.standing_after") == `{"level":"tightened","good_run":1}`

    first = ana.client.get("/standings/lace?limit=1&from={latest.text_at("next")}")
    expect first.text_at("evidence.0.batch") == failed.text_at("id")
    expect first.text_at("evidence.0.verdict") == "too_many_faults"
    expect first.int_at("evidence.0.tally.all_faults") == 3
    expect first.int_at("evidence.0.tally.all_faults_allowed") == 2
    expect first.json_at("evidence.0.standing_after") == `{"level":"tightened","good_run":0}`

    expect ines.client.get("/standings/lace?limit=1&knitter={ana.id}").body == latest.body
    expect ana.client.get("/standings/felt").status() == 404
    expect ana.client.get("/standings?knitter={ines.id}").status() == 404
    expect ines.client.get("/standings?knitter=nobody").status() == 404
  })
}

test "an inspector names a knitter only by the id of someone who was admitted" with scenarios {
  with_cast(Cast { coordinator, ana, ines, .. } => {
    batch = fixed_batch(ana, "lace", "A")
    expect ines.client.get("/standings?knitter=").text_at("knitter") == ines.id
    expect listed_ids(ines.client.get("/batches?knitter=")).is_empty()
    expect ines.client.get("/standings?knitter=ana").status() == 404
    expect ines.client.get("/standings?knitter={sign_up("eve").id}").status() == 404

    give_roles(coordinator, ana, false, false)
    expect listed_ids(ines.client.get("/batches?knitter={ana.id}")) == [batch.text_at("id")]
  })
}

test "faults in one technique leave the standing in another alone" with scenarios {
  with_cooperative(coordinator => {
    (ana, ines) = (new_member(coordinator, "ana"), new_inspector(coordinator, "ines"))
    for n in 0..5 { _ = inspect(ines, fixed_batch(ana, "cables", "A{n}")) }
    cables = ana.client.get("/standings").json_at("standings.0")
    expect cables.contains(`"may_self_label":true`)

    _ = inspect(ines, fixed_batch(ana, "lace", "B"), majors: 4)
    _ = fixed_batch(ana, "lace", "C")
    standings = ana.client.get("/standings")
    expect standings.json_at("standings.0") == cables
    expect standings.text_at("standings.1.level") == "tightened"
  })
}

test "a knitter whose every batch would be refused or inspected isn't told to label"
    with scenarios {
  has_left = each(true, false)
  with_cooperative(coordinator => {
    (ana, ines) = (new_member(coordinator, "ana"), new_inspector(coordinator, "ines"))
    for n in 0..5 { _ = inspect(ines, fixed_batch(ana, "lace", "A{n}")) }
    if has_left {
      give_roles(coordinator, ana, false, false)
    } else {
      var always_checked = starting_thresholds
      always_checked.sampling.check_one_in = 1
      adopt([ana], always_checked)
    }

    report = ines.client.get("/standings/lace?knitter={ana.id}")
    expect report.text_at("standing.level") == "self_labelling"
    expect report.json_at("standing.may_self_label") == "false"
    expect not report.contains("may label your own work")
  })
}

test "the way forward mentions the waiting batches that stand in it" with scenarios {
  with_cooperative(coordinator => {
    (ana, ines) = (new_member(coordinator, "ana"), new_inspector(coordinator, "ines"))
    batches = List.filled_by(7, n => fixed_batch(ana, "lace", "A{n}"))
    for batch in batches[..4] { _ = inspect(ines, batch) }
    expect lace_report(ana).text_at("standing.advice")
      == "After 1 more good batch, and once your waiting batches have passed, you may label your own work."
  })
}

// Fixes up to five batches, and has the next in turn passed for each that's picked for a check. So
// it leaves as many waiting as there were.
fn gets_to_self_label(
  knitter: Person,
  inspector: Person,
  edit waiting: List<scenarios.Reply>,
) -> Bool {
  if draft_by(knitter, "lace", ["TRIAL"]).status() == 403 { return false }

  for n in 0..5 {
    batch = fixed_batch(knitter, "lace", "TRIAL{n}")
    if batch.text_at("status") == "self_labelled" { return true }
    waiting.push(batch)
    expect inspect(inspector, waiting.remove(0)).status() == 201
  }

  false
}

test "a knitter who does just what the advice says gets to label exactly if it promised that"
    with scenarios {
  (is_member, check_one_in) = (each(true, false), each(1, 100))
  (good_count, waiting_count) = (each(0, 4, 5), each(0, 1, 3))
  with_cooperative(coordinator => {
    (ana, ines) = (new_member(coordinator, "ana"), new_inspector(coordinator, "ines"))
    var chosen = starting_thresholds
    chosen.sampling.check_one_in = check_one_in
    adopt([ana], chosen)
    var waiting = List.filled_by(good_count + waiting_count, n => fixed_batch(ana, "lace", "W{n}"))
    for _ in 0..good_count { expect inspect(ines, waiting.remove(0)).status() == 201 }
    give_roles(coordinator, ana, is_member, false)

    told = lace_report(ana).text_at("standing.advice")
    if is_member and told.strip_prefix("After ") is some(rest) {
      needed = rest.cut(' ').0.to_int() else panic("the advice says how many batches")
      for n in 0..needed {
        next = if waiting.is_empty() { fixed_batch(ana, "lace", "N{n}") } else { waiting.remove(0) }
        expect inspect(ines, next).status() == 201
      }
    }

    if told.contains("waiting batches") {
      while not waiting.is_empty() { expect inspect(ines, waiting.remove(0)).status() == 201 }
    }

    expect told.contains("may label your own work") == gets_to_self_label(ana, ines, edit waiting)
  })
}
