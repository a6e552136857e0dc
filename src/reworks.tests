import tasks
import server/scenarios { kill, move_clock, start }
import ./scenes {
  admit, adopt, appeal_by, Cast, dismiss_first, draft_by, fault_on, findings_of, fixed_batch,
  give_roles, inspect, inspect_with, labels, lace_report, new_inspector, new_member, path_of,
  Person, present, queued_ids, recheck, refusal, ruling_by, sample_of, shown_to, tags, tags_at,
  with_cast, with_cooperative,
}
import ./thresholds { PassMark, starting_thresholds, Thresholds }

// The first garment is in the sample, since a batch of five is inspected whole.
fn with_major_on_first(inspector: Person, batch: scenarios.Reply) -> scenarios.Reply {
  inspect_with(inspector, batch, [fault_on(batch.text_at("garments.0"), "major")])
}

test "only an inspected batch can be reworked" with scenarios {
  with_cast(Cast { ana, ines, .. } => {
    draft = draft_by(ana, "lace", ["D-1"])
    expect draft.json_at("reworks") == "[]"
    expect refusal(present(ana, draft, ["D-1"])) == (409, "not_inspected")

    // Five good batches earn her the right to label the next, unless it's picked for a check.
    for n in 0..50 {
      batch = fixed_batch(ana, "lace", "B{n}", size: 5)
      expect refusal(present(ana, batch, ["Z-1"])) == (409, "not_inspected")
      expect refusal(present(ana, batch, ["B{n}-1"])) == (409, "not_inspected")
      if batch.text_at("status") == "self_labelled" { return }
      expect inspect(ines, batch).status() == 201
    }

    panic("no batch was self-labelled")
  })
}

test "a rework is of different garments of the batch, waits alone, and is rechecked once"
    with scenarios {
  with_cast(Cast { ana, ines, .. } => {
    batch = inspect(ines, fixed_batch(ana, "lace", "F", size: 5), majors: 1)
    expect present(ana, batch, []).status() == 400
    expect present(ana, batch, ["F-1", "F-1"]).status() == 400
    expect refusal(present(ana, batch, ["Z-1"])) == (400, "not_in_batch")

    presented = present(ana, batch, ["F-1"])
    expect presented.status() == 201
    expect refusal(present(ana, batch, ["F-2"])) == (409, "rework_waiting")
    expect refusal(present(ana, batch, ["Z-1"])) == (409, "rework_waiting")
    for number in [2, 0, Int.min_value()] { expect recheck(ines, batch, number).status() == 404 }
    expect refusal(recheck(ines, batch, 1, minor: ["F-2"])) == (400, "not_presented")
    expect shown_to(ana, batch).body == presented.body and presented.int_at("reworks.size") == 1

    expect labels(recheck(ines, batch, 1)) == ["F-1"]
    expect refusal(recheck(ines, batch, 1)) == (409, "not_waiting")
    expect refusal(present(ana, batch, ["F-1"])) == (409, "already_labelled")
  })
}

test "a rework and its recheck are shown as they were sent" with scenarios {
  with_cast(Cast { ana, ines, .. } => {
    batch = inspect(ines, fixed_batch(ana, "lace", "A", size: 5), majors: 1)
    path = "{path_of(batch)}/reworks"
    too_long = json.object().put("garments", tags("A", 1)).put("note", "n".repeat(2_001))
    expect ana.client.post(path, too_long.finish()).status() == 400

    presented = ana.client.post(path, `{"garments":["A-4","A-2"],"note":"Darned"}`)
    expect presented.json_at("reworks.0").replace(presented.text_at("reworks.0.at"), "T")
      == `{"number":1,"at":"T","garments":["A-4","A-2"],"note":"Darned","status":"waiting","recheck":null}`

    rechecked = ines.client.post(
      "{path}/1/recheck",
      `{"faults":[{"garment":"A-4","severity":"major","note":"Missing"}]}`,
    )
    expect rechecked.text_at("reworks.0.status") == "rechecked"
    expect rechecked.json_at("reworks.0.recheck")
        .replace(rechecked.text_at("reworks.0.recheck.at"), "T")
        .replace(ines.id, "I")
      == `{"inspector":"I","at":"T","faults":[{"garment":"A-4","severity":"major","note":"Missing"}],"cleared":["A-2"]}`
  })
}

test "reworks queue as they were accepted, whatever the clock says" with scenarios {
  with_cast(Cast { ana, ines, .. } => {
    batches =
      List.filled_by(3, n => inspect(ines, fixed_batch(ana, "lace", "B{n}", size: 5), majors: 1))
    for n in [1, 2, 0] {
      expect present(ana, batches[n], ["B{n}-1"]).status() == 201
      move_clock(-1h)
      kill()
      start([])
    }

    ids = batches.map(batch => batch.text_at("id"))
    expect queued_ids(ines, "reworks") == [ids[1], ids[2], ids[0]] and queued_ids(ines).is_empty()

    first = ines.client.get("/queue/reworks?limit=2")
    expect first.int_at("batches.size") == 2 and first.text_at("batches.0.knitter_name") == "ana"
    rest = ines.client.get("/queue/reworks?limit=2&from={first.text_at("next")}")
    expect rest.text_at("batches.0.id") == ids[0] and rest.json_at("next") == "null"

    expect recheck(ines, batches[2], 1).status() == 201
    expect queued_ids(ines, "reworks") == [ids[1], ids[0]]
  })
}

test "only its knitter presents, while a member, and only another inspector rechecks"
    with scenarios {
  with_cooperative(coordinator => {
    (ana, bea) = (admit(coordinator, "ana", true, true), new_member(coordinator, "bea"))
    ines = new_inspector(coordinator, "ines")
    (batch, all) = (inspect(ines, fixed_batch(ana, "lace", "G", size: 5), majors: 1), tags("G", 5))
    expect present(bea, batch, all).status() == 404
    expect refusal(present(ines, batch, all)) == (403, "not_yours")
    expect present(ana, batch, all).status() == 201
    expect refusal(recheck(ana, batch, 1)) == (403, "own_work")
    expect refusal(recheck(bea, batch, 1)) == (403, "not_an_inspector")
    expect refusal(bea.client.get("/queue/reworks")) == (403, "not_an_inspector")

    give_roles(coordinator, ana, false, true)
    rechecked = recheck(ines, batch, 1, major: ["G-2"])
    expect rechecked.status() == 201
    expect refusal(present(ana, batch, ["G-2"])) == (403, "not_a_member")
    expect shown_to(ana, batch).body == rechecked.body
  })
}

test "a ruling that labels a garment of a waiting rework cancels it" with scenarios {
  with_cast(Cast { ana, ines, ivo, .. } => {
    batch = inspect(ines, fixed_batch(ana, "lace", "A", size: 5), majors: 1)
    expect appeal_by(ana, batch).status() == 201 and present(ana, batch, ["A-2"]).status() == 201

    ruled = ruling_by(ivo, batch, dismiss_first)
    expect ruled.int_at("may_label.size") == 5 and ruled.text_at("reworks.0.status") == "cancelled"
    expect shown_to(ana, batch).body == ruled.body and queued_ids(ines, "reworks").is_empty()
    expect refusal(present(ana, batch, ["A-2"])) == (409, "already_labelled")
    expect refusal(present(ana, batch, ["A-2", "Z-1"])) == (400, "not_in_batch")
  })
}

test "an upheld appeal that labels nothing leaves a rework waiting" with scenarios {
  with_cast(Cast { ana, ines, ivo, .. } => {
    batch = inspect(ines, fixed_batch(ana, "lace", "A", size: 5), majors: 2)
    expect present(ana, batch, ["A-2"]).status() == 201 and appeal_by(ana, batch).status() == 201
    expect ruling_by(ivo, batch, dismiss_first).text_at("reworks.0.status") == "waiting"
    expect queued_ids(ines, "reworks") == [batch.text_at("id")]
  })
}

test "reworks label a failed batch, and leave its status, tags and standing alone" with scenarios {
  with_cast(Cast { ana, ines, .. } => {
    (batch, all) =
      (inspect(ines, fixed_batch(ana, "lace", "A", size: 20), majors: 1), tags("A", 20))
    standing = lace_report(ana)
    expect standing.text_at("standing.level") == "tightened"

    presented = present(ana, batch, all)
    expect presented.status() == 201 and labels(presented).is_empty()
    expect presented.int_at("reworks.0.number") == 1
      and presented.text_at("reworks.0.status") == "waiting"
    expect queued_ids(ines, "reworks") == [batch.text_at("id")]
    expect ines.client.get("/queue/reworks").text_at("batches.0.knitter_name") == "ana"

    // That's 8 faults, of the 8 allowed.
    first = recheck(ines, batch, 1, major: ["A-3"], minor: all[3..10])
    expect first.status() == 201 and labels(first) == all.filter(tag => tag != "A-3")
    expect queued_ids(ines, "reworks").is_empty()

    expect present(ana, batch, ["A-3"]).status() == 201
    second = recheck(ines, batch, 2)
    expect labels(second) == all and second.text_at("status") == "failed"
    expect second.json_at("inspection") == batch.json_at("inspection")
    expect lace_report(ana).body == standing.body
    expect refusal(draft_by(ana, "lace", ["A-3"])) == (409, "tag_in_use")
  })
}

test "a batch has three reworks, judged at the rate from when it was fixed" with scenarios {
  with_cast(Cast { ana, bea, ines, .. } => {
    batch = inspect(ines, fixed_batch(ana, "lace", "B", size: 5), minors: 3)
    pass_mark = PassMark { major_faults_per_100: 0, faults_per_100: 100 }
    adopt([ana, bea], Thresholds { ..starting_thresholds, pass_mark })

    expect present(ana, batch, tags("B", 5)).status() == 201
    expect labels(recheck(ines, batch, 1, major: ["B-1"], minor: ["B-2", "B-3"])) == ["B-4", "B-5"]
    expect present(ana, batch, tags("B", 3)).status() == 201
    expect labels(recheck(ines, batch, 2, minor: ["B-2", "B-3"])) == ["B-1", "B-4", "B-5"]
    expect present(ana, batch, ["B-2", "B-3"]).status() == 201
    expect refusal(present(ana, batch, ["B-3"])) == (409, "rework_waiting")
    expect recheck(ines, batch, 3, minor: ["B-3"]).json_at("reworks.2.recheck.cleared") == `["B-2"]`

    for tag in ["B-3", "B-1", "Z-1"] {
      expect refusal(present(ana, batch, [tag])) == (409, "too_many_reworks")
    }

    expect labels(shown_to(ana, batch)) == ["B-1", "B-2", "B-4", "B-5"]
  })
}

test "a recheck clears no garment that has more faults than its batch's sample was allowed"
    with scenarios {
  with_cast(Cast { ana, ines, .. } => {
    (batch, all) = (fixed_batch(ana, "lace", "A", size: 20), tags("A", 20))
    [unmended, flawed, ..] = sample_of(ines, batch) else panic("five are drawn")
    failed = inspect(ines, batch, minors: 3)
    expect failed.int_at("inspection.tally.all_faults_allowed") == 2
    expect lace_report(ana).text_at("standing.level") == "tightened"

    // That's 5 faults, of the 8 allowed.
    expect present(ana, batch, all).status() == 201
    rechecked = recheck(ines, batch, 1, minor: [unmended, flawed, unmended, flawed, unmended])
    expect labels(rechecked) == all.filter(tag => tag != unmended)

    next = inspect(ines, fixed_batch(ana, "lace", "B", size: 20), majors: 1)
    expect next.int_at("draw.sample.size") == 10 and next.text_at("status") == "failed"
    expect next.int_at("inspection.tally.all_faults_allowed") == 4
    expect present(ana, next, tags("B", 20)).status() == 201
    expect labels(recheck(ines, next, 1, minor: List.filled<Text>(4, "B-1"))) == tags("B", 20)
  })
}

test "the faults of a garment that has too many still count toward the recheck's total"
    with scenarios {
  with_cast(Cast { ana, ines, .. } => {
    (batch, all) =
      (inspect(ines, fixed_batch(ana, "lace", "A", size: 20), majors: 1), tags("A", 20))
    expect present(ana, batch, all).status() == 201

    // That's 9 faults, of the 8 allowed.
    expect labels(recheck(ines, batch, 1, minor: List.filled<Text>(8, "A-1") + ["A-2"])) == all[2..]
  })
}

test "a ruling doesn't label what a recheck found a major fault in, and a cancelled rework is free"
    with scenarios {
  with_cast(Cast { ana, ines, ivo, .. } => {
    batch = with_major_on_first(ines, fixed_batch(ana, "lace", "C", size: 5))
    expect present(ana, batch, tags("C", 5)).status() == 201
    expect labels(recheck(ines, batch, 1, major: ["C-2"], minor: ["C-3", "C-4"])) == ["C-1", "C-5"]
    expect present(ana, batch, ["C-2", "C-3", "C-4"]).status() == 201
    expect appeal_by(ana, batch).status() == 201

    (ruled, standing) = (ruling_by(ivo, batch, dismiss_first), lace_report(ana))
    expect ruled.text_at("status") == "passed" and labels(ruled) == ["C-1", "C-3", "C-4", "C-5"]
    expect standing.text_at("standing.level") == "normal"
      and standing.int_at("standing.good_run") == 1
    expect ruled.text_at("reworks.1.status") == "cancelled"
      and ruled.json_at("reworks.1.recheck") == "null"
    expect queued_ids(ines, "reworks").is_empty()

    expect present(ana, batch, ["C-2"]).int_at("reworks.2.number") == 3
    expect refusal(recheck(ines, batch, 2)) == (409, "not_waiting")
    expect labels(recheck(ines, batch, 3, major: ["C-2"])) == labels(ruled)
    expect present(ana, batch, ["C-2"]).status() == 201
    expect labels(recheck(ines, batch, 4)) == tags("C", 5)
  })
}

test "a ruling labels a garment that a recheck refused only for minor faults" with scenarios {
  with_cast(Cast { ana, ines, ivo, .. } => {
    batch = inspect(ines, fixed_batch(ana, "lace", "A", size: 20), minors: 3)
    (all, flawed) = (tags("A", 20), sample_of(ines, batch)[0])
    others = all.filter(tag => tag != flawed)
    expect batch.text_at("status") == "failed" and present(ana, batch, all).status() == 201
    expect labels(recheck(ines, batch, 1, minor: [flawed, flawed, flawed])) == others
    expect appeal_by(ana, batch).status() == 201

    ruled = ruling_by(ivo, batch, dismiss_first)
    expect ruled.text_at("status") == "passed" and labels(ruled) == all
    expect tags_at(ruled, "reworks.0.recheck.cleared") == others
  })
}

test "a rework still waits if the batch passes and none of its garments gets the label"
    with scenarios {
  with_cast(Cast { ana, ines, ivo, .. } => {
    batch = with_major_on_first(ines, fixed_batch(ana, "lace", "C", size: 5))
    expect present(ana, batch, ["C-2"]).status() == 201
    expect recheck(ines, batch, 1, major: ["C-2"]).status() == 201
    expect present(ana, batch, ["C-2"]).status() == 201 and appeal_by(ana, batch).status() == 201

    ruled = ruling_by(ivo, batch, dismiss_first)
    expect labels(ruled) == ["C-1", "C-3", "C-4", "C-5"]
      and ruled.text_at("reworks.1.status") == "waiting"
  })
}

test "a waiting rework holds nothing up, and its faults cost no standing" with scenarios {
  with_cast(Cast { ana, ines, .. } => {
    (batch, all) = (inspect(ines, fixed_batch(ana, "lace", "D", size: 5), majors: 1), tags("D", 5))
    expect present(ana, batch, all).status() == 201
    for n in 0..8 {
      expect inspect(ines, fixed_batch(ana, "lace", "N{n}")).status() == 201
    }

    standing = lace_report(ana)
    expect standing.text_at("standing.level") == "self_labelling"
    expect standing.json_at("standing.may_self_label") == "true"
    expect standing.int_at("standing.batches_waiting") == 0

    expect recheck(ines, batch, 1, major: all).json_at("reworks.0.recheck.cleared") == "[]"
    expect lace_report(ana).body == standing.body
  })
}

test "the garment that a passed batch left unlabelled can be reworked" with scenarios {
  with_cast(Cast { ana, bea, ines, ivo, .. } => {
    pass_mark = PassMark { major_faults_per_100: 20, faults_per_100: 40 }
    adopt([ana, bea], Thresholds { ..starting_thresholds, pass_mark })
    batch = with_major_on_first(ines, fixed_batch(ana, "lace", "E", size: 5))
    expect batch.text_at("status") == "passed"
    expect refusal(present(ana, batch, ["E-1", "E-2"])) == (409, "already_labelled")
    expect present(ana, batch, ["E-1"]).status() == 201 and appeal_by(ana, batch).status() == 201

    rejected = ruling_by(ivo, batch, `{"is_upheld":false,"reason":"It's a hole"}`)
    expect rejected.text_at("reworks.0.status") == "waiting"
    expect labels(recheck(ines, batch, 1)) == tags("E", 5)
  })
}

test "a recheck's findings have the limits of an inspection's" with scenarios {
  with_cast(Cast { ana, ines, .. } => {
    batch = present(ana, inspect(ines, fixed_batch(ana, "lace", "A", size: 5), majors: 1), ["A-1"])
    path = "{path_of(batch)}/reworks/1/recheck"
    fault = fault_on("A-1", "minor")
    longest = findings_of(List.filled(2_000, fault)).pad_end(256 * 1_024)

    expect ines.client.post(path, findings_of(List.filled(2_001, fault))).status() == 400
    expect ines.client.post(path, "{longest} ").status() == 413
    expect ines.client.post(path, longest).int_at("reworks.0.recheck.faults.size") == 2_000
  })
}

test "two reworks at once give one, and so do two rechecks" with scenarios {
  with_cast(Cast { ana, ines, ivo, .. } => {
    batch = inspect(ines, fixed_batch(ana, "lace", "A", size: 5), majors: 1)
    simulate(only: [], () => {
      presented = tasks.map_index(2, n => present(ana, batch, tags("A", n + 1)))
      expect presented.map(reply => reply.status()).sorted() == [201, 409]

      (passed, failed) =
        tasks.all(() => recheck(ines, batch, 1), () => recheck(ivo, batch, 1, major: ["A-1"]))
      expect [passed.status(), failed.status()].sorted() == [201, 409]
      kept = shown_to(ana, batch)
      expect kept.int_at("reworks.size") == 1
        and labels(kept).has("A-1") == (passed.status() == 201)
    })
  })
}

test "a ruling and a recheck at once take the label from no garment" with scenarios {
  with_cast(Cast { ana, ines, ivo, .. } => {
    batch = inspect(ines, fixed_batch(ana, "lace", "A", size: 5), majors: 1)
    expect present(ana, batch, ["A-1", "A-2"]).status() == 201
      and appeal_by(ana, batch).status() == 201
    (ruled, rechecked) = simulate(only: [], () => {
      tasks.all(
        () => ruling_by(ivo, batch, dismiss_first),
        () => recheck(ines, batch, 1, major: ["A-1"]),
      )
    })

    kept = shown_to(ana, batch)
    expect labels(kept) == labels(ruled)
    expect (rechecked.status(), labels(kept).size)
      == if kept.text_at("reworks.0.status") == "cancelled" { (409, 5) } else { (201, 4) }
  })
}

// ## Missing garments

fn major_and_all_faults(batch: scenarios.Reply) -> (Int, Int) {
  (batch.int_at("inspection.tally.major_faults"), batch.int_at("inspection.tally.all_faults"))
}

test "a missing garment fails its batch, and only a recheck gives it the label" with scenarios {
  with_cast(Cast { ana, ines, ivo, .. } => {
    (batch, all) = (fixed_batch(ana, "lace", "A", size: 20), tags("A", 20))
    gone = sample_of(ines, batch)[0]
    failed = inspect_with(ines, batch, [fault_on(gone, "missing")])
    expect failed.status() == 201 and failed.text_at("status") == "failed"
    expect failed.text_at("inspection.verdict") == "too_many_major_faults"
    expect major_and_all_faults(failed) == (1, 1)
    expect lace_report(ana).text_at("standing.level") == "tightened"

    expect appeal_by(ana, batch).status() == 201
    (ruled, standing) = (ruling_by(ivo, batch, dismiss_first), lace_report(ana))
    expect ruled.text_at("status") == "passed" and labels(ruled) == all.filter(tag => tag != gone)
    expect standing.text_at("standing.level") == "normal"
    expect standing.int_at("standing.good_run") == 1

    expect present(ana, batch, [gone]).status() == 201
    still_gone = recheck(ines, batch, 1, missing: [gone])
    expect still_gone.text_at("reworks.0.recheck.faults.0.severity") == "missing"
    expect still_gone.json_at("reworks.0.recheck.cleared") == "[]"
    expect labels(still_gone) == labels(ruled)

    expect present(ana, batch, [gone]).status() == 201
    expect labels(recheck(ines, batch, 2)) == all
  })
}

test "downgrading a missing garment's fault labels the others, and leaves its rework waiting"
    with scenarios {
  with_cast(Cast { ana, ines, ivo, .. } => {
    batch = fixed_batch(ana, "lace", "A", size: 20)
    [gone, flawed, ..] = sample_of(ines, batch) else panic("five are drawn")
    faults = [fault_on(gone, "missing"), fault_on(flawed, "minor")]
    expect inspect_with(ines, batch, faults).status() == 201
    expect present(ana, batch, [gone]).status() == 201 and appeal_by(ana, batch).status() == 201

    ruled = ruling_by(ivo, batch, `{"is_upheld":true,"reason":"It was at a fair","downgrade":[0]}`)
    expect ruled.text_at("inspection.faults.0.severity") == "missing"
    expect major_and_all_faults(ruled) == (0, 2) and ruled.text_at("status") == "passed"
    expect labels(ruled) == tags("A", 20).filter(tag => tag != gone)
    expect ruled.text_at("reworks.0.status") == "waiting"
  })
}

test "a garment that's missing at a recheck is neither cleared nor labelled by a ruling"
    with scenarios {
  with_cast(Cast { ana, ines, ivo, .. } => {
    (batch, all) =
      (inspect(ines, fixed_batch(ana, "lace", "A", size: 20), majors: 1), tags("A", 20))
    expect present(ana, batch, all[..10]).status() == 201 and appeal_by(ana, batch).status() == 201
    rechecked = recheck(ines, batch, 1, missing: ["A-1"])
    expect rechecked.status() == 201 and labels(rechecked) == all[1..10]
    expect labels(ruling_by(ivo, batch, dismiss_first)) == all[1..]
  })
}

test "a former member can appeal, but can't present again what the ruling cancelled"
    with scenarios {
  with_cast(Cast { coordinator, ana, ines, ivo, .. } => {
    batch = fixed_batch(ana, "lace", "A", size: 5)
    expect inspect_with(ines, batch, [fault_on("A-1", "missing")]).text_at("status") == "failed"
    expect present(ana, batch, ["A-1", "A-2"]).status() == 201
    give_roles(coordinator, ana, false, false)
    expect appeal_by(ana, batch).status() == 201

    ruled = ruling_by(ivo, batch, dismiss_first)
    expect labels(ruled) == tags("A", 5)[1..] and ruled.text_at("reworks.0.status") == "cancelled"
    expect refusal(present(ana, batch, ["A-1"])) == (403, "not_a_member")
  })
}
