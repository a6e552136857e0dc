import json
import tasks
import server/scenarios
import ./scenes {
  admit, appeal_by, dismiss_first, draft_by, fault_on, findings_of, fixed_batch, fixing_by, inspect,
  inspect_with, lace_report, lace_standing, new_inspector, new_member, path_of, queued_ids,
  ruling_by, sample_of, shown_to, with_cooperative,
}

test "a good batch gets the label, and a failed one tightens the next sample" with scenarios {
  with_cooperative(coordinator => {
    (ana, ines) = (new_member(coordinator, "ana"), new_inspector(coordinator, "ines"))
    (first, second) = (fixed_batch(ana, "lace", "A"), fixed_batch(ana, "lace", "B"))
    expect first.json_at("may_label") == "[]"
    expect ines.client.get("/queue/inspections").text_at("batches.0.id") == first.text_at("id")

    passed = inspect(ines, first, minors: 2)
    expect passed.text_at("status") == "passed" and passed.int_at("may_label.size") == 12
    expect ines.client.get("/queue/inspections").int_at("batches.size") == 1

    failed = inspect(ines, second, minors: 3)
    expect failed.text_at("status") == "failed" and failed.json_at("may_label") == "[]"
    expect sample_of(ines, fixed_batch(ana, "lace", "C")).size == 10
    expect sample_of(ines, fixed_batch(ana, "cables", "D")).size == 5
  })
}

test "only another person who is an inspector records faults, and only in the sample"
    with scenarios {
  with_cooperative(coordinator => {
    (ana, bo) = (admit(coordinator, "ana", true, true), new_member(coordinator, "bo"))
    ines = new_inspector(coordinator, "ines")
    batch = fixed_batch(ana, "lace", "A")
    expect inspect(ana, batch).text_at("error") == "own_work"
    expect inspect(bo, batch).text_at("error") == "not_an_inspector"

    expect ines.client.post("{path_of(batch)}/inspection", "\{}").status() == 400
    expect inspect_with(ines, batch, [fault_on("Z", "minor")]).text_at("error") == "not_sampled"
    expect inspect(ines, draft_by(ana, "lace", ["D"])).text_at("error") == "not_waiting"
  })
}

test "when two inspectors record the same batch, only one counts" with scenarios {
  with_cooperative(coordinator => {
    ana = new_member(coordinator, "ana")
    inspectors = [new_inspector(coordinator, "ines"), new_inspector(coordinator, "ivo")]
    batch = fixed_batch(ana, "lace", "A")
    replies =
      simulate(only: [], () => tasks.map_index(2, i => inspect(inspectors[i], batch, majors: i)))
    expect replies.map(reply => reply.status()).sorted() == [201, 409]
    kept = shown_to(ana, batch).body
    expect replies.any(reply => reply.body == kept)
  })
}

test "a self-labelling knitter is checked on every batch while one waits" with scenarios {
  with_cooperative(coordinator => {
    (ana, ines) = (new_member(coordinator, "ana"), new_inspector(coordinator, "ines"))
    for n in 0..5 {
      expect inspect(ines, fixed_batch(ana, "lace", "A{n}")).status() == 201
    }

    var statuses = Set<Text>()
    for n in 0..30 {
      batch = fixed_batch(ana, "lace", "B{n}")
      statuses.add(batch.text_at("status"))
      if batch.text_at("status") == "self_labelled" {
        expect batch.int_at("may_label.size") == 12 and batch.json_at("draw.sample") == "[]"
      } else {
        behind = fixed_batch(ana, "lace", "C{n}")
        expect behind.text_at("status") == "awaiting_inspection"
        expect inspect(ines, batch).status() == 201 and inspect(ines, behind).status() == 201
      }
    }

    expect statuses.size == 2
  })
}

test "findings may take 256 KiB, and longer ones leave the batch waiting" with scenarios {
  with_cooperative(coordinator => {
    ines = new_inspector(coordinator, "ines").client
    batch = fixed_batch(new_member(coordinator, "ana"), "lace", "A")
    path = path_of(batch)
    fault = json.object()
      .put("garment", ines.get(path).text_at("draw.sample.0"))
      .put("severity", "minor")
      .put("note", "n".repeat(2_000))
      .finish()
    longest = findings_of(List.filled(127, fault)).pad_end(256 * 1_024)

    expect ines.post("{path}/inspection", "{longest} ").status() == 413
    expect ines.get(path).text_at("status") == "awaiting_inspection"
    expect ines.post("{path}/inspection", longest).int_at("inspection.faults.size") == 127
  })
}

fn expect_held_up_by(refusal: scenarios.Reply, next: scenarios.Reply) {
  expect refusal.status() == 409 and refusal.text_at("error") == "earlier_batch_waiting"
  expect refusal.text_at("message").contains(next.text_at("id"))
}

test "a knitter can't have her bad batch inspected ahead of her good ones" with scenarios {
  with_cooperative(coordinator => {
    (ana, ines) = (new_member(coordinator, "ana"), new_inspector(coordinator, "ines"))
    batches = List.filled_by(9, n => fixed_batch(ana, "lace", "B{n}", size: 20))
    expect_held_up_by(inspect(ines, batches[8], majors: 1), batches[0])
    report = lace_report(ana)
    expect report.int_at("standing.batches_waiting") == 9 and report.json_at("evidence") == "[]"

    for batch in batches[..8] { expect inspect(ines, batch).status() == 201 }
    expect inspect(ines, batches[8], majors: 1).status() == 201
    expect lace_standing(ana) == ("tightened", 0)
  })
}

test "a batch's turn comes from its first fixing, and not from its declaration" with scenarios {
  with_cooperative(coordinator => {
    (ana, ines) = (new_member(coordinator, "ana"), new_inspector(coordinator, "ines"))
    drafts = ["X", "Y", "Z"].map(tag => draft_by(ana, "lace", [tag]))
    (z, y) = (fixing_by(ana, drafts[2]), fixing_by(ana, drafts[1]))
    expect fixing_by(ana, z).body == z.body

    expect queued_ids(ines) == [drafts[2].text_at("id"), drafts[1].text_at("id")]
    expect_held_up_by(inspect(ines, y), z)
    expect inspect(ines, z).status() == 201 and inspect(ines, y).status() == 201
  })
}

test "other knitters, other techniques and open appeals hold nothing up" with scenarios {
  with_cooperative(coordinator => {
    (ana, bea) = (new_member(coordinator, "ana"), new_member(coordinator, "bea"))
    (ines, ivo) = (new_inspector(coordinator, "ines"), new_inspector(coordinator, "ivo"))
    (l1, l2) = (fixed_batch(ana, "lace", "L1"), fixed_batch(bea, "lace", "L2"))
    (c1, l3) = (fixed_batch(ana, "cables", "C1"), fixed_batch(ana, "lace", "L3"))
    expect inspect(ines, c1).status() == 201 and inspect(ines, l2).status() == 201

    expect inspect(ines, l1, majors: 1).status() == 201 and appeal_by(ana, l1).status() == 201
    expect inspect(ines, l3).status() == 201
    expect ruling_by(ivo, l1, dismiss_first).status() == 201
    expect lace_standing(ana) == ("normal", 2)
  })
}

test "an inspection that has something else wrong with it is told that first" with scenarios {
  with_cooperative(coordinator => {
    (ana, ines) = (admit(coordinator, "ana", true, true), new_inspector(coordinator, "ines"))
    (_, second) = (fixed_batch(ana, "lace", "A"), fixed_batch(ana, "lace", "B"))
    expect inspect(ana, second).text_at("error") == "own_work"
    expect inspect_with(ines, second, [fault_on("Z", "minor")]).text_at("error") == "not_sampled"
  })
}

test "batches that are fixed at once, and inspected at once, count as the queue had them"
    with scenarios {
  with_cooperative(coordinator => {
    (ana, ines) = (new_member(coordinator, "ana"), new_inspector(coordinator, "ines"))
    simulate(only: [], () => {
      batches = tasks.map_index(3, n => fixed_batch(ana, "lace", "B{n}"))
      queue = queued_ids(ines)
      replies = tasks.map_index(3, n => inspect(ines, batches[2 - n]))
      accepted = replies.count(reply => reply.status() == 201)
      expect accepted >= 1 and replies.count(reply => reply.status() == 409) == 3 - accepted

      report = lace_report(ana)
      counted = List.filled_by(accepted, at => report.text_at("evidence.{at}.batch")).reversed()
      expect counted + queued_ids(ines) == queue
    })
  })
}
