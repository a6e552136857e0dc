import tasks
import server/scenarios
import ./scenes {
  admit, declaration, fixed_batch, inspect, new_inspector, new_member, with_cooperative,
}

test "a good batch gets the label, and a failed one tightens the next sample" with scenarios {
  with_cooperative(coordinator => {
    (ana, ines) = (new_member(coordinator, "ana"), new_inspector(coordinator, "ines"))
    (first, second) = (fixed_batch(ana, "lace", "A"), fixed_batch(ana, "lace", "B"))
    expect first.json_at("may_label") == "[]"
    expect ines.client.get("/queue/inspections").text_at("batches.0.id") == first.text_at("id")

    passed = inspect(ines, first, minors: 2)
    expect passed.text_at("status") == "passed" and passed.int_at("may_label.size") == 12
    expect ines.client.get("/queue/inspections").int_at("batches.size") == 1

    failed = inspect(ines, second, minors: 3)
    expect failed.text_at("status") == "failed" and failed.json_at("may_label") == "[]"
    expect fixed_batch(ana, "lace", "C").int_at("draw.sample.size") == 10
    expect fixed_batch(ana, "cables", "D").int_at("draw.sample.size") == 5
  })
}

test "only another person who is an inspector records faults, and only in the sample"
    with scenarios {
  with_cooperative(coordinator => {
    (ana, bo) = (admit(coordinator, "ana", true, true), new_member(coordinator, "bo"))
    ines = new_inspector(coordinator, "ines")
    batch = fixed_batch(ana, "lace", "A")
    expect inspect(ana, batch).text_at("error") == "own_work"
    expect inspect(bo, batch).text_at("error") == "not_an_inspector"

    path = "/batches/{batch.text_at("id")}/inspection"
    expect ines.client.post(path, "\{}").status() == 400
    expect ines.client.post(path, `{"faults":[{"garment":"Z","severity":"minor"}]}`)
        .text_at("error")
      == "not_sampled"

    draft = ana.client.post("/batches", declaration("lace", ["D"])).text_at("id")
    expect ines.client.post("/batches/{draft}/inspection", `{"faults":[]}`).text_at("error")
      == "not_waiting"
  })
}

test "when two inspectors record the same batch, only one counts" with scenarios {
  with_cooperative(coordinator => {
    ana = new_member(coordinator, "ana")
    inspectors = [new_inspector(coordinator, "ines"), new_inspector(coordinator, "ivo")]
    batch = fixed_batch(ana, "lace", "A")
    replies =
      simulate(only: [], () => tasks.map_index(2, i => inspect(inspectors[i], batch, majors: i)))
    expect replies.map(reply => reply.status()).sorted() == [201, 409]
    kept = ana.client.get("/batches/{batch.text_at("id")}").body
    expect replies.any(reply => reply.body == kept)
  })
}

test "a self-labelling knitter is checked on every batch while one waits" with scenarios {
  with_cooperative(coordinator => {
    (ana, ines) = (new_member(coordinator, "ana"), new_inspector(coordinator, "ines"))
    for n in 0..5 {
      expect inspect(ines, fixed_batch(ana, "lace", "A{n}")).status() == 201
    }

    var statuses = Set<Text>()
    for n in 0..30 {
      batch = fixed_batch(ana, "lace", "B{n}")
      statuses.add(batch.text_at("status"))
      if batch.text_at("status") == "self_labelled" {
        expect batch.int_at("may_label.size") == 12
      } else {
        behind = fixed_batch(ana, "lace", "C{n}")
        expect behind.text_at("status") == "awaiting_inspection"
        expect inspect(ines, batch).status() == 201 and inspect(ines, behind).status() == 201
      }
    }

    expect statuses.size == 2
  })
}

test "findings may take 256 KiB, and longer ones leave the batch waiting" with scenarios {
  with_cooperative(coordinator => {
    ines = new_inspector(coordinator, "ines").client
    batch = fixed_batch(new_member(coordinator, "ana"), "lace", "A")
    path = "/batches/{batch.text_at("id")}"
    fault = json.object()
      .put("garment", batch.text_at("draw.sample.0"))
      .put("severity", "minor")
      .put("note", "n".repeat(2_000))
      .finish()
    longest = "\{\"faults\":[{List.filled(127, fault).join(",")}]}".pad_end(256 * 1_024)

    expect ines.post("{path}/inspection", "{longest} ").status() == 413
    expect ines.get(path).text_at("status") == "awaiting_inspection"
    expect ines.post("{path}/inspection", longest).int_at("inspection.faults.size") == 127
  })
}
