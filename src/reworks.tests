import server/scenarios { kill, move_clock, start }
import ./scenes {
  admit, appeal_by, declaration, dismiss_first, ruling_by, fixed_batch, inspect, new_inspector,
  new_member, Person, present, queued_ids, with_cooperative,
}

// The tags from `prefix`-1 to `prefix`-`last`.
fn numbered(prefix: Str, last: Size) -> List<Text> { List.filled_by(last, n => "{prefix}-{n + 1}") }

fn fixed_lace(knitter: Person, prefix: Str, size: Size = 5) -> scenarios.Reply {
  draft = knitter.client.post("/batches", declaration("lace", numbered(prefix, size)))
  knitter.client.post("/batches/{draft.text_at("id")}/fix", "")
}

fn refusal(reply: scenarios.Reply) -> (Int, Text) { (reply.status(), reply.text_at("error")) }

fn shown_to(person: Person, batch: scenarios.Reply) -> scenarios.Reply {
  person.client.get("/batches/{batch.text_at("id")}")
}

data Cast { ana: Person, ines: Person, ivo: Person }

fn with_cast(scene: fn(Cast)) {
  with_cooperative(coordinator => {
    scene(Cast {
      ana: new_member(coordinator, "ana"),
      ines: new_inspector(coordinator, "ines"),
      ivo: new_inspector(coordinator, "ivo"),
    })
  })
}

test "only an inspected batch can be reworked" with scenarios {
  with_cast(Cast { ana, ines, .. } => {
    draft = ana.client.post("/batches", declaration("lace", ["D-1"]))
    expect draft.json_at("reworks") == "[]"
    expect refusal(present(ana, draft, ["D-1"])) == (409, "not_inspected")

    // Five good batches earn her the right to label the next, unless it's picked for a check.
    for n in 0..50 {
      batch = fixed_lace(ana, "B{n}")
      expect refusal(present(ana, batch, ["Z-1"])) == (409, "not_inspected")
      expect refusal(present(ana, batch, ["B{n}-1"])) == (409, "not_inspected")
      if batch.text_at("status") == "self_labelled" { return }
      expect inspect(ines, batch).status() == 201
    }

    panic("no batch was self-labelled")
  })
}

test "a rework is of different garments of the batch, and one waits at a time" with scenarios {
  with_cast(Cast { ana, ines, .. } => {
    batch = inspect(ines, fixed_lace(ana, "F"), majors: 1)
    expect present(ana, batch, []).status() == 400
    expect present(ana, batch, ["F-1", "F-1"]).status() == 400
    expect refusal(present(ana, batch, ["Z-1"])) == (400, "not_in_batch")

    presented = present(ana, batch, ["F-1"])
    expect presented.status() == 201
    expect refusal(present(ana, batch, ["F-2"])) == (409, "rework_waiting")
    expect refusal(present(ana, batch, ["Z-1"])) == (409, "rework_waiting")
    expect shown_to(ana, batch).body == presented.body and presented.int_at("reworks.size") == 1
  })
}

test "a rework is shown as it was presented" with scenarios {
  with_cast(Cast { ana, ines, .. } => {
    path = "/batches/{inspect(ines, fixed_lace(ana, "A"), majors: 1).text_at("id")}/reworks"
    too_long = json.object().put("garments", numbered("A", 1)).put("note", "n".repeat(2_001))
    expect ana.client.post(path, too_long.finish()).status() == 400

    presented = ana.client.post(path, `{"garments":["A-4","A-2"],"note":"Darned"}`)
    expect presented.json_at("reworks.0").replace(presented.text_at("reworks.0.at"), "T")
      == `{"number":1,"at":"T","garments":["A-4","A-2"],"note":"Darned","status":"waiting"}`
  })
}

test "reworks queue as they were accepted, whatever the clock says" with scenarios {
  with_cast(Cast { ana, ines, .. } => {
    batches = List.filled_by(3, n => inspect(ines, fixed_lace(ana, "B{n}"), majors: 1))
    for n in [1, 2, 0] {
      expect present(ana, batches[n], ["B{n}-1"]).status() == 201
      move_clock(-1h)
      kill()
      start([])
    }

    ids = batches.map(batch => batch.text_at("id"))
    expect queued_ids(ines, "reworks") == [ids[1], ids[2], ids[0]] and queued_ids(ines).is_empty()

    first = ines.client.get("/queue/reworks?limit=2")
    expect first.int_at("batches.size") == 2 and first.text_at("batches.0.knitter_name") == "ana"
    rest = ines.client.get("/queue/reworks?limit=2&from={first.text_at("next")}")
    expect rest.text_at("batches.0.id") == ids[0] and rest.json_at("next") == "null"
  })
}

test "only its knitter presents, while a member, and only another inspector rechecks"
    with scenarios {
  with_cooperative(coordinator => {
    (ana, bea) = (admit(coordinator, "ana", true, true), new_member(coordinator, "bea"))
    ines = new_inspector(coordinator, "ines")
    (batch, all) = (inspect(ines, fixed_lace(ana, "G"), majors: 1), numbered("G", 5))
    expect present(bea, batch, all).status() == 404
    expect refusal(present(ines, batch, all)) == (403, "not_yours")
    expect present(ana, batch, all).status() == 201
    expect refusal(bea.client.get("/queue/reworks")) == (403, "not_an_inspector")

    expect coordinator.put("/people/{ana.id}/roles", scenes.roles_json(false, true)).status() == 200
    expect refusal(present(ana, batch, ["G-2"])) == (403, "not_a_member")
  })
}

test "a ruling that labels a garment of a waiting rework cancels it" with scenarios {
  with_cast(Cast { ana, ines, ivo } => {
    batch = inspect(ines, fixed_lace(ana, "A"), majors: 1)
    expect appeal_by(ana, batch).status() == 201 and present(ana, batch, ["A-2"]).status() == 201

    ruled = ruling_by(ivo, batch, dismiss_first)
    expect ruled.int_at("may_label.size") == 5 and ruled.text_at("reworks.0.status") == "cancelled"
    expect shown_to(ana, batch).body == ruled.body and queued_ids(ines, "reworks").is_empty()
    expect refusal(present(ana, batch, ["A-2"])) == (409, "already_labelled")
    expect refusal(present(ana, batch, ["A-2", "Z-1"])) == (400, "not_in_batch")
  })
}

test "an upheld appeal that labels nothing leaves a rework waiting" with scenarios {
  with_cast(Cast { ana, ines, ivo } => {
    batch = inspect(ines, fixed_lace(ana, "A"), majors: 2)
    expect present(ana, batch, ["A-2"]).status() == 201 and appeal_by(ana, batch).status() == 201
    expect ruling_by(ivo, batch, dismiss_first).text_at("reworks.0.status") == "waiting"
    expect queued_ids(ines, "reworks") == [batch.text_at("id")]
  })
}
