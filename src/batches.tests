import clock { FakeRandom }
import tasks
import server/saved_state
import server/scenarios { kill, start }
import ./batch { Tag }
import ./inspection { Inspection }
import ./scenes {
  declaration, new_inspector, new_member, roles_json, sign_up, tags, with_cooperative,
}
import ./thresholds { starting_thresholds, Thresholds }

test "a member declares, amends and withdraws a draft" with scenarios {
  with_cooperative(coordinator => {
    ana = new_member(coordinator, "ana").client
    id = ana.post("/batches", declaration("lace", ["A-1"])).text_at("id")
    expect ana.put("/batches/{id}", declaration("cables", ["A-1", "A-2"])).status() == 200
    expect ana.get("/batches/{id}").text_at("technique") == "cables"
    expect ana.get("/batches").json_at("batches.0.garments") == `["A-1","A-2"]`
    expect ana.delete("/batches/{id}").status() == 204
    expect ana.get("/batches/{id}").status() == 404
  })
}

test "a declaration needs a listed technique, and tags that each name one garment" with scenarios {
  with_cooperative(coordinator => {
    (ana, bo) = (new_member(coordinator, "ana").client, new_member(coordinator, "bo").client)
    expect ana.post("/batches", declaration("felt", ["A"])).text_at("error") == "unknown_technique"
    for garments in [tags("A", 0), tags("A", 501), tags("a", 1), tags("A", 1) + tags("A", 1)] {
      expect ana.post("/batches", declaration("lace", garments)).status() == 400
    }

    expect ana.post("/batches", declaration("lace", tags("A", 500))).status() == 201
    expect ana.post("/batches", declaration("cables", ["A-7"])).text_at("error") == "tag_in_use"
    expect bo.post("/batches", declaration("cables", ["A-7"])).status() == 201
  })
}

test "only members declare, and only inspectors see another's batches" with scenarios {
  with_cooperative(coordinator => {
    (ana, bo) = (new_member(coordinator, "ana"), new_member(coordinator, "bo"))
    ines = new_inspector(coordinator, "ines")
    lace = declaration("lace", ["A"])
    for outsider in [sign_up("eve"), ines] {
      expect outsider.client.post("/batches", lace).status() == 403
    }

    id = ana.client.post("/batches", lace).text_at("id")
    for path in ["/batches/{id}", "/batches?knitter={ana.id}"] {
      expect [bo.client, coordinator].all(client => client.get(path).status() == 404)
      expect ines.client.get(path).contains(id)
    }

    expect ines.client.put("/batches/{id}", lace).status() == 403
    expect ines.client.delete("/batches/{id}").status() == 403
    _ = coordinator.put("/people/{ines.id}/roles", roles_json(false, false))
    expect ines.client.get("/batches/{id}").status() == 404
  })
}

test "a sample is drawn when the batch is fixed, and then nothing changes it" with scenarios {
  with_cooperative(coordinator => {
    ana = new_member(coordinator, "ana").client
    draft = ana.post("/batches", declaration("lace", tags("A", 50)))
    expect draft.text_at("status") == "draft" and draft.json_at("draw") == "null"

    path = "/batches/{draft.text_at("id")}"
    fixed = ana.post("{path}/fix", "")
    expect fixed.text_at("status") == "awaiting_inspection"
      and fixed.int_at("draw.sample.size") == 5
    expect ana.put(path, declaration("lace", ["A-0"])).text_at("error") == "fixed"
    expect ana.delete(path).text_at("error") == "fixed"
    expect ana.post("/batches", declaration("lace", tags("A", 50))).text_at("error") == "tag_in_use"

    kill()
    start([])
    expect ana.post("{path}/fix", "").body == fixed.body and ana.get(path).body == fixed.body
  })
}

// Draws 200 times from one batch of a self-labelling knitter, while the system's random numbers
// come from `seed`. Returns the places of each sample's garments, so that batches can be compared.
fn many_draws(
  seed: u64,
  knitter: Str,
  technique: Str,
  prefix: Str,
  now: Moment,
) -> List<List<Int>> {
  var state = State {}
  dossier = access.writer_for(state, saved_state.fake_tx(knitter, now)).open(knitter)
  Thresholds { pass_mark, runs, .. } = starting_thresholds
  good = Inspection {
    batch: "1",
    inspector: "ines",
    at: now,
    sampled: 5,
    faults: [],
    pass_mark,
    runs,
  }

  for _ in 0..5 { _ = history.append(edit state, dossier, technique, good) }

  batch = Batch { technique, garments: List.filled_by<Tag>(50, n => "{prefix}-{n}") }
  with Random = FakeRandom { seed } {
    List.filled_by(200, _ => {
      new_draw(state, dossier, batch, now).sample.filter_map(tag => batch.garments.find(tag))
    })
  }
}

test "nothing that a knitter knows tells whether a check is coming, or of which garments" {
  draws = many_draws(1, "ana", "lace", "A", Moment.epoch())
  checks = draws.filter(sample => not sample.is_empty())
  expect 30 <= checks.size <= 70 and Set.of(checks).size == checks.size

  expect many_draws(1, "bo", "cables", "B", Moment.epoch() + 1h) == draws
  expect many_draws(2, "ana", "lace", "A", Moment.epoch()) != draws
}

test "whatever fails, everyone who is shown a sample is shown the same one" with scenarios {
  with_cooperative(coordinator => {
    ana = new_member(coordinator, "ana").client
    path = "/batches/{ana.post("/batches", declaration("lace", tags("A", 50))).text_at("id")}"
    replies = simulate(() => tasks.map_index(3, _ => ana.post("{path}/fix", "")))

    final = ana.post("{path}/fix", "").json_at("draw")
    for reply in replies {
      if reply.end is :status(200) { expect reply.json_at("draw") == final }
    }
  })
}

test "an amendment that races with fixing is either sampled or refused" with scenarios {
  with_cooperative(coordinator => {
    ana = new_member(coordinator, "ana").client
    path = "/batches/{ana.post("/batches", declaration("lace", ["OLD"])).text_at("id")}"
    (fixed, amended) = simulate(only: [], () => {
      tasks.all(() => ana.post("{path}/fix", ""), () => ana.put(path, declaration("lace", ["NEW"])))
    })

    expect amended.status() is 200 | 409
    kept = if amended.status() == 200 { `["NEW"]` } else { `["OLD"]` }
    expect fixed.json_at("draw.sample") == kept and ana.get(path).json_at("garments") == kept
  })
}
