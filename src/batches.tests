import clock { FakeRandom }
import tasks
import server/saved_state
import server/scenarios { kill, start }
import ./batch { Tag }
import ./inspection { Inspection }
import ./scenes {
  adopt, appeal_by, batch_with_spares, Cast, declaration, dismiss_first, draft_by, fault_on,
  fixed_batch, fixing_by, give_roles, inspect, inspect_with, labels, lace_report, new_inspector,
  new_member, path_of, Person, present, queued_ids, refusal, roles_json, ruling_by, sample_of,
  shown_to, sign_up, tags, tags_at, take_out, undrawn, with_cast, with_cooperative,
}
import ./thresholds { GarmentCount, starting_thresholds, Thresholds }

test "a member declares, amends and withdraws a draft" with scenarios {
  with_cooperative(coordinator => {
    ana = new_member(coordinator, "ana").client
    path = path_of(ana.post("/batches", declaration("lace", ["A-1"])))
    expect ana.put(path, declaration("cables", ["A-1", "A-2"])).status() == 200
    expect ana.get(path).text_at("technique") == "cables"
    expect ana.get("/batches").json_at("batches.0.garments") == `["A-1","A-2"]`
    expect ana.delete(path).status() == 204
    expect ana.get(path).status() == 404
  })
}

test "a declaration needs a listed technique, and tags that each name one garment" with scenarios {
  with_cooperative(coordinator => {
    (ana, bo) = (new_member(coordinator, "ana").client, new_member(coordinator, "bo").client)
    expect ana.post("/batches", declaration("felt", ["A"])).text_at("error") == "unknown_technique"
    for garments in [tags("A", 0), tags("A", 501), tags("a", 1), tags("A", 1) + tags("A", 1)] {
      expect ana.post("/batches", declaration("lace", garments)).status() == 400
    }

    expect ana.post("/batches", declaration("lace", tags("A", 500))).status() == 201
    expect ana.post("/batches", declaration("cables", ["A-7"])).text_at("error") == "tag_in_use"
    expect bo.post("/batches", declaration("cables", ["A-7"])).status() == 201
  })
}

test "amending or withdrawing a draft frees its tags" with scenarios {
  with_cast(Cast { ana, .. } => {
    first = draft_by(ana, "lace", ["A-1", "A-2"])
    expect refusal(draft_by(ana, "lace", ["A-2"])) == (409, "tag_in_use")
    expect ana.client.put(path_of(first), declaration("lace", ["A-1"])).status() == 200
    expect draft_by(ana, "lace", ["A-2"]).status() == 201

    amended_back = ana.client.put(path_of(first), declaration("lace", ["A-1", "A-2"]))
    expect refusal(amended_back) == (409, "tag_in_use")
    expect tags_at(shown_to(ana, first), "garments") == ["A-1"]

    expect ana.client.delete(path_of(first)).status() == 204
    expect draft_by(ana, "lace", ["A-1"]).status() == 201
  })
}

test "only members declare, and only inspectors see another's batches" with scenarios {
  with_cooperative(coordinator => {
    (ana, bo) = (new_member(coordinator, "ana"), new_member(coordinator, "bo"))
    ines = new_inspector(coordinator, "ines")
    lace = declaration("lace", ["A"])
    for outsider in [sign_up("eve"), ines] {
      expect outsider.client.post("/batches", lace).status() == 403
    }

    draft = ana.client.post("/batches", lace)
    for path in [path_of(draft), "/batches?knitter={ana.id}"] {
      expect [bo.client, coordinator].all(client => client.get(path).status() == 404)
      expect ines.client.get(path).contains(draft.text_at("id"))
    }

    expect ines.client.put(path_of(draft), lace).status() == 403
    expect ines.client.delete(path_of(draft)).status() == 403
    _ = coordinator.put("/people/{ines.id}/roles", roles_json(false, false))
    expect ines.client.get(path_of(draft)).status() == 404
  })
}

test "a sample is drawn when the batch is fixed, and then nothing changes it" with scenarios {
  with_cooperative(coordinator => {
    (ana, ines) = (new_member(coordinator, "ana").client, new_inspector(coordinator, "ines"))
    draft = ana.post("/batches", declaration("lace", tags("A", 50)))
    expect draft.text_at("status") == "draft" and draft.json_at("draw") == "null"

    path = path_of(draft)
    fixed = ana.post("{path}/fix", "")
    sample = sample_of(ines, fixed)
    expect fixed.text_at("status") == "awaiting_inspection" and sample.size == 5
    expect ana.put(path, declaration("lace", ["A-1"])).text_at("error") == "fixed"
    expect ana.delete(path).text_at("error") == "fixed"
    expect ana.post("/batches", declaration("lace", tags("A", 50))).text_at("error") == "tag_in_use"

    kill()
    start([])
    expect ana.post("{path}/fix", "").body == fixed.body and ana.get(path).body == fixed.body
    expect sample_of(ines, fixed) == sample
  })
}

test "an idempotency key repeats its first fixing, and fixes no other batch" with scenarios {
  with_cast(Cast { ana, ines, .. } => {
    keyed = Person { ..ana, client: ana.client.with_header("idempotency-key", "first") }
    first = fixing_by(keyed, draft_by(ana, "lace", tags("A", 20)))
    sample = sample_of(ines, first)
    expect inspect(ines, first).text_at("status") == "passed" and sample.size == 5

    repeat = fixing_by(keyed, first)
    expect repeat.body == first.body and repeat.text_at("status") == "awaiting_inspection"
    expect repeat.json_at("draw.sample") == "null"

    unkeyed = fixing_by(ana, first)
    expect unkeyed.text_at("status") == "passed" and tags_at(unkeyed, "draw.sample") == sample

    other = draft_by(ana, "lace", ["B-1"])
    expect refusal(fixing_by(keyed, other)) == (409, "key_reused")
    expect shown_to(ana, other).text_at("status") == "draft"
  })
}

// Draws 200 times from one batch of a self-labelling knitter, while the system's random numbers
// come from `seed`. Returns the places of each sample's garments, so that batches can be compared.
fn many_draws(
  seed: u64,
  knitter: Str,
  technique: Str,
  prefix: Str,
  now: Moment,
) -> List<List<Int>> {
  var state = State {}
  dossier = access.writer_for(state, saved_state.fake_tx(knitter, now)).open(knitter)
  Thresholds { pass_mark, runs, .. } = starting_thresholds
  good = Inspection {
    batch: "1",
    inspector: "ines",
    at: now,
    sampled: 5,
    faults: [],
    pass_mark,
    runs,
  }

  for _ in 0..5 { _ = history.append(edit state, dossier, technique, good) }

  batch = Batch { technique, garments: List.filled_by<Tag>(50, n => "{prefix}-{n}") }
  with Random = FakeRandom { seed } {
    List.filled_by(200, _ => {
      new_draw(state, dossier, batch, now).sample.filter_map(tag => batch.garments.find(tag))
    })
  }
}

test "nothing that a knitter knows tells whether a check is coming, or of which garments" {
  draws = many_draws(1, "ana", "lace", "A", Moment.epoch())
  checks = draws.filter(sample => not sample.is_empty())
  expect 30 <= checks.size <= 70 and Set.of(checks).size == checks.size

  expect many_draws(1, "bo", "cables", "B", Moment.epoch() + 1h) == draws
  expect many_draws(2, "ana", "lace", "A", Moment.epoch()) != draws
}

test "whatever fails, everyone who is shown a sample is shown the same one" with scenarios {
  with_cooperative(coordinator => {
    (ana, ines) = (new_member(coordinator, "ana").client, new_inspector(coordinator, "ines").client)
    path = path_of(ana.post("/batches", declaration("lace", tags("A", 50))))
    replies = simulate(() => tasks.map_index(3, _ => (ana.post("{path}/fix", ""), ines.get(path))))

    final = ana.post("{path}/fix", "").json_at("draw")
    for (fixed, seen) in replies {
      if fixed.end is :status(200) { expect fixed.json_at("draw") == final }
      if seen.end is :status(200)
          and (fixed.end is :status(200) or seen.json_at("draw") != "null") {
        expect seen.json_at("draw") == ines.get(path).json_at("draw")
      }
    }
  })
}

test "an amendment that races with fixing is either sampled or refused" with scenarios {
  with_cooperative(coordinator => {
    (ana, ines) = (new_member(coordinator, "ana").client, new_inspector(coordinator, "ines"))
    path = path_of(ana.post("/batches", declaration("lace", ["OLD"])))
    (fixed, amended) = simulate(only: [], () => {
      tasks.all(() => ana.post("{path}/fix", ""), () => ana.put(path, declaration("lace", ["NEW"])))
    })

    expect amended.status() is 200 | 409
    kept = if amended.status() == 200 { `["NEW"]` } else { `["OLD"]` }
    expect shown_to(ines, fixed).json_at("draw.sample") == kept
    expect ana.get(path).json_at("garments") == kept
  })
}

// ## Taking a garment out

fn all_but(gone: [Text]) -> List<Text> { tags("A", 20).filter(tag => not gone.has(tag)) }

test "garments that are taken out get no label, and their tags stay in use" with scenarios {
  with_cast(Cast { ana, bea, ines, .. } => {
    (batch, x, y) = batch_with_spares(ana, ines)
    sample = sample_of(ines, batch)
    expect take_out(ana, batch, y).status() == 200
    smaller = take_out(ana, batch, x)
    expect smaller.status() == 200 and tags_at(smaller, "taken_out") == [y, x]
    expect tags_at(smaller, "garments") == all_but([x, y])
    expect smaller.json_at("draw") == batch.json_at("draw") and sample_of(ines, batch) == sample

    kill()
    start([])
    expect shown_to(ana, batch).body == smaller.body

    passed = inspect(ines, batch)
    expect passed.text_at("status") == "passed" and labels(passed) == all_but([x, y])
    expect lace_report(ana).int_at("standing.good_run") == 1
    expect refusal(draft_by(ana, "lace", [x])) == (409, "tag_in_use")
    expect draft_by(bea, "lace", [x]).status() == 201
  })
}

test "no fault, rework or ruling reaches a garment that was taken out" with scenarios {
  with_cast(Cast { ana, ines, ivo, .. } => {
    (batch, x, _) = batch_with_spares(ana, ines)
    expect take_out(ana, batch, x).status() == 200
    expect refusal(inspect_with(ines, batch, [fault_on(x, "minor")])) == (400, "not_sampled")
    expect inspect(ines, batch, majors: 1).text_at("status") == "failed"
    expect refusal(present(ana, batch, [x])) == (400, "not_in_batch")
    expect appeal_by(ana, batch).status() == 201
    expect labels(ruling_by(ivo, batch, dismiss_first)) == all_but([x])
  })
}

test "only its knitter takes a garment out, once, and while a member" with scenarios {
  with_cast(Cast { coordinator, ana, bea, ines, .. } => {
    (batch, x, y) = batch_with_spares(ana, ines)
    for tag in [x, sample_of(ines, batch)[0], "Z-1", "no_tag"] {
      expect take_out(bea, batch, tag).status() == 404
      expect refusal(take_out(ines, batch, tag)) == (403, "not_yours")
    }

    for tag in ["Z-1", x.lower_ascii(), "A".repeat(33)] {
      expect take_out(ana, batch, tag).status() == 404
    }

    expect take_out(ana, batch, x).status() == 200
    expect take_out(ana, batch, x).status() == 404

    give_roles(coordinator, ana, false, false)
    expect refusal(take_out(ana, batch, y)) == (403, "not_a_member")
    expect tags_at(shown_to(ana, batch), "taken_out") == [x]
  })
}

fn expect_not_waiting(ana: Person, batch: scenarios.Reply, status: Str) {
  for tag in tags_at(batch, "garments") + ["Z-1", "no_tag"] {
    expect refusal(take_out(ana, batch, tag)) == (409, "not_waiting")
  }

  kept = shown_to(ana, batch)
  expect kept.text_at("status") == status and kept.json_at("taken_out") == "[]"
}

test "nothing is taken out of a batch that isn't waiting" with scenarios {
  with_cooperative(coordinator => {
    (ana, ines) = (new_member(coordinator, "ana"), new_inspector(coordinator, "ines"))
    expect_not_waiting(ana, draft_by(ana, "lace", ["D-1"]), "draft")
    expect_not_waiting(
      ana,
      inspect(ines, fixed_batch(ana, "lace", "F", size: 6), majors: 1),
      "failed",
    )

    // Eight good batches earn her the right to label the next, unless it's picked for a check.
    for n in 0..50 {
      batch = fixed_batch(ana, "lace", "B{n}", size: 6)
      if sample_of(ines, batch).is_empty() {
        return expect_not_waiting(ana, batch, "self_labelled")
      }

      expect_not_waiting(ana, inspect(ines, batch), "passed")
    }

    panic("no batch was self-labelled")
  })
}

fn with_smallest_batch(size: GarmentCount) -> Thresholds {
  var larger = starting_thresholds
  larger.sampling.smallest_batch = size
  larger
}

test "taking out stops at the smallest size in force, and a batch that's already smaller still counts"
    with scenarios {
  with_cast(Cast { ana, bea, ines, .. } => {
    (batch, x, y) = batch_with_spares(ana, ines)
    adopt([ana, bea], with_smallest_batch(19))
    expect take_out(ana, batch, x).status() == 200
    refused = take_out(ana, batch, y)
    expect refused.status() == 409 and refused.text_at("error") == "batch_too_small"
    drawn = take_out(ana, batch, sample_of(ines, batch)[0])
    expect drawn.status() == 409 and drawn.body == refused.body
    expect take_out(ana, batch, "Z-1").status() == 404
    expect tags_at(shown_to(ana, batch), "taken_out") == [x]

    adopt([ana, bea], with_smallest_batch(30))
    expect labels(inspect(ines, batch)) == all_but([x])
    expect lace_report(ana).int_at("standing.good_run") == 1
  })
}

test "a batch keeps its place in the queue" with scenarios {
  with_cast(Cast { ana, bea, ines, .. } => {
    (batch, x, _) = batch_with_spares(ana, ines)
    later = fixed_batch(bea, "lace", "B", size: 5)
    expect take_out(ana, batch, x).status() == 200
    expect queued_ids(ines) == [batch.text_at("id"), later.text_at("id")]
    queue = ines.client.get("/queue/inspections")
    expect queue.int_at("batches.0.garments.size") == 19
    expect tags_at(queue, "batches.0.taken_out") == [x]
  })
}

test "a knitter who tries to take everything out is left with the sample, still to be inspected"
    with scenarios {
  size = each(1, 5, 20)
  with_cooperative(coordinator => {
    (ana, ines) = (new_member(coordinator, "ana"), new_inspector(coordinator, "ines"))
    batch = fixed_batch(ana, "lace", "A", size)
    sample = sample_of(ines, batch)
    for tag in undrawn(ines, batch) { expect take_out(ana, batch, tag).status() == 200 }
    code = if size == 1 { "batch_too_small" } else { "in_sample" }
    for tag in sample { expect refusal(take_out(ana, batch, tag)) == (409, code) }

    kept = fixing_by(ana, batch)
    expect kept.json_at("draw") == batch.json_at("draw") and sample_of(ines, batch) == sample
    expect tags_at(kept, "garments").sorted() == sample.sorted()
    expect kept.text_at("status") == "awaiting_inspection" and labels(kept).is_empty()
    expect inspect(ines, batch, majors: 1).text_at("status") == "failed"
  })
}

test "garments that are taken out at once each leave once" with scenarios {
  with_cast(Cast { ana, ines, .. } => {
    (batch, x, y) = batch_with_spares(ana, ines)
    replies = simulate(only: [], () => tasks.map([x, y, x], tag => take_out(ana, batch, tag)))
    expect replies.map(reply => reply.status()).sorted() == [200, 200, 404]

    kept = shown_to(ana, batch)
    expect tags_at(kept, "taken_out").sorted() == [x, y].sorted()
    expect tags_at(kept, "garments") == all_but([x, y])
  })
}

test "a garment that's taken out during its batch's inspection either leaves or gets the label"
    with scenarios {
  with_cast(Cast { ana, ines, .. } => {
    (batch, x, _) = batch_with_spares(ana, ines)
    (taken, passed) = simulate(only: [], () => {
      tasks.all(() => take_out(ana, batch, x), () => inspect(ines, batch))
    })

    expect shown_to(ana, batch).body == passed.body
    if taken.status() == 200 {
      expect labels(passed) == all_but([x]) and tags_at(passed, "taken_out") == [x]
    } else {
      expect refusal(taken) == (409, "not_waiting") and labels(passed) == tags("A", 20)
    }
  })
}
