// That only a knitter and the inspectors learn anything of that knitter's work, and that the
// knitter doesn't learn their sample too soon.
import server/http
import server/scenarios { anonymous, kill, Reply, start }
import server/two_worlds
import ./old_replies
import ./scenes {
  admit, appeal_by, batch_with_spares, Cast, declaration, dismiss_first, draft_by, fault_on,
  findings_of, fixed_batch, fixing_by, give_roles, inspect, inspect_with, log_in, new_inspector,
  new_member, password_change, path_of, present, recheck, refusal, ruling_by, sample_of, shown_to,
  tags_at, take_out, undrawn, with_cast, with_cooperative, with_server,
}

// ## Who sees a knitter's work

type Secret =
  | draft
  | tag
  | fixing
  | taking_out
  | failed_inspection
  | verdict
  | appeal
  | ruling
  | rework
  | recheck

// Ana's secret is there in only one of two worlds. The others then try every route, and the test
// fails if they're sent anything different.
test "nobody but Ana and today's inspectors can tell anything of her batches" with scenarios {
  set_time_limit(5m)
  secret = each(Secret.all)
  two_worlds.run(with_server, worlds => {
    coordinator = log_in("coordinator").client
    expect coordinator.put("/techniques/lace", `{"name":"Lace"}`).status() == 200
    (ana, bo) = (new_member(coordinator, "ana"), new_member(coordinator, "bo"))
    (ines, former) = (new_inspector(coordinator, "ines"), new_inspector(coordinator, "former"))

    // The former inspector failed two of Ana's batches, and one of those is under appeal and
    // waits for a recheck.
    (failed, appealed) = (
      inspect(former, fixed_batch(ana, "lace", "A"), majors: 1),
      inspect(former, fixed_batch(ana, "lace", "B"), majors: 1),
    )
    expect appeal_by(ana, appealed).status() == 201
    expect present(ana, appealed, ["B-1"]).status() == 201
    give_roles(coordinator, former, true, false)
    waiting = fixed_batch(ana, "lace", "C")
    spare = undrawn(ines, waiting)[0]
    draft = path_of(draft_by(ana, "lace", ["D"]))

    (owner, outsiders) = (ana.client, [bo.client, former.client, coordinator, anonymous()])
    hidden = match secret {
      :draft => worlds.secretly(owner, outsiders, () => owner.post("/batches", declaration("lace", [
        "SECRET",
      ])))
      :tag =>
        worlds.secretly(owner, outsiders, () => owner.put(draft, declaration("lace", ["SECRET"])))
      :fixing => worlds.secretly(owner, outsiders, () => owner.post("{draft}/fix", ""))
      :taking_out => worlds.secretly(owner, outsiders, () => take_out(ana, waiting, spare))
      :failed_inspection =>
        worlds.secretly(owner, outsiders, () => inspect(ines, waiting, majors: 1))
      :verdict => worlds.secretly_either(
        owner,
        outsiders,
        () => inspect(ines, waiting, majors: 1),
        () => inspect(ines, waiting),
      )
      :appeal => worlds.secretly(owner, outsiders, () => appeal_by(ana, failed))
      :ruling => worlds.secretly(owner, outsiders, () => ruling_by(ines, appealed, dismiss_first))
      :rework => worlds.secretly(owner, outsiders, () => present(ana, failed, ["A-1"]))
      :recheck => worlds.secretly(owner, outsiders, () => recheck(ines, appealed, 1))
    }

    // Each write to that batch, with a body that would do, a guess at the tag and a try for Ana's
    // account.
    path = path_of(hidden)
    for outsider in outsiders {
      _ = outsider.put(path, declaration("lace", ["E"]))
      _ = outsider.post("{path}/fix", "")
      _ = outsider.delete("{path}/garments/{spare}")
      _ = outsider.post("{path}/inspection", `{"faults":[]}`)
      _ = outsider.post("{path}/appeal", `{"reason":"Please look again"}`)
      _ = outsider.post("{path}/ruling", dismiss_first)
      _ = outsider.post("{path}/reworks", `{"garments":["A-1"]}`)
      _ = outsider.post("{path}/reworks/1/recheck", `{"faults":[]}`)
      _ = outsider.delete(path)
      _ = outsider.post("/batches", declaration("lace", ["SECRET"]))
      _ = password_change(outsider, "ana password", "another long password")
    }

    // Bo's own sample and standing mustn't depend on Ana's work either.
    _ = fixed_batch(bo, "lace", "F")
    worlds.also_get(
      ["/batches", "/standings", "/standings/lace"].map(list => "{list}?knitter={ana.id}")
    )
  })
}

test "a former inspector can't see a batch again by repeating an idempotency key" with scenarios {
  with_cooperative(coordinator => {
    (ana, ines) = (new_member(coordinator, "ana"), new_inspector(coordinator, "ines"))
    path = "{path_of(fixed_batch(ana, "lace", "SECRET"))}/inspection"
    keyed = ines.client.with_header("idempotency-key", "first-try")
    recorded = keyed.post(path, `{"faults":[]}`)
    expect recorded.contains("SECRET") and keyed.post(path, `{"faults":[]}`).body == recorded.body

    give_roles(coordinator, ines, true, false)
    expect not keyed.post(path, `{"faults":[]}`).contains("SECRET")
  })
}

// ## Who sees a sample

test "a knitter sees her sample only once it has been inspected" with scenarios {
  with_cast(Cast { ana, ines, .. } => {
    (batch, x, _) = batch_with_spares(ana, ines)
    sample = sample_of(ines, batch)
    expect batch.json_at("draw.sample") == "null" and sample.size == 5
    expect take_out(ana, batch, x).json_at("draw.sample") == "null"
    expect refusal(take_out(ana, batch, sample[0])) == (409, "in_sample")
    for _ in 0..2 {
      fixed_again = fixing_by(ana, batch)
      expect fixed_again.json_at("draw.sample") == "null"
      expect shown_to(ana, batch).json_at("draw.sample") == "null"
      expect ana.client.get("/batches").json_at("batches.0.draw.sample") == "null"
      expect sample_of(ines, batch) == sample
      expect tags_at(ines.client.get("/queue/inspections"), "batches.0.draw.sample") == sample
      kill()
      start([])
    }

    expect inspect(ines, batch).status() == 201
    expect tags_at(shown_to(ana, batch), "draw.sample") == sample
  })
}

test "an inspector sees every waiting sample but her own" with scenarios {
  with_cast(Cast { coordinator, ana, bea, ines, .. } => {
    (batch, x, _) = batch_with_spares(ana, ines)
    give_roles(coordinator, ana, true, true)
    expect fixed_batch(bea, "lace", "B", size: 20).status() == 200

    queue = ana.client.get("/queue/inspections")
    expect queue.json_at("batches.0.draw.sample") == "null"
    expect queue.int_at("batches.1.draw.sample.size") == 5
    expect ana.client.get("/batches?knitter={ana.id}").json_at("batches.0.draw.sample") == "null"
    expect fixed_batch(ana, "lace", "C", size: 3).json_at("draw.sample") == "null"

    for tag in [sample_of(ines, batch)[0], x] {
      expect refusal(inspect_with(ana, batch, [fault_on(tag, "minor")])) == (403, "own_work")
    }
  })
}

test "a repeated idempotency key shows no sample, even if an earlier release stored one"
    with scenarios {
  with_cast(Cast { ana, ines, .. } => {
    (batch, x, _) = batch_with_spares(ana, ines)
    path = path_of(batch)
    for (method, target) in [("POST", "{path}/fix"), ("DELETE", "{path}/garments/{x}")] {
      keyed = ana.client.with_header("idempotency-key", method)
      (first, repeat) = (keyed.call(method, target, ""), keyed.call(method, target, ""))
      expect repeat.status() == 200 and repeat.header("x-already-done") == "1"
      expect repeat.body == first.body

      // That release sent a knitter what an inspector is sent now.
      stored = http.json(200, shown_to(ines, batch).body).as_repeat()
      expect old_replies.brought_up_to_date(stored).bytes() == first.bytes()
    }
  })
}

// This finds each route by itself, including any that's added.
test "no route but taking out tells a knitter which garments were drawn" with scenarios {
  is_inspector = each(false, true)
  with_cooperative(coordinator => {
    (ana, ines) =
      (admit(coordinator, "ana", true, is_inspector), new_inspector(coordinator, "ines"))
    batch = fixed_batch(ana, "lace", "TAG")
    (id, drawn, spare) = (batch.text_at("id"), sample_of(ines, batch)[0], undrawn(ines, batch)[0])
    for (method, pattern) in scenarios.served_routes() {
      if pattern is "/logout" | "/batches/:id/garments/:tag" { continue }

      // A drawn garment gets the same answers as any other, and no list has just some of the tags.
      replies = replies_naming(drawn, ana.client, method, pattern, id)
      expect replies == replies_naming(spare, ana.client, method, pattern, id)
      for reply in replies {
        expect not reply.replace(batch.json_at("garments"), "").contains("TAG")
      }
    }
  })
}

// Sends a route each kind of request that can name this garment of the batch.
fn replies_naming(
  tag: Str,
  client: scenarios.TestClient,
  method: Str,
  pattern: Str,
  id: Str,
) -> List<Text> {
  bodies: List<Text> = if method == "GET" {
    [""]
  } else {
    [
      declaration("lace", [tag]),
      findings_of([fault_on(tag, "minor")]),
      "\{\"garments\":[\"{tag}\"]}",
    ]
  }

  scenarios.fill_in_path(pattern, [id, tag, "lace", "1"])
    .flat_map(path => bodies.map(body => client.call(method, path, body).body))
}
