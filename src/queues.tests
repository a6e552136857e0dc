import server/scenarios
import ./scenes {
  appeal_by, Cast, fixed_batch, inspect, listed_ids, new_inspector, new_member, Person, shown_to,
  with_cast, with_cooperative,
}

test "a queue's entry is the batch and its knitter's name" with scenarios {
  with_cooperative(coordinator => {
    (ana, bea) = (new_member(coordinator, "ana"), new_member(coordinator, "bea"))
    ines = new_inspector(coordinator, "ines")
    appealed = appeal_by(ana, inspect(ines, fixed_batch(ana, "lace", "A"), majors: 1))
    waiting = shown_to(ines, fixed_batch(bea, "lace", "B"))
    for (queue, batch, name) in [("appeals", appealed, "ana"), ("inspections", waiting, "bea")] {
      entry = "{batch.body.trim().trim_suffix("}")},\"knitter_name\":\"{name}\"}"
      expect ines.client.get("/queue/{queue}").body.trim()
        == "\{\"batches\":[{entry}],\"next\":null}"
    }
  })
}

// With two to a page, this list has just these three batches, in this order.
fn expect_pages(reader: Person, path: Str, batches: [scenarios.Reply; 3]) {
  ids = batches.map(batch => batch.text_at("id"))
  first = reader.client.get("{path}?limit=2")
  second = reader.client.get("{path}?limit=2&from={first.text_at("next")}")
  expect listed_ids(first) == ids[..2] and listed_ids(second) == ids[2..]
  expect second.json_at("next") == "null"
  for limit in [0, 201] {
    expect reader.client.get("{path}?limit={limit}").status() == 400
  }
}

test "a knitter's batches are paged from the newest, and the queues from the oldest"
    with scenarios {
  with_cast(Cast { ana, ines, ivo, .. } => {
    [p, q, r] =
      ["P", "Q", "R"].map(prefix => fixed_batch(ana, "lace", prefix)) else panic("three are fixed")
    expect_pages(ana, "/batches", [r, q, p])
    expect_pages(ines, "/queue/inspections", [p, q, r])

    for batch in [p, q, r] {
      expect inspect(ines, batch, majors: 1).text_at("status") == "failed"
    }

    for batch in [q, r, p] {
      expect appeal_by(ana, batch).status() == 201
      scenarios.wait(1s)
    }

    expect_pages(ivo, "/queue/appeals", [q, r, p])
  })
}
