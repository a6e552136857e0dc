import server/scenarios
import ./scenes {
  appeal_by, fixed_batch, inspect, new_inspector, new_member, shown_to, with_cooperative,
}

test "a queue's entry is the batch and its knitter's name" with scenarios {
  with_cooperative(coordinator => {
    (ana, bea) = (new_member(coordinator, "ana"), new_member(coordinator, "bea"))
    ines = new_inspector(coordinator, "ines")
    appealed = appeal_by(ana, inspect(ines, fixed_batch(ana, "lace", "A"), majors: 1))
    waiting = shown_to(ines, fixed_batch(bea, "lace", "B"))
    for (queue, batch, name) in [("appeals", appealed, "ana"), ("inspections", waiting, "bea")] {
      entry = "{batch.body.trim().trim_suffix("}")},\"knitter_name\":\"{name}\"}"
      expect ines.client.get("/queue/{queue}").body.trim()
        == "\{\"batches\":[{entry}],\"next\":null}"
    }
  })
}
