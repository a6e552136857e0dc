// Tests of the whole server. They find each route by themselves, including any that's added.
import json
import server/access_test { Customer }
import server/request_search
import server/scenarios
import ./scenes {
  appeal_by, declaration, dismiss_first, draft_by, findings_of, fixed_batch, give_roles, inspect,
  log_in, new_inspector, password_change, path_of, present, proposal_by, ruling_by, sign_up,
  take_out, undrawn, vote_by, with_server,
}
import ./thresholds { starting_thresholds }

// The customers that the server keeps apart are its knitters.
fn set_up_knitter(name: Str) -> Customer {
  expect password_change(sign_up(name).client, "{name} password", "{name} password").status() == 200
  (coordinator, knitter) = (log_in("coordinator").client, log_in(name))
  give_roles(coordinator, knitter, true, false)
  expect coordinator.put("/techniques/lace", `{"name":"Lace"}`).status() == 200
  (inspector, prefix) = (new_inspector(coordinator, "inspector-{name[..1]}"), name.upper_ascii())
  judge = new_inspector(coordinator, "judge-{name[..1]}")

  // These are inspected whole, so that their faults are in the sample of a replay too.
  failed = List.filled_by(
    3,
    n => inspect(inspector, fixed_batch(knitter, "lace", "{prefix}F{n}", size: 2), majors: 1),
  )
  for batch in failed[..2] { expect appeal_by(knitter, batch).status() == 201 }
  expect ruling_by(judge, failed[0], dismiss_first).status() == 201
  for n in 1..3 {
    tag = "{prefix}F{n}-1"
    expect present(knitter, failed[n], [tag]).status() == 201
    hole = json.object().put("garment", tag).put("severity", "major").put("note", "A hole").finish()
    path = "{path_of(failed[n])}/reworks/1/recheck"
    expect inspector.client.post(path, findings_of([hole])).status() == 201
  }

  expect present(knitter, failed[1], ["{prefix}F1-1", "{prefix}F1-2"]).status() == 201
  waiting = fixed_batch(knitter, "lace", "{prefix}2")
  expect waiting.status() == 200
  expect take_out(knitter, waiting, undrawn(inspector, waiting)[0]).status() == 200
  draft = draft_by(knitter, "lace", [prefix])
  expect knitter.client.put(path_of(draft), declaration("lace", [prefix])).status() == 200
  expect vote_by(knitter, proposal_by(knitter, starting_thresholds), true).status() == 200
  expect proposal_by(knitter, starting_thresholds).status() == 201
  spare = log_in(name).client
  Customer {
    people: [knitter.client],
    leavers: [(spare, spare.new_request("POST", "/logout", ""))],
    staff: [coordinator, inspector.client, judge.client],
    staff_only: [
      "/people/*", "/techniques/:code", "/queue/*", "/batches/:id/inspection",
      "/batches/:id/ruling", "/batches/:id/reworks/:number/recheck",
    ],
  }
}

test "each route keeps knitters apart" with scenarios {
  set_time_limit(5m)
  access_test.run(with_server, set_up_knitter, [
    :shared("/techniques"),
    :shared("/thresholds"),
    :shared("/proposals/*"),
  ])
}

// This sends thousands of generated requests, and fails if one breaks a rule in state.stet, causes
// a panic or gets a 500.
test "no sequence of requests breaks a rule" (seed: request_search.Seed) with scenarios {
  set_time_limit(5m)
  request_search.run(with_server, seed, set_up_knitter)
}
