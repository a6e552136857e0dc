// Tests of the whole server. They find each route by themselves, including any that's added.
import server/access_test { Customer }
import server/request_search
import server/scenarios
import ./scenes {
  declaration, fixed_batch, inspect, log_in, new_inspector, roles_json, sign_up, with_server,
}

// The customers that the server keeps apart are its knitters.
fn set_up_knitter(name: Str) -> Customer {
  (coordinator, knitter) = (log_in("coordinator").client, sign_up(name))
  expect coordinator.put("/people/{knitter.id}/roles", roles_json(true, false)).status() == 200
  expect coordinator.put("/techniques/lace", `{"name":"Lace"}`).status() == 200
  (inspector, prefix) = (new_inspector(coordinator, "inspector-{name[..1]}"), name.upper_ascii())
  expect inspect(inspector, fixed_batch(knitter, "lace", "{prefix}1"), majors: 1).status() == 201
  expect fixed_batch(knitter, "lace", "{prefix}2").status() == 200
  expect knitter.client.post("/batches", declaration("lace", [prefix])).status() == 201
  spare = log_in(name).client
  Customer {
    people: [knitter.client],
    leavers: [(spare, spare.new_request("POST", "/logout", ""))],
    staff: [coordinator, inspector.client],
    staff_only: ["/people/*", "/techniques/:code", "/queue/*", "/batches/:id/inspection"],
  }
}

test "each route keeps knitters apart" with scenarios {
  set_time_limit(5m)
  access_test.run(with_server, set_up_knitter, [:shared("/techniques")])
}

// This sends thousands of generated requests, and fails if one breaks a rule in state.stet, causes
// a panic or gets a 500.
test "no sequence of requests breaks a rule" (seed: request_search.Seed) with scenarios {
  request_search.run(with_server, seed, set_up_knitter)
}
