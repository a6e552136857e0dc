import server/scenarios
import ./scenes { log_in, roles_json, sign_up, with_server }

test "only a coordinator admits people" with scenarios {
  with_server(() => {
    (coordinator, ana) = (log_in("coordinator").client, sign_up("ana"))
    expect ana.client.put("/people/{ana.id}/roles", roles_json(true, true)).status() == 403
    expect coordinator.put("/people/{ana.id}/roles", roles_json(true, false)).status() == 200
    expect coordinator.put("/people/{ana.id}/roles", `{"is_member":true}`).status() == 400
    expect coordinator.put("/people/nobody/roles", roles_json(true, false)).status() == 404
    expect ana.client.get("/me").json_at("is_member") == "true"
    expect ana.client.get("/me").json_at("is_inspector") == "false"
  })
}

test "a coordinator sees who has signed up, a page at a time" with scenarios {
  with_server(() => {
    (coordinator, ana) = (log_in("coordinator").client, sign_up("ana"))
    expect ana.client.get("/people").status() == 403
    first = coordinator.get("/people?limit=1")
    second = coordinator.get("/people?limit=1&from={first.text_at("next")}")
    expect [first, second].map(page => page.text_at("people.0.name")).sorted()
      == ["ana", "coordinator"]
    expect second.json_at("next") == "null"
  })
}
