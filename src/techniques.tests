import server/scenarios
import ./scenes { log_in, sign_up, with_server }

test "a coordinator adds and renames techniques" with scenarios {
  with_server(() => {
    (coordinator, ana) = (log_in("coordinator").client, sign_up("ana").client)
    expect ana.put("/techniques/lace", `{"name":"Lace"}`).status() == 403
    expect coordinator.put("/techniques/lace", `{"name":"Lace"}`).status() == 200
    expect coordinator.put("/techniques/lace", `{"name":"Calado"}`).status() == 200
    expect coordinator.put("/techniques/LACE", `{"name":"Lace"}`).status() == 404
    expect ana.get("/techniques").json_at("techniques") == `[{"code":"lace","name":"Calado"}]`
  })
}

test "there are at most 200 techniques" with scenarios {
  with_server(() => {
    coordinator = log_in("coordinator").client
    for n in 0..200 {
      expect coordinator.put("/techniques/t{n}", `{"name":"T"}`).status() == 200
    }

    expect coordinator.put("/techniques/one-more", `{"name":"T"}`).status() == 409
    expect coordinator.put("/techniques/t0", `{"name":"Renamed"}`).status() == 200
  })
}
