import server/scenarios
import ./scenes {
  declaration, new_inspector, new_member, roles_json, sign_up, tags, with_cooperative,
}

test "a member declares, amends and withdraws a draft" with scenarios {
  with_cooperative(coordinator => {
    ana = new_member(coordinator, "ana").client
    id = ana.post("/batches", declaration("lace", ["A-1"])).text_at("id")
    expect ana.put("/batches/{id}", declaration("cables", ["A-1", "A-2"])).status() == 200
    expect ana.get("/batches/{id}").text_at("technique") == "cables"
    expect ana.get("/batches").json_at("batches.0.garments") == `["A-1","A-2"]`
    expect ana.delete("/batches/{id}").status() == 204
    expect ana.get("/batches/{id}").status() == 404
  })
}

test "a declaration needs a listed technique, and tags that each name one garment" with scenarios {
  with_cooperative(coordinator => {
    (ana, bo) = (new_member(coordinator, "ana").client, new_member(coordinator, "bo").client)
    expect ana.post("/batches", declaration("felt", ["A"])).text_at("error") == "unknown_technique"
    for garments in [tags("A", 0), tags("A", 501), tags("a", 1), tags("A", 1) + tags("A", 1)] {
      expect ana.post("/batches", declaration("lace", garments)).status() == 400
    }

    expect ana.post("/batches", declaration("lace", tags("A", 500))).status() == 201
    expect ana.post("/batches", declaration("cables", ["A-7"])).text_at("error") == "tag_in_use"
    expect bo.post("/batches", declaration("cables", ["A-7"])).status() == 201
  })
}

test "only members declare, and only inspectors see another's batches" with scenarios {
  with_cooperative(coordinator => {
    (ana, bo) = (new_member(coordinator, "ana"), new_member(coordinator, "bo"))
    ines = new_inspector(coordinator, "ines")
    lace = declaration("lace", ["A"])
    for outsider in [sign_up("eve"), ines] {
      expect outsider.client.post("/batches", lace).status() == 403
    }

    id = ana.client.post("/batches", lace).text_at("id")
    for path in ["/batches/{id}", "/batches?knitter={ana.id}"] {
      expect [bo.client, coordinator].all(client => client.get(path).status() == 404)
      expect ines.client.get(path).contains(id)
    }

    expect ines.client.put("/batches/{id}", lace).status() == 403
    expect ines.client.delete("/batches/{id}").status() == 403
    _ = coordinator.put("/people/{ines.id}/roles", roles_json(false, false))
    expect ines.client.get("/batches/{id}").status() == 404
  })
}
