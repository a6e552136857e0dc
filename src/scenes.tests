// Helpers for the tests that run the real server on a simulated network, disk and clock.
import json
import server/scenarios { TestClient, anonymous, as_user }
import ./main

pub fn with_server(scene: fn()) {
  settings = ["COORDINATOR_NAME=coordinator", "COORDINATOR_PASSWORD=coordinator password"]
  scenarios.run(main.main, settings: settings, scene)
}

pub data Person { id: Text, client: TestClient }

fn enter(path: Str, name: Str) -> Person {
  reply = anonymous().post(path, "name={name}&password={name}+password", :form)
  Person { id: reply.text_at("id"), client: as_user(name).with_login(reply) }
}

pub fn sign_up(name: Str) -> Person { enter("/join", name) }
pub fn log_in(name: Str) -> Person { enter("/login", name) }

pub fn roles_json(is_member: Bool, is_inspector: Bool) -> Text {
  json.object().put("is_member", is_member).put("is_inspector", is_inspector).finish()
}
