// Helpers for the tests that run the real server on a simulated network, disk and clock.
import json
import server/scenarios { Reply, TestClient, anonymous, as_user }
import ./main
import ./thresholds { Thresholds }

pub fn with_server(scene: fn()) {
  settings = ["COORDINATOR_NAME=coordinator", "COORDINATOR_PASSWORD=coordinator password"]
  scenarios.run(main.main, settings: settings, scene)
}

pub data Person { id: Text, client: TestClient }

fn enter(path: Str, name: Str) -> Person {
  reply = anonymous().post(path, "name={name}&password={name}+password", :form)
  Person { id: reply.text_at("id"), client: as_user(name).with_login(reply) }
}

pub fn sign_up(name: Str) -> Person { enter("/join", name) }
pub fn log_in(name: Str) -> Person { enter("/login", name) }

pub fn send_login(path: Str, name: Str, password: Str) -> Reply {
  anonymous().post(path, json.object().put("name", name).put("password", password).finish())
}

// Tries names and passwords on both sides of each rule that signing up has for a password.
pub fn each_odd_login() -> (Text, Text) {
  each<(Text, Text)>(
    ("ana", ""),
    ("ana", "7 chars"),
    ("ana", "8 chars!"),
    ("ana", "iloveyou"),
    ("ana", "with a \u{0} in it"),
    ("ana", "\u{1}".repeat(4_096)),
    ("ana", "p".repeat(4_097)),
    ("ana", "ana"),
    ("ana", "coordinator"),
    ("ana quispe", "Ana Quispe"),
    ("ana quispe", " ana quispe "),
    ("ana@example.com", "ana@example.com"),
    ("Begoña Mamani", "BEGON\u{303}A MAMANI"),
    ("Οδυσσέας", "ΟΔΥΣΣΈΑΣ"),
    ("Οδυσσέας", "οδυσσέασ"),
    ("Anna Weiß", "ANNA WEISS"),
    ("ipek yilmaz", "İPEK YILMAZ"),
    ("ipek yılmaz", "IPEK YILMAZ"),
    ("fiona quispe", "ﬁona quispe"),
    ("Begoña Mamani", "Begona Mamani"),
  )
}

pub fn password_change(client: TestClient, from: Str, to: Str) -> Reply {
  client.post("/password", json.object().put("old_password", from).put("new_password", to).finish())
}

pub fn roles_json(is_member: Bool, is_inspector: Bool) -> Text {
  json.object().put("is_member", is_member).put("is_inspector", is_inspector).finish()
}

// Runs a scene in a cooperative that has two techniques, and gives it the coordinator's client.
pub fn with_cooperative(scene: fn(TestClient)) {
  with_server(() => {
    coordinator = log_in("coordinator").client
    for code in ["lace", "cables"] {
      expect coordinator.put("/techniques/{code}", `{"name":"A technique"}`).status() == 200
    }

    scene(coordinator)
  })
}

pub fn give_roles(coordinator: TestClient, person: Person, is_member: Bool, is_inspector: Bool) {
  roles = roles_json(is_member, is_inspector)
  expect coordinator.put("/people/{person.id}/roles", roles).status() == 200
}

pub fn admit(coordinator: TestClient, name: Str, is_member: Bool, is_inspector: Bool) -> Person {
  person = sign_up(name)
  give_roles(coordinator, person, is_member, is_inspector)
  person
}

pub fn new_member(coordinator: TestClient, name: Str) -> Person {
  admit(coordinator, name, true, false)
}

pub fn new_inspector(coordinator: TestClient, name: Str) -> Person {
  admit(coordinator, name, false, true)
}

// Ana and Bea are the members, and Ines and Ivo are the inspectors.
pub data Cast { coordinator: TestClient, ana: Person, bea: Person, ines: Person, ivo: Person }

pub fn with_cast(scene: fn(Cast)) {
  with_cooperative(coordinator => {
    (ana, bea) = (new_member(coordinator, "ana"), new_member(coordinator, "bea"))
    (ines, ivo) = (new_inspector(coordinator, "ines"), new_inspector(coordinator, "ivo"))
    scene(Cast { coordinator, ana, bea, ines, ivo })
  })
}

// The tags from `prefix`-1 to `prefix`-`count`.
pub fn tags(prefix: Str, count: Size) -> List<Text> {
  List.filled_by(count, n => "{prefix}-{n + 1}")
}

pub fn declaration(technique: Str, garments: [Text]) -> Text {
  json.object().put("technique", technique).put("garments", garments).finish()
}

pub fn path_of(batch: Reply) -> Text { "/batches/{batch.text_at("id")}" }

pub fn draft_by(knitter: Person, technique: Str, garments: [Text]) -> Reply {
  knitter.client.post("/batches", declaration(technique, garments))
}

pub fn fixing_by(knitter: Person, batch: Reply) -> Reply {
  knitter.client.post("{path_of(batch)}/fix", "")
}

// Declares and fixes a batch whose tags begin with `prefix`.
pub fn fixed_batch(knitter: Person, technique: Str, prefix: Str, size: Size = 12) -> Reply {
  fixing_by(knitter, draft_by(knitter, technique, tags(prefix, size)))
}

pub fn refusal(reply: Reply) -> (Int, Text) { (reply.status(), reply.text_at("error")) }

pub fn shown_to(person: Person, batch: Reply) -> Reply { person.client.get(path_of(batch)) }

pub fn labels(batch: Reply) -> List<Text> { tags_at(batch, "may_label") }

pub fn take_out(knitter: Person, batch: Reply, tag: Str) -> Reply {
  knitter.client.delete("{path_of(batch)}/garments/{tag}")
}

pub fn tags_at(reply: Reply, path: Str) -> List<Text> {
  json.try_decode<List<Text>>(reply.json_at(path)) else panic("there's no list of tags there")
}

pub fn sample_of(inspector: Person, batch: Reply) -> List<Text> {
  tags_at(shown_to(inspector, batch), "draw.sample")
}

pub fn undrawn(inspector: Person, batch: Reply) -> List<Text> {
  sample = sample_of(inspector, batch)
  tags_at(batch, "garments").filter(tag => not sample.has(tag))
}

// Fixes a lace batch of A-1 to A-20, and returns it with its first and last undrawn tags.
pub fn batch_with_spares(knitter: Person, inspector: Person) -> (Reply, Text, Text) {
  batch = fixed_batch(knitter, "lace", "A", size: 20)
  spare = undrawn(inspector, batch)
  (batch, spare[0], spare[14])
}

pub fn listed_ids(page: Reply) -> List<Text> {
  List.filled_by(page.int_at("batches.size"), at => page.text_at("batches.{at}.id"))
}

pub fn queued_ids(inspector: Person, name: Str = "inspections") -> List<Text> {
  listed_ids(inspector.client.get("/queue/{name}?limit=200"))
}

pub fn fault_on(garment: Str, severity: Str) -> Text {
  json.object().put("garment", garment).put("severity", severity).finish()
}

pub fn findings_of(faults: [Text]) -> Text { "\{\"faults\":[{faults.join(",")}]}" }

pub fn inspect_with(inspector: Person, batch: Reply, faults: [Text]) -> Reply {
  inspector.client.post("{path_of(batch)}/inspection", findings_of(faults))
}

// Records faults on the sample's first garment, with the major ones first.
pub fn inspect(inspector: Person, batch: Reply, majors: Size = 0, minors: Size = 0) -> Reply {
  severities = List.filled<Text>(majors, "major") + List.filled<Text>(minors, "minor")
  faults = severities.map(severity => fault_on(sample_of(inspector, batch)[0], severity))
  inspect_with(inspector, batch, faults)
}

pub fn appeal_by(knitter: Person, batch: Reply) -> Reply {
  knitter.client.post("{path_of(batch)}/appeal", `{"reason":"Please look again"}`)
}

pub const dismiss_first = `{"is_upheld":true,"reason":"It's part of the pattern","dismiss":[0]}`

pub fn ruling_by(inspector: Person, batch: Reply, ruling: Str) -> Reply {
  inspector.client.post("{path_of(batch)}/ruling", ruling)
}

pub fn present(knitter: Person, batch: Reply, garments: [Text]) -> Reply {
  body = json.object().put("garments", garments).finish()
  knitter.client.post("{path_of(batch)}/reworks", body)
}

// Records one fault on each garment that's named.
pub fn recheck(
  inspector: Person,
  batch: Reply,
  number: Int,
  major: [Text] = [],
  minor: [Text] = [],
  missing: [Text] = [],
) -> Reply {
  faults = major.map(garment => fault_on(garment, "major"))
    + minor.map(garment => fault_on(garment, "minor"))
    + missing.map(garment => fault_on(garment, "missing"))
  inspector.client.post("{path_of(batch)}/reworks/{number}/recheck", findings_of(faults))
}

// The standing and its evidence.
pub fn lace_report(knitter: Person) -> Reply { knitter.client.get("/standings/lace") }

// Just the level and the good run.
pub fn lace_standing(knitter: Person) -> (Text, Int) {
  report = lace_report(knitter)
  (report.text_at("standing.level"), report.int_at("standing.good_run"))
}

pub fn proposal_by(member: Person, thresholds: Thresholds) -> Reply {
  member.client.post(
    "/proposals",
    json.object().put("thresholds", thresholds).put("reason", "It's fairer").finish(),
  )
}

pub fn vote_by(member: Person, proposal: Reply, in_favour: Bool) -> Reply {
  member.client.put(
    "/proposals/{proposal.text_at("id")}/vote",
    json.object().put("in_favour", in_favour).finish(),
  )
}

// These members vote for the thresholds, and have to be just enough to adopt them.
pub fn adopt(voters: [Person], thresholds: Thresholds) {
  proposal = proposal_by(voters[0], thresholds)
  statuses = voters.map(voter => vote_by(voter, proposal, true).text_at("status"))
  expect statuses == List.filled<Text>(voters.size - 1, "open") + ["adopted"]
}
