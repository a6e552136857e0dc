import tasks
import server/scenarios { TestClient }
import ./scenes {
  adopt, Cast, draft_by, fixed_batch, fixing_by, give_roles, inspect, lace_report, new_inspector,
  new_member, Person, proposal_by, refusal, roles_json, shown_to, sign_up, vote_by, with_cast,
  with_cooperative,
}
import ./thresholds { PassMark, RunLength, Runs, Sampling, starting_thresholds }

fn with_run(length: RunLength) -> Thresholds {
  Thresholds { ..starting_thresholds, runs: Runs { to_normal: 3, to_self_labelling: length } }
}

fn run_in_force(client: TestClient) -> Int {
  client.get("/thresholds").int_at("thresholds.runs.to_self_labelling")
}

test "thresholds change once more than half of the members agree" with scenarios {
  with_cooperative(coordinator => {
    members = ["ana", "bo", "cy", "di"].map(name => new_member(coordinator, name))
    (proposal, rival) = (proposal_by(members[0], with_run(2)), proposal_by(members[1], with_run(9)))
    for outsider in [sign_up("eve"), new_inspector(coordinator, "ines")] {
      expect vote_by(outsider, proposal, true).status() == 403
      expect proposal_by(outsider, with_run(1)).status() == 403
    }

    for voter in [0, 0, 0, 1] {
      expect vote_by(members[voter], proposal, true).text_at("status") == "open"
    }

    expect vote_by(members[2], proposal, false).json_at("count")
      == `{"members":4,"in_favour":2,"against":1}`
    expect run_in_force(coordinator) == 5

    expect vote_by(members[2], proposal, true).text_at("status") == "adopted"
    expect run_in_force(coordinator) == 2
    for ended in [proposal, rival] {
      expect vote_by(members[3], ended, true).text_at("error") == "closed"
    }

    expect members[0].client.get("/proposals").text_at("proposals.0.status") == "lapsed"
  })
}

test "a vote is counted among those who are members now" with scenarios {
  with_cooperative(coordinator => {
    ana = new_member(coordinator, "ana")
    proposal = proposal_by(ana, with_run(1))
    (bo, cy) = (new_member(coordinator, "bo"), new_member(coordinator, "cy"))
    expect vote_by(ana, proposal, true).text_at("status") == "open"

    _ = coordinator.put("/people/{ana.id}/roles", roles_json(false, false))
    expect vote_by(bo, proposal, true).json_at("count") == `{"members":2,"in_favour":1,"against":0}`
    expect vote_by(cy, proposal, false).text_at("status") == "rejected"
    expect run_in_force(coordinator) == 5
  })
}

fn proposal_shown_to(person: Person, proposal: scenarios.Reply) -> scenarios.Reply {
  person.client.get("/proposals/{proposal.text_at("id")}")
}

test "a vote against can adopt a proposal, which then keeps its count" with scenarios {
  with_cast(Cast { coordinator, ana, bea, .. } => {
    (cruz, dora) = (new_member(coordinator, "cruz"), new_member(coordinator, "dora"))
    (proposal, rival) = (proposal_by(ana, with_run(2)), proposal_by(ana, with_run(9)))
    for voter in [ana, bea] { expect vote_by(voter, proposal, true).status() == 200 }
    give_roles(coordinator, dora, false, false)

    open = proposal_shown_to(ana, proposal)
    expect open.text_at("status") == "open" and open.json_at("my_vote") == "true"
    expect open.json_at("count") == `{"members":3,"in_favour":2,"against":0}`
    expect proposal_shown_to(cruz, proposal).json_at("my_vote") == "null"
    expect refusal(proposal_shown_to(dora, proposal)) == (403, "not_a_member")

    adopted = vote_by(cruz, proposal, false)
    expect adopted.text_at("status") == "adopted" and adopted.json_at("my_vote") == "false"

    give_roles(coordinator, dora, true, false)
    expect proposal_shown_to(dora, proposal).json_at("count")
      == `{"members":3,"in_favour":2,"against":1}`
    lapsed = proposal_shown_to(dora, rival)
    expect lapsed.text_at("status") == "lapsed" and lapsed.json_at("count") == "null"
  })
}

test "thresholds that make no sense are refused" with scenarios {
  with_cooperative(coordinator => {
    ana = new_member(coordinator, "ana").client
    sound = json.object().put("thresholds", starting_thresholds).put("reason", "Why not").finish()
    expect ana.post("/proposals", sound).status() == 201
    for (field, unsound) in [
      (`"to_self_labelling":5`, `"to_self_labelling":0`),
      (`"tightened_sample":10`, `"tightened_sample":4`),
      (`"major_faults_per_100":0`, `"major_faults_per_100":41`),
      (`"check_one_in":4`, `"check_one_in":0`),
    ] {
      expect ana.post("/proposals", sound.replace(field, unsound)).status() == 400
    }
  })
}

test "of two rival proposals that win at once, only one is adopted" with scenarios {
  with_cooperative(coordinator => {
    ana = new_member(coordinator, "ana")
    rivals = [proposal_by(ana, with_run(1)), proposal_by(ana, with_run(2))]
    statuses =
      simulate(only: [], () => tasks.map_index(2, i => vote_by(ana, rivals[i], true).status()))
    expect statuses == if run_in_force(coordinator) == 1 { [200, 409] } else { [409, 200] }
  })
}

test "new thresholds leave alone what was already fixed or earned" with scenarios {
  with_cooperative(coordinator => {
    (ana, ines) = (new_member(coordinator, "ana"), new_inspector(coordinator, "ines"))
    for n in 0..5 {
      _ = inspect(ines, fixed_batch(ana, "cables", "A{n}"), minors: 1)
    }

    waiting = shown_to(ines, fixed_batch(ana, "lace", "B"))

    strict = Thresholds {
      sampling: Sampling {
        smallest_batch: 2,
        normal_sample: 8,
        tightened_sample: 8,
        check_one_in: 1,
      },
      pass_mark: PassMark { major_faults_per_100: 0, faults_per_100: 0 },
      runs: Runs { to_normal: 9, to_self_labelling: 9 },
    }

    adopt([ana], strict)
    expect ana.client.get("/standings/cables").text_at("standing.level") == "self_labelling"
    inspected = inspect(ines, waiting, minors: 1)
    expect inspected.text_at("status") == "passed"
      and inspected.json_at("draw") == waiting.json_at("draw")
    expect lace_report(ana).int_at("standing.way_forward.good_batches_needed") == 8

    later = inspect(ines, fixed_batch(ana, "cables", "C"), minors: 1)
    expect later.text_at("status") == "failed" and later.int_at("draw.sample.size") == 8
    expect fixing_by(ana, draft_by(ana, "lace", ["D"])).text_at("error") == "batch_too_small"
  })
}
