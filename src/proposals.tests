import tasks
import server/scenarios { TestClient }
import ./scenes {
  adopt, draft_by, fixed_batch, fixing_by, inspect, lace_report, new_inspector, new_member,
  proposal_by, roles_json, shown_to, sign_up, vote_by, with_cooperative,
}
import ./thresholds { PassMark, RunLength, Runs, Sampling, starting_thresholds }

fn with_run(length: RunLength) -> Thresholds {
  Thresholds { ..starting_thresholds, runs: Runs { to_normal: 3, to_self_labelling: length } }
}

fn run_in_force(client: TestClient) -> Int {
  client.get("/thresholds").int_at("thresholds.runs.to_self_labelling")
}

test "thresholds change once more than half of the members agree" with scenarios {
  with_cooperative(coordinator => {
    members = ["ana", "bo", "cy", "di"].map(name => new_member(coordinator, name))
    (proposal, rival) = (proposal_by(members[0], with_run(2)), proposal_by(members[1], with_run(9)))
    for outsider in [sign_up("eve"), new_inspector(coordinator, "ines")] {
      expect vote_by(outsider, proposal, true).status() == 403
      expect proposal_by(outsider, with_run(1)).status() == 403
    }

    for voter in [0, 0, 0, 1] {
      expect vote_by(members[voter], proposal, true).text_at("status") == "open"
    }

    expect vote_by(members[2], proposal, false).json_at("count")
      == `{"members":4,"in_favour":2,"against":1}`
    expect run_in_force(coordinator) == 5

    expect vote_by(members[2], proposal, true).text_at("status") == "adopted"
    expect run_in_force(coordinator) == 2
    for ended in [proposal, rival] {
      expect vote_by(members[3], ended, true).text_at("error") == "closed"
    }

    expect members[0].client.get("/proposals").text_at("proposals.0.status") == "lapsed"
  })
}

test "a vote is counted among those who are members now" with scenarios {
  with_cooperative(coordinator => {
    ana = new_member(coordinator, "ana")
    proposal = proposal_by(ana, with_run(1))
    (bo, cy) = (new_member(coordinator, "bo"), new_member(coordinator, "cy"))
    expect vote_by(ana, proposal, true).text_at("status") == "open"

    _ = coordinator.put("/people/{ana.id}/roles", roles_json(false, false))
    expect vote_by(bo, proposal, true).json_at("count") == `{"members":2,"in_favour":1,"against":0}`
    expect vote_by(cy, proposal, false).text_at("status") == "rejected"
    expect run_in_force(coordinator) == 5
  })
}

test "thresholds that make no sense are refused" with scenarios {
  with_cooperative(coordinator => {
    ana = new_member(coordinator, "ana").client
    sound = json.object().put("thresholds", starting_thresholds).put("reason", "Why not").finish()
    expect ana.post("/proposals", sound).status() == 201
    for (field, unsound) in [
      (`"to_self_labelling":5`, `"to_self_labelling":0`),
      (`"tightened_sample":10`, `"tightened_sample":4`),
      (`"major_faults_per_100":0`, `"major_faults_per_100":41`),
      (`"check_one_in":4`, `"check_one_in":0`),
    ] {
      expect ana.post("/proposals", sound.replace(field, unsound)).status() == 400
    }
  })
}

test "of two rival proposals that win at once, only one is adopted" with scenarios {
  with_cooperative(coordinator => {
    ana = new_member(coordinator, "ana")
    rivals = [proposal_by(ana, with_run(1)), proposal_by(ana, with_run(2))]
    statuses =
      simulate(only: [], () => tasks.map_index(2, i => vote_by(ana, rivals[i], true).status()))
    expect statuses == if run_in_force(coordinator) == 1 { [200, 409] } else { [409, 200] }
  })
}

test "new thresholds leave alone what was already fixed or earned" with scenarios {
  with_cooperative(coordinator => {
    (ana, ines) = (new_member(coordinator, "ana"), new_inspector(coordinator, "ines"))
    for n in 0..5 {
      _ = inspect(ines, fixed_batch(ana, "cables", "A{n}"), minors: 1)
    }

    waiting = shown_to(ines, fixed_batch(ana, "lace", "B"))

    strict = Thresholds {
      sampling: Sampling {
        smallest_batch: 2,
        normal_sample: 8,
        tightened_sample: 8,
        check_one_in: 1,
      },
      pass_mark: PassMark { major_faults_per_100: 0, faults_per_100: 0 },
      runs: Runs { to_normal: 9, to_self_labelling: 9 },
    }

    adopt([ana], strict)
    expect ana.client.get("/standings/cables").text_at("standing.level") == "self_labelling"
    inspected = inspect(ines, waiting, minors: 1)
    expect inspected.text_at("status") == "passed"
      and inspected.json_at("draw") == waiting.json_at("draw")
    expect lace_report(ana).int_at("standing.way_forward.good_batches_needed") == 8

    later = inspect(ines, fixed_batch(ana, "cables", "C"), minors: 1)
    expect later.text_at("status") == "failed" and later.int_at("draw.sample.size") == 8
    expect fixing_by(ana, draft_by(ana, "lace", ["D"])).text_at("error") == "batch_too_small"
  })
}
