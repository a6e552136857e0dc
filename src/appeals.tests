import tasks
import server/scenarios
import ./scenes {
  admit, appeal_by, dismiss_first, fixed_batch, inspect, lace_report, new_inspector, new_member,
  ruling_by, with_cooperative,
}

test "an upheld appeal also gives credit for the good batches since" with scenarios {
  with_cooperative(coordinator => {
    ana = new_member(coordinator, "ana")
    (ines, ivo) = (new_inspector(coordinator, "ines"), new_inspector(coordinator, "ivo"))
    wrong = inspect(ines, fixed_batch(ana, "lace", "A"), majors: 1)
    for n in 0..4 { _ = inspect(ines, fixed_batch(ana, "lace", "B{n}")) }

    expect appeal_by(ana, wrong).status() == 201
    expect lace_report(ana).json_at("evidence.0.standing_after")
      == `{"level":"normal","good_run":1}`
    expect ivo.client.get("/queue/appeals").text_at("batches.0.id") == wrong.text_at("id")

    ruled = ruling_by(ivo, wrong, `{"is_upheld":true,"reason":"Only a loose end","downgrade":[0]}`)
    expect ruled.text_at("status") == "passed" and ruled.int_at("may_label.size") == 12
    expect ruled.text_at("inspection.faults.0.severity") == "major"
    expect ruled.text_at("inspection.faults.0.correction") == "downgraded"

    report = lace_report(ana)
    expect report.text_at("standing.level") == "self_labelling"
    expect report.text_at("evidence.4.appeal.ruling.inspector") == ivo.id
    expect ivo.client.get("/queue/appeals").int_at("batches.size") == 0
  })
}

test "a knitter appeals once, and a third person's ruling is final" with scenarios {
  with_cooperative(coordinator => {
    (ana, bo) = (admit(coordinator, "ana", true, true), new_member(coordinator, "bo"))
    (ines, ivo) = (new_inspector(coordinator, "ines"), new_inspector(coordinator, "ivo"))
    expect appeal_by(ana, inspect(ines, fixed_batch(ana, "lace", "A"))).text_at("error")
      == "no_faults"

    batch = fixed_batch(ana, "lace", "B")
    expect appeal_by(ana, batch).text_at("error") == "not_inspected"
    _ = inspect(ines, batch, majors: 1)
    expect ruling_by(ivo, batch, dismiss_first).text_at("error") == "no_open_appeal"
    expect appeal_by(bo, batch).status() == 404 and appeal_by(ivo, batch).status() == 403
    expect appeal_by(ana, batch).status() == 201
    for party in [ana, ines, bo] {
      expect ruling_by(party, batch, dismiss_first).status() == 403
    }

    expect ruling_by(ivo, batch, `{"is_upheld":false,"reason":"It's a hole"}`).text_at("status")
      == "failed"
    expect ruling_by(ivo, batch, dismiss_first).text_at("error") == "no_open_appeal"
    expect appeal_by(ana, batch).text_at("error") == "already_appealed"
    expect lace_report(ana).text_at("standing.level") == "tightened"
  })
}

test "a ruling names real faults, and agrees with its outcome" with scenarios {
  with_cooperative(coordinator => {
    (ana, ivo) = (new_member(coordinator, "ana"), new_inspector(coordinator, "ivo"))
    batch = inspect(
      new_inspector(coordinator, "ines"),
      fixed_batch(ana, "lace", "A"),
      majors: 1,
      minors: 1,
    )
    _ = appeal_by(ana, batch)
    for body in [
      `{"reason":"r","is_upheld":true}`,
      `{"reason":"r","is_upheld":false,"dismiss":[0]}`,
      `{"reason":"r","is_upheld":true,"dismiss":[2]}`,
      `{"reason":"r","is_upheld":true,"downgrade":[-1]}`,
      `{"reason":"r","is_upheld":true,"downgrade":[1]}`,
      `{"reason":"r","is_upheld":true,"dismiss":[0],"downgrade":[0]}`,
    ] {
      expect ruling_by(ivo, batch, body).text_at("error") == "bad_correction"
    }
  })
}

test "two rulings and an inspection at once give one ruling and the right standing" with scenarios {
  with_cooperative(coordinator => {
    (ana, ines) = (new_member(coordinator, "ana"), new_inspector(coordinator, "ines"))
    (ivo, iris) = (new_inspector(coordinator, "ivo"), new_inspector(coordinator, "iris"))
    wrong = inspect(ines, fixed_batch(ana, "lace", "A"), majors: 1)
    next = fixed_batch(ana, "lace", "B")
    _ = appeal_by(ana, wrong)
    (upheld, rejected, inspected) = simulate(only: [], () => {
      tasks.all(
        () => ruling_by(ivo, wrong, dismiss_first),
        () => ruling_by(iris, wrong, `{"is_upheld":false,"reason":"It's a hole"}`),
        () => inspect(ines, next),
      )
    })

    expect [upheld.status(), rejected.status()].sorted() == [201, 409] and inspected.status() == 201
    report = lace_report(ana)
    expect (report.text_at("standing.level"), report.int_at("standing.good_run"))
      == if upheld.status() == 201 { ("normal", 2) } else { ("tightened", 1) }
  })
}
