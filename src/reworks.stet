// The routes by which a knitter presents mended garments, and an inspector rechecks them.
import error
import json { Json }
import server/http { Created, Reply, Request, Response, SignedIn }
import server/private_rows { Private }
import server/verbs { Verbs }
import ./access
import ./batch { Batch, Garments }
import ./batch_views { batch_view }
import ./findings { Findings, max_findings_bytes }
import ./history
import ./inspection { Remark }
import ./rework { max_reworks, Recheck, Rework }
import ./state { database, opened, State }

pub fn add_routes(edit router: http.Router<Text>) {
  router.write("POST /batches/:id/reworks", add_rework)
  router.with(http.Options { max_body: max_findings_bytes }, group => {
    group.write("POST /batches/:id/reworks/:number/recheck", record_recheck)
  })
}

// A standing is worked out from the inspections, the roles, the thresholds and the batches that
// await an inspection. None of those changes.
spec fn keeps_standings(before: State, after: State, id: Str) -> Bool {
  identical(after.inspections, before.inspections)
    and identical(after.roles, before.roles)
    and after.charter == before.charter
    and after.batches.differs_only_at(before.batches, id)
    and before.batches.row(id) is some(was)
    and opened(was).history_entry is not none
    and after.batches.row(id) is some(now)
    and opened(now).history_entry is not none
}

data NewRework is Json { garments: Garments, note: Remark = "" }

fn add_rework(caller: SignedIn<Text>, request: Request, id: Str, new: NewRework) -> Response {
  database.write(request, caller, (state, tx) => {
    claim if succeeds { keeps_standings(old state, state, id) }

    (dossier, batch) = access.writer_for(state, tx).own_batch(state, id)
    (_, found) = history.inspection_of(state, dossier, batch)
    if batch.waiting_rework() is not none {
      fail error.conflict("a rework of this batch is still waiting", code: "rework_waiting")
    }

    if batch.reworks.count(earlier => earlier.progress is not :cancelled) >= max_reworks {
      fail error.conflict("this batch has had three reworks", code: "too_many_reworks")
    }

    error.check(
      new.garments.all(tag => batch.garments.has(tag)),
      "a garment isn't in this batch",
      code: "not_in_batch",
    )

    if rework.labels_any(new.garments, found, batch.reworks) {
      fail error.conflict("a garment already has the label", code: "already_labelled")
    }

    state.last_turn += 1
    added = Rework { turn: state.last_turn, at: tx.now, garments: new.garments, note: new.note }
    presented = Batch { ..batch, reworks: rework.with_added(batch.reworks, added) }
    state.batches.put(id, Private(dossier.knitter(), presented))
    Created(batch_view(state, dossier, id, presented)).respond()
  })
}

fn record_recheck(
  caller: SignedIn<Text>,
  request: Request,
  id: Str,
  number: Int,
  findings: Findings,
) -> Response {
  database.write(request, caller, (state, tx) => {
    claim if succeeds { keeps_standings(old state, state, id) }

    // A recheck that's accepted is stored with that rework, each fault as the inspector sent it.
    claim if succeeds {
      state.batches.row(id) is some(stored)
        and 1 <= number <= opened(stored).reworks.size
        and opened(stored).reworks[number - 1].progress is :rechecked(saved)
        and saved.faults.size == findings.faults.size
        and every i, sent in findings.faults {
          saved.faults[i].garment == sent.garment and saved.faults[i].severity == sent.severity
        }
    }

    viewer = access.writer_for(state, tx)
    viewer.must_be_inspector()
    (dossier, batch) = viewer.find_batch(state, id)
    viewer.must_not_be(dossier.knitter())
    if not 1 <= number <= batch.reworks.size { fail error.not_found() }
    presented = batch.reworks[number - 1]
    if number != batch.reworks.size or presented.progress is not :waiting {
      fail error.conflict("this rework isn't waiting for a recheck", code: "not_waiting")
    }

    faults = findings.to_faults()
    error.check(
      faults.all(fault => presented.garments.has(fault.garment)),
      "a fault is on a garment that wasn't presented",
      code: "not_presented",
    )

    draw = batch.draw else panic("a batch is fixed before it's reworked")
    cleared = presented.cleared_with(faults, draw)
    recheck = Recheck { inspector: viewer.id, at: tx.now, faults, cleared }
    rechecked = batch.with_rework_ended(:rechecked(recheck))
    state.batches.put(id, Private(dossier.knitter(), rechecked))
    Created(batch_view(state, dossier, id, rechecked)).respond()
  })
}
