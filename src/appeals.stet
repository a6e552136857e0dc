// The routes by which a knitter appeals an inspection, and a second inspector rules on it.
import error
import json { Json }
import server/http { Created, Reply, Request, Response, SignedIn }
import server/private_rows { Private }
import server/verbs { Verbs }
import ./access
import ./batch_views { batch_view }
import ./history
import ./inspection { Appeal, Correction, Corrections, Inspection, Reason, Ruling }
import ./rework
import ./state { database, opened }

pub fn add_routes(edit router: http.Router<Text>) {
  router.write("POST /batches/:id/appeal", appeal)
  router.write("POST /batches/:id/ruling", rule)
}

data NewAppeal is Json { reason: Reason }

// Someone who is no longer a member may still put their record right.
fn appeal(caller: SignedIn<Text>, request: Request, id: Str, new: NewAppeal) -> Response {
  database.write(request, caller, (state, tx) => {
    (dossier, batch) = access.writer_for(state, tx).find_batch(state, id)
    dossier.must_be_own()
    (number, found) = history.inspection_of(state, dossier, batch)
    if found.appeal is not none {
      fail error.conflict("an inspection is appealed only once", code: "already_appealed")
    }

    if found.faults.is_empty() {
      fail error.conflict("there are no faults to appeal", code: "no_faults")
    }

    lodged = history.with_appeal(found, Appeal { at: tx.now, reason: new.reason }, Corrections {})
    history.revise(edit state, dossier, batch.technique, number, lodged)
    Created(batch_view(state, dossier, id, batch)).respond()
  })
}

data NewRuling is Json {
  is_upheld: Bool,
  reason: Reason,
  dismiss: List<Int> = [],
  downgrade: List<Int> = [],
}

fn NewRuling.corrections_to(self, found: Inspection) -> Corrections {
  // The corrections are the ones that the request names, and there are some only if it's upheld.
  claim if succeeds {
    every i: Int {
      result.dismiss.has(i) == @dismiss.has(i) and result.downgrade.has(i) == @downgrade.has(i)
    }
  }

  claim if succeeds { result.agree_with(found, @is_upheld) }

  named = @dismiss + @downgrade
  error.check(
    @is_upheld != named.is_empty(),
    "an upheld appeal corrects at least one fault, and a rejected one corrects none",
    code: "bad_correction",
  )

  error.check(
    named.all(position => 0 <= position < found.faults.size) and Set.of(named).size == named.size,
    "name each fault once, by its position from 0",
    code: "bad_correction",
  )

  error.check(
    @downgrade.all(position => found.faults[position].counts_as_major()),
    "only a major fault can be downgraded",
    code: "bad_correction",
  )

  Corrections { dismiss: Set.of(@dismiss), downgrade: Set.of(@downgrade) }
}

// The corrected inspection keeps its place in the history, so the standing needs no update.
fn rule(caller: SignedIn<Text>, request: Request, id: Str, new: NewRuling) -> Response {
  database.write(request, caller, (state, tx) => {
    // A ruling that's accepted is stored with this batch's inspection, corrected as it asks.
    claim if succeeds {
      history.inspection_on_record(state, id)?.appeal?.ruling?.is_upheld == new.is_upheld
    }

    claim if succeeds {
      history.inspection_on_record(old state, id) is some(was)
        and history.inspection_on_record(state, id) is some(now)
        and now.faults.size == was.faults.size
        and every i, fault in now.faults {
          fault.correction
            == if new.dismiss.has(i) {
              some(Correction.dismissed)
            } else if new.downgrade.has(i) and was.faults[i].counts_as_major() {
              some(Correction.downgraded)
            } else {
              was.faults[i].correction
            }
        }
    }

    viewer = access.writer_for(state, tx)
    viewer.must_be_inspector()
    (dossier, batch) = viewer.find_batch(state, id)
    (number, found) = history.inspection_of(state, dossier, batch)
    viewer.must_not_be(dossier.knitter())
    viewer.must_not_be(found.inspector)
    open =
      found.open_appeal() else fail error.conflict("there's no open appeal", code: "no_open_appeal")

    ruling = Ruling {
      inspector: viewer.id,
      at: tx.now,
      is_upheld: new.is_upheld,
      reason: new.reason,
    }

    ruled = history.with_appeal(found, Appeal { ..open, ruling }, new.corrections_to(found))
    prove history.inspection_on_record(state, id) == found
    history.revise(edit state, dossier, batch.technique, number, ruled)
    prove history.inspection_on_record(state, id) == ruled

    // Otherwise its recheck could find a major fault in a garment that already has the label.
    if batch.waiting_rework() is some(waiting)
        and rework.labels_any(waiting.garments, ruled, batch.reworks) {
      cancelled = batch.with_rework_ended(:cancelled)
      state.batches.put(id, Private(dossier.knitter(), cancelled))
      prove state.batches.row(id) is some(stored)
        and stored.owner == dossier.knitter()
        and opened(stored) == cancelled
      return Created(batch_view(state, dossier, id, cancelled)).respond()
    }

    Created(batch_view(state, dossier, id, batch)).respond()
  })
}
