// The route by which an inspector records the faults in a batch's sample.
import error
import server/http { Created, Reply, Request, Response, SignedIn }
import server/private_rows { Private }
import server/verbs { Verbs }
import ./access
import ./batch { Batch }
import ./batch_views { batch_view }
import ./findings { Findings, max_findings_bytes }
import ./history
import ./inspection { Inspection }
import ./state { database }

pub fn add_routes(edit router: http.Router<Text>) {
  router.with(http.Options { max_body: max_findings_bytes }, group => {
    group.write("POST /batches/:id/inspection", record)
  })
}

fn record(caller: SignedIn<Text>, request: Request, id: Str, findings: Findings) -> Response {
  database.write(request, caller, (state, tx) => {
    // Findings that are accepted are stored with this batch, each fault as the inspector sent it.
    claim if succeeds {
      history.inspection_on_record(state, id) is some(saved)
        and saved.faults.size == findings.faults.size
        and every i, sent in findings.faults {
          saved.faults[i].garment == sent.garment and saved.faults[i].severity == sent.severity
        }
    }

    viewer = access.writer_for(state, tx)
    viewer.must_be_inspector()
    (dossier, batch) = viewer.find_batch(state, id)
    viewer.must_not_be(dossier.knitter())
    draw = batch.awaited_draw()
      else fail error.conflict("this batch isn't waiting for an inspection", code: "not_waiting")

    error.check(
      findings.faults.all(found => draw.sample.has(found.garment)),
      "a fault is on a garment that isn't in the sample",
      code: "not_sampled",
    )

    // A knitter knows which batches are their best, so mustn't choose the order that they count in.
    next =
      state.next_in_turn(dossier.knitter(), batch.technique) else panic("this batch is waiting")
    if next != id {
      // The service made that id, so it's safe to log.
      reason = error.any_text("batch {next} has to be inspected first")
      fail error.conflict(reason, code: "earlier_batch_waiting")
    }

    inspection = Inspection {
      batch: id,
      inspector: viewer.id,
      at: tx.now,
      sampled: draw.sample.size,
      faults: findings.to_faults(),
      pass_mark: draw.pass_mark,
      runs: state.charter.thresholds.runs,
    }

    inspected = Batch {
      ..batch,
      history_entry: history.append(edit state, dossier, batch.technique, inspection),
    }

    state.batches.put(id, Private(dossier.knitter(), inspected))
    Created(batch_view(state, dossier, id, inspected)).respond()
  })
}
