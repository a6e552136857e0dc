# Reviews

## 2027-01-08, of commit 7c93b1a
**No bug found.** All of this was tried on the built server.
- 18,000 random steps against a model written for this review: fixing, taking out, inspections, appeals,
  reworks, votes, lost memberships and kills. Standings, evidence, labels and paged queues all agreed.
- Strangers, other members, a former inspector and a former coordinator. Repeated idempotency keys, other
  people's cursors, and odd tags, numbers, names and JSON.
- Races of fixing with amending, and of taking out with itself and with two inspections. A kill amid four
  writers, after which all 1,661 samples that had been shown were unchanged.
- Both quotas: 10,000 batches in one history, and 200 batches of 500 with 2,000 faults in every inspection
  and recheck. Lists, evidence, a fixing and a ruling then took 0.03 s at most.
- README.md's example, a handover, and data behind a link. A second server on the same data doesn't start,
  and nor does one whose journal is damaged or missing. One whose journal was cut short starts without
  the later changes, and logs only that it removed an incomplete line.

### For the owner to decide
1. **A sampled garment can't be taken out, though the ticket makes no such exception.** It gets 409
   `in_sample` (the open question in NOTES.md). Allowing it would let a knitter drop their faulty samples.
   But one who honestly sold or spoiled such a garment gets a fault for it.
2. **Nothing says how severe that fault is, and either choice does harm.** NOTES.md makes a missing garment
   a major fault only at a recheck. With 20 garments and a sample of 5:
   - Two recorded as minor: the batch passes, the run grows, and `may_label` has all 20, even the missing
     two. So a knitter could hide their two worst samples.
   - One recorded as major: the batch fails, and the knitter falls to `tightened`. If an appeal dismisses
     the fault, the garment that's gone is in `may_label`, which the ticket set out to prevent.
3. **Taking out gets round `smallest_batch`.** With that at 20, a batch of 20 was cut to its sample, and
   still added 1 to the run. The ticket allows this, but `smallest_batch` is the members' only answer to
   tiny batches.
4. **One minor fault fails a batch of 1 or 2,** since allowances are rounded down. A knitter at `normal` with
   one minor fault in 2 garments fell to `tightened`.
5. **A recheck's major fault can't be appealed, and outlasts a successful appeal.** The inspector who failed
   a batch rechecked it and found one. The appeal then dismissed the inspection's only fault, and that
   garment stayed unlabelled. Only another rework can clear it.
6. **Names can look alike.** `аna` with a Cyrillic `а` signed up beside `ana`. The coordinator has only names
   and ids to go by when giving roles, so could admit an impostor.

### Gaps that the owner has already accepted
Each could hurt someone, and each behaves as README.md or NOTES.md says.
- Five batches of one garment earned the right to label 500 unchecked.
- A failed batch that's declared under new tags gets a new draw, and can pass.
- A knitter who won an appeal stayed `tightened`, for a fault in a sample of 10 that was drawn only because
  of the wrong finding.
- A former member's successful appeal cancelled their waiting rework, and they can't present it again.
- A coordinator took one of two members off the roll, and the other then changed the thresholds alone. A
  coordinator can also make themselves an inspector, and read anyone's batches.
- After a thief with a token made ten wrong guesses, the owner's change of password got 429, and the
  thief's token still worked.
