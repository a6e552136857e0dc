# Reviews

## 2027-01-08, of commit 7c93b1a
**No bug found.** All of this was tried on the built server.
- 18,000 random steps against a model written for this review: fixing, taking out, inspections, appeals,
  reworks, votes, lost memberships and kills. Standings, evidence, labels and paged queues all agreed.
- Strangers, other members, a former inspector and a former coordinator. Repeated idempotency keys, other
  people's cursors, and odd tags, numbers, names and JSON.
- Races of fixing with amending, and of taking out with itself and with two inspections. A kill amid four
  writers, after which all 1,661 samples that had been shown were unchanged.
- Both quotas: 10,000 batches in one history, and 200 batches of 500 with 2,000 faults in every inspection
  and recheck. Lists, evidence, a fixing and a ruling then took 0.03 s at most.
- README.md's example, a handover, and data behind a link. A second server on the same data doesn't start,
  and nor does one whose journal is damaged or missing. One whose journal was cut short starts without
  the later changes, and logs only that it removed an incomplete line.

### For the owner to decide
1. **A sampled garment can't be taken out, though the ticket makes no such exception.** It gets 409
   `in_sample` (the open question in NOTES.md). Allowing it would let a knitter drop their faulty samples.
   But one who honestly sold or spoiled such a garment gets a fault for it.
2. **Nothing says how severe that fault is, and either choice does harm.** NOTES.md makes a missing garment
   a major fault only at a recheck. With 20 garments and a sample of 5:
   - Two recorded as minor: the batch passes, the run grows, and `may_label` has all 20, even the missing
     two. So a knitter could hide their two worst samples.
   - One recorded as major: the batch fails, and the knitter falls to `tightened`. If an appeal dismisses
     the fault, the garment that's gone is in `may_label`, which the ticket set out to prevent.
3. **Taking out gets round `smallest_batch`.** With that at 20, a batch of 20 was cut to its sample, and
   still added 1 to the run. The ticket allows this, but `smallest_batch` is the members' only answer to
   tiny batches.
4. **One minor fault fails a batch of 1 or 2,** since allowances are rounded down. A knitter at `normal` with
   one minor fault in 2 garments fell to `tightened`.
5. **A recheck's major fault can't be appealed, and outlasts a successful appeal.** The inspector who failed
   a batch rechecked it and found one. The appeal then dismissed the inspection's only fault, and that
   garment stayed unlabelled. Only another rework can clear it.
6. **Names can look alike.** `аna` with a Cyrillic `а` signed up beside `ana`. The coordinator has only names
   and ids to go by when giving roles, so could admit an impostor.

### Gaps that the owner has already accepted
Each could hurt someone, and each behaves as README.md or NOTES.md says.
- Five batches of one garment earned the right to label 500 unchecked.
- A failed batch that's declared under new tags gets a new draw, and can pass.
- A knitter who won an appeal stayed `tightened`, for a fault in a sample of 10 that was drawn only because
  of the wrong finding.
- A former member's successful appeal cancelled their waiting rework, and they can't present it again.
- A coordinator took one of two members off the roll, and the other then changed the thresholds alone. A
  coordinator can also make themselves an inspector, and read anyone's batches.
- After a thief with a token made ten wrong guesses, the owner's change of password got 429, and the
  thief's token still worked.

## 2027-01-08, a second review, of commit 5443b80
**No bug found.** This looked where the first review didn't, again on the built server.
- Random data from three earlier builds, opened by this one directly and by way of each later one. Batches,
  standings, evidence, proposals and the queues of inspections and appeals were unchanged. Those builds
  refuse to start on this one's data, and nothing is lost by trying.
- Twelve kills and SIGTERMs amid heavy writing. All 3,449 samples that had been shown kept their garments
  and their order. While the journal couldn't grow, fixing got 507, showed no sample and left a draft.
- The draw's fairness. Of 4,000 batches at `self_labelling`, 1,007 were checked, evenly across garments, and
  one check didn't foretell the next. Ten copies of the same data drew ten different samples.
- 500 members voting on two proposals at once: one was adopted at 251, and the other lapsed. The limits of
  1,000 proposals and 200 techniques, and pages of proposals and of people.
- Four members each repeating a fixing under 100,000 idempotency keys, with `STET_MEMORY=1G`. The server
  grew to about 600 MB, and another member could still write.
- Handovers with odd names and passwords, repeated sign-ups and logins after a change of password, a logout
  across a kill, `HOSTS`, and odd paths, methods and queries.

### For the owner to decide
1. **A knitter sees the sample as soon as it's drawn,** which may be weeks before the inspection. So they
   can mend just those 5 of 20, or move the tags to their best work, and all 20 get the label. Limits in
   README.md doesn't say so.
2. **The technique is the knitter's word, and nobody can correct it.** Ana was `tightened` in cable and
   `self_labelling` in lace. She changed six cable drafts to lace and fixed them, and three were labelled
   unchecked. Any fault in the others would have counted in lace.
3. **Fixing ahead escapes the tightened sample.** A newcomer fixed nine batches of 20, and the first had a
   major fault. The other eight took her from `tightened` to `self_labelling`, with never a sample of 10.
   That follows NOTES.md, but README.md's table says "10 garments of every batch".
4. **An inspector can't take back a mistaken pass.** After `{"faults":[]}`, as if sent for the wrong batch,
   the right findings got 409 `not_waiting`, and an appeal 409 `no_faults`. The label and the run stay.
5. **One garment can use a whole recheck's allowance.** Of 100 presented, one had 40 minor faults, and was
   cleared. That's the rule as the owner gave it.
6. **A coordinator's password may be their own name.** A start with `marta quispe` as both handed over the
   office, though `POST /join` and `POST /password` refuse such a password. README.md asks for one that
   joining would accept, but nothing warns of this one. A start that failed on a busy port also handed over.
7. **Restoring a copy while the server runs can lose writes that it accepted.** With the files overwritten in
   place, a fixing got 200, no warning was logged, and the next start refused the damaged journal. With the
   folder swapped, a fixing got 200 and was a draft again after a restart, though a write 12 s later got
   503. That's the store's behaviour, and README.md says nothing of backups, or of stopping first.
8. **An inspector can't look up a knitter by name.** `?knitter=` takes an id, `GET /people` gets 403, and
   names are only in the queues. An empty `?knitter=` shows the inspector's own standing, with 200.
