# Notes

## What must always hold
1. My sample is drawn only once my batch is fixed, and asking again never redraws it.
2. Faults in one technique never lower my standing in another.
3. If I win an appeal, I get exactly the standing that the corrected history would have earned, and
   appealing never leaves me worse off.
4. Nobody labels a batch uninspected without having earned that by a run of good batches.
5. Nobody inspects their own work, or rules on an appeal that they're a party to.
6. Thresholds change only when most members agree, and never for what has already been judged.
7. Only I and the inspectors see my batches, my faults and my standing.
8. Once my batches are fixed, I can't change the order in which they count.
9. Only I can change my password, and doing so signs out whoever had the old one.
10. After a handover there's exactly one coordinator, the new one.
11. If a garment of mine was recorded as missing, or its batch stands as failed, it has the label only if
    an inspector other than me has since rechecked and cleared that very garment. No new recheck clears
    one that has more faults than its batch's whole sample was allowed.
12. Reworking never changes my standing, for better or worse.
13. A garment that has the label never loses it.
14. Only I can take a garment out of my batch, and it then never gets the label.
15. Until my batch is inspected, no reply tells me which garments were drawn, except as I try to take one
    out.

## Other rules
These are the rules that neither SPEC.md nor README.md gives.

### Batches and queues
- A batch has 1 to 500 garments. Each has a tag of up to 32 capital letters, digits and hyphens.
- A tag is freed only when it leaves a draft, by an amendment or a withdrawal.
- A batch that was fixed before `smallest_batch` rose above its size is still inspected, and counts.
- Batches queue in the order in which the service accepted their first fixing, and reworks in the order
  in which it accepted them, whatever the clock said. Reworks may be rechecked in any order.
- Drafts, self-labelled batches, open appeals, reworks, other techniques and other knitters hold up no
  inspection and no self-labelling.
- In data from a release that let batches be inspected in any order, waiting batches come before new ones,
  by their time of fixing, and then of declaration.

### Standings, appeals and reworks
- The limit on all faults counts major ones too, and allowances are rounded down.
- If the members shorten a run, a knitter who already has that many good batches rises at the next one.
- At `self_labelling`, `may_self_label` is also false while `check_one_in` is 1. Whenever it's false there,
  the `advice` says why.
- Standing doesn't fade with time, and an appeal has no deadline.
- A rework's `garments` and `cleared` are in the order presented, and its `note` is "" if none was sent.
- Rechecking a batch doesn't make an inspector a party to the appeal of its inspection.

### People and votes
- Someone whose roles are taken away keeps their levels and sees their own records, and their waiting
  reworks are still rechecked. Accounts can't be deleted.
- Besides what `POST /join` refuses, a start refuses a coordinator's password that's blank or has a control
  character.
- An empty `?knitter=` names the caller, and the id of someone who was never admitted gets 404.
- A proposer has to vote too. A member may change their vote while the proposal is open.
- Only a vote settles a proposal, even a vote against that finds the majority in favour. It's counted
  among those who are members then, and keeps that count. It's rejected once half are against it, and
  lapses, with no count, once another is adopted.

### Bounds
- Thresholds are for the whole cooperative, and stay within these bounds: samples of 1 to 500, with the
  tightened one no smaller; a check of 1 batch in 1 to 100; 0 to 300 faults per 100 garments, with no more
  major ones; runs of 1 to 100.
- Quotas: 10,000 batches, 100,000 garments and 1,000 proposals for each member, 2,000 faults in an
  inspection or a recheck, 2,000 bytes in a note or a reason, and 200 techniques. The whole request of
  an inspection or a recheck has to fit in 256 KiB, which is about 127 faults with the longest notes.
