# Notes

## What must always hold
1. My sample is drawn only once my batch is fixed, and asking again never redraws it.
2. Faults in one technique never lower my standing in another.
3. If I win an appeal, I get exactly the standing that the corrected history would have earned, and
   appealing never leaves me worse off.
4. Nobody labels a batch uninspected without having earned that by a run of good batches.
5. Nobody inspects their own work, or rules on an appeal that they're a party to.
6. Thresholds change only when most members agree, and never for what has already been judged.
7. Only I and the inspectors see my batches, my faults and my standing.
8. Once my batches are fixed, I can't change the order in which they count.
9. Only I can change my password, and doing so signs out whoever had the old one.
10. After a handover there's exactly one coordinator, the new one.
11. While my batch stands as failed, a garment of it has the label only if an inspector other than me
    has rechecked and cleared that very garment.
12. Reworking never changes my standing, for better or worse.
13. A garment that has the label never loses it.
14. A garment that I've taken out never gets the label.
15. Only I can take a garment out of my batch.
16. Until my batch is inspected, no reply tells me which garments were drawn, except as I try to take one
    out.
17. A garment that was recorded as missing gets the label only when a later recheck clears it.
18. No new recheck clears a garment that has more faults than its batch's whole sample was allowed.

## Other rules
- A batch has 1 to 500 garments. Each has a tag of up to 32 capital letters, digits and hyphens.
- A knitter uses a tag once, so they can't declare the same tags for another draw. Withdrawing a
  draft frees its tags. A reworked garment keeps its tag, which stays in use.
- A tag is unique only for its knitter. The service can't recognize a garment under another tag or
  another knitter.
- A fixed batch can't be withdrawn, and nor can a rework.
- A member may take a garment that wasn't drawn out of a batch of theirs that awaits its inspection. It
  can't be put back or reworked. Its tag stays in use, and counts toward their quota. The batch keeps
  its place in the queue. One that's already below `smallest_batch` is inspected and counts as usual.
- One knitter's batches in one technique are inspected in the order in which the service accepted
  their fixing, whatever the clock said. Fixing again doesn't move a batch. Drafts, self-labelled
  batches, open appeals, other techniques and other knitters hold nothing up.
- In data from a release that let batches be inspected in any order, inspections keep their order.
  Its waiting batches come before new ones, by their time of fixing, and then of declaration.
- While any of a knitter's batches in a technique waits for an inspector, each new one in that
  technique is inspected too. Otherwise they could keep back the one that was picked for a check.
- `may_self_label` is true only if the knitter's next batch could go uninspected. So it's false for a
  former member, who keeps their level, and while `check_one_in` is 1. The advice says why.
- A batch smaller than the sample is inspected whole, and counts as much as a large one. The members
  can raise `smallest_batch` from 1, and a smaller batch then can't be fixed, or made by taking out.
- The limit on all faults counts major ones too, and allowances are rounded down. If the members
  allow some major faults, the garments that have them still get the label only by a rework.
- A self-labelled batch adds nothing to a history.
- A batch keeps the sample and the pass mark from when it was fixed. Its result counts toward the
  run that's in force when it's inspected, so a shorter run promotes at the next good batch.
- Standing doesn't fade with time, and an appeal has no deadline.
- Any inspection with a fault can be appealed, even a good one, and even by a former member. The
  faults count until the ruling, which can only dismiss or downgrade them. It leaves every sample as
  it was drawn, and gives the label to a batch that now passes. But a garment that was missing, or in
  which a recheck found a major fault, gets the label only by being cleared later. One that a recheck
  refused only for minor faults gets it with the rest.
- After an appeal, later inspections still count, even one that took place, or had a larger sample,
  only because of the wrong finding. The pass mark is the same at every level.
- A member may present unlabelled garments of any inspected batch of theirs, failed or passed. A batch
  has one rework waiting at a time, and three in all. A rework that was accepted is still rechecked
  once its knitter has left.
- A recheck looks at every garment presented. It clears those with no fault, and never one that's missing
  or has a major fault. It clears those with only minor faults if all its faults are within
  `faults_per_100` for the number presented, at the rate from when the batch was fixed, and rule 18
  allows it. It can't be changed or appealed, and one from before that rule keeps what it cleared.
- A rework's `garments` and `cleared` are in the order presented, and its `note` is "" if none was sent.
- Reworks queue in the order in which the service accepted them, whatever the clock said, and may be
  rechecked in any order. They hold up no inspection and no self-labelling.
- A ruling that gives the label to any garment of a waiting rework cancels that whole rework, which
  keeps its number and doesn't count toward the three.
- The inspector who failed a batch may recheck it. Rechecking doesn't make someone a party to the
  appeal of its inspection.
- The coordinator is trusted to admit each person once, and to keep the roll of members honestly.
- A start that creates a coordinator's account makes that the only coordinator. Earlier ones keep
  their account, password, records and other roles. Any other start changes nobody's office. A start also
  refuses a password that's blank or has a control character.
- Changing a password takes the old one, with guesses limited as at login, and a new one that signing
  up would accept. A refusal changes nothing. A forgotten password can't be reset. No other route
  signs someone out everywhere.
- Someone whose roles are taken away still sees their own records. Accounts can't be deleted.
- A coordinator sees no batches or standings without the inspector's role, which they can give
  themselves.
- A proposer has to vote too. A member may change their vote while the proposal is open, and members
  see the totals and their own vote.
- Thresholds are for the whole cooperative, and need more than half of its current members.
- Only a vote settles a proposal, even a vote against that finds the majority in favour. It's counted
  among those who are members then, is rejected once half are against it, and lapses once another is
  adopted.
- Thresholds stay within these bounds: samples of 1 to 500, with the tightened one no smaller; a check
  of 1 batch in 1 to 100; 0 to 300 faults per 100 garments, with no more major ones; runs of 1 to 100.
- Quotas: 10,000 batches, 100,000 garments and 1,000 proposals for each member, 2,000 faults in an
  inspection or a recheck, 2,000 bytes in a note or a reason, and 200 techniques. The whole request of
  an inspection or a recheck has to fit in 256 KiB, which is about 127 faults with the longest notes.
