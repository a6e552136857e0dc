# Notes

## Open questions
- **Should someone be able to end all their sessions without changing their password?** Here they
  can't. Beyond the limits at login, an account gets ten wrong old passwords and then one try every 30
  seconds. So a thief who has a token and keeps guessing can hold up its owner's change with 429s. A
  route that signs out everywhere would stop one who has only a token.

## What must always hold
1. My sample is drawn only once my batch is fixed, and asking again never redraws it.
2. Faults in one technique never lower my standing in another.
3. If I win an appeal, I get exactly the standing that the corrected history would have earned, and
   appealing never leaves me worse off.
4. Nobody labels a batch uninspected without having earned that by a run of good batches.
5. Nobody inspects their own work, or rules on an appeal that they're a party to.
6. Thresholds change only when most members agree, and never for what has already been judged.
7. Only I and the inspectors see my batches, my faults and my standing.
8. Once I've seen my samples, I can't change the order in which my batches count.
9. Only I can change my password, and doing so signs out whoever had the old one.
10. After a handover there's exactly one coordinator, the new one.

## Other rules
- A batch has 1 to 500 garments. Each has a tag of up to 32 capital letters, digits and hyphens.
- A knitter uses a tag once, so they can't declare the same tags for another draw. Withdrawing a
  draft frees its tags. A reworked garment needs a new one.
- A tag is unique only for its knitter. The service can't recognize a garment under another tag or
  another knitter.
- A fixed batch can't be withdrawn. If a sampled garment isn't presented, the inspector records that
  as a fault.
- One knitter's batches in one technique are inspected in the order in which the service accepted
  their fixing, whatever the clock said. Fixing again doesn't move a batch. Drafts, self-labelled
  batches, open appeals, other techniques and other knitters hold nothing up.
- In data from a release that let batches be inspected in any order, inspections keep their order.
  Its waiting batches come before new ones, by their time of fixing, and then of declaration.
- While any of a knitter's batches in a technique waits for an inspector, each new one in that
  technique is inspected too. Otherwise they could keep back the one that was picked for a check.
- `may_self_label` is true only if the knitter's next batch could go uninspected. So it's false for a
  former member, who keeps their level, and while `check_one_in` is 1. The advice says why.
- A batch smaller than the sample is inspected whole, and counts as much as a large one. The members
  can raise `smallest_batch` from 1, and a smaller batch then can't be fixed.
- The limit on all faults counts major ones too, and allowances are rounded down. If the members
  allow some major faults, the garments that have them still don't get the label.
- A self-labelled batch adds nothing to a history.
- A batch keeps the sample and the pass mark from when it was fixed. Its result counts toward the
  run that's in force when it's inspected, so a shorter run promotes at the next good batch.
- Standing doesn't fade with time, and an appeal has no deadline.
- Any inspection with a fault can be appealed, even a good one, and even by a former member. The
  faults count until the ruling, which can only dismiss or downgrade them. It leaves every sample as
  it was drawn, and gives the label to a batch that now passes.
- After an appeal, later inspections still count, even one that took place, or had a larger sample,
  only because of the wrong finding. The pass mark is the same at every level.
- The coordinator is trusted to admit each person once, and to keep the roll of members honestly.
- A start that creates a coordinator's account makes that the only coordinator. Earlier ones keep
  their account, password, records and other roles. Any other start changes nobody's office.
- Changing a password takes the old one, with guesses limited as at login, and a new one that signing
  up would accept. A refusal changes nothing. A forgotten password can't be reset.
- Someone whose roles are taken away still sees their own records. Accounts can't be deleted.
- A coordinator sees no batches or standings without the inspector's role, which they can give
  themselves.
- A proposer has to vote too. A member may change their vote while the proposal is open, and members
  see the totals and their own vote.
- Thresholds are for the whole cooperative, and need more than half of its current members.
- Only a vote settles a proposal, even a vote against that finds the majority in favour. It's counted
  among those who are members then, is rejected once half are against it, and lapses once another is
  adopted.
- Thresholds stay within these bounds: samples of 1 to 500, with the tightened one no smaller; a check
  of 1 batch in 1 to 100; 0 to 300 faults per 100 garments, with no more major ones; runs of 1 to 100.
- Quotas: 10,000 batches, 100,000 garments and 1,000 proposals for each member, 2,000 faults in an
  inspection, 2,000 bytes in a note or a reason, and 200 techniques. An inspection's whole request
  has to fit in 256 KiB, which is about 127 faults with the longest notes.
