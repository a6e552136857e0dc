# Notes

## Open questions
- **After an appeal, do later inspections still count?** Here they do. The "corrected history" is
  the same inspections, with the appealed faults corrected. A later batch may have been checked, or
  given a larger sample, only because of the wrong finding, but its faults are real and stay. So
  that no stricter pass mark outlives an appeal, the pass mark is the same at every level.
- **How do the members choose thresholds?** Here, by more than half of all current members, for the
  whole cooperative and not for each technique. The starting numbers are ours, until they vote.
- **Who is a member or an inspector?** Here a coordinator says so, and is trusted to admit each
  person once. Someone with two admitted accounts has two votes and two histories.

## What must always hold
1. My sample is drawn only once my batch is fixed, and asking again never redraws it.
2. Faults in one technique never lower my standing in another.
3. If I win an appeal, I get exactly the standing that the corrected history would have earned, and
   appealing never leaves me worse off.
4. Nobody labels a batch uninspected without having earned that by a run of good batches.
5. Nobody inspects their own work, or rules on an appeal that they're a party to.
6. Thresholds change only when most members agree, and never for what has already been judged.
7. Only I and the inspectors see my batches, my faults and my standing.
