# Earning the Cooperative Label

An alpaca cooperative can't inspect every garment before its quality label goes on. This HTTP service
lets its knitters earn the right to label their own work, technique by technique. A run of good batches
earns that right, with occasional checks, and faults narrow it again. Each knitter can see their standing,
the evidence for it and the way forward.

Anyone can sign up, but it takes a role to join in the work:
- The **coordinator** gives people their roles, and lists the techniques, such as lace.
- A **member** knits garments, and votes on the thresholds that they're judged by. The member who made a
  batch is its *knitter*.
- An **inspector** records faults and rules on appeals. An inspector may be a member too, but never judges
  their own work.

A knitter first *declares* a batch, by giving its technique and the tag of each garment. That makes a
draft, which they can still change or withdraw. They then *fix* it, which means making it final, and not
mending it. Only then does the service draw a *sample* of its garments. An inspector records the faults in
that sample, which decide whether the batch gets the label, and move the knitter's *standing*.

## Running it
Build the service, and start it with a name and a password for its first coordinator:

    stet build
    COORDINATOR_NAME=rosa COORDINATOR_PASSWORD='a long password' tmp/main

It listens on `HOST` and `PORT` (127.0.0.1:8080), and keeps its data in the folder `DATA` (data/). Set
`HOSTS` to its public names when you deploy it.

This example takes one batch from its draft to its label. Run it in another shell, while the service's data
is still new. It needs Python 3, and curl 7.82 or later.

```sh
api() { curl -s -X "$2" "127.0.0.1:8080$3" -H "Authorization: Bearer $1" ${4:+--json} ${4:+"$4"}; }
pick() { python3 -c "import json, sys; print(json.load(sys.stdin)$1)"; }
enter() { curl -s "127.0.0.1:8080/$1" -d "name=$2&password=a+long+password" | pick '["token"]'; }

# Rosa admits Ana as a member and Ines as an inspector, and lists a technique.
rosa=$(enter login rosa) ana=$(enter join ana) ines=$(enter join ines)
ana_id=$(api $ana GET /me | pick '["id"]') ines_id=$(api $ines GET /me | pick '["id"]')
api $rosa PUT /people/$ana_id/roles '{"is_member":true,"is_inspector":false}' | pick '["name"]'
api $rosa PUT /people/$ines_id/roles '{"is_member":false,"is_inspector":true}' | pick '["name"]'
api $rosa PUT /techniques/lace '{"name":"Lace"}' | pick '["name"]'

# Ana declares eight garments, and fixes the batch. Five are drawn, but she isn't shown which.
draft='{"technique":"lace","garments":["A-1","A-2","A-3","A-4","A-5","A-6","A-7","A-8"]}'
batch=$(api $ana POST /batches "$draft" | pick '["id"]')
api $ana POST /batches/$batch/fix | pick '["status"]'

# Ines looks up the sample, and finds a minor fault in its first garment.
api $ines GET /batches/$batch | pick '["draw"]["sample"]'
flawed=$(api $ines GET /batches/$batch | pick '["draw"]["sample"][0]')
findings='{"faults":[{"garment":"'$flawed'","severity":"minor"}]}'
api $ines POST /batches/$batch/inspection "$findings" | pick '["status"]'

# Ana sees what she may label, and where she stands.
api $ana GET /batches/$batch | pick '["may_label"]'
api $ana GET /standings/lace | pick '["standing"]["advice"]'
```

The batch goes from `awaiting_inspection` to `passed`, and all eight garments may be labelled. Ana is told,
"After 4 more good batches in a row, you may label your own work."

## The rules
These are the main rules. NOTES.md has those that must always hold, and the finer ones.

### How a standing moves
Each knitter has a level in each technique, and starts at `normal`. The numbers here are the starting
thresholds. Any member can propose others, which are adopted if more than half of the members vote for them.

| Level | What's inspected of the batches that are fixed at this level | The way up |
|-|-|-|
| `tightened` | 10 garments of each | 3 good batches in a row |
| `normal` | 5 garments of each | 5 good batches in a row |
| `self_labelling` | 5 garments of about 1 batch in 4, picked by chance | |

A batch that's smaller than its sample is inspected whole, and one below the members' `smallest_batch`,
which starts at 1, can't be fixed. A self-labelled batch doesn't move a standing. While one of a knitter's
batches waits for an inspector, each new one in that technique is inspected too. Otherwise they could keep
back the one that was picked for a check.

At every level, a good batch has no major fault, and at most 40 faults for each 100 garments sampled, which
is 2 in a sample of 5. Too many faults cost one level, and too many major ones lead straight to
`tightened`. Either way the run starts again, and the batch doesn't get the label.

A knitter's batches in one technique are inspected in the order that they were fixed, as
`GET /queue/inspections` lists them. An inspection that's valid but out of turn saves nothing, and
gets 409 `earlier_batch_waiting`, whose message has the id of the batch to inspect next.

### Who sees a sample
While a batch is `awaiting_inspection`, its knitter gets null for its `draw.sample`, even if they're an
inspector. Otherwise they could mend just those garments. Other inspectors see it, and so does the
knitter once it's inspected. A self-labelled batch's is empty.

### Taking a garment out
While a batch is `awaiting_inspection`, its knitter can take out a garment that was spoiled, given away
or sold. It moves from `garments` to the end of `taken_out`, for good, and never gets the label. Its tag
stays in use, and the batch keeps its sample and its place in the queue.

Any other batch gets 409 `not_waiting`, and then a tag that isn't in `garments` gets 404. Next comes 409
`batch_too_small`, if fewer garments would be left than the `smallest_batch` that's in force now. Last,
a garment of the sample gets 409 `in_sample`. Otherwise a knitter could choose what the inspector sees.

### A missing garment
If a garment isn't presented, at an inspection or a recheck, the inspector records a fault whose
`severity` is `missing`. That counts as a major fault. A ruling may dismiss or downgrade it, with the
usual effect on the verdict, the standing and the other garments. But that garment gets the label only
when a recheck clears it.

### Appeals
A knitter can appeal any inspection that found a fault, once, even if the batch passed. An inspector who
neither knitted nor inspected the batch then rules, and can only dismiss faults or downgrade them to minor.
The faults count until then. After the ruling, the standing is the one that the corrected history earns,
and a batch that now passes gets the label.

### Reworks
A knitter can mend garments that missed the label at an inspection, whether their batch failed or passed,
and present them again, up to three times for each batch. An inspector other than the knitter then rechecks
every one:

| The garment has | It's cleared, and gets the label |
|-|-|
| no fault | always |
| only minor faults | if all the recheck's faults are within the batch's `faults_per_100`, for the number presented, and its own are within the `all_faults_allowed` of the batch's inspection |
| a major fault, or is missing | never |

That changes neither the batch's `status` nor the knitter's standing. A batch's `reworks` each have a
`number`, `at`, `garments`, `note`, a `status` (`waiting`, `rechecked` or `cancelled`) and a `recheck`,
which is null or has the `inspector`, `at`, `faults` and the garments `cleared`.

The inspection can still be appealed. A ruling doesn't label a garment in which a recheck found a major
fault. If it labels any garment of a waiting rework, that rework is cancelled, and isn't one of the
three.

## Routes
| Route | Who | What it takes or gives |
|-|-|-|
| `POST /join`, `POST /login` | anyone | `name` and `password`, for a bearer `token` |
| `POST /logout`, `GET /me` | signed in | |
| `POST /password` | signed in | `old_password` and `new_password`, for a new `token`. All their earlier tokens end |
| `GET /people` | coordinator | everyone who has signed up |
| `PUT /people/:id/roles` | coordinator | `is_member`, `is_inspector` |
| `PUT /techniques/:code` | coordinator | `name` |
| `GET /techniques`, `GET /thresholds` | signed in | |
| `POST /batches` | member | a draft: `technique`, and the tags of its `garments` |
| `PUT /batches/:id`, `DELETE /batches/:id` | its knitter | replaces or withdraws a draft |
| `POST /batches/:id/fix` | its knitter | fixes it, and draws its sample |
| `DELETE /batches/:id/garments/:tag` | its knitter, while a member | takes an undrawn garment out of a waiting batch |
| `GET /batches`, `GET /batches/:id` | its knitter, inspector | `status`, faults, `reworks`, `taken_out`, and the garments it `may_label` |
| `GET /standings` | its knitter, inspector | the level and the way forward in each technique |
| `GET /standings/:technique` | its knitter, inspector | the same, with each inspection as `evidence` |
| `GET /queue/inspections`, `GET /queue/appeals`, `GET /queue/reworks` | inspector | what's waiting, oldest first, each with its `knitter_name` |
| `POST /batches/:id/inspection` | inspector | `faults`, each a `garment`, a `severity` (`major`, `minor` or `missing`) and an optional `note` |
| `POST /batches/:id/appeal` | its knitter | `reason` |
| `POST /batches/:id/ruling` | another inspector | `is_upheld`, `reason`, and the faults to `dismiss` or to `downgrade` to minor, by position from 0 |
| `POST /batches/:id/reworks` | its knitter, while a member | the tags of the mended `garments`, and an optional `note` |
| `POST /batches/:id/reworks/:number/recheck` | inspector | `faults`, as at an inspection |
| `POST /proposals` | member | `reason`, and `thresholds` in the form that `GET /thresholds` gives |
| `GET /proposals`, `GET /proposals/:id` | member | `status`, the `count` and `my_vote` |
| `PUT /proposals/:id/vote` | member | `in_favour` |
| `GET /healthz` | anyone | |

An inspector adds `?knitter=ID` to see someone's batches or standings. A long list comes in pages:
pass `limit` (up to 200), and the last page's `next` as `from`. A refusal is
`{"error": code, "message": …}`. Send an `idempotency-key` header to make a write safe to repeat.

A wrong `old_password` gets 403 `bad_password`. Guesses are slowed as at login, and after ten an
account gets one try every 30 seconds, with 429 in between. A `new_password` is refused as it would be
at `POST /join`. Nobody can set another's password, so a forgotten one can't be reset.

## Handing over the coordinator's office
Stop the service, and start it with a name that no account has, and a password that `POST /join` would
accept:

    COORDINATOR_NAME=marta COORDINATOR_PASSWORD='another long password' tmp/main

That creates Marta's account, and makes her the only coordinator. She can then change the password by
`POST /password`. Every earlier coordinator gets 403 on the coordinator's routes, even with a token from
before. They keep their account, password, records and any role as member or inspector.

A start that creates no account changes nobody's office or password, as with no name or a name that's
taken. The same goes for a name and password that `POST /join` would refuse, such as a password that's too
short or is the name, and it logs a warning. The service still starts, even with no data yet, so check
that the new coordinator can `GET /people`. Someone who already has an account needs another, under a new
name, for the office.

## Limits
These limits apply to earning a standing:
- A tiny batch counts as much as a large one, until the members raise `smallest_batch`. So five single
  garments can earn the right to label batches of 500.
- Trying to take a garment out tells its knitter whether it was drawn, by 409 `in_sample`. So they can
  try their faulty garments, lose those that weren't drawn, and mend those that were. That can take a
  knitter all the way to `self_labelling`.
- Batches that were fixed before a failure keep their smaller sample, and still count toward leaving
  `tightened`.
- The technique is the knitter's word. The service can't tell cables that were declared as lace.
- A tag is unique only for its knitter. The service can't recognize a garment under another tag or
  another knitter, and gives it a new draw.

These apply to inspections, appeals and reworks:
- A sampled garment that was spoiled, given away or sold stays in its batch. If it isn't presented, the
  inspector records it as `missing`, even when it was honestly lost.
- An inspector who passes a batch by mistake can't take that back.
- A recheck can't be appealed, and one inspector can do all three of a batch's rechecks, even the one who
  failed it.
- A ruling that passes a batch labels a garment that a recheck refused only for minor faults, however many
  it found.
- A former member can still appeal, but can't present again what a ruling cancelled. So if it labels
  part of their waiting rework, the rest isn't rechecked.

These apply to accounts, and to running the service:
- The coordinator is trusted to admit each person once, and to keep the roll of members honestly.
  Someone with two accounts has two votes, and a majority is of whoever is on the roll.
- Names can look alike, so the coordinator should go by the id, which each person sees at `GET /me`.
  `?knitter=` takes only an id.
- A thief who has someone's token and keeps guessing at `old_password` can hold up the owner's change
  of password with 429s. No other route signs someone out everywhere.
- A start that names a new coordinator, and then fails on a busy port, has still handed over.
- Stop the service before you restore a copy of its data. A draft that was fixed since the copy was made
  is a draft again, and gets a new draw.

## What's proved, and what's only tested
`stet prove --thorough` runs the proofs, and `stet test --thorough --scripts` runs the tests. The proofs take
the store's and the sign-in's library code on trust, and cover calls that return. Each rule below is
assured in one of four ways:
- A rule that's **proved of every route** covers any route that's added later too (src/state.stet). It says
  what can't be saved, and not that a valid request is accepted, or saved as it was sent. These rules are
  also checked on every change, except a draw's level, when a standing falls, and that no label is lost.
- A rule that's **proved of a function** covers one route, or a function that routes call. Unless the rule
  speaks of the route, it's only tested that a route passes the right values and sends the answer.
- A rule that's **checked on every change** isn't proved, but a change that breaks it is refused, and saves
  nothing.
- The rest is **only tested**.

The *pass mark* is how many faults a good batch may have, and the *runs* are how many good batches in a row
each level asks for. A knitter's *history* is their inspections in one technique. SPEC.md's three promises
come first.

### A sample is drawn only after its batch is fixed, and is never redrawn
Proved of every route:
- No route changes a fixed batch's technique, sample or pass mark, adds a garment to it or removes the
  batch. A draft has no sample.
- A sample has the size that's due at the level which the knitter's history has earned. Its garments are
  all in the batch, and none is drawn twice. The batch gets the pass mark in force when it's fixed.

Proved of a function:
- The route that fixes a batch draws once, stores that draw, and shows no other. The draw is given a fresh
  random number from the system, which is trusted to be unguessable.

Only tested:
- The draw uses that number fairly. Every garment is as likely to be drawn, and a self-labelling knitter is
  checked as often as the members chose.
- A sample outlasts crashes and disk faults.

### Faults in one technique never lower a standing in another
Proved of every route:
- A new inspection goes at the end of the history in its batch's technique.
- A standing falls only when that knitter's history in that technique gains an inspection. So no appeal,
  vote or fault in another technique lowers its level, or shortens its run at the same level.

### A successful appeal gives the standing that the corrected history earns
Proved of every route:
- What an inspector recorded is never rewritten, and keeps its place in the history. So a corrected history
  has every later inspection, even one that took place, or had a larger sample, only because of the wrong
  finding.
- Only the knitter appeals, and only once. There's one ruling, by an inspector who neither knitted nor
  inspected the batch. An upheld appeal dismisses or downgrades at least one fault, and nothing else
  corrects any.

Proved of a function:
- When the route accepts a ruling, it stores it with that batch's inspection, which gets just the
  corrections that the request names.
- A standing is the stored history replayed from `normal`, with the faults that still stand.

Only tested:
- The route leaves every other result in the history as it was, which the promise also needs. That's proved
  just of `what_an_appeal_does` in src/history_edits.stet, which makes the same edit, but which nothing
  calls. The route itself is tested against a plain model, which rewrites its history as if the faults had
  been right all along.

### The right to self-label is earned
Proved of every route:
- A batch goes uninspected only at `self_labelling`, and only while none of the knitter's batches in that
  technique is waiting.

Proved of a function:
- Each verdict moves a standing by the rules under How a standing moves. `self_labelling` takes a full run
  of good batches, with no failed one since.
- While the runs stay the same, `way_forward` gives exactly the number of good batches needed. And no past
  bars the way: with the starting runs, 3 + 5 good batches in a row always reach `self_labelling`.
- `may_self_label` is true exactly for a member whose next batch the rules would let go uninspected.

Only tested:
- A knitter who follows the `advice` gets to label their work exactly if it promised that.

### An inspection is fair
Proved of every route:
- Only a waiting batch is inspected, by an inspector other than its knitter, and faults are recorded only
  on its sample. A batch is marked as inspected only by an inspection of its own.
- A new inspection has no appeal or correction yet. It's judged by the batch's sample size and pass mark,
  and counts toward the runs then in force.
- Each batch that's fixed gets a later turn than those before it, and keeps it.

Proved of a function:
- When the route accepts an inspection, it stores each fault with the garment and severity sent.
- A verdict follows exactly from the faults that still stand and the pass mark, and a sample with no faults
  is always good. A `missing` one counts as major, until a ruling corrects it.

Checked on every change:
- Only the first of a knitter's waiting batches in a technique is inspected. Finding the first is only
  tested.

### Only its knitter changes what's in a batch
Proved of every route:
- Only its knitter declares, changes or fixes a draft.
- Only its knitter changes which garments are in a batch. Once it's fixed, they can only take out one that
  wasn't drawn, and only while they're a member and the batch awaits its inspection. The other garments
  keep their order, and are at least as many as the `smallest_batch` then in force.

Proved of a function:
- When the route takes a garment out, it's the one that the request names.

Checked on every change:
- No tag is in two of a knitter's batches, and a member's quotas hold. Both count tags that were taken out.

Only tested:
- Only a member declares batches, and a draft is stored with the tags sent.

### The label goes on the right garments, and stays there
Proved of every route (src/labels.stet):
- A garment that has the label never loses it. That rests on the check of waiting reworks, below.
- A garment that was taken out stays out, and never has the label in that batch. That rests on a check of
  every batch that's saved or loaded: no tag is in both `garments` and `taken_out`.

Proved of a function:
- A garment is in `may_label` in just three cases: its batch is self-labelled; a recheck cleared it; or its
  batch is good, and neither the inspection nor a recheck found it missing, or found a major fault that
  still stands. So a `failed` batch lists only garments that a recheck cleared.
- A garment that was recorded as missing is listed only if a recheck cleared it, whatever the ruling. That
  it's a later recheck rests on the check of waiting reworks too.
- A batch is never shown with a tag in both `taken_out` and `may_label`.

Checked on every change:
- No garment of a waiting rework has the label. So a labelled one can't be presented, and a ruling that
  labels one has to cancel its rework.

### A rework is rechecked fairly, and leaves the standing alone
Proved of every route:
- Only its knitter, while a member, presents a rework of an inspected batch, and only with that batch's
  garments. A batch has one rework waiting at a time, and at most three that weren't cancelled. A rework
  is never rewritten or removed, and is rechecked or cancelled only once.
- A recheck is by an inspector other than the knitter, and has faults only on the garments presented.
  It clears exactly those that the table under Reworks allows, at the rate from when the batch was fixed.
  So no new one clears a garment that has more faults than its batch's whole sample was allowed.
- A rework is cancelled only if one of its garments then has the label.

Proved of a function:
- When the route accepts a recheck, it stores each fault with the garment and severity sent.
- The routes that present and recheck change nothing that a standing is worked out from: no inspection,
  role or threshold, and no batch that awaits an inspection.

Only tested:
- A rework is stored with the garments and the note sent, and reworks queue in order.

### The members choose the thresholds
Proved of every route:
- Only a member votes, only for themselves and only on an open proposal, whose wording never changes.
- Thresholds change only to an open proposal's, with more than half of the members in favour.

Only tested:
- A vote is stored the way that it was cast, voters are shown the right totals, and a proposal is rejected
  once half of the members are against it.

### A knitter's records are private, and a waiting sample is hidden from them
Proved of every route:
- A route opens a knitter's batches and inspections only for that knitter or an inspector (src/main.stet).
  This one is about reading, so it has no check on each change. It leaves out what the store's own indexes
  and rules know, such as how many batches someone has waiting.

Proved of a function (src/privacy.stet):
- Unless you're an inspector, asking for a batch or a standing tells you nothing of other knitters' batches
  or inspections, even by a refusal. That leaves out the lists of batches, the evidence, the replies to
  writes, and how long a reply takes.
- A waiting batch looks the same to its knitter whichever garments were drawn, even if they're an
  inspector. Its `draw.sample` is null just for them, and just while it waits.

Only tested:
- No route tells another member, a coordinator, a former inspector or a stranger of a knitter's draft, tag,
  fixing, taking out, inspection, verdict, appeal, ruling, rework or recheck. A coordinator can still make
  themselves an inspector.
- No route but taking out tells a knitter of their waiting sample, even by a refusal or a repeated
  idempotency key.

### Accounts and the coordinator's office are safe
Checked on every change:
- Only a coordinator gives roles and lists techniques, and no technique is removed.

Only tested:
- A new password takes the old one, and ends it and every earlier token, even in a race with another change
  or a login.
- A handover leaves exactly one coordinator, even through crashes and disk faults. A start appoints nobody
  whom `POST /join` would refuse, and serves, with a warning that doesn't have the password.

### The service works as a whole
Only tested:
- Valid requests are accepted, and the replies show what they should. A plain model follows two knitters'
  standings, evidence and labels, and the queues of inspections and reworks, through batches of 1 to 12,
  garments taken out or missing, inspections out of turn, appeals, reworks, votes, crashes and a clock that
  goes back.
- Lists and queues are paged in order, a queue has each `knitter_name`, refusals come in the right order,
  and there are at most 200 techniques.
- Simultaneous requests give one inspection, one ruling, one rework, one recheck and one winning proposal.
  A garment leaves its batch once, and in a race with the inspection it either leaves or is judged with
  the rest.
- Data from earlier releases still opens. From before batches had turns, it keeps its order
  (test/upgrade_turns.py), and from before reworks, it can be reworked (test/upgrade_reworks.py). From
  before `taken_out`, it has that empty (test/upgrade_taking_out.py). From before samples were hidden, it
  keeps its samples, and what its rechecks cleared (test/upgrade_hidden_samples.py).
- The built server takes the largest requests (test/largest.py).
