// The tests that `State.rules` makes of every change. Each compares the data before and after it,
// and `user` is who the change was made for.
part batch_rules, inspection_rules, appeal_rules, rework_rules, vote_rules

import server/private_rows { Private }
import server/store
import ./batch { Batch, Draw, Garments, Tag }
import ./history
import ./inspection { Appeal, Fault, Faults, Inspection }
import ./ladder
import ./rework { Rework }
import ./state { opened, Roles, State }
import ./voting { Proposal }
