// The tests that `State.rules` makes of every change. Each compares the data before and after it,
// and `user` is who the change was made for.
part batch_rules, inspection_rules, appeal_rules, rework_rules, vote_rules

import server/private_rows { Private }
import server/store
import ./batch { Batch, Draw, Garments, Tag }
import ./history
import ./inspection { Appeal, Fault, Faults, Inspection }
import ./ladder
import ./rework { Rework }
import ./state { Roles, State }
import ./voting { Proposal }

// A rule has to see every knitter's rows.
pub fn opened<T>(stored: Private<T>) -> read T {
  stored.read(private_rows.read_as(stored.owner)) else panic("an owner can read their own row")
}
