fn outcome_of(votes: Str) -> Outcome? {
  count_of(votes.bytes.map(vote => if vote == '-' { none } else { some(vote == 'y') })).outcome()
}

test outcome_of {
  "y"    => :adopted
  "y-"   => none
  "yn"   => :rejected
  "yn-"  => none
  "yyn"  => :adopted
  "yy--" => none
  "yyy-" => :adopted
  "nn--" => :rejected
}
