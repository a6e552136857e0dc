// These tests break each rule in `State.rules` on purpose. The routes never do, so nothing else
// would notice if a rule were weakened or removed.

// Returns the name of the rule that refuses this edit by `user_id`, or none if it's allowed.
fn refusal(before: State, user_id: Str, make_edit: fn(edit State), role: Int = 0) -> Text? {
  var after = copy before, tx = saved_state.fake_tx(user_id, Moment.epoch(), role)
  make_edit(edit after)
  saved_state.run_rules(before, after, edit tx)
  tx.broken_rule.map(broken => "{broken.text()}")
}

test "nobody gives themselves a role" {
  roles = Roles { is_member: true, is_inspector: true }
  expect refusal(State {}, "ana", state => state.roles.put("ana", roles))
    == "only a coordinator gives roles"
}

test "only a coordinator lists a technique, and none is removed" {
  rule = "only a coordinator lists a technique, and none is removed"
  var before = State {}
  before.techniques.put("lace", Technique { name: "Lace" })
  cables = Technique { name: "Cables" }
  expect refusal(before, "ana", state => state.techniques.put("cables", cables)) == rule
  expect refusal(before, "co", state => state.techniques.put("cables", cables), role: 1) is none
  expect refusal(before, "co", state => state.techniques.remove("lace"), role: 1) == rule
}
