// These tests break each rule in `State.rules` on purpose. The routes never do, so nothing else
// would notice if a rule were weakened or removed.

const plain = Terms { title: "Plain", requires_credit: true, requires_source: false }

// Returns whether the rules let `user_id` make this edit. Sam is the only steward.
fn is_allowed(user_id: Str, make_edit: fn(edit State)) -> Bool {
  var before = State {}
  before.licenses.put("BY", plain)
  role = if user_id == "sam" { access.steward_rank } else { access.member_rank }
  var after = copy before, tx = saved_state.fake_tx(user_id, Moment.epoch(), role)
  make_edit(edit after)
  saved_state.run_rules(before, after, edit tx)
  tx.broken_rule is none
}

test "only a steward can change the table of terms" {
  lax = Terms { ..plain, requires_credit: false }
  expect is_allowed("sam", state => state.licenses.put("BY", lax))
  expect not is_allowed("ann", state => state.licenses.put("BY", lax))
  expect not is_allowed("ann", state => state.licenses.put("Lax", lax))
}

test "a license is never removed, and mentions only others in the table" {
  expect not is_allowed("sam", state => state.licenses.remove("BY"))
  picky = Terms { ..plain, never_with: ["typo"] }
  expect not is_allowed("sam", state => state.licenses.put("BY", picky))
}

test "the table has at most 100 licenses" {
  expect is_allowed("sam", state => for i in 1..100 { state.licenses.put("L{i}", plain) })
  expect not is_allowed("sam", state => for i in 1..101 { state.licenses.put("L{i}", plain) })
}
