// These tests break each rule in `State.rules` on purpose. The mutations never do, so nothing else
// would notice if a rule were weakened or removed.
import ../share/trading { day_of }
import ./area { london }

// Ann manages Quay, and Bo manages no branch. Max and Meg are area managers.
fn rank_of(user_id: Str) -> Int {
  if user_id == "max" or user_id == "meg" { Role.area_manager.rank() } else { 0 }
}

fn quay() -> Branch {
  Branch { name: "Quay", trading: Trading { opened: day_of("2027-01-10") }, manager_ids: ["ann"] }
}

fn with_quay() -> State {
  var current = State { area: london() }
  current.branches.insert("quay", quay())
  current
}

// Whether the rules let `user_id` make this edit on 1 March 2027.
fn is_allowed(before: State, user_id: Str, make_edit: fn(edit State)) -> Bool {
  var after = copy before
  var tx = saved_state.fake_tx(user_id, day_of("2027-03-01").start_of_day(), rank_of(user_id))
  make_edit(edit after)
  saved_state.run_rules(before, after, edit tx)
  tx.broken_rule is none
}

test "only an area manager sets someone else's name" {
  user = each("ann", "bo", "max")
  expect is_allowed(with_quay(), user, db => db.names.put("ann", "Ann")) == (user != "bo")
}

test "only an area manager changes the branches" {
  user = each("ann", "bo", "max")
  taken = Branch { ..quay(), manager_ids: ["bo"] }
  expect is_allowed(with_quay(), user, db => db.branches.put("quay", taken)) == (user == "max")
  expect is_allowed(with_quay(), user, db => db.branches.remove("quay")) == (user == "max")
}

test "only an area manager changes the area" {
  user = each("ann", "max")
  expect is_allowed(with_quay(), user, db => db.area = london("2026-01")) == (user == "max")
}
