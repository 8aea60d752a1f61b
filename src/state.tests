// These tests break each rule in `State.rules` on purpose. The mutations never do, so nothing else
// would notice if a rule were weakened or removed.
import ../share/trading { day_of, month_of }
import ./sales_return { Action, Entry, Event, Status }
import ./testing/requests { entry_of, london }

// Ann manages Quay, and Bo manages no branch. Max and Meg are area managers.
fn rank_of(user_id: Str) -> Int {
  if user_id == "max" or user_id == "meg" { Role.area_manager.rank() } else { 0 }
}

fn quay() -> Branch {
  Branch { name: "Quay", trading: Trading { opened: day_of("2027-01-10") }, manager_ids: ["ann"] }
}

fn with_quay() -> State {
  var current = State { area: london() }
  current.branches.insert("quay", quay())
  current
}

fn today() -> Moment { day_of("2027-03-01").start_of_day() }

// Whether the rules let `user_id` make this edit today.
fn is_allowed(before: State, user_id: Str, make_edit: fn(edit State)) -> Bool {
  var after = copy before
  var tx = saved_state.fake_tx(user_id, today(), rank_of(user_id))
  make_edit(edit after)
  saved_state.run_rules(before, after, edit tx)
  tx.broken_rule is none
}

test "only an area manager sets someone else's name" {
  user = each("ann", "bo", "max")
  expect is_allowed(with_quay(), user, db => db.names.put("ann", "Ann")) == (user != "bo")
}

// Whether the rules let someone with this role change or remove a member's name.
fn may_rename(role: Role, their_role: Role, is_own: Bool, name: UserName?) -> Bool {
  var joining = saved_state.fake_tx("", today())
  id = members.add_account(edit joining, "ann", members.no_password(), database).id
  members.set_role(edit joining, id, their_role.rank(), members.allowed_by_app(), database)
  var tx = saved_state.fake_tx(if is_own { id } else { "other" }, today(), role.rank())
  tx.members = joining.members

  var before = with_quay()
  before.names.insert(id, "Ann")
  var after = copy before
  if name is some(new_name) { after.names.put(id, new_name) } else { after.names.remove(id) }
  saved_state.run_rules(before, after, edit tx)
  tx.broken_rule is none
}

test "an admin renames anyone, an area manager a branch manager, and nobody else anyone" {
  for name in [UserName.of("Bo"), none] {
    for role in Role.all {
      expect may_rename(role, role, true, name) == (role is :admin)
      expect may_rename(:admin, role, false, name)
      expect may_rename(:area_manager, role, false, name) == (role is :branch_manager)
      expect not may_rename(:branch_manager, role, false, name)
    }
  }
}

test "only an area manager changes the branches" {
  user = each("ann", "bo", "max")
  taken = Branch { ..quay(), manager_ids: ["bo"] }
  expect is_allowed(with_quay(), user, db => db.branches.put("quay", taken)) == (user == "max")
  expect is_allowed(with_quay(), user, db => db.branches.remove("quay")) == (user == "max")
}

test "only an area manager changes the area" {
  user = each("ann", "max")
  expect is_allowed(with_quay(), user, db => db.area = london("2026-01")) == (user == "max")
}

test "only an area manager reminds a branch" {
  user = each("ann", "max")
  expect is_allowed(with_quay(), user, db => db.reminded_at.put("quay", Moment.epoch()))
    == (user == "max")
}

// ## Returns

fn january(db: State) -> Return? { opened(db.returns.get(("quay", month_of("2027-01")))) }

fn put(edit db: State, saved: Return, month: Str = "2027-01") {
  db.returns.put(("quay", month_of(month)), Private("quay", saved))
}

// Moves January's return to `status`, with none of the mutations' checks.
fn force(edit db: State, user_id: Str, status: Status, new_entry: Entry? = none) {
  at = today()
  fresh = sales_return.handed_in(january(db), new_entry else entry_of(100), user_id, at)
  var saved = if status is :waiting { fresh } else { january(db) else fresh }
  if status is :accepted { saved.accept(user_id, at) }
  if status is :sent_back { saved.send_back("Check it.", user_id, at) }
  if new_entry is some(entry) { saved.entry = entry }
  put(edit db, saved)
}

// Ann has handed in January, and Max has made any decision.
fn with_return(status: Status) -> State {
  var db = with_quay()
  force(edit db, "ann", :waiting)
  if status is not :waiting { force(edit db, "max", status) }
  db
}

test "only a branch's own managers hand in its figures" {
  user = each("ann", "bo", "max")
  for before in [with_quay(), with_return(:waiting), with_return(:sent_back)] {
    expect is_allowed(before, user, db => force(edit db, user, :waiting)) == (user == "ann")
  }
}

test "someone who has left a branch, or only joins it in the same change, can't hand in" {
  var left = with_return(:sent_back)
  left.branches.put("quay", Branch { ..quay(), manager_ids: [] })
  expect not is_allowed(left, "ann", db => force(edit db, "ann", :waiting))
  expect not is_allowed(left, "max", db => {
    db.branches.put("quay", Branch { ..quay(), manager_ids: ["max"] })
    force(edit db, "max", :waiting)
  })
}

test "only an area manager decides on a return, and that leaves its figures alone" {
  (user, status) = (each("ann", "bo", "max"), each(Status.accepted, Status.sent_back))
  expect is_allowed(with_return(:waiting), user, db => force(edit db, user, status))
    == (user == "max")
  expect not is_allowed(
    with_return(:waiting),
    user,
    db => force(edit db, user, status, entry_of(5)),
  )
}

// Max also manages Quay, so the rule on who hands in its figures doesn't stop him.
fn with_max_standing_in(status: Status) -> State {
  var db = with_return(status)
  db.branches.put("quay", Branch { ..quay(), manager_ids: ["ann", "max"] })
  db
}

// Edits January's return, and adds nothing to its history.
fn tamper(edit db: State, change: fn(edit Return)) {
  var saved = january(db) else panic("January hasn't been handed in")
  change(edit saved)
  put(edit db, saved)
}

test "nobody changes figures or their author by deciding, even if they stand in at the branch" {
  (from, to) = each(
    (Status.waiting, Status.accepted),
    (Status.waiting, Status.sent_back),
    (Status.accepted, Status.sent_back),
  )
  before = with_max_standing_in(from)
  user = if from is :waiting and to is :sent_back { "max" } else { "meg" }
  expect is_allowed(before, user, db => force(edit db, user, to))
  expect not is_allowed(before, user, db => force(edit db, user, to, entry_of(5)))
  expect not is_allowed(before, user, db => {
    force(edit db, user, to)
    tamper(edit db, saved => saved.author_id = user)
  })
}

test "nobody accepts or reopens their own branch's return, even as they leave it" {
  (from, to) = each((Status.waiting, Status.accepted), (Status.accepted, Status.sent_back))
  before = with_max_standing_in(from)
  expect not is_allowed(before, "max", db => force(edit db, "max", to))
  expect not is_allowed(before, "max", db => {
    db.branches.put("quay", quay())
    force(edit db, "max", to)
  })
}

test "nobody changes their own branch's dates once it has a return, even as they leave it" {
  (status, managers) = (each(Status.all), each<List<Text>>(["ann", "max"], ["ann"]))
  for trading in [
    Trading { opened: day_of("2027-01-09") },
    Trading { ..quay().trading, closed: day_of("2030-01-01") },
  ] {
    changed = Branch { name: "Dock", trading, manager_ids: managers }
    var before = with_max_standing_in(status)
    expect not is_allowed(before, "max", db => db.branches.put("quay", changed))
    expect is_allowed(before, "meg", db => db.branches.put("quay", changed))
    expect is_allowed(before, "max", db => {
      db.branches.put("quay", Branch { ..changed, trading: quay().trading })
    })

    before.returns.clear()
    expect is_allowed(before, "max", db => db.branches.put("quay", changed))
  }
}

test "there's no deciding on a return that isn't in, or has been sent back" {
  var before = with_max_standing_in(:sent_back)
  expect not is_allowed(before, "max", db => force(edit db, "max", :sent_back))

  before.returns.clear()
  expect not is_allowed(before, "max", db => {
    force(edit db, "max", :sent_back)
    tamper(edit db, saved => saved.history.remove_range(0, 1))
  })
}

test "figures can't be handed in under another's name, to be accepted later" {
  before = with_max_standing_in(:sent_back)
  expect is_allowed(before, "max", db => force(edit db, "max", :waiting))
  expect not is_allowed(before, "max", db => {
    force(edit db, "max", :waiting)
    tamper(edit db, saved => saved.author_id = "ann")
  })
}

test "accepted figures can't be changed" {
  before = with_return(:accepted)
  expect not is_allowed(before, "ann", db => force(edit db, "ann", :waiting))
  expect not is_allowed(before, "ann", db => force(edit db, "ann", :sent_back))
  expect is_allowed(before, "max", db => force(edit db, "max", :sent_back))
  expect not is_allowed(
    with_max_standing_in(:accepted),
    "max",
    db => force(edit db, "max", :waiting),
  )
}

test "nobody accepts their own figures, or ones that were sent back" {
  var before = with_quay()
  force(edit before, "max", :waiting)
  expect not is_allowed(before, "max", db => force(edit db, "max", :accepted))
  expect is_allowed(before, "meg", db => force(edit db, "meg", :accepted))
  expect not is_allowed(with_return(:sent_back), "meg", db => force(edit db, "meg", :accepted))
}

test "nobody reopens their own figures" {
  var before = with_quay()
  force(edit before, "max", :waiting)
  force(edit before, "meg", :accepted)
  expect not is_allowed(before, "max", db => force(edit db, "max", :sent_back))
}

test "a return's history is only added to" {
  before = with_return(:sent_back)
  wiped = sales_return.handed_in(none, entry_of(5), "ann", today())
  expect not is_allowed(before, "ann", db => put(edit db, wiped))
  expect not is_allowed(before, "ann", db => force(edit db, "bo", :waiting))
  expect not is_allowed(before, each("ann", "max"), db => db.returns.clear())
}

test "no line of a history, old or new, is put in someone else's name" {
  line = each(0, 1)
  expect not is_allowed(with_return(:waiting), "max", db => {
    force(edit db, "max", :accepted)
    tamper(edit db, saved => saved.history[line].user_id = "meg")
  })
}

test "a change adds just one line to a history" {
  for before in [with_quay(), with_return(:waiting)] {
    expect not is_allowed(before, "ann", db => {
      force(edit db, "ann", :waiting)
      force(edit db, "ann", :waiting)
    })
  }
}

// An earlier release may have saved more than 20.
test "a return is only handed in 20 times in a row, but can always be decided on" {
  (count, is_new) = (each(19, 20, 50), each(true, false))
  var before = if is_new { with_quay() } else { with_return(:sent_back) }
  for _ in 0..count { force(edit before, "ann", :waiting) }
  expect is_allowed(before, "ann", db => force(edit db, "ann", :waiting)) == (count < 20)
  expect is_allowed(before, "max", db => force(edit db, "max", :accepted))
  expect is_allowed(before, "max", db => force(edit db, "max", :sent_back))
}

// Whether Max may move January's return between these statuses, and record that with this line.
fn may_record(from: Status, to: Status, action: Action, at: Moment) -> Bool {
  before = if to is :waiting { with_max_standing_in(from) } else { with_return(from) }
  is_allowed(before, "max", db => {
    force(edit db, "max", to)
    tamper(edit db, saved => {
      saved.history[saved.history.size - 1] = Event { at, user_id: "max", action: copy action }
    })
  })
}

test "a history's line says what was done, with which figures, and when" {
  moves: List<(Status, Status, Action)> = [
    (:sent_back, :waiting, :handed_in(entry_of(100))),
    (:waiting, :accepted, :accepted),
    (:waiting, :sent_back, :sent_back("Check it.")),
    (:accepted, :sent_back, :reopened("Check it.")),
  ]
  for (from, to, done) in moves {
    for (_, _, said) in moves { expect may_record(from, to, said, today()) == (said == done) }
    for at in [today() - 1ms, today() + 1ms] { expect not may_record(from, to, done, at) }
  }

  for other in [
    entry_of(100.01),
    entry_of(100, 19),
    Entry { ..entry_of(100), note: "Estimated." },
  ] {
    expect not may_record(:waiting, :waiting, :handed_in(other), today())
  }
}

test "a month is only handed in once it has ended" {
  fresh = sales_return.handed_in(none, entry_of(5), "ann", today())
  expect is_allowed(with_quay(), "ann", db => put(edit db, fresh, "2027-02"))
  expect not is_allowed(with_quay(), "ann", db => put(edit db, fresh, "2027-03"))
}

test "a return fits the days that its branch traded" {
  expect is_allowed(with_quay(), "ann", db => force(edit db, "ann", :waiting, entry_of(5, 22)))
  expect not is_allowed(with_quay(), "ann", db => force(edit db, "ann", :waiting, entry_of(5, 23)))

  opened_later = Branch { ..quay(), trading: Trading { opened: day_of("2027-01-13") } }
  expect not is_allowed(with_return(:accepted), "max", db => db.branches.put("quay", opened_later))
  expect is_allowed(with_return(:sent_back), "max", db => db.branches.put("quay", opened_later))
  expect not is_allowed(with_return(:sent_back), "max", db => db.branches.remove("quay"))
}

test "a return's owner is the branch in its key" {
  owner = each("quay", "mill", "ann", "")
  for before in [with_quay(), with_return(:waiting)] {
    row = Private(owner, sales_return.handed_in(january(before), entry_of(5), "ann", today()))
    expect is_allowed(before, "ann", db => db.returns.put(("quay", month_of("2027-01")), row))
      == (owner == "quay")
  }
}

test "there are no sales without a day open" {
  cases = [
    (entry_of(0.01, 0), false), (entry_of(0.01, 1), true),
    (entry_of(0, 0), true), (entry_of(0, 1), true),
  ]
  for before in [with_quay(), with_return(:waiting)] {
    for (entry, is_possible) in cases {
      expect is_allowed(before, "ann", db => force(edit db, "ann", :waiting, entry)) == is_possible
    }
  }
}
