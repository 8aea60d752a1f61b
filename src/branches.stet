// The area's branches, and who manages each.
import calls { Edit, Seen }
import time { Date, YearMonth }
import unicode
import server/backend { Now, Staff, Tx, User }
import ../share/figures { MonthStanding }
import ../share/months
import ../share/trading { Trading }
import ./access
import ./account
import ./facts
import ./ledger { Ledger }
import ./sales_return { Return }
import ./state { Branch, BranchName, State }

pub data Details {
  name: BranchName,
  opened: Date,
  closed: Date? = none,
  manager_ids: List<Text> = [],
}

// `recent` has the last year's months, oldest first.
pub data ListedBranch {
  key id: Text,
  details: Details,
  managers: List<Text>,
  recent: List<MonthStanding>,
}

fn details_of(branch: Branch) -> Details {
  Trading { opened, closed } = branch.trading
  Details { name: branch.name, opened, closed, manager_ids: branch.manager_ids }
}

pub fn manager_names(db: State, branch: Branch) -> List<Text> {
  branch.manager_ids.map(manager_id => account.name_of(db, manager_id))
}

pub fn listed(db: State, books: Ledger, due: [YearMonth]) -> ListedBranch {
  ListedBranch {
    id: books.id,
    details: details_of(books.branch),
    managers: manager_names(db, books.branch),
    recent: books.standings(due[max(0, due.size - 12)..]),
  }
}

export query list(user: User, db: State, now: Now) -> List<ListedBranch> {
  // It has every branch that the user may see, and no other.
  claim if db.area is not none {
    succeeds
      and result.map(branch => branch.id)
        == db.branches.entries()
          .filter(((_, saved)) => access.is_entitled(user, saved))
          .map(((id, _)) => id)
  }

  claim if succeeds and db.area?.months_due(now) is some(all_due) {
    every branch in result {
      branch.recent == facts.standings(db, branch.id, all_due[max(0, all_due.size - 12)..])
    }
  }

  due = db.area?.months_due(now) else return []
  access.ledgers(db, user).map(books => listed(db, books, due))
}

export mutation add(_: Staff, edit db: State, edit tx: Tx, details: Details) -> Text {
  if db.area is none {
    fail calls.invalid("Set up the area before you add a branch.")
  }

  id = tx.new_id()
  branch = checked(db, tx, id, details)
  db.branches.insert(id, branch)
  id
}

export mutation update(
  staff: Staff,
  edit db: State,
  edit tx: Tx,
  id: Text,
  change: Edit<Details>,
) -> Details {
  // New dates never leave a waiting or accepted return outside the days that the branch traded.
  claim if succeeds {
    db.branches.row(id)?.trading is some(dates) and every month: YearMonth {
      if db.saved_return(id, month) is some(saved) { is_possible(saved, month, dates) }
    }
  }

  books = access.ledger_of(db, User.of_staff(staff), id)
  branch = checked(db, tx, id, change.over(details_of(books.branch)))
  if branch.trading != books.branch.trading { access.check_may_change_dates(tx.user_id, books) }

  // The rule on one's own dates counts the saved rows, and not the ledger's.
  prove if db.returns.all().under(id).keys().first() is some(key) { books.returns.has(key.1) }

  check_returns_fit(books, branch.trading)
  db.branches.put(id, branch)
  details_of(branch)
}

// For a branch that was added by mistake. One that has shut gets a closing date instead.
export mutation remove(staff: Staff, edit db: State, id: Text, seen: Seen<Details>) {
  claim if succeeds {
    every month: YearMonth { (old db).saved_return(id, month) is none }
  }

  books = access.ledger_of(db, User.of_staff(staff), id)
  seen.check_unchanged(details_of(books.branch))
  if books.returns.size > 0 {
    fail calls.invalid(
      "This branch has returns, so it can't be removed. Give it a last day of trading instead."
    )
  }

  db.branches.remove(id)
  db.reminded_at.remove(id)
}

// Returns the branch to save under `id`, or says what's wrong with its details.
fn checked(db: State, tx: Tx, id: Str, details: Details) -> Branch {
  Details { name, opened, closed, manager_ids } = details
  if is_name_taken(db, id, name) {
    fail calls.invalid("Another branch has that name.", field: "name")
  }

  if closed is some(last_day) and last_day < opened {
    fail calls.invalid("A branch can't close before it opens.", field: "closed")
  }

  if manager_ids.any(manager_id => tx.members.get(manager_id) is none) {
    fail calls.invalid("One of those managers no longer has an account.")
  }

  var distinct_ids = List<Text>()
  for manager_id in Set.of(manager_ids) { distinct_ids.push(manager_id) }
  Branch { name, trading: Trading { opened, closed }, manager_ids: distinct_ids }
}

fn check_returns_fit(books: Ledger, dates: Trading) {
  claim succeeds == every month, saved in books.returns { is_possible(saved, month, dates) }

  for month, saved in books.returns {
    if not saved.fits(dates.days_in(month)) {
      fail calls.invalid(
        "Those dates don't fit the return for {months.full_name(month)}. Send it back or reopen it first."
      )
    }
  }
}

spec fn is_possible(saved: Return, month: YearMonth, dates: Trading) -> Bool {
  if saved.status is not :sent_back {
    dates.spans(month) and saved.entry.figures.days_open <= dates.days_in(month)
  }
}

fn is_name_taken(db: State, id: Str, name: Str) -> Bool {
  wanted = unicode.name_key(name)
  db.branches.all()
    .to_list()
    .any(((other_id, other)) => other_id != id and unicode.name_key(other.name) == wanted)
}

pub fn remove_manager(edit db: State, manager_id: Str) {
  for id in db.branches.all().keys() {
    _ = db.branches.update(id, branch => branch.manager_ids.retain(other => other != manager_id))
  }
}
