// An area manager's decisions on returns.
import calls { Seen }
import server/backend { Now, Staff, User }
import ./access
import ./returns { Sheet, Version }
import ./sales_return { Reason, Return }
import ./state { State }

export query waiting(user: User, db: State) -> List<Sheet> {
  access.check_is_area_manager(user)
  waiting_sheets(db, user)
}

export query waiting_count(user: User, db: State) -> Int {
  access.check_is_area_manager(user)
  waiting_sheets(db, user).size
}

// The returns that are waiting for a decision, oldest month first.
fn waiting_sheets(db: State, user: User) -> List<Sheet> {
  area = db.area else return []
  var sheets = List<Sheet>()
  for books in access.ledgers(db, user) {
    for month, saved in books.returns {
      if saved.status is :waiting and month >= area.first_month {
        sheets.push(returns.sheet_for(db, user, books, month))
      }
    }
  }

  sheets.sort_by(sheet => (sheet.version.month, sheet.branch_name[..]))
  sheets
}

export mutation accept(user: User, edit db: State, now: Now, seen: Seen<Version>) {
  access.check_is_area_manager(user)
  var saved = as_seen(db, user, seen)
  if access.accept_refusal(user, saved) is some(refusal) { fail calls.forbidden(refusal) }
  saved.accept(user.id, now)
  db.put_return(seen.value.branch_id, seen.value.month, saved)
}

// This also reopens a return that has been accepted.
export mutation send_back(
  user: User,
  edit db: State,
  now: Now,
  seen: Seen<Version>,
  reason: Reason,
) {
  access.check_is_area_manager(user)
  var saved = as_seen(db, user, seen)
  if access.send_back_refusal(user, saved) is some(refusal) { fail calls.forbidden(refusal) }
  saved.send_back(reason, user.id, now)
  db.put_return(seen.value.branch_id, seen.value.month, saved)
}

// Fails unless the return is still just as the area manager saw it.
fn as_seen(db: State, user: User, seen: Seen<Version>) -> Return {
  Version { branch_id, month, .. } = seen.value
  saved = access.find_return(db, user, branch_id, month)
    else fail calls.invalid("That return hasn't been handed in.")
  seen.check_unchanged(Version { branch_id, month, revision: saved.history.size })
  saved
}
