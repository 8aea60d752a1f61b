// An area manager's decisions on returns.
import calls { Seen }
import time { YearMonth }
import server/backend { Now, Staff, User }
import ./access
import ./returns { Sheet, Version }
import ./roles { Role }
import ./sales_return { Event, Reason, Return }
import ./state { State }

export query waiting(user: User, db: State) -> List<Sheet> {
  claim if succeeds { are_as_saved(result, db) }

  access.check_is_area_manager(user)
  waiting_sheets(db, user)
}

export query waiting_count(user: User, db: State) -> Int {
  access.check_is_area_manager(user)
  waiting_sheets(db, user).size
}

// The returns that are waiting for a decision, oldest month first.
fn waiting_sheets(db: State, user: User) -> List<Sheet> {
  claim if succeeds { are_as_saved(result, db) }

  area = db.area else return []
  var sheets = List<Sheet>()
  for books in access.ledgers(db, user) {
    invariant are_as_saved(sheets, db)

    for month, saved in books.returns {
      if saved.status is :waiting and month >= area.first_month {
        sheets.push(returns.sheet_for(db, user, books, month))
      }
    }
  }

  sheets.sort_by(sheet => (sheet.version.month, sheet.branch_name[..]))
  sheets
}

spec fn are_as_saved(sheets: [Sheet], db: State) -> Bool {
  every sheet in sheets {
    returns.is_as_saved(sheet, db, sheet.version.branch_id, sheet.version.month)
  }
}

export mutation accept(user: User, edit db: State, now: Now, seen: Seen<Version>) {
  claim if succeeds { are_accepted(old db, db, [seen.value], user, now) }

  // An area manager can always accept a waiting return that they have no stake in, as it is now.
  claim if user.role >= Role.area_manager.rank()
      and identical(seen, Seen.of(seen.value))
      and is_acceptable(old db, user, seen.value) {
    succeeds
  }

  access.check_is_area_manager(user)
  var saved = as_seen(db, user, seen)
  branch = access.branch(db, user, seen.value.branch_id)
  if access.accept_refusal(user, branch, saved) is some(refusal) { fail calls.forbidden(refusal) }
  saved.accept(user.id, now)
  db.put_return(seen.value.branch_id, seen.value.month, saved)
}

// Accepts the returns that the area manager saw on the list, and gives their number. If one of them
// is refused, none is saved.
export mutation accept_all(user: User, edit db: State, now: Now, seen: Seen<List<Version>>) -> Int {
  claim if succeeds {
    are_accepted(old db, db, seen.value, user, now) and result == seen.value.size
  }

  // No return is counted twice, and none is from before the first month.
  claim if succeeds { are_listed_once(old db, seen.value) }

  // An area manager can always accept any number of listed returns that they could accept singly.
  claim if user.role >= Role.area_manager.rank()
      and identical(seen, Seen.of(seen.value))
      and are_listed_once(old db, seen.value)
      and every version in seen.value { is_acceptable(old db, user, version) } {
    succeeds
  }

  access.check_is_area_manager(user)

  // The first month may have moved since the list was shown, which takes earlier returns off it.
  first_month = db.area_settings().first_month
  seen.check_unchanged(seen.value.filter(version => version.month >= first_month))
  for version in seen.value { accept(user, edit db, now, Seen.of(version)) }
  seen.value.size
}

// This also reopens a return that has been accepted.
export mutation send_back(
  user: User,
  edit db: State,
  now: Now,
  seen: Seen<Version>,
  reason: Reason,
) {
  claim if succeeds { is_sent_back(old db, db, seen.value) }

  // An area manager can always send a waiting return back, or reopen one that they have no stake
  // in, as it is now.
  claim if user.role >= Role.area_manager.rank()
      and identical(seen, Seen.of(seen.value))
      and return_at(old db, seen.value) is some(found)
      and (found.status is :waiting
        or (found.status is :accepted
          and is_impartial(old db, user, seen.value.branch_id, found))) {
    succeeds
  }

  access.check_is_area_manager(user)
  var saved = as_seen(db, user, seen)
  branch = access.branch(db, user, seen.value.branch_id)
  if access.send_back_refusal(user, branch, saved) is some(refusal) {
    fail calls.forbidden(refusal)
  }

  saved.send_back(reason, user.id, now)
  db.put_return(seen.value.branch_id, seen.value.month, saved)
}

// Fails unless the return is still just as the area manager saw it.
fn as_seen(db: State, user: User, seen: Seen<Version>) -> Return {
  Version { branch_id, month, .. } = seen.value
  saved = access.find_return(db, user, branch_id, month)
    else fail calls.invalid("That return hasn't been handed in.")
  seen.check_unchanged(Version { branch_id, month, revision: saved.history.size })
  saved
}

// This is none if the return has moved on from that version. Every change to a return adds a line
// to its history, as `State.rules` has it, so one version never stands for two sets of figures.
spec fn return_at(db: State, version: Version) -> Return? {
  _ = try db.branches.row(version.branch_id)
  saved = try db.saved_return(version.branch_id, version.month)
  if saved.history.size == version.revision { saved } else { none }
}

spec fn is_impartial(db: State, user: User, branch_id: Text, saved: Return) -> Bool {
  saved.author_id != user.id
    and db.branches.row(branch_id) is some(branch)
    and not branch.manager_ids.has(user.id)
}

// The return was at the version that was seen, it is now sent back, and no other has changed.
spec fn is_sent_back(before: State, after: State, seen: Version) -> Bool {
  return_at(before, seen) is not none
    and after.saved_return(seen.branch_id, seen.month)?.status == :sent_back
    and after.returns.differs_only_at(before.returns, (seen.branch_id, seen.month))
}

spec fn is_acceptable(db: State, user: User, version: Version) -> Bool {
  return_at(db, version) is some(found)
    and found.status is :waiting
    and is_impartial(db, user, version.branch_id, found)
}

spec fn are_listed_once(db: State, versions: [Version]) -> Bool {
  db.area is some(area) and every i in 0..versions.size {
    versions[i].month >= area.first_month and every j in 0..i {
      versions[i].branch_id != versions[j].branch_id or versions[i].month != versions[j].month
    }
  }
}

// Each of these returns was waiting at that version, and is now accepted, with the same figures and
// one more line in its history. Nothing else has changed. Accepting one and accepting all both
// claim this, so they leave the same rows for comparisons and the list to chase.
spec fn are_accepted(
  before: State,
  after: State,
  versions: [Version],
  user: User,
  now: Moment,
) -> Bool {
  identical(after, State { ..before, returns: after.returns })
    and every version in versions { is_acceptable(before, user, version) }
    and every id: Text {
      every month: YearMonth {
        if any version in versions { version.branch_id == id and version.month == month } {
          before.saved_return(id, month) is some(was)
            and after.saved_return(id, month) is some(saved)
            and after.returns.row((id, month))?.owner == id
            and saved.status is :accepted
            and saved.entry == was.entry
            and saved.author_id == was.author_id
            and saved.history
              == was.history + [Event { at: now, user_id: user.id, action: :accepted }]
        } else {
          identical(after.returns.row((id, month)), before.returns.row((id, month)))
        }
      }
    }
}
