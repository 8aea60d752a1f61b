// Reading one return, and handing it in.
import calls { Edit }
import time { YearMonth }
import server/backend { Now, User }
import ../share/figures { Figures, Standing }
import ../share/months
import ./access
import ./account
import ./facts
import ./ledger { Ledger }
import ./sales_return { Action, Entry, Return }
import ./state { Area, Branch, State }

// `revision` goes up whenever the return changes.
pub data Version { branch_id: Text, month: YearMonth, revision: Int }

pub data HistoryLine { at: Moment, name: Text, action: Action }

// An earlier month that a return is set beside. It has figures if it's accepted or waiting.
pub data Benchmark { key month: YearMonth, figures: Figures?, is_waiting: Bool }

// A return as one user sees it. The `benchmarks` are the month before and the same month a year
// before, if the branch owed returns for them. A return that its branch's dates leave out has none,
// and its standing is :not_trading.
pub data Sheet {
  version: Version,
  branch_name: Text,
  currency: Text,
  days_traded: Int,
  standing: Standing,
  entry: Entry?,
  history: List<HistoryLine>,
  benchmarks: List<Benchmark>,
  may_hand_in: Bool,
  may_accept: Bool,
  may_send_back: Bool,
  is_standing_in: Bool,
}

export query sheet(user: User, db: State, now: Now, branch_id: Text, month: YearMonth) -> Sheet {
  claim if succeeds { is_as_saved(result, db, branch_id, month) }

  // Whatever the branch's dates are, whoever may see it can open each return of a month that's due,
  // with every line of its history.
  claim if db.area is some(area)
      and area.first_month <= month < area.this_month(now)
      and access.may_read(db, user, branch_id)
      and db.saved_return(branch_id, month) is some(saved) {
    succeeds
      and result.history.map(line => (line.at, line.action))
        == saved.history.map(event => (event.at, event.action))
  }

  books = access.ledger_of(db, user, branch_id)
  check_is_due(db.area_settings(), month, now)
  if not books.can_open(month) { fail was_not_trading(books.branch, month) }
  sheet_for(db, user, books, month)
}

pub fn sheet_for(db: State, user: User, books: Ledger, month: YearMonth) -> Sheet {
  proved require books.is_as_saved(db)
  claim if succeeds { is_as_saved(result, db, books.id, month) }

  area = db.area_settings()
  saved: read Return? = books.returns.get(month)
  history = (saved?.history else []).map(event => {
    HistoryLine { at: event.at, name: account.name_of(db, event.user_id), action: event.action }
  })

  Sheet {
    version: Version { branch_id: books.id, month, revision: history.size },
    branch_name: books.branch.name,
    currency: area.currency,
    days_traded: books.branch.trading.days_in(month),
    standing: books.standing(month),
    entry: saved?.entry,
    history,
    benchmarks: benchmarks(books, area, month),
    may_hand_in: books.branch.trading.covers(month)
      and access.hand_in_refusal(user, books.branch, saved?.status) is none,
    may_accept: saved is some(found) and access.accept_refusal(user, books.branch, found) is none,
    may_send_back: saved is some(found)
      and access.send_back_refusal(user, books.branch, found) is none,
    is_standing_in: access.is_standing_in(user, books.branch),
  }
}

fn benchmarks(books: Ledger, area: Area, month: YearMonth) -> List<Benchmark> {
  claim every db: State {
    if books.is_as_saved(db) and db.area == area { result == facts.benchmarks(db, books.id, month) }
  }

  if not books.branch.trading.covers(month) { return [] }
  [-1, -12]
    .filter_map(step => month.plus_months(step))
    .filter(earlier => earlier >= area.first_month and books.branch.trading.covers(earlier))
    .map(earlier => {
      saved: read Return? = books.returns.get(earlier)
      figures = if saved?.status == :sent_back { none } else { saved?.entry.figures }
      Benchmark { month: earlier, figures, is_waiting: saved?.status == :waiting }
    })
}

// A decision names only the version, so the figures that are shown with it have to be its own.
pub spec fn is_as_saved(shown: Sheet, db: State, branch_id: Text, month: YearMonth) -> Bool {
  saved = db.saved_return(branch_id, month)
  shown.version == Version { branch_id, month, revision: saved?.history.size else 0 }
    and shown.entry == saved?.entry
    and shown.standing == facts.standing(db, branch_id, month)
    and shown.benchmarks == facts.benchmarks(db, branch_id, month)
}

export mutation hand_in(
  user: User,
  edit db: State,
  now: Now,
  branch_id: Text,
  month: YearMonth,
  change: Edit<Entry?>,
) -> Entry? {
  // What was typed is saved under that branch and month, and no other return changes.
  claim if succeeds {
    db.saved_return(branch_id, month) is some(saved)
      and saved.status is :waiting
      and change.over((old db).saved_return(branch_id, month)?.entry) == saved.entry
      and db.returns.differs_only_at(old db.returns, (branch_id, month))
  }

  // From a form that's up to date, possible figures are taken from a branch's manager for any month
  // that's due and isn't accepted, up to 20 times in a row. Nothing else is.
  spec was = (old db).saved_return(branch_id, month)
  claim every typed: Entry {
    if identical(change, Edit.of(was?.entry, some(typed))) {
      succeeds
        == (was?.status != :accepted
          and not ends_with_twenty_hand_ins(was)
          and is_welcome(old db, user.id, now, branch_id, month, typed.figures))
    }
  }

  branch = access.branch(db, user, branch_id)
  previous = access.find_return(db, user, branch_id, month)
  if access.hand_in_refusal(user, branch, previous?.status) is some(reason) {
    fail calls.forbidden(reason)
  }

  check_is_due(db.area_settings(), month, now)
  if not branch.trading.covers(month) { fail was_not_trading(branch, month) }
  check_may_correct(previous)
  entry = change.over(previous?.entry) else fail calls.invalid("Enter the month's figures.")
  check_figures(entry.figures, branch.trading.days_in(month))
  db.put_return(branch_id, month, sales_return.handed_in(previous, entry, user.id, now))
  entry
}

spec fn ends_with_twenty_hand_ins(saved: Return?) -> Bool {
  saved?.history is some(lines)
    and lines.size >= 20
    and every i in lines.size - 20..lines.size { lines[i].action is :handed_in(_) }
}

spec fn is_welcome(
  db: State,
  user_id: Text,
  now: Moment,
  branch_id: Text,
  month: YearMonth,
  typed: Figures,
) -> Bool {
  db.area is some(area)
    and db.branches.row(branch_id) is some(branch)
    and branch.manager_ids.has(user_id)
    and area.first_month <= month < area.this_month(now)
    and branch.trading.spans(month)
    and typed.days_open <= branch.trading.days_in(month)
    and (typed.sales == 0 or typed.days_open > 0)
}

fn check_is_due(area: Area, month: YearMonth, now: Moment) {
  if month >= area.this_month(now) {
    fail calls.invalid("{months.full_name(month)} hasn't ended yet.")
  }

  if month < area.first_month {
    fail calls.invalid("Returns are only collected from {months.full_name(area.first_month)} on.")
  }
}

fn was_not_trading(branch: Branch, month: YearMonth) -> calls.CallError {
  calls.invalid("{branch.name} wasn't trading in {months.full_name(month)}.")
}

fn check_may_correct(previous: Return?) {
  count = previous?.hand_ins_in_a_row() else return
  if count >= sales_return.max_hand_ins_in_a_row {
    fail calls.invalid(
      "This has been handed in {count} times in a row. Ask your area manager to send it back first."
    )
  }
}

fn check_figures(typed: Figures, days_traded: Int) {
  if typed.days_open > days_traded {
    most = days_traded.with_noun("day", "days")
    fail calls.invalid(
      "The branch can't have been open more than {most} that month.",
      field: "figures.days_open",
    )
  }

  if typed.days_open == 0 and typed.sales > 0 {
    fail calls.invalid(
      "A branch that had sales was open for at least a day.",
      field: "figures.days_open",
    )
  }
}
