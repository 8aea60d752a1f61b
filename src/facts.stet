// What the saved rows say about a branch, as plainly as it can be put. The queries' claims are made
// in these terms. None of this runs, and none of it calls the code that it's used to check.
import time { YearMonth }
import ../share/figures { Money, MonthStanding, Standing }
import ./ledger { LastAccepted }
import ./returns { Benchmark }
import ./state { State }

pub spec fn standing(db: State, id: Text, month: YearMonth) -> Standing {
  branch = db.branches.row(id) else return :not_trading
  if not branch.trading.spans(month) { return :not_trading }
  saved = db.saved_return(id, month) else return :missing(:not_handed_in)
  if saved.status is :accepted { return :accepted(saved.entry.figures) }
  :missing(if saved.status is :waiting { :waiting } else { :sent_back })
}

pub spec fn standings(db: State, id: Text, months: [YearMonth]) -> [MonthStanding] {
  months.map(month => MonthStanding { month, standing: standing(db, id, month) })
}

// A return is set beside the month before and the same month a year before.
pub spec fn benchmarks(db: State, id: Text, month: YearMonth) -> [Benchmark] {
  if standing(db, id, month) is :not_trading { return [] }
  benchmark(db, id, month.plus_months(-1)) + benchmark(db, id, month.plus_months(-12))
}

// There's one if the branch owed a return then. It has figures just if that's accepted or waiting.
spec fn benchmark(db: State, id: Text, earlier: YearMonth?) -> [Benchmark] {
  (some(month), some(area)) = (earlier, db.area) else return []
  if month < area.first_month { return [] }
  match standing(db, id, month) {
    :not_trading => []
    :accepted(figures) => [Benchmark { month, figures, is_waiting: false }]
    :missing(:waiting) => {
      [Benchmark { month, figures: db.saved_return(id, month)?.entry.figures, is_waiting: true }]
    }
    :missing(_) => [Benchmark { month, figures: none, is_waiting: false }]
  }
}

pub spec fn accepted_total(db: State, month: YearMonth) -> Money {
  db.branches.entries().sum(((id, _)) => {
    if standing(db, id, month) is :accepted(accepted) { accepted.sales } else { 0 }
  })
}

// The branch's return is accepted, and by its dates it traded on every day of the month.
pub spec fn has_whole_month(db: State, id: Text, month: YearMonth) -> Bool {
  standing(db, id, month) is :accepted(_)
    and db.branches.row(id) is some(branch)
    and branch.trading.trades_all_of(month)
}

pub spec fn closes_before_end_of(db: State, id: Text, month: YearMonth) -> Bool {
  db.branches.row(id)?.trading.closed is some(last) and last < month.last_day()
}

// A month says how large a branch is only if it's accepted, and the branch was open in it.
spec fn shows_size(db: State, id: Text, month: YearMonth) -> Bool {
  db.saved_return(id, month) is some(saved)
    and saved.status is :accepted
    and saved.entry.figures.days_open >= 1
}

// `last` has the sales of the latest such month, or is none if the branch has none.
pub spec fn is_last_accepted(db: State, id: Text, last: LastAccepted?) -> Bool {
  is_such_a_month = if last is some(found) {
    shows_size(db, id, found.month)
      and db.saved_return(id, found.month)?.entry.figures.sales == found.sales
  }

  is_such_a_month and every month: YearMonth {
    if shows_size(db, id, month) { last is some(found) and month <= found.month }
  }
}
