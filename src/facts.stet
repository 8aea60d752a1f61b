// What the saved rows say about a branch, as plainly as it can be put. The queries' claims are made
// in these terms. None of this runs, and none of it calls the code that it's used to check.
import time { YearMonth }
import ../share/figures { Money, MonthStanding, Standing }
import ./ledger { LastAccepted }
import ./state { State }

pub spec fn standing(db: State, id: Text, month: YearMonth) -> Standing {
  branch = db.branches.row(id) else return :not_trading
  if not branch.trading.spans(month) { return :not_trading }
  saved = db.saved_return(id, month) else return :missing(:not_handed_in)
  if saved.status is :accepted { return :accepted(saved.entry.figures) }
  :missing(if saved.status is :waiting { :waiting } else { :sent_back })
}

pub spec fn standings(db: State, id: Text, months: [YearMonth]) -> [MonthStanding] {
  months.map(month => MonthStanding { month, standing: standing(db, id, month) })
}

pub spec fn accepted_total(db: State, month: YearMonth) -> Money {
  db.branches.entries().sum(((id, _)) => {
    if standing(db, id, month) is :accepted(accepted) { accepted.sales } else { 0 }
  })
}

// The branch's return is accepted, and by its dates it traded on every day of the month.
pub spec fn has_whole_month(db: State, id: Text, month: YearMonth) -> Bool {
  standing(db, id, month) is :accepted(_)
    and db.branches.row(id) is some(branch)
    and branch.trading.trades_all_of(month)
}

pub spec fn closes_before_end_of(db: State, id: Text, month: YearMonth) -> Bool {
  db.branches.row(id)?.trading.closed is some(last) and last < month.last_day()
}

// `last` has the sales of the branch's latest accepted month, or is none if it has no such month.
pub spec fn is_last_accepted(db: State, id: Text, last: LastAccepted?) -> Bool {
  is_accepted = if last is some(found) {
    db.saved_return(id, found.month) is some(saved)
      and saved.status is :accepted
      and saved.entry.figures.sales == found.sales
  }

  is_accepted and every month: YearMonth {
    if db.saved_return(id, month)?.status == :accepted {
      last is some(found) and month <= found.month
    }
  }
}
