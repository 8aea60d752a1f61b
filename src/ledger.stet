// A branch together with its returns. access.stet gives one only to those who may see it.
import time { YearMonth }
import ../share/figures { MonthStanding, Sales, Standing }
import ./facts
import ./sales_return { Return }
import ./state { Area, Branch, State }

pub data Ledger { id: Text, branch: Branch, returns: Map<YearMonth, Return> }

// It has its branch's details and every one of its returns, and no other branch's.
pub spec fn Ledger.is_as_saved(self, db: State) -> Bool {
  db.branches.row(@id) == @branch
    and every month: YearMonth { @returns.get(month) == db.saved_return(@id, month) }
}

// There's one for each of the area's branches.
pub spec fn are_whole_area(ledgers: [Ledger], db: State) -> Bool {
  ledgers.map(books => (books.id, books.branch)) == db.branches.entries()
    and every books in ledgers { books.is_as_saved(db) }
}

pub fn Ledger.standing(self, month: YearMonth) -> Standing {
  claim every db: State {
    if @is_as_saved(db) { result == facts.standing(db, @id, month) }
  }

  if not @branch.trading.covers(month) { return :not_trading }
  saved = @returns.get(month) else return :missing(:not_handed_in)
  match saved.status {
    :waiting => :missing(:waiting)
    :sent_back => :missing(:sent_back)
    :accepted => :accepted(saved.entry.figures)
  }
}

pub fn Ledger.standings(self, months: [YearMonth]) -> List<MonthStanding> {
  claim every db: State {
    if @is_as_saved(db) { result == facts.standings(db, @id, months) }
  }

  months.map(month => MonthStanding { month, standing: @standing(month) })
}

// Whether the branch's page lists this month and its return can be opened, once it's due. A saved
// return stays there even if the branch's dates now leave it out.
pub fn Ledger.can_open(self, month: YearMonth) -> Bool {
  @branch.trading.covers(month) or @returns.has(month)
}

pub fn Ledger.months_owed(self, area: Area, now: Moment) -> List<YearMonth> {
  area.months_due(now).filter(month => @standing(month).is_owed())
}

pub data LastAccepted { month: YearMonth, sales: Sales }

// The latest accepted month with a day open, whatever order they were accepted in.
pub fn Ledger.last_accepted(self) -> LastAccepted? {
  claim every db: State {
    if @is_as_saved(db) { facts.is_last_accepted(db, @id, result) }
  }

  open_months = @returns.keys().filter(it => {
    @returns.get(it) is some(saved)
      and saved.status is :accepted
      and saved.entry.figures.days_open > 0
  })

  month = try open_months.max()
  LastAccepted { month, sales: (try @returns.get(month)).entry.figures.sales }
}
