// One branch's returns, month by month.
import time { YearMonth }
import server/backend { Now, User }
import ../share/figures { Figures, Standing }
import ./access
import ./branches { ListedBranch }
import ./facts
import ./state { State }

// `figures` are whatever was last handed in, accepted or not.
pub data MonthLine { key month: YearMonth, standing: Standing, figures: Figures? }

// `months` has each month that the branch has had to hand in, oldest first. One in which it
// wasn't trading is there only if it has a return, which its dates have since left out.
pub data Overview {
  branch: ListedBranch,
  currency: Text,
  months: List<MonthLine>,
  may_hand_in: Bool,
  may_edit: Bool,
}

export query of_branch(user: User, db: State, now: Now, id: Text) -> Overview {
  // It has each month that's due and that the branch traded in or has a return for, as it's saved.
  claim if succeeds {
    db.area is some(set_up)
      and db.branches.row(id) is some(saved)
      and result.months.map(line => line.month) == set_up.months_due(now)
        .filter(month => saved.trading.spans(month) or db.saved_return(id, month) is not none)
      and every line in result.months {
        line.standing == facts.standing(db, id, line.month)
          and line.figures == db.saved_return(id, line.month)?.entry.figures
      }
  }

  // Whatever the branch's dates are, whoever may see it is shown each return of a month that's due.
  claim if db.area is some(set_up) and access.may_read(db, user, id) {
    succeeds and every month in set_up.months_due(now) {
      if db.saved_return(id, month) is not none { result.months.map(line => line.month).has(month) }
    }
  }

  (books, area) = (access.ledger_of(db, user, id), db.area_settings())
  due = area.months_due(now)
  months = due.filter(month => books.can_open(month))
  Overview {
    branch: branches.listed(db, books, due),
    currency: area.currency,
    months: months.map(month => MonthLine {
      month,
      standing: books.standing(month),
      figures: books.returns.get(month)?.entry.figures,
    }),
    may_hand_in: access.manages(user, books.branch),
    may_edit: access.is_area_manager(user),
  }
}

pub type StartingPoint = settings | branches | branch(Text) | comparison

export query starting_point(user: User, db: State) -> StartingPoint {
  theirs = access.branches(db, user)
  if not access.is_area_manager(user) {
    return if theirs is [(id, _)] { :branch(id) } else { :branches }
  }

  if db.area is none { return :settings }
  if theirs.is_empty() { :branches } else { :comparison }
}
