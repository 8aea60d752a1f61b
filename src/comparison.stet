// Two months side by side.
part proofs/comparison

import calls
import time { YearMonth }
import server/backend { Now, User }
import ../share/bridge { Bridge, Line, Part }
import ../share/like_for_like { LikeForLike }
import ../share/months
import ./absence { Absentee }
import ./access
import ./facts
import ./ledger { Ledger }
import ./roles { Role }
import ./state { Branch, State }

// `base` and `month` are as they were picked, and `earlier` and `later` are those two in order.
pub data Comparison {
  currency: Text,
  choices: List<YearMonth>,
  base: YearMonth,
  month: YearMonth,
  earlier: YearMonth,
  later: YearMonth,
  lines: List<Line>,
  bridge: Bridge,
  like_for_like: LikeForLike?,
  absentees: List<Absentee>,
}

// Unless told otherwise, this compares the latest month with the one before. It returns none until
// two months have ended.
export query compare(
  user: User,
  db: State,
  now: Now,
  base: YearMonth?,
  month: YearMonth?,
) -> Comparison? {
  // An area manager can compare any two months that are due, and nobody can compare any others.
  spec due = db.area?.months_due(now) else []
  spec are_due =
    (if base is some(picked) { due.has(picked) }) and (if month is some(picked) { due.has(picked) })
  claim succeeds == (user.role >= Role.area_manager.rank() and (due.size < 2 or are_due))
  claim if succeeds { (result is none) == (due.size < 2) }

  // They're the months that were asked for, and the bridge runs from the earlier to the later.
  claim if succeeds and result is some(found) {
    found.base == (base else due[due.size - 2])
      and found.month == (month else due[due.size - 1])
      and found.earlier == min(found.base, found.month)
      and found.later == max(found.base, found.month)
  }

  // Every branch that traded in either month is in the sums once, with what's saved for each month.
  claim if succeeds and result is some(found) {
    found.lines == saved_lines(db, found.earlier, found.later)
      and found.bridge == bridge.between(found.lines)
      and identical(found.like_for_like, like_for_like.measure(found.lines))
  }

  // No opening or closure reads as growth, and no steady branch is left out of it.
  claim if succeeds and result is some(found) {
    every line in found.lines { is_in_its_part(line, db, found.earlier, found.later) }
  }

  // No accepted sales are left out or counted twice, and no penny of the difference is unexplained.
  claim if succeeds and result is some(found) {
    (found.bridge.earlier.sales else 0) == facts.accepted_total(db, found.earlier)
      and (found.bridge.later.sales else 0) == facts.accepted_total(db, found.later)
      and if found.bridge.earlier.sales is some(start) and found.bridge.later.sales is some(end) {
        found.bridge.steps.sum(step => step.amount) == end - start
      }
  }

  // Every branch that's missing from either month is named, largest first.
  claim if succeeds and result is some(found) {
    absence.is_ranking(found.absentees, db, [found.earlier, found.later], it => it is :missing(_))
  }

  access.check_is_area_manager(user)
  area = try db.area
  choices = area.months_due(now)
  [.., previous, latest] = choices else return none
  (first, second) = (base else previous, month else latest)
  for picked in [first, second] {
    if not choices.has(picked) {
      fail calls.invalid("There are no returns for {months.full_name(picked)}.")
    }
  }

  (earlier, later) = (min(first, second), max(first, second))
  ledgers = access.ledgers(db, user)
  prove ledger.are_whole_area(ledgers, db)
  lines = lines_of(ledgers, earlier, later)
  proof lines_have_all_accepted_sales(lines, db, earlier, later)
  prove every line in lines { is_in_its_part(line, db, earlier, later) } by {
    saved_line_is_in_its_part(line, db, earlier, later)
  }

  Comparison {
    currency: area.currency,
    choices,
    base: first,
    month: second,
    earlier,
    later,
    bridge: bridge.between(lines),
    like_for_like: like_for_like.measure(lines),
    lines,
    absentees: absence.ranked(ledgers, [earlier, later], it => it is :missing(_)),
  }
}

fn lines_of(ledgers: [Ledger], earlier: YearMonth, later: YearMonth) -> List<Line> {
  claim every db: State {
    if ledger.are_whole_area(ledgers, db) { result == saved_lines(db, earlier, later) }
  }

  everyone = ledgers.map(books => Line {
    branch_id: books.id,
    name: books.branch.name,
    earlier: books.standing(earlier),
    later: books.standing(later),
    shortfall: books.branch.trading.shortfall(earlier, later),
  })

  prove every db: State {
    if ledger.are_whole_area(ledgers, db) {
      everyone == db.branches.entries().map(row => saved_line(db, row, earlier, later))
    }
  }

  everyone.filter(line => line.earlier is not :not_trading or line.later is not :not_trading)
}

// Like for like has just the branches with two whole months. Any other that's accepted in both is a
// closure if it didn't see out the later month, and otherwise an opening.
spec fn is_in_its_part(line: Line, db: State, earlier: YearMonth, later: YearMonth) -> Bool {
  id = line.branch_id
  is_steady = facts.has_whole_month(db, id, earlier) and facts.has_whole_month(db, id, later)
  (line.part() == :like_for_like) == is_steady
    and if not is_steady and line.earlier is :accepted(_) and line.later is :accepted(_) {
      line.part()
        == if facts.closes_before_end_of(db, id, later) { Part.closures } else { Part.openings }
    }
}

spec fn saved_lines(db: State, earlier: YearMonth, later: YearMonth) -> [Line] {
  db.branches.entries()
    .filter(((_, branch)) => branch.trading.spans(earlier) or branch.trading.spans(later))
    .map(row => saved_line(db, row, earlier, later))
}

spec fn saved_line(db: State, row: (Text, Branch), earlier: YearMonth, later: YearMonth) -> Line {
  (id, branch) = row
  Line {
    branch_id: id,
    name: branch.name,
    earlier: facts.standing(db, id, earlier),
    later: facts.standing(db, id, later),
    shortfall: branch.trading.shortfall(earlier, later),
  }
}
