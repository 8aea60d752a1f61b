// Two periods side by side.
part proofs/comparison

import calls
import time { YearMonth }
import server/backend { Now, User }
import ../share/bridge { Bridge, Line, Part }
import ../share/figures { Money }
import ../share/like_for_like { LikeForLike }
import ../share/pairs { MonthPair, all_lines }
import ../share/periods { Period, Pick, Refusal }
import ./absence { Absentee }
import ./access
import ./facts
import ./ledger { Ledger }
import ./roles { Role }
import ./state { Branch, State }

// `pairs` are oldest first, and the sums that follow are over all of them.
pub data Comparison {
  currency: Text,
  earlier: Period,
  later: Period,
  pairs: List<MonthPair>,
  bridge: Bridge,
  like_for_like: LikeForLike?,
  absentees: List<Absentee>,
}

pub type Outcome = compared(Comparison) | refused(Refusal)

// Even a pick that's refused comes with the choices, so that the page can offer another.
pub data Answer { choices: List<YearMonth>, year_start: time.Month, pick: Pick, outcome: Outcome }

// Unless told otherwise, this compares the latest month with the one before. It returns none until
// two months have ended.
export query compare(
  user: User,
  db: State,
  now: Now,
  base: YearMonth?,
  month: YearMonth?,
  length: Int = 1,
) -> Answer? {
  spec due = db.area?.months_due(now) else []
  claim succeeds == (user.role >= Role.area_manager.rank())
  claim if succeeds { (result is none) == (due.size < 2) }

  // An area manager can compare any two periods that are due and apart, and no others.
  claim if succeeds and result is some(answer) {
    answer.pick.base == (base else due[due.size - 2])
      and answer.pick.month == (month else due[due.size - 1])
      and answer.pick.length == length
      and (answer.outcome is :compared(_)) == answer.pick.is_comparable(due)
  }

  // They're the periods that were asked for, and the bridge runs from the earlier to the later.
  claim if succeeds and result is some(answer) and answer.outcome is :compared(found) {
    answer.pick.stands_for(found.earlier, found.later)
  }

  // First months are paired, then second months, and each pair is compared as it would be alone.
  claim if succeeds and result?.outcome is some(:compared(found)) {
    found.pairs.map(pair => pair.earlier) == found.earlier.months()
      and found.pairs.map(pair => pair.later) == found.later.months()
      and every pair in found.pairs { is_as_saved(pair, db) }
  }

  // The periods' sums have every pair's lines, and come to the sums of the pairs' own.
  claim if succeeds and result?.outcome is some(:compared(found)) {
    found.bridge == bridge.between(all_lines(found.pairs))
      and identical(found.like_for_like, like_for_like.measure(all_lines(found.pairs)))
      and is_sum_of(found.bridge, found.pairs)
  }

  // No accepted sales are left out or counted twice, and no penny of the difference is unexplained.
  claim if succeeds and result?.outcome is some(:compared(found)) {
    (found.bridge.earlier.sales else 0)
        == found.pairs.sum(pair => facts.accepted_total(db, pair.earlier))
      and (found.bridge.later.sales else 0)
        == found.pairs.sum(pair => facts.accepted_total(db, pair.later))
      and if found.bridge.earlier.sales is some(start) and found.bridge.later.sales is some(end) {
        found.bridge.steps.sum(step => step.amount) == end - start
      }
  }

  // Every branch that's missing from either period is named, largest first.
  claim if succeeds and result?.outcome is some(:compared(found)) {
    absence.is_ranking(
      found.absentees,
      db,
      found.earlier.months() + found.later.months(),
      it => it is :missing(_),
    )
  }

  access.check_is_area_manager(user)
  area = try db.area
  choices = area.months_due(now)
  [.., previous, latest] = choices else return none
  pick = Pick { base: base else previous, month: month else latest, length }
  (earlier, later) = pick.periods(choices) catch refusal {
    return Answer { choices, year_start: area.year_start, pick, outcome: :refused(refusal) }
  }

  ledgers = access.ledgers(db, user)
  prove ledger.are_whole_area(ledgers, db)
  (earlier_months, later_months) = (earlier.months(), later.months())
  paired = List.filled_by(length, i => pair_of(ledgers, earlier_months[i], later_months[i]))
  lines = all_lines(paired)
  whole = bridge.between(lines)
  prove every pair in paired { is_as_saved(pair, db) }
  proof period_is_sum_of_pairs(paired, lines, whole)
  proof pairs_have_all_accepted_sales(paired, db)

  compared = Comparison {
    currency: area.currency,
    earlier,
    later,
    pairs: paired,
    bridge: whole,
    like_for_like: like_for_like.measure(lines),
    absentees: absence.ranked(ledgers, earlier_months + later_months, it => it is :missing(_)),
  }

  Answer { choices, year_start: area.year_start, pick, outcome: :compared(compared) }
}

fn pair_of(ledgers: [Ledger], earlier: YearMonth, later: YearMonth) -> MonthPair {
  require earlier < later
  claim result.earlier == earlier and result.later == later
  claim every db: State {
    if ledger.are_whole_area(ledgers, db) { is_as_saved(result, db) }
  }

  lines = lines_of(ledgers, earlier, later)
  prove every db: State {
    if ledger.are_whole_area(ledgers, db) {
      lines.sum(line => bridge.accepted_sales(line.earlier)) == facts.accepted_total(db, earlier)
        and lines.sum(line => bridge.accepted_sales(line.later)) == facts.accepted_total(db, later)
        and every line in lines { is_in_its_part(line, db, earlier, later) }
    }
  } by {
    lines_have_all_accepted_sales(lines, db, earlier, later)
    prove every line in lines { is_in_its_part(line, db, earlier, later) }
  }

  MonthPair {
    earlier,
    later,
    bridge: bridge.between(lines),
    like_for_like: like_for_like.measure(lines),
    lines,
  }
}

fn lines_of(ledgers: [Ledger], earlier: YearMonth, later: YearMonth) -> List<Line> {
  claim every db: State {
    if ledger.are_whole_area(ledgers, db) { result == saved_lines(db, earlier, later) }
  }

  everyone = ledgers.map(books => Line {
    branch_id: books.id,
    name: books.branch.name,
    earlier: books.standing(earlier),
    later: books.standing(later),
    shortfall: books.branch.trading.shortfall(earlier, later),
  })

  prove every db: State {
    if ledger.are_whole_area(ledgers, db) {
      everyone == db.branches.entries().map(row => saved_line(db, row, earlier, later))
    }
  }

  everyone.filter(line => line.earlier is not :not_trading or line.later is not :not_trading)
}

// ## What's claimed of a comparison

spec fn is_sum_of(whole: Bridge, paired: [MonthPair]) -> Bool {
  (whole.earlier.sales else 0) == paired.sum(pair => pair.bridge.earlier.sales else 0)
    and whole.earlier.accepted == paired.sum(pair => pair.bridge.earlier.accepted)
    and whole.earlier.missing == paired.sum(pair => pair.bridge.earlier.missing)
    and (whole.later.sales else 0) == paired.sum(pair => pair.bridge.later.sales else 0)
    and whole.later.accepted == paired.sum(pair => pair.bridge.later.accepted)
    and whole.later.missing == paired.sum(pair => pair.bridge.later.missing)
    and every part: Part {
      whole.amount_of(part) == paired.sum(pair => pair.bridge.amount_of(part))
    }
}

spec fn is_as_saved(pair: MonthPair, db: State) -> Bool {
  // Every branch that traded in either month is in the sums once, with what's saved for each month.
  pair.lines == saved_lines(db, pair.earlier, pair.later)
    and pair.bridge == bridge.between(pair.lines)
    and sums_up(pair.bridge, pair.lines)
    and identical(pair.like_for_like, like_for_like.measure(pair.lines))
    // No accepted sales are left out or counted twice.
    and (pair.bridge.earlier.sales else 0) == facts.accepted_total(db, pair.earlier)
    and (pair.bridge.later.sales else 0) == facts.accepted_total(db, pair.later)
    // No opening or closure reads as growth, and no steady branch is left out of it, whatever it's
    // missing in other months.
    and every line in pair.lines { is_in_its_part(line, db, pair.earlier, pair.later) }
}

spec fn sums_up(sums: Bridge, lines: [Line]) -> Bool {
  (sums.earlier.sales else 0) == lines.sum(line => bridge.accepted_sales(line.earlier))
    and sums.earlier.accepted == lines.count(line => line.earlier is :accepted(_))
    and sums.earlier.missing == lines.count(line => line.earlier is :missing(_))
    and (sums.later.sales else 0) == lines.sum(line => bridge.accepted_sales(line.later))
    and sums.later.accepted == lines.count(line => line.later is :accepted(_))
    and sums.later.missing == lines.count(line => line.later is :missing(_))
    and every part: Part {
      sums.amount_of(part) == lines.sum(line => bridge.change_in(part, line))
    }
}

// Like for like has just the branches with two whole months. Any other that's accepted in both is a
// closure if it didn't see out the later month, and otherwise an opening.
spec fn is_in_its_part(line: Line, db: State, earlier: YearMonth, later: YearMonth) -> Bool {
  id = line.branch_id
  is_steady = facts.has_whole_month(db, id, earlier) and facts.has_whole_month(db, id, later)
  (line.part() == :like_for_like) == is_steady
    and if not is_steady and line.earlier is :accepted(_) and line.later is :accepted(_) {
      line.part()
        == if facts.closes_before_end_of(db, id, later) { Part.closures } else { Part.openings }
    }
}

spec fn saved_lines(db: State, earlier: YearMonth, later: YearMonth) -> [Line] {
  db.branches.entries()
    .filter(((_, branch)) => branch.trading.spans(earlier) or branch.trading.spans(later))
    .map(row => saved_line(db, row, earlier, later))
}

spec fn saved_line(db: State, row: (Text, Branch), earlier: YearMonth, later: YearMonth) -> Line {
  (id, branch) = row
  Line {
    branch_id: id,
    name: branch.name,
    earlier: facts.standing(db, id, earlier),
    later: facts.standing(db, id, later),
    shortfall: branch.trading.shortfall(earlier, later),
  }
}
