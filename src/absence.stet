// Which branches are missing, and whose absence matters most.
part proofs/absence

import time { YearMonth }
import ../share/figures { MonthStanding, Standing }
import ./facts
import ./ledger { LastAccepted, Ledger }
import ./state { State }

// `gaps` are the months that it's missing from, oldest first.
pub data Absentee {
  key branch_id: Text,
  name: Text,
  gaps: List<MonthStanding>,
  last: LastAccepted?,
}

// The branches that have a gap in any of these months, largest first.
pub fn ranked(
  ledgers: [Ledger],
  months: [YearMonth],
  is_gap: pure fn(Standing) -> Bool,
) -> List<Absentee> {
  claim every db: State {
    if ledger.are_whole_area(ledgers, db) { is_ranking(result, db, months, is_gap) }
  }

  everyone = ledgers.map(books => absentee_of(books, months, is_gap))
  absent = everyone.filter(branch => not branch.gaps.is_empty())
  in_order = largest_first(absent)
  prove every db: State {
    if ledger.are_whole_area(ledgers, db) { is_ranking(in_order, db, months, is_gap) }
  } by {
    prove everyone.map(it => it.branch_id) == db.branches.entries().map(row => row.0)
    prove every it in everyone { is_described(it, db, months, is_gap) }
    those_with_gaps_are_a_ranking(everyone, in_order, db, months, is_gap)
  }

  in_order
}

fn absentee_of(books: Ledger, months: [YearMonth], is_gap: pure fn(Standing) -> Bool) -> Absentee {
  claim result.branch_id == books.id
  claim every db: State {
    if books.is_as_saved(db) { is_described(result, db, months, is_gap) }
  }

  Absentee {
    branch_id: books.id,
    name: books.branch.name,
    gaps: books.standings(months).filter(it => is_gap(it.standing)),
    last: books.last_accepted(),
  }
}

// Branches that tie are in order of name, and those of unknown size come last.
fn largest_first(absentees: [Absentee]) -> List<Absentee> {
  claim is_permutation(result, absentees)
  claim is_largest_first(result)

  by_name = absentees.sorted_by(branch => branch.name[..])
  by_name.sorted_by(branch => if branch.last is some(last) { -last.sales.units } else { 1 })
}

// ## What's claimed of a ranking

// Each branch that has a gap in one of these months is listed once, and no other is. The largest
// last accepted sales come first, and all that's said of each branch is as it's saved.
pub spec fn is_ranking(
  absentees: [Absentee],
  db: State,
  months: [YearMonth],
  is_gap: pure fn(Standing) -> Bool,
) -> Bool {
  has_just_those_with_gaps = every id: Text {
    (any it in absentees { it.branch_id == id }) == has_gap(db, id, months, is_gap)
  }

  has_just_those_with_gaps
    and has_no_repeats(absentees)
    and is_largest_first(absentees)
    and every absentee in absentees { is_described(absentee, db, months, is_gap) }
}

spec fn has_gap(
  db: State,
  id: Text,
  months: [YearMonth],
  is_gap: pure fn(Standing) -> Bool,
) -> Bool {
  db.branches.row(id) is not none and any month in months { is_gap(facts.standing(db, id, month)) }
}

spec fn is_largest_first(absentees: [Absentee]) -> Bool {
  every lower in 0..absentees.size {
    every higher in 0..lower {
      if absentees[lower].last is some(below) {
        absentees[higher].last is some(above) and above.sales >= below.sales
      }
    }
  }
}

spec fn has_no_repeats(absentees: [Absentee]) -> Bool {
  every i in 0..absentees.size {
    every j in 0..i { absentees[i].branch_id != absentees[j].branch_id }
  }
}

spec fn is_described(
  absentee: Absentee,
  db: State,
  months: [YearMonth],
  is_gap: pure fn(Standing) -> Bool,
) -> Bool {
  id = absentee.branch_id
  db.branches.row(id)?.name == absentee.name
    and facts.is_last_accepted(db, id, absentee.last)
    and absentee.gaps == facts.standings(db, id, months).filter(it => is_gap(it.standing))
}
