// Which branches are missing, and whose absence matters most.
import time { YearMonth }
import ../share/figures { MonthStanding, Standing }
import ./ledger { LastAccepted, Ledger }

// `gaps` are the months that it's missing from, oldest first.
pub data Absentee {
  key branch_id: Text,
  name: Text,
  gaps: List<MonthStanding>,
  last: LastAccepted?,
}

// The branches that have a gap in any of these months, largest first.
pub fn ranked(
  ledgers: [Ledger],
  months: [YearMonth],
  is_gap: fn(Standing) -> Bool,
) -> List<Absentee> {
  everyone = ledgers.map(books => Absentee {
    branch_id: books.id,
    name: books.branch.name,
    gaps: books.standings(months).filter(it => is_gap(it.standing)),
    last: books.last_accepted(),
  })

  largest_first(everyone.filter(branch => not branch.gaps.is_empty()))
}

// Branches that tie are in order of name, and those with no accepted sales come last.
fn largest_first(absentees: [Absentee]) -> List<Absentee> {
  claim is_permutation(result, absentees)
  claim every lower in 0..result.size {
    every higher in 0..lower {
      if result[lower].last is some(below) {
        result[higher].last is some(above) and above.sales >= below.sales
      }
    }
  }

  by_name = absentees.sorted_by(branch => branch.name[..])
  by_name.sorted_by(branch => if branch.last is some(last) { -last.sales.units } else { 1 })
}
