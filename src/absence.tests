import ../share/figures { Sales }
import ../share/trading { month_of }

fn absentee(name: Str, sales: Sales?) -> Absentee {
  last = sales.map(amount => LastAccepted { month: month_of("2027-01"), sales: amount })
  Absentee { branch_id: name, name, gaps: [], last }
}

test "ties go by name, and an unknown size comes after a real zero" {
  mixed = [
    absentee("A", none), absentee("D", 5), absentee("E", 0), absentee("C", 5), absentee("F", 5.01),
  ]
  expect largest_first(mixed).map(branch => branch.name) == ["F", "C", "D", "E", "A"]
  expect largest_first([]).is_empty()
}
