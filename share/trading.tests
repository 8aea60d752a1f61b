pub fn day_of(text: Str) -> Date { Date.parse(text) else panic("not a date") }
pub fn month_of(text: Str) -> YearMonth { YearMonth.parse(text) else panic("not a month") }

test "the days of opening and closing both count" {
  trading = Trading { opened: day_of("2024-01-31"), closed: day_of("2024-03-10") }
  months = month_of("2023-12").through(month_of("2024-04"))
  expect months.map(month => trading.days_in(month)) == [0, 1, 29, 10, 0]
  expect months.map(month => trading.covers(month)) == [false, true, true, true, false]
}

test "a branch that hasn't closed trades for good" {
  expect Trading { opened: day_of("1998-05-04") }.days_in(month_of("9999-12")) == 31
}

test "a branch that traded for one day is in just that month" {
  trading = Trading { opened: day_of("2024-02-29"), closed: day_of("2024-02-29") }
  months = month_of("2024-01").through(month_of("2024-03"))
  expect months.map(month => trading.days_in(month)) == [0, 1, 0]
}
