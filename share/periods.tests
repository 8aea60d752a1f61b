import ./trading { month_of }

pub fn period_of(first: Str, last: Str) -> Period {
  Period { first: month_of(first), last: month_of(last) }
}

pub fn pick_of(base: Str, month: Str, length: Int) -> Pick {
  Pick { base: month_of(base), month: month_of(month), length }
}

fn picking(base: Str, month: Str, length: Int) -> (Period, Period) {
  pick_of(base, month, length).periods(period_of("2025-01", "2026-12").months())
}

test "periods may touch, and come in order however they're picked" {
  quarters = (period_of("2026-07", "2026-09"), period_of("2026-10", "2026-12"))
  expect picking("2026-09", "2026-12", 3) == quarters
  expect picking("2026-12", "2026-09", 3) == quarters
  expect picking("2025-12", "2026-12", 12)
    == (period_of("2025-01", "2025-12"), period_of("2026-01", "2026-12"))
}

test "a refusal says which months are at fault" {
  expect picking("2026-10", "2026-12", 3) fails e and e == :overlap(period_of("2026-10", "2026-10"))
  expect picking("2026-12", "2026-12", 3) fails e and e == :overlap(period_of("2026-10", "2026-12"))
  expect picking("2025-02", "2026-12", 3) fails e and e == :not_due(month_of("2024-12"))
  expect picking("2025-12", "2027-01", 3) fails e and e == :not_due(month_of("2027-01"))
}

test "the ends of the calendar, and lengths outside 1 to 12, are refused" {
  expect picking("0000-01", "2026-12", 12) fails e and e == :not_due(month_of("0000-01"))
  expect picking("2026-12", "9999-12", 1) fails e and e == :not_due(month_of("9999-12"))
  for length in [Int.min_value(), -1, 0, 13, Int.max_value()] {
    expect picking("2025-12", "2026-12", length) fails e and e == :bad_length
  }
}

test "a name gives each year once" {
  expect period_of("2026-12", "2026-12").full_name() == "December 2026"
  expect period_of("2026-10", "2026-12").full_name() == "October to December 2026"
  expect period_of("2025-11", "2026-01").short_name() == "Nov 2025 to Jan 2026"
}

test "a run goes on over a new year, and stops at a gap" {
  listed = ["2025-12", "2026-01", "2026-03"].map(month => month_of(month))
  expect runs_of(listed) == [period_of("2025-12", "2026-01"), period_of("2026-03", "2026-03")]
  expect runs_of([]).is_empty()
}
