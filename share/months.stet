// Months as people write them.
import time { YearMonth }

pub fn full_name(month: YearMonth) -> Text { "{time.month_names[month.month - 1]} {month.year}" }
pub fn short_name(month: YearMonth) -> Text { "{three_letters(month)} {month.year}" }
pub fn three_letters(month: YearMonth) -> Text { time.month_names[month.month - 1].first_bytes(3) }

expect full_name(YearMonth { year: 2026, month: 12 }) == "December 2026"
expect short_name(YearMonth { year: 2027, month: 1 }) == "Jan 2027"
