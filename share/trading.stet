// When a branch trades.
import time { Date, YearMonth }

// Both days are ones that it traded on.
pub data Trading { opened: Date, closed: Date? = none }

// The most days that the branch could have been open in this month.
pub fn Trading.days_in(self, month: YearMonth) -> Int {
  first = max(@opened, month.first_day())
  last = min(@closed else month.last_day(), month.last_day())
  max(0, time.days_between(first, last) + 1)
}

pub fn Trading.covers(self, month: YearMonth) -> Bool { @days_in(month) > 0 }
