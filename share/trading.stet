// When a branch trades.
import time { Date, YearMonth }

// Both days are ones that it traded on.
pub data Trading { opened: Date, closed: Date? = none }

// The most days that the branch could have been open in this month.
pub fn Trading.days_in(self, month: YearMonth) -> Int {
  // It counts each of the month's days from the opening day to the closing day.
  claim result == range_list(1, time.days_in_month(month.year, month.month) + 1)
    .count(day => @trades_on(month, day))

  first = max(@opened, month.first_day())
  last = min(@closed else month.last_day(), month.last_day())

  // The days that it traded on are one unbroken run, which may be empty.
  spec length = time.days_in_month(month.year, month.month)
  spec from = if first <= last { Int(first.day) } else { 1 }
  spec to = if first <= last { Int(last.day) } else { 0 }
  proof count_of_run(self, month, from, to, length)

  max(0, time.days_between(first, last) + 1)
}

pub fn Trading.covers(self, month: YearMonth) -> Bool {
  // A branch is left out of a month only if it hadn't opened yet or had already closed.
  claim result == @spans(month)

  @days_in(month) > 0
}

// Why a branch didn't trade on every day of two months.
pub type Shortfall = opened(Date) | closed(Date)

// This is none if it did. One that both opened and closed counts as closed.
pub fn Trading.shortfall(self, earlier: YearMonth, later: YearMonth) -> Shortfall? {
  claim if earlier <= later {
    (result is none) == (@trades_all_of(earlier) and @trades_all_of(later))
  }

  // Its days are one unbroken run, so only the first and the last matter.
  prove if @trades_all_of(earlier) { @trades_on(earlier, 1) }

  // A branch that closed early misses the later month's last day.
  prove if @trades_all_of(later) {
    @trades_on(later, time.days_in_month(later.year, later.month))
  }

  if @closed is some(last) and last < later.last_day() { return :closed(last) }
  if @opened > earlier.first_day() { :opened(@opened) } else { none }
}

spec fn Trading.trades_on(self, month: YearMonth, day: Int) -> Bool {
  (month > @opened.year_month() or (month == @opened.year_month() and day >= @opened.day))
    and if @closed is some(last) {
      month < last.year_month() or (month == last.year_month() and day <= last.day)
    }
}

pub spec fn Trading.trades_all_of(self, month: YearMonth) -> Bool {
  every day in 1..=time.days_in_month(month.year, month.month) { @trades_on(month, day) }
}

pub spec fn Trading.spans(self, month: YearMonth) -> Bool {
  @opened.year_month() <= month
    and if @closed is some(last) { @opened <= last and month <= last.year_month() }
}

proof fn count_of_run(dates: Trading, month: YearMonth, from: Int, to: Int, length: Int) {
  require from >= 1 and length >= 0
  require every day in 1..=length { dates.trades_on(month, day) == (from <= day <= to) }
  claim range_list(1, length + 1).count(day => dates.trades_on(month, day))
    == max(0, min(to, length) - from + 1)

  if length > 0 { count_of_run(dates, month, from, to, length - 1) }
}
