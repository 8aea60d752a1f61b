// Runs of consecutive months, and which two of them can be compared.
import time { YearMonth }
import ./months

pub const max_length = 12

// Both months are in it.
pub data Period { first: YearMonth, last: YearMonth }

pub fn Period.is_one_month(self) -> Bool { @first == @last }

pub fn Period.full_name(self) -> Text {
  @name(time.month_names[@first.month - 1], months.full_name(@last))
}

pub fn Period.short_name(self) -> Text {
  @name(months.three_letters(@first), months.short_name(@last))
}

fn Period.name(self, start: Str, end: Str) -> Text {
  if @is_one_month() { return end }
  if @first.year == @last.year { "{start} to {end}" } else { "{start} {@first.year} to {end}" }
}

// Oldest first.
pub fn Period.months(self) -> List<YearMonth> {
  claim result.size == max(0, ordinal(@last) - ordinal(@first) + 1)
  claim every i in 0..result.size { ordinal(result[i]) == ordinal(@first) + i }
  claim every month: YearMonth { result.has(month) == (@first <= month <= @last) }

  // This isn't `through`, which claims nothing that a proof could use.
  held = List.filled_by(max(0, @first.months_until(@last) + 1), step => {
    @first.plus_months(step) else panic("it's no later than the last month")
  })

  prove every month: YearMonth {
    if @first <= month <= @last { held[ordinal(month) - ordinal(@first)] == month }
  }

  held
}

// Joins each month to the one that's listed before it, if it follows that.
pub fn runs_of(listed: [YearMonth]) -> List<Period> {
  var runs = List<Period>()
  for month in listed {
    if runs.last()?.last.months_until(month) == 1 {
      runs[runs.size - 1].last = month
    } else {
      runs.push(Period { first: month, last: month })
    }
  }

  runs
}

pub spec fn ordinal(month: YearMonth) -> Int { 12 * month.year + month.month }

// Two periods as someone asked for them: their last months, in either order, and their length.
pub data Pick { base: YearMonth, month: YearMonth, length: Int = 1 }

// Why two periods can't be compared. An overlap has the months that they share.
pub type Refusal = bad_length | not_due(YearMonth) | overlap(Period)

// The earlier period and the later.
pub fn Pick.periods(self, due: [YearMonth]) -> (Period, Period) fails Refusal {
  claim succeeds == @is_comparable(due)
  claim if succeeds { @stands_for(result.0, result.1) }

  if not 1 <= @length <= max_length { fail Refusal.bad_length }
  earlier = due_period(min(@base, @month), @length, due)
  later = due_period(max(@base, @month), @length, due)
  if later.first <= earlier.last {
    fail Refusal.overlap(Period { first: later.first, last: earlier.last })
  }

  (earlier, later)
}

pub fn Pick.is_allowed(self, due: [YearMonth]) -> Bool {
  _ = @periods(due) catch _ { return false }
  true
}

fn due_period(last: YearMonth, length: Int, due: [YearMonth]) -> Period {
  first = last.plus_months(1 - length) else fail Refusal.not_due(last)
  period = Period { first, last }
  if period.months().first_where(month => not due.has(month)) is some(month) {
    fail Refusal.not_due(month)
  }

  period
}

// ## What's claimed of a pick

pub spec fn Pick.is_comparable(self, due: [YearMonth]) -> Bool {
  1 <= @length <= 12
    and ordinal(max(@base, @month)) - ordinal(min(@base, @month)) >= @length
    and are_all_due(@base, @length, due)
    and are_all_due(@month, @length, due)
}

// The calendar has that many months up to `last`, and each is due.
spec fn are_all_due(last: YearMonth, length: Int, due: [YearMonth]) -> Bool {
  length <= ordinal(last) and every month: YearMonth {
    if 0 <= ordinal(last) - ordinal(month) < length { due.has(month) }
  }
}

// They end where they were asked to and are as long, and no month is counted on both sides.
pub spec fn Pick.stands_for(self, earlier: Period, later: Period) -> Bool {
  earlier.last == min(@base, @month)
    and later.last == max(@base, @month)
    and ordinal(earlier.last) - ordinal(earlier.first) + 1 == @length
    and ordinal(later.last) - ordinal(later.first) + 1 == @length
    and earlier.last < later.first
}
