// What a branch reports for a month.
import time { YearMonth }

pub type Money = Decimal(2)

// The upper limit leaves room to add up thousands of branches in any currency.
pub type Sales = Money
  where 0 <= it < 1_000_000_000_000, "Enter sales of zero or more, below a trillion."

pub type DaysOpen = Int where 0 <= it <= 31, "Enter a number of days from 0 to 31."

pub data Figures { sales: Sales, days_open: DaysOpen }

// This is none for a branch that was shut all month.
pub fn Figures.per_day(self) -> Money? {
  if @days_open == 0 { none } else { Money(@sales).div(@days_open, :half_even) }
}

// Why a return is missing.
pub type Gap = not_handed_in | waiting | sent_back

// Where a branch stands in one month. Only an accepted return has figures, so there's no zero that
// a missing one could be mistaken for. :not_trading goes by the branch's dates alone, whether or
// not a return is saved for that month.
pub type Standing = not_trading | missing(Gap) | accepted(Figures)

pub fn Standing.figures(self) -> Figures? {
  if self is :accepted(figures) { figures } else { none }
}

pub fn Standing.sales(self) -> Money? { @figures().map(figures => Money(figures.sales)) }

// A return that's waiting is missing, but it's the area manager's turn and not the branch's.
pub fn Standing.is_owed(self) -> Bool { self is :missing(:not_handed_in | :sent_back) }

pub data MonthStanding { key month: YearMonth, standing: Standing }

// The change as a fraction of `from`. There's no such fraction of zero.
pub fn growth(from: Money, to: Money) -> F64? {
  if from == 0 { none } else { F64((to - from).units) / F64(from.units) }
}
