// What a branch reports for a month.

pub type Money = Decimal(2)

// The upper limit leaves room to add up thousands of branches in any currency.
pub type Sales = Money
  where 0 <= it < 1_000_000_000_000, "Enter sales of zero or more, below a trillion."

pub type DaysOpen = Int where 0 <= it <= 31, "Enter a number of days from 0 to 31."

pub data Figures { sales: Sales, days_open: DaysOpen }
