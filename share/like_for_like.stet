// How the like-for-like branches did, and how much of that was the calendar.
import ./bridge { Line, Total }
import ./figures { Figures, Money }

// `from_days` is the part of the change that's down to being open for more or fewer days, and
// `growth_per_day` is the growth that's left without it.
pub data LikeForLike {
  branch_count: Int,
  earlier: Money,
  later: Money,
  from_days: Money,
  growth_per_day: F64?,
}

pub fn LikeForLike.change(self) -> Money { @later - @earlier }
pub fn LikeForLike.growth(self) -> F64? { figures.growth(@earlier, @later) }

// How much of the earlier total it rests on, to the nearest whole percent.
pub fn LikeForLike.percent_of(self, earlier_total: Total) -> Int? {
  claim (result is none) == (earlier_total.sales is none or earlier_total.sales == 0)

  whole = i128((try earlier_total.sales).units)
  if whole == 0 { none } else { Int((200 * i128(@earlier.units) + whole) / (2 * whole)) }
}

// One branch's accepted figures in the two months of a line.
data BothMonths { earlier: Figures, later: Figures }

// Returns none if no branch is like for like.
pub fn measure(lines: [Line]) -> LikeForLike? {
  // It has the same branches as that part of the bridge.
  spec steady = lines.filter(line => line.part() == :like_for_like)
  claim (result is none) == steady.is_empty()
  claim if result is some(found) {
    found.branch_count == bridge.branches_among(steady)
      and found.earlier == steady.sum(line => bridge.accepted_sales(line.earlier))
      and found.later == steady.sum(line => bridge.accepted_sales(line.later))
  }

  own = lines.filter(line => line.part() == :like_for_like)
  compared = own.map(both_months_of)
  if compared.is_empty() { return none }

  // A branch that was shut for either month has no rate per day, so all of its change is from days.
  open_in_both = compared.filter(both => both.earlier.days_open > 0 and both.later.days_open > 0)
  expected = open_in_both.sum(at_earlier_rate)
  actual = open_in_both.sum(both => Money(both.later.sales))
  earlier = compared.sum(both => Money(both.earlier.sales))
  later = compared.sum(both => Money(both.later.sales))
  LikeForLike {
    branch_count: bridge.count_branches(own),
    earlier,
    later,
    from_days: (later - earlier) - (actual - expected),
    growth_per_day: figures.growth(expected, actual),
  }
}

fn both_months_of(line: Line) -> BothMonths {
  (:accepted(earlier), :accepted(later)) =
    (line.earlier, line.later) else panic("a line that's like for like is accepted in both months")
  BothMonths { earlier, later }
}

// What the branch would have sold in the later month's days. This is done line by line, since a day
// at a large branch or in a busy month is worth more than others.
fn at_earlier_rate(both: BothMonths) -> Money {
  Money(both.earlier.sales).mul_div(both.later.days_open, both.earlier.days_open, :half_even)
    else panic("31 times the largest sales still fit")
}
