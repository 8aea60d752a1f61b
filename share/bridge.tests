import ./figures { DaysOpen, Figures, Sales }
import ./trading { day_of }

pub fn sold(sales: Sales, days_open: DaysOpen = 20) -> Standing {
  :accepted(Figures { sales, days_open })
}

pub fn line_of(earlier: Standing, later: Standing, shortfall: Shortfall? = none) -> Line {
  Line { branch_id: "", name: "", earlier, later, shortfall }
}

// Makes each line another branch's.
pub fn one_each(lines: [Line]) -> List<Line> {
  List.filled_by(lines.size, i => Line { ..lines[i], branch_id: "{i}" })
}

test "each kind of branch goes into its own part" {
  found = between(one_each([
    line_of(sold(100), sold(110.01)),
    line_of(sold(50), sold(0, 0)),
    line_of(:not_trading, sold(7)),
    line_of(sold(300), :not_trading),
    line_of(:missing(:sent_back), sold(2_000)),
    line_of(sold(10_000), :missing(:waiting)),
    line_of(:missing(:not_handed_in), :missing(:not_handed_in)),
    line_of(:not_trading, :missing(:not_handed_in)),
  ]))

  expect found.earlier == Total { sales: 10_450, accepted: 4, missing: 2 }
  expect found.later == Total { sales: 2_117.01, accepted: 4, missing: 3 }
  expect found.steps.map(step => "{step.amount} from {step.branch_count}")
    == ["-39.99 from 2", "7.00 from 1", "-300.00 from 1", "2000.00 from 1", "-10000.00 from 1"]
}

test "a part counts a branch once, and a total counts each of its returns" {
  found = between([
    line_of(sold(100), sold(110)),
    Line { ..line_of(sold(5), sold(6)), branch_id: "other" },
    line_of(sold(200), :missing(:waiting)),
    line_of(sold(300), sold(320)),
  ])

  expect found.later == Total { sales: 436, accepted: 3, missing: 1 }
  expect found.steps.map(step => "{step.amount} from {step.branch_count}")
    == ["31.00 from 2", "0.00 from 0", "0.00 from 0", "0.00 from 0", "-200.00 from 1"]
}

test "a part month's whole change is an opening or a closure, whatever its sign" {
  found = between([
    line_of(sold(100), sold(60), shortfall: :opened(day_of("2026-10-02"))),
    line_of(sold(100), sold(107), shortfall: :closed(day_of("2026-11-29"))),
  ])

  expect found.steps[..3].map(step => "{step.amount} from {step.branch_count}")
    == ["0.00 from 0", "-40.00 from 1", "7.00 from 1"]
}

test "a branch that opened and closed within the later month is an opening" {
  expect line_of(:not_trading, sold(7), shortfall: :closed(day_of("2026-11-20"))).part()
    == :openings
}

test "a month in which everyone was shut totals zero, but one that's all missing has no total" {
  found = between([line_of(sold(0, 0), :missing(:not_handed_in))])
  expect found.earlier.sales == 0 and found.later.sales is none
  expect between([]).earlier == Total { sales: 0, accepted: 0, missing: 0 }
}

test "thousands of the largest returns can be added up" {
  lines = List.filled(5_000, line_of(sold(0), sold(999_999_999_999.99)))
  expect between(lines).steps[0].amount == 4_999_999_999_999_950
}

test "the amounts that are listed branch by branch add up to each part" (lines: List<Line>) {
  found = between(lines)
  has_both_totals = found.earlier.sales is not none and found.later.sales is not none
  for step in found.steps {
    in_part = lines.filter(line => line.part() == step.part)
    amounts = in_part.filter_map(line => found.effect_of(line))
    expect step_for(one_each(lines), step.part).branch_count == in_part.size
    if has_both_totals {
      expect amounts.sum() == step.amount and amounts.size == in_part.size
    } else {
      expect amounts.is_empty()
    }
  }

  expect lines.all(line => line.part() is not none or found.effect_of(line) is none)
}
