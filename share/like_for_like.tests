import ./bridge { line_of, one_each, sold }
import ./figures { Gap, Sales, Standing }
import ./trading { Shortfall }

test "a day lost at a large branch isn't made up by one gained at a small one" {
  lines = [line_of(sold(2_000, 20), sold(1_000, 10)), line_of(sold(100, 10), sold(200, 20))]
  expect measure(one_each(lines)) == LikeForLike {
    branch_count: 2,
    earlier: 2_100,
    later: 1_200,
    from_days: -900,
    growth_per_day: 0.0,
  }
}

test "one branch's earlier rate is worked out pair by pair, and it counts once" {
  lines = [line_of(sold(1_000, 25), sold(1_100, 25)), line_of(sold(4_000, 25), sold(4_150, 20))]
  expect measure(lines) == LikeForLike {
    branch_count: 1,
    earlier: 5_000,
    later: 5_250,
    from_days: -800,
    growth_per_day: 0.25,
  }
}

test "a month's refit counts against sales, but not against sales per day" {
  lines = [
    line_of(sold(500), sold(0, 0)), line_of(sold(0, 0), sold(70)), line_of(sold(100), sold(125)),
  ]
  expect measure(one_each(lines)) == LikeForLike {
    branch_count: 3,
    earlier: 600,
    later: 195,
    from_days: -430,
    growth_per_day: 0.25,
  }
}

test "there's no answer without a branch in both months, and no growth from zero" {
  expect measure([line_of(sold(5), :missing(:waiting)), line_of(:not_trading, sold(5))]) is none
  expect measure([line_of(sold(0), sold(5))]) is some(found) and found.growth() is none
}

test "it always agrees with the bridge" (lines: List<Line>) {
  step = copy bridge.between(lines).steps[0]
  expect (measure(lines)?.change() else 0) == step.amount
  expect (measure(lines)?.branch_count else 0) == step.branch_count
}

test "amounts per day are rounded to the nearest penny" {
  expect measure([line_of(sold(200, 3), sold(0, 1))])?.from_days == -133.33
  expect measure([line_of(sold(100, 3), sold(0, 1))])?.from_days == -66.67
  expect Figures { sales: 200, days_open: 3 }.per_day() == 66.67
  expect Figures { sales: 100, days_open: 3 }.per_day() == 33.33
}

test "a late branch moves no like-for-like figure, even per day" (
  lines: List<Line>,
  gap: Gap,
  other: Standing,
) {
  for late in [line_of(:missing(gap), other), line_of(other, :missing(gap))] {
    expect measure(lines + [late]) == measure(lines)
  }
}

test "a part month moves no like-for-like figure, even per day" (
  lines: List<Line>,
  earlier: Figures,
  later: Figures,
  why: Shortfall,
) {
  partial = line_of(:accepted(earlier), :accepted(later), shortfall: why)
  expect measure(lines + [partial]) == measure(lines)
}

fn percent_resting_on(steady: Sales, closed: Sales) -> Int? {
  lines = [line_of(sold(steady), sold(1)), line_of(sold(closed), :not_trading)]
  measure(lines)?.percent_of(bridge.between(lines).earlier)
}

test percent_resting_on {
  9_500, 6_800                           => 58
  14.49, 85.51                           => 14
  14.50, 85.50                           => 15
  0, 5                                   => 0
  5, 0                                   => 100
  0, 0                                   => none
  999_999_999_999.99, 999_999_999_999.99 => 50
}
