import ./bridge { line_of, sold }

test "a day lost at a large branch isn't made up by one gained at a small one" {
  lines = [line_of(sold(2_000, 20), sold(1_000, 10)), line_of(sold(100, 10), sold(200, 20))]
  expect measure(lines) == LikeForLike {
    branch_count: 2,
    earlier: 2_100,
    later: 1_200,
    from_days: -900,
    growth_per_day: 0.0,
  }
}

test "a month's refit counts against sales, but not against sales per day" {
  lines = [
    line_of(sold(500), sold(0, 0)), line_of(sold(0, 0), sold(70)), line_of(sold(100), sold(125)),
  ]
  expect measure(lines) == LikeForLike {
    branch_count: 3,
    earlier: 600,
    later: 195,
    from_days: -430,
    growth_per_day: 0.25,
  }
}

test "there's no answer without a branch in both months, and no growth from zero" {
  expect measure([line_of(sold(5), :missing(:waiting)), line_of(:not_trading, sold(5))]) is none
  expect measure([line_of(sold(0), sold(5))]) is some(found) and found.growth() is none
}

test "it always agrees with the bridge" (lines: List<Line>) {
  step = copy bridge.between(lines).steps[0]
  expect (measure(lines)?.change() else 0) == step.amount
  expect (measure(lines)?.branch_count else 0) == step.branch_count
}
