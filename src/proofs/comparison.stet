// The lemmas behind the claims on a comparison's totals and parts.
part of comparison

proof fn lines_have_all_accepted_sales(
  lines: [Line],
  db: State,
  earlier: YearMonth,
  later: YearMonth,
) {
  require lines == saved_lines(db, earlier, later)
  claim lines.sum(line => bridge.accepted_sales(line.earlier)) == facts.accepted_total(db, earlier)
  claim lines.sum(line => bridge.accepted_sales(line.later)) == facts.accepted_total(db, later)
}

proof fn pairs_have_all_accepted_sales(paired: [MonthPair], db: State) {
  require every pair in paired {
    (pair.bridge.earlier.sales else 0) == facts.accepted_total(db, pair.earlier)
      and (pair.bridge.later.sales else 0) == facts.accepted_total(db, pair.later)
  }

  claim paired.sum(pair => pair.bridge.earlier.sales else 0)
    == paired.sum(pair => facts.accepted_total(db, pair.earlier))
  claim paired.sum(pair => pair.bridge.later.sales else 0)
    == paired.sum(pair => facts.accepted_total(db, pair.later))
}

proof fn period_is_sum_of_pairs(paired: [MonthPair], lines: [Line], whole: Bridge) {
  require lines == paired.flat_map(pair => pair.lines) and sums_up(whole, lines)
  require every pair in paired { sums_up(pair.bridge, pair.lines) }
  claim is_sum_of(whole, paired)

  sum_by_pairs(
    paired,
    line => bridge.accepted_sales(line.earlier),
    pair => pair.bridge.earlier.sales else 0,
  )
  sum_by_pairs(
    paired,
    line => bridge.accepted_sales(line.later),
    pair => pair.bridge.later.sales else 0,
  )
  count_by_pairs(paired, line => line.earlier is :accepted(_), pair => pair.bridge.earlier.accepted)
  count_by_pairs(paired, line => line.earlier is :missing(_), pair => pair.bridge.earlier.missing)
  count_by_pairs(paired, line => line.later is :accepted(_), pair => pair.bridge.later.accepted)
  count_by_pairs(paired, line => line.later is :missing(_), pair => pair.bridge.later.missing)
  prove every part: Part {
    whole.amount_of(part) == paired.sum(pair => pair.bridge.amount_of(part))
  } by {
    sum_by_pairs(paired, line => bridge.change_in(part, line), pair => pair.bridge.amount_of(part))
  }
}

proof fn sum_by_pairs(
  paired: [MonthPair],
  of_line: fn(Line) -> Money,
  of_pair: fn(MonthPair) -> Money,
) {
  require every pair in paired { of_pair(pair) == pair.lines.sum(of_line) }
  claim paired.flat_map(pair => pair.lines).sum(of_line) == paired.sum(of_pair)

  if paired.size > 0 { sum_by_pairs(paired[..paired.size - 1], of_line, of_pair) }
}

proof fn count_by_pairs(
  paired: [MonthPair],
  counts: fn(Line) -> Bool,
  of_pair: fn(MonthPair) -> Int,
) {
  require every pair in paired { of_pair(pair) == pair.lines.count(counts) }
  claim paired.flat_map(pair => pair.lines).count(counts) == paired.sum(of_pair)

  if paired.size > 0 { count_by_pairs(paired[..paired.size - 1], counts, of_pair) }
}
