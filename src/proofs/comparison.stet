// The lemma behind the claim on a comparison's totals.
part of comparison

proof fn lines_have_all_accepted_sales(
  lines: [Line],
  db: State,
  earlier: YearMonth,
  later: YearMonth,
) {
  require lines == saved_lines(db, earlier, later)
  claim lines.sum(line => bridge.accepted_sales(line.earlier)) == facts.accepted_total(db, earlier)
  claim lines.sum(line => bridge.accepted_sales(line.later)) == facts.accepted_total(db, later)
}
