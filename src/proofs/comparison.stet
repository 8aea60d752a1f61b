// The lemmas behind the claims on a comparison's totals and parts.
part of comparison

proof fn lines_have_all_accepted_sales(
  lines: [Line],
  db: State,
  earlier: YearMonth,
  later: YearMonth,
) {
  require lines == saved_lines(db, earlier, later)
  claim lines.sum(line => bridge.accepted_sales(line.earlier)) == facts.accepted_total(db, earlier)
  claim lines.sum(line => bridge.accepted_sales(line.later)) == facts.accepted_total(db, later)
}

proof fn saved_line_is_in_its_part(line: Line, db: State, earlier: YearMonth, later: YearMonth) {
  require earlier <= later
  require db.branches.row(line.branch_id) is some(branch)
    and line == saved_line(db, (line.branch_id, branch), earlier, later)
  claim is_in_its_part(line, db, earlier, later)
}
