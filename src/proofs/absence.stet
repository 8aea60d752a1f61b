// The lemma behind the claim on `ranked`.
part of absence

proof fn those_with_gaps_are_a_ranking(
  everyone: [Absentee],
  in_order: [Absentee],
  db: State,
  months: [YearMonth],
  is_gap: pure fn(Standing) -> Bool,
) {
  require everyone.map(it => it.branch_id) == db.branches.entries().map(row => row.0)
  require every it in everyone { is_described(it, db, months, is_gap) }
  require is_permutation(in_order, everyone.filter(branch => not branch.gaps.is_empty()))
  require is_largest_first(in_order)
  claim is_ranking(in_order, db, months, is_gap)

  absent = everyone.filter(branch => not branch.gaps.is_empty())
  prove every absentee in in_order { is_described(absentee, db, months, is_gap) }
  prove has_no_repeats(everyone)
  prove has_no_repeats(absent)

  prove every it in everyone {
    it.gaps.is_empty()
      == not any month in months { is_gap(facts.standing(db, it.branch_id, month)) }
  }
}
