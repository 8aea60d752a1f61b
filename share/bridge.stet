// The bridge from one period's total to a later period's. It's made from the lines of all their
// pairs of months, so a branch may have several.
import ./figures { Money, Standing }
import ./trading { Shortfall }

// Where one branch stands in one pair of months.
pub data Line {
  branch_id: Text,
  name: Text,
  earlier: Standing,
  later: Standing,
  shortfall: Shortfall?,
}

// The two months' missing returns are kept apart, so that they can't cancel out and look small.
pub type Part = like_for_like | openings | closures | missing_earlier | missing_later

// This is none for a branch that's in neither total.
pub fn Line.part(self) -> Part? { part_for(@earlier, @later, @shortfall) }

table part_for(earlier: Standing, later: Standing, shortfall: Shortfall?) -> Part? {
  :accepted(_) | :accepted(_) | none             => :like_for_like
  :accepted(_) | :accepted(_) | some(:opened(_)) => :openings
  :accepted(_) | :accepted(_) | some(:closed(_)) => :closures
  :not_trading | :accepted(_) | _                => :openings
  :accepted(_) | :not_trading | _                => :closures
  :missing(_)  | :accepted(_) | _                => :missing_earlier
  :accepted(_) | :missing(_)  | _                => :missing_later
  _            | _            | _                => none
}

// The branch is accepted in both months, and only its dates keep it from being like for like.
pub fn Line.has_part_month(self) -> Bool {
  @earlier is :accepted(_) and @later is :accepted(_) and @shortfall is not none
}

// How much of the difference between the totals is down to this branch.
fn Line.effect(self) -> Money { share_of_total(@later) - share_of_total(@earlier) }

// What a branch adds to a month's total. That isn't its sales, which are unknown if it's missing.
fn share_of_total(standing: Standing) -> Money {
  if standing is :accepted(figures) { figures.sales } else { 0 }
}

// The sum of a period's accepted returns, and how many it has and lacks. The sum is none if all of
// them are missing, but a real zero if no branch traded.
pub data Total { sales: Money?, accepted: Int, missing: Int }

fn total_of(lines: [Line], standing_of: pure fn(Line) -> Standing) -> Total {
  claim (result.sales else 0) == lines.sum(line => accepted_sales(standing_of(line)))
  claim (result.sales is none)
    == (lines.all(line => standing_of(line) is not :accepted(_))
      and lines.any(line => standing_of(line) is :missing(_)))
  claim result.accepted == lines.count(line => standing_of(line) is :accepted(_))
  claim result.missing == lines.count(line => standing_of(line) is :missing(_))

  accepted = lines.count(line => standing_of(line) is :accepted(_))
  missing = lines.count(line => standing_of(line) is :missing(_))
  sales = lines.sum(line => share_of_total(standing_of(line)))
  Total { sales: if accepted == 0 and missing > 0 { none } else { sales }, accepted, missing }
}

pub fn count_branches(lines: [Line]) -> Int {
  claim result == branches_among(lines)

  var ids = Set<Text>()
  for at, line in lines {
    invariant every id: Text { ids.has(id) == lines[..at].any(seen => seen.branch_id == id) }
    invariant ids.size == branches_among(lines[..at])  // Only a new id makes the set grow.

    ids.add(line.branch_id)
  }

  ids.size
}

// A branch counts at its first line, and at no other.
pub spec fn branches_among(lines: [Line]) -> Int {
  last = lines.last() else return 0
  others = lines[..lines.size - 1]
  branches_among(others) + if others.any(line => line.branch_id == last.branch_id) { 0 } else { 1 }
}

pub data Step { key part: Part, amount: Money, branch_count: Int }

fn step_for(lines: [Line], part: Part) -> Step {
  claim result.part == part
    and result.branch_count == branches_among(lines.filter(line => line.part() == part))
  claim result.amount == lines.sum(line => change_in(part, line))

  Step {
    part,
    amount: lines.sum(line => if line.part() == part { line.effect() } else { 0 }),
    branch_count: count_branches(lines.filter(line => line.part() == part)),
  }
}

pub data Bridge { earlier: Total, steps: List<Step>, later: Total }

pub fn Bridge.has_both_totals(self) -> Bool {
  @earlier.sales is not none and @later.sales is not none
}

// There's nothing to show for a branch that's in neither total, or if a period has no total.
pub fn Bridge.effect_of(self, line: Line) -> Money? {
  if not @has_both_totals() or line.part() is none { return none }
  line.effect()
}

pub fn between(lines: [Line]) -> Bridge {
  // The parts add up to the difference between the totals.
  claim if result.earlier.sales is some(start) and result.later.sales is some(end) {
    result.steps.sum(step => step.amount) == end - start
  }

  // What's claimed of `step_for` is true of the bridge's own steps.
  claim result.steps == Part.all.map(part => step_for(lines, part))
  claim every part: Part {
    result.amount_of(part) == lines.sum(line => change_in(part, line))
  }

  // Each total is the sum of that period's accepted sales.
  claim (result.earlier.sales else 0) == lines.sum(line => accepted_sales(line.earlier))
  claim (result.later.sales else 0) == lines.sum(line => accepted_sales(line.later))

  // A period whose returns are all missing has no total, and not a total of zero.
  claim every total in [result.earlier, result.later] {
    (total.sales is none) == (total.accepted == 0 and total.missing > 0)
  }

  // Only a missing return can keep a total, and so the bridge, from being shown.
  claim if result.earlier.sales is none { lines.any(line => line.earlier is :missing(_)) }
  claim if result.later.sales is none { lines.any(line => line.later is :missing(_)) }

  // A total that lacks a return is never shown as complete.
  claim result.earlier.accepted == lines.count(line => line.earlier is :accepted(_))
    and result.earlier.missing == lines.count(line => line.earlier is :missing(_))
  claim result.later.accepted == lines.count(line => line.later is :accepted(_))
    and result.later.missing == lines.count(line => line.later is :missing(_))

  steps = Part.all.map(part => step_for(lines, part))
  proof parts_leave_nothing_out(lines)
  prove steps.sum(step => step.amount)
    == steps[0].amount + steps[1].amount + steps[2].amount + steps[3].amount + steps[4].amount

  Bridge {
    earlier: total_of(lines, line => line.earlier),
    steps,
    later: total_of(lines, line => line.later),
  }
}

pub spec fn Bridge.amount_of(self, part: Part) -> Money { @steps.get(Int(part))?.amount else 0 }
pub spec fn accepted_sales(standing: Standing) -> Money { standing.figures()?.sales else 0 }

pub spec fn change_in(part: Part, line: Line) -> Money {
  if line.part() == part { accepted_sales(line.later) - accepted_sales(line.earlier) } else { 0 }
}

proof fn parts_leave_nothing_out(lines: [Line]) {
  claim lines.sum(line => accepted_sales(line.later))
      - lines.sum(line => accepted_sales(line.earlier))
    == lines.sum(line => change_in(:like_for_like, line))
      + lines.sum(line => change_in(:openings, line))
      + lines.sum(line => change_in(:closures, line))
      + lines.sum(line => change_in(:missing_earlier, line))
      + lines.sum(line => change_in(:missing_later, line))

  if lines.size > 0 { parts_leave_nothing_out(lines[..lines.size - 1]) }
}

pub proof fn each_part_has_just_its_own_branches(line: Line) {
  spec is_in_both = line.earlier is :accepted(_) and line.later is :accepted(_)
  claim (line.part() == :like_for_like) == (is_in_both and line.shortfall is none)
  claim (line.part() == :openings)
    == ((line.earlier is :not_trading and line.later is :accepted(_))
      or (is_in_both and line.shortfall is some(:opened(_))))
  claim (line.part() == :closures)
    == ((line.earlier is :accepted(_) and line.later is :not_trading)
      or (is_in_both and line.shortfall is some(:closed(_))))
  claim (line.part() == :missing_earlier)
    == (line.earlier is :missing(_) and line.later is :accepted(_))
  claim (line.part() == :missing_later)
    == (line.earlier is :accepted(_) and line.later is :missing(_))
}

// However large a late branch is, the bridge tells the same story of trading, openings and closures
// as it would if that branch didn't exist.
pub proof fn a_late_branch_is_never_a_gain_or_a_loss(lines: [Line], late: Int, part: Part) {
  require 0 <= late < lines.size
  require lines[late].earlier is :missing(_) or lines[late].later is :missing(_)
  require part is :like_for_like | :openings | :closures
  claim step_for(lines, part).amount
    == step_for(lines[..late], part).amount + step_for(lines[late + 1..], part).amount
}
