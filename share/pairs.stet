// A month of the earlier period, compared with its partner in the later.
import time { YearMonth }
import ./bridge { Bridge, Line, Part }
import ./figures { MonthStanding }
import ./like_for_like { LikeForLike }

pub data MonthPair {
  key earlier: YearMonth,
  later: YearMonth,
  lines: List<Line>,
  bridge: Bridge,
  like_for_like: LikeForLike?,
}

pub fn all_lines(pairs: [MonthPair]) -> List<Line> { pairs.flat_map(pair => pair.lines) }

// The pairs in which one branch is in one part, or in neither total. Each list is oldest first.
pub data BranchPart {
  branch_id: Text,
  name: Text,
  part: Part?,
  lines: List<Line> = [],
  earlier: List<MonthStanding> = [],
  later: List<MonthStanding> = [],
}

// A branch's parts are in the order of their first months.
pub fn by_branch_and_part(pairs: [MonthPair]) -> List<BranchPart> {
  var found = Map<(Text, Part?), BranchPart>()
  for pair in pairs {
    for line in pair.lines {
      (branch_id, part) = (line.branch_id, line.part())
      edit group =
        found.get_or_insert((branch_id, part), BranchPart { branch_id, name: line.name, part })
      group.lines.push(line)
      group.earlier.push(MonthStanding { month: pair.earlier, standing: line.earlier })
      group.later.push(MonthStanding { month: pair.later, standing: line.later })
    }
  }

  found.values()
}
