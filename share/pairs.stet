// A month of the earlier period, compared with its partner in the later.
import time { YearMonth }
import ./bridge { Bridge, Line }
import ./like_for_like { LikeForLike }

pub data MonthPair {
  key earlier: YearMonth,
  later: YearMonth,
  lines: List<Line>,
  bridge: Bridge,
  like_for_like: LikeForLike?,
}

pub fn all_lines(pairs: [MonthPair]) -> List<Line> { pairs.flat_map(pair => pair.lines) }
