// Two months side by side.
import calls
import time { YearMonth }
import server/backend { Now, User }
import ../share/bridge { Bridge, Line }
import ../share/like_for_like { LikeForLike }
import ../share/months
import ./absence { Absentee }
import ./access
import ./state { State }

// `base` and `month` are as they were picked, and `earlier` and `later` are those two in order.
pub data Comparison {
  currency: Text,
  choices: List<YearMonth>,
  base: YearMonth,
  month: YearMonth,
  earlier: YearMonth,
  later: YearMonth,
  lines: List<Line>,
  bridge: Bridge,
  like_for_like: LikeForLike?,
  absentees: List<Absentee>,
}

// Unless told otherwise, this compares the latest month with the one before. It returns none until
// two months have ended.
export query compare(
  user: User,
  db: State,
  now: Now,
  base: YearMonth?,
  month: YearMonth?,
) -> Comparison? {
  access.check_is_area_manager(user)
  area = try db.area
  choices = area.months_due(now)
  [.., previous, latest] = choices else return none
  (first, second) = (base else previous, month else latest)
  for picked in [first, second] {
    if not choices.has(picked) {
      fail calls.invalid("There are no returns for {months.full_name(picked)}.")
    }
  }

  (earlier, later) = (min(first, second), max(first, second))
  ledgers = access.ledgers(db, user)
  lines = ledgers
    .map(books => Line {
      branch_id: books.id,
      name: books.branch.name,
      earlier: books.standing(earlier),
      later: books.standing(later),
    })
    .filter(line => line.earlier is not :not_trading or line.later is not :not_trading)

  Comparison {
    currency: area.currency,
    choices,
    base: first,
    month: second,
    earlier,
    later,
    bridge: bridge.between(lines),
    like_for_like: like_for_like.measure(lines),
    lines,
    absentees: absence.ranked(ledgers, [earlier, later], it => it is :missing(_)),
  }
}
