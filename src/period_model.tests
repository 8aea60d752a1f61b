// Compares generated periods on the server and in a plain model. The model is written from
// NOTES.md, counts in pennies, and calls none of the server's sums.
import server/scenarios { TestClient }
import ../share/bridge { Bridge, Part, Total }
import ../share/figures { Money }
import ../share/like_for_like { LikeForLike }
import ../share/trading { month_of }
import ./comparison
import ./main { play }
import ./testing/scenes { HandedIn, accepted, area_of, waiting }

const calendar: List<Text> = ["2026-09", "2026-10", "2026-11", "2026-12", "2027-01", "2027-02"]

// For each month, `traded` has # for all of its days, - for some, and a dot for none.
table Dates | opened: Str  | closed: Str? | traded: Str {
  always    | "2019-04-01" | none         | "######"
  opening   | "2026-10-10" | none         | ".-####"
  closing   | "2019-04-01" | "2027-01-20" | "####-."
  brief     | "2026-09-10" | "2026-12-20" | "-##-.."
  new       | "2026-12-01" | none         | "...###"
}

table Filing | is_accepted: Bool | pennies: Int | days: Int {
  usual      | true              | 90_001       | 20
  small      | true              | 7_003        | 7
  large      | true              | 400_000      | 13
  shut       | true              | 0            | 0
  waiting    | false             | 5_000        | 20
  absent     | false             | 0            | 0
}

data Shop { dates: Dates, filings: [Filing; 6] }

// ## The model

fn Shop.traded(self, month: Int) -> Bool { @dates.traded[month] != '.' }
fn Shop.has(self, month: Int) -> Bool { @traded(month) and @filings[month].is_accepted }

fn Shop.pennies(self, month: Int) -> Int {
  if @has(month) { @filings[month].pennies } else { 0 }
}

fn Shop.part(self, earlier: Int, later: Int) -> Part? {
  if not @has(earlier) and not @has(later) { return none }
  if not @has(earlier) {
    return if @traded(earlier) { :missing_earlier } else { :openings }
  }

  if not @has(later) {
    return if @traded(later) { :missing_later } else { :closures }
  }

  if @dates.traded[later] == '-' { return :closures }
  if @dates.traded[earlier] == '-' { :openings } else { :like_for_like }
}

fn model_total(shops: [Shop], months: [Int]) -> Total {
  accepted = shops.sum(shop => months.count(month => shop.has(month)))
  owed = shops.sum(shop => months.count(month => shop.traded(month)))
  sales = Money.units(shops.sum(shop => months.sum(month => shop.pennies(month))))
  Total {
    sales: if accepted > 0 or owed == 0 { sales } else { none },
    accepted,
    missing: owed - accepted,
  }
}

fn check_bridge(found: Bridge, shops: [Shop], pairs: [(Int, Int)]) {
  expect found.earlier == model_total(shops, pairs.map(pair => pair.0))
  expect found.later == model_total(shops, pairs.map(pair => pair.1))
  for step in found.steps {
    var pennies = 0, branch_count = 0
    for shop in shops {
      in_part = pairs.filter(((earlier, later)) => shop.part(earlier, later) == step.part)
      pennies += in_part.sum(((earlier, later)) => shop.pennies(later) - shop.pennies(earlier))
      if not in_part.is_empty() { branch_count += 1 }
    }

    expect (step.amount.units, step.branch_count) == (pennies, branch_count)
  }
}

fn check_like_for_like(found: LikeForLike?, shops: [Shop], pairs: [(Int, Int)]) {
  steady = shops.flat_map(shop => {
    pairs
      .filter(((earlier, later)) => shop.part(earlier, later) == :like_for_like)
      .map(((earlier, later)) => (shop.filings[earlier], shop.filings[later]))
  })

  expect (found is none) == steady.is_empty()
  measured = found else return
  var expected = 0, actual = 0, from_days = 0
  for (was, now) in steady {
    if was == :shut or now == :shut {
      from_days += now.pennies - was.pennies
    } else {
      at_earlier_rate = (2 * was.pennies * now.days + was.days) / (2 * was.days)  // No Filing ties.
      expected += at_earlier_rate
      actual += now.pennies
      from_days += at_earlier_rate - was.pennies
    }
  }

  expect measured.earlier.units == steady.sum(pair => pair.0.pennies)
  expect measured.later.units == steady.sum(pair => pair.1.pennies)
  expect measured.from_days.units == from_days
  expect measured.growth_per_day
    == if expected == 0 { none } else { F64(actual - expected) / F64(expected) }
}

// ## The server

fn Shop.on_server(self, month: Int) -> HandedIn? {
  filing = @filings[month]
  if not @traded(month) or filing == :absent { return none }
  sales = Money.units(filing.pennies)
  if filing.is_accepted { accepted(sales, filing.days) } else { waiting(sales, filing.days) }
}

// `base` and `last` are the periods' last months.
fn check_pick(admin: TestClient, shops: [Shop], base: Int, last: Int, length: Int) {
  asking = Server.comparison.compare(month_of(calendar[base]), month_of(calendar[last]), length)
  outcome = admin.send(asking)?.outcome
  expect (outcome is some(:compared(_))) == (length <= base + 1 and length <= last - base)
  some(:compared(found)) = outcome else return

  pairs = List.filled_by(length, i => (base - length + 1 + i, last - length + 1 + i))
  check_bridge(found.bridge, shops, pairs)
  check_like_for_like(found.like_for_like, shops, pairs)
  expect found.pairs.size == length
  for i, pair in found.pairs {
    check_bridge(pair.bridge, shops, [pairs[i]])
    check_like_for_like(pair.like_for_like, shops, [pairs[i]])
  }
}

test "every pick of periods agrees with a plain model" (shops: [Shop; 4]) with scenarios {
  set_time_limit(5m)
  play(() => {
    var scene = area_of(calendar)
    for i, shop in shops {
      filings = List.filled_by(calendar.size, month => shop.on_server(month))
      scene.add("Shop {i}", filings, opened: shop.dates.opened, closed: shop.dates.closed)
    }

    for last in 0..6 {
      for base in 0..=last {
        for length in 1..=3 { check_pick(scene.admin, shops, base, last, length) }
      }
    }
  })
}
