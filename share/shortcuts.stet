// Comparisons that take one press.
import time { YearMonth }
import ./periods { Pick, ordinal }

// The financial year is cut into spans of `span` months, and a period starts where its span does.
pub table Shortcut | label: Str        | months_back: Int | span: Int {
  month_on_month   | "Month on month"  | 1                | 1
  year_on_year     | "Year on year"    | 12               | 1
  quarter_to_date  | "Quarter to date" | 12               | 3
  year_to_date     | "Year to date"    | 12               | 12
}

// Its later period ends with `last`. This is none if the calendar doesn't go back far enough.
pub fn Shortcut.pick(self, last: YearMonth, year_start: time.Month) -> Pick? {
  claim (result is none) == (ordinal(last) <= @months_back)
  claim if result is some(found) {
    back = ordinal(last) - ordinal(found.base)
    since_year_start = ordinal(last) - found.length + 1 - year_start
    found.month == last and match self {
      :month_on_month => back == 1 and found.length == 1
      :year_on_year => back == 12 and found.length == 1
      :quarter_to_date => back == 12 and 1 <= found.length <= 3 and since_year_start % 3 == 0
      :year_to_date => back == 12 and 1 <= found.length <= 12 and since_year_start % 12 == 0
    }
  }

  Pick {
    base: try last.plus_months(-@months_back),
    month: last,
    length: (last.month - year_start).floor_mod(@span) + 1,
  }
}

test "a financial year runs on over the new year" {
  lengths = [1, 3, 4].map(month => {
    Shortcut.all.filter_map(it => it.pick(YearMonth { year: 2027, month }, 4)?.length)
  })

  expect lengths == [[1, 1, 1, 10], [1, 1, 3, 12], [1, 1, 1, 1]]
}
