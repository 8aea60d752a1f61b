// The area's settings, which an area manager chooses before anything else.
import calls { Edit }
import text_search
import time { YearMonth }
import tzdata
import server/backend { Now, Staff }
import ./state { Area, Currency, State }

pub data Settings {
  currency: Currency,
  time_zone: Text,
  first_month: YearMonth,
  year_start: time.Month = 1,
}

fn shown(area: Area) -> Settings {
  Settings {
    currency: area.currency,
    time_zone: area.time_zone,
    first_month: area.first_month,
    year_start: area.year_start,
  }
}

// This is none until the area has been set up.
export query settings(_: Staff, db: State) -> Settings? { db.area.map(shown) }

export query time_zones(_: Staff, search: Text) -> List<Text> {
  wanted = text_search.fold(search.replace(" ", "_"))  // just once, since it may be long
  var found = tzdata.names().filter(name => text_search.fold(name).contains(wanted))
  found.truncate(8)
  found
}

export mutation save(_: Staff, edit db: State, now: Now, change: Edit<Settings?>) -> Settings? {
  typed = change.over(db.area.map(shown)) else fail calls.invalid("Fill in the area's settings.")
  area = Area {
    currency: typed.currency,
    time_zone: typed.time_zone,
    first_month: typed.first_month,
    year_start: typed.year_start,
  }

  if tzdata.load(area.time_zone) is none {
    fail calls.invalid(
      "Choose a time zone from the list, such as Europe/London.",
      field: "time_zone",
    )
  }

  if area.first_month.year < earliest_year or area.first_month > area.this_month(now) {
    fail calls.invalid("Choose a month from {earliest_year} up to this one.", field: "first_month")
  }

  db.area = area
  typed
}

// Without a limit, a mistyped year would have every branch owe thousands of returns.
const earliest_year = 2000
