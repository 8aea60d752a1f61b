// Single requests to the server, for a test that chooses who sends them or reads the refusal.
import calls { Edit, ExportCall, Seen }
import server/scenarios { TestClient }
import ../../share/figures { DaysOpen, Figures, Sales }
import ../../share/trading { day_of, month_of }
import ../area { Settings }
import ../branches { Details }
import ../returns { Sheet, Version }
import ../review
import ../sales_return { Entry }
import ../state { Area }
import ./accounts { signed_in }

// ## The area

pub fn london(first_month: Str = "2026-12") -> Area {
  Area { currency: "GBP", time_zone: "Europe/London", first_month: month_of(first_month) }
}

pub fn settings_of(area: Area) -> Settings {
  Area { currency, time_zone, first_month, year_start } = area
  Settings { currency, time_zone, first_month, year_start }
}

pub fn saving_area(area: Area, was: Area) -> ExportCall<Settings?> {
  Server.area.save(Edit.of(some(settings_of(was)), some(settings_of(area))))
}

// Returns the admin. Scenes start on 1 March 2027, so December, January and February are due.
pub fn set_up_area(area: Area = london()) -> TestClient {
  admin = signed_in("admin")
  _ = admin.send(
    Server.area.save(Edit.of(admin.send(Server.area.settings()), some(settings_of(area))))
  )
  admin
}

// ## Branches

pub fn long_open(name: Str, manager_ids: List<Text> = []) -> Details {
  Details { name, opened: day_of("2019-04-01"), manager_ids }
}

pub fn saved_details(reader: TestClient, id: Str) -> Details {
  copy (reader.send(Server.branches.list()).first_where(it => it.id == id)
    else panic("not listed")).details
}

pub fn change_branch(admin: TestClient, id: Str, change: fn(edit Details)) {
  was = saved_details(admin, id)
  var changed = copy was
  change(edit changed)
  _ = admin.send(Server.branches.update(id, Edit.of(was, changed)))
}

// ## Returns

pub fn entry_of(sales: Sales, days_open: DaysOpen = 20) -> Entry {
  Entry { figures: Figures { sales, days_open } }
}

pub fn handing_in(
  branch_id: Str,
  month: Str,
  entry: Entry,
  was: Entry? = none,
) -> ExportCall<Entry?> {
  Server.returns.hand_in(branch_id, month_of(month), Edit.of(was, some(entry)))
}

pub fn read_sheet(reader: TestClient, branch_id: Str, month: Str) -> Sheet {
  reader.send(Server.returns.sheet(branch_id, month_of(month)))
}

pub fn as_it_is(reader: TestClient, branch_id: Str, month: Str = "2027-02") -> Seen<Version> {
  Seen.of(read_sheet(reader, branch_id, month).version)
}

// Has a manager hand in a return, and the admin accept it.
pub fn file_return(
  manager: TestClient,
  admin: TestClient,
  branch_id: Str,
  month: Str,
  entry: Entry,
) {
  _ = manager.send(handing_in(branch_id, month, entry))
  admin.send(Server.review.accept(as_it_is(admin, branch_id, month)))
}
