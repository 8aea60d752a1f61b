// An area for scenes that are set in January 2027.
import server/scenarios { TestClient, day, move_clock }
import ../share/figures { Sales }
import ./branches
import ./returns { Sheet }
import ./review
import ./sales_return { Entry }
import ./testing/accounts { invited }
import ./testing/requests {
  as_it_is, entry_of, handing_in, london, long_open, read_sheet, set_up_area,
}

pub const november = "2026-11"
pub const december = "2026-12"

// Ann manages all the branches, and Zoe is an area manager. `ids` are by the branch's name.
pub data NewYear {
  admin: TestClient,
  ann: TestClient,
  zoe: TestClient,
  zoe_id: Text,
  ids: Map<Text, Text>,
}

pub fn new_year(names: [Str], first_month: Str = november) -> NewYear {
  move_clock(day * -50)
  admin = set_up_area(london(first_month))
  ((ann, ann_id), (zoe, zoe_id)) = (invited("ann"), invited("zoe", :area_manager))
  var ids = Map<Text, Text>()
  for name in names {
    ids[name] = admin.send(Server.branches.add(long_open(name, [ann_id])))
  }

  NewYear { admin, ann, zoe, zoe_id, ids }
}

pub fn NewYear.id(self, name: Str) -> Text { copy (@ids.get(name) else panic("no such branch")) }
pub fn NewYear.sheet(self, name: Str, month: Str) -> Sheet { read_sheet(@zoe, @id(name), month) }

pub fn NewYear.hand_in(self, name: Str, month: Str, sales: Sales) {
  @hand_in_entry(name, month, entry_of(sales, 25))
}

pub fn NewYear.hand_in_entry(self, name: Str, month: Str, entry: Entry) {
  _ = @ann.send(handing_in(@id(name), month, entry, was: @sheet(name, month).entry))
}

pub fn NewYear.accept(self, name: Str, month: Str) {
  @admin.send(Server.review.accept(as_it_is(@admin, @id(name), month)))
}

pub fn NewYear.send_back(self, name: Str, month: Str) {
  @admin.send(Server.review.send_back(as_it_is(@admin, @id(name), month), "Check it."))
}

// Ann hands it in, and the admin accepts it.
pub fn NewYear.file(self, name: Str, month: Str, sales: Sales) {
  @hand_in(name, month, sales)
  @accept(name, month)
}
