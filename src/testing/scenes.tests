// The areas that tests start from. Take one that's ready-made, or build one with `area_of` and
// `Scene.add`. It's 1 March 2027 in all but `new_year`.
import server/scenarios { TestClient, day, move_clock }
import ../../share/figures { DaysOpen, Sales }
import ../../share/trading { day_of }
import ../branches { Details }
import ../returns { Sheet }
import ../review
import ../sales_return { Entry, Note, Status }
import ./accounts { invited }
import ./requests { as_it_is, entry_of, handing_in, london, long_open, read_sheet, set_up_area }

pub const november = "2026-11"
pub const december = "2026-12"
pub const the_two_months = "/compare?base=2026-11&month=2026-12"

// ## Building an area

// Ann manages all the branches, and Zoe is an area manager. `ids` are by the branch's name.
pub data Scene {
  admin: TestClient,
  ann: TestClient,
  ann_id: Text,
  zoe: TestClient,
  zoe_id: Text,
  months: List<Text>,
  ids: Map<Text, Text> = Map(),
}

// An area in pounds, with no branch yet. `add` takes a return for each of these months. It collects
// from the first of them, unless it's given another.
pub fn area_of(months: List<Text>, first_month: Str? = none) -> Scene {
  admin = set_up_area(london(first_month else months[0]))
  ((ann, ann_id), (zoe, zoe_id)) = (invited("ann"), invited("zoe", :area_manager))
  Scene { admin, ann, ann_id, zoe, zoe_id, months }
}

// A scene's returns are for this many days, unless they say otherwise.
const usual_days = 25

// A return that Ann has handed in, and what the admin has done with it.
pub data HandedIn { entry: Entry, status: Status }

pub fn accepted(sales: Sales, days_open: DaysOpen = usual_days) -> HandedIn? {
  HandedIn { entry: entry_of(sales, days_open), status: :accepted }
}

pub fn waiting(sales: Sales, days_open: DaysOpen = usual_days) -> HandedIn? {
  HandedIn { entry: entry_of(sales, days_open), status: :waiting }
}

pub fn sent_back(sales: Sales, days_open: DaysOpen = usual_days) -> HandedIn? {
  HandedIn { entry: entry_of(sales, days_open), status: :sent_back }
}

// Adds a branch with these returns, in the order of the scene's months. A month that's none, or
// past the end of the list, isn't handed in.
pub fn Scene.add(
  edit self,
  name: Str,
  returns: [HandedIn?] = [],
  opened: Str = "2019-04-01",
  closed: Str? = none,
) {
  @ids[name] = @admin.send(Server.branches.add(Details {
    name,
    opened: day_of(opened),
    closed: closed.map(day_of),
    manager_ids: [@ann_id],
  }))

  for i, given in returns {
    handed_in = given else continue
    _ = @ann.send(handing_in(@id(name), @months[i], handed_in.entry))
    if handed_in.status is :accepted { @accept(name, @months[i]) }
    if handed_in.status is :sent_back { @send_back(name, @months[i]) }
  }
}

pub fn Scene.id(self, name: Str) -> Text { copy (@ids.get(name) else panic("no such branch")) }
pub fn Scene.sheet(self, name: Str, month: Str) -> Sheet { read_sheet(@zoe, @id(name), month) }

// Ann hands it in, or corrects it.
pub fn Scene.hand_in(
  self,
  name: Str,
  month: Str,
  sales: Sales,
  days_open: DaysOpen = usual_days,
  note: Note = "",
) {
  entry = Entry { ..entry_of(sales, days_open), note }
  _ = @ann.send(handing_in(@id(name), month, entry, was: @sheet(name, month).entry))
}

pub fn Scene.accept(self, name: Str, month: Str) {
  @admin.send(Server.review.accept(as_it_is(@admin, @id(name), month)))
}

pub fn Scene.send_back(self, name: Str, month: Str) {
  @admin.send(Server.review.send_back(as_it_is(@admin, @id(name), month), "Check it."))
}

// Ann hands it in, and the admin accepts it.
pub fn Scene.file(self, name: Str, month: Str, sales: Sales, days_open: DaysOpen = usual_days) {
  @hand_in(name, month, sales, days_open)
  @accept(name, month)
}

// ## Ready-made areas

// It's January 2027, the months are November and December, and these branches have no returns.
pub fn new_year(names: [Str] = [], first_month: Str = november) -> Scene {
  move_clock(day * -50)
  var scene = area_of([november, december], first_month: first_month)
  for name in names { scene.add(name) }
  scene
}

// Between January and February, each part of the bridge has a branch, and Dock is in neither total.
pub fn seven_branches() -> Scene {
  var scene = area_of([december, "2027-01", "2027-02"])
  scene.add("Quay", [accepted(900, 20), accepted(1_000, 25), accepted(1_100, 20)])
  scene.add("Mill", [accepted(450, 20), accepted(500, 20), accepted(460, 20)])
  scene.add("Ferry", [accepted(310, 20), accepted(300, 20)], closed: "2027-01-31")
  scene.add("Park", [none, none, accepted(70, 20)], opened: "2027-02-01")
  scene.add("Dock", opened: "2027-02-01")
  scene.add("Abbey", [none, waiting(2_400, 20), accepted(2_000, 20)])
  scene.add("Wharf", [accepted(3_000, 20), accepted(4_000, 20), sent_back(5, 20)])
  scene.file("Abbey", december, 9_000, 20)  // so that it's accepted after a later month
  scene
}

// The smallest area, for a test that sends its own requests. It has no Zoe, collects from December,
// and has one branch, Quay, which Ann manages.
pub data OneBranch { admin: TestClient, ann: TestClient, quay: Text }

pub fn one_branch() -> OneBranch {
  (admin, (ann, ann_id)) = (set_up_area(), invited("ann"))
  quay = admin.send(Server.branches.add(long_open("Quay", [ann_id])))
  OneBranch { admin, ann, quay }
}

// Ann has handed in 900 for February.
pub fn one_waiting() -> OneBranch {
  scene = one_branch()
  _ = scene.ann.send(handing_in(scene.quay, "2027-02", entry_of(900)))
  scene
}
