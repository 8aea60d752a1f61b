// Plays generated steps on the server and on a plain model, and compares each refusal and what each
// person is then shown. The model is written from NOTES.md, and calls none of the server's rules.
import calls { Edit, Seen }
import server/scenarios { TestClient, kill, start }
import ../share/figures { Sales, Standing }
import ../share/trading { day_of, month_of }
import ./branches { Details }
import ./main { play }
import ./returns { Version }
import ./sales_return { Entry, Status }
import ./testing/accounts { invited }
import ./testing/requests {
  change_branch, entry_of, handing_in, london, long_open, read_sheet, saved_details, set_up_area,
}

table Person | is_area_manager: Bool {
  ann        | false
  bo         | false
  meg        | true
  max        | true
}

type Shop = mill | park | quay

table Month | text: Str {
  december  | "2026-12"
  january   | "2027-01"
  february  | "2027-02"
}

table Takings | sales: Sales | days_open: figures.DaysOpen {
  usual       | 900          | 20
  small       | 70.01        | 10
  every_day   | 4_000        | 31
  no_sales    | 0            | 3
  shut        | 0            | 0
  impossible  | 5            | 0
}

table Dates | opened: Str  | closed: Str? | days_traded: [Int; 3] {
  always    | "2019-04-01" | none         | [31, 31, 28]
  opening   | "2027-01-22" | none         | [0, 10, 28]
  closing   | "2019-04-01" | "2027-01-20" | [31, 20, 0]
  late      | "2027-02-01" | none         | [0, 0, 28]
}

type Step =
  | hand_in(Person, Shop, Month, Takings)
  | accept(Person, Shop, Month)
  | accept_all(Person)
  | send_back(Person, Shop, Month)
  | set_dates(Person, Shop, Dates)
  | set_managers(Shop, Person, Person)
  | set_first_month(Month)
  | restart

type Steps = List<Step> where it.size <= 24

// ## The model

data Filed { takings: Takings, author: Person, status: Status, revision: Int }
data Books { managers: List<Person>, dates: Dates = :always, filed: [Filed?; 3] = [none; 3] }
data Model { shops: List<Books>, first_month: Month = :december }

fn Takings.entry(self) -> Entry { entry_of(@sales, @days_open) }

fn Model.filed(self, shop: Shop, month: Month) -> Filed? { @shops[Int(shop)].filed[Int(month)] }
fn Model.manages(self, who: Person, shop: Shop) -> Bool { @shops[Int(shop)].managers.has(who) }
fn Model.due(self) -> List<Month> { Month.all.filter(month => Int(month) >= Int(@first_month)) }

fn Dates.allow(self, month: Month, takings: Takings) -> Bool {
  @days_traded[Int(month)] >= max(1, takings.days_open)
}

fn Model.standing(self, shop: Shop, month: Month) -> Standing {
  if @shops[Int(shop)].dates.days_traded[Int(month)] == 0 { return :not_trading }
  filed = @filed(shop, month) else return :missing(:not_handed_in)
  match filed.status {
    :accepted => :accepted(filed.takings.entry().figures)
    :waiting => :missing(:waiting)
    :sent_back => :missing(:sent_back)
  }
}

fn Model.is_shown(self, shop: Shop, month: Month) -> Bool {
  @filed(shop, month) is not none or @standing(shop, month) is not :not_trading
}

fn Model.is_impartial(self, who: Person, shop: Shop, filed: Filed) -> Bool {
  filed.author != who and not @manages(who, shop)
}

fn Model.allows(self, step: Step) -> Bool {
  match step {
    :hand_in(who, shop, month, takings) => @manages(who, shop)
      and @due().has(month)
      and @filed(shop, month)?.status != :accepted
      and takings != :impossible
      and @shops[Int(shop)].dates.allow(month, takings)
    :accept(who, shop, month) => who.is_area_manager
      and @filed(shop, month) is some(filed)
      and filed.status is :waiting
      and @is_impartial(who, shop, filed)
    :accept_all(who) => who.is_area_manager
    :send_back(who, shop, month) => who.is_area_manager
      and @filed(shop, month) is some(filed)
      and (filed.status is :waiting
        or (filed.status is :accepted and @is_impartial(who, shop, filed)))
    :set_dates(who, shop, dates) => who.is_area_manager and Month.all.all(month => {
      filed = @filed(shop, month) else return true
      (dates == @shops[Int(shop)].dates or not @manages(who, shop))
        and (filed.status is :sent_back or dates.allow(month, filed.takings))
    })
    else => true
  }
}

// The returns on the list to review that this person could accept one at a time.
fn Model.acceptable_by(self, who: Person) -> List<(Shop, Month)> {
  @due()
    .flat_map(month => Shop.all.map(shop => (shop, month)))
    .filter(((shop, month)) => @allows(:accept(who, shop, month)))
}

fn Model.apply(edit self, step: Step) {
  match step {
    :hand_in(author, shop, month, takings) => {
      revision = (@filed(shop, month)?.revision else 0) + 1
      @shops[Int(shop)].filed[Int(month)] = Filed { takings, author, status: :waiting, revision }
    }
    :accept(_, shop, month) => @decide(shop, month, :accepted)
    :accept_all(who) => {
      for (shop, month) in @acceptable_by(who) { @apply(:accept(who, shop, month)) }
    }
    :send_back(_, shop, month) => @decide(shop, month, :sent_back)
    :set_dates(_, shop, dates) => @shops[Int(shop)].dates = dates
    :set_managers(shop, one, other) => @shops[Int(shop)].managers = [one, other]
    :set_first_month(month) => @first_month = month
    :restart => {}
  }
}

fn Model.decide(edit self, shop: Shop, month: Month, status: Status) {
  was = @filed(shop, month) else panic("it isn't allowed without a return")
  @shops[Int(shop)].filed[Int(month)] = Filed { ..was, status, revision: was.revision + 1 }
}

fn Model.to_chase(self) -> List<Shop> {
  late = Shop.all.filter(shop => {
    @due().any(month => @standing(shop, month) is :missing(:not_handed_in | :sent_back))
  })

  late.sorted_by(shop => {
    last = Month.all
      .filter_map(month => @filed(shop, month))
      .last_where(it => it.status is :accepted and it.takings != :shut)
    (last is none, -(last?.takings.sales.units else 0))
  })
}

// ## The server

data Office { people: List<(TestClient, Text)>, shop_ids: List<Text> }

fn Office.client(self, who: Person) -> TestClient { @people[Int(who)].0 }
fn Office.id(self, shop: Shop) -> Text { @shop_ids[Int(shop)] }

fn Office.version(self, model: Model, shop: Shop, month: Month) -> Version {
  revision = model.filed(shop, month)?.revision else 0
  Version { branch_id: @id(shop), month: month_of(month.text), revision }
}

fn Office.send(self, model: Model, step: Step) {
  match step {
    :hand_in(who, shop, month, takings) => {
      was = model.filed(shop, month)?.takings.entry()
      _ = @client(who).send(handing_in(@id(shop), month.text, takings.entry(), was: was))
    }
    :accept(who, shop, month) => {
      @client(who).send(Server.review.accept(Seen.of(@version(model, shop, month))))
    }
    :accept_all(who) => {
      versions = model.acceptable_by(who).map(((shop, month)) => @version(model, shop, month))
      count = @client(who).send(Server.review.accept_all(Seen.of(copy versions)))
      expect count == versions.size
    }
    :send_back(who, shop, month) => {
      @client(who).send(Server.review.send_back(Seen.of(@version(model, shop, month)), "Check it."))
    }
    :set_dates(who, shop, dates) => {
      was = saved_details(@client(:max), @id(shop))
      changed = Details { ..was, opened: day_of(dates.opened), closed: dates.closed.map(day_of) }
      _ = @client(who).send(Server.branches.update(@id(shop), Edit.of(was, changed)))
    }
    :set_managers(shop, one, other) => change_branch(@client(:max), @id(shop), branch => {
      branch.manager_ids = [one, other].map(who => @people[Int(who)].1)
    })
    :set_first_month(month) => _ = set_up_area(london(month.text))
    :restart => {
      kill()
      start([])
    }
  }
}

fn Office.take_step(self, edit model: Model, step: Step) {
  if model.allows(step) {
    @send(model, step)
    model.apply(step)
  } else {
    // Any other kind would mean that only a rule or a panic stopped it.
    expect @send(model, step) fails e and e.kind is :invalid | :forbidden | :not_found
  }
}

fn Office.check_sheet(self, model: Model, who: Person, shop: Shop, month: Month) {
  if not who.is_area_manager and not model.manages(who, shop) {
    expect read_sheet(@client(who), @id(shop), month.text) fails e and e.kind is :not_found
  } else if not model.due().has(month) or not model.is_shown(shop, month) {
    expect read_sheet(@client(who), @id(shop), month.text) fails e and e.kind is :invalid
  } else {
    sheet = read_sheet(@client(who), @id(shop), month.text)
    expect sheet.version == @version(model, shop, month)
    expect sheet.standing == model.standing(shop, month)
    expect sheet.entry == model.filed(shop, month)?.takings.entry()
    expect sheet.may_hand_in == model.allows(:hand_in(who, shop, month, :shut))
    expect sheet.may_accept == model.allows(:accept(who, shop, month))
    expect sheet.may_send_back == model.allows(:send_back(who, shop, month))
  }
}

fn Office.check_lists(self, model: Model) {
  waiting = model.due().flat_map(month => {
    Shop.all
      .filter(shop => model.filed(shop, month)?.status == :waiting)
      .map(shop => @version(model, shop, month))
  })

  expect @client(:max).send(Server.review.waiting()).map(sheet => sheet.version) == waiting
  expect @client(:max).send(Server.review.waiting_count()) == waiting.size
  expect @client(:max).send(Server.chasing.list()).branches.map(late => late.absentee.branch_id)
    == model.to_chase().map(shop => @id(shop))
}

// Each branch starts with a return in each status, so that most steps have something to act on.
fn busy_area() -> (Office, Model) {
  admin = set_up_area()
  staff = Person.all.map(who => {
    invited(who.name, if who.is_area_manager { :area_manager } else { :branch_manager })
  })

  managers: List<Person> = [:ann, :meg]
  manager_ids = managers.map(who => staff[Int(who)].1)

  // They're added in reverse, so that the order of their ids isn't that of their names.
  ids = Shop.all.reversed()
    .map(shop => admin.send(Server.branches.add(long_open(shop.name, copy manager_ids))))
  office = Office { people: staff, shop_ids: ids.reversed() }
  var model = Model { shops: List.filled(3, Books { managers }) }
  for shop in Shop.all {
    for month in Month.all {
      office.take_step(
        edit model,
        :hand_in(:ann, shop, month, if shop is :mill { :small } else { :usual }),
      )
    }

    office.take_step(edit model, :accept(:max, shop, Month.all[Int(shop)]))
    office.take_step(edit model, :send_back(:max, shop, Month.all[(Int(shop) + 1) % 3]))
  }

  (office, model)
}

fn check_against_model(steps: [Step]) {
  play(() => {
    (office, initial) = busy_area()
    var model = initial
    for step in steps {
      office.take_step(edit model, step)
      office.check_lists(model)
    }

    for who in Person.all {
      for shop in Shop.all {
        for month in Month.all { office.check_sheet(model, who, shop, month) }
      }
    }
  })
}

test "the server agrees with a plain model" (steps: Steps) with scenarios {
  set_time_limit(5m)
  check_against_model(steps)
}

test "months before the first are hidden, but still count as last accepted sales" with scenarios {
  check_against_model([
    :send_back(:max, :mill, :february),
    :send_back(:max, :park, :january),
    :send_back(:max, :quay, :february),
    :accept(:max, :quay, :january),
    :set_first_month(:february),
    :hand_in(:ann, :park, :january, :usual),
  ])
}

test "returns that the dates leave out can be read, unless they're before the first month"
    with scenarios {
  check_against_model([
    :send_back(:max, :mill, :december),
    :set_dates(:meg, :mill, :late),
    :set_dates(:max, :mill, :late),
    :hand_in(:ann, :mill, :january, :shut),
    :send_back(:max, :mill, :january),
    :set_first_month(each(Month.december, Month.january)),
  ])
}

test "accepting all leaves the same list to chase as accepting one at a time" with scenarios {
  check_against_model([
    :hand_in(:ann, :mill, :february, :no_sales),
    :hand_in(:ann, :park, :december, :every_day),
    :set_managers(:park, :ann, :bo),
    :accept_all(:ann),
    :accept_all(:meg),
    :set_first_month(:january),
    :accept_all(:max),
    :set_first_month(:december),
  ])
}
