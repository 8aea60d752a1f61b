import calls { Edit, Seen }
import server/access_test { Customer }
import server/scenarios { Reply, TestClient, anonymous }
import server/two_worlds { Worlds }
import ../share/trading { month_of }
import ./account
import ./branches
import ./chasing
import ./main { play }
import ./people
import ./returns { Version }
import ./review
import ./sales_return { Entry }
import ./testing/accounts { invited, signed_in }
import ./testing/requests {
  as_it_is, change_branch, entry_of, file_return, handing_in, london, long_open, read_sheet,
  saving_area, set_up_area,
}
import ./testing/scenes { OneBranch, one_branch }

// This fails if a user can see or change what's another's, or use what's only for area managers. It
// finds each export by itself.
test "each route keeps users apart" with scenarios {
  set_time_limit(5m)
  access_test.run(play_in_area, set_up_users, [
    :shared("/_calls/account/join"),
    :shared("/_calls/reset/*"),
    :shared_input("/_calls/returns/hand_in", "note"),  // It's free text, and refers to nothing.
  ])
}

// This plays a scene twice, changing only a secret, and fails if any route then sends an outsider
// something different.
test "only staff can tell what a member's email address is" with scenarios {
  set_time_limit(5m)
  two_worlds.run(play, worlds => {
    (admin, (bo, bo_id)) = (set_up_area(), invited("bo"))
    _ = worlds.secretly_either(
      owner: admin,
      outsiders: [bo, anonymous()],
      () => admin.post_call(Server.people.invite("Ann", "ann@example.com", :branch_manager)),
      () => admin.post_call(Server.people.invite("Ann", "amy@example.com", :branch_manager)),
    )

    // They share a branch, so Bo is shown all that a member ever is of another.
    ann_id = (admin.send(Server.people.list()).first_where(it => it.is_invited)
      else panic("not listed")).id
    quay = admin.send(Server.branches.add(long_open("Quay", [ann_id, bo_id])))
    for outsider in [bo, anonymous()] { pry(outsider, [quay]) }
  })
}

// Sends the calls whose arguments have to agree, which two_worlds can't make up. It compares the
// replies, whether they're refusals or not.
fn pry(outsider: TestClient, branch_ids: [Text]) {
  for branch_id in branch_ids {
    for month in ["2026-12", "2027-01", "2027-02"] {
      _ = outsider.post_call(Server.returns.sheet(branch_id, month_of(month)))
      for guess in [some(entry_of(4_321)), some(entry_of(900)), none] {
        _ = outsider.post_call(handing_in(branch_id, month, entry_of(1), was: guess))
      }

      seen = Seen.of(Version { branch_id, month: month_of(month), revision: 1 })
      _ = outsider.post_call(Server.review.accept(seen))
      _ = outsider.post_call(Server.review.accept_all(Seen.of([seen.value])))
      _ = outsider.post_call(Server.review.send_back(seen, "Too low."))
    }

    _ = outsider.post_call(Server.chasing.remind(branch_id))
  }

  _ = outsider.post_call(Server.branches.add(long_open("Quay")))
  _ = outsider.post_call(saving_area(london("2026-11"), was: london()))
}

// List what a lower role may use after `except`, so that a route that's added later is refused too.
const only_for_admins = """
  /_calls/people/* except /_calls/people/list /_calls/people/invite /_calls/people/withdraw
  /_calls/people/set_disabled /_calls/people/rename
  """

const only_for_area_managers: List<Text> = [
  "/_calls/account/rename",
  "/_calls/area/*",
  "/_calls/branches/* except /_calls/branches/list",
  "/_calls/chasing/*",
  "/_calls/comparison/*",
  "/_calls/people/*",
  "/_calls/review/*",
]

fn play_in_area(scene: fn()) {
  play(() => {
    _ = set_up_area()
    scene()
  })
}

// This is called for each of two branch managers, on one server.
fn set_up_users(name: Str) -> Customer {
  (admin, (manager, manager_id), signed_out) =
    (signed_in("admin"), invited(name), invited("old-{name}").0)
  expect signed_out.post("/_calls/sign_out", "").status() == 204
  (area_manager, _) = invited("area-{name}", :area_manager)
  (leaver, leaver_id) = invited("left-{name}")
  id = admin.send(Server.branches.add(long_open(name, [manager_id, leaver_id])))
  entry = Entry { ..entry_of(100), note: name }
  _ = manager.send(handing_in(id, "2027-01", entry))
  area_manager.send(Server.review.send_back(as_it_is(area_manager, id, "2027-01"), name))
  area_manager.send(Server.chasing.remind(id))
  _ = manager.send(handing_in(id, "2027-01", entry, was: entry))
  file_return(manager, area_manager, id, "2027-02", entry)
  _ = read_sheet(manager, id, "2027-01")
  _ = admin.send(Server.account.rename(Edit.of("Admin", "Admin")))
  Customer {
    people: [manager],
    staff: [copy admin, copy area_manager],  // They may see every branch.
    staff_only: only_for_area_managers,
    refused: [
      (signed_out, "/_calls/account/me"),
      (area_manager, "/_calls/account/rename"),
      (area_manager, only_for_admins),
    ],
    leavers: [(leaver, admin.new_call(Server.people.set_disabled(leaver_id, true)))],
  }
}

// ## Another branch's returns

data Cast { admin: TestClient, ann: TestClient, quay: Text, outsiders: List<TestClient> }

// Fails if an outsider can tell what `make_secret` did at Ann's branch. Bo manages another. Cy used
// to manage hers, and handed in December, which is accepted, and January, which is waiting.
fn check_is_kept(make_secret: concurrent fn(edit Worlds, Cast) -> Reply) {
  two_worlds.run(play, worlds => {
    OneBranch { admin, ann, quay } = one_branch()
    ((bo, bo_id), (cy, cy_id)) = (invited("bo"), invited("cy"))
    mill = admin.send(Server.branches.add(long_open("Mill", [bo_id])))
    change_branch(admin, quay, branch => branch.manager_ids.push(cy_id))
    file_return(cy, admin, quay, "2026-12", entry_of(800))
    _ = cy.send(handing_in(quay, "2027-01", entry_of(900)))
    change_branch(admin, quay, branch => branch.manager_ids.retain(id => id != cy_id))

    scene = Cast { admin, ann, quay, outsiders: [bo, cy, anonymous()] }
    expect make_secret(edit worlds, scene).status() == 200
    for outsider in scene.outsiders { pry(outsider, [quay, mill]) }
  })
}

test "a branch manager can't tell whether another branch has handed in, or what" with scenarios {
  set_time_limit(5m)
  check_is_kept((worlds, it) => worlds.secretly(owner: it.ann, outsiders: it.outsiders, () => {
    it.ann.post_call(handing_in(it.quay, "2027-02", entry_of(4_321)))
  }))
}

test "a branch manager can't tell whether another branch's return was accepted" with scenarios {
  set_time_limit(5m)
  check_is_kept((worlds, it) => worlds.secretly(owner: it.ann, outsiders: it.outsiders, () => {
    it.admin.post_call(Server.review.accept(as_it_is(it.admin, it.quay, "2027-01")))
  }))
}

test "a branch manager can't tell whether another branch's return was sent back, or why"
    with scenarios {
  set_time_limit(5m)
  check_is_kept((worlds, it) => worlds.secretly(owner: it.ann, outsiders: it.outsiders, () => {
    it.admin.post_call(Server.review.send_back(as_it_is(it.admin, it.quay, "2027-01"), "Too low."))
  }))
}

test "a branch manager can't tell whether another branch's return was reopened, or why"
    with scenarios {
  set_time_limit(5m)
  check_is_kept((worlds, it) => worlds.secretly(owner: it.ann, outsiders: it.outsiders, () => {
    it.admin.post_call(Server.review.send_back(as_it_is(it.admin, it.quay, "2026-12"), "Refunds."))
  }))
}

test "a branch manager can't tell whether another branch was reminded" with scenarios {
  set_time_limit(5m)
  check_is_kept((worlds, it) => worlds.secretly(owner: it.admin, outsiders: it.outsiders, () => {
    it.admin.post_call(Server.chasing.remind(it.quay))
  }))
}
