import server/access_test { Customer }
import server/scenarios { anonymous }
import server/two_worlds
import ../share/trading { month_of }
import ./account { joined, signed_in }
import ./area { set_up_area }
import ./branches { long_open }
import ./main { play }
import ./people { invited }
import ./returns { OneBranch, entry_of, handing_in, one_branch, read_sheet }
import ./sales_return { Entry }

// This fails if a user can see or change what's another's, or use what's only for area managers. It
// finds each export by itself.
test "each route keeps users apart" with scenarios {
  set_time_limit(5m)
  access_test.run(play, set_up_users, [
    :shared("/_calls/account/join"),
    :shared("/_calls/reset/*"),
  ])
}

// This plays a scene twice, changing only a secret, and fails if any route then sends an outsider
// something different.
test "only staff can tell what a member's email address is" with scenarios {
  set_time_limit(5m)
  two_worlds.run(play, worlds => {
    (admin, (bo, _)) = (signed_in("admin"), invited("bo"))
    _ = worlds.secretly_either(
      owner: admin,
      outsiders: [bo, anonymous()],
      () => admin.post_call(Server.people.invite("Ann", "ann@example.com", :branch_manager)),
      () => admin.post_call(Server.people.invite("Ann", "amy@example.com", :branch_manager)),
    )
  })
}

test "a branch manager can't tell whether another branch has handed in, or what" with scenarios {
  set_time_limit(5m)
  two_worlds.run(play, worlds => {
    OneBranch { admin, ann, quay } = one_branch()
    (bo, bo_id) = invited("bo")
    mill = admin.send(Server.branches.add(long_open("Mill", [bo_id])))
    _ = worlds.secretly(owner: ann, outsiders: [bo, anonymous()], () => {
      ann.post_call(handing_in(quay, "2027-02", entry_of(4_321)))
    })

    _ = read_sheet(ann, quay, "2027-02")
    for id in [quay, mill] {
      _ = bo.post_call(handing_in(id, "2027-02", entry_of(1)))
      _ = bo.post_call(Server.returns.sheet(id, month_of("2027-02")))
    }
  })
}

// List what a lower role may use after `except`, so that a route that's added later is refused too.
const only_for_admins = """
  /_calls/people/* except /_calls/people/list /_calls/people/invite /_calls/people/withdraw
  /_calls/people/set_disabled
  """

const only_for_area_managers: List<Text> = [
  "/_calls/area/*",
  "/_calls/branches/* except /_calls/branches/list",
  "/_calls/chasing/*",
  "/_calls/comparison/*",
  "/_calls/people/*",
  "/_calls/review/*",
]

// This is called for each of two branch managers, on one server.
fn set_up_users(name: Str) -> Customer {
  (admin, (manager, manager_id), signed_out) = (set_up_area(), invited(name), joined("old-{name}"))
  expect signed_out.post("/_calls/sign_out", "").status() == 204
  (area_manager, _) = invited("area-{name}", :area_manager)
  (leaver, leaver_id) = invited("left-{name}")
  id = admin.send(Server.branches.add(long_open(name, [manager_id, leaver_id])))
  _ = manager.send(handing_in(id, "2027-01", Entry { ..entry_of(100), note: name }))
  _ = read_sheet(manager, id, "2027-01")
  Customer {
    people: [manager],
    staff: [copy admin, copy area_manager],  // They may see every branch.
    staff_only: only_for_area_managers,
    refused: [(signed_out, "/_calls/account/me"), (area_manager, only_for_admins)],
    leavers: [(leaver, admin.new_call(Server.people.set_disabled(leaver_id, true)))],
  }
}
