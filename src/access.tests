import server/access_test { Customer }
import server/scenarios { anonymous }
import server/two_worlds
import ./account { joined, signed_in }
import ./area { set_up_area }
import ./branches { long_open }
import ./main { play }
import ./people { invited }

// This fails if a user can see or change what's another's, or use what's only for area managers. It
// finds each export by itself.
test "each route keeps users apart" with scenarios {
  set_time_limit(5m)
  access_test.run(play, set_up_users, [
    :shared("/_calls/account/join"),
    :shared("/_calls/reset/*"),
  ])
}

// This plays a scene twice, changing only a secret, and fails if any route then sends an outsider
// something different.
test "only staff can tell what a member's email address is" with scenarios {
  set_time_limit(5m)
  two_worlds.run(play, worlds => {
    (admin, (bo, _)) = (signed_in("admin"), invited("bo"))
    _ = worlds.secretly_either(
      owner: admin,
      outsiders: [bo, anonymous()],
      () => admin.post_call(Server.people.invite("Ann", "ann@example.com", :branch_manager)),
      () => admin.post_call(Server.people.invite("Ann", "amy@example.com", :branch_manager)),
    )
  })
}

// List what a lower role may use after `except`, so that a route that's added later is refused too.
const only_for_admins = """
  /_calls/people/* except /_calls/people/list /_calls/people/invite /_calls/people/withdraw
  /_calls/people/set_disabled
  """

const only_for_area_managers: List<Text> = [
  "/_calls/area/*",
  "/_calls/branches/* except /_calls/branches/list",
  "/_calls/people/*",
]

// This is called for each of two branch managers, on one server.
fn set_up_users(name: Str) -> Customer {
  (admin, (manager, manager_id), signed_out) = (set_up_area(), invited(name), joined("old-{name}"))
  expect signed_out.post("/_calls/sign_out", "").status() == 204
  (area_manager, _) = invited("area-{name}", :area_manager)
  (leaver, leaver_id) = invited("left-{name}")
  _ = admin.send(Server.branches.add(long_open(name, [manager_id, leaver_id])))
  Customer {
    people: [manager],
    staff: [copy admin, copy area_manager],  // They may see every branch.
    staff_only: only_for_area_managers,
    refused: [(signed_out, "/_calls/account/me"), (area_manager, only_for_admins)],
    leavers: [(leaver, admin.new_call(Server.people.set_disabled(leaver_id, true)))],
  }
}
