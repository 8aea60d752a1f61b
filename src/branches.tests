import test_tabs
import server/scenarios { anonymous }
import ./account { signed_in }
import ./main { play }

test "a new server has no branches, and doesn't tell a visitor so" with scenarios, test_tabs {
  play(() => {
    expect signed_in("admin").open_tab("/").is_visible("There are no branches yet.")
    expect anonymous().send(Server.branches.list()) fails e and e.kind is :signed_out
  })
}
