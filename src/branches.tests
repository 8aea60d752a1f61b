import test_tabs { css }
import server/scenarios { TestClient, anonymous }
import ./main { play }
import ./people
import ./testing/accounts { invited, signed_in }
import ./testing/requests { change_branch, long_open, set_up_area }

fn names_seen(client: TestClient) -> List<Text> {
  client.send(Server.branches.list()).map(branch => Text(branch.details.name))
}

test "a new server has no branches, and doesn't tell a visitor so" with scenarios, test_tabs {
  play(() => {
    expect signed_in("admin").open_tab("/branches").is_visible("There are no branches yet.")
    expect anonymous().send(Server.branches.list()) fails e and e.kind is :signed_out
  })
}

test "an area manager adds a branch, closes it and removes it" with scenarios, test_tabs {
  play(() => {
    (admin, (ann, _)) = (set_up_area(), invited("ann"))
    tab = admin.open_tab("/branches")
    tab.click("Add branch")
    tab.type("Branch name", "Quay")
    tab.type("First day of trading", "2019-04-01")
    tab.type("Managers", "ann")
    tab.click("ann (ann@example.com)")
    tab.click("Save")
    expect names_seen(ann) == ["Quay"]

    tab.click("Quay")
    tab.click("Edit branch")
    tab.type("Last day of trading", "2019-03-31")
    tab.click("Save")
    expect tab.is_visible("A branch can't close before it opens.")
    tab.type("Last day of trading", "2027-01-15")
    tab.click("Save")
    tab.click("Branches")
    expect tab.texts(css("tbody td"))[..4] == ["Quay", "ann", "Apr 1, 2019", "Jan 15, 2027"]

    tab.click("Quay")
    tab.click("Edit branch")
    tab.click("Remove branch")
    tab.click("Remove")
    expect names_seen(admin).is_empty() and tab.address() == "/branches"
  })
}

test "a manager sees just the branches that they manage now, and can't change them" with scenarios {
  play(() => {
    (admin, (ann, ann_id)) = (set_up_area(), invited("ann"))
    hers = long_open("Quay", [ann_id])
    quay = admin.send(Server.branches.add(hers))
    mill = admin.send(Server.branches.add(long_open("Mill")))
    expect names_seen(ann) == ["Quay"]

    taking = Edit.of(long_open("Mill"), long_open("Mill", [ann_id]))
    expect ann.send(Server.branches.update(mill, taking)) fails e and e.kind is :forbidden
    expect ann.send(Server.branches.add(long_open("Own"))) fails e and e.kind is :forbidden
    expect ann.send(Server.branches.remove(quay, Seen.of(hers))) fails e and e.kind is :forbidden

    change_branch(admin, quay, branch => branch.manager_ids.clear())
    expect names_seen(ann).is_empty()
  })
}

test "a branch needs an area, a name of its own and managers who exist" with scenarios {
  play(() => {
    adding = Server.branches.add(long_open("Quay"))
    expect signed_in("admin").send(adding) fails e and e.message.contains("Set up the area")
    admin = set_up_area()
    _ = admin.send(adding)
    expect admin.send(Server.branches.add(long_open(" QUAY"))) fails e
      and e.message == "Another branch has that name."
    expect admin.send(Server.branches.add(long_open("Mill", ["nobody"]))) fails e
      and e.kind is :invalid
  })
}

test "a branch can't be renamed as another, or removed from a screen that's out of date"
    with scenarios {
  play(() => {
    admin = set_up_area()
    _ = admin.send(Server.branches.add(long_open("Quay")))
    mill = admin.send(Server.branches.add(long_open("Mill")))
    expect change_branch(admin, mill, branch => branch.name = "quay") fails e
      and e.message == "Another branch has that name."

    change_branch(admin, mill, branch => branch.closed = branch.opened)
    expect admin.send(Server.branches.remove(mill, Seen.of(long_open("Mill")))) fails e
      and e.code == "changed_elsewhere"
  })
}

test "withdrawing an invitation takes that manager off their branches" with scenarios {
  play(() => {
    admin = set_up_area()
    admin.send(Server.people.invite("Ann", "ann@example.com", :branch_manager))
    ann_id = (admin.send(Server.people.list()).first_where(it => it.is_invited)
      else panic("not listed")).id
    _ = admin.send(Server.branches.add(long_open("Quay", [ann_id, ann_id])))
    expect admin.send(Server.branches.list())[0].managers == ["Ann"]
    _ = admin.send(Server.branches.add(long_open("Mill", [ann_id, invited("bo").1])))
    admin.send(Server.people.withdraw(ann_id))
    expect admin.send(Server.branches.list())[0].managers.is_empty()
    expect admin.send(Server.branches.list())[1].managers == ["bo"]
  })
}
