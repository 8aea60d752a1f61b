import test_tabs { css }
import server/scenarios { becomes_true, move_clock }
import ./account { signed_in }
import ./comparison { SevenBranches, percent_in_style, seven_branches }
import ./main { play }
import ./returns { OneBranch, entry_of, handing_in, one_branch }
import ./review { as_it_is, file_return }

// Abbey's December is larger than anything of Wharf's, and was accepted after its February.
test "branches are chased in order of their latest accepted month's sales"
    with scenarios, test_tabs {
  play(() => {
    SevenBranches { admin, ann, abbey, wharf } = seven_branches()
    tab = admin.open_tab("/chase")
    expect tab.texts(css(".ranking h3")) == ["Wharf", "Dock"]

    admin.send(Server.review.send_back(as_it_is(admin, abbey, "2027-01"), "Check it."))
    expect becomes_true(15s, () => tab.texts(css(".ranking h3")) == ["Wharf", "Abbey", "Dock"])
    expect tab.texts(css(".last-sales b")) == ["£4,000.00", "£2,000.00", "Size unknown"]
    expect tab.texts(css(".last-sales small"))
      == ["Last accepted, Jan 2027", "Last accepted, Feb 2027", "No accepted return yet"]
    expect percent_in_style(tab, css("li:nth-child(2) .weight"), "width") == 50

    _ = ann.send(handing_in(wharf, "2027-02", entry_of(5_000), was: entry_of(5)))
    expect becomes_true(15s, () => tab.texts(css(".ranking h3")) == ["Abbey", "Dock"])
    expect ann.send(Server.chasing.list()) fails e and e.kind is :forbidden
  })
}

test "a comparison ranks just those who are missing from its own months" with scenarios, test_tabs {
  play(() => {
    tab = seven_branches().admin.open_tab("/compare")
    expect tab.texts(css(".ranking h3")) == ["Wharf", "Abbey", "Dock"]
    expect tab.texts(css(".gaps a"))
      == ["Feb 2027 sent back", "Jan 2027 awaiting review", "Feb 2027 not handed in"]
    tab.visit("/compare?base=2026-12&month=2027-01")
    expect tab.texts(css(".ranking h3")) == ["Abbey"]
  })
}

test "a branch owes one more return as each month ends" with scenarios, test_tabs {
  play(() => {
    OneBranch { quay, .. } = one_branch()
    move_clock(31 * 24h)
    (admin, ann) = (signed_in("admin"), signed_in("ann"))
    tab = admin.open_tab("/chase")
    expect tab.texts(css(".gaps a"))
      == ["Mar 2027 not handed in", "Feb 2027 not handed in", "Jan 2027 not handed in", "1 more"]
    for month in ["2026-12", "2027-01", "2027-02", "2027-03"] {
      file_return(ann, admin, quay, month, entry_of(0, 0))
    }

    expect becomes_true(15s, () => tab.is_visible("No branch owes a return."))
  })
}
