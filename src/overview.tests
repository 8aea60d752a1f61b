import test_tabs { css }
import server/scenarios
import ./main { play }
import ./testing/accounts { signed_in }
import ./testing/requests { entry_of, file_return, london, set_up_area }
import ./testing/scenes { OneBranch, one_branch, seven_branches }
import ./testing/screens { percent_in_style, table_rows }

test "each person starts where their work is" with scenarios, test_tabs {
  play(() => {
    expect signed_in("admin").open_tab("/").address() == "/settings"
    expect set_up_area().open_tab("/").address() == "/branches"
    OneBranch { admin, ann, quay } = one_branch()
    expect admin.open_tab("/").address() == "/compare"
    expect ann.open_tab("/").address() == "/branches/{quay}"
  })
}

test "a branch's screen has what it owes, a chart of what's accepted, and every return"
    with scenarios, test_tabs {
  play(() => {
    scene = seven_branches()
    tab = scene.ann.open_tab("/branches/{scene.id("Wharf")}")
    expect table_rows(tab) == [
      "February 2027 Sent back £5.00 20 £0.25",
      "January 2027 Accepted £4,000.00 20 £200.00",
      "December 2026 Accepted £3,000.00 20 £150.00",
    ]
    expect tab.texts(css(".sales-chart .value")) == ["£3K", "£4K", "Missing"]
    expect percent_in_style(tab, css("li:first-child .column"), "height") == 75
    expect tab.texts(css(".to-hand-in b")) == ["February 2027"]
      and not tab.is_visible("Edit branch")
    tab.click("Fill in February 2027")
    expect tab.value("Days open") == "20"

    tab.visit("/branches/{scene.id("Abbey")}")
    expect tab.is_visible("You're up to date. There's nothing to hand in.")
  })
}

test "the chart has the latest thirteen months, and tells a zero from a gap"
    with scenarios, test_tabs {
  play(() => {
    OneBranch { admin, ann, quay } = one_branch()
    _ = set_up_area(london("2025-01"))
    file_return(ann, admin, quay, "2027-02", entry_of(0, 0))
    tab = ann.open_tab("/")
    values = tab.texts(css(".sales-chart .value"))
    expect values.size == 13 and values[11..] == ["Missing", "£0"]
    expect table_rows(tab)[..2]
      == ["February 2027 Accepted £0.00 0 —", "January 2027 Not handed in — — —"]
  })
}

test "the list of branches marks each one's latest returns" with scenarios, test_tabs {
  play(() => {
    tab = seven_branches().admin.open_tab("/branches")
    expect tab.texts(css(".row-link"))[..2] == ["Abbey", "Dock"]
    marks = [1, 2].flat_map(
      row => [1, 2, 3].map(
        month => tab.name_of(css("tbody tr:nth-child({row}) .mark:nth-child({month})"))
      )
    )
    expect marks == [
      "Dec 2026: Accepted", "Jan 2027: Awaiting review", "Feb 2027: Accepted",
      "Dec 2026: Not trading", "Jan 2027: Not trading", "Feb 2027: Not handed in",
    ]

    _ = set_up_area(london("2025-01"))
    tab.reload()
    expect tab.has_text(css("thead"), "Returns, Mar 2026 to Feb 2027")
  })
}
