import test_tabs { BrowserTab, css }
import server/scenarios { becomes_true }
import ../share/figures { Money, Sales }
import ../share/trading { day_of, month_of }
import ./main { play }
import ./testing/requests {
  change_branch, entry_of, file_return, handing_in, london, saving_area, set_up_area,
}
import ./testing/scenes {
  OneBranch, Scene, accepted, area_of, december, new_year, november, one_branch, seven_branches,
  the_two_months, waiting,
}
import ./testing/screens { bridge_amounts, downloaded_rows, headline, percent_in_style, table_rows }

test "the headline uses only branches accepted in both months, and follows an acceptance"
    with scenarios, test_tabs {
  play(() => {
    scene = seven_branches()
    tab = scene.admin.open_tab("/compare")
    expect tab.is_visible("February 2027 against January 2027")
    expect headline(tab) == [
      "+4.0%",
      "+£60.00 at 2 branches accepted in both months",
      "Rests on £1,500.00, or 26% of the earlier total",
      "+20.0%",
      "Leaves out −£200.00 that's down to days open",
      "£5,800.00",
      "4 of 5 branches accepted",
      "£3,630.00",
      "4 of 6 branches accepted",
    ]

    scene.accept("Abbey", "2027-01")
    expect becomes_true(15s, () => headline(tab)[0] == "−8.7%")
    expect tab.texts(css(".stats dt"))[2..] == ["January 2027 total", "February 2027 total so far"]
  })
}

test "any two months can be picked, in either order" with scenarios, test_tabs {
  play(() => {
    tab = seven_branches().admin.open_tab("/compare")
    tab.type("Month", "January 2027")
    expect tab.is_visible("Pick two different months.")
    tab.type("Month", "December 2026")
    expect tab.is_visible("January 2027 against December 2026")
    expect headline(tab)[1] == "+£1,140.00 at 4 branches accepted in both months"
    tab.type("Compared with", "February 2027")
    expect headline(tab)[1] == "−£6,790.00 at 3 branches accepted in both months"
    tab.click("Month on month")
    expect tab.address() == "/compare?base=2027-01&month=2027-02"

    expect not tab.is_visible("Year on year")
    _ = set_up_area(london("2026-01"))
    tab.reload()
    tab.click("Year on year")
    expect tab.is_visible("February 2027 against February 2026")
  })
}

test "a month with nothing accepted shows no total and no fall" with scenarios, test_tabs {
  play(() => {
    OneBranch { admin, ann, quay } = one_branch()
    file_return(ann, admin, quay, "2027-01", entry_of(900))
    tab = admin.open_tab("/compare")
    expect headline(tab) == [
      "—",
      "No branch is accepted in both months",
      "£900.00",
      "1 of 1 branch accepted",
      "—",
      "0 of 1 branch accepted",
    ]
    expect not tab.screen().contains("£0.00") and not tab.screen().contains("−")
  })
}

test "there's a bridge from before the first branch opened, and to after the last one closed"
    with scenarios, test_tabs {
  play(() => {
    OneBranch { admin, ann, quay } = one_branch()
    change_branch(admin, quay, branch => {
      (branch.opened, branch.closed) = (day_of("2027-01-01"), day_of("2027-01-31"))
    })

    file_return(ann, admin, quay, "2027-01", entry_of(900))
    tab = admin.open_tab("/compare?base=2026-12&month=2027-01")
    expect bridge_amounts(tab) == ["£0.00", "—", "+£900.00", "—", "—", "—", "£900.00"]
    tab.visit("/compare")
    expect bridge_amounts(tab) == ["£900.00", "—", "—", "−£900.00", "—", "—", "£0.00"]
  })
}

test "only an area manager compares, and only months that are due" with scenarios {
  play(() => {
    OneBranch { admin, ann, .. } = one_branch()
    expect ann.send(Server.comparison.compare(none, none)) fails e and e.kind is :forbidden
    for month in ["2026-11", "2027-03"] {
      expect admin.send(Server.comparison.compare(none, month_of(month)))?.outcome
        == :refused(:not_due(month_of(month)))
    }

    expect set_up_area(london("2027-02")).send(Server.comparison.compare(none, none)) is none
  })
}

test "a month that isn't due can be picked again" with scenarios, test_tabs {
  play(() => {
    tab = one_branch().admin.open_tab("/compare?base=2027-02&month=2027-03")
    expect tab.is_visible("There are no returns for March 2027, as it isn't due.")
    expect tab.value("Month") == "2027-03" and not tab.is_visible("Month on month")
    tab.type("Month", "January 2027")
    expect tab.is_visible("February 2027 against January 2027")
  })
}

test "the bridge shows each part's branches, amount and bar" with scenarios, test_tabs {
  play(() => {
    tab = seven_branches().admin.open_tab("/compare")
    expect tab.texts(css(".bridge b")) == [
      "January 2027 accepted",
      "Like for like",
      "Openings",
      "Closures",
      "Missing in Jan 2027",
      "Missing in Feb 2027",
      "February 2027 accepted",
    ]
    expect tab.texts(css(".bridge small"))
      == ["Mill and Quay", "Park", "Ferry", "Feb 2027 sales of Abbey", "Jan 2027 sales of Wharf"]
    expect bridge_amounts(tab)
      == ["£5,800.00", "+£60.00", "+£70.00", "−£300.00", "+£2,000.00", "−£4,000.00", "£3,630.00"]
    expect tab.has_text(css(".footnote"), "The parts add up to −£2,170.00")
    expect tab.has_text(css(".footnote"), "Neither total has a return from Dock.")

    // The scale runs from 2,296.66 to 7,630.
    bars = [
      ("level", 0.0, 65.7), ("gain", 65.7, 1.1), ("gain", 66.8, 1.3), ("loss", 62.5, 5.6),
      ("unknown", 62.5, 37.5), ("unknown", 25.0, 75.0), ("level", 0.0, 25.0),
    ]
    for i, (kind, left, width) in bars {
      bar = css(".bridge li:nth-child({i + 1}) .{kind}")
      expect (percent_in_style(tab, bar, "left"), percent_in_style(tab, bar, "width"))
        == (left, width)
    }
  })
}

test "the bridge that's shown adds up in a currency that has no pennies" with scenarios, test_tabs {
  play(() => {
    OneBranch { admin, ann, quay } = one_branch()
    _ = set_up_area(state.Area { ..london(), currency: "JPY" })
    file_return(ann, admin, quay, "2027-01", entry_of(100.40))
    file_return(ann, admin, quay, "2027-02", entry_of(100.60))
    expect bridge_amounts(admin.open_tab("/compare"))
      == ["¥100.40", "+¥0.20", "—", "—", "—", "—", "¥100.60"]
  })
}

// These usually have no decimals, two and three.
table Currency | code: Str {
  yen          | "JPY"
  pound        | "GBP"
  dinar        | "KWD"
}

fn amount_in(shown: Str) -> Money {
  digits = shown.bytes.filter(byte => byte is '0'..='9' | '.')
  size = Money.read(digits.utf8_lossy()) else panic("that isn't an amount")
  if shown.starts_with("−") { -size } else { size }
}

test "what's reviewed and bridged is shown to the penny" (
  earlier: Sales,
  later: Sales,
  currency: Currency,
) with scenarios, test_tabs {
  set_time_limit(5m)
  play(() => {
    OneBranch { admin, ann, quay } = one_branch()
    _ = set_up_area(state.Area { ..london(), currency: currency.code })
    file_return(ann, admin, quay, "2027-01", entry_of(earlier))
    _ = ann.send(handing_in(quay, "2027-02", entry_of(later)))
    tab = admin.open_tab("/review")
    expect amount_in(tab.texts(css(".figures dd"))[0]) == later

    tab.click("Accept Quay, February 2027")
    tab.visit("/compare")
    amounts = bridge_amounts(tab).filter(shown => shown != "—")
    expect amounts.map(amount_in) == [Money(earlier), Money(later) - earlier, Money(later)]
  })
}

test "the table lists each branch with its part of the bridge" with scenarios, test_tabs {
  play(() => {
    tab = seven_branches().admin.open_tab("/compare")
    expect table_rows(tab) == [
      "Mill Like for like £500.00 20 days £460.00 20 days −£40.00 −8.0% −8.0%",
      "Quay Like for like £1,000.00 25 days £1,100.00 20 days +£100.00 +10.0% +37.5%",
      "Park Openings Not trading £70.00 20 days +£70.00 — —",
      "Ferry Closures £300.00 20 days Not trading −£300.00 — —",
      "Abbey Missing in Jan 2027 Awaiting review £2,000.00 20 days +£2,000.00 — —",
      "Wharf Missing in Feb 2027 £4,000.00 20 days Sent back −£4,000.00 — —",
      "Dock In neither total Not trading Not handed in — — —",
    ]
  })
}

test "the download leaves a missing return's cells empty" with scenarios, test_tabs {
  play(() => {
    tab = seven_branches().admin.open_tab("/compare")
    rows = downloaded_rows(tab, "Download CSV")
    expect tab.downloads()[0].name == "sales-2027-01-to-2027-02.csv"
    expect rows[0].contains(
      "In the bridge (GBP),Jan 2027 status,Jan 2027 sales,Jan 2027 days open,Feb"
    )
    expect rows[1..] == [
      "Abbey,Missing in Jan 2027,2000.00,Awaiting review,,,Accepted,2000.00,20",
      "Dock,In neither total,,Not trading,,,Not handed in,,",
      "Ferry,Closures,-300.00,Accepted,300.00,20,Not trading,,",
      "Mill,Like for like,-40.00,Accepted,500.00,20,Accepted,460.00,20",
      "Park,Openings,70.00,Not trading,,,Accepted,70.00,20",
      "Quay,Like for like,100.00,Accepted,1000.00,25,Accepted,1100.00,20",
      "Wharf,Missing in Feb 2027,-4000.00,Accepted,4000.00,20,Sent back,,",
    ]
  })
}

test "the bridge's download has both totals and the five parts" with scenarios, test_tabs {
  play(() => {
    tab = seven_branches().admin.open_tab("/compare")
    expect downloaded_rows(tab, "Download bridge") == [
      "Total or part,Amount (GBP),Returns accepted,Returns owed",
      "January 2027 total so far,5800.00,4,5",
      "Like for like,60.00,,",
      "Openings,70.00,,",
      "Closures,-300.00,,",
      "Missing in Jan 2027,2000.00,,",
      "Missing in Feb 2027,-4000.00,,",
      "February 2027 total so far,3630.00,4,6",
    ]
    expect tab.downloads()[0].name == "bridge-2027-01-to-2027-02.csv"
  })
}

test "the bridge's download has zero for an unused part, and nothing for an unknown one"
    with scenarios, test_tabs {
  play(() => {
    OneBranch { admin, ann, quay } = one_branch()
    file_return(ann, admin, quay, "2026-12", entry_of(800))
    file_return(ann, admin, quay, "2027-01", entry_of(900))
    for (month, expected) in [
      ("2026-12", "800.00 100.00 0.00 0.00 0.00 0.00 900.00"),
      ("2027-02", "900.00"),
    ] {
      rows = downloaded_rows(admin.open_tab("/compare?month={month}"), "Download bridge")
      expect rows[1..].map(row => Text(row.split(',').list()[1])).join(" ").trim() == expected
    }
  })
}

test "a new currency relabels the figures, and a name like a formula is downloaded as text"
    with scenarios, test_tabs {
  play(() => {
    var scene = new_year()
    name = `=Ash, "Old"`
    scene.add(name, [accepted(1_000), accepted(900)])
    in_euros = state.Area { ..london(november), currency: "EUR" }
    _ = scene.zoe.send(saving_area(in_euros, was: london(november)))
    tab = scene.zoe.open_tab("/branches/{scene.id(name)}/{december}")
    expect tab.texts(css(".history p"))
      == ["Admin accepted it", "ann handed in €900.00 for 25 days"]

    tab.visit(the_two_months)
    expect bridge_amounts(tab) == ["€1,000.00", "−€100.00", "—", "—", "—", "—", "€900.00"]
    expect downloaded_rows(tab, "Download CSV")[0].split(',').list()[2] == "In the bridge (EUR)"
    expect tab.downloads()[0].text().lines()[1..] == [
      `"'=Ash, ""Old""","Like for like","-100.00","Accepted","1000.00","25","Accepted","900.00","25"`,
    ]
  })
}

// ## Part months

const autumn: List<Text> = ["2026-10", "2026-11"]

fn open_autumn(scene: Scene) -> BrowserTab {
  scene.admin.open_tab("/compare?base=2026-10&month=2026-11")
}

fn ash_birch_and_cedar() -> Scene {
  var scene = area_of(autumn)
  scene.add("Ash", [accepted(30_000, 26), accepted(29_000, 25)])
  scene.add("Birch", [accepted(3_000, 3), accepted(30_000, 25)], opened: "2026-10-29")
  scene.add("Cedar", [accepted(12_000, 26), accepted(2_000, 4)], closed: "2026-11-05")
  scene
}

test "a part month is an opening or a closure, and not growth" with scenarios, test_tabs {
  play(() => {
    admin = ash_birch_and_cedar().admin
    for picked in ["base=2026-10&month=2026-11", "base=2026-11&month=2026-10"] {
      tab = admin.open_tab("/compare?{picked}")
      expect bridge_amounts(tab)
        == ["£45,000.00", "−£1,000.00", "+£27,000.00", "−£10,000.00", "—", "—", "£61,000.00"]
      expect tab.texts(css(".bridge small"))[..3] == ["Ash", "Birch", "Cedar"]
      shown = headline(tab)
      expect shown[0] == "−3.3%" and shown[1].starts_with("−£1,000.00 at 1 branch ")
      expect shown[2] == "Rests on £30,000.00, or 67% of the earlier total"
      expect shown[3..5] == ["+0.5%", "Leaves out −£1,153.85 that's down to days open"]
    }
  })
}

test "the table and the download put a part month where the bridge does, and the page says why"
    with scenarios, test_tabs {
  play(() => {
    tab = open_autumn(ash_birch_and_cedar())
    expect headline(tab)[1]
      == "−£1,000.00 at 1 branch accepted in both months and trading throughout"
    expect tab.has_text(
      css(".footnote"),
      "leaves out Birch and Cedar, which opened or closed partway",
    )
    expect table_rows(tab) == [
      "Ash Like for like £30,000.00 26 days £29,000.00 25 days −£1,000.00 −3.3% +0.5%",
      "Birch Openings opened Oct 29, 2026 £3,000.00 3 days £30,000.00 25 days +£27,000.00 — —",
      "Cedar Closures closed Nov 5, 2026 £12,000.00 26 days £2,000.00 4 days −£10,000.00 — —",
    ]

    expect downloaded_rows(tab, "Download CSV")[1..] == [
      "Ash,Like for like,-1000.00,Accepted,30000.00,26,Accepted,29000.00,25",
      "Birch,Openings,27000.00,Accepted,3000.00,3,Accepted,30000.00,25",
      "Cedar,Closures,-10000.00,Accepted,12000.00,26,Accepted,2000.00,4",
    ]
  })
}

test "the headline says when a part month is why it has no figure" with scenarios, test_tabs {
  play(() => {
    var scene = area_of(autumn)
    scene.add("Ash", [accepted(100, 20), accepted(130, 20)], opened: "2026-10-02")
    expect headline(open_autumn(scene))[..3]
      == ["—", "No branch is accepted in both months and trading throughout", "£100.00"]
  })
}

test "one day short is a part month, and a closure if it's short at both ends"
    with scenarios, test_tabs {
  play(() => {
    var scene = area_of(autumn)
    scene.add("Ash", [accepted(100, 20), accepted(130, 20)])
    cases: List<(Text, Text, Text, List<Text>)> = [
      ("2026-10-01", "2026-11-30", "+30.0%", ["+£30.00", "—", "—"]),
      ("2026-10-02", "2026-11-30", "—", ["—", "+£30.00", "—"]),
      ("2026-10-01", "2026-11-29", "—", ["—", "—", "+£30.00"]),
      ("2026-10-02", "2026-11-29", "—", ["—", "—", "+£30.00"]),
    ]
    for (opened, closed, growth, parts) in cases {
      change_branch(scene.admin, scene.id("Ash"), branch => {
        (branch.opened, branch.closed) = (day_of(opened), day_of(closed))
      })

      tab = open_autumn(scene)
      expect headline(tab)[0] == growth and bridge_amounts(tab)[1..4] == parts
    }
  })
}

test "a part month that's waiting is missing, and neither an opening nor a closure"
    with scenarios, test_tabs {
  play(() => {
    var scene = area_of(autumn)
    scene.add("Ash", [accepted(30_000, 26), accepted(29_000, 25)])
    scene.add("Birch", [waiting(3_000, 3), accepted(30_000, 25)], opened: "2026-10-29")
    scene.add("Cedar", [accepted(12_000, 26), waiting(2_000, 4)], closed: "2026-11-05")
    expect bridge_amounts(open_autumn(scene))
      == ["£42,000.00", "−£1,000.00", "—", "—", "+£30,000.00", "−£12,000.00", "£59,000.00"]
  })
}

test "a refit isn't a part month, so it stays like for like" with scenarios, test_tabs {
  play(() => {
    var scene = area_of(autumn)
    scene.add("Elm", [accepted(10_000, 26), accepted(0, 0)])
    expect bridge_amounts(open_autumn(scene))
      == ["£10,000.00", "−£10,000.00", "—", "—", "—", "—", "£0.00"]
  })
}
