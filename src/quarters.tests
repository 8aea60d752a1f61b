// Scenes that compare periods longer than a month.
import test_tabs { BrowserTab, css }
import time
import server/scenarios { becomes_true }
import ../share/figures { Money, Sales }
import ../share/trading { month_of }
import ./comparison
import ./main { play }
import ./state { Area }
import ./testing/requests { london, set_up_area }
import ./testing/scenes { Scene, accepted, area_of, december, waiting }
import ./testing/screens { bridge_amounts, downloaded_rows, headline, table_rows }

const the_quarters = "/compare?base=2025-12&month=2026-12&length=3"

// Its months are those of the two quarters.
fn two_quarters(first_month: Str = "2025-04") -> Scene {
  months: List<Text> = ["2025-10", "2025-11", "2025-12", "2026-10", "2026-11", "2026-12"]
  area_of(months, first_month: first_month)
}

fn four_branches() -> Scene {
  var scene = two_quarters()
  scene.add("Ash", [
    accepted(1_000), accepted(1_000), accepted(4_000),
    accepted(1_100), accepted(1_200), accepted(3_600, 20),
  ])
  scene.add(
    "Birch",
    [none, accepted(200, 10), accepted(800), accepted(500), accepted(600), accepted(920)],
    opened: "2025-11-16",
  )
  scene.add(
    "Cedar",
    [accepted(700), accepted(700), accepted(900), accepted(630), accepted(150, 8)],
    closed: "2026-11-10",
  )
  scene.add("Damson", [
    none, accepted(2_000), accepted(5_000), accepted(2_100), accepted(2_300), waiting(4_000),
  ])
  scene
}

fn open_quarters() -> BrowserTab { four_branches().admin.open_tab(the_quarters) }

test "a quarter's figures come from its pairs' sums, in either order" with scenarios, test_tabs {
  play(() => {
    tab = open_quarters()
    for address in [the_quarters, "/compare?base=2026-12&month=2025-12&length=3"] {
      tab.visit(address)
      expect tab.is_visible("October to December 2026 against October to December 2025")
      expect tab.texts(css(".stats dt"))[2..]
        == ["October to December 2025 total so far", "October to December 2026 total so far"]
      expect headline(tab) == [
        "+2.6%",
        "+£250.00 at 4 branches accepted in both months of a pair and trading throughout",
        "Rests on £9,500.00, or 58% of the earlier total",
        "+12.1%",
        "Leaves out −£800.00 that's down to days open",
        "£16,300.00",
        "10 of 11 returns accepted",
        "£13,100.00",
        "10 of 11 returns accepted",
      ]
      expect bridge_amounts(tab)[1..6]
        == ["+£250.00", "+£900.00", "−£1,450.00", "+£2,100.00", "−£5,000.00"]
      expect tab.texts(css(".bridge small"))[..4]
        == ["4 branches", "Birch", "Cedar", "Sales of Damson in the paired months"]
      expect tab.has_text(css(".footnote"), "The parts add up to −£3,200.00")
      expect tab.texts(css(".ranking h3")) == ["Damson"]
      expect tab.texts(css(".gaps a")) == ["Dec 2026 awaiting review", "Oct 2025 not handed in"]
      expect tab.texts(css(".last-sales b")) == ["£2,300.00"]
    }
  })
}

test "a quarter follows an acceptance" with scenarios, test_tabs {
  play(() => {
    scene = four_branches()
    tab = scene.admin.open_tab(the_quarters)
    scene.accept("Damson", "2026-12")
    expect becomes_true(15s, () => headline(tab)[0] == "−5.2%")
    expect headline(tab)[2..4] == ["Rests on £14,500.00, or 89% of the earlier total", "+0.4%"]
    expect headline(tab)[7..] == ["£17,100.00", "11 of 11 returns accepted"]
    expect tab.is_visible("October to December 2026 total")
    expect bridge_amounts(tab)[1..6] == ["−£750.00", "+£900.00", "−£1,450.00", "+£2,100.00", "—"]
  })
}

// November 2026 is a real zero, and December isn't handed in.
fn open_elm() -> BrowserTab {
  var scene = two_quarters()
  scene.add("Elm", [accepted(100), accepted(200), accepted(300), accepted(110), accepted(0, 0)])
  scene.admin.open_tab(the_quarters)
}

test "one wholly missing month doesn't stop a quarter's bridge" with scenarios, test_tabs {
  play(() => {
    tab = open_elm()
    expect headline(tab) == [
      "−63.3%",
      "−£190.00 at 1 branch accepted in both months of a pair",
      "Rests on £300.00, or 50% of the earlier total",
      "+10.0%",
      "Leaves out −£200.00 that's down to days open",
      "£600.00",
      "3 of 3 returns accepted",
      "£110.00",
      "2 of 3 returns accepted",
    ]
    expect tab.is_visible("October to December 2026 total so far")
    expect bridge_amounts(tab) == ["£600.00", "−£190.00", "—", "—", "—", "−£300.00", "£110.00"]
  })
}

test "a wholly missing quarter has no total and no bridge" with scenarios, test_tabs {
  play(() => {
    var scene = two_quarters()
    scene.add("Elm", [accepted(100), accepted(200), accepted(300)])
    tab = scene.admin.open_tab(the_quarters)
    expect headline(tab)[2..]
      == ["£600.00", "3 of 3 returns accepted", "—", "0 of 3 returns accepted"]
    expect tab.is_visible("There's no bridge while all of a period's returns are missing.")
    expect not tab.screen().contains("£0.00") and not tab.screen().contains("−")
    expect downloaded_rows(tab, "Download bridge")[1..] == [
      "October to December 2025 total,600.00,3,3",
      "Like for like,,,",
      "Openings,,,",
      "Closures,,,",
      "Missing in the earlier period,,,",
      "Missing in the later period,,,",
      "October to December 2026 total so far,,0,3",
    ]
  })
}

test "a quarter in which no branch traded totals zero" with scenarios, test_tabs {
  play(() => {
    var scene = two_quarters()
    scene.add("Fir", [none, none, none, none, accepted(70)], opened: "2026-11-01")
    tab = scene.admin.open_tab(the_quarters)
    expect bridge_amounts(tab) == ["£0.00", "—", "+£70.00", "—", "—", "—", "£70.00"]
    expect tab.has_text(
      css(".footnote"),
      "Neither total has a return from Fir for at least one pair of months.",
    )
  })
}

test "a month and a longer period each have their own words" with scenarios, test_tabs {
  play(() => {
    var scene = two_quarters()
    (quarters, months) = (
      scene.admin.open_tab(the_quarters),
      scene.admin.open_tab("/compare?base=2025-12&month=2026-12"),
    )
    expect quarters.is_visible("No branch was trading in either period.")
    expect months.is_visible("No branch was trading in either month.")

    scene.add("Birch", [none, none, accepted(80, 10)], opened: "2025-12-16")
    months.reload()
    expect months.is_visible("There's no bridge while all of a month's returns are missing.")

    scene.file("Birch", december, 200)
    for (tab, ending) in [
      (months, "a month."),
      (quarters, "a month, only for that month's pair."),
    ] {
      tab.reload()
      expect tab.has_text(
        css(".footnote"),
        "Birch, which opened or closed partway through {ending}",
      )
    }
  })
}

test "periods that are refused say why, and can be picked again" with scenarios, test_tabs {
  play(() => {
    scene = two_quarters()
    tab = scene.admin.open_tab("/compare?base=2026-10&month=2026-12")
    tab.type("Length", "3 months")
    expect tab.is_visible("Both periods hold October 2026. Pick two that share no month.")
    tab.type("Compared with", "May 2025")
    expect tab.is_visible("There are no returns for March 2025, as it isn't due.")
    tab.type("Compared with", "September 2026")
    expect tab.address() == "/compare?base=2026-09&month=2026-12&length=3"
    tab.reload()
    expect tab.is_visible("October to December 2026 against July to September 2026")

    for length in [0, 13] {
      tab.visit("/compare?base=2025-12&month=2026-12&length={length}")
      expect tab.is_visible("Pick a length from 1 to 12 months.")
      tab.type("Length", "1 month")
      expect tab.is_visible("December 2026 against December 2025")
    }

    for length in [0, 1, 3] {
      asking = Server.comparison.compare(month_of("2025-12"), month_of("2026-12"), length)
      expect scene.ann.send(asking) fails e and e.kind is :forbidden
    }
  })
}

test "a branch has a row for each part that it's in" with scenarios, test_tabs {
  play(() => {
    expect table_rows(open_quarters(), ".by-branch") == [
      "Ash Like for like £6,000.00 75 days Oct to Dec 2025 £5,900.00 70 days Oct to Dec 2026 −£100.00 −1.7% +13.5%",
      "Birch Openings opened Nov 16, 2025 Not trading Oct 2025 £200.00 10 days Nov 2025 £1,100.00 50 days Oct to Nov 2026 +£900.00 — —",
      "Birch Like for like £800.00 25 days Dec 2025 £920.00 25 days Dec 2026 +£120.00 +15.0% +15.0%",
      "Cedar Like for like £700.00 25 days Oct 2025 £630.00 25 days Oct 2026 −£70.00 −10.0% −10.0%",
      "Cedar Closures closed Nov 10, 2026 £1,600.00 50 days Nov to Dec 2025 £150.00 8 days Nov 2026 Not trading Dec 2026 −£1,450.00 — —",
      "Damson Missing in the earlier period Not handed in Oct 2025 £2,100.00 25 days Oct 2026 +£2,100.00 — —",
      "Damson Like for like £2,000.00 25 days Nov 2025 £2,300.00 25 days Nov 2026 +£300.00 +15.0% +15.0%",
      "Damson Missing in the later period £5,000.00 25 days Dec 2025 Awaiting review Dec 2026 −£5,000.00 — —",
    ]
  })
}

test "pairs in neither total get a row, unless the branch traded in neither month"
    with scenarios, test_tabs {
  play(() => {
    var scene = two_quarters()
    scene.add("Fir", opened: "2026-11-01")
    scene.hand_in("Fir", "2026-12", 70, 20)
    tab = scene.admin.open_tab(the_quarters)
    expect table_rows(tab, ".by-branch") == [
      "Fir In neither total Not trading Nov to Dec 2025 Not handed in Nov 2026 Awaiting review Dec 2026 — — —",
    ]
    expect downloaded_rows(tab, "Download CSV")[1..] == [
      "Fir,In neither total,,2025-11,2026-11,Not trading,,,Not handed in,,",
      "Fir,In neither total,,2025-12,2026-12,Not trading,,,Awaiting review,,",
    ]
    tab.click("Awaiting review")
    expect tab.address() == "/branches/{scene.id("Fir")}/2026-12"
  })
}

test "a quarter's downloads have each branch and pair, and the bridge" with scenarios, test_tabs {
  play(() => {
    tab = open_quarters()
    expect downloaded_rows(tab, "Download CSV") == [
      "Branch,Part,In the bridge (GBP),Earlier month,Later month,Earlier status,Earlier sales,Earlier days open,Later status,Later sales,Later days open",
      "Ash,Like for like,100.00,2025-10,2026-10,Accepted,1000.00,25,Accepted,1100.00,25",
      "Ash,Like for like,200.00,2025-11,2026-11,Accepted,1000.00,25,Accepted,1200.00,25",
      "Ash,Like for like,-400.00,2025-12,2026-12,Accepted,4000.00,25,Accepted,3600.00,20",
      "Birch,Openings,500.00,2025-10,2026-10,Not trading,,,Accepted,500.00,25",
      "Birch,Openings,400.00,2025-11,2026-11,Accepted,200.00,10,Accepted,600.00,25",
      "Birch,Like for like,120.00,2025-12,2026-12,Accepted,800.00,25,Accepted,920.00,25",
      "Cedar,Like for like,-70.00,2025-10,2026-10,Accepted,700.00,25,Accepted,630.00,25",
      "Cedar,Closures,-550.00,2025-11,2026-11,Accepted,700.00,25,Accepted,150.00,8",
      "Cedar,Closures,-900.00,2025-12,2026-12,Accepted,900.00,25,Not trading,,",
      "Damson,Missing in the earlier period,2100.00,2025-10,2026-10,Not handed in,,,Accepted,2100.00,25",
      "Damson,Like for like,300.00,2025-11,2026-11,Accepted,2000.00,25,Accepted,2300.00,25",
      "Damson,Missing in the later period,-5000.00,2025-12,2026-12,Accepted,5000.00,25,Awaiting review,,",
    ]
    expect downloaded_rows(tab, "Download bridge")[1..] == [
      "October to December 2025 total so far,16300.00,10,11",
      "Like for like,250.00,,",
      "Openings,900.00,,",
      "Closures,-1450.00,,",
      "Missing in the earlier period,2100.00,,",
      "Missing in the later period,-5000.00,,",
      "October to December 2026 total so far,13100.00,10,11",
    ]
    expect tab.downloads()[0].name == "sales-3-months-to-2025-12-and-2026-12.csv"
  })
}

test "the partner of a wholly missing month has its amount in the table and the download"
    with scenarios, test_tabs {
  play(() => {
    tab = open_elm()
    expect table_rows(tab, ".by-branch")[1].ends_with("Not handed in Dec 2026 −£300.00 — —")
    expect downloaded_rows(tab, "Download CSV")[3].contains(",-300.00,2025-12,2026-12,")
  })
}

test "month by month has each pair, and links to its own comparison" with scenarios, test_tabs {
  play(() => {
    tab = open_quarters()
    expect table_rows(tab, ".by-month") == [
      "Oct 2026 against Oct 2025 £1,700.00 1 return missing £4,330.00 +1.8%",
      "Nov 2026 against Nov 2025 £3,900.00 £4,250.00 +16.7%",
      "Dec 2026 against Dec 2025 £10,700.00 £4,520.00 1 return missing −5.8%",
    ]
    tab.click("Nov 2026 against Nov 2025")
    expect tab.is_visible("November 2026 against November 2025")
    expect headline(tab)[0] == "+16.7%"
    expect headline(tab)[2] == "Rests on £3,000.00, or 77% of the earlier total"
    expect not tab.is_visible("Month by month")

    // A single month's branches are in the order of their parts.
    expect table_rows(tab).map(row => Text(row.cut(' ').0)) == ["Ash", "Damson", "Birch", "Cedar"]
  })
}

test "month by month tells a shut month from a missing one" with scenarios, test_tabs {
  play(() => {
    expect table_rows(open_elm(), ".by-month")[1..] == [
      "Nov 2026 against Nov 2025 £200.00 £0.00 −100.0%",
      "Dec 2026 against Dec 2025 £300.00 — 1 return missing —",
    ]
  })
}

test "each missing branch is named once, with all of its gaps in the two periods"
    with scenarios, test_tabs {
  play(() => {
    var scene = two_quarters()
    for i, name in ["Fir", "Gorse", "Hazel", "Ivy"] { scene.add(name, [accepted(Money(i + 1))]) }
    scene.add("Alder")
    scene.hand_in("Alder", "2026-11", 9, 20)
    tab = scene.admin.open_tab(the_quarters)
    expect tab.texts(css(".ranking h3")) == ["Ivy", "Hazel", "Gorse", "Fir"]
    tab.click("Show all 5 branches")
    expect tab.texts(css(".ranking h3")) == ["Ivy", "Hazel", "Gorse", "Fir", "Alder"]
    expect tab.texts(css(".ranking li:first-child .gaps a"))
      == ["Oct to Dec 2026 not handed in", "Nov to Dec 2025 not handed in"]
    expect tab.texts(css(".ranking li:last-child .gaps a")) == [
      "Dec 2026 not handed in",
      "Oct 2026 not handed in",
      "Oct to Dec 2025 not handed in",
      "Nov 2026 awaiting review",
    ]
  })
}

fn start_year_in(year_start: time.Month) {
  _ = set_up_area(Area { ..london("2025-04"), year_start })
}

test "the shortcuts go by the financial year, and are offered if their months are due"
    with scenarios, test_tabs {
  play(() => {
    tab = two_quarters().admin.open_tab("/compare?base=2026-11&month=2026-03")
    expect not tab.is_visible("Year to date")
    tab.click("Quarter to date")
    expect tab.is_visible("October to November 2026 against October to November 2025")
    expect tab.texts(css("[aria-pressed=true]")) == ["Quarter to date"]
    tab.click("Year on year")
    expect tab.address() == "/compare?base=2025-11&month=2026-11"

    start_year_in(4)
    tab.reload()
    tab.click("Year to date")
    expect tab.is_visible("April to November 2026 against April to November 2025")
    tab.click("Month on month")
    expect tab.address() == "/compare?base=2026-10&month=2026-11"

    start_year_in(2)
    tab.reload()
    tab.click("Quarter to date")
    expect tab.is_visible("November 2026 against November 2025")
  })
}

test "the financial year changes no comparison" with scenarios {
  play(() => {
    admin = four_branches().admin
    asking = Server.comparison.compare(month_of("2025-12"), month_of("2026-12"), 3)
    from_january = admin.send(asking)?.outcome
    for month in [4, 2] {
      start_year_in(month)
      expect admin.send(asking)?.outcome == from_january
    }
  })
}

test "twelve months are paired in order, over a new year" with scenarios, test_tabs {
  play(() => {
    var scene = two_quarters(first_month: "2025-03")
    scene.add("Oak")
    for i, month in month_of("2025-03").through(month_of("2027-02")) {
      if "{month}" is "2026-05" | "2026-07" { continue }
      scene.file("Oak", "{month}", Money(1_000_000 + 1_000 * i), 20)
    }

    tab = scene.admin.open_tab("/compare?base=2026-02&month=2027-02&length=12")
    expect tab.is_visible("March 2026 to February 2027 against March 2025 to February 2026")
    expect bridge_amounts(tab)
      == ["£12,066,000.00", "+£120,000.00", "—", "—", "—", "−£2,006,000.00", "£10,180,000.00"]
    expect table_rows(tab, ".by-month")[11..]
      == ["Feb 2027 against Feb 2026 £1,011,000.00 £1,023,000.00 +1.2%"]
    expect tab.texts(css(".by-branch .months")).map(months => Text(months.trim())) == [
      "Mar to Apr 2025, Jun 2025, Aug 2025 to Feb 2026",
      "Mar to Apr 2026, Jun 2026, Aug 2026 to Feb 2027",
      "May 2025, Jul 2025",
      "May 2026, Jul 2026",
    ]
  })
}
