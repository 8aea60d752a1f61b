// Scenes in which a branch's first or last day is changed after it has returns.
import test_tabs { css }
import server/scenarios
import ../share/trading { day_of }
import ./chasing
import ./main { play }
import ./review
import ./testing/accounts { id_of, invited }
import ./testing/requests {
  as_it_is, change_branch, london, read_sheet, saved_details, set_up_area,
}
import ./testing/scenes { Scene, accepted, december, new_year, november, the_two_months }
import ./testing/screens { bridge_amounts, headline, table_rows }

// ## A return that the dates leave out

// Zoe has reopened Birch's December, and then closed Birch on 30 November.
fn closed_too_early() -> Scene {
  var scene = new_year()
  scene.add("Ash", [accepted(1_000), accepted(1_000)])
  scene.add("Birch", [accepted(5_000), accepted(5_000)])
  (zoe, birch) = (scene.zoe, scene.id("Birch"))
  zoe.send(Server.review.send_back(as_it_is(zoe, birch, december), "It had closed."))
  change_branch(zoe, birch, branch => branch.closed = day_of("2026-11-30"))
  scene
}

test "a return outside its branch's dates is listed, and can be read with its history"
    with scenarios, test_tabs {
  play(() => {
    scene = closed_too_early()
    for reader in [scene.ann, scene.zoe] {
      tab = reader.open_tab("/branches/{scene.id("Birch")}")
      expect table_rows(tab) == [
        "December 2026 Outside trading dates £5,000.00 25 £200.00",
        "November 2026 Accepted £5,000.00 25 £200.00",
      ]
      expect tab.texts(css(".sales-chart .value")) == ["£5K"]
      tab.click("December 2026")
      expect tab.texts(css("h1 .badge")) == ["Outside trading dates"]
      expect tab.texts(css(".figures dd")) == ["£5,000.00", "25", "£200.00"]
      expect tab.texts(css(".history p")) == [
        "zoe reopened it: It had closed.",
        "Admin accepted it",
        "ann handed in £5,000.00 for 25 days",
      ]
      expect tab.count(css("main input, main button, .benchmarks")) == 0
    }
  })
}

test "beyond its branch's own pages, that month is just not trading" with scenarios, test_tabs {
  play(() => {
    scene = closed_too_early()
    tab = scene.zoe.open_tab("/branches/{scene.id("Birch")}")
    expect tab.texts(css("tbody .badge")) == ["Outside trading dates", "Accepted"]
    tab.click("December 2026")
    expect tab.texts(css("h1 .badge")) == ["Outside trading dates"]
    expect tab.has_text(css(".alert"), "The branch's trading dates leave this month out")
    tab.visit("/branches")
    expect tab.name_of(css("tbody tr:nth-child(2) .mark:nth-child(2)")) == "Dec 2026: Not trading"
    tab.visit(the_two_months)
    expect table_rows(tab)[1..] == ["Birch Closures £5,000.00 25 days Not trading −£5,000.00 — —"]
  })
}

test "a return before the branch's first day is in no chart or swing, and hides with the first month"
    with scenarios, test_tabs {
  play(() => {
    scene = new_year(["Ash"], "2026-10")
    scene.hand_in("Ash", november, 1_000)
    scene.send_back("Ash", november)
    scene.file("Ash", december, 9_000)
    change_branch(scene.zoe, scene.id("Ash"), branch => branch.opened = day_of("2026-12-01"))
    tab = scene.ann.open_tab("/")
    expect table_rows(tab)[1..] == ["November 2026 Outside trading dates £1,000.00 25 £40.00"]
    expect tab.texts(css(".sales-chart .value")) == ["£9K"]
    expect scene.sheet("Ash", december).benchmarks.is_empty()

    _ = set_up_area(london(december))
    tab.reload()
    expect table_rows(tab) == ["December 2026 Accepted £9,000.00 25 £360.00"]
    expect scene.sheet("Ash", november) fails e and e.message.contains("only collected from")
  })
}

test "nobody hands it in or decides on it, and another branch's manager can't open it"
    with scenarios {
  play(() => {
    (scene, (bo, bo_id)) = (closed_too_early(), invited("bo"))
    birch = scene.id("Birch")
    change_branch(scene.admin, scene.id("Ash"), branch => branch.manager_ids.push(bo_id))
    expect read_sheet(bo, birch, december) fails e and e.kind is :not_found
    seen = as_it_is(scene.zoe, birch, december)
    expect scene.zoe.send(Server.review.accept(seen)) fails e and e.kind is :forbidden
    expect scene.zoe.send(Server.review.send_back(seen, "Again.")) fails e and e.kind is :forbidden
    expect scene.hand_in("Birch", december, 5_000) fails e
      and e.message == "Birch wasn't trading in December 2026."
  })
}

test "it counts nowhere and isn't owed, until the dates cover it again" with scenarios, test_tabs {
  play(() => {
    scene = closed_too_early()
    (office, shop) =
      (scene.zoe.open_tab(the_two_months), scene.ann.open_tab("/branches/{scene.id("Birch")}"))
    expect headline(office)[5..]
      == ["£6,000.00", "2 of 2 branches accepted", "£1,000.00", "1 of 1 branch accepted"]
    expect bridge_amounts(office)[1..6] == ["£0.00", "—", "−£5,000.00", "—", "—"]
    expect scene.zoe.send(Server.chasing.list()).branches.is_empty()
    expect shop.is_visible("You're up to date. There's nothing to hand in.")

    change_branch(scene.zoe, scene.id("Birch"), branch => branch.closed = none)
    shop.reload()
    expect table_rows(shop)[0] == "December 2026 Sent back £5,000.00 25 £200.00"
    expect shop.texts(css(".to-hand-in b")) == ["December 2026"]
    office.reload()
    expect bridge_amounts(office)[1..6] == ["£0.00", "—", "—", "—", "−£5,000.00"]
    office.visit("/chase")
    expect office.texts(css(".ranking h3")) == ["Birch"]
  })
}

// ## One's own branch

const own_dates =
  "You manage this branch and it has returns, so another area manager must change its dates."

test "an area manager can't take their own branch's fall out of like for like"
    with scenarios, test_tabs {
  play(() => {
    scene = new_year(["Ash", "Birch"])
    (zoe, ash) = (scene.zoe, scene.id("Ash"))
    change_branch(scene.admin, ash, branch => branch.manager_ids.push(scene.zoe_id))
    scene.file("Ash", november, 1_000)
    scene.file("Ash", december, 700)
    scene.file("Birch", november, 2_000)
    scene.file("Birch", december, 2_100)

    tab = zoe.open_tab("/branches/{ash}")
    tab.click("Edit branch")
    tab.type("Branch name", "Alder")
    tab.type("First day of trading", "2026-11-02")
    tab.click("Save")
    expect tab.is_visible(own_dates)
    expect change_branch(zoe, ash, branch => branch.closed = day_of("2026-12-30")) fails e
      and e.message == own_dates
    expect change_branch(zoe, ash, branch => {
      branch.opened = day_of("2026-11-02")
      _ = branch.manager_ids.pop()
    }) fails e and e.message == own_dates

    sheet = scene.sheet("Ash", december)
    expect sheet.branch_name == "Ash" and sheet.is_standing_in
    comparison = zoe.open_tab(the_two_months)
    expect headline(comparison)[0] == "−6.7%" and bridge_amounts(comparison)[1] == "−£200.00"

    tab.type("First day of trading", "2019-04-01")
    tab.click("Save")
    expect tab.texts(css("h1")) == ["Alder"]
    change_branch(scene.admin, ash, branch => branch.opened = day_of("2026-11-02"))
    comparison.reload()
    expect headline(comparison)[0] == "+5.0%"
    expect bridge_amounts(comparison)[1..3] == ["+£100.00", "−£300.00"]
  })
}

test "an admin changes their own branch's dates only until it has any return" with scenarios {
  play(() => {
    scene = new_year(["Fir"])
    (admin, fir) = (scene.admin, scene.id("Fir"))
    change_branch(admin, fir, branch => branch.manager_ids.push(id_of(admin, "admin")))
    change_branch(admin, fir, branch => branch.opened = day_of("2020-01-01"))
    scene.hand_in("Fir", november, 1_000)
    for step in 0..3 {
      if step == 1 { scene.send_back("Fir", november) }
      if step == 2 { _ = set_up_area(london(december)) }
      expect change_branch(admin, fir, branch => branch.opened = day_of("2021-01-01")) fails e
        and e.message == own_dates
    }

    change_branch(scene.zoe, fir, branch => branch.opened = day_of("2021-01-01"))
  })
}

test "a save that first puts one on a branch may change its dates, and the next may not"
    with scenarios {
  play(() => {
    var scene = new_year()
    scene.add("Ash", [accepted(1_000)])
    (zoe, ash) = (scene.zoe, scene.id("Ash"))
    change_branch(zoe, ash, branch => {
      branch.manager_ids.push(scene.zoe_id)
      branch.opened = day_of("2020-01-01")
    })

    expect change_branch(zoe, ash, branch => branch.opened = day_of("2021-01-01")) fails e
      and e.message == own_dates
    saved = saved_details(zoe, ash)
    expect saved.opened == day_of("2020-01-01") and saved.manager_ids.has(scene.zoe_id)
  })
}
