// Scenes in which an area manager accepts all the waiting returns at once.
import calls { ExportCall, Seen }
import tasks
import test_tabs { BrowserTab, css }
import server/scenarios { anonymous, becomes_true, checkpoint, kill, start, wait }
import ./main { play }
import ./returns { Sheet }
import ./review
import ./sales_return
import ./testing/accounts { invited }
import ./testing/requests { as_it_is, change_branch, entry_of, handing_in, london, set_up_area }
import ./testing/scenes {
  Scene, accepted, area_of, december, new_year, november, sent_back, the_two_months, waiting,
}
import ./testing/screens { bridge_amounts, headline }

const the_four: List<(Text, Text)> = [
  ("Birch", november),
  ("Ash", december),
  ("Birch", december),
  ("Cedar", december),
]

// The returns that are waiting are `the_four`.
fn four_waiting() -> Scene {
  var scene = new_year()
  scene.add("Ash", [accepted(1_000), waiting(1_100)])
  scene.add("Birch", [waiting(2_000), waiting(2_100)])
  scene.add("Cedar", [accepted(3_000), waiting(4_500)])
  scene.add("Damson", [accepted(4_000), sent_back(3_900)])
  scene
}

fn all_sheets(scene: Scene) -> List<Sheet> {
  scene.ids.keys().flat_map(name => [scene.sheet(name, november), scene.sheet(name, december)])
}

// The call for all that's on the list now.
fn accepting_all(scene: Scene) -> ExportCall<Int> {
  listed = scene.zoe.send(Server.review.waiting())
  Server.review.accept_all(Seen.of(listed.map(sheet => sheet.version)))
}

fn correcting_cedar(scene: Scene) -> ExportCall<sales_return.Entry?> {
  handing_in(scene.id("Cedar"), december, entry_of(45_000, 25), was: entry_of(4_500, 25))
}

test "each return gains one line and keeps its figures, and nothing else changes or is mailed"
    with scenarios {
  play(() => {
    scene = four_waiting()
    (before, since) = (all_sheets(scene), checkpoint())
    wait(1h)
    expect scene.zoe.send(accepting_all(scene)) == 4
    for i, sheet in all_sheets(scene) {
      if before[i].standing != :missing(:waiting) {
        expect sheet == before[i]
        continue
      }

      [first, second] = sheet.history else panic("it doesn't have two lines")
      expect sheet.entry == before[i].entry and sheet.standing.figures() == sheet.entry?.figures
      expect [first] == before[i].history
      expect second.name == "zoe" and second.action == :accepted
      expect 1h <= second.at - first.at < 61m
    }

    wait(1h)
    expect since.outgoing_calls("").is_empty()
  })
}

test "a branch manager and a visitor can't accept all" with scenarios {
  play(() => {
    scene = four_waiting()
    before = all_sheets(scene)
    for call in [accepting_all(scene), Server.review.accept_all(Seen.of([]))] {
      expect scene.ann.send(call) fails e and e.kind is :forbidden
      expect anonymous().send(call) fails e and e.kind is :signed_out
    }

    expect all_sheets(scene) == before
  })
}

type Meanwhile = corrected | accepted | sent_back | first_month_moved

test "nothing is accepted if one of the returns has changed, or left the list" with scenarios {
  play(() => {
    scene = four_waiting()
    (call, cedar) = (accepting_all(scene), as_it_is(scene.zoe, scene.id("Cedar"), december))
    match each(Meanwhile.all) {
      :corrected => _ = scene.ann.send(correcting_cedar(scene))
      :accepted => scene.zoe.send(Server.review.accept(cedar))
      :sent_back => scene.zoe.send(Server.review.send_back(cedar, "High."))
      :first_month_moved => _ = set_up_area(london(december))
    }

    expect scene.zoe.send(call) fails e and e.code == "changed_elsewhere"
    _ = set_up_area(london(november))
    for (name, month) in the_four[..3] {
      expect scene.sheet(name, month).standing == :missing(:waiting)
    }
  })
}

test "a return that arrives after the list was shown stays waiting" with scenarios {
  play(() => {
    scene = four_waiting()
    call = accepting_all(scene)
    scene.hand_in("Damson", december, 5, 20)
    expect scene.zoe.send(call) == 4
    expect scene.sheet("Damson", december).standing == :missing(:waiting)
  })
}

test "a list that names a return twice, or one that isn't waiting, is refused whole"
    with scenarios {
  play(() => {
    scene = four_waiting()
    (before, ash) = (all_sheets(scene), scene.sheet("Ash", december).version)
    expect scene.zoe.send(Server.review.accept_all(Seen.of([ash, ash]))) fails e
      and e.code == "changed_elsewhere"
    for other in [scene.sheet("Ash", november), scene.sheet("Damson", december)] {
      expect scene.zoe.send(Server.review.accept_all(Seen.of([ash, other.version]))) fails e
        and e.kind is :forbidden
    }

    expect all_sheets(scene) == before
  })
}

test "accepting all is no way round the rule on one's own branch or figures" with scenarios {
  play(() => {
    scene = four_waiting()
    change_branch(scene.zoe, scene.id("Cedar"), branch => branch.manager_ids.push(scene.zoe_id))
    expect scene.zoe.send(accepting_all(scene)) fails e and e.kind is :forbidden
    _ = scene.zoe.send(correcting_cedar(scene))
    change_branch(scene.zoe, scene.id("Cedar"), branch => _ = branch.manager_ids.pop())
    expect scene.zoe.send(accepting_all(scene)) fails e and e.kind is :forbidden
    expect scene.zoe.send(Server.review.waiting_count()) == 4
  })
}

test "of two who accept all and one who corrects, all at once, just one succeeds" with scenarios {
  set_time_limit(5m)
  play(() => {
    scene = four_waiting()
    ((meg, _), call) = (invited("meg", :area_manager), accepting_all(scene))
    statuses = simulate(only: [], () => tasks.map_index(3, who => match who {
      0 => scene.zoe.post_call(call).status()
      1 => meg.post_call(call).status()
      else => scene.ann.post_call(correcting_cedar(scene)).status()
    }))

    expect statuses.count(status => status == 200) == 1 and statuses.all(status => status < 500)
    sheets = the_four.map(((name, month)) => scene.sheet(name, month))
    if statuses[2] == 200 {
      expect sheets.all(sheet => sheet.standing == :missing(:waiting))
    } else {
      expect sheets.all(sheet => sheet.standing is :accepted(_) and sheet.history.size == 2)
      expect sheets[3].entry == entry_of(4_500, 25)
    }
  })
}

// ## Through the page

fn question(tab: BrowserTab) -> List<Text> { tab.texts(css("dialog h2, dialog p")) }

fn accept_all(tab: BrowserTab, returns: Str) {
  tab.click("Accept all")
  tab.click("Accept {returns}")
}

test "the confirmation counts the returns and the large swings, and cancelling changes nothing"
    with scenarios, test_tabs {
  play(() => {
    scene = four_waiting()
    (before, tab) = (all_sheets(scene), scene.zoe.open_tab("/review"))
    expect tab.texts(css("article:has(.warning) h2")) == ["Cedar"]
    tab.click("Accept all")
    expect question(tab)
      == ["Accept all?", "4 returns will be accepted. 1 is marked “Large swing”."]
    tab.click("Cancel")
    expect tab.count(css("article")) == 4 and all_sheets(scene) == before
    tab.visit(the_two_months)
    expect headline(tab)[4..] == ["—", "0 of 4 branches accepted"]
  })
}

test "the list, its count and an open comparison follow accepting all" with scenarios, test_tabs {
  play(() => {
    scene = four_waiting()
    (comparison, tab) = (scene.zoe.open_tab(the_two_months), scene.zoe.open_tab("/review"))
    expect tab.texts(css("nav .badge")) == ["4"]
    accept_all(tab, "4 returns")
    expect tab.is_visible("Accepted 4 returns.") and tab.is_visible("Nothing is waiting for you.")
    expect not tab.is_visible("Accept all") and tab.count(css("nav .badge")) == 0

    expect becomes_true(15s, () => headline(comparison)[0] == "+28.3%")
    expect headline(comparison)[1].starts_with("+£1,700.00 at 3 branches")
    expect headline(comparison)[5..]
      == ["£10,000.00", "4 of 4 branches accepted", "£7,700.00", "3 of 4 branches accepted"]
    expect comparison.is_visible("December 2026 total so far")
    expect bridge_amounts(comparison)[1..6] == ["+£1,700.00", "—", "—", "—", "−£4,000.00"]
    expect scene.sheet("Damson", december).standing == :missing(:sent_back)
    tab.visit("/chase")
    expect tab.texts(css(".ranking h3")) == ["Damson"]
  })
}

test "after a lost reply and a restart, each return has been accepted just once"
    with scenarios, test_tabs {
  play(() => {
    scene = four_waiting()
    (ash, tab) = (scene.sheet("Ash", november), scene.zoe.open_tab("/review"))
    tab.set_network(:lost_reply(1), only: "/_calls/review/accept_all")
    accept_all(tab, "4 returns")
    expect becomes_true(15s, () => tab.is_visible("Accepted 4 returns."))
    kill()
    start([])
    expect scene.sheet("Ash", november) == ash
    for (name, month) in the_four {
      sheet = scene.sheet(name, month)
      entry = sheet.entry else panic("it was handed in")
      expect sheet.standing == :accepted(entry.figures)
      expect sheet.history.map(line => (line.name, line.action))
        == [("ann", :handed_in(entry)), ("zoe", :accepted)]
      expect scene.ann.send(handing_in(scene.id(name), month, entry_of(5), was: entry)) fails e
        and e.message.contains("has been accepted")
    }
  })
}

test "one of them can be reopened on its own" with scenarios, test_tabs {
  play(() => {
    scene = four_waiting()
    tab = scene.zoe.open_tab("/review")
    accept_all(tab, "4 returns")
    tab.visit("/branches/{scene.id("Cedar")}/{december}")
    tab.click("Reopen Cedar, December 2026")
    tab.type("What should the branch check?", "Refunds.")
    tab.click("Reopen it")
    expect the_four[..3].all(((name, month)) => scene.sheet(name, month).standing is :accepted(_))
    tab.visit(the_two_months)
    expect headline(tab)[0] == "+6.7%"
      and headline(tab)[7..] == ["£3,200.00", "2 of 4 branches accepted"]
    expect tab.is_visible("December 2026 total so far")
    expect bridge_amounts(tab)[1..6] == ["+£200.00", "—", "—", "—", "−£7,000.00"]
  })
}

test "a return from before the first month stays waiting, and alone it gets no Accept all"
    with scenarios, test_tabs {
  play(() => {
    scene = four_waiting()
    _ = set_up_area(london(december))
    tab = scene.zoe.open_tab("/review")
    tab.click("Accept all")
    expect question(tab)[1] == "3 returns will be accepted."
    tab.click("Accept 3 returns")
    expect tab.is_visible("Accepted 3 returns.")

    _ = set_up_area(london(november))
    expect becomes_true(15s, () => tab.is_visible("Accept Birch, November 2026"))
    expect tab.count(css("article")) == 1 and not tab.is_visible("Accept all")
    tab.visit(the_two_months)
    expect headline(tab)[0] == "+40.0%"
    expect bridge_amounts(tab)[1..6] == ["+£1,600.00", "—", "—", "+£2,100.00", "−£4,000.00"]
  })
}

test "deciding on the odd one first doesn't get in the way of accepting the rest"
    with scenarios, test_tabs {
  play(() => {
    scene = four_waiting()
    tab = scene.zoe.open_tab("/review")
    tab.click("Send back Cedar, December 2026")
    tab.type("What should the branch check?", "That's high.")
    tab.click("Send it back")
    wait(1m)
    tab.click("Accept Ash, December 2026")
    wait(1m)
    accept_all(tab, "2 returns")
    expect tab.is_visible("Accepted 2 returns.")
    expect scene.sheet("Cedar", december).standing == :missing(:sent_back)
  })
}

test "Accept all is stopped once if figures change before or during the confirmation"
    with scenarios, test_tabs {
  play(() => {
    scene = four_waiting()
    (tab, is_asking) = (scene.zoe.open_tab("/review"), each(false, true))
    if is_asking { tab.click("Accept all") }
    _ = scene.ann.send(correcting_cedar(scene))
    wait(15s)
    if not is_asking { tab.click("Accept all") }
    tab.click("Accept 4 returns")
    expect tab.has_text(css("body"), "has changed since") and tab.is_visible("£45,000.00")
    expect scene.zoe.send(Server.review.waiting_count()) == 4
    accept_all(tab, "4 returns")
    expect tab.is_visible("Accepted 4 returns.")
  })
}

test "a return that's marked against two earlier months is one large swing"
    with scenarios, test_tabs {
  play(() => {
    scene = four_waiting()
    _ = set_up_area(london("2025-12"))
    for name in ["Ash", "Cedar"] { scene.file(name, "2025-12", 2_000) }
    tab = scene.zoe.open_tab("/review")
    expect tab.count(css("article .warning")) == 3
    tab.click("Accept all")
    expect question(tab)[1] == "4 returns will be accepted. 2 are marked “Large swing”."
  })
}

test "what's accepted is what the confirmation counted, even if a slow save brings more"
    with scenarios, test_tabs {
  play(() => {
    scene = four_waiting()
    tab = scene.zoe.open_tab("/review")
    tab.set_network(:late_request(5s), only: "/_calls/review/accept")
    tab.click("Accept Ash, December 2026")
    tab.click("Accept all")
    wait(each(0s, 4.9s))  // The correction comes before the save, or along with its reply.
    _ = scene.ann.send(correcting_cedar(scene))
    wait(15s)
    tab.set_network(:ok)
    tab.click("Accept 4 returns")
    wait(15s)
    expect tab.has_text(css("body"), "has changed since")
    expect scene.zoe.send(Server.review.waiting_count()) == 3
  })
}

test "an open confirmation goes if someone else accepts all first" with scenarios, test_tabs {
  play(() => {
    scene = four_waiting()
    (tab, (meg, _)) = (scene.zoe.open_tab("/review"), invited("meg", :area_manager))
    tab.click("Accept all")
    expect meg.send(accepting_all(scene)) == 4
    expect becomes_true(15s, () => tab.is_visible("Nothing is waiting for you."))
    expect tab.has_text(css("body"), "This page changed before you could answer")
    expect not tab.is_visible("Accept 4 returns")
  })
}

// ## An area manager's own returns

test "Accept all leaves one's own branch and figures to another area manager"
    with scenarios, test_tabs {
  play(() => {
    scene = four_waiting()
    (zoe, ash, cedar) = (scene.zoe, scene.id("Ash"), scene.id("Cedar"))
    for id in [ash, cedar] {
      change_branch(zoe, id, branch => branch.manager_ids.push(scene.zoe_id))
    }

    _ = zoe.send(handing_in(ash, december, entry_of(1_150, 25), was: entry_of(1_100, 25)))
    change_branch(zoe, ash, branch => _ = branch.manager_ids.pop())
    tab = zoe.open_tab("/review")
    tab.click("Accept all")
    expect question(tab)[1]
      == "2 returns will be accepted. That leaves 2 for another area manager, since you manage the branch or handed in the figures."
    tab.click("Accept 2 returns")
    expect tab.is_visible("Accepted 2 returns.")
    expect tab.texts(css("article h2")) == ["Ash", "Cedar"]
      and tab.texts(css("nav .badge")) == ["2"]
    expect tab.is_disabled("Accept all")
    expect tab.is_visible("Another area manager must decide whether to accept these.")

    accept_all(invited("meg", :area_manager).0.open_tab("/review"), "2 returns")
    expect becomes_true(15s, () => tab.is_visible("Nothing is waiting for you."))
  })
}

// ## A backlog

test "1,200 returns are accepted with one confirmation" with scenarios, test_tabs {
  set_time_limit(5m)
  play(() => {
    var scene = area_of(["2025-10", "2025-11", "2025-12", "2026-10", "2026-11", "2026-12"])
    filings = List.filled(3, waiting(100)) + List.filled(3, waiting(110))
    for number in 0..200 { scene.add("Branch {number}", filings) }

    tab = scene.zoe.open_tab("/review")
    accept_all(tab, "1,200 returns")
    expect tab.is_visible("Accepted 1,200 returns.")
      and tab.is_visible("Nothing is waiting for you.")
    tab.visit("/compare?base=2025-12&month=2026-12&length=3")
    expect headline(tab)[0] == "+10.0%" and bridge_amounts(tab)[1] == "+£6,000.00"
    expect headline(tab)[5..]
      == ["£60,000.00", "600 of 600 returns accepted", "£66,000.00", "600 of 600 returns accepted"]
  })
}
