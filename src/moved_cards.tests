// Scenes in which the list to review changes while an area manager is about to press a button.
import test_tabs { BoundingBox, BrowserTab, css }
import server/scenarios { wait }
import ./main { play }
import ./testing/requests { change_branch, london, set_up_area }
import ./testing/scenes { Scene, accepted, december, new_year, november, waiting }

// Birch and Cedar are waiting for December, and Ash has yet to hand it in.
fn two_waiting() -> Scene {
  var scene = new_year()
  scene.add("Ash", [accepted(1_000)])
  for name in ["Birch", "Cedar"] { scene.add(name, [accepted(1_000), waiting(1_100)]) }
  scene
}

// Moves the mouse to a place in the window, whatever is there.
fn point_to(tab: BrowserTab, x: F64, y: F64) {
  shell = tab.bounding_box(css(".shell"))
  tab.point_at(css(".shell"), x - shell.x, y - shell.y)
}

fn click_at(tab: BrowserTab, place: BoundingBox) {
  point_to(tab, place.x + place.width / 2.0, place.y + place.height / 2.0)
  tab.pointer_down()
  tab.pointer_up()
}

// Zoe's mouse sets off for Birch's Accept as `meanwhile` happens, and clicks where that was.
fn aim_at_birch(scene: Scene, delay: Duration, meanwhile: fn()) -> BrowserTab {
  tab = scene.zoe.open_tab("/review")
  place = tab.bounding_box("Accept Birch, December 2026")
  point_to(tab, place.x + 100.0, place.y - 100.0)
  meanwhile()
  wait(delay)
  click_at(tab, place)
  tab
}

fn is_untouched(scene: Scene, name: Str) -> Bool {
  sheet = scene.sheet(name, december)
  sheet.standing == :missing(:waiting) and sheet.history.size == 1
}

fn says_it_moved(tab: BrowserTab, name: Str) -> Bool {
  tab.has_text(css("body"), "Someone else's change has just moved {name}, December 2026")
}

test "a return that arrives in another's place isn't accepted" with scenarios, test_tabs {
  set_time_limit(2m)
  play(() => {
    scene = two_waiting()
    tab = aim_at_birch(scene, each(0.3s, 1s, 1.5s), () => scene.hand_in("Ash", december, 110_000))
    expect is_untouched(scene, "Ash") and is_untouched(scene, "Birch")
    expect says_it_moved(tab, "Ash")

    wait(2s)
    tab.click("Send back Ash, December 2026")
    tab.type("What should the branch check?", "Two zeros too many.")
    tab.click("Send it back")
    expect scene.sheet("Ash", december).standing == :missing(:sent_back)
  })
}

test "the next return isn't accepted in place of one that a colleague has just taken"
    with scenarios, test_tabs {
  set_time_limit(2m)
  play(() => {
    scene = two_waiting()
    tab = aim_at_birch(scene, each(0.3s, 1s, 1.5s), () => scene.accept("Birch", december))
    expect is_untouched(scene, "Cedar")
    expect says_it_moved(tab, "Cedar")
  })
}

test "a return that has just arrived can be accepted at once from its own page"
    with scenarios, test_tabs {
  play(() => {
    scene = two_waiting()
    tab = scene.zoe.open_tab("/review")
    scene.hand_in("Ash", december, 1_100)
    wait(1s)
    tab.click("Ash")
    tab.click("Accept Ash, December 2026")
    expect scene.sheet("Ash", december).standing is :accepted(_)
  })
}

test "a dialog that's already open isn't stopped when its card moves" with scenarios, test_tabs {
  play(() => {
    var scene = new_year(["Ash"])
    scene.add("Birch", [none, waiting(1_100)])
    tab = scene.zoe.open_tab("/review")
    tab.click("Send back Birch, December 2026")
    tab.type("What should the branch check?", "Refunds.")
    scene.hand_in("Ash", december, 1_100)
    wait(1s)
    expect tab.texts(css("hgroup h2")) == ["Ash", "Birch"]
    tab.click("Send it back")
    birch = scene.sheet("Birch", december)
    expect birch.standing == :missing(:sent_back)
    expect birch.history[1].action == :sent_back("Refunds.")
    expect is_untouched(scene, "Ash")
  })
}

test "a return that arrives on an empty list is stopped, even just after Back"
    with scenarios, test_tabs {
  play(() => {
    scene = new_year(["Ash"])
    (tab, is_away) = (scene.zoe.open_tab("/review"), each(false, true))
    if is_away { tab.click("People") }
    scene.hand_in("Ash", december, 1_100)
    if is_away { tab.back() }
    wait(1s)
    tab.click("Accept Ash, December 2026")
    expect is_untouched(scene, "Ash") and says_it_moved(tab, "Ash")
  })
}

test "nothing is stopped on coming back from deciding on a return's own page"
    with scenarios, test_tabs {
  play(() => {
    scene = two_waiting()
    tab = scene.zoe.open_tab("/review")
    tab.click("Birch")
    tab.click("Accept Birch, December 2026")
    if each(false, true) { tab.back() } else { tab.click(css("nav a[href='/review']")) }
    tab.click("Accept Cedar, December 2026")
    expect tab.is_visible("Nothing is waiting for you.")
  })
}

test "one's own decision stops nothing if it's saved after a return to the list"
    with scenarios, test_tabs {
  play(() => {
    scene = two_waiting()
    tab = scene.zoe.open_tab("/review")
    tab.click("Birch")
    tab.set_network(:late_request(3s), only: "/_calls/review/accept")
    tab.click("Accept Birch, December 2026")
    tab.back()
    wait(4s)
    tab.set_network(:ok)
    tab.click("Accept Cedar, December 2026")
    expect tab.is_visible("Nothing is waiting for you.")
  })
}

test "one return after another is accepted, a second apart" with scenarios, test_tabs {
  play(() => {
    scene = two_waiting()
    tab = scene.zoe.open_tab("/review")
    place = tab.bounding_box("Accept Birch, December 2026")
    click_at(tab, place)
    wait(1s)
    click_at(tab, place)
    expect tab.is_visible("Nothing is waiting for you.")
  })
}

// ## Any change, on any screen

type Change =
  | last_arrives
  | first_arrives
  | corrected
  | long_note_added
  | branch_renamed
  | earlier_month_shown
  | zoe_made_manager
  | zoe_taken_off
  | last_accepted
  | first_sent_back

fn make(scene: Scene, change: Change) {
  match change {
    :last_arrives => scene.hand_in("Gum", december, 1_100)
    :first_arrives => scene.hand_in("Ash", december, 1_100)
    :corrected => scene.hand_in("Birch", december, 1_200)
    :long_note_added => scene.hand_in("Damson", december, 900, 20, note: "Snow. ".repeat(80))
    :branch_renamed => change_branch(scene.admin, scene.id("Cedar"), it => it.name = "Eucalyptus")
    :earlier_month_shown => _ = set_up_area(london(november))
    :zoe_made_manager => {
      change_branch(scene.admin, scene.id("Elm"), it => it.manager_ids.push(scene.zoe_id))
    }
    :zoe_taken_off => change_branch(scene.admin, scene.id("Elm"), it => _ = it.manager_ids.pop())
    :last_accepted => scene.accept("Gum", december)
    :first_sent_back => scene.send_back("Ash", december)
  }
}

// Where each card's buttons are, by its branch's name.
fn buttons_of(tab: BrowserTab) -> Map<Text, List<BoundingBox>> {
  var places = Map<Text, List<BoundingBox>>()
  for i, name in tab.texts(css("hgroup h2")) {
    places[name] = tab.bounding_boxes(css("article:nth-child({i + 1}) button"))
  }

  places
}

fn are_alike(one: [BoundingBox], other: [BoundingBox]) -> Bool {
  one.size == other.size and (one[0].x - other[0].x).abs() + (one[0].y - other[0].y).abs() < 1.0
}

// Presses "Send back" on every card, and "Accept" on each one that isn't where it was. Just those
// must be stopped.
fn press_each_card(tab: BrowserTab, before: Map<Text, List<BoundingBox>>, press: fn(Str)) {
  for name, places in buttons_of(tab) {
    press("Send back {name}, December 2026")
    if before.get(name) is some(earlier) and are_alike(earlier, places) {
      tab.press("escape")
      expect not says_it_moved(tab, name)
      continue
    }

    expect says_it_moved(tab, name) and not tab.is_visible("Send it back")
    if places.size == 2 {
      press("Accept {name}, December 2026")
      expect says_it_moved(tab, name) and tab.texts(css("hgroup h2")).has(name)
    }
  }
}

test "a press is stopped on just the cards that someone else's change has moved"
    with scenarios, test_tabs {
  set_time_limit(5m)
  play(() => {
    scene = new_year(["Ash", "Birch", "Cedar", "Damson", "Elm", "Fir", "Gum"], december)
    for name in ["Birch", "Cedar", "Damson", "Elm", "Fir"] { scene.hand_in(name, december, 1_100) }
    (tab, is_phone, scroll) = (scene.zoe.open_tab("/review"), each(false, true), each(-9e3, 9e3))
    if is_phone { tab.resize(390, 800) }
    for change in Change.all {
      tab.scroll_by(css("main"), 0.0, scroll)
      wait(3s)
      before = buttons_of(tab)
      make(scene, change)
      wait(1.5s)
      press_each_card(tab, before, it => if is_phone { tab.tap(it) } else { tab.click(it) })
    }
  })
}

test "a change is still someone else's if it comes with the answer to one's own decision"
    with scenarios, test_tabs {
  set_time_limit(2m)
  play(() => {
    scene = two_waiting()
    (tab, is_beaten_to_it) = (scene.zoe.open_tab("/review"), each(false, true))
    place = tab.bounding_box("Accept Birch, December 2026")
    tab.set_network(:late_request(3s), only: "/_calls/review/accept")
    click_at(tab, place)
    if is_beaten_to_it {
      scene.accept("Birch", december)
    } else {
      scene.hand_in("Ash", december, 5)
    }

    wait(4s)
    tab.set_network(:ok)
    click_at(tab, place)
    name = if is_beaten_to_it { "Cedar" } else { "Ash" }
    expect is_untouched(scene, name) and says_it_moved(tab, name)
  })
}

test "a card that moves just after Back is stopped too" with scenarios, test_tabs {
  play(() => {
    scene = two_waiting()
    tab = scene.zoe.open_tab("/review")
    place = tab.bounding_box("Accept Birch, December 2026")
    tab.click("People")
    scene.hand_in("Ash", december, 110_000)
    tab.back()
    wait(1s)
    click_at(tab, place)
    expect is_untouched(scene, "Ash") and says_it_moved(tab, "Ash")
  })
}

test "the stop lasts two seconds from the latest move, whatever one decides meanwhile"
    with scenarios, test_tabs {
  play(() => {
    scene = new_year(["Ash", "Birch", "Cedar", "Damson"], december)
    for name in ["Ash", "Damson"] { scene.hand_in(name, december, 1_100) }
    tab = scene.zoe.open_tab("/review")
    scene.hand_in("Cedar", december, 1_100)
    wait(1.5s)
    scene.hand_in("Birch", december, 1_100)
    wait(1s)
    tab.click("Accept Ash, December 2026")
    wait(0.9s)
    tab.click("Accept Cedar, December 2026")
    expect is_untouched(scene, "Cedar") and says_it_moved(tab, "Cedar")
    wait(0.2s)
    tab.click("Accept Cedar, December 2026")
    expect tab.texts(css("hgroup h2")) == ["Birch", "Damson"]
  })
}

test "one's own decisions never stop the next press" with scenarios, test_tabs {
  play(() => {
    scene = new_year(["Ash", "Birch", "Cedar"])
    change_branch(scene.admin, scene.id("Cedar"), it => it.manager_ids.push(scene.zoe_id))
    for name in ["Ash", "Birch", "Cedar"] {
      for month in [november, december] { scene.hand_in(name, month, 1_000) }
    }

    // The first two also change what their branch's December is set beside.
    tab = scene.zoe.open_tab("/review")
    tab.click("Accept Ash, November 2026")
    tab.click("Send back Birch, November 2026")
    tab.type("What should the branch check?", "Refunds.")
    tab.click("Send it back")
    tab.click("Accept Ash, December 2026")
    tab.click("Accept all")
    tab.click("Accept 1 return")
    tab.click("Send back Cedar, December 2026")
    expect tab.is_visible("Send it back") and tab.texts(css("hgroup h2")) == ["Cedar", "Cedar"]
  })
}
