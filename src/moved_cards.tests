// Scenes in which the list to review changes while an area manager is about to press a button.
import test_tabs { BoundingBox, BrowserTab, css }
import server/scenarios { wait }
import ./main { play }
import ./new_year { NewYear, december, new_year, november }

// Birch and Cedar are waiting for December, and Ash has yet to hand it in.
fn two_waiting() -> NewYear {
  scene = new_year(["Ash", "Birch", "Cedar"])
  for name in ["Ash", "Birch", "Cedar"] { scene.file(name, november, 1_000) }
  for name in ["Birch", "Cedar"] { scene.hand_in(name, december, 1_100) }
  scene
}

// Moves the mouse to a place in the window, whatever is there.
fn point_to(tab: BrowserTab, x: F64, y: F64) {
  shell = tab.bounding_box(css(".shell"))
  tab.point_at(css(".shell"), x - shell.x, y - shell.y)
}

fn click_at(tab: BrowserTab, place: BoundingBox) {
  point_to(tab, place.x + place.width / 2.0, place.y + place.height / 2.0)
  tab.pointer_down()
  tab.pointer_up()
}

// Zoe's mouse sets off for Birch's Accept as `meanwhile` happens, and clicks where that was.
fn aim_at_birch(scene: NewYear, delay: Duration, meanwhile: fn()) -> BrowserTab {
  tab = scene.zoe.open_tab("/review")
  place = tab.bounding_box("Accept Birch, December 2026")
  point_to(tab, place.x + 100.0, place.y - 100.0)
  meanwhile()
  wait(delay)
  click_at(tab, place)
  tab
}

fn is_untouched(scene: NewYear, name: Str) -> Bool {
  sheet = scene.sheet(name, december)
  sheet.standing == :missing(:waiting) and sheet.history.size == 1
}

fn says_it_moved(tab: BrowserTab, name: Str) -> Bool {
  tab.has_text(css("body"), "Someone else's change has just moved {name}, December 2026")
}

test "a return that arrives in another's place isn't accepted" with scenarios, test_tabs {
  set_time_limit(2m)
  play(() => {
    scene = two_waiting()
    tab = aim_at_birch(scene, each(0.3s, 1s, 1.5s), () => scene.hand_in("Ash", december, 110_000))
    expect is_untouched(scene, "Ash") and is_untouched(scene, "Birch")
    expect says_it_moved(tab, "Ash")

    wait(2s)
    tab.click("Send back Ash, December 2026")
    tab.type("What should the branch check?", "Two zeros too many.")
    tab.click("Send it back")
    expect scene.sheet("Ash", december).standing == :missing(:sent_back)
  })
}

test "the next return isn't accepted in place of one that a colleague has just taken"
    with scenarios, test_tabs {
  set_time_limit(2m)
  play(() => {
    scene = two_waiting()
    tab = aim_at_birch(scene, each(0.3s, 1s, 1.5s), () => scene.accept("Birch", december))
    expect is_untouched(scene, "Cedar")
    expect says_it_moved(tab, "Cedar")
  })
}

test "one return after another is accepted, a second apart" with scenarios, test_tabs {
  play(() => {
    scene = two_waiting()
    tab = scene.zoe.open_tab("/review")
    place = tab.bounding_box("Accept Birch, December 2026")
    click_at(tab, place)
    wait(1s)
    click_at(tab, place)
    expect tab.is_visible("Nothing is waiting for you.")
  })
}
