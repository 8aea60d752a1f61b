// Scenes in which a return is set beside earlier months, and may be marked "Large swing".
import test_tabs { BrowserTab, css }
import server/scenarios
import ./comparison { headline }
import ./main { play }
import ./new_year { december, new_year, november }
import ./returns { entry_of }

fn benchmarks(tab: BrowserTab) -> List<Text> { tab.texts(css(".benchmarks li")) }

test "a slip is marked after a waiting month, and after one with no sales"
    with scenarios, test_tabs {
  play(() => {
    scene = new_year(["Birch", "Elm"])
    scene.hand_in("Birch", november, 2_000)
    scene.hand_in("Birch", december, 210_000)
    scene.file("Elm", november, 0)
    scene.hand_in("Elm", december, 500_000)
    tab = scene.zoe.open_tab("/review")
    expect tab.texts(css("article:has(.warning) .figures > :first-child dd"))
      == ["£210,000.00", "£500,000.00"]
    expect benchmarks(tab) == [
      "Nov 2026: £80.00 a day (waiting for review), so this is +10,400.0% Large swing",
      "Nov 2026: £0.00 a day Large swing",
    ]
    tab.click("Accept all")
    expect tab.is_visible("3 returns will be accepted. 2 are marked “Large swing”.")
    tab.click("Cancel")

    // The waiting figures count nowhere else.
    tab.visit("/compare?base=2026-11&month=2026-12")
    expect headline(tab)[2..4] == ["£0.00", "1 of 2 branches accepted"]

    scene.send_back("Birch", november)
    tab.visit("/review")
    expect benchmarks(tab)[0] == "Nov 2026: no accepted return"
    expect tab.texts(css("article:has(.warning) h2")) == ["Elm"]
    tab.visit("/chase")
    expect tab.texts(css(".ranking h3")) == ["Birch"]
    expect tab.is_visible("Size unknown")
  })
}

test "the form marks more than 30% over a waiting month as it's typed" with scenarios, test_tabs {
  play(() => {
    scene = new_year(["Ash"])
    scene.hand_in("Ash", november, 1_000)
    tab = scene.ann.open_tab("/branches/{scene.id("Ash")}/{december}")
    tab.type("Days open", "25")
    tab.type("Sales (GBP)", "1300")
    expect benchmarks(tab) == ["Nov 2026: £40.00 a day (waiting for review), so this is +30.0%"]
    tab.type("Sales (GBP)", "1301")
    expect benchmarks(tab)
      == ["Nov 2026: £40.00 a day (waiting for review), so this is +30.1% Large swing"]
  })
}

test "nothing after nothing isn't marked, and nor is anything after a shut month"
    with scenarios, test_tabs {
  play(() => {
    scene = new_year(["Ash", "Birch"])
    scene.hand_in("Ash", november, 0)
    scene.hand_in("Ash", december, 0)
    scene.hand_in_entry("Birch", november, entry_of(0, 0))
    scene.hand_in("Birch", december, 1_000)
    expect benchmarks(scene.zoe.open_tab("/review")) == [
      "Nov 2026: £0.00 a day (waiting for review)",
      "Nov 2026: shut all month (waiting for review)",
    ]
  })
}

test "a waiting month from a year before is enough for a mark" with scenarios, test_tabs {
  play(() => {
    scene = new_year(["Ash"], "2025-12")
    scene.hand_in("Ash", "2025-12", 1_000)
    scene.hand_in("Ash", december, 2_000)
    expect benchmarks(scene.zoe.open_tab("/review")) == [
      "Nov 2026: no accepted return",
      "Dec 2025: £40.00 a day (waiting for review), so this is +100.0% Large swing",
    ]
  })
}
