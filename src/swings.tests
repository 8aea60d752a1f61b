// Scenes in which a return is set beside earlier months, and may be marked "Large swing".
import test_tabs { BrowserTab, css }
import server/scenarios
import ../share/figures { DaysOpen, Sales }
import ./main { play }
import ./sales_return { Status }
import ./testing/scenes { december, new_year, november, the_two_months }
import ./testing/screens { headline }

fn benchmarks(tab: BrowserTab) -> List<Text> { tab.texts(css(".benchmarks li")) }

test "a slip is marked after a waiting month, and after one with no sales"
    with scenarios, test_tabs {
  play(() => {
    scene = new_year(["Birch", "Elm"])
    scene.hand_in("Birch", november, 2_000)
    scene.hand_in("Birch", december, 210_000)
    scene.file("Elm", november, 0)
    scene.hand_in("Elm", december, 500_000)
    tab = scene.zoe.open_tab("/review")
    expect tab.texts(css("article:has(.warning) .figures > :first-child dd"))
      == ["£210,000.00", "£500,000.00"]
    expect benchmarks(tab) == [
      "Nov 2026: £80.00 a day (waiting for review), so this is +10,400.0% Large swing",
      "Nov 2026: £0.00 a day Large swing",
    ]
    tab.click("Accept all")
    expect tab.is_visible("3 returns will be accepted. 2 are marked “Large swing”.")
    tab.click("Cancel")

    // The waiting figures count nowhere else.
    tab.visit(the_two_months)
    expect headline(tab)[2..4] == ["£0.00", "1 of 2 branches accepted"]

    scene.send_back("Birch", november)
    tab.visit("/review")
    expect benchmarks(tab)[0] == "Nov 2026: no accepted return"
    expect tab.texts(css("article:has(.warning) h2")) == ["Elm"]
    tab.visit("/chase")
    expect tab.texts(css(".ranking h3")) == ["Birch"]
    expect tab.is_visible("Size unknown")
  })
}

test "the form marks more than 30% over a waiting month as it's typed" with scenarios, test_tabs {
  play(() => {
    scene = new_year(["Ash"])
    scene.hand_in("Ash", november, 1_000)
    tab = scene.ann.open_tab("/branches/{scene.id("Ash")}/{december}")
    tab.type("Days open", "25")
    tab.type("Sales (GBP)", "1300")
    expect benchmarks(tab) == ["Nov 2026: £40.00 a day (waiting for review), so this is +30.0%"]
    tab.type("Sales (GBP)", "1301")
    expect benchmarks(tab)
      == ["Nov 2026: £40.00 a day (waiting for review), so this is +30.1% Large swing"]
  })
}

test "nothing after nothing isn't marked, and nor is anything after a shut month"
    with scenarios, test_tabs {
  play(() => {
    scene = new_year(["Ash", "Birch"])
    scene.hand_in("Ash", november, 0)
    scene.hand_in("Ash", december, 0)
    scene.hand_in("Birch", november, 0, 0)
    scene.hand_in("Birch", december, 1_000)
    expect benchmarks(scene.zoe.open_tab("/review")) == [
      "Nov 2026: £0.00 a day (waiting for review)",
      "Nov 2026: shut all month (waiting for review)",
    ]
  })
}

test "a waiting month from a year before is enough for a mark" with scenarios, test_tabs {
  play(() => {
    scene = new_year(["Ash"], "2025-12")
    scene.hand_in("Ash", "2025-12", 1_000)
    scene.hand_in("Ash", december, 2_000)
    expect benchmarks(scene.zoe.open_tab("/review")) == [
      "Nov 2026: no accepted return",
      "Dec 2025: £40.00 a day (waiting for review), so this is +100.0% Large swing",
    ]
  })
}

test "the largest rise and the largest fall are marked" with scenarios, test_tabs {
  play(() => {
    scene = new_year(["Ash", "Birch"])
    (least, most) = (Sales(0.01), Sales(999_999_999_999.99))
    for (name, earlier, later) in [("Ash", least, most), ("Birch", most, least)] {
      scene.hand_in(name, november, earlier, 1)
      scene.hand_in(name, december, later, 1)
    }

    expect scene.zoe.open_tab("/review").texts(css("article:has(.warning) h2")) == ["Ash", "Birch"]
  })
}

// ## Every kind of month beside every other

// `pence_a_day` is as the page shows it.
table Takings  | sales: Sales | days_open: DaysOpen | pence_a_day: Int? {
  shut         | 0            | 0                   | none
  nothing      | 0            | 25                  | 0
  next_to_none | 0.10         | 25                  | 0
  a_penny      | 0.25         | 25                  | 1
  just_under   | 699          | 25                  | 2_796
  lowest       | 700          | 25                  | 2_800
  usual        | 1_000        | 25                  | 4_000
  highest      | 520          | 10                  | 5_200
  just_over    | 1_301        | 25                  | 5_204
}

fn deserves_mark(earlier: Takings, status: Status, later: Takings) -> Bool {
  (some(then), some(now)) = (earlier.pence_a_day, later.pence_a_day) else return false
  status is not :sent_back and (now * 100 > then * 130 or now * 100 < then * 70)
}

test "just the returns that deserve it are marked, wherever the mark is shown or counted"
    with scenarios, test_tabs {
  set_time_limit(5m)
  play(() => {
    (month, status) = (each(november, "2025-12"), each(Status.all))
    cases = [Takings.shut, :nothing, :next_to_none, :usual].flat_map(
      earlier => Takings.all.map(later => ("{earlier.name} {later.name}", earlier, later))
    )
    scene = new_year(cases.map(((name, _, _)) => name[..]), "2025-12")
    for (name, earlier, later) in cases {
      scene.hand_in(name, month, earlier.sales, earlier.days_open)
      scene.hand_in(name, december, later.sales, later.days_open)
      if status is :accepted { scene.accept(name, month) }
      if status is :sent_back { scene.send_back(name, month) }
    }

    marked = cases
      .filter(((_, earlier, later)) => deserves_mark(earlier, status, later))
      .map(((name, _, _)) => name)
    (office, shop) = (scene.zoe.open_tab("/review"), scene.ann.open_tab("/"))
    expect office.texts(css("article:has(.warning) h2")) == marked.sorted()
    office.click("Accept all")
    expect office.has_text(css("dialog"), " {marked.size} are marked") == (status is not :sent_back)

    for (name, _, _) in cases {
      for tab in [office, shop] {
        tab.visit("/branches/{scene.id(name)}/{december}")
        expect tab.is_visible("Large swing") == marked.has(name)
      }
    }
  })
}
