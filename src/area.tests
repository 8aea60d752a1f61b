import test_tabs
import server/scenarios
import ../share/trading { day_of, month_of }
import ./main { play }
import ./testing/accounts { invited, signed_in }
import ./testing/requests { london, saving_area, set_up_area, settings_of }

test "an area manager sets the area up, and can change it later" with scenarios, test_tabs {
  play(() => {
    admin = signed_in("admin")
    tab = admin.open_tab("/settings")
    tab.type("First month to collect", "December 2026")
    tab.type("Currency", "GBP")
    tab.type("Time zone", "lond")
    tab.click("Europe/London")
    tab.click("Save")
    expect admin.send(Server.area.settings()) == settings_of(london())

    tab.visit("/settings")
    tab.type("First month to collect", "March 2027")
    tab.type("Currency", "pounds")
    tab.click("Save")
    expect tab.is_visible("Enter three capital letters, such as GBP.")
    tab.type("Currency", "GBP")
    tab.click("Save")
    expect admin.send(Server.area.settings()) == settings_of(london("2027-03"))
  })
}

test "the financial year starts in January until an area manager changes it"
    with scenarios, test_tabs {
  play(() => {
    (admin, from_april) = (set_up_area(), Area { ..london(), year_start: 4 })
    expect invited("ann").0.send(saving_area(from_april, was: london())) fails e
      and e.kind is :forbidden

    tab = admin.open_tab("/settings")
    expect tab.value("Financial year starts in") == "1"
    tab.type("Financial year starts in", "April")
    tab.click("Save")
    expect admin.send(Server.area.settings())?.year_start == 4
  })
}

test "bad settings are refused, and so is a branch manager" with scenarios {
  play(() => {
    for bad in [
      london("1999-12"),
      london("2027-04"),
      Area { ..london(), time_zone: "Mars/Olympus" },
    ] {
      expect set_up_area(bad) fails e and e.kind is :invalid
    }

    saving = Server.area.save(Edit.of(none, some(settings_of(london()))))
    expect invited("ann").0.send(saving) fails e and e.kind is :forbidden
  })
}

test "the longest search for a time zone doesn't tie the server up" with scenarios {
  play(() => {
    admin = signed_in("admin")
    for _ in 0..20 {
      expect admin.send(Server.area.time_zones("é ".repeat(300_000))).is_empty()
    }

    expect admin.send(Server.area.time_zones("SÃO paulo")) == ["America/Sao_Paulo"]
  })
}

test "a month ends at midnight in the area's own time zone" {
  midnight_in_london = day_of("2027-03-01").start_of_day()
  expect london().last_month(midnight_in_london - 1s) == month_of("2027-01")
  expect london().last_month(midnight_in_london) == month_of("2027-02")
  denver = Area { ..london(), time_zone: "America/Denver" }
  expect denver.last_month(midnight_in_london + 6h) == month_of("2027-01")
  expect denver.last_month(midnight_in_london + 7h) == month_of("2027-02")
}

test "nothing is due until the first month has ended" {
  now = day_of("2027-03-01").start_of_day()
  expect london("2027-03").months_due(now).is_empty()
  expect london("2027-02").months_due(now) == [month_of("2027-02")]
}
