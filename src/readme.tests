// Follows the example in README.md through the page, and reads back the figures that it gives.
import test_tabs { BrowserTab, css, open_tab }
import server/scenarios { checkpoint, wait }
import ./main { play }
import ./testing/accounts { mailed_code, sign_in_by_form }
import ./testing/screens { bridge_amounts, headline }

fn set_up(office: BrowserTab) {
  sign_in_by_form(office, "admin", "a-password")
  office.type("First month to collect", "November 2026")
  office.type("Currency", "GBP")
  office.type("Time zone", "London")
  office.click("Europe/London")
  office.click("Save")
}

// Gives Ann's tab.
fn invite_ann(office: BrowserTab) -> BrowserTab {
  since = checkpoint()
  office.click("People")
  office.type("Their name", "Ann")
  office.type("Their email", "ann@example.com")
  office.click("Invite")
  shop = open_tab("/reset#{mailed_code("ann", since)}", browser: "private")
  shop.type("Password", "anns-password")
  shop.click("Set password")
  shop.click("Sign in with it")
  sign_in_by_form(shop, "ann", "anns-password")
  shop
}

fn add_branch(office: BrowserTab, name: Str) {
  office.click("Branches")
  office.click("Add branch")
  office.type("Branch name", name)
  office.type("First day of trading", "2020-01-01")
  office.type("Managers", "Ann")
  office.click("Ann (ann@example.com)")
  office.click("Save")
}

fn hand_in(shop: BrowserTab, name: Str, month: Str, sales: Str) {
  shop.click("Fair Totals")
  shop.click(name)
  shop.click("Fill in {month}")
  shop.type("Sales (GBP)", sales)
  shop.type("Days open", "25")
  shop.click("Hand in")
}

test "the README's example goes from an empty server to its figures" with scenarios, test_tabs {
  set_time_limit(2m)
  play(() => {
    office = open_tab("/")
    set_up(office)
    shop = invite_ann(office)
    for name in ["Ash", "Birch"] { add_branch(office, name) }
    wait(5s)
    hand_in(shop, "Ash", "November 2026", "1000")
    hand_in(shop, "Ash", "December 2026", "1100")
    hand_in(shop, "Birch", "November 2026", "2000")
    office.click(css("nav a[href='/review']"))
    office.click("Accept all")
    office.click("Accept 3 returns")

    office.visit("/compare?base=2026-11&month=2026-12")
    expect headline(office)[..2] == ["+10.0%", "+£100.00 at 1 branch accepted in both months"]
    expect office.texts(css(".stats dt"))[2..]
      == ["November 2026 total", "December 2026 total so far"]
    expect headline(office)[5..]
      == ["£3,000.00", "2 of 2 branches accepted", "£1,100.00", "1 of 2 branches accepted"]
    expect bridge_amounts(office)
      == ["£3,000.00", "+£100.00", "—", "—", "—", "−£2,000.00", "£1,100.00"]
    expect office.texts(css(".bridge b"))[5] == "Missing in Dec 2026"
    expect office.texts(css(".ranking h3, .last-sales b")) == ["Birch", "£2,000.00"]
  })
}
