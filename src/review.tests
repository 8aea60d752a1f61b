import tasks
import test_tabs { css }
import server/scenarios { TestClient, becomes_true, power_loss, start, wait }
import ./branches
import ./main { play }
import ./sales_return { Entry }
import ./testing/accounts { invited }
import ./testing/requests {
  as_it_is, change_branch, entry_of, file_return, handing_in, london, long_open, read_sheet,
  set_up_area,
}
import ./testing/scenes { OneBranch, one_branch, one_waiting }

test "an accepted return is locked, even after a power cut, until it's reopened" with scenarios {
  play(() => {
    OneBranch { admin, ann, quay } = one_waiting()
    admin.send(Server.review.accept(as_it_is(admin, quay)))
    power_loss()
    start([])
    changing = handing_in(quay, "2027-02", entry_of(950), was: entry_of(900))
    expect ann.send(changing) fails e and e.message.contains("has been accepted")
    expect read_sheet(ann, quay, "2027-02").standing == :accepted(entry_of(900).figures)

    admin.send(Server.review.send_back(as_it_is(admin, quay), "A till was left out."))
    expect read_sheet(ann, quay, "2027-02").standing == :missing(:sent_back)
    _ = ann.send(changing)
    expect read_sheet(ann, quay, "2027-02").history.map(line => line.action) == [
      :handed_in(entry_of(900)),
      :accepted,
      :reopened("A till was left out."),
      :handed_in(entry_of(950)),
    ]
  })
}

test "a branch manager can't accept, reopen or list returns" with scenarios {
  play(() => {
    OneBranch { admin, ann, quay } = one_waiting()
    expect ann.send(Server.review.waiting()) fails e and e.kind is :forbidden
    expect ann.send(Server.review.accept(as_it_is(ann, quay))) fails e and e.kind is :forbidden
    admin.send(Server.review.accept(as_it_is(admin, quay)))
    expect ann.send(Server.review.send_back(as_it_is(ann, quay), "Oops.")) fails e
      and e.kind is :forbidden
  })
}

test "an area manager who stands in at a branch can't accept or reopen their own figures"
    with scenarios {
  play(() => {
    OneBranch { admin, quay, .. } = one_branch()
    (meg, meg_id) = invited("meg", :area_manager)
    change_branch(admin, quay, branch => branch.manager_ids.push(meg_id))
    _ = meg.send(handing_in(quay, "2027-02", entry_of(900)))
    expect not read_sheet(meg, quay, "2027-02").may_accept
    expect meg.send(Server.review.accept(as_it_is(meg, quay))) fails e
      and e.message.contains("another area manager")
    admin.send(Server.review.accept(as_it_is(admin, quay)))
    expect meg.send(Server.review.send_back(as_it_is(meg, quay), "Oops.")) fails e
      and e.message.contains("another area manager")
  })
}

test "there's nothing to decide on a return that isn't in, or has been sent back" with scenarios {
  play(() => {
    OneBranch { admin, quay, .. } = one_waiting()
    admin.send(Server.review.send_back(as_it_is(admin, quay), "Check it."))
    expect admin.send(Server.review.waiting()).is_empty()
    for (month, reason) in [("2027-01", "hasn't been handed in"), ("2027-02", "been sent back")] {
      seen = as_it_is(admin, quay, month)
      expect admin.send(Server.review.accept(seen)) fails e and e.message.contains(reason)
      expect admin.send(Server.review.send_back(seen, "Again.")) fails e
        and e.message.contains(reason)
    }
  })
}

test "figures that changed after the area manager saw them aren't accepted" with scenarios {
  play(() => {
    OneBranch { admin, ann, quay } = one_waiting()
    seen = as_it_is(admin, quay)
    _ = ann.send(handing_in(quay, "2027-02", entry_of(9_000), was: entry_of(900)))
    expect admin.send(Server.review.accept(seen)) fails e and e.code == "changed_elsewhere"
  })
}

test "a return is handed in at most 20 times in a row, and a decision lets its branch go on"
    with scenarios {
  play(() => {
    OneBranch { admin, ann, quay } = one_branch()
    var was: Entry? = none
    for _ in 0..2 {
      for days in 1..=20 {
        was = ann.send(handing_in(quay, "2027-02", entry_of(900, days), was: was))
      }

      expect ann.send(handing_in(quay, "2027-02", entry_of(5), was: was)) fails e
        and e.message.contains("Ask your area manager to send it back")
      admin.send(Server.review.send_back(as_it_is(admin, quay), "Go on."))
    }

    _ = ann.send(handing_in(quay, "2027-02", entry_of(5), was: was))
    admin.send(Server.review.accept(as_it_is(admin, quay)))
    expect read_sheet(ann, quay, "2027-02").history.size == 44
  })
}

test "accepting races with sending back and correcting, and only takes the figures it saw"
    with scenarios {
  set_time_limit(5m)
  play(() => {
    OneBranch { admin, ann, quay } = one_waiting()
    ((meg, _), seen) = (invited("meg", :area_manager), as_it_is(admin, quay))
    statuses = simulate(only: [], () => tasks.map_index(3, who => match who {
      0 => admin.post_call(Server.review.accept(seen)).status()
      1 => meg.post_call(Server.review.send_back(seen, "Check it.")).status()
      else => ann.post_call(handing_in(quay, "2027-02", entry_of(5), was: entry_of(900))).status()
    }))

    // A correction may also follow a sending back, but nothing can come before or after accepting.
    saved = read_sheet(ann, quay, "2027-02")
    successes = statuses.count(status => status == 200)
    expect statuses.all(status => status < 500)
      and successes >= 1
      and saved.history.size == 1 + successes
    if statuses[0] == 200 {
      expect successes == 1 and saved.standing == :accepted(entry_of(900).figures)
    } else {
      expect saved.standing == :missing(:waiting) and saved.entry == entry_of(5)
    }
  })
}

// ## Through the page

test "a return is sent back, corrected, accepted and reopened" with scenarios, test_tabs {
  play(() => {
    OneBranch { admin, ann, quay } = one_waiting()
    (office, address) = (admin.open_tab("/review"), "/branches/{quay}/2027-02")
    expect office.texts(css("nav .badge")) == ["1"]
    office.click("Send back Quay, February 2027")
    office.type("What should the branch check?", "A zero is missing.")
    office.click("Send it back")
    expect office.is_visible("Nothing is waiting for you.") and office.count(css("nav .badge")) == 0

    shop = ann.open_tab(address)
    expect shop.is_visible("Admin sent this back: A zero is missing.")
    shop.type("Sales (GBP)", "9000")
    shop.click("Hand in again")
    expect becomes_true(15s, () => office.is_visible("Accept Quay, February 2027"))
    wait(2.1s)  // A card that has just arrived takes no press.
    office.click("Accept Quay, February 2027")
    shop.visit(address)
    expect shop.texts(css(".figures dd")) == ["£9,000.00", "20", "£450.00"]
    expect shop.count(css("main input, main button")) == 0

    office.visit(address)
    office.click("Reopen Quay, February 2027")
    office.type("What should the branch check?", "Refunds.")
    office.click("Reopen it")
    expect office.texts(css(".history p")) == [
      "Admin reopened it: Refunds.",
      "Admin accepted it",
      "ann handed in £9,000.00 for 20 days",
      "Admin sent it back: A zero is missing.",
      "ann handed in £900.00 for 20 days",
    ]
  })
}

test "a manager can stand by the figures that were sent back" with scenarios, test_tabs {
  play(() => {
    OneBranch { admin, ann, quay } = one_waiting()
    admin.send(Server.review.send_back(as_it_is(admin, quay), "Is that right?"))
    ann.open_tab("/branches/{quay}/2027-02").click("Hand in again")
    office = admin.open_tab("/review")
    expect office.is_visible("Handed in again")
    office.click("Accept Quay, February 2027")
    expect office.is_visible("Accepted Quay, February 2027.")
  })
}

test "a waiting return is set beside earlier months, by sales per day" with scenarios, test_tabs {
  play(() => {
    OneBranch { admin, ann, quay } = one_waiting()
    _ = set_up_area(london("2026-01"))
    file_return(ann, admin, quay, "2026-02", entry_of(750, 25))
    _ = ann.send(handing_in(quay, "2027-01", entry_of(1_000)))
    tab = admin.open_tab("/review")
    expect tab.texts(css("article:last-child .benchmarks li")) == [
      "Jan 2027: £50.00 a day (waiting for review), so this is −10.0%",
      "Feb 2026: £30.00 a day, so this is +50.0% Large swing",
    ]
    tab.click("Accept Quay, January 2027")
    expect tab.texts(css(".benchmarks li"))[0] == "Jan 2027: £50.00 a day, so this is −10.0%"
  })
}

test "the oldest month is reviewed first, and a large fall is flagged" with scenarios, test_tabs {
  play(() => {
    OneBranch { admin, ann, quay } = one_waiting()
    _ = ann.send(handing_in(quay, "2026-12", entry_of(70)))
    file_return(ann, admin, quay, "2027-01", entry_of(9_000))
    tab = admin.open_tab("/review")
    expect tab.texts(css("article hgroup p"))
      == ["December 2026, from ann", "February 2027, from ann"]
    expect tab.texts(css(".benchmarks li"))
      == ["Jan 2027: £450.00 a day, so this is −90.0% Large swing"]
  })
}

test "Accept is stopped once if the figures change on the screen" with scenarios, test_tabs {
  play(() => {
    OneBranch { admin, ann, quay } = one_waiting()
    tab = admin.open_tab("/review")
    _ = ann.send(handing_in(quay, "2027-02", entry_of(9_000), was: entry_of(900)))
    expect becomes_true(15s, () => tab.is_visible("£9,000.00"))
    tab.click("Accept Quay, February 2027")
    expect tab.has_text(css("body"), "has changed since")
    expect read_sheet(ann, quay, "2027-02").standing == :missing(:waiting)
    tab.click("Accept Quay, February 2027")
    expect tab.is_visible("Nothing is waiting for you.")
  })
}

test "a correction that arrives after acceptance is refused in plain words"
    with scenarios, test_tabs {
  play(() => {
    OneBranch { admin, ann, quay } = one_waiting()
    tab = ann.open_tab("/branches/{quay}/2027-02")
    tab.type("Sales (GBP)", "5")
    tab.set_network(:late_request(2s))
    tab.click("Hand in again")
    admin.send(Server.review.accept(as_it_is(admin, quay)))
    expect becomes_true(15s, () => tab.has_text(css("body"), "has been accepted, so it can't"))
    expect read_sheet(ann, quay, "2027-02").entry == entry_of(900)
  })
}

// ## An area manager's own branch

// Zoe manages Quay with Ann.
data StandingIn { admin: TestClient, ann: TestClient, zoe: TestClient, zoe_id: Text, quay: Text }

fn standing_in(role: Role = :area_manager) -> StandingIn {
  OneBranch { admin, ann, quay } = one_branch()
  _ = set_up_area(london("2026-10"))
  (zoe, zoe_id) = invited("zoe", role)
  change_branch(admin, quay, branch => branch.manager_ids.push(zoe_id))
  StandingIn { admin, ann, zoe, zoe_id, quay }
}

test "nobody accepts or reopens a colleague's return at their own branch" with scenarios {
  play(() => {
    StandingIn { admin, ann, zoe, quay, .. } = standing_in(each(Role.area_manager, Role.admin))
    _ = ann.send(handing_in(quay, "2026-10", entry_of(30_000)))
    expect zoe.send(Server.review.accept(as_it_is(zoe, quay, "2026-10"))) fails e
      and e.kind is :forbidden
    zoe.send(Server.review.send_back(as_it_is(zoe, quay, "2026-10"), "Check it."))

    _ = ann.send(handing_in(quay, "2026-10", entry_of(30_000), was: entry_of(30_000)))
    admin.send(Server.review.accept(as_it_is(admin, quay, "2026-10")))
    reopening = Server.review.send_back(as_it_is(zoe, quay, "2026-10"), "Too low.")
    expect zoe.send(reopening) fails e and e.kind is :forbidden
    admin.send(reopening)

    (bo, bo_id) = invited("bo")
    birch = admin.send(Server.branches.add(long_open("Birch", [bo_id])))
    file_return(bo, zoe, birch, "2026-10", entry_of(900))
  })
}

test "someone who leaves their own branch can accept its returns, except those they handed in"
    with scenarios {
  play(() => {
    StandingIn { ann, zoe, zoe_id, quay, .. } = standing_in()
    _ = zoe.send(handing_in(quay, "2026-11", entry_of(900)))
    _ = ann.send(handing_in(quay, "2026-12", entry_of(900)))
    change_branch(zoe, quay, branch => branch.manager_ids.retain(id => id != zoe_id))
    zoe.send(Server.review.accept(as_it_is(zoe, quay, "2026-12")))
    expect zoe.send(Server.review.accept(as_it_is(zoe, quay, "2026-11"))) fails e
      and e.message == "You handed this in, so ask another area manager."
  })
}

test "at their own branch, the page offers only sending back, and says who must decide"
    with scenarios, test_tabs {
  play(() => {
    StandingIn { admin, ann, zoe, quay, .. } = standing_in()
    _ = ann.send(handing_in(quay, "2026-10", entry_of(30_000)))
    address = "/branches/{quay}/2026-10"
    for tab in [zoe.open_tab("/review"), zoe.open_tab(address)] {
      expect tab.is_visible("Send back Quay, October 2026")
      expect not tab.is_visible("Accept Quay, October 2026")
      expect tab.has_text(css("main"), "another area manager must decide whether to accept it")
    }

    admin.send(Server.review.accept(as_it_is(admin, quay, "2026-10")))
    locked = zoe.open_tab(address)
    expect locked.count(css("main button")) == 0
    expect locked.has_text(css("main"), "another area manager must decide whether to reopen them")
    for other in [ann, admin] {
      expect other.open_tab(address).has_text(css("main"), "Only an area manager can reopen them.")
    }
  })
}
