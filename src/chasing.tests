import tasks
import test_tabs { BrowserTab, css }
import server/scenarios { becomes_true, checkpoint, move_clock, set_peer, wait }
import ../share/months
import ../share/trading { day_of }
import ./main { play }
import ./people
import ./review
import ./testing/accounts { id_of, invited, signed_in }
import ./testing/requests {
  as_it_is, change_branch, entry_of, file_return, handing_in, london, read_sheet, set_up_area,
}
import ./testing/scenes {
  OneBranch, accepted, area_of, december, new_year, one_branch, one_waiting, seven_branches,
  waiting,
}
import ./testing/screens { percent_in_style }

// Abbey's December is larger than anything of Wharf's, and was accepted after its February.
test "branches are chased in order of their latest accepted month's sales"
    with scenarios, test_tabs {
  play(() => {
    scene = seven_branches()
    tab = scene.admin.open_tab("/chase")
    expect tab.texts(css(".ranking h3")) == ["Wharf", "Dock"]

    scene.send_back("Abbey", "2027-01")
    expect becomes_true(15s, () => tab.texts(css(".ranking h3")) == ["Wharf", "Abbey", "Dock"])
    expect tab.texts(css(".last-sales b")) == ["£4,000.00", "£2,000.00", "Size unknown"]
    expect tab.texts(css(".last-sales small"))
      == ["Last accepted, Jan 2027", "Last accepted, Feb 2027", "No open month accepted"]
    expect percent_in_style(tab, css("li:nth-child(2) .weight"), "width") == 50

    scene.hand_in("Wharf", "2027-02", 5_000, 20)
    expect becomes_true(15s, () => tab.texts(css(".ranking h3")) == ["Abbey", "Dock"])
    expect scene.ann.send(Server.chasing.list()) fails e and e.kind is :forbidden
  })
}

test "a comparison ranks just those who are missing from its own months" with scenarios, test_tabs {
  play(() => {
    tab = seven_branches().admin.open_tab("/compare")
    expect tab.texts(css(".ranking h3")) == ["Wharf", "Abbey", "Dock"]
    expect tab.texts(css(".gaps a"))
      == ["Feb 2027 sent back", "Jan 2027 awaiting review", "Feb 2027 not handed in"]
    tab.visit("/compare?base=2026-12&month=2027-01")
    expect tab.texts(css(".ranking h3")) == ["Abbey"]
  })
}

test "a comparison names the four largest absentees, and counts the rest"
    with scenarios, test_tabs {
  play(() => {
    _ = seven_branches()
    move_clock(31 * 24h)
    tab = signed_in("admin").open_tab("/compare")
    expect tab.texts(css(".ranking h3")) == ["Wharf", "Abbey", "Quay", "Mill"]
    expect tab.is_visible("The table below has 2 more.")
  })
}

test "a branch owes one more return as each month ends" with scenarios, test_tabs {
  play(() => {
    OneBranch { quay, .. } = one_branch()
    move_clock(31 * 24h)
    (admin, ann) = (signed_in("admin"), signed_in("ann"))
    tab = admin.open_tab("/chase")
    expect tab.texts(css(".gaps a"))
      == ["Mar 2027 not handed in", "Feb 2027 not handed in", "Jan 2027 not handed in", "1 more"]
    for month in ["2026-12", "2027-01", "2027-02", "2027-03"] {
      file_return(ann, admin, quay, month, entry_of(0, 0))
    }

    expect becomes_true(15s, () => tab.is_visible("No branch owes a return."))
  })
}

test "a branch that was shut for a refit is ranked by its last month open"
    with scenarios, test_tabs {
  play(() => {
    var scene = area_of(["2026-10", "2026-11"])
    scene.add("Alder", [none, accepted(0, 0)])
    scene.add("Gorse", [none, accepted(0, 3)])
    scene.add("Fir", [none, accepted(50, 2)])
    scene.add("Elm", [accepted(10_000, 26), accepted(0, 0)])
    for address in ["/chase", "/compare?base=2026-11&month=2026-12"] {
      tab = scene.admin.open_tab(address)
      expect tab.texts(css(".ranking h3")) == ["Elm", "Fir", "Gorse", "Alder"]
      expect tab.texts(css(".last-sales b")) == ["£10,000.00", "£50.00", "£0.00", "Size unknown"]
      expect tab.texts(css(".last-sales small")) == [
        "Last accepted, Oct 2026",
        "Last accepted, Nov 2026",
        "Last accepted, Nov 2026",
        "No open month accepted",
      ]
    }
  })
}

// The text and the address of each badge for a missing return.
fn gap_links(tab: BrowserTab) -> List<(Text, Text?)> {
  tab.texts(css(".gaps a")).map(text => (text, tab.attribute(css(".gaps a", text: text), "href")))
}

test "a badge links to its return, or to the branch if it stands for several"
    with scenarios, test_tabs {
  play(() => {
    scene = new_year(["Ash"], "2026-07")
    scene.hand_in("Ash", "2026-10", 1_000)
    scene.send_back("Ash", "2026-10")
    (tab, ash) = (scene.zoe.open_tab("/chase"), "/branches/{scene.id("Ash")}")
    expect gap_links(tab) == [
      ("Dec 2026 not handed in", "{ash}/2026-12"),
      ("Nov 2026 not handed in", "{ash}/2026-11"),
      ("Oct 2026 sent back", "{ash}/2026-10"),
      ("3 more", ash),
    ]

    tab.visit("/compare?base=2026-09&month=2026-12&length=3")
    expect gap_links(tab) == [
      ("Nov to Dec 2026 not handed in", ash),
      ("Jul to Sep 2026 not handed in", ash),
      ("Oct 2026 sent back", "{ash}/2026-10"),
    ]
    expect tab.attribute(css(".by-branch a", text: "Sent back"), "href") == "{ash}/2026-10"
    expect tab.count(css(".by-branch a.badge-link[href='{ash}']")) == 2
  })
}

// ## Reminders

test "a reminder names the months that are owed, and no figures" with scenarios, test_tabs {
  play(() => {
    OneBranch { admin, quay, .. } = one_waiting()
    (tab, since) = (admin.open_tab("/chase"), checkpoint())
    tab.set_network(each(:ok, :lost_reply(1)))
    tab.click("Remind Quay")
    wait(5m)
    expect tab.has_text(css(".reminder small"), "minutes ago")
    [sent] =
      since.outgoing_calls("MAIL ann@example.com") else panic("there should be just one mail")
    expect sent.body.lines().filter(line => not line.is_blank()) == [
      "Admin is still waiting for the sales of Quay for:",
      "December 2026",
      "January 2027",
      "You can hand them in at https://app.example/branches/{quay}",
    ]
  })
}

test "two area managers who remind a branch at once send one mail, until 12 hours later"
    with scenarios {
  play(() => {
    OneBranch { admin, quay, .. } = one_branch()
    senders = [copy admin, invited("meg", :area_manager).0]
    (reminding, since) = (Server.chasing.remind(quay), checkpoint())
    replies = tasks.map_index(2, i => senders[i].post_call(reminding))
    expect replies.count(reply => reply.contains("already been reminded")) == 1
    wait(11h + 59m)
    expect admin.send(reminding) fails e and e.kind is :invalid
    expect since.outgoing_calls("MAIL ann@example.com").size == 1
    wait(2m)
    admin.send(reminding)
  })
}

test "a reminder is refused if nothing is owed, or there's nobody to tell" with scenarios {
  play(() => {
    scene = seven_branches()
    (admin, abbey, wharf) = (scene.admin, scene.id("Abbey"), scene.id("Wharf"))
    expect scene.ann.send(Server.chasing.remind(wharf)) fails e and e.kind is :forbidden
    expect admin.send(Server.chasing.remind(abbey)) fails e
      and e.message == "Abbey has handed everything in."
    admin.send(Server.people.set_disabled(scene.ann_id, true))
    expect admin.send(Server.chasing.remind(wharf)) fails e
      and e.message == "Wharf has no manager who can sign in."
  })
}

test "a branch with no manager can't be reminded, until one is invited" with scenarios, test_tabs {
  play(() => {
    scene = new_year(["Ash"])
    (zoe, ash) = (scene.zoe, scene.id("Ash"))
    change_branch(zoe, ash, branch => branch.manager_ids.clear())
    tab = zoe.open_tab("/branches")
    expect tab.is_visible("No manager")
    tab.visit("/chase")
    expect tab.is_visible("It has no manager to hand anything in.")
    expect tab.is_disabled("Remind Ash")

    zoe.send(Server.people.invite("bo", "bo@example.com", :branch_manager))
    change_branch(zoe, ash, branch => branch.manager_ids.push(id_of(zoe, "bo")))
    wait(1m)  // The invitation goes out first.
    since = checkpoint()
    tab.click("Remind Ash")
    wait(5m)
    [sent] = since.outgoing_calls("MAIL") else panic("there should be just one mail")
    expect since.outgoing_calls("MAIL bo@example.com").size == 1
    expect sent.body.contains("for:\n\nNovember 2026\nDecember 2026\n\n")
  })
}

test "a disabled manager is still named, but is only reminded once they're enabled"
    with scenarios, test_tabs {
  play(() => {
    var scene = new_year()
    scene.add("Ash", [none, waiting(1_000)])
    scene.admin.send(Server.people.set_disabled(scene.ann_id, true))
    (tab, since) = (scene.zoe.open_tab("/chase"), checkpoint())
    expect tab.is_visible("Managed by ann")
    tab.click("Remind Ash")
    expect tab.has_text(css("body"), "Ash has no manager who can sign in.")

    scene.admin.send(Server.people.set_disabled(scene.ann_id, false))
    expect scene.ann.send(Server.account.me()) fails e and e.kind is :signed_out
    expect read_sheet(signed_in("ann"), scene.id("Ash"), december).entry == entry_of(1_000, 25)
    tab.click("Remind Ash")
    wait(5m)
    expect since.outgoing_calls("MAIL").size == 1
    expect since.outgoing_calls("MAIL ann@example.com").size == 1
  })
}

test "a reminder that's held up goes to each manager who is still there, and no other"
    with scenarios {
  play(() => {
    OneBranch { admin, quay, .. } = one_branch()
    (bo_id, cy_id, di_id) = (invited("bo").1, invited("cy").1, invited("di").1)
    change_branch(admin, quay, branch => branch.manager_ids.extend([bo_id, cy_id, di_id]))
    set_peer("smtp", :down)
    since = checkpoint()
    admin.send(Server.chasing.remind(quay))
    wait(1m)

    change_branch(admin, quay, branch => branch.manager_ids.retain(id => id != cy_id))
    admin.send(Server.people.set_disabled(di_id, true))
    set_peer("smtp", :ok)
    wait(1h)
    expect ["ann", "bo", "cy", "di"].map(
      name => since.outgoing_calls("MAIL {name}@example.com").size
    ) == [1, 1, 0, 0]
  })
}

test "a reminder that's held up isn't sent once everything is in" with scenarios {
  play(() => {
    OneBranch { admin, ann, quay } = one_branch()
    set_peer("smtp", :down)
    since = checkpoint()
    admin.send(Server.chasing.remind(quay))
    for month in ["2026-12", "2027-01", "2027-02"] {
      file_return(ann, admin, quay, month, entry_of(900))
    }

    set_peer("smtp", :ok)
    wait(1h)
    expect since.outgoing_calls("MAIL ann@example.com").is_empty()
  })
}

test "reminders that are held up don't pile up" with scenarios {
  play(() => {
    OneBranch { admin, quay, .. } = one_branch()
    set_peer("smtp", :down)
    since = checkpoint()
    admin.send(Server.chasing.remind(quay))
    wait(13h)
    admin.send(Server.chasing.remind(quay))
    set_peer("smtp", :ok)
    wait(1h)
    expect since.outgoing_calls("MAIL ann@example.com").size == 1
  })
}

// What may happen while a reminder for December and January waits to be sent.
data Meanwhile {
  is_january_handed_in: Bool,
  is_february_sent_back: Bool,
  is_first_month_moved: Bool,
  is_opening_moved: Bool,
  is_reminded_again: Bool,
}

fn Meanwhile.happen(self, scene: OneBranch) {
  OneBranch { admin, ann, quay } = scene
  if @is_reminded_again {
    wait(13h)
    admin.send(Server.chasing.remind(quay))
  }

  if @is_january_handed_in { _ = ann.send(handing_in(quay, "2027-01", entry_of(900))) }
  if @is_february_sent_back {
    admin.send(Server.review.send_back(as_it_is(admin, quay), "No."))
  }

  if @is_first_month_moved { _ = set_up_area(london("2027-01")) }
  if @is_opening_moved {
    change_branch(admin, quay, branch => branch.opened = day_of("2027-01-01"))
  }
}

test "a manager gets one reminder, of what the list to chase says when it's sent" (
  meanwhile: Meanwhile,
) with scenarios {
  set_time_limit(5m)
  play(() => {
    scene = one_waiting()
    set_peer("smtp", :down)
    since = checkpoint()
    scene.admin.send(Server.chasing.remind(scene.quay))
    meanwhile.happen(scene)
    set_peer("smtp", :ok)
    wait(1h)

    mailed = since.outgoing_calls("MAIL ann@example.com")
      .map(sent => Text(sent.body.split_text("\n\n").list()[1]))
    owed = scene.admin.send(Server.chasing.list()).branches.map(late => {
      late.absentee.gaps.map(gap => months.full_name(gap.month)).join("\n")
    })

    expect mailed == owed
  })
}
