import calls
import test_tabs { css }
import server/scenarios { anonymous, kill, start, wait }
import ../share/trading { day_of, month_of }
import ./branches
import ./main { play }
import ./testing/accounts { invited }
import ./testing/requests { change_branch, entry_of, handing_in, read_sheet }
import ./testing/scenes { OneBranch, one_branch }

test "a return is handed in once, even if it's sent again after the server is killed"
    with scenarios {
  play(() => {
    OneBranch { ann, quay, .. } = one_branch()
    same_call = ann.with_header("idempotency-key", "k1")
    _ = same_call.send(handing_in(quay, "2027-02", entry_of(900.50)))
    kill()
    start([])
    _ = same_call.send(handing_in(quay, "2027-02", entry_of(900.50)))
    saved = read_sheet(ann, quay, "2027-02")
    expect saved.entry == entry_of(900.50) and saved.history.size == 1
    expect saved.standing == :missing(:waiting)
  })
}

test "a waiting return can be corrected, but not from a form that's out of date" with scenarios {
  play(() => {
    OneBranch { ann, quay, .. } = one_branch()
    _ = ann.send(handing_in(quay, "2027-02", entry_of(90)))
    expect ann.send(handing_in(quay, "2027-02", entry_of(5))) fails e
      and e.code == "changed_elsewhere"
    _ = ann.send(handing_in(quay, "2027-02", entry_of(900), was: entry_of(90)))
    expect read_sheet(ann, quay, "2027-02").entry == entry_of(900)
  })
}

test "impossible months and figures are refused, with the reason" with scenarios {
  play(() => {
    OneBranch { admin, ann, quay } = one_branch()
    change_branch(admin, quay, branch => branch.closed = day_of("2027-01-10"))
    cases: List<(Str, Entry, Str)> = [
      ("2027-03", entry_of(1), "March 2027 hasn't ended yet."),
      ("9999-12", entry_of(1), "December 9999 hasn't ended yet."),
      ("2026-11", entry_of(1), "Returns are only collected from December 2026 on."),
      ("2027-02", entry_of(0, 0), "Quay wasn't trading in February 2027."),
      ("2027-01", entry_of(1, 11), "The branch can't have been open more than 10 days that month."),
      ("2027-01", entry_of(0.01, 0), "A branch that had sales was open for at least a day."),
    ]
    for (month, entry, reason) in cases {
      expect ann.send(handing_in(quay, month, entry)) fails e and e.message == reason
    }

    _ = ann.send(handing_in(quay, "2027-01", entry_of(1, 10)))
    _ = ann.send(handing_in(quay, "2026-12", entry_of(0, 0)))
  })
}

test "nobody but its own manager hands in a branch's return, and strangers can't read it"
    with scenarios {
  play(() => {
    OneBranch { admin, quay, .. } = one_branch()
    ((bo, _), call) = (invited("bo"), handing_in(quay, "2027-02", entry_of(1)))
    expect anonymous().send(call) fails e and e.kind is :signed_out
    expect bo.send(call) fails e and e.kind is :not_found
    expect read_sheet(bo, quay, "2027-02") fails e and e.kind is :not_found
    expect admin.send(call) fails e and e.kind is :forbidden
    expect not read_sheet(admin, quay, "2027-02").may_hand_in
  })
}

test "a branch that has returns can't be removed, or given dates that they don't fit"
    with scenarios {
  play(() => {
    OneBranch { admin, ann, quay } = one_branch()
    _ = ann.send(handing_in(quay, "2027-02", entry_of(900, 20)))
    seen = calls.Seen.of(admin.send(Server.branches.list())[0].details)
    expect admin.send(Server.branches.remove(quay, seen)) fails e
      and e.message.contains("has returns")
    for last_day in ["2027-01-31", "2027-02-19"] {
      expect change_branch(admin, quay, branch => branch.closed = day_of(last_day)) fails e
        and e.message.contains("February 2027")
    }

    change_branch(admin, quay, branch => branch.closed = day_of("2027-02-20"))
  })
}

test "a month that a branch was shut for can't be turned into a closure" with scenarios {
  play(() => {
    OneBranch { admin, ann, quay } = one_branch()
    _ = ann.send(handing_in(quay, "2027-02", entry_of(0, 0)))
    expect change_branch(admin, quay, branch => branch.closed = day_of("2027-01-31")) fails e
      and e.message.contains("February 2027")
    change_branch(admin, quay, branch => branch.closed = day_of("2027-02-01"))
  })
}

test "a new branch's return isn't set beside a month before it opened" with scenarios {
  play(() => {
    OneBranch { admin, ann, quay } = one_branch()
    change_branch(admin, quay, branch => branch.opened = day_of("2027-01-31"))
    expect read_sheet(ann, quay, "2027-01").benchmarks.is_empty()
    expect read_sheet(ann, quay, "2027-02").benchmarks.map(it => it.month) == [month_of("2027-01")]
  })
}

// ## Through the page

test "a manager hands in a return, after being told of their mistakes" with scenarios, test_tabs {
  play(() => {
    OneBranch { ann, quay, .. } = one_branch()
    tab = ann.open_tab("/branches/{quay}/2027-02")
    tab.type("Days open", "29")
    tab.click("Hand in")
    expect tab.count(css(".field-error")) == 1  // Sales that are left blank aren't taken for zero.
    tab.type("Sales (GBP)", "-1")
    tab.click("Hand in")
    expect tab.is_visible("Enter sales of zero or more, below a trillion.")
    tab.type("Sales (GBP)", "48,000.48")
    tab.click("Hand in")
    expect tab.texts(css(".field-error"))
      == ["The branch can't have been open more than 28 days that month."]
    tab.type("Days open", "24")
    expect tab.is_visible("That's £2,000.02 a day.")
    tab.click("Hand in")
    expect read_sheet(ann, quay, "2027-02").entry == entry_of(48_000.48, 24)
  })
}

test "a return is handed in once, whatever the network does" with scenarios, test_tabs {
  play(() => {
    OneBranch { ann, quay, .. } = one_branch()
    tab = ann.open_tab("/branches/{quay}/2027-02")
    tab.type("Sales (GBP)", "900")
    tab.type("Days open", "20")
    tab.set_network(each(:lost_request(1), :lost_reply(1), :repeat(5s)))
    tab.click("Hand in")
    wait(45s)
    expect read_sheet(ann, quay, "2027-02").history.size == 1
    expect tab.address() == "/branches/{quay}"
  })
}

test "another branch's address shows a manager nothing" with scenarios, test_tabs {
  play(() => {
    OneBranch { quay, .. } = one_branch()
    tab = invited("bo").0.open_tab("/branches/{quay}/2027-02")
    expect tab.is_visible("That branch doesn't exist, or isn't one of yours.")
  })
}
