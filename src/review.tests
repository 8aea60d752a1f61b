import tasks
import server/scenarios { TestClient, power_loss, start }
import ./branches { change_branch }
import ./main { play }
import ./people { invited }
import ./returns { OneBranch, entry_of, handing_in, one_branch, read_sheet }

pub fn as_it_is(reader: TestClient, branch_id: Str, month: Str = "2027-02") -> Seen<Version> {
  Seen.of(read_sheet(reader, branch_id, month).version)
}

// Ann has handed in 900 for February.
pub fn one_waiting() -> OneBranch {
  scene = one_branch()
  _ = scene.ann.send(handing_in(scene.quay, "2027-02", entry_of(900)))
  scene
}

test "an accepted return is locked, even after a power cut, until it's reopened" with scenarios {
  play(() => {
    OneBranch { admin, ann, quay } = one_waiting()
    admin.send(Server.review.accept(as_it_is(admin, quay)))
    power_loss()
    start([])
    changing = handing_in(quay, "2027-02", entry_of(950), was: entry_of(900))
    expect ann.send(changing) fails e and e.message.contains("has been accepted")
    expect read_sheet(ann, quay, "2027-02").standing == :accepted(entry_of(900).figures)

    admin.send(Server.review.send_back(as_it_is(admin, quay), "A till was left out."))
    expect read_sheet(ann, quay, "2027-02").standing == :missing(:sent_back)
    _ = ann.send(changing)
    expect read_sheet(ann, quay, "2027-02").history.map(line => line.action) == [
      :handed_in(entry_of(900)),
      :accepted,
      :reopened("A till was left out."),
      :handed_in(entry_of(950)),
    ]
  })
}

test "a branch manager can't accept, reopen or list returns" with scenarios {
  play(() => {
    OneBranch { admin, ann, quay } = one_waiting()
    expect ann.send(Server.review.waiting()) fails e and e.kind is :forbidden
    expect ann.send(Server.review.accept(as_it_is(ann, quay))) fails e and e.kind is :forbidden
    admin.send(Server.review.accept(as_it_is(admin, quay)))
    expect ann.send(Server.review.send_back(as_it_is(ann, quay), "Oops.")) fails e
      and e.kind is :forbidden
  })
}

test "an area manager who stands in at a branch can't accept or reopen their own figures"
    with scenarios {
  play(() => {
    OneBranch { admin, quay, .. } = one_branch()
    (meg, meg_id) = invited("meg", :area_manager)
    change_branch(admin, quay, branch => branch.manager_ids.push(meg_id))
    _ = meg.send(handing_in(quay, "2027-02", entry_of(900)))
    expect not read_sheet(meg, quay, "2027-02").may_accept
    expect meg.send(Server.review.accept(as_it_is(meg, quay))) fails e
      and e.message.contains("another area manager")
    admin.send(Server.review.accept(as_it_is(admin, quay)))
    expect meg.send(Server.review.send_back(as_it_is(meg, quay), "Oops.")) fails e
      and e.message.contains("another area manager")
  })
}

test "there's nothing to decide on a return that isn't in, or has been sent back" with scenarios {
  play(() => {
    OneBranch { admin, quay, .. } = one_waiting()
    admin.send(Server.review.send_back(as_it_is(admin, quay), "Check it."))
    expect admin.send(Server.review.waiting()).is_empty()
    for (month, reason) in [("2027-01", "hasn't been handed in"), ("2027-02", "been sent back")] {
      seen = as_it_is(admin, quay, month)
      expect admin.send(Server.review.accept(seen)) fails e and e.message.contains(reason)
      expect admin.send(Server.review.send_back(seen, "Again.")) fails e
        and e.message.contains(reason)
    }
  })
}

test "figures that changed after the area manager saw them aren't accepted" with scenarios {
  play(() => {
    OneBranch { admin, ann, quay } = one_waiting()
    seen = as_it_is(admin, quay)
    _ = ann.send(handing_in(quay, "2027-02", entry_of(9_000), was: entry_of(900)))
    expect admin.send(Server.review.accept(seen)) fails e and e.code == "changed_elsewhere"
  })
}

test "accepting races with sending back and correcting, and only takes the figures it saw"
    with scenarios {
  set_time_limit(5m)
  play(() => {
    OneBranch { admin, ann, quay } = one_waiting()
    ((meg, _), seen) = (invited("meg", :area_manager), as_it_is(admin, quay))
    statuses = simulate(only: [], () => tasks.map_index(3, who => match who {
      0 => admin.post_call(Server.review.accept(seen)).status()
      1 => meg.post_call(Server.review.send_back(seen, "Check it.")).status()
      else => ann.post_call(handing_in(quay, "2027-02", entry_of(5), was: entry_of(900))).status()
    }))

    // A correction may also follow a sending back, but nothing can come before or after accepting.
    saved = read_sheet(ann, quay, "2027-02")
    successes = statuses.count(status => status == 200)
    expect statuses.all(status => status < 500)
      and successes >= 1
      and saved.history.size == 1 + successes
    if statuses[0] == 200 {
      expect successes == 1 and saved.standing == :accepted(entry_of(900).figures)
    } else {
      expect saved.standing == :missing(:waiting) and saved.entry == entry_of(5)
    }
  })
}
