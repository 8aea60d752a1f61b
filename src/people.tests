import tasks
import test_tabs { css }
import server/scenarios { TestClient, anonymous, checkpoint, wait }
import ./main { play }
import ./people
import ./reset
import ./roles { Role }
import ./testing/accounts { id_of, invited, mailed_code, signed_in }
import ./testing/scenes { one_waiting }

test "an admin invites an area manager, demotes them, and disables them" with scenarios, test_tabs {
  play(() => {
    (office, since) = (signed_in("admin").open_tab("/account"), checkpoint())
    office.click("People")
    office.type("Their name", "ann")
    office.type("Their email", "ann@example.com")
    office.type("Their role", "Area manager")
    office.click("Invite")
    anonymous().send(Server.reset.set_password(mailed_code("ann", since), "a-password"))

    ann = signed_in("ann")
    expect ann.send(Server.people.list()).size == 2
    office.click("Change ann@example.com")
    office.click("Make branch manager")
    expect ann.send(Server.people.list()) fails e and e.kind is :forbidden
    office.click("Change ann@example.com")
    office.click("Disable")
    expect ann.send(Server.people.list()) fails e and e.kind is :signed_out
  })
}

test "area managers can't give a role, or change their equals or an admin" with scenarios {
  play(() => {
    ((ann, _), _) = (invited("ann", :area_manager), invited("bo", :area_manager))
    inviting = Server.people.invite("cy", "cy@example.com", :area_manager)
    expect ann.send(inviting) fails e and e.kind is :forbidden
    for person in ann.send(Server.people.list()) {
      expect ann.send(Server.people.set_disabled(person.id, true)) fails e and e.kind is :forbidden
    }
  })
}

test "an admin can disable another, even the first, but not themselves" with scenarios {
  play(() => {
    ((ann, ann_id), first) = (invited("ann", :admin), signed_in("admin"))
    ann.send(Server.people.set_disabled(id_of(ann, "admin"), true))
    expect first.send(Server.people.list()) fails e and e.kind is :signed_out
    expect ann.send(Server.people.set_disabled(ann_id, true)) fails e and e.kind is :forbidden
  })
}

// ## Inviting someone again

test "a second invitation with the form's default role is refused, and the first link still works"
    with scenarios, test_tabs {
  play(() => {
    (admin, start) = (signed_in("admin"), checkpoint())
    admin.send(Server.people.invite("Max", "max@example.com", :area_manager))
    first_code = mailed_code("max", start)

    (tab, since) = (admin.open_tab("/people"), checkpoint())
    tab.type("Their name", "Max")
    tab.type("Their email", "max@example.com")
    tab.click("Invite")
    expect tab.has_text(css("main form"), "Max is already invited as an area manager")
    wait(1h)
    expect since.outgoing_calls("").is_empty()

    uses_new_link = each(false, true)
    if uses_new_link {
      tab.type("Their role", "Area manager")
      tab.click("Invite")
    }

    code = if uses_new_link { mailed_code("max", since) } else { first_code }
    anonymous().send(Server.reset.set_password(code, "a-password"))
    me = signed_in("max").send(Server.account.me())
    expect me.is_area_manager and not me.is_admin
  })
}

table invited_as(role: Role) -> Str {
  :branch_manager => "invited as a branch manager"
  :area_manager   => "invited as an area manager"
  :admin          => "invited as an admin"
}

test "no invitation changes anyone's role, and one that's refused changes and mails nothing"
    with scenarios {
  play(() => {
    (admin, (zoe, _), had) = (signed_in("admin"), invited("zoe", :area_manager), each(Role.all))
    has_joined = each(false, true)
    if has_joined {
      _ = invited("max", had)
    } else {
      admin.send(Server.people.invite("max", "max@example.com", had))
    }

    wait(1h)
    for (inviter, is_admin) in [(admin, true), (zoe, false)] {
      for asked in Role.all {
        for email in ["max@example.com", "MAX@Example.com", " max@example.com "] {
          (before, since) = (admin.send(Server.people.list()), checkpoint())
          reply = inviter.post_call(Server.people.invite("Lee {asked.name}", email, asked))
          wait(1h)
          after = admin.send(Server.people.list())
          expect after.map(it => (it.id, it.role)) == before.map(it => (it.id, it.role))
          may_ask =
            not has_joined and (is_admin or asked is :branch_manager) and email == email.trim()
          if may_ask and asked == had {
            expect reply.status() == 200 and since.outgoing_calls("MAIL").size == 1
          } else {
            expect 400 <= reply.status() < 500 and after == before
            expect since.outgoing_calls("").is_empty()
            expect not may_ask or reply.contains(invited_as(had))
          }
        }
      }
    }
  })
}

// ## Names

fn renaming(id: Str, was: UserName, name: UserName) -> calls.ExportCall<UserName> {
  Server.people.rename(id, Edit.of(was, name))
}

fn all_names(staff: TestClient) -> List<Text> {
  staff.send(Server.people.list()).sorted_by(it => it.email[..]).map(it => Text(it.name))
}

test "an area manager renames a branch manager, and their history follows"
    with scenarios, test_tabs {
  play(() => {
    quay = one_waiting().quay
    tab = invited("zoe", :area_manager).0.open_tab("/people")
    expect not tab.is_visible("Change zoe@example.com")
    expect not tab.is_visible("Change admin@example.com")
    tab.click("Change ann@example.com")
    tab.click("Change name")
    tab.type("Name for ann@example.com", "Ann Lee")
    tab.click("Save")
    expect tab.is_visible("Ann Lee") and not tab.is_visible("Save")
    tab.visit("/branches/{quay}/2027-02")
    expect tab.texts(css(".history p")) == ["Ann Lee handed in £900.00 for 20 days"]
  })
}

test "an admin's own row offers only a change of name" with scenarios, test_tabs {
  play(() => {
    admin = signed_in("admin")
    tab = admin.open_tab("/people")
    tab.click("Change admin@example.com")
    expect tab.texts(css("main [role=menuitem]")) == ["Change name"]
    tab.click("Change name")
    tab.type("Name for admin@example.com", "Max")
    tab.click("Save")
    expect admin.send(Server.account.me()).name == "Max"
  })
}

test "each role renames just whom it may, and names needn't be unique" with scenarios {
  play(() => {
    _ = (invited("ann"), invited("bo"), invited("max", :admin))
    _ = (invited("meg", :area_manager), invited("zoe", :area_manager))
    (who, expected) = each(
      ("ann", "Admin ann bo max meg zoe"),
      ("zoe", "Admin Lee Lee max meg zoe"),
      ("max", "Lee Lee Lee Lee Lee Lee"),
    )
    (admin, caller) = (signed_in("admin"), signed_in(who))
    for person in admin.send(Server.people.list()) {
      _ = caller.send(renaming(person.id, person.name, "Lee")) catch e {
        expect e.kind is :forbidden
      }
    }

    expect all_names(admin).join(" ") == expected
  })
}

test "an area manager can't change an equal's name by inviting them again" with scenarios {
  play(() => {
    (admin, (zoe, _)) = (signed_in("admin"), invited("zoe", :area_manager))
    admin.send(Server.people.invite("ann", "ann@example.com", :branch_manager))
    admin.send(Server.people.invite("meg", "meg@example.com", :area_manager))
    expect zoe.send(Server.people.invite("Lee", "meg@example.com", :branch_manager)) fails e
      and e.kind is :forbidden
    expect zoe.send(Server.people.invite("Lee", "zoe@example.com", :branch_manager)) fails e
      and e.code == "taken"
    zoe.send(Server.people.invite("Lee", "ann@example.com", :branch_manager))
    expect all_names(admin) == ["Admin", "Lee", "meg", "zoe"]
  })
}

test "there's no name to change once an invitation is withdrawn" with scenarios {
  play(() => {
    (zoe, _) = invited("zoe", :area_manager)
    zoe.send(Server.people.invite("ann", "ann@example.com", :branch_manager))
    ann_id = id_of(zoe, "ann")
    zoe.send(Server.people.withdraw(ann_id))
    expect zoe.send(renaming(ann_id, "ann", "Lee")) fails e and e.kind is :not_found
  })
}

test "of two who change a name at once, one is refused" with scenarios {
  play(() => {
    (staff, (ann, ann_id)) = ([signed_in("admin"), invited("zoe", :area_manager).0], invited("ann"))
    replies = tasks.map_index(2, i => staff[i].post_call(renaming(ann_id, "ann", "Ann {i}")))
    winner = replies.find_where(reply => reply.status() == 200) else panic("both were refused")
    expect replies[1 - winner].contains("changed_elsewhere")
    expect ann.send(Server.account.me()).name == "Ann {winner}"
  })
}
