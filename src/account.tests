import test_tabs { css, open_tab }
import server/scenarios { anonymous, checkpoint, wait }
import ./main { play }
import ./people
import ./testing/accounts { invited, sign_in_by_form, signed_in }

test "signing in takes the right password, which its owner can change" with scenarios, test_tabs {
  play(() => {
    (_, tab) = (invited("ann"), open_tab("/"))
    sign_in_by_form(tab, "ann", "a-wrong-one")
    expect tab.is_visible("Those details don't match an account.")
    sign_in_by_form(tab, "ann", "a-password")
    tab.visit("/account")
    tab.type("Current password", "a-password")
    tab.type("New password", "another-password")
    tab.click("Change password")
    expect tab.is_visible("Your password has been changed.")
  })
}

test "a visitor can only sign in, and a call to join adds and mails nothing"
    with scenarios, test_tabs {
  play(() => {
    expect open_tab("/").texts(css("button")) == ["Sign in"]
    (admin, since) = (signed_in("admin"), checkpoint())
    for code in [none, some("k7qm-2x9d-ht4b")] {
      joining = Server.account.join("eve", "eve@example.com", "a-password", code)
      expect anonymous().send(joining) fails e
        and e.kind is :forbidden
        and e.message == "You need an invitation to join."
    }

    by_hand = `{"name":"eve","email":"eve@example.com","password":"a-password","code":null}`
    expect anonymous().post("/_calls/account/join", by_hand).contains("You need an invitation")
    wait(1h)
    expect since.outgoing_calls("").is_empty()
    expect admin.send(Server.people.list()).map(person => person.email) == ["admin@example.com"]
    expect anonymous().send(Server.account.sign_in("eve@example.com", "a-password")) fails _
  })
}

test "the first admin can give themselves a name" with scenarios, test_tabs {
  play(() => {
    admin = signed_in("admin")
    tab = admin.open_tab("/account")
    tab.type("Your name", "Max")
    tab.click("Change name")
    expect admin.send(Server.account.me()).name == "Max"
  })
}

test "nobody but an admin changes their own name" with scenarios {
  play(() => {
    (ann, _) = invited("ann", each(Role.branch_manager, Role.area_manager))
    expect ann.send(Server.account.rename(Edit.of("ann", "bo"))) fails e and e.kind is :forbidden
    expect ann.send(Server.account.me()).name == "ann"
  })
}

test "the account page says whom to ask for another name" with scenarios, test_tabs {
  play(() => {
    (role, whom) = each((Role.branch_manager, "your area manager"), (Role.area_manager, "an admin"))
    tab = invited("ann", role).0.open_tab("/account")
    expect tab.has_text(css("main"), "Your name is ann. To have it changed, ask {whom}.")
    expect not tab.is_visible("Change name")
  })
}
