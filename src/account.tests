import test_tabs { BrowserTab, css, open_tab }
import server/scenarios { Reply, TestClient, anonymous, as_user, checkpoint, wait }
import ./main { play }
import ./people
import ./testing/accounts { invited, mailed_code, sign_in_by_form, signed_in }

pub fn joined(name: Str) -> TestClient {
  if not anyone_may_join { return invited(name).0 }
  since = checkpoint()
  _ = post_join(name, none)
  as_user(name).with_login(post_join(name, mailed_code(name, since)))
}

fn post_join(name: Str, code: Text?) -> Reply {
  anonymous().post_call(Server.account.join(name, "{name}@example.com", "a-password", code))
}

pub fn join_by_form(tab: BrowserTab, name: Str) {
  if not anyone_may_join {
    _ = invited(name)
    return sign_in_by_form(tab, name, "a-password")
  }

  tab.click("Create an account")
  tab.type("Email", "{name}@example.com")
  tab.type("Name", name)
  tab.type("Password", "a-password")
  since = checkpoint()
  tab.click("Join")
  tab.type("Code", mailed_code(name, since))
  tab.click("Join")
}

test "signing in takes the right password, which its owner can change" with scenarios, test_tabs {
  play(() => {
    (_, tab) = (joined("ann"), open_tab("/"))
    sign_in_by_form(tab, "ann", "a-wrong-one")
    expect tab.is_visible("Those details don't match an account.")
    sign_in_by_form(tab, "ann", "a-password")
    tab.visit("/account")
    tab.type("Current password", "a-password")
    tab.type("New password", "another-password")
    tab.click("Change password")
    expect tab.is_visible("Your password has been changed.")
  })
}

test "a visitor can only sign in, and a call to join adds and mails nothing"
    with scenarios, test_tabs {
  play(() => {
    expect open_tab("/").texts(css("button")) == ["Sign in"]
    (admin, since) = (signed_in("admin"), checkpoint())
    for code in [none, some("k7qm-2x9d-ht4b")] {
      joining = Server.account.join("eve", "eve@example.com", "a-password", code)
      expect anonymous().send(joining) fails e
        and e.kind is :forbidden
        and e.message == "You need an invitation to join."
    }

    wait(1h)
    expect since.outgoing_calls("").is_empty()
    expect admin.send(Server.people.list()).map(person => person.email) == ["admin@example.com"]
    expect anonymous().send(Server.account.sign_in("eve@example.com", "a-password")) fails _
  })
}

test "nobody joins without the code that was mailed to their address" with scenarios {
  play(() => {
    since = checkpoint()
    _ = post_join("ann", none)
    code = if anyone_may_join { mailed_code("ann", since) } else { "" }
    refusal = if anyone_may_join { "That code is wrong" } else { "You need an invitation" }
    expect post_join("bo", code).contains(refusal)
    expect anonymous().send(Server.account.sign_in("bo@example.com", "a-password")) fails _
  })
}

test "the first admin can give themselves a name" with scenarios, test_tabs {
  play(() => {
    admin = signed_in("admin")
    tab = admin.open_tab("/account")
    tab.type("Your name", "Max")
    tab.click("Change name")
    expect admin.send(Server.account.me()).name == "Max"
  })
}

test "nobody but an admin changes their own name" with scenarios {
  play(() => {
    (ann, _) = invited("ann", each(Role.branch_manager, Role.area_manager))
    expect ann.send(Server.account.rename(Edit.of("ann", "bo"))) fails e and e.kind is :forbidden
    expect ann.send(Server.account.me()).name == "ann"
  })
}

test "the account page says whom to ask for another name" with scenarios, test_tabs {
  play(() => {
    (role, whom) = each((Role.branch_manager, "your area manager"), (Role.area_manager, "an admin"))
    tab = invited("ann", role).0.open_tab("/account")
    expect tab.has_text(css("main"), "Your name is ann. To have it changed, ask {whom}.")
    expect not tab.is_visible("Change name")
  })
}
