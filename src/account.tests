import test_tabs { css, open_tab }
import server/scenarios { anonymous, checkpoint, wait }
import ./main { play }
import ./people
import ./reset
import ./helpers/accounts { email_of, grower, sign_in_by_form, worker }

test "signing in takes the right password, which its owner can change" with scenarios, test_tabs {
  play(() => {
    (_, tab) = (worker("ann"), open_tab("/"))
    sign_in_by_form(tab, "ann", "a-wrong-one")
    expect tab.is_visible("Those details don't match an account.")
    sign_in_by_form(tab, "ann", "a-password")
    tab.visit("/account")
    tab.type("Current password", "a-password")
    tab.type("New password", "another-password")
    tab.click("Change password")
    expect tab.is_visible("Your password has been changed.")
  })
}

test "a stranger can't get an account, by joining or by asking for a new password" with scenarios {
  play(() => {
    since = checkpoint()
    code: Text? = each(none, some(""), some("123456"))
    expect anonymous().send(Server.account.join("Eve", email_of("Eve"), "a-password", code)) fails e
      and e.message == "You need an invitation to join."
    expect anonymous().send(Server.account.sign_in(email_of("Eve"), "a-password")) fails _
    anonymous().send(Server.reset.send_link("eve@example.com"))
    wait(1m)
    expect since.outgoing_calls("MAIL").is_empty()
    expect grower().send(Server.people.list()).map(person => person.name) == ["Grower"]
  })
}

test "someone who has signed out can sign in, but is offered no way to join"
    with scenarios, test_tabs {
  play(() => {
    tab = worker("Ann").open_tab("/account")
    tab.click("Sign out")
    tab.visit("/count")
    expect tab.texts(css("button")) == ["Sign in"]
    expect tab.texts(css("a")) == ["Forgot your password?"]
    expect tab.is_visible("New here? Ask the grower to invite you.")
  })
}

test "a request to join gets the same refusal under a name and an address that are taken"
    with scenarios {
  play(() => {
    _ = worker("Bo")
    joining = Server.account.join("Bo", email_of("Bo"), "a-password", each(none, some("123456")))
    expect anonymous().send(joining) fails e
      and e.kind is :forbidden
      and e.message == "You need an invitation to join."

    // This is written out, since the call above would follow a parameter's new name.
    body = `{"name":"Bo","email":"bo@example.com","password":"a-password","code":null}`
    expect anonymous().post("/_calls/account/join", body).status() == 403
  })
}

test "the first grower gives their own name" with scenarios, test_tabs {
  play(() => {
    boss = grower()
    tab = boss.open_tab("/account")
    tab.type("Your name", "Sigrún")
    tab.click("Change name")
    expect boss.send(Server.account.me()).name == "Sigrún"
  })
}
