import test_tabs { css, open_tab }
import server/scenarios { Reply, anonymous, checkpoint, wait }
import ./main { play }
import ./people
import ./reset
import ./helpers/accounts { email_of, grower, mailed_code, sign_in_by_form, worker }

fn post_join(name: Str, code: Text?) -> Reply {
  anonymous().post_call(Server.account.join(name, email_of(name), "a-password", code))
}

test "signing in takes the right password, which its owner can change" with scenarios, test_tabs {
  play(() => {
    (_, tab) = (worker("ann"), open_tab("/"))
    sign_in_by_form(tab, "ann", "a-wrong-one")
    expect tab.is_visible("Those details don't match an account.")
    sign_in_by_form(tab, "ann", "a-password")
    tab.visit("/account")
    tab.type("Current password", "a-password")
    tab.type("New password", "another-password")
    tab.click("Change password")
    expect tab.is_visible("Your password has been changed.")
  })
}

test "nobody joins without the code that was mailed to their address" with scenarios {
  play(() => {
    since = checkpoint()
    _ = post_join("ann", none)
    code = if anyone_may_join { mailed_code("ann", since) } else { "" }
    refusal = if anyone_may_join { "That code is wrong" } else { "You need an invitation" }
    expect post_join("bo", code).contains(refusal)
    expect anonymous().send(Server.account.sign_in("bo@example.com", "a-password")) fails _
  })
}

// The test above follows `anyone_may_join`, so this is the one that notices if that's turned on.
test "a stranger can't get an account, by joining or by asking for a new password" with scenarios {
  play(() => {
    since = checkpoint()
    expect post_join("eve", each(none, some("123456"))).contains("You need an invitation")
    anonymous().send(Server.reset.send_link("eve@example.com"))
    wait(1m)
    expect since.outgoing_calls("MAIL").is_empty()
    expect grower().send(Server.people.list()).map(person => person.name) == ["Grower"]
  })
}

test "someone who has signed out can sign in, but is offered no way to join"
    with scenarios, test_tabs {
  play(() => {
    tab = worker("Ann").open_tab("/account")
    tab.click("Sign out")
    tab.visit("/count")
    expect tab.texts(css("button")) == ["Sign in"]
    expect tab.texts(css("a")) == ["Forgot your password?"]
    expect tab.is_visible("New here? Ask the grower to invite you.")
  })
}

test "a request to join gets the same refusal under a name and an address that are taken"
    with scenarios {
  play(() => {
    _ = worker("Bo")
    joining = Server.account.join("Bo", email_of("Bo"), "a-password", each(none, some("123456")))
    expect anonymous().send(joining) fails e
      and e.kind is :forbidden
      and e.message == "You need an invitation to join."
  })
}

test "the first grower gives their own name" with scenarios, test_tabs {
  play(() => {
    boss = grower()
    tab = boss.open_tab("/account")
    tab.type("Your name", "Sigrún")
    tab.click("Change name")
    expect boss.send(Server.account.me()).name == "Sigrún"
  })
}
