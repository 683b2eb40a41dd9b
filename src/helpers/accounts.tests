// The people in a scene. Someone called Ann has the address ann@example.com.
//
// `Server.FILE.NAME(…)` makes the call that the page would. A client's `send` sends it and returns
// the result, or fails as it would on the page. `post_call` returns the whole reply.
import calls { Edit, Seen }
import test_tabs { BrowserTab }
import server/scenarios {
  Checkpoint, TestClient, anonymous, as_user, becomes_true, checkpoint, last_as_reply,
}
import ../account
import ../people { Standing }
import ../reset
import ../roles { Role }

pub fn email_of(name: Str) -> Text { "{name.lower_ascii()}@example.com" }

// ## Signing in

// The settings in `play` add the first grower.
pub fn grower() -> TestClient { signed_in("grower") }

pub fn signed_in(name: Str) -> TestClient {
  signing_in = Server.account.sign_in(email_of(name), "a-password")
  as_user(name).with_login(anonymous().post_call(signing_in))
}

pub fn sign_in_by_form(tab: BrowserTab, name: Str, password: Str) {
  tab.type("Email", email_of(name))
  tab.type("Password", password)
  tab.click("Sign in")
}

// ## Invitations

// Returns someone whom the first grower has invited, and their account's id.
pub fn invited(name: Str, role: Role = :worker) -> (TestClient, Text) {
  inviter = grower()
  follow_link(send_invitation(inviter, name, role))
  (signed_in(name), id_of(inviter, name))
}

// The same for a worker whose id isn't needed.
pub fn worker(name: Str) -> TestClient { invited(name).0 }

// Returns the code in their link.
pub fn send_invitation(sender: TestClient, name: Str, role: Role = :worker) -> Text {
  since = checkpoint()
  sender.send(Server.people.invite(name, email_of(name), role))
  mailed_code(name, since)
}

pub fn follow_link(code: Str) {
  anonymous().send(Server.reset.set_password(code, "a-password"))
}

// Returns the code at the end of the link that begins the newest mail to them.
pub fn mailed_code(name: Str, since: Checkpoint) -> Text {
  to_them: Text = "MAIL {email_of(name)}"
  expect becomes_true(20s, () => not since.outgoing_calls(to_them).is_empty())
  link = copy last_as_reply(since.outgoing_calls(to_them)).body.lines()[0]
  Text(link.cut('#').1 else panic("that mail has no link"))
}

// ## Accounts

pub fn id_of(boss: TestClient, name: Str) -> Text {
  everyone = boss.send(Server.people.list())
  copy (everyone.first_where(it => it.email == email_of(name)) else panic("not listed")).id
}

// What a grower sees of someone who has this role, and isn't disabled.
pub fn seen_as(role: Role) -> Seen<Standing> { Seen.of(Standing { role, is_disabled: false }) }

pub fn everyones_names(boss: TestClient) -> List<Text> {
  boss.send(Server.people.list()).map(person => person.name).sorted()
}

pub fn change_own_name(who: TestClient, name: Str) {
  was = who.send(Server.account.me()).name
  _ = who.send(Server.account.rename(Edit.of(was, name)))
}
