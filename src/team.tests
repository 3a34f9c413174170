// The people in a scene, and how they come to be signed in.
//
// `Server.FILE.NAME(…)` makes the call that the page would. A client's `send` sends it and returns
// the result, or fails as it would on the page. `post_call` returns the whole reply.
import test_tabs { BrowserTab }
import server/scenarios {
  Checkpoint, TestClient, anonymous, as_user, becomes_true, checkpoint, last_as_reply,
}
import ./account
import ./people
import ./reset
import ./roles { Role }

// Returns someone who has accepted the manager's invitation, and signed in.
pub fn invited(name: Str, role: Role = :developer) -> TestClient {
  code = invite(signed_in("manager"), name, name, role: role)
  anonymous().send(Server.reset.set_password(code, "a-password"))
  signed_in(name)
}

// Returns the code in the link that's mailed to `mailbox`.
pub fn invite(sender: TestClient, name: Str, mailbox: Str, role: Role = :developer) -> Text {
  since = checkpoint()
  sender.send(Server.people.invite(name, "{mailbox}@example.com", role))
  mailed_code(mailbox, since)
}

// Returns the code that ends the link in the newest mail to them.
pub fn mailed_code(name: Str, since: Checkpoint) -> Text {
  to_them: Text = "MAIL {name.lower_ascii()}@example.com"
  expect becomes_true(20s, () => not since.outgoing_calls(to_them).is_empty())
  link = copy last_as_reply(since.outgoing_calls(to_them)).body.lines()[0]
  Text(link.cut('#').1 else panic("the mail starts with a link"))
}

// The settings in `play` add a manager, who is `signed_in("manager")`.
pub fn signed_in(name: Str) -> TestClient {
  signing_in = Server.account.sign_in("{name}@example.com", "a-password")
  as_user(name).with_login(anonymous().post_call(signing_in))
}

pub fn sign_in_by_form(tab: BrowserTab, name: Str, password: Str) {
  tab.type("Email", "{name}@example.com")
  tab.type("Password", password)
  tab.click("Sign in")
}

pub fn id_of(manager: TestClient, name: Str) -> Text {
  everyone = manager.send(Server.people.list())
  copy (everyone.first_where(it => it.email == "{name}@example.com") else panic("not listed")).id
}
