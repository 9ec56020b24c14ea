// Helpers that give a scene its people.
//
// `Server.FILE.NAME(…)` makes the call that the page would. A client's `send` sends it and returns
// the result, or fails as it would on the page. `post_call` returns the whole reply.
import test_tabs { BrowserTab }
import server/scenarios {
  Checkpoint, Reply, TestClient, anonymous, as_user, becomes_true, checkpoint, last_as_reply,
}
import ../account
import ../people
import ../reset
import ../roles { Role }

pub fn address_of(name: Str) -> Text { "{name.lower_ascii()}@example.com" }

// Returns the code in the newest mail to them, which starts with that or with a link that ends in
// it.
pub fn mailed_code(address: Str, since: Checkpoint) -> Text {
  to_them: Text = "MAIL {address}"
  expect becomes_true(20s, () => not since.outgoing_calls(to_them).is_empty())
  line = copy last_as_reply(since.outgoing_calls(to_them)).body.lines()[0]
  Text(line.cut('#').1 else line)
}

// ## Signing in

// The settings in `play` add a measurer, who is `signed_in("measurer")`.
pub fn signed_in(name: Str) -> TestClient {
  signing_in = Server.account.sign_in("{name}@example.com", "a-password")
  as_user(name).with_login(anonymous().post_call(signing_in))
}

pub fn sign_in_by_form(tab: BrowserTab, name: Str, password: Str) {
  tab.type("Email", "{name}@example.com")
  tab.type("Password", password)
  tab.click("Sign in")
}

// ## Joining

// Returns someone who has created their own account, and is waiting to be let in.
pub fn joined(name: Str, address: Str? = none) -> TestClient {
  (email, since) = (Text(address else address_of(name)), checkpoint())
  _ = post_join(name, email, none)
  reply = post_join(name, email, mailed_code(email, since))
  expect reply.status() == 200
  as_user(name).with_login(reply)
}

pub fn post_join(name: Str, address: Str, code: Text?) -> Reply {
  anonymous().post_call(Server.account.join(name, address, "a-password", code))
}

pub fn join_by_form(tab: BrowserTab, name: Str) {
  tab.click("Create an account")
  tab.type("Email", "{name}@example.com")
  tab.type("Name", name)
  tab.type("Password", "a-password")
  since = checkpoint()
  tab.click("Join")
  tab.type("Code", mailed_code(address_of(name), since))
  tab.click("Join")
}

// ## Invitations

// Returns the code in the link that they're mailed.
pub fn invite(sender: TestClient, name: Str, role: Role = :member, address: Str? = none) -> Text {
  (email, since) = (Text(address else address_of(name)), checkpoint())
  sender.send(Server.people.invite(name, email, role))
  mailed_code(email, since)
}

pub fn accept(code: Str) {
  anonymous().send(Server.reset.set_password(code, "a-password"))
}

// Returns someone who has accepted the measurer's invitation, and their account's id.
pub fn invited(name: Str, role: Role = :member) -> (TestClient, Text) {
  measurer = signed_in("measurer")
  accept(invite(measurer, name, role))
  (signed_in(name), id_of(measurer, name))
}

pub fn new_member(name: Str) -> TestClient { invited(name).0 }

// ## What staff do

pub fn id_of(staff: TestClient, name: Str) -> Text {
  everyone = staff.send(Server.people.list())
  copy (everyone.first_where(it => it.email == address_of(name)) else panic("not listed")).id
}

pub fn disable(name: Str) {
  measurer = signed_in("measurer")
  measurer.send(Server.people.set_disabled(id_of(measurer, name), true))
}

// Mal is waiting to be let in, Ivy hasn't accepted her invitation, and Lee has been disabled.
pub fn add_outsiders() {
  _ = (joined("mal"), invited("Lee"))
  signed_in("measurer").send(Server.people.invite("Ivy", "ivy@example.com", :member))
  disable("Lee")
}

pub fn give_role(name: Str, role: Role) {
  measurer = signed_in("measurer")
  measurer.send(Server.people.set_role(id_of(measurer, name), role))
}
