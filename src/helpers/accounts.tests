// Getting someone an account, signing them in, and changing it.
//
// `Server.FILE.NAME(…)` makes the call that the page would. A client's `send` sends it and returns
// the result, or fails as it would on the page. `post_call` returns the whole reply.
import calls { Edit }
import test_tabs { BrowserTab }
import server/scenarios {
  Checkpoint, Reply, TestClient, anonymous, as_user, becomes_true, checkpoint, last_as_reply,
}
import ../../share/joining { anyone_may_join }
import ../account
import ../neighbors
import ../people
import ../profiles { Introduction }
import ../reset
import ../roles { Role }

// ## Joining and signing in

pub fn joined(name: Str) -> TestClient {
  if not anyone_may_join { return invited(name) }
  since = checkpoint()
  _ = post_join(name, none)
  as_user(name).with_login(post_join(name, mailed_code(name, since)))
}

pub fn post_join(name: Str, code: Text?) -> Reply {
  anonymous().post_call(Server.account.join(name, "{name}@example.com", "a-password", code))
}

// Returns the code in the newest mail to them, which starts with that or with a link that ends in
// it.
pub fn mailed_code(name: Str, since: Checkpoint) -> Text {
  to_them: Text = "MAIL {name.lower_ascii()}@example.com"
  expect becomes_true(20s, () => not since.outgoing_calls(to_them).is_empty())
  line = copy last_as_reply(since.outgoing_calls(to_them)).body.lines()[0]
  Text(line.cut('#').1 else line)
}

// Restarts the server, with someone whose saved name no request could give them any more. They're
// added by the settings as an admin, which is the one way past the rule on names.
pub fn joined_earlier(login: Str, name: Str) -> TestClient {
  scenarios.start(["EARLIER_EMAIL={login}@example.com", "EARLIER_NAME={name}"])
  signed_in(login)
}

// The settings in `play` add an admin, who is `signed_in("admin")`.
pub fn signed_in(name: Str) -> TestClient {
  signing_in = Server.account.sign_in("{name}@example.com", "a-password")
  as_user(name).with_login(anonymous().post_call(signing_in))
}

pub fn join_by_form(tab: BrowserTab, name: Str) {
  if not anyone_may_join {
    _ = invited(name)
    return sign_in_by_form(tab, name, "a-password")
  }

  tab.click("Create an account")
  tab.type("Email", "{name}@example.com")
  tab.type("Name", name)
  tab.type("Password", "a-password")
  since = checkpoint()
  tab.click("Join")
  tab.type("Code", mailed_code(name, since))
  tab.click("Join")
}

pub fn sign_in_by_form(tab: BrowserTab, name: Str, password: Str) {
  tab.type("Email", "{name}@example.com")
  tab.type("Password", password)
  tab.click("Sign in")
}

// ## Invitations

// Returns someone whom the admin has invited, and who has accepted.
pub fn invited(name: Str, role: Role = :neighbor) -> TestClient {
  (admin, since) = (signed_in("admin"), checkpoint())
  _ = send_invitation(admin, name, role)
  anonymous().send(Server.reset.set_password(mailed_code(name, since), "a-password"))
  signed_in(name)
}

// Returns the new account's id, which `id_of` can't find until they've accepted.
pub fn send_invitation(staff: TestClient, name: Str, role: Role = :neighbor) -> Text {
  email: Text = "{name.lower_ascii()}@example.com"
  staff.send(Server.people.invite(name, email, role))
  staff.send(Server.people.list()).first_where(it => it.email == email)?.id else never
}

// ## Changing an account

// Finds someone by name, in the asker's list of neighbors.
pub fn id_of(asker: TestClient, name: Str) -> Text {
  everyone = asker.send(Server.neighbors.list())
  everyone.first_where(neighbor => neighbor.chain.name == name)?.chain.id else panic("not listed")
}

pub fn go_by(neighbor: TestClient, name: Text, street: Text = "") {
  change = Edit.of(neighbor.send(Server.profiles.introduction()), Introduction { name, street })
  _ = neighbor.send(Server.profiles.introduce(change))
}

pub fn disable(staff: TestClient, id: Str) { staff.send(Server.people.set_disabled(id, true)) }
pub fn enable(staff: TestClient, id: Str) { staff.send(Server.people.set_disabled(id, false)) }
