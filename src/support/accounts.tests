// Inviting people and signing them in. Everyone's password is "a-password".
import test_tabs { BrowserTab }
import server/backend { Tx }
import server/members
import server/password_reset
import server/scenarios { Checkpoint, TestClient, anonymous, as_user, checkpoint }
import ../account
import ../clerks
import ./mail { mailed_code }
import ../reset
import ../roster
import ../sign_ins
import ../state { database }

pub fn signed_in(name: Str) -> TestClient {
  signing_in = Server.account.sign_in("{name}@example.com", "a-password")
  as_user(name).with_login(anonymous().post_call(signing_in))
}

pub fn sign_in_by_form(tab: BrowserTab, name: Str, password: Str) {
  tab.type("Email", "{name}@example.com")
  tab.type("Password", password)
  tab.click("Sign in")
}

pub fn choose_password(code: Str) {
  anonymous().send(Server.reset.set_password(code, "a-password"))
}

// Follows the link that was mailed to someone, and signs them in.
pub fn accept_invitation(name: Str, since: Checkpoint) -> TestClient {
  choose_password(mailed_code(name, since))
  signed_in(name)
}

// Invites someone who is on the roster, and signs them in.
pub fn sign_in_for(clerk: TestClient, id: Str) -> TestClient {
  (name, since) = (clerk.send(Server.roster.one(id)).details.name.lower_ascii(), checkpoint())
  clerk.send(Server.sign_ins.invite(id, "{name}@example.com"))
  accept_invitation(name, since)
}

// ## Clerks

// The settings in `play` add this clerk.
pub fn town_clerk() -> TestClient { signed_in("clerk") }

// Returns another clerk, and their account's id.
pub fn deputy(name: Str) -> (TestClient, Text) {
  (clerk, since) = (town_clerk(), checkpoint())
  clerk.send(Server.clerks.invite(name, "{name}@example.com"))
  (accept_invitation(name, since), id_of(clerk, name))
}

pub fn id_of(clerk: TestClient, name: Str) -> Text {
  everyone = clerk.send(Server.clerks.list())
  copy (everyone.first_where(it => it.email == "{name}@example.com") else panic("not listed")).id
}

// Returns the code in the link that's mailed.
pub fn send_invitation(sender: TestClient, name: Str) -> Text {
  since = checkpoint()
  sender.send(Server.clerks.invite(name, "{name}@example.com"))
  mailed_code(name, since)
}

// For a test that has no server. Returns the account's id.
pub fn invited_account(edit tx: Tx, name: Str) -> Text {
  password_reset.invite(edit tx, "{name}@example.com", members.allowed_by_app(), database).id
}
