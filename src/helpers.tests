// What the tests share. `play`, which starts a scene, is in main.tests.
//
// `Server.FILE.NAME(…)` makes the call that the page would. A client's `send` sends it and returns
// the result, or fails as it would on the page. `post_call` returns the whole reply.
import test_tabs { BrowserTab }
import time
import server/scenarios {
  Checkpoint, Reply, TestClient, anonymous, as_user, becomes_true, checkpoint, last_as_reply,
  set_peer, wait,
}
import ../share/calendar { Friday }
import ../share/joining { anyone_may_join }
import ./account
import ./people
import ./reset
import ./roles { Role }

// ## Dates

// The first two weekends after a scene starts.
pub const march_5 = friday_on("2027-03-05")
pub const march_12 = friday_on("2027-03-12")

// In summer, Wales is an hour ahead of UTC.
pub const july_2 = friday_on("2027-07-02")

pub fn friday_on(text: Str) -> Friday {
  Friday.of(time.Date.parse(text) else panic("not a date")) else panic("not a Friday")
}

pub fn moment(text: Str) -> Moment { time.parse(text) else panic("not a time") }

// ## People

// The settings in `play` add a farmer, who is `signed_in("farmer")`.
pub fn signed_in(name: Str) -> TestClient {
  signing_in = Server.account.sign_in("{name}@example.com", "a-password")
  as_user(name).with_login(anonymous().post_call(signing_in))
}

pub fn joined(name: Str) -> TestClient {
  if not anyone_may_join { return invited(name).0 }
  since = checkpoint()
  _ = post_join(name, none)
  as_user(name).with_login(post_join(name, mailed_code(name, since)))
}

pub fn post_join(name: Str, code: Text?) -> Reply {
  anonymous().post_call(Server.account.join(name, "{name}@example.com", "a-password", code))
}

// Returns someone whom the farmer has invited, and their account's id.
pub fn invited(name: Str, role: Role = :camper) -> (TestClient, Text) {
  (farmer, since) = (signed_in("farmer"), checkpoint())
  farmer.send(Server.people.invite(name, "{name}@example.com", role))
  anonymous().send(Server.reset.set_password(mailed_code(name, since), "a-password"))
  (signed_in(name), id_of(farmer, name))
}

pub fn id_of(staff: TestClient, name: Str) -> Text {
  everyone = staff.send(Server.people.list())
  copy (everyone.first_where(it => it.email == "{name}@example.com") else panic("not listed")).id
}

pub fn join_by_form(tab: BrowserTab, name: Str) {
  if not anyone_may_join {
    _ = invited(name)
    return sign_in_by_form(tab, name, "a-password")
  }

  tab.click("Create an account")
  tab.type("Email", "{name}@example.com")
  tab.type("Name", name)
  tab.type("Password", "a-password")
  since = checkpoint()
  tab.click("Join")
  tab.type("Code", mailed_code(name, since))
  tab.click("Join")
}

pub fn sign_in_by_form(tab: BrowserTab, name: Str, password: Str) {
  tab.type("Email", "{name}@example.com")
  tab.type("Password", password)
  tab.click("Sign in")
}

// ## Mail

// The first line of each mail that this person has been sent.
pub fn mail_to(name: Str, since: Checkpoint) -> List<Text> {
  wait(1m)
  since.outgoing_calls("MAIL {name}@example.com")
    .map(sent => Text(last_as_reply([sent]).body.lines()[0]))
}

// Returns the code in the newest mail about their account, which starts with that or with a link
// that ends in it.
pub fn mailed_code(name: Str, since: Checkpoint) -> Text {
  expect becomes_true(20s, () => newest_account_mail(name, since) is not none)
  body = newest_account_mail(name, since) else never
  line = body.lines()[0]
  Text(line.cut('#').1 else line)
}

fn newest_account_mail(name: Str, since: Checkpoint) -> Text? {
  sent = since.outgoing_calls("MAIL {name.lower_ascii()}@example.com")
  sent.map(it => last_as_reply([it]).body).last_where(body => not body.contains("/stays/"))
}

// The relay answers the mail that `act` causes with a 451, so it's tried again in five minutes.
pub fn with_mail_deferred(act: fn()) {
  wait(1m)
  set_peer("smtp", :status(451))
  act()
  wait(1s)
  set_peer("smtp", :ok)
}

// ## Older data

// This is the data folder of a build that still allowed doubles, so today's can't write it again.
// For 5 March, Ann has asked as "Ann and Tom", minding dogs, and is also booked as "Ann Rees". Bo
// is booked as both "Bo" and "Bo again".
pub const saved_doubles = embed "saved_doubles/"

// A scene can't use a password that a real server saved.
pub fn with_new_password(name: Str) -> TestClient {
  since = checkpoint()
  anonymous().send(Server.reset.send_link("{name}@example.com"))
  anonymous().send(Server.reset.set_password(mailed_code(name, since), "a-password"))
  signed_in(name)
}
