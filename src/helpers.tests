// What the tests share. `play`, which starts a scene, is in main.tests.
//
// `Server.FILE.NAME(…)` makes the call that the page would. A client's `send` sends it and returns
// the result, or fails as it would on the page. `post_call` returns the whole reply.
import calls { Edit, ExportCall, Seen }
import tasks
import test_tabs { BrowserTab, css }
import time
import server/scenarios {
  Call, Checkpoint, Reply, TestClient, anonymous, as_user, becomes_true, checkpoint, move_clock,
  set_peer, wait,
}
import ../share/answers { Answers }
import ../share/calendar { Friday }
import ../share/features { Feature, PitchFeature }
import ../share/pitches { Pitch, all_borders }
import ./account
import ./bookings
import ./field
import ./people
import ./plans
import ./questionnaire
import ./reset
import ./roles { Role }
import ./state { PartyName, Sign }
import ./stays
import ./suggestions { Suggestion }
import ./weekends

// ## Dates and the clock

// The first two weekends after a scene starts.
pub const march_5 = friday_on("2027-03-05")
pub const march_12 = friday_on("2027-03-12")

// Midnight on Sunday, which is the first moment at which that weekend is over.
pub const march_5_is_over = moment("2027-03-08T00:00:00Z")

// In summer, Wales is an hour ahead of UTC.
pub const july_2 = friday_on("2027-07-02")

pub fn friday_on(text: Str) -> Friday {
  Friday.of(time.Date.parse(text) else panic("not a date")) else panic("not a Friday")
}

pub fn moment(text: Str) -> Moment { time.parse(text) else panic("not a time") }

pub fn wait_until(then: Moment) { wait(time_until(then)) }

// Changes the server's date, without letting any time pass.
pub fn set_clock(to: Moment) { move_clock(time_until(to)) }

fn time_until(then: Moment) -> Duration { Duration.from_ms(then.ms() - checkpoint().at) }

// ## People

// The settings in `play` add a farmer, who is `signed_in("farmer")`.
pub fn signed_in(name: Str) -> TestClient {
  signing_in = Server.account.sign_in("{name}@example.com", "a-password")
  as_user(name).with_login(anonymous().post_call(signing_in))
}

pub fn joined(name: Str) -> TestClient {
  since = checkpoint()
  _ = post_join(name, none)
  as_user(name).with_login(post_join(name, mailed_code(name, since)))
}

pub fn post_join(name: Str, code: Text?) -> Reply {
  anonymous().post_call(Server.account.join(name, "{name}@example.com", "a-password", code))
}

// Returns someone whom the farmer has invited, and their account's id.
pub fn invited(name: Str, role: Role = :camper) -> (TestClient, Text) {
  (farmer, since) = (signed_in("farmer"), checkpoint())
  farmer.send(Server.people.invite(name, "{name}@example.com", role))
  anonymous().send(Server.reset.set_password(mailed_code(name, since), "a-password"))
  (signed_in(name), id_of(farmer, name))
}

pub fn id_of(staff: TestClient, name: Str) -> Text {
  everyone = staff.send(Server.people.list())
  copy (everyone.first_where(it => it.email == "{name}@example.com") else panic("not listed")).id
}

pub fn join_by_form(tab: BrowserTab, name: Str) {
  tab.click("Create an account")
  tab.type("Email", "{name}@example.com")
  tab.type("Name", name)
  tab.type("Password", "a-password")
  since = checkpoint()
  tab.click("Join")
  tab.type("Code", mailed_code(name, since))
  tab.click("Join")
}

pub fn sign_in_by_form(tab: BrowserTab, name: Str, password: Str) {
  tab.type("Email", "{name}@example.com")
  tab.type("Password", password)
  tab.click("Sign in")
}

// ## Mail

pub data Mail { subject: Text, body: Text }

pub fn Mail.first_line(self) -> Text { Text(@body.lines()[0]) }

// The lines that aren't blank, apart from the link to a stay.
pub fn Mail.lines(self) -> List<Text> {
  @body.lines().filter(it => not it.is_blank() and not it.contains("/stays/")).map(it => Text(it))
}

// The stay that it links to. A mail about an account has none.
pub fn Mail.stay_id(self) -> Text? { Text((try @body.cut_text("/stays/").1).trim()) }

// The mail that has reached this person by now, oldest first.
pub fn inbox_now(name: Str, since: Checkpoint) -> List<Mail> {
  since.outgoing_calls("MAIL {name.lower_ascii()}@example.com")
    .map(sent => Mail { subject: sent.header("subject"), body: sent.body })
}

// The same, once any mail that's on its way has had a minute to arrive.
pub fn inbox(name: Str, since: Checkpoint) -> List<Mail> {
  wait(1m)
  inbox_now(name, since)
}

// The first line of each mail in their inbox.
pub fn mail_to(name: Str, since: Checkpoint) -> List<Text> {
  inbox(name, since).map(mail => mail.first_line())
}

// Returns the code in the newest mail about their account, which starts with that or with a link
// that ends in it.
pub fn mailed_code(name: Str, since: Checkpoint) -> Text {
  expect becomes_true(20s, () => inbox_now(name, since).any(mail => mail.stay_id() is none))
  line = inbox_now(name, since).last_where(mail => mail.stay_id() is none)?.first_line() else never
  Text(line.cut('#').1 else line)
}

// The relay answers the mail that `act` causes with a 451, so it's tried again in five minutes.
pub fn with_mail_deferred(act: fn()) {
  wait(1m)
  set_peer("smtp", :status(451))
  act()
  wait(1s)
  set_peer("smtp", :ok)
}

// ## At the same time

// Sends these calls together, in each order that the simulation tries. Each reply has its call's
// place in the list.
pub fn at_once(calls: [Call]) -> List<Reply> {
  simulate(only: [], () => tasks.map_index(calls.size, i => calls[i].send()))
}

// The statuses of `a` and `b`, sent at once. The test is run with each of them setting off first.
pub fn race(a: Call, b: Call) -> List<Int> {
  replies = if each(true, false) { at_once([a, b]) } else { at_once([b, a]).reversed() }
  replies.map(reply => reply.status())
}

// ## The field

// Signs the farmer in, and lays the pitches out in a row from 1 to 5.
pub fn farmer_with_row() -> TestClient {
  farmer = signed_in("farmer")
  for border in all_borders.filter(it => it.high == it.low + 1) {
    farmer.send(Server.field.set_adjoining(border, true))
  }

  farmer
}

// In this row, 1 and 2 have a hook-up, 2 and 5 are level, and 5 has room for a van.
pub fn farmer_with_features() -> TestClient {
  farmer = farmer_with_row()
  for pitch in [1, 2] { farmer.send(ticking(pitch, :hook_up)) }
  for pitch in [2, 5] { farmer.send(ticking(pitch, :level_ground)) }
  farmer.send(ticking(5, :van_room))
  farmer
}

pub fn ticking(pitch: Pitch, feature: Feature) -> ExportCall<()> {
  Server.field.set_feature(PitchFeature { pitch, feature }, true)
}

pub fn unticking(pitch: Pitch, feature: Feature) -> ExportCall<()> {
  Server.field.set_feature(PitchFeature { pitch, feature }, false)
}

pub fn set_sign(farmer: TestClient, pitch: Pitch, sign: Sign) {
  shown = farmer.send(Server.field.ground()).signs[pitch - 1]
  _ = farmer.send(Server.field.set_sign(pitch, Edit.of(shown, sign)))
}

// ## Bookings and answers

pub const with_dog = Answers { brings: [:dog] }
pub const minds_dogs = Answers { minds: [:dog] }
pub const needs_hook_up = Answers { needs: [:hook_up] }
pub const minds_dogs_needs_hook_up = Answers { minds: [:dog], needs: [:hook_up] }

// Books a party with no account for 5 March, and answers for it. Returns the booking's id.
pub fn book(farmer: TestClient, name: PartyName, theirs: Answers) -> Text {
  id = farmer.send(Server.bookings.add(march_5, name, none)).id
  answer(farmer, id, theirs)
  id
}

// Books someone who has an account, and has them answer. Returns them and their booking's id.
pub fn book_camper(farmer: TestClient, name: PartyName, theirs: Answers) -> (TestClient, Text) {
  camper = joined(name.lower_ascii())
  id = farmer.send(Server.bookings.add(march_5, name, "{name}@example.com")).id
  answer(camper, id, theirs)
  (camper, id)
}

// Replaces a party's answers, as their form would.
pub fn answer(client: TestClient, id: Str, latest: Answers) {
  earlier = client.send(Server.questionnaire.saved(id)) else Answers {}
  _ = client.send(Server.questionnaire.save(id, Edit.of(earlier, latest)))
}

pub fn ticking_dog(id: Str) -> ExportCall<Answers> {
  Server.questionnaire.save(id, Edit.of(Answers {}, Answers { brings: [:dog] }))
}

// ## Deciding about 5 March

pub fn promising(id: Str, need: Feature) -> ExportCall<()> {
  Server.plans.set_promise(id, need, true)
}

pub fn taking_back(id: Str, need: Feature) -> ExportCall<()> {
  Server.plans.set_promise(id, need, false)
}

// The call that confirms the plan as it's shown now.
pub fn confirming(staff: TestClient) -> ExportCall<()> {
  Server.plans.confirm(march_5, Seen.of(shown_to(staff).plan))
}

// Confirms these parties on these pitches, and leaves them unpinned.
pub fn confirm_on(farmer: TestClient, ids: [Text], places: [Pitch]) {
  for i, id in ids { farmer.send(Server.plans.set_pin(id, places[i])) }
  farmer.send(confirming(farmer))
  for id in ids { farmer.send(Server.plans.set_pin(id, none)) }
}

pub fn keeping_everyone() -> ExportCall<()> { Server.plans.keep_everyone(march_5) }

// ## How 5 March stands

pub fn shown_to(staff: TestClient) -> Suggestion {
  staff.send(Server.weekends.one(march_5)).suggestion else panic("there's no suggestion")
}

pub fn pitch_of(camper: TestClient) -> Pitch? { camper.send(Server.stays.mine())[0].pitch?.number }

// These list the booked parties in the order that they came.
pub fn suggested(staff: TestClient) -> List<Pitch> { shown_to(staff).spots.map(spot => spot.pitch) }

pub fn promised(staff: TestClient) -> List<List<Feature>> {
  staff.send(Server.weekends.one(march_5)).parties.map(party => party.promises)
}

// These list the booked parties in the order that they came, with 0 for no pitch.
pub fn pins(staff: TestClient) -> List<Int> {
  shown_to(staff).spots.map(spot => if spot.is_pinned { Int(spot.pitch) } else { 0 })
}

pub fn told(staff: TestClient) -> List<Int> {
  shown_to(staff).spots.map(spot => spot.confirmed.map(pitch => Int(pitch)) else 0)
}

pub fn open_plan(staff: TestClient) -> BrowserTab { staff.open_tab("/weekends/{march_5}") }

// Who the map has on each pitch, from 1 to 5.
pub fn on_the_map(tab: BrowserTab) -> List<Text> { tab.texts(css(".occupant")) }

// ## Weekends whose clashes have been worked out by hand

// `ids` are those of Ann, Bo, Cy, Di and Ed. Only Ann has an account.
pub data FullField { farmer: TestClient, ann: TestClient, ids: List<Text> }

// The pitches are in a row. Side by side, these pairs have this many clashes, and the rest none:
//
//     Ann–Bo 3   Ann–Cy 1   Ann–Di 1   Bo–Di 1   Bo–Ed 1   Cy–Ed 1
//
// So the only peaceful row is Ann, Ed, Di, Cy, Bo, from either end.
pub fn full_field() -> FullField {
  (farmer, ann) = (farmer_with_row(), joined("ann"))
  anns_id = farmer.send(Server.bookings.add(march_5, "Ann", "ann@example.com")).id
  answer(ann, anns_id, anns_answers)
  ids: List<Text> = [
    anns_id,
    book(farmer, "Bo", Answers {
      brings: [:early_start],
      minds: [:dog, :campfire, :music, :children],
    }),
    book(farmer, "Cy", Answers { minds: [:dog, :children] }),
    book(farmer, "Di", Answers { brings: [:music], minds: [:campfire] }),
    book(farmer, "Ed", Answers { brings: [:children] }),
  ]

  FullField { farmer, ann, ids }
}

pub const anns_answers = Answers { brings: [:dog, :campfire], minds: [:early_start] }

pub data Pair { farmer: TestClient, ann: TestClient, evans_id: Text, anns_id: Text }

// Evans brings a dog, which Ann minds. Both need a hook-up, and he has been promised one.
pub fn evans_promised() -> Pair {
  farmer = farmer_with_features()
  evans_id = book(farmer, "Evans", Answers { brings: [:dog], needs: [:hook_up] })
  (ann, anns_id) = book_camper(farmer, "Ann", minds_dogs_needs_hook_up)
  farmer.send(promising(evans_id, :hook_up))
  Pair { farmer, ann, evans_id, anns_id }
}

pub fn both_promised() -> Pair {
  pair = evans_promised()
  pair.farmer.send(promising(pair.anns_id, :hook_up))
  pair
}

// `ids` are those of Ann, Bo and Cy, who all have accounts.
pub data Trio { farmer: TestClient, ann: TestClient, bo: TestClient, ids: List<Text> }

// The pitches are in a row, with Ann confirmed on 1, Bo on 2 and Cy on 3, and nobody pinned. Ann
// brings a dog, which Cy minds. Their mail has all been sent.
pub fn confirmed_trio() -> Trio {
  farmer = farmer_with_row()
  (ann, anns_id) = book_camper(farmer, "Ann", with_dog)
  (bo, bos_id) = book_camper(farmer, "Bo", Answers {})
  (_, cys_id) = book_camper(farmer, "Cy", minds_dogs)
  ids: List<Text> = [anns_id, bos_id, cys_id]
  confirm_on(farmer, ids, [1, 2, 3])
  wait(1m)
  Trio { farmer, ann, bo, ids }
}

pub fn trios_mail(since: Checkpoint) -> List<Text> {
  mail_to("ann", since) + mail_to("bo", since) + mail_to("cy", since)
}

// ## Older data

// This is the data folder of a build that still allowed doubles, so today's can't write it again.
// For 5 March, Ann has asked as "Ann and Tom", minding dogs, and is also booked as "Ann Rees". Bo
// is booked as both "Bo" and "Bo again".
pub const saved_doubles = embed "saved_doubles/"

// A scene can't use a password that a real server saved.
pub fn with_new_password(name: Str) -> TestClient {
  since = checkpoint()
  anonymous().send(Server.reset.send_link("{name}@example.com"))
  anonymous().send(Server.reset.set_password(mailed_code(name, since), "a-password"))
  signed_in(name)
}
