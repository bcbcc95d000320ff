// The mail that tells a camper what the farm has decided about their stay.
import smtp
import server/jobs
import server/mail
import server/saved_state { Tx }
import ../share/calendar { Friday, weekend_name }
import ../share/sentences { pitch_warning }
import ./account_mail
import ./mail_settings { Mailer }
import ./state { Booking, State, database }
import ./stays { OwnPitch }

// A job holds only a booking's id. The text is written at each try, so a mail that has been held up
// doesn't name a pitch that the party has since been moved from.
data News {}

News is jobs.Queue { name = "stay_news" }

// Call this in the change that makes the news, so that neither is saved without the other.
pub fn queue(edit tx: Tx, booking_id: Str, booking: Booking) {
  if booking.camper_id is some(camper_id) { News {}.add(edit tx, camper_id, booking_id) }
}

// A mail is owed until it has gone or been given up.
pub fn is_owed(tx: Tx, camper_id: Str) -> Bool { News {}.count_for(tx, camper_id) > 0 }

// Sends the mail until the server stops. `account_mail.send_links` logs any bad setting.
pub fn send_queued() {
  (mailer, site_url) = account_mail.read_settings() catch _ { return }

  // A camper goes by their newest mail, so a slow one mustn't be overtaken by the next.
  options = jobs.Options { max_concurrent_per_owner: 1 }
  News {}.run_calls(database, :one_peer, job => send(mailer, site_url, job.value), options: options)
}

fn send(mailer: Mailer, site_url: Href, id: Str) {
  db = database.state()
  booking = db.bookings.get(id) else return
  camper = database.members().get(booking.owner()) else return
  address = smtp.Address.parse_international(camper.name) else return
  Letter { stay_id, text } = letter(db, id, booking, Clock.now())
  link: Href = "{site_url}/stays/{stay_id}"
  message = smtp.Mail {
    sender: smtp.Mailbox { name: "Five Pitches", address: mailer.sender },
    to: [smtp.Mailbox { name: "", address }],
    subject: "Your stay at Five Pitches, {weekend_name(booking.friday)}",
    text: "{text}\n\n{link}\n",
  }

  with mail.Transport = mailer.relay { jobs.require_sent(mail.try_send("", message)) }
}

// What a mail says, and the stay that it links to.
data Letter { stay_id: Text, text: Text }

const sorry = "Sorry, we can't have you that weekend."

// The camper has a place on that weekend, by this booking or another.
spec fn is_expected(db: State, camper_id: Text?, friday: Friday) -> Bool {
  any id: Text {
    db.is_booked(id, friday)
      and camper_id is not none
      and db.bookings.row(id)?.camper_id == camper_id
  }
}

fn letter(db: State, id: Str, booking: Booking, now: Moment) -> Letter {
  proved require db.bookings.row(id) == booking

  // Nobody who is booked is told to stay at home, or sent to a booking that doesn't stand.
  claim if is_expected(db, booking.camper_id, booking.friday) {
    not result.text.starts_with("Sorry") and db.is_booked(result.stay_id, booking.friday)
  }

  // Anyone else who has been declined or canceled is told so.
  claim if booking.status is :canceled and not is_expected(db, booking.camper_id, booking.friday) {
    result.text == sorry and result.stay_id == id
  }

  // A pitch is never given beside a promise that it doesn't keep, without the warning.
  claim if stays.is_owed_warning(db, result.stay_id, now) { result.text.ends_with(pitch_warning) }

  claim if booking.status is :booked { result.stay_id == id }
  claim db.bookings.row(result.stay_id) is some(linked) and linked.camper_id == booking.camper_id

  (stay_id, standing) = booked_instead(db, booking) else (id, copy booking)
  var text = news(standing, stays.own_pitch(db, stay_id, standing))
  if standing.status is :booked { text += "\n\n{promised_now(standing)}" }
  if stays.pitch_may_change(db, stay_id, standing, now) { text += "\n{pitch_warning}" }
  Letter { stay_id, text }
}

// To a camper, their bookings for one weekend are one stay, and the one that's booked is its news.
fn booked_instead(db: State, booking: Booking) -> (Text, Booking)? {
  if booking.status is :booked { return none }
  db.booking_of(booking.camper_id, booking.friday, :booked)
}

fn news(booking: Booking, pitch: OwnPitch?) -> Text {
  if pitch is some(OwnPitch { number, sign }) {
    return "You're on pitch {number}, {sign.name}.\n{sign.directions}"
  }

  match booking.status {
    :asked => "We'll let you know if there's room."
    :booked => "You're booked! Please tell us what you bring and what you mind, if you haven't yet."
    :canceled => sorry
  }
}

fn promised_now(booking: Booking) -> Text {
  phrases = booking.promises.map(promise => promise.phrase)
  if phrases.is_empty() { return "No needs are promised for this stay at present." }
  "For this stay, we promise you {phrases.join(" and ")}."
}
