// The mail that tells a camper what the farm has decided about their stay.
import smtp
import server/jobs
import server/mail
import server/saved_state { Tx }
import ../share/calendar { weekend_name }
import ./account_mail
import ./mail_settings { Mailer }
import ./state { Booking, database }
import ./stays { OwnPitch }

// A job holds only a booking's id. The text is written at each try, so a mail that has been held up
// doesn't name a pitch that the party has since been moved from.
data News {}

News is jobs.Queue { name = "stay_news" }

// Call this in the change that makes the news, so that neither is saved without the other.
pub fn queue(edit tx: Tx, booking_id: Str, booking: Booking) {
  if booking.camper_id is some(camper_id) { News {}.add(edit tx, camper_id, booking_id) }
}

// Sends the mail until the server stops. `account_mail.send_links` logs any bad setting.
pub fn send_queued() {
  (mailer, site_url) = account_mail.read_settings() catch _ { return }

  // A camper goes by their newest mail, so a slow one mustn't be overtaken by the next.
  options = jobs.Options { max_concurrent_per_owner: 1 }
  News {}.run_calls(database, :one_peer, job => send(mailer, site_url, job.value), options: options)
}

fn send(mailer: Mailer, site_url: Href, id: Str) {
  db = database.state()
  booking = db.bookings.get(id) else return
  camper = database.members().get(booking.owner()) else return
  address = smtp.Address.parse_international(camper.name) else return
  link: Href = "{site_url}/stays/{id}"
  var text = news(booking, stays.own_pitch(db, id, booking))
  if booking.status is :booked { text += "\n\n{promised_now(booking)}" }
  message = smtp.Mail {
    sender: smtp.Mailbox { name: "Five Pitches", address: mailer.sender },
    to: [smtp.Mailbox { name: "", address }],
    subject: "Your stay at Five Pitches, {weekend_name(booking.friday)}",
    text: "{text}\n\n{link}\n",
  }

  with mail.Transport = mailer.relay { jobs.require_sent(mail.try_send("", message)) }
}

fn news(booking: Booking, pitch: OwnPitch?) -> Text {
  if pitch is some(OwnPitch { number, sign }) {
    return "You're on pitch {number}, {sign.name}.\n{sign.directions}"
  }

  match booking.status {
    :asked => "We'll let you know if there's room."
    :booked => "You're booked! Please tell us what you bring and what you mind, if you haven't yet."
    :canceled => "Sorry, we can't have you that weekend."
  }
}

fn promised_now(booking: Booking) -> Text {
  phrases = booking.promises.map(promise => promise.phrase)
  if phrases.is_empty() { return "No needs are promised for this stay at present." }
  "For this stay, we promise you {phrases.join(" and ")}."
}
