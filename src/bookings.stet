// How the farm books a party in, and cancels.
import calls { Seen }
import unicode
import server/backend { After, Staff, Tx }
import ../share/calendar { Friday }
import ../share/pitches { pitch_count }
import ./access
import ./account_mail
import ./invitations
import ./season
import ./state { Booking, PartyName, State, Status }
import ./stay_mail

// If the camper had already asked for the weekend, `asked_as` is the name on their request.
pub data Added { id: Text, asked_as: Text? }

// With an address, the booking is that person's, and they're invited if they have no account. If
// they've asked for that weekend, this accepts their request, which has their answers.
// Checking the mail settings needs a port, so the transaction is NewBooking's `save`.
export mutation add(
  _: Staff,
  friday: Friday,
  name: PartyName,
  email: Text?,
) -> After<NewBooking, Added> {
  if email is not none { account_mail.check_can_send() }
  After(NewBooking { friday, name, email })
}

data NewBooking { friday: Friday, name: PartyName, email: Text? }

NewBooking is backend.Change {
  fn save(self, staff: Staff, edit db: State, edit tx: Tx) -> Added {
    claim if succeeds { db.is_booked(result.id, @friday) }
    claim if succeeds { db.bookings.differs_only_at((old db).bookings, result.id) }
    claim identical(db.answers, (old db).answers)

    // The booking belongs to the address's account, so it's never someone else's request.
    claim if succeeds {
      match db.bookings.row(result.id)?.camper_id {
        none => @email is none
        some(owner) => any invitations.account_to_book(_, _, _, _, _) returned account {
          account == owner
        }
      }
    }

    // Either the booking is new, or it was a request and only its status has changed.
    claim if succeeds {
      match (old db).bookings.row(result.id) {
        none => result.asked_as is none and db.bookings.row(result.id)?.name == @name
        some(was) => was.status is :asked
          and result.asked_as == was.name
          and db.bookings.row(result.id) == Booking { ..was, status: :booked }
      }
    }

    season.check_open(@friday, tx.now)
    camper_id = if @email is some(email) {
      invitations.account_to_book(staff, edit db, edit tx, unicode.trim(email), @name)
    } else {
      none
    }

    // A refusal undoes any new invitation, so the camper's last link still works.
    if db.booking_of(camper_id, @friday, :booked) is some((_, booked)) {
      fail calls.invalid(
        "That address is already booked for that weekend, as {booked.name}. "
          + "A second pitch needs another address, or none.",
        field: "email",
      )
    }

    if db.booking_of(camper_id, @friday, :asked) is some((id, request)) {
      accept(staff, edit db, edit tx, id)
      return Added { id, asked_as: request.name }
    }

    check_has_room(db, @friday)
    id = tx.new_id()
    booking = Booking { friday: @friday, name: @name, camper_id, status: :booked }
    db.bookings.insert(id, booking)
    stay_mail.queue(edit tx, id, booking)
    Added { id, asked_as: none }
  }
}

fn check_has_room(db: State, friday: Friday) {
  claim succeeds == (db.booked_ids(friday).size < pitch_count)

  if db.booked_count(friday) >= pitch_count {
    fail calls.invalid("All five pitches are booked for that weekend.")
  }
}

export mutation accept(staff: Staff, edit db: State, edit tx: Tx, id: Text) {
  claim if succeeds {
    (old db).bookings.row(id) is some(was)
      and db.bookings.row(id) == Booking { ..was, status: :booked }
  }

  claim if succeeds { db.bookings.differs_only_at((old db).bookings, id) }
  claim identical(db, State { ..old db, bookings: db.bookings })

  booking = access.booking(db, staff, id)
  season.check_not_over(booking.friday, tx.now)
  if booking.status is not :asked {
    fail calls.invalid("That request has already been answered.")
  }

  // Only older data can have a camper's request beside their booking.
  if db.booking_of(booking.camper_id, booking.friday, :booked) is some((_, booked)) {
    fail calls.invalid(
      "They're already booked for that weekend, as {booked.name}. Cancel that booking first."
    )
  }

  check_has_room(db, booking.friday)
  db.bookings.put(id, Booking { ..booking, status: :booked })
  stay_mail.queue(edit tx, id, booking)
}

// This also declines a request. `seen` stops that if someone else has accepted it meanwhile.
export mutation cancel(staff: Staff, edit db: State, edit tx: Tx, id: Text, seen: Seen<Status>) {
  claim if (old db).bookings.row(id)?.status == :canceled { fails }
  claim if succeeds {
    (old db).bookings.row(id)?.status == seen.value and db.bookings.row(id)?.status == :canceled
  }

  claim if succeeds { db.bookings.differs_only_at((old db).bookings, id) }

  booking = access.booking(db, staff, id)
  season.check_not_over(booking.friday, tx.now)
  seen.check_unchanged(booking.status)
  if booking.status is :canceled {
    fail calls.invalid("That booking has already been canceled.")
  }

  db.bookings.put(id, Booking { ..booking, status: :canceled, pin: none, promises: [] })
  stay_mail.queue(edit tx, id, booking)
}
