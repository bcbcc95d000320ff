// Promising a party one of its needs, or taking that back.
part of plans

import calls
import server/backend { Staff, Tx, User }
import ../../share/features { Feature }
import ../access
import ../feasibility
import ../rules
import ../season
import ../state { Booking, State }
import ../stay_mail

export mutation set_promise(
  staff: Staff,
  edit db: State,
  edit tx: Tx,
  id: Text,
  need: Feature,
  is_promised: Bool,
) {
  claim if succeeds {
    every other: Feature {
      db.is_promised(id, other)
        == if other == need { is_promised } else { (old db).is_promised(id, other) }
    }
  }

  // Nothing else changes, so nobody is moved from a confirmed pitch.
  claim if succeeds and db.bookings.row(id) is some(saved) {
    (old db).bookings.row(id) is some(was) and saved == Booking { ..was, promises: saved.promises }
  }

  claim db.bookings.differs_only_at((old db).bookings, id)
  claim identical(db, State { ..old db, bookings: db.bookings })

  claim if succeeds { rules.weekends_stay_keepable(old db, db, old tx.now) }

  // A repeat changes and mails nothing.
  claim if (old db).is_promised(id, need) == is_promised {
    identical(db, old db) and identical(tx, old tx)
  }

  booking = access.booking(db, staff, id)
  season.check_not_over(booking.friday, tx.now)
  if booking.promises.has(need) == is_promised { return }
  if booking.status is not :booked {
    fail calls.invalid("{booking.name} isn't booked, so can't be promised anything.")
  }

  is_ticked =
    access.answers_of(db, User.of_staff(staff), id) is some(answers) and answers.needs.has(need)
  if is_promised and not is_ticked {
    fail calls.invalid("{booking.name} hasn't ticked {need.phrase} as a need.")
  }

  promises =
    Feature.all.filter(it => if it == need { is_promised } else { booking.promises.has(it) })
  db.bookings.put(id, Booking { ..booking, promises })
  proof feasibility.asking_no_more_is_safe(old db, db)
  if is_promised and not feasibility.can_keep(db, booking.friday) {
    fail calls.invalid(
      "No arrangement could give {booking.name} {need.phrase} and keep every pin and promise."
    )
  }

  stay_mail.queue(edit tx, id, booking)
}
